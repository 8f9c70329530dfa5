// These tests break each rule in `State.rules` on purpose, since the routes never do.
import ./samples { food_aid }

const age = Question { text: "How old?", about: :person, kind: :whole_number }

// Other modules can't build a State.
pub fn empty_state() -> State { State {} }

// Returns whether the rules let this user make this edit to a State that has Ann's interview,
// and one question that has been changed once.
fn is_allowed(user_id: Str, role: Int, make_edit: fn(edit State)) -> Bool {
  var before = State {}
  before.interviews.insert("ann", Interview { started: Moment.epoch(), token_hash: "hash" })
  before.questions.put("age", age)
  before.void_answers_to("age")
  var after = copy before, tx = saved_state.fake_tx(user_id, Moment.epoch(), role)
  make_edit(edit after)
  saved_state.run_rules(before, after, edit tx)
  tx.broken_rule is none
}

fn add_questions(edit state: State, count: Int) {
  for i in 0..count { state.questions.put("q{i}", age) }
}

fn add_programs(edit state: State, count: Int) {
  for i in 0..count { state.programs.put("p{i}", food_aid()) }
}

test "only advisers change the catalog" {
  expect is_allowed("ada", adviser_role, state => add_questions(edit state, 1))
  expect not is_allowed("ann", visitor_role, state => add_questions(edit state, 1))
  expect not is_allowed("ann", visitor_role, state => add_programs(edit state, 1))
}

test "the center has at most 200 programs" {
  expect is_allowed("ada", adviser_role, state => add_programs(edit state, 200))
  expect not is_allowed("ada", adviser_role, state => add_programs(edit state, 201))
}

test "the center has at most 500 questions of its own, however the built-in one is worded" {
  (own, is_reworded) = (each(499, 500, 501), each(false, true))
  expect (own <= 500) == is_allowed("ada", adviser_role, state => {
    add_questions(edit state, own - state.questions.size())
    if is_reworded {
      state.questions.put(people_question, Question { ..built_in_people, text: "How many?" })
    }
  })
}

test "only its visitor or an adviser deletes an interview" {
  expect is_allowed(visitor_id("ann"), visitor_role, state => state.interviews.remove("ann"))
  expect is_allowed("ada", adviser_role, state => state.interviews.remove("ann"))
  expect not is_allowed(
    each(visitor_id("bo"), ""),
    visitor_role,
    state => state.interviews.remove("ann"),
  )
}

fn add_answer(edit state: State, owner: Str) {
  saved = SavedAnswer { answer: Answer { value: :unknown }, revision: 0 }
  state.answers.put(("ann", 1, "age"), Private(owner, saved))
}

test "only its visitor or an adviser changes an interview's answers" {
  expect is_allowed(visitor_id("ann"), visitor_role, state => add_answer(edit state, "ann"))
  expect not is_allowed(visitor_id("bo"), visitor_role, state => add_answer(edit state, "ann"))
  expect not is_allowed("ada", adviser_role, state => add_answer(edit state, "bo"))
}

test "a deleted interview leaves no answers" {
  expect not is_allowed("ada", adviser_role, state => {
    add_answer(edit state, "ann")
    state.interviews.remove("ann")
  })
}

test "an answer is saved only in an interview, and to a question" {
  (interview, question, expected): (Str, Str, Bool) = each(
    ("ann", "age", true),
    ("ann", "people", true),
    ("bo", "age", false),
    ("ann", "height", false),
  )
  saved = SavedAnswer { answer: Answer { value: :unknown }, revision: 0 }
  expect expected == is_allowed("ada", adviser_role, state => {
    state.answers.put((interview, 1, question), Private(interview, saved))
  })
}

test "a question that's deleted or changes its meaning loses its answers" {
  reworded = Question { ..age, text: "Age?" }
  expect is_allowed("ada", adviser_role, state => state.questions.put("age", reworded))

  changed: Question? = each(
    Question { ..age, unit: "months" },
    Question { ..age, kind: :money },
    Question { ..age, about: :household },
    none,
  )
  is_voided = each(true, false)
  expect is_voided == is_allowed("ada", adviser_role, state => {
    if changed is some(question) {
      state.questions.put("age", question)
    } else {
      state.questions.remove("age")
    }

    if is_voided { state.void_answers_to("age") }
  })
}

test "a question's unit never changes under a program that reads it" {
  is_read = each(true, false)
  expect is_read != is_allowed("ada", adviser_role, state => {
    if is_read { add_programs(edit state, 1) }
    state.questions.put("age", Question { ..age, unit: "months" })
    state.void_answers_to("age")
  })
}

test "an answer that's void stays void" {
  expect not is_allowed("ada", adviser_role, state => state.revisions.remove("age"))
  expect not is_allowed("ada", adviser_role, state => state.revisions.put("age", 0))
}
