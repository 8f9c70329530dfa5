// These tests break each rule in `State.rules` on purpose, since the routes never do.
import ./samples { food_aid }

const age = Question { text: "How old?", about: :person, kind: :whole_number }

// Returns whether the rules let this user make this edit to a State that has Ann's interview.
fn is_allowed(user_id: Str, role: Int, make_edit: fn(edit State)) -> Bool {
  var before = State {}
  before.interviews.insert("ann", Interview { started: Moment.epoch(), token_hash: "hash" })
  var after = copy before, tx = saved_state.fake_tx(user_id, Moment.epoch(), role)
  make_edit(edit after)
  saved_state.run_rules(before, after, edit tx)
  tx.broken_rule is none
}

fn add_questions(edit state: State, count: Int) {
  for i in 0..count { state.questions.put("q{i}", age) }
}

fn add_programs(edit state: State, count: Int) {
  for i in 0..count { state.programs.put("p{i}", food_aid()) }
}

test "only advisers change the catalog" {
  expect is_allowed("ada", adviser_role, state => add_questions(edit state, 1))
  expect not is_allowed("ann", visitor_role, state => add_questions(edit state, 1))
  expect not is_allowed("ann", visitor_role, state => add_programs(edit state, 1))
}

test "the center has at most 200 programs" {
  expect is_allowed("ada", adviser_role, state => add_programs(edit state, 200))
  expect not is_allowed("ada", adviser_role, state => add_programs(edit state, 201))
}

test "the center has at most 500 questions" {
  expect is_allowed("ada", adviser_role, state => add_questions(edit state, 500))
  expect not is_allowed("ada", adviser_role, state => add_questions(edit state, 501))
}

test "only its visitor or an adviser deletes an interview" {
  expect is_allowed(visitor_id("ann"), visitor_role, state => state.interviews.remove("ann"))
  expect is_allowed("ada", adviser_role, state => state.interviews.remove("ann"))
  expect not is_allowed(
    each(visitor_id("bo"), ""),
    visitor_role,
    state => state.interviews.remove("ann"),
  )
}

fn add_answer(edit state: State, owner: Str) {
  saved = SavedAnswer { answer: Answer { value: :unknown }, revision: 0 }
  state.answers.put(("ann", 1, "age"), Private(owner, saved))
}

test "only its visitor or an adviser changes an interview's answers" {
  expect is_allowed(visitor_id("ann"), visitor_role, state => add_answer(edit state, "ann"))
  expect not is_allowed(visitor_id("bo"), visitor_role, state => add_answer(edit state, "ann"))
  expect not is_allowed("ada", adviser_role, state => add_answer(edit state, "bo"))
}

test "a deleted interview leaves no answers" {
  expect not is_allowed("ada", adviser_role, state => {
    add_answer(edit state, "ann")
    state.interviews.remove("ann")
  })
}
