// The stored data, and the rules that every change to it has to pass.
import error
import server/private_rows { Private }
import server/saved_state { Tx }
import server/store
import ./answers { Answer }
import ./home_sizes { built_in_people, people_question }
import ./programs { Program }
import ./questions { Kind, Question }

pub const visitor_role = 0
pub const adviser_role = 1

// Who an interview's token signs in as.
pub fn visitor_id(interview: Str) -> Text { "interview:{interview}" }

pub data Interview { started: Moment, token_hash: Text }
pub data InterviewIndexes { token: store.Index<Text> }

pub InterviewIndexes is store.Indexes<Text, Interview> {
  fn add_keys(edit self, _id: Text, interview: Interview) {
    @token.add_unique(interview.token_hash)
  }
}

// An interview, a person and a question.
pub type AnswerKey = (Text, Int, Text)

// `revision` is the one that its question had when it was given.
pub data SavedAnswer { answer: Answer, revision: Int }

pub type State {
  pub questions: store.Table<Text, Question> = store.Table(),
  pub programs: store.Table<Text, Program> = store.Table(),
  pub interviews: store.Table<Text, Interview, store.InMemory, InterviewIndexes> = store.Table(),
  pub answers: store.Table<AnswerKey, Private<SavedAnswer>> = store.Table(),

  // How often each question has changed its meaning. This outlasts the question, since its id may
  // be used again for something else.
  revisions: store.Table<Text, Int> = store.Table(),
}

pub State is store.Tables

pub const database = saved_state.Database<State>.new()

pub fn State.question(self, id: Str) -> Question? {
  @questions.get(id) else if id == people_question { built_in_people } else { none }
}

pub fn State.all_questions(self) -> Map<Text, Question> {
  var all = Map.of_pairs(@questions.all().to_list())
  if not all.has(people_question) { all[people_question] = built_in_people }
  all
}

pub fn personal_among(questions: store.Table<Text, Question>) -> Set<Text> {
  claim every id: Text { result.has(id) == (questions.row(id)?.about == :person) }

  var ids = Set<Text>()
  for id in questions.keys_in(:all) {
    if questions.get(id)?.about == :person { ids.add(id) }
  }

  ids
}

pub fn kinds_among(questions: store.Table<Text, Question>) -> Map<Text, Kind> {
  claim every id: Text {
    result.get(id)
      == if questions.row(id) is some(question) {
        some(question.kind)
      } else if id == people_question {
        some(Kind.whole_number)
      } else {
        none
      }
  }

  var kinds = Map<Text, Kind>()
  for id in questions.keys_in(:all) {
    invariant every other, kind in kinds { questions.row(other)?.kind == kind }

    if questions.get(id) is some(question) { kinds[id] = question.kind }
  }

  if not kinds.has(people_question) { kinds[people_question] = built_in_people.kind }
  kinds
}

pub fn State.revision(self, question: Str) -> Int { @revisions.get(question) else 0 }

pub fn State.void_answers_to(edit self, question: Str) {
  @revisions.put(question, @revision(question) + 1)
}

pub fn State.all_programs(self) -> Map<Text, Program> { Map.of_pairs(@programs.all().to_list()) }

// The id of a program that reads this question, if any does.
pub fn reader_among(programs: store.Table<Text, Program>, question: Str) -> Text? {
  programs.keys_in(:all).first_where(id => programs.get(id)?.reads(question) == true)
}

pub State is saved_state.Stored {
  fn check_caller(self, user: saved_state.AppUser, _now: Moment) {
    hash = user.key_hash else return
    if @interviews.find(it => it.token, hash) is none { fail error.new(401, code: "deleted") }
  }

  fn rules(before: State, after: State, edit tx: Tx) {
    // A new table won't compile until it's listed here.
    State { questions, programs, interviews, answers, revisions } = after
    is_adviser = tx.role >= adviser_role

    by_advisers = questions.all_changes(before.questions, (_, _, _) => is_adviser)
      and revisions.all_changes(before.revisions, (_, _, _) => is_adviser)
      and programs.all_changes(before.programs, (_, _, _) => is_adviser)
    kept_by_advisers = tx.keeps_rule("only advisers change the catalog", by_advisers)
    proved require kept_by_advisers

    by_owner = interviews.all_changes(before.interviews, (id, earlier, _) => {
      earlier is none or is_adviser or tx.user_id == visitor_id(id)
    })

    kept_by_owner = tx.keeps_rule("only its visitor or an adviser changes an interview", by_owner)
    proved require kept_by_owner

    own_answers = answers.all_changes(before.answers, ((id, _, _), _, row) => {
      (is_adviser or tx.user_id == visitor_id(id)) and (row is none or row?.owner == id)
    })

    kept_own_answers =
      tx.keeps_rule("only its visitor or an adviser changes an interview's answers", own_answers)
    proved require kept_own_answers

    none_left = interviews.all_changes(
      before.interviews,
      (id, _, row) => row is not none or answers.count_under(id) == 0,
    )
    kept_none_left = tx.keeps_rule("a deleted interview leaves no answers", none_left)
    proved require kept_none_left

    is_placed = answers.all_changes(before.answers, ((id, _, question), _, row) => {
      row is none or (interviews.has(id) and after.question(question) is not none)
    })

    kept_is_placed =
      tx.keeps_rule("an answer is saved only in an interview, and to a question", is_placed)
    proved require kept_is_placed

    // Otherwise a month's wages could be read as a week's.
    is_voided = questions.all_changes(before.questions, (id, earlier, now) => {
      was = earlier else return true
      keeps_meaning = now is some(question)
        and (question.about, question.kind, question.unit) == (was.about, was.kind, was.unit)
      keeps_meaning or after.revision(id) > before.revision(id)
    })

    kept_is_voided =
      tx.keeps_rule("a question that's deleted or changes its meaning loses its answers", is_voided)
    proved require kept_is_voided

    // Otherwise a year's wages could be held to a limit for a month's.
    units_stay = questions.all_changes(before.questions, (id, _, now) => {
      (was, question) = (before.question(id) else return true, now else return true)
      question.unit == was.unit or reader_among(programs, id) is none
    })

    kept_units_stay =
      tx.keeps_rule("a question's unit never changes under a program that reads it", units_stay)
    proved require kept_units_stay

    stays_void = revisions.all_changes(
      before.revisions,
      (id, _, _) => after.revision(id) > before.revision(id),
    )
    kept_stays_void = tx.keeps_rule("an answer that's void stays void", stays_void)
    proved require kept_stays_void

    // The built-in question has a row only once it's reworded.
    own_questions = questions.size() - if questions.has(people_question) { 1 } else { 0 }
    tx.guard_rule(
      "the center has at most 500 questions",
      own_questions <= 500,
      message: "There are too many questions.",
    )

    tx.guard_rule(
      "the center has at most 200 programs",
      programs.size() <= 200,
      message: "There are too many programs.",
    )
  }
}
