// The stored data, and the rules that every change to it has to pass.
import error
import server/saved_state { Tx }
import server/store
import ./households { people_question }
import ./programs { Program }
import ./questions { Question }

pub const visitor_role = 0
pub const adviser_role = 1

// Who an interview's token signs in as.
pub fn visitor_id(interview: Str) -> Text { "interview:{interview}" }

pub data Interview { started: Moment, token_hash: Text }
pub data InterviewIndexes { token: store.Index<Text> }

pub InterviewIndexes is store.Indexes<Text, Interview> {
  fn add_keys(edit self, _id: Text, interview: Interview) {
    @token.add_unique(interview.token_hash)
  }
}

pub type State {
  pub questions: store.Table<Text, Question> = store.Table(),
  pub programs: store.Table<Text, Program> = store.Table(),
  pub interviews: store.Table<Text, Interview, store.InMemory, InterviewIndexes> = store.Table(),
}

pub State is store.Tables

pub const database = saved_state.Database<State>.new()

const built_in_people = Question {
  text: "How many people live in your home, including you?",
  about: :household,
  kind: :whole_number,
}

pub fn State.question(self, id: Str) -> Question? {
  @questions.get(id) else if id == people_question { built_in_people } else { none }
}

pub fn State.all_questions(self) -> Map<Text, Question> {
  var all = Map.of_pairs(@questions.all().to_list())
  if not all.has(people_question) { all[people_question] = built_in_people }
  all
}

pub fn State.all_programs(self) -> Map<Text, Program> { Map.of_pairs(@programs.all().to_list()) }

pub State is saved_state.Stored {
  fn check_caller(self, user: saved_state.AppUser, _now: Moment) {
    hash = user.key_hash else return
    if @interviews.find(it => it.token, hash) is none { fail error.new(401, code: "deleted") }
  }

  fn rules(before: State, after: State, edit tx: Tx) {
    // A new table won't compile until it's listed here.
    State { questions, programs, interviews } = after
    is_adviser = tx.role >= adviser_role

    by_advisers = questions.all_changes(before.questions, (_, _, _) => is_adviser)
      and programs.all_changes(before.programs, (_, _, _) => is_adviser)
    tx.guard_rule("only advisers change the catalog", by_advisers)

    by_owner = interviews.all_changes(before.interviews, (id, earlier, _) => {
      earlier is none or is_adviser or tx.user_id == visitor_id(id)
    })

    tx.guard_rule("only its visitor or an adviser changes an interview", by_owner)

    tx.guard_rule(
      "the center has at most 500 questions",
      questions.size() <= 500,
      message: "There are too many questions.",
    )

    tx.guard_rule(
      "the center has at most 200 programs",
      programs.size() <= 200,
      message: "There are too many programs.",
    )
  }
}
