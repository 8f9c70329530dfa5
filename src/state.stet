// The stored data, and the rules that every change to it has to pass.
import server/saved_state { Tx }
import server/store
import ./access { adviser_role }
import ./households { people_question }
import ./programs { Program }
import ./questions { Question }

pub type State {
  pub questions: store.Table<Text, Question> = store.Table(),
  pub programs: store.Table<Text, Program> = store.Table(),
}

pub State is store.Tables

pub const database = saved_state.Database<State>.new()

const built_in_people = Question {
  text: "How many people live in your home, including you?",
  about: :household,
  kind: :whole_number,
}

pub fn State.question(self, id: Str) -> Question? {
  @questions.get(id) else if id == people_question { built_in_people } else { none }
}

pub fn State.all_questions(self) -> Map<Text, Question> {
  var all = Map.of_pairs(@questions.all().to_list())
  if not all.has(people_question) { all[people_question] = built_in_people }
  all
}

pub fn State.all_programs(self) -> Map<Text, Program> { Map.of_pairs(@programs.all().to_list()) }

pub State is saved_state.Stored {
  fn rules(before: State, after: State, edit tx: Tx) {
    State { questions, programs } = after  // A new table won't compile until it's listed here.
    is_adviser = tx.role >= adviser_role

    by_advisers = questions.all_changes(before.questions, (_, _, _) => is_adviser)
      and programs.all_changes(before.programs, (_, _, _) => is_adviser)
    tx.guard_rule("only advisers change the catalog", by_advisers)

    tx.guard_rule(
      "the center has at most 500 questions",
      questions.size() <= 500,
      message: "There are too many questions.",
    )

    tx.guard_rule(
      "the center has at most 200 programs",
      programs.size() <= 200,
      message: "There are too many programs.",
    )
  }
}
