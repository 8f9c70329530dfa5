// The stored data, and the rules that every change to it has to pass.
import server/saved_state { Tx }
import server/store
import ./access { adviser_role }
import ./questions { Question }

pub type State { pub questions: store.Table<Text, Question> = store.Table() }
pub State is store.Tables

pub const database = saved_state.Database<State>.new()

pub State is saved_state.Stored {
  fn rules(before: State, after: State, edit tx: Tx) {
    State { questions } = after  // A new table won't compile until it's listed here.
    is_adviser = tx.role >= adviser_role

    by_advisers = questions.all_changes(before.questions, (_, _, _) => is_adviser)
    tx.guard_rule("only advisers change the catalog", by_advisers)

    tx.guard_rule(
      "the center has at most 500 questions",
      questions.size() <= 500,
      message: "There are too many questions.",
    )
  }
}
