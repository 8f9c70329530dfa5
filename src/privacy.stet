// Proves that what a visitor reads doesn't depend on anyone else's answers. Nothing calls this.
import error
import server/http { SignedIn }
import server/private_rows { Private, Reader }
import ./answer_sheets { load }
import ./interviews
import ./state { AnswerKey, SavedAnswer, State, adviser_role }

type Outcome<T> = replied(T) | refused(error.Error)

fn outcome<T>(reply: fn() -> T fails error.Error) -> Outcome<T> {
  :replied(reply() catch refusal { return :refused(refusal) })
}

// Giving, changing or removing an answer in another interview makes no difference to a visitor's
// next question, to their list of answers or to a refusal, whichever interview they ask for.
pub fn others_answers_change_no_reply(
  edit state: State,
  caller: SignedIn<Text>,
  id: Str,
  is_together: Bool,
  key: AnswerKey,
  secret: Private<SavedAnswer>?,
) -> ProofOnly<Bool> fails nothing {
  claim result

  if caller.role >= adviser_role or caller.id == "interview:{key.0}" { return proof_only(true) }

  next = outcome(() => interviews.next_for(state, caller, id, is_together))
  listed = outcome(() => interviews.answers_for(state, caller, id))
  spec before = state
  if secret is some(row) { state.answers.put(key, row) } else { state.answers.remove(key) }
  prove every interview: Reader {
    if interview.owner != key.0 {
      if load(before, interview) returns first {
        if load(state, interview) returns second { identical(first, second) }
      }
    }
  } by {
    answer_sheets.load_ignores_others(before, state, interview)
  }

  next_after = outcome(() => interviews.next_for(state, caller, id, is_together))
  listed_after = outcome(() => interviews.answers_for(state, caller, id))
  proof_only(identical(next, next_after) and identical(listed, listed_after))
}
