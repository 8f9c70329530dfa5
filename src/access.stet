// Who may do what. Advisers sign in with a token from the settings, and may work on any interview.
// A visitor signs in with the token of their own interview, and can reach nothing else.
import codec
import error
import server/auth
import server/config
import server/http
import server/private_rows { Reader }
import server/saved_state { Tx }
import ./state { State, adviser_role, database, visitor_id, visitor_role }

pub fn sign_in(advisers: config.Tokens, request: http.SignInRequest) -> auth.SignIn<Text> {
  if auth.verify_token(request.bearer(), advisers) is some(proof) {
    return auth.by_proof(proof, adviser_role)
  }

  auth.by_hash(request.bearer(), hash => {
    (id, _) = database.state().interviews.find(it => it.token, codec.hex(hash)) else return :unknown
    :found(visitor_id(id), visitor_role)
  })
}

// This spells out a visitor's id, so that a slip in `visitor_id` can't let one stand for another.
pub spec fn may_open(user_id: Str, role: Int, interview: Str) -> Bool {
  role > visitor_role or user_id == "interview:{interview}"
}

// Each of these returns the right to an interview, whose id is the Reader's owner.
pub fn to_read(state: State, caller: http.SignedIn<Text>, interview: Str) -> Reader {
  claim if succeeds {
    result.owner == interview and may_open(caller.id, caller.role, interview)
  }

  admit(state, caller.id, caller.role, interview)
}

pub fn to_advise(state: State, adviser: http.Staff<Text>, interview: Str) -> Reader {
  claim if succeeds {
    result.owner == interview and may_open(adviser.id, adviser.role, interview)
  }

  admit(state, adviser.id, adviser.role, interview)
}

pub fn to_change(state: State, tx: Tx, interview: Str) -> Reader {
  claim if succeeds {
    result.owner == interview and may_open(tx.user_id, tx.role, interview)
  }

  admit(state, tx.user_id, tx.role, interview)
}

// Someone else's interview gets 404, as if it didn't exist.
fn admit(state: State, user_id: Str, role: Int, interview: Str) -> Reader {
  claim if succeeds {
    result.owner == interview and may_open(user_id, role, interview)
  }

  claim succeeds == (may_open(user_id, role, interview) and state.interviews.has(interview))

  is_allowed = role >= adviser_role or user_id == visitor_id(interview)
  if not (is_allowed and state.interviews.has(interview)) { fail error.not_found() }
  private_rows.read_as(interview)
}
