// The routes of an interview.
import codec
import error
import json { Json }
import server/auth
import server/http { Anyone, Request, Response, SignedIn, Staff }
import server/rate
import server/rules
import server/verbs { Verbs }
import ./access
import ./answer_sheets
import ./answers { Answer, Answers, Topic, Value }
import ./home_sizes { max_people }
import ./interviewer { Choice }
import ./questions { Id, Kind }
import ./replies { OwnReply, Reply }
import ./reports { Report }
import ./state { Interview, State, database }

pub fn add_routes(edit router: http.Router<Text>) {
  router.write("POST /interviews", begin)
  router.read("GET /interviews", list)
  router.read("GET /interviews/:id/report", show_report)
  router.write("DELETE /interviews/:id", delete)

  router.read("GET /interviews/:id/next", show_next)
  router.read("GET /interviews/:id/answers", list_answers)
  router.write("POST /interviews/:id/answers", give_answer)
  router.write("POST /interviews/:id/answers/:question", answer_together)
  router.write("DELETE /interviews/:id/answers/:question", withdraw_answer)
}

// This is for each address, and a whole waiting room may share one.
type NewInterviews {}
NewInterviews is http.Limit { rate = rate.Rate { name: "new_interviews", n: 600, per: 1h } }

data Summary is Json { id: Text, started: Moment }

fn begin(_: Anyone<NewInterviews>, request: Request) -> Response {
  database.write(request, rules.no_caller(), (state, tx) => {
    (id, token) = (tx.new_id(), auth.new_token())
    state.interviews.insert(id, Interview { started: tx.now, token_hash: codec.hex(token.hash) })
    http.json_of(201, Summary { id, started: tx.now }).with_token("token", token)
  })
}

type PageSize = Int where 1 <= it <= 200
data Wanted is http.Query { from: Text = "", limit: PageSize = 50 }

data Listing { interviews: List<Summary>, next: Text? }
Listing is Json { writes_null = true }

fn list(_: Staff<Text>, request: Request, wanted: Wanted) -> Listing {
  database.read(request, state => {
    newest_first = state.interviews.all().reversed()
    page = newest_first.page(wanted.from, wanted.limit, (id, row) => Summary {
      id,
      started: row.started,
    })

    Listing { interviews: page.items, next: page.next }
  })
}

fn show_report(adviser: Staff<Text>, request: Request, id: Str) -> Report {
  database.read(request, state => {
    Report.of(state.all_programs(), answer_sheets.load(state, access.to_advise(state, adviser, id)))
  })
}

fn delete(caller: SignedIn<Text>, request: Request, id: Str) -> Response {
  database.write(request, caller, (state, tx) => {
    interview = access.to_change(state, tx, id)
    state.interviews.remove(interview.owner)
    _ = state.answers.remove_range(:under(interview.owner))
    http.empty(204)
  })
}

pub data Prompt {
  question: Text,
  person: Int?,
  people: List<Int>?,  // in place of `person`, if the prompt is a joined one
  revision: Int,       // to send back with the answer
  text: Text,
  kind: Kind,
  unit: Text?,
  narrow: Value?,  // the earlier answer, if the visitor is asked to be more precise
  bears_on: List<Text>,
}

pub data Next is Json { done: Bool, ask: Prompt? }

data Asking is http.Query { together: Bool = false }

fn show_next(caller: SignedIn<Text>, request: Request, id: Str, asking: Asking) -> Next {
  database.read(request, state => next_for(state, caller, id, asking.together))
}

// privacy.stet is about this function and `answers_for`, so keep their handlers free of logic.
pub fn next_for(state: State, caller: SignedIn<Text>, id: Str, is_together: Bool) -> Next {
  answers = answer_sheets.load(state, access.to_read(state, caller, id))
  ask = next_prompt(state, answers, is_together)
  Next { done: ask is none, ask }
}

fn next_prompt(state: State, answers: Answers, is_together: Bool) -> Prompt? {
  (ids, all) = (state.programs.all().keys(), state.programs.all().values())
  choice = if is_together {
    interviewer.choose_together(all, answers)
  } else {
    interviewer.choose(all, answers)
  }

  Choice { topic, people, programs } = try choice
  question = state.question(topic.question) else panic("a program's questions can't be deleted")
  Prompt {
    question: topic.question,
    person: topic.person,
    people,
    revision: state.revision(topic.question),
    text: question.text,
    kind: question.kind,
    unit: question.unit,
    narrow: answers.given.get(topic)?.value,
    bears_on: programs.map(at => ids[at]),
  }
}

pub data GivenAnswer {
  question: Text,
  person: Int?,
  answer: Value,
  is_final: Bool,
  is_shared: Bool,
}

pub data GivenAnswers is Json { answers: List<GivenAnswer> }

fn list_answers(caller: SignedIn<Text>, request: Request, id: Str) -> GivenAnswers {
  database.read(request, state => answers_for(state, caller, id))
}

pub fn answers_for(state: State, caller: SignedIn<Text>, id: Str) -> GivenAnswers {
  listed(answer_sheets.load(state, access.to_read(state, caller, id)))
}

fn listed(answers: Answers) -> GivenAnswers {
  GivenAnswers {
    answers: answers.given.map(
      (Topic { question, person }, Answer { value, is_final, is_shared }) => {
        GivenAnswer { question, person, answer: value, is_final, is_shared }
      }
    ),
  }
}

type Person = Int where 1 <= it <= max_people

// An answer that wasn't prompted has no `revision`, and is to the question as it is now.
data NewAnswer is Json { question: Id, person: Person?, revision: Int?, answer: Reply }

fn give_answer(caller: SignedIn<Text>, request: Request, id: Str, new: NewAnswer) -> Response {
  database.write(request, caller, (state, tx) => {
    interview = access.to_change(state, tx, id)
    check_revision(state, new.question, new.revision)
    topic = Topic { question: new.question, person: new.person }
    answer_sheets.record(edit state, interview, topic, new.answer)
    http.empty(204)
  })
}

fn check_revision(state: State, question: Str, revision: Int?) {
  if revision is some(asked) and asked != state.revision(question) {
    fail error.conflict("this question has changed since it was asked", code: "question_changed")
  }
}

data NewAnswers is Json { revision: Int?, each: List<OwnReply> = [], others: Reply? }
data Reached is Json { shared_with: List<Int> }

// `question` isn't an Id, since one that's malformed gets 400 like any other that's unknown.
fn answer_together(
  caller: SignedIn<Text>,
  request: Request,
  id: Str,
  question: Str,
  new: NewAnswers,
) -> Response {
  database.write(request, caller, (state, tx) => {
    interview = access.to_change(state, tx, id)
    check_revision(state, question, new.revision)
    shared_with =
      answer_sheets.record_together(edit state, interview, question, new.each, new.others)
    http.json_of(200, Reached { shared_with })
  })
}

data About is http.Query { person: Person?, others: Bool = false }

fn withdraw_answer(
  caller: SignedIn<Text>,
  request: Request,
  id: Str,
  question: Id,
  about: About,
) -> Response {
  database.write(request, caller, (state, tx) => {
    interview = access.to_change(state, tx, id)
    if about.others {
      error.check(about.person is none, "give either person or others, and not both")
      answer_sheets.withdraw_shared(edit state, interview, question)
    } else {
      answer_sheets.withdraw(edit state, interview, Topic { question, person: about.person })
    }

    http.empty(204)
  })
}
