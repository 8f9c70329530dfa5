// The routes by which advisers enter the center's questions and programs.
import error
import json
import server/http { Request, Response, Staff }
import server/verbs { Verbs }
import ./home_sizes { people_question }
import ./programs { Program }
import ./questions { Id, Question }
import ./state { State, database, reader_among }
import ./validation

pub fn add_routes(edit router: http.Router<Text>) {
  router.read("GET /questions", list_questions)

  // allow(mass-assignment): advisers set every field of a question.
  router.write("PUT /questions/:id", put_question)
  router.write("DELETE /questions/:id", delete_question)

  router.read("GET /programs", list_programs)
  router.read("GET /programs/:id", show_program)

  // allow(mass-assignment): advisers set every field of a program.
  router.write("PUT /programs/:id", put_program)
  router.write("DELETE /programs/:id", delete_program)
}

fn list_questions(_: Staff<Text>, request: Request) -> Map<Text, Question> {
  database.read(request, state => state.all_questions())
}

fn put_question(adviser: Staff<Text>, request: Request, id: Id, question: Question) -> Response {
  database.write(request, adviser, (state, _) => {
    earlier = state.question(id)
    state.questions.put(id, question)
    if earlier is some(replaced) and not replaced.means_same_as(question) {
      if replaced.unit != question.unit { check_unread(state, id) }
      check_dependents(id, state.all_questions(), state.all_programs())
      state.void_answers_to(id)
    }

    http.json_of(if earlier is none { 201 } else { 200 }, question)
  })
}

fn delete_question(adviser: Staff<Text>, request: Request, id: Id) -> Response {
  database.write(request, adviser, (state, _) => {
    _ = error.found(state.question(id))
    state.questions.remove(id)
    check_dependents(id, state.all_questions(), state.all_programs())
    state.void_answers_to(id)
    http.empty(204)
  })
}

// A program's limits are in its questions' units, though it doesn't name them.
fn check_unread(state: State, question_id: Str) {
  id = reader_among(state.programs, question_id) else return
  message = error.any_text("{id} reads {question_id}, so its unit can't change")
  fail error.conflict(message, code: "in_use")
}

// Fails if something relied on this question as it was before it changed.
fn check_dependents(
  question_id: Str,
  all_questions: Map<Text, Question>,
  all_programs: Map<Text, Program>,
) {
  if question_id == people_question {
    fail error.conflict("this question is built in, and only its text can change", code: "in_use")
  }

  for id, program in all_programs {
    validation.check_uses(program, all_questions, question_id) catch flaw {
      // The only outside text here is ids, which are safe to log.
      fail error.conflict(error.any_text("in {id}, {flaw.message()}"), code: "in_use")
    }
  }
}

fn list_programs(_: Staff<Text>, request: Request) -> Response {
  http.json(200, database.read(request, state => encode_validated(state.all_programs())))
}

fn show_program(_: Staff<Text>, id: Id) -> Response {
  http.json(200, encode_validated(error.found(database.state().programs.get(id))))
}

fn put_program(adviser: Staff<Text>, request: Request, id: Id, program: Program) -> Response {
  database.write(request, adviser, (state, _) => {
    validation.check_program(program, state.all_questions()) catch flaw {
      fail error.bad_request(error.any_text(flaw.message()), code: "invalid_program")
    }

    is_new = not state.programs.has(id)
    state.programs.put(id, program)
    http.json(if is_new { 201 } else { 200 }, encode_validated(program))
  })
}

fn delete_program(adviser: Staff<Text>, request: Request, id: Id) -> Response {
  database.write(request, adviser, (state, _) => {
    if not state.programs.has(id) { fail error.not_found() }
    state.programs.remove(id)
    http.empty(204)
  })
}

fn encode_validated<T: json.Json>(value: T) -> Text {
  json.encode_deep(value) catch _ { panic("validation limits how deeply a program nests") }
}
