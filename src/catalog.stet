// The routes by which advisers enter the center's questions.
import server/http { Request, Response, Staff }
import server/verbs { Verbs }
import ./questions { Id, Question }
import ./state { database }

pub fn add_routes(edit router: http.Router<Text>) {
  // allow(mass-assignment): advisers set every field of a question.
  router.write("PUT /questions/:id", put_question)
}

fn put_question(adviser: Staff<Text>, request: Request, id: Id, question: Question) -> Response {
  database.write(request, adviser, (state, _) => {
    status: u16 = if state.questions.has(id) { 200 } else { 201 }
    state.questions.put(id, question)
    http.json_of(status, question)
  })
}
