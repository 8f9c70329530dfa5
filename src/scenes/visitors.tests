// A visitor with an interview, for the scenes in this folder. Replies and bodies are given as JSON.
import json { Json }
import server/scenarios { Reply, TestClient, anonymous, as_user }
import ../answers { Answer, Number }
import ../interviews { GivenAnswers }
import ../replies { OwnReply }
import ./center { adviser }

pub const rough_wages = `{"range":{"min":900,"max":1400}}`

pub data Visitor { client: TestClient, path: Text }

pub fn arrive(name: Str) -> Visitor {
  reply = anonymous().post("/interviews", "")
  expect reply.status() == 201
  Visitor { client: as_user(name).with_login(reply), path: "/interviews/{reply.text_at("id")}" }
}

// `people` is their reply to that question.
pub fn arrive_with(people: Str) -> Visitor {
  ann = arrive("ann")
  expect ann.say("people", people) == 204
  ann
}

// They live alone. `wages` is their reply to that question.
pub fn arrive_alone(wages: Str) -> Visitor {
  ann = arrive_with(`{"exactly":1}`)
  expect ann.say("wages", wages, 1) == 204
  ann
}

// Prompts

pub fn Visitor.prompt(self, query: Str = "") -> Reply { @client.get("{@path}/next{query}") }

pub fn Visitor.joined_prompt(self) -> Reply { @prompt("?together=true") }

pub fn Visitor.is_done(self) -> Bool { @prompt().body == `{"done":true}` }

pub fn Visitor.is_done_together(self) -> Bool { @joined_prompt().body == `{"done":true}` }

// Expects to be asked this next, replies, and returns the prompt.
pub fn Visitor.is_asked(self, question: Str, reply: Str, person: Int? = none) -> Reply {
  prompt = @prompt()
  expect prompt.text_at("ask.question") == question
  if person is some(number) { expect prompt.int_at("ask.person") == number }
  expect @say(question, reply, person) == 204
  prompt
}

// Expects the next joined prompt to be this question, for these people.
pub fn Visitor.is_asked_together(self, question: Str, people: [Int]) {
  prompt = @joined_prompt()
  expect prompt.text_at("ask.question") == question and not prompt.contains(`"person"`)
  expect json.decode<List<Int>>(prompt.json_at("ask.people")) == people
}

// Giving and withdrawing answers

fn Visitor.answer(self, question: Str, reply: Str, person: Int? = none) -> Reply {
  about = if person is some(number) { `"person":` + "{number}," } else { "" }
  @client.post("{@path}/answers", "\{{about}\"question\":\"{question}\",\"answer\":{reply}}")
}

// Answers, and returns just the status.
pub fn Visitor.say(self, question: Str, reply: Str, person: Int? = none) -> Int {
  @answer(question, reply, person).status()
}

// Expects this answer to get 400, and returns the message.
pub fn Visitor.refusal(self, question: Str, reply: Str, person: Int? = none) -> Text {
  refused = @answer(question, reply, person)
  expect refused.status() == 400
  refused.text_at("message")
}

// Replies as a client does, by sending back the fields that say what was asked. Returns the status.
pub fn Visitor.reply_to(self, prompt: Reply, reply: Str) -> Int {
  echoed = ["question", "person", "revision"]
    .filter(name => prompt.contains("\"{name}\":"))
    .map(name => "\"{name}\":{prompt.json_at("ask.{name}")}")
  @client.post("{@path}/answers", "\{{echoed.join(",")},\"answer\":{reply}}").status()
}

// The body for answering together.
pub data Together { each: List<OwnReply> = [], others: replies.Reply? = none }
pub Together is Json

// A body in which each of these people earns exactly this much.
pub fn earning(wages: [(Int, Number)], others: replies.Reply? = none) -> Text {
  own = wages.map(((person, amount)) => OwnReply { person, answer: :exactly(amount) })
  json.encode(Together { each: own, others })
}

pub fn Visitor.answer_together(self, question: Str, body: Str) -> Reply {
  @client.post("{@path}/answers/{question}", body)
}

// Sends answers about wages together, and returns the people whom `others` reached.
pub fn Visitor.share(self, body: Str) -> List<Int> {
  reply = @answer_together("wages", body)
  expect reply.status() == 200
  json.decode<List<Int>>(reply.json_at("shared_with"))
}

// `what` is a question and any query, as in "wages?person=2". Returns the status.
pub fn Visitor.withdraw(self, what: Str) -> Int {
  @client.delete("{@path}/answers/{what}").status()
}

// The list of answers

pub fn Visitor.answers(self) -> Reply { @client.get("{@path}/answers") }

pub fn Visitor.answer_count(self) -> Int { @answers().int_at("answers.size") }

pub fn Visitor.answer_to(self, question: Str, person: Int? = none) -> Answer? {
  given = json.decode<GivenAnswers>(@answers().body).answers
  found = try given.first_where(answer => answer.question == question and answer.person == person)
  Answer { value: found.answer, is_final: found.is_final, is_shared: found.is_shared }
}

// Whose listed answers are shared, or whose are their own. The household's are left out.
pub fn Visitor.listed(self, is_shared: Bool) -> List<Int> {
  given = json.decode<GivenAnswers>(@answers().body).answers
  given.filter(answer => answer.is_shared == is_shared).filter_map(answer => answer.person)
}

// The report, as an adviser sees it

pub fn Visitor.report(self) -> Reply { adviser().get("{@path}/report") }

// The ids of the programs on one of the report's lists.
pub fn Visitor.programs(self, status: Str) -> List<Text> {
  report = @report()
  List.filled_by(report.int_at("{status}.size"), at => report.text_at("{status}.{at}.id"))
}

// Whom each document in the report is for, and whether it may be for more.
pub fn Visitor.documents(self) -> List<Text> {
  report = @report()
  List.filled_by(report.int_at("documents.size"), at => {
    fields = ["name", "people", "may_be_for_more"]
    fields.map(field => report.json_at("documents.{at}.{field}")).join(" ")
  })
}

// Expects the only program to be on this list with this total, and nothing to be left to ask.
pub fn Visitor.ends_as(self, status: Str, total: Str) {
  reason = @report().text_at("{status}.0.conditions.0.reasons.0.text")
  expect reason.contains("the total is {total} and")
  expect @is_done()
}

// Expects a `means_test` to be likely with this total, and to need pay slips for these people.
pub fn Visitor.is_matched(self, total: Str, pay_slips: Str) {
  @ends_as("likely", total)
  expect @is_done_together()
  expect @report().json_at("documents.0.people") == pay_slips
}
