// Checks on every route at once: who may call it, what it gives away, and whether any requests
// break a rule. Like the scenes for each subject in scenes/, they run the real server.
import json
import server/access_test { Customer }
import server/request_search
import server/scenarios { anonymous }
import server/two_worlds
import ./answers { Number }
import ./families { family_questions }
import ./programs { Document, Program }
import ./rules { NumberCheck, Rule }
import ./samples { at_least, food_aid, is_among, needing }
import ./scenes/center { add_program, adviser, put_program, put_question, with_catalog }
import ./scenes/visitors { Visitor, arrive, arrive_with, earning }

with scenarios

// The searches below copy their requests from the set-up, so this sends every shape of body.
fn enter_every_shape() {
  for id in ["resident", "age", "wages", "home"] {
    expect put_question(id, json.encode(family_questions[id])).status() is 200 | 201
  }

  rule = Rule.any_of([:none_of([is_among("home", ["own"])]), :all_of([at_least("age", 60)])])
  program = Program {
    ..food_aid(),
    documents: [Document { name: "ID", when: rule, for_each: rule }],
  }

  expect put_program("food", program).status() == 200
}

// A leak is known by a name, so each visitor's answers lead to a question that has theirs in it.
fn lead_to_own_question(visitor: Visitor, name: Str) {
  district: Number = if name == access_test.names[0] { 1 } else { 2 }
  question = `{"text":"Which?","about":"household","kind":"whole_number"}`
  for id in ["district", name] { expect put_question(id, question).status() is 200 | 201 }

  in_district = NumberCheck { question: "district", min: district, max: district }
  local = needing([:applicant(:number(in_district)), :applicant(at_least(name, 1))])
  add_program(name, local)
  expect visitor.say("district", json.object().put("exactly", district).finish()) == 204
  expect visitor.prompt().text_at("ask.question") == name
}

fn set_up_visitor(name: Str) -> Customer {
  enter_every_shape()
  visitor = arrive(name)
  expect visitor.say("age", `{"exactly":40}`, 1) == 204
  expect visitor.withdraw("age?person=1") == 204
  for reply in [
    `"dont_know"`,
    `{"one_of":["yes","no"]}`,
    `"cant_narrow"`,
    `{"option":"no"}`,
    `"no"`,
    `"yes"`,
  ] {
    expect visitor.say("resident", reply) == 204
  }

  expect visitor.answer_together("wages", earning([(1, 900), (2, 0)], :exactly(0))).status() == 200
  expect visitor.withdraw("wages?others=true") == 204
  at_most_9 = `{"revision":0,"others":{"range":{"min":0,"max":9}}}`
  expect visitor.answer_together("wages", at_most_9).status() == 200
  expect visitor.say("wages", `{"range":{"min":800,"max":1200}}`, 1) == 204
  lead_to_own_question(visitor, name)
  Customer {
    people: [visitor.client],
    staff: [adviser()],
    staff_only: ["/questions/*", "/programs/*", "GET /interviews", "GET /interviews/:id/report"],
  }
}

test "each route keeps visitors apart, and out of what's for advisers" {
  set_time_limit(5m)
  access_test.run(with_catalog, set_up_visitor)
}

test "nobody else can tell what a visitor answered, or whether they did" {
  set_time_limit(2m)
  two_worlds.run(with_catalog, worlds => {
    (ann, bo) = (arrive("ann"), arrive("bo"))
    expect bo.say("wages", `{"range":{"min":800,"max":1200}}`, 1) == 204
    for answer in [
      `{"question":"people","answer":{"exactly":1}}`,
      `{"question":"wages","person":1,"answer":{"exactly":987}}`,
    ] {
      _ = worlds.secretly(
        owner: ann.client,
        outsiders: [bo.client, anonymous()],
        () => ann.client.post("{ann.path}/answers", answer),
      )
    }

    // These would be refused, or accepted, if Ann's answers counted as Bo's.
    expect bo.say("age", `{"exactly":9}`, 2) == 204
    expect bo.say("people", `"cant_narrow"`) == 400

    // And this would keep hers.
    expect bo.say("people", `"dont_know"`) == 204 and bo.answer_to("people")?.value == :unknown
    _ = bo.client.post(
      "{ann.path}/answers",
      `{"question":"wages","person":1,"answer":"cant_narrow"}`,
    )
    _ = bo.client.delete("{ann.path}/answers/wages?person=1")
    for outsider in [bo.client, anonymous()] {
      _ = outsider.post("{ann.path}/answers/wages", earning([(2, 0)], :exactly(0)))
    }
  })
}

test "nobody else can tell what a visitor said about the others" {
  set_time_limit(2m)
  two_worlds.run(with_catalog, worlds => {
    (ann, bo) = (arrive_with(`{"exactly":3}`), arrive("bo"))
    outsiders = [bo.client, anonymous()]
    secret = earning([], :exactly(987))
    _ = worlds.secretly(owner: ann.client, outsiders, () => ann.answer_together("wages", secret))
    for outsider in outsiders {
      _ = outsider.post(
        "{ann.path}/answers",
        `{"question":"wages","person":2,"answer":"cant_narrow"}`,
      )
      _ = outsider.post("{ann.path}/answers/wages", earning([], :exactly(0)))
      _ = outsider.delete("{ann.path}/answers/wages?others=true")
    }

    // These would go otherwise if Ann's answers counted as Bo's.
    expect bo.withdraw("wages?others=true") == 404
    expect bo.share(earning([], :exactly(0))).size == 29
  })
}

test "no sequence of requests breaks a rule" (seed: request_search.Seed) {
  set_time_limit(5m)
  request_search.run(with_catalog, seed, set_up_visitor)
}
