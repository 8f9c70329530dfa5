// These tests run the real server on a simulated network, disk and clock.
import json
import server/access_test { Customer }
import server/request_search
import server/scenarios { anonymous }
import server/two_worlds
import ./answers { Number }
import ./families { family_questions }
import ./programs { Document, Program }
import ./rules { NumberCheck, Rule }
import ./samples { at_least, at_most, food_aid, is_among, needing, split_total }
import ./totals { Source, Total }
import ./scenes/center {
  add_program, add_question, adviser, monthly_wages, put_program, put_question, rent_or_own,
  with_catalog, with_program, with_server,
}
import ./scenes/visitors { Visitor, arrive, arrive_with, earning }
import ./scenes/visits

with scenarios

// Each person in their home earns 600 to 900.
fn arrive_earning(people: Int) -> Visitor {
  ann = arrive_with(json.object().put("exactly", people).finish())
  for person in 1..=people {
    expect ann.say("wages", `{"range":{"min":600,"max":900}}`, person) == 204
  }

  ann
}

test "wages that count in full or by half aren't counted both ways, or neither" {
  with_program(split_total([1000]), () => {
    ann = arrive_earning(1)
    ann.ends_as("likely", "300 to 900")
    expect ann.say("age", `"dont_know"`, 1) == 204
    ann.ends_as("likely", "300 to 900")

    expect ann.say("wages", `{"exactly":800}`, 1) == 204
    expect ann.say("age", `{"range":{"min":16,"max":20}}`, 1) == 204
    ann.ends_as("likely", "400 to 800")
  })
}

test "wages aren't narrowed if they're on one side of the limit at each age" {
  (limit, status): (Number, Str) = each((250, "ruled_out"), (500, "undecided"))
  with_program(split_total([limit]), () => {
    ann = arrive_earning(1)
    expect ann.say("age", `"dont_know"`, 1) == 204
    ann.ends_as(status, "300 to 900")
  })
}

test "wages are narrowed if they straddle the limit at some age" {
  with_program(split_total([700]), () => {
    ann = arrive_earning(1)
    expect ann.say("age", `"dont_know"`, 1) == 204
    expect ann.report().text_at("undecided.0.id") == "aid"
    expect ann.is_asked("wages", `{"exactly":650}`, 1).contains("narrow")
    ann.ends_as("likely", "325 to 650")
  })
}

test "two people of unknown ages each add from their least to their most" {
  with_program(split_total([1000, 1800]), () => arrive_earning(2).ends_as("likely", "600 to 1800"))
}

test "the report follows the answers, and any change to a program" {
  with_catalog(() => {
    ann = arrive("ann")
    expect ann.say("resident", `"yes"`) == 204 and ann.say("people", `{"exactly":1}`) == 204
    expect ann.say("age", `{"exactly":40}`, 1) == 204
      and ann.say("wages", `{"exactly":900}`, 1) == 204
    expect ann.say("pension", `"dont_know"`, 1) == 204
    expect ann.is_done()

    expect ann.client.get("{ann.path}/report").status() == 403
    expect ann.report().json_at("undecided.0.to_find_out") == `[{"question":"pension","person":1}]`

    expect ann.say("pension", `{"range":{"max":100}}`, 1) == 204
    with_id = Program { ..food_aid(), documents: [Document { name: "Photo ID" }] }
    expect put_program("food", with_id).status() == 200
    matched = ann.report()
    expect matched.text_at("likely.0.id") == "food" and matched.json_at("likely.0.members") == "[1]"
    expect matched.text_at("documents.0.name") == "Photo ID"

    expect ann.say("pension", `{"exactly":100.01}`, 1) == 204
    refused = ann.report()
    expect refused.text_at("ruled_out.0.conditions.1.met") == "no"
    expect refused.contains("the total is 1000.01 and the limit is 1000.")
    expect refused.int_at("likely.size") == 0 and refused.int_at("documents.size") == 0
  })
}

test "undecided programs come with the nearest first" {
  with_catalog(() => {
    transit = needing([:applicant(at_least("age", 65))])
    add_program("transit", transit)
    report = arrive("ann").report()
    expect report.text_at("undecided.0.id") == "transit"
      and report.text_at("undecided.1.id") == "food"
  })
}

// It's for applicants of 65 or over.
fn senior_aid() -> Program {
  Program {
    ..needing([:applicant(at_least("age", 65))]),
    documents: [
      Document { name: "Lease" },
      Document { name: "Photo ID", for_each: rules.everyone },
      Document { name: "Birth certificate", for_each: at_most("age", 17) },
    ],
  }
}

fn arrive_at_70() -> Visitor {
  ann = arrive("ann")
  _ = ann.is_asked("age", `{"exactly":70}`, 1)
  expect ann.is_done()
  ann
}

test "a document may be for more people until it's known who lives in the home" {
  with_program(senior_aid(), () => {
    ann = arrive_at_70()
    lease = `"Lease" [] false`
    expect ann.documents() == [lease, `"Photo ID" [1] true`, `"Birth certificate" [] true`]

    expect ann.say("people", `{"range":{"min":2,"max":4}}`) == 204 and ann.is_done()
    expect ann.documents() == [lease, `"Photo ID" [1,2] true`, `"Birth certificate" [2] true`]

    expect ann.say("people", `{"exactly":4}`) == 204
    expect ann.documents()
      == [lease, `"Photo ID" [1,2,3,4] false`, `"Birth certificate" [2,3,4] false`]
  })
}

test "a document isn't for more people if nobody else belongs" {
  with_program(Program { ..senior_aid(), household: :any_of([]) }, () => {
    expect arrive_at_70().documents() == [`"Lease" [] false`, `"Photo ID" [1] false`]
  })
}

test "a document isn't for more people if what's said of the others shows that it isn't" {
  with_program(senior_aid(), () => {
    ann = arrive_at_70()
    adults = `{"each":[{"person":2,"answer":{"exactly":9}}],"others":{"range":{"min":18}}}`
    expect ann.say("people", `{"range":{"min":2,"max":4}}`) == 204
    expect ann.answer_together("age", adults).status() == 200
    expect ann.documents()[1..] == [`"Photo ID" [1,2] true`, `"Birth certificate" [2] false`]
  })
}

// Wages count if they rent, and benefits if they own. In Ann's home of two, she has just wages of
// 700 to 800, and her partner has just benefits of 700 to 800.
fn with_rent_or_own(limit: Number, scenario: fn(Visitor)) {
  with_server(() => {
    add_question("home", rent_or_own)
    for id in ["wages", "benefits"] { add_question(id, monthly_wages) }

    wages = Source { question: "wages", who: is_among("home", ["rent"]) }
    benefits = Source { question: "benefits", who: is_among("home", ["own"]) }
    add_program("aid", needing([:total(Total { of: [wages, benefits], at_most: [limit] })]))

    ann = arrive_with(`{"exactly":2}`)
    (rough, nothing) = (`{"range":{"min":700,"max":800}}`, `{"exactly":0}`)
    expect ann.say("wages", rough, 1) == 204 and ann.say("benefits", nothing, 1) == 204
    expect ann.say("wages", nothing, 2) == 204 and ann.say("benefits", rough, 2) == 204
    scenario(ann)
  })
}

test "a household doesn't rent for one member and own for another" {
  (limit, status): (Number, Str) = each((1000, "likely"), (1500, "likely"), (600, "ruled_out"))
  with_rent_or_own(limit, ann => {
    ann.ends_as(status, "700 to 800")
    expect ann.say("home", `"dont_know"`) == 204
    ann.ends_as(status, "700 to 800")
  })
}

test "amounts are narrowed if they straddle the limit for some answer about the household" {
  with_rent_or_own(750, ann => {
    expect ann.report().contains("the total is 700 to 800 and")
    expect ann.programs("undecided") == ["aid"]
    _ = ann.is_asked("home", `"dont_know"`)
    expect ann.report().contains("the total is 700 to 800 and")
    expect ann.programs("undecided") == ["aid"]

    _ = ann.is_asked("wages", `{"range":{"max":720}}`, 1)
    _ = ann.is_asked("benefits", `{"range":{"max":740}}`, 2)
    ann.ends_as("likely", "700 to 740")
  })
}

test "a random visit leaves just the answers that stand, and the verdicts that follow" (seed: u64) {
  set_time_limit(2m)
  with_server(() => visits.play(seed))
}

// The searches below copy their requests from the set-up, so this sends every shape of body.
fn enter_every_shape() {
  for id in ["resident", "age", "wages", "home"] {
    expect put_question(id, json.encode(family_questions[id])).status() is 200 | 201
  }

  rule = Rule.any_of([:none_of([is_among("home", ["own"])]), :all_of([at_least("age", 60)])])
  program = Program {
    ..food_aid(),
    documents: [Document { name: "ID", when: rule, for_each: rule }],
  }

  expect put_program("food", program).status() == 200
}

// A leak is known by a name, so each visitor's answers lead to a question that has theirs in it.
fn lead_to_own_question(visitor: Visitor, name: Str) {
  district: Number = if name == access_test.names[0] { 1 } else { 2 }
  question = `{"text":"Which?","about":"household","kind":"whole_number"}`
  for id in ["district", name] { expect put_question(id, question).status() is 200 | 201 }

  in_district = NumberCheck { question: "district", min: district, max: district }
  local = needing([:applicant(:number(in_district)), :applicant(at_least(name, 1))])
  add_program(name, local)
  expect visitor.say("district", json.object().put("exactly", district).finish()) == 204
  expect visitor.prompt().text_at("ask.question") == name
}

fn set_up_visitor(name: Str) -> Customer {
  enter_every_shape()
  visitor = arrive(name)
  expect visitor.say("age", `{"exactly":40}`, 1) == 204
  expect visitor.withdraw("age?person=1") == 204
  for reply in [
    `"dont_know"`,
    `{"one_of":["yes","no"]}`,
    `"cant_narrow"`,
    `{"option":"no"}`,
    `"no"`,
    `"yes"`,
  ] {
    expect visitor.say("resident", reply) == 204
  }

  expect visitor.answer_together("wages", earning([(1, 900), (2, 0)], :exactly(0))).status() == 200
  expect visitor.withdraw("wages?others=true") == 204
  expect visitor.answer_together("wages", `{"revision":0,"others":{"range":{"min":0,"max":9}}}`)
      .status()
    == 200
  expect visitor.say("wages", `{"range":{"min":800,"max":1200}}`, 1) == 204
  lead_to_own_question(visitor, name)
  Customer {
    people: [visitor.client],
    staff: [adviser()],
    staff_only: ["/questions/*", "/programs/*", "GET /interviews", "GET /interviews/:id/report"],
  }
}

test "each route keeps visitors apart, and out of what's for advisers" {
  set_time_limit(5m)
  access_test.run(with_catalog, set_up_visitor)
}

test "nobody else can tell what a visitor answered, or whether they did" {
  set_time_limit(2m)
  two_worlds.run(with_catalog, worlds => {
    (ann, bo) = (arrive("ann"), arrive("bo"))
    expect bo.say("wages", `{"range":{"min":800,"max":1200}}`, 1) == 204
    for answer in [
      `{"question":"people","answer":{"exactly":1}}`,
      `{"question":"wages","person":1,"answer":{"exactly":987}}`,
    ] {
      _ = worlds.secretly(
        owner: ann.client,
        outsiders: [bo.client, anonymous()],
        () => ann.client.post("{ann.path}/answers", answer),
      )
    }

    // These would be refused, or accepted, if Ann's answers counted as Bo's.
    expect bo.say("age", `{"exactly":9}`, 2) == 204
    expect bo.say("people", `"cant_narrow"`) == 400

    // And this would keep hers.
    expect bo.say("people", `"dont_know"`) == 204 and bo.answer_to("people")?.value == :unknown
    _ = bo.client.post(
      "{ann.path}/answers",
      `{"question":"wages","person":1,"answer":"cant_narrow"}`,
    )
    _ = bo.client.delete("{ann.path}/answers/wages?person=1")
    for outsider in [bo.client, anonymous()] {
      _ = outsider.post("{ann.path}/answers/wages", earning([(2, 0)], :exactly(0)))
    }
  })
}

test "nobody else can tell what a visitor said about the others" {
  set_time_limit(2m)
  two_worlds.run(with_catalog, worlds => {
    (ann, bo) = (arrive_with(`{"exactly":3}`), arrive("bo"))
    outsiders = [bo.client, anonymous()]
    _ = worlds.secretly(
      owner: ann.client,
      outsiders,
      () => ann.answer_together("wages", earning([], :exactly(987))),
    )
    for outsider in outsiders {
      _ = outsider.post(
        "{ann.path}/answers",
        `{"question":"wages","person":2,"answer":"cant_narrow"}`,
      )
      _ = outsider.post("{ann.path}/answers/wages", earning([], :exactly(0)))
      _ = outsider.delete("{ann.path}/answers/wages?others=true")
    }

    // These would go otherwise if Ann's answers counted as Bo's.
    expect bo.withdraw("wages?others=true") == 404
    expect bo.share(earning([], :exactly(0))).size == 29
  })
}

test "no sequence of requests breaks a rule" (seed: request_search.Seed) {
  set_time_limit(5m)
  request_search.run(with_catalog, seed, set_up_visitor)
}
