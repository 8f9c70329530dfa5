// These tests run the real server on a simulated network, disk and clock.
import json
import tasks
import server/access_test { Customer }
import server/request_search
import server/scenarios { anonymous }
import server/two_worlds
import ./answers { Answer, Number }
import ./families { family_questions }
import ./programs { Document, Program }
import ./replies { Ends, OwnReply }
import ./rules { NumberCheck, Rule }
import ./samples { at_least, at_most, between, exactly, food_aid, is_among, needing, split_total }
import ./totals { Source, Total }
import ./scenes/center {
  add_program, add_question, adviser, crash_and_restart, food_and_heat, means_test, monthly_wages,
  put_program, put_question, remove_program, rent_or_own, with_catalog, with_program, with_programs,
  with_server,
}
import ./scenes/visitors {
  Together, Visitor, arrive, arrive_alone, arrive_with, earning, rough_wages,
}
import ./scenes/visits

with scenarios

// Each person in their home earns 600 to 900.
fn arrive_earning(people: Int) -> Visitor {
  ann = arrive_with(json.object().put("exactly", people).finish())
  for person in 1..=people {
    expect ann.say("wages", `{"range":{"min":600,"max":900}}`, person) == 204
  }

  ann
}

test "wages that count in full or by half aren't counted both ways, or neither" {
  with_program(split_total([1000]), () => {
    ann = arrive_earning(1)
    ann.ends_as("likely", "300 to 900")
    expect ann.say("age", `"dont_know"`, 1) == 204
    ann.ends_as("likely", "300 to 900")

    expect ann.say("wages", `{"exactly":800}`, 1) == 204
    expect ann.say("age", `{"range":{"min":16,"max":20}}`, 1) == 204
    ann.ends_as("likely", "400 to 800")
  })
}

test "wages aren't narrowed if they're on one side of the limit at each age" {
  (limit, status): (Number, Str) = each((250, "ruled_out"), (500, "undecided"))
  with_program(split_total([limit]), () => {
    ann = arrive_earning(1)
    expect ann.say("age", `"dont_know"`, 1) == 204
    ann.ends_as(status, "300 to 900")
  })
}

test "wages are narrowed if they straddle the limit at some age" {
  with_program(split_total([700]), () => {
    ann = arrive_earning(1)
    expect ann.say("age", `"dont_know"`, 1) == 204
    expect ann.report().text_at("undecided.0.id") == "aid"
    expect ann.is_asked("wages", `{"exactly":650}`, 1).contains("narrow")
    ann.ends_as("likely", "325 to 650")
  })
}

test "two people of unknown ages each add from their least to their most" {
  with_program(split_total([1000, 1800]), () => arrive_earning(2).ends_as("likely", "600 to 1800"))
}

test "the report follows the answers, and any change to a program" {
  with_catalog(() => {
    ann = arrive("ann")
    expect ann.say("resident", `"yes"`) == 204 and ann.say("people", `{"exactly":1}`) == 204
    expect ann.say("age", `{"exactly":40}`, 1) == 204
      and ann.say("wages", `{"exactly":900}`, 1) == 204
    expect ann.say("pension", `"dont_know"`, 1) == 204
    expect ann.is_done()

    expect ann.client.get("{ann.path}/report").status() == 403
    expect ann.report().json_at("undecided.0.to_find_out") == `[{"question":"pension","person":1}]`

    expect ann.say("pension", `{"range":{"max":100}}`, 1) == 204
    with_id = Program { ..food_aid(), documents: [Document { name: "Photo ID" }] }
    expect put_program("food", with_id).status() == 200
    matched = ann.report()
    expect matched.text_at("likely.0.id") == "food" and matched.json_at("likely.0.members") == "[1]"
    expect matched.text_at("documents.0.name") == "Photo ID"

    expect ann.say("pension", `{"exactly":100.01}`, 1) == 204
    refused = ann.report()
    expect refused.text_at("ruled_out.0.conditions.1.met") == "no"
    expect refused.contains("the total is 1000.01 and the limit is 1000.")
    expect refused.int_at("likely.size") == 0 and refused.int_at("documents.size") == 0
  })
}

test "undecided programs come with the nearest first" {
  with_catalog(() => {
    transit = needing([:applicant(at_least("age", 65))])
    add_program("transit", transit)
    report = arrive("ann").report()
    expect report.text_at("undecided.0.id") == "transit"
      and report.text_at("undecided.1.id") == "food"
  })
}

test "answers that are sent together are each that person's own" {
  with_program(means_test(1000), () => {
    ann = arrive_with(`{"exactly":3}`)
    expect ann.say("wages", `{"range":{"max":100}}`, 3) == 204
    reply = ann.answer_together("wages", earning([(2, 600), (1, 900)]))
    expect reply.status() == 200 and reply.body == `{"shared_with":[]}`
    ann.ends_as("likely", "1500 to 1600")

    body = `{"revision":0,"each":[{"person":3,"answer":"cant_narrow"}]}`
    expect adviser().post("{ann.path}/answers/wages", body).status() == 200
    expect ann.answers().json_at("answers.3.is_final") == "true"
  })
}

test "if one of the answers that are sent together is refused, none is saved" {
  with_program(means_test(1000), () => {
    ann = arrive_with(`{"exactly":2}`)
    first = `"each":[{"person":1,"answer":{"exactly":500}}`
    for rest in [
      `,{"person":3,"answer":{"exactly":0}}]`,
      `,{"person":0,"answer":{"exactly":0}}]`,
      `,{"person":1,"answer":{"exactly":500}}]`,
      `,{"person":2,"answer":"yes"}]`,
      `,{"person":2,"answer":"cant_narrow"}]`,
      `,{"person":2,"answer":"cant_narrow"}],"others":{"exactly":0}`,
      `,{"person":2,"answer":{"exactly":0}}],"others":"yes"`,
      `],"others":"cant_narrow"`,
    ] {
      expect ann.answer_together("wages", "\{{first}{rest}}").status() == 400
    }

    stale = ann.answer_together("wages", "\{{first}],\"revision\":1}")
    expect stale.status() == 409 and stale.text_at("error") == "question_changed"
    expect arrive("bo").client.post("{ann.path}/answers/wages", "\{{first}]}").status() == 404
    expect ann.answer_count() == 1
  })
}

test "answering together takes an answer, and a question about each person" {
  with_program(means_test(1000), () => {
    ann = arrive("ann")
    for body in [`{}`, `{"revision":0,"each":[]}`] {
      expect ann.answer_together("wages", body).status() == 400
    }

    for question in ["people", "height", "Not%20an%20id", "q".repeat(4_000)[..]] {
      expect ann.answer_together(question, earning([(1, 2)])).status() == 400
      expect ann.answer_together(question, earning([], :exactly(2))).status() == 400
    }

    expect ann.answer_count() == 0
  })
}

// Two of their four earn something.
fn arrive_with_two_earners() -> Visitor {
  ann = arrive_with(`{"exactly":4}`)
  ann.is_asked_together("wages", [1, 2, 3, 4])
  rough = OwnReply { person: 1, answer: :range(Ends { min: 900, max: 1400 }) }
  own = [rough, OwnReply { person: 2, answer: :exactly(600) }]
  expect ann.share(json.encode(Together { each: own, others: :exactly(0) })) == [3, 4]
  ann
}

test "one prompt settles who earns what, and the list says which answers are shared" {
  with_program(means_test(1000), () => {
    ann = arrive_with_two_earners()
    ann.is_matched("1500 to 2000", pay_slips: "[1,2]")
    expect ann.listed(is_shared: true) == [3, 4]

    crash_and_restart()
    expect ann.listed(is_shared: true) == [3, 4] and ann.listed(is_shared: false) == [1, 2]
    expect ann.answers().json_at("answers.0.is_shared") == "false"
  })
}

test "a newcomer is asked, and a shared answer that's replaced or withdrawn doesn't come back" {
  with_program(means_test(1000), () => {
    ann = arrive_with_two_earners()
    expect ann.say("people", `{"exactly":5}`) == 204
    expect ann.report().text_at("undecided.0.id") == "aid"
    ann.is_asked_together("wages", [5])
    expect ann.share(earning([], :exactly(100))) == [5]
    ann.is_matched("1600 to 2100", pay_slips: "[1,2,5]")

    expect ann.say("wages", `{"exactly":50}`, 3) == 204 and ann.withdraw("wages?person=3") == 204
    ann.is_asked_together("wages", [3])

    expect ann.withdraw("wages?others=true") == 204 and ann.listed(is_shared: false) == [1, 2]
    ann.is_asked_together("wages", [3, 4, 5])
    expect ann.withdraw("wages?others=true") == 404
  })
}

test "shared answers are withdrawn for just one question, and not by a request that's refused" {
  with_program(means_test(1000), () => {
    ann = arrive_with_two_earners()
    expect ann.answer_together("age", `{"others":"dont_know"}`).status() == 200
    expect ann.withdraw("wages?others=true&person=3") == 400
    expect ann.withdraw("wages?others=maybe") == 400 and ann.withdraw("wages?others=false") == 404
    path = "{ann.path}/answers/age?others=true"
    expect arrive("bo").client.delete(path).status() == 404
    expect adviser().delete(path).status() == 204 and ann.listed(is_shared: true) == [3, 4]
  })
}

test "a shared answer can decide a program with no exact number of people" {
  with_program(means_test(1000), () => {
    ann = arrive_with(`{"range":{"min":2,"max":4}}`)
    expect ann.share(earning([(1, 1100)], :range(Ends { max: 100 }))) == [2, 3, 4]
    expect ann.report().text_at("likely.0.id") == "aid"
    expect ann.is_done_together()
    expect ann.report().json_at("documents.0.people") == "[1,2]"
  })
}

test "a shared answer reaches up to 30 people, but nobody who is added after the home shrinks" {
  with_program(means_test(1000), () => {
    ann = arrive_with(`"dont_know"`)
    expect ann.share(earning([(1, 900)], :exactly(0))) == List.filled_by(29, at => at + 2)
    expect ann.report().text_at("likely.0.id") == "aid"

    expect ann.say("people", `{"exactly":2}`) == 204 and ann.say("people", `{"exactly":3}`) == 204
    expect ann.report().text_at("undecided.0.id") == "aid"
    ann.is_asked_together("wages", [3])
  })
}

test "a shared answer reaches neither the applicant nor someone whose answer isn't known" {
  with_program(means_test(1000), () => {
    ann = arrive_with(`{"exactly":3}`)
    expect ann.say("wages", `"dont_know"`, 2) == 204
    expect ann.share(`{"others":{"exactly":0}}`) == [3]
    ann.is_asked_together("wages", [1])

    expect ann.share(earning([(1, 500)], :exactly(7))).is_empty()
    expect ann.is_done_together()
    expect ann.report().text_at("undecided.0.id") == "aid"
  })
}

test "a shared range is narrowed for one person at a time, whose answer is then their own" {
  with_program(means_test(1000), () => {
    ann = arrive_with(`{"exactly":3}`)
    expect ann.share(earning([(1, 1000)], :range(Ends { max: 600 }))) == [2, 3]
    prompt = ann.joined_prompt()
    expect prompt.text_at("ask.question") == "wages" and prompt.int_at("ask.person") == 2
    expect prompt.contains(`"narrow"`) and not prompt.contains(`"people"`)

    expect ann.reply_to(prompt, `{"exactly":300}`) == 204
    ann.is_matched("1300 to 1900", pay_slips: "[1,2,3]")
    expect ann.listed(is_shared: true) == [3]
    expect ann.say("wages", `"cant_narrow"`, 3) == 204 and ann.listed(is_shared: true).is_empty()
  })
}

test "a shared answer is voided with its question, and takes the place of a void one" {
  with_program(means_test(1000), () => {
    ann = arrive_with_two_earners()
    remove_program("aid")
    expect put_question("wages", monthly_wages.replace("month", "week")).status() == 200
    expect ann.answer_count() == 1 and ann.withdraw("wages?others=true") == 404
    expect ann.answer_together("wages", `{"revision":0,"others":"dont_know"}`).status() == 409
    expect ann.share(`{"revision":1,"others":"dont_know"}`) == [2, 3, 4]
  })
}

test "not knowing more keeps a range and its match, until another answer replaces it" {
  with_programs(food_and_heat(), () => {
    ann = arrive_alone(rough_wages)
    expect ann.is_asked("wages", `"dont_know"`, 1).contains(`"narrow"`)
    expect ann.answer_to("wages", 1) == Answer { value: between(900, 1400), is_final: true }
    expect ann.programs("likely") == ["heat"] and ann.programs("undecided") == ["food"]
    expect ann.is_done()

    kept = (ann.answers().body, ann.report().body)
    crash_and_restart()
    expect (ann.answers().body, ann.report().body) == kept and ann.is_done()
    expect ann.say("wages", `"dont_know"`, 1) == 204
    expect (ann.answers().body, ann.report().body) == kept and ann.is_done()

    expect ann.say("wages", `{"exactly":950}`, 1) == 204
    expect ann.programs("likely") == ["food", "heat"]
    expect ann.answer_to("wages", 1) == Answer { value: exactly(950), is_final: false }
  })
}

test "not knowing more leaves a program ruled out, whether the visitor or an adviser says it" {
  is_adviser = each(false, true)
  with_programs(food_and_heat(), () => {
    ann = arrive_alone(`{"range":{"min":1200,"max":2500}}`)
    speaker = if is_adviser { Visitor { ..ann, client: adviser() } } else { ann }
    expect speaker.say("wages", `"dont_know"`, 1) == 204
    expect ann.programs("ruled_out") == ["food"] and ann.programs("undecided") == ["heat"]
    expect ann.is_done()
  })
}

test "not knowing more makes a shared range that person's own, and nobody else's" {
  with_programs(food_and_heat(), () => {
    ann = arrive_with(`{"exactly":3}`)
    expect ann.share(earning([(1, 1000)], :range(Ends { max: 600 }))) == [2, 3]
    expect ann.share(`{"each":[{"person":2,"answer":"dont_know"}]}`).is_empty()
    expect ann.answer_to("wages", 2) == Answer { value: between(0, 600), is_final: true }
    expect ann.answer_to("wages", 3) == Answer { value: between(0, 600), is_shared: true }
    expect ann.programs("likely") == ["heat"]

    prompt = ann.prompt()
    expect prompt.text_at("ask.question") == "wages" and prompt.int_at("ask.person") == 3
    expect prompt.contains(`"narrow"`)
  })
}

test "not knowing more keeps a range of people" {
  with_programs(food_and_heat(), () => {
    ann = arrive_with(`{"range":{"min":2,"max":4}}`)
    expect ann.say("people", `"dont_know"`) == 204
    expect ann.answer_to("people") == Answer { value: between(2, 4), is_final: true }
    expect ann.say("wages", `{"exactly":0}`, 5) == 400
  })
}

test "not knowing doesn't bring back a withdrawn answer" {
  with_programs(food_and_heat(), () => {
    ann = arrive_alone(rough_wages)
    expect ann.withdraw("wages?person=1") == 204 and ann.say("wages", `"dont_know"`, 1) == 204
    expect ann.answer_to("wages", 1) == Answer { value: :unknown, is_final: true }
    expect ann.programs("undecided") == ["food", "heat"] and ann.is_done()
  })
}

test "not knowing doesn't bring back a void answer" {
  with_programs(food_and_heat(), () => {
    ann = arrive_alone(rough_wages)
    for id in ["food", "heat"] { remove_program(id) }
    expect put_question("wages", monthly_wages.replace("month", "week")).status() == 200
    expect ann.say("wages", `"dont_know"`, 1) == 204
    expect ann.answer_to("wages", 1) == Answer { value: :unknown, is_final: true }
  })
}

test "not knowing more keeps a list of options" {
  with_server(() => {
    home = `{"text":"Home?","about":"household","kind":{"choice":["rent","own","none"]}}`
    add_question("home", home)
    add_program("rent", needing([:applicant(is_among("home", ["rent"]))]))
    add_program("repair", needing([:applicant(is_among("home", ["rent", "own"]))]))

    ann = arrive("ann")
    expect ann.say("home", `{"one_of":["rent","own"]}`) == 204
    expect ann.say("home", `"dont_know"`) == 204
    expect ann.programs("likely") == ["repair"] and ann.programs("undecided") == ["rent"]
    expect ann.is_done()
  })
}

test "not knowing takes back an exact figure" {
  wages = each(`{"exactly":0}`, `{"range":{"min":0,"max":0}}`, `{"exactly":3000}`)
  with_programs(food_and_heat(), () => {
    ann = arrive_alone(wages)
    expect ann.say("wages", `"dont_know"`, 1) == 204
    expect ann.answer_to("wages", 1) == Answer { value: :unknown, is_final: true }
    expect ann.programs("undecided") == ["food", "heat"] and ann.is_done()

    saved = (ann.answers().body, ann.report().body)
    crash_and_restart()
    expect (ann.answers().body, ann.report().body) == saved and ann.is_done()
  })
}

test "not knowing keeps a range from 0, and not narrowing keeps an exact 0" {
  (wages, reply, kept) = each(
    (`{"range":{"min":0,"max":600}}`, `"dont_know"`, between(0, 600)),
    (`{"exactly":0}`, `"cant_narrow"`, exactly(0)),
  )
  with_programs(food_and_heat(), () => {
    ann = arrive_alone(wages)
    expect ann.say("wages", reply, 1) == 204
    expect ann.answer_to("wages", 1) == Answer { value: kept, is_final: true }
    expect ann.programs("likely") == ["food", "heat"]
  })
}

test "not knowing takes back a shared 0 for that person alone, who then needs pay slips" {
  with_programs(food_and_heat(), () => {
    ann = arrive_with(`{"exactly":3}`)
    expect ann.share(earning([(1, 900)], :exactly(0))) == [2, 3]
    expect ann.share(`{"each":[{"person":2,"answer":"dont_know"}]}`).is_empty()
    expect ann.answer_to("wages", 2) == Answer { value: :unknown, is_final: true }
    expect ann.answer_to("wages", 3) == Answer { value: exactly(0), is_shared: true }
    expect ann.programs("undecided") == ["food", "heat"]
    expect ann.report().json_at("documents.0.people") == "[1,2]"
  })
}

test "not knowing takes back a no or a yes" {
  (reply, status) = each((`"no"`, "ruled_out"), (`"yes"`, "likely"))
  with_server(() => {
    disabled = `{"text":"Disabled?","about":"person","kind":"yes_no"}`
    add_question("disabled", disabled)
    program = needing([:applicant(is_among("disabled", ["yes"]))])
    add_program("aid", program)

    ann = arrive("ann")
    expect ann.say("disabled", reply, 1) == 204 and ann.programs(status) == ["aid"]
    expect ann.say("disabled", `"dont_know"`, 1) == 204
    expect ann.programs("undecided") == ["aid"] and ann.is_done()
  })
}

test "not knowing takes back an exact number of people, and no answer about them" {
  with_programs(food_and_heat(), () => {
    ann = arrive_with(`{"exactly":2}`)
    expect ann.share(earning([(1, 900)], :exactly(0))) == [2]
    expect ann.say("people", `"dont_know"`) == 204
    expect ann.answer_to("people") == Answer { value: :unknown, is_final: true }
    expect ann.answer_to("wages", 2) == Answer { value: exactly(0), is_shared: true }
    expect ann.programs("undecided") == ["food", "heat"]
  })
}

test "a range with just one end, inside the earlier one, keeps the other end" {
  (earlier, reply, narrowed) = each(
    (rough_wages, `{"range":{"min":1100}}`, between(1100, 1400)),
    (`{"range":{"min":1200,"max":2500}}`, `{"range":{"max":1900}}`, between(1200, 1900)),
    (`{"range":{"min":1200}}`, `{"range":{"max":1900}}`, between(1200, 1900)),
  )
  is_final = each(false, true)
  with_programs(food_and_heat(), () => {
    ann = arrive_alone(earlier)
    if is_final { expect ann.say("wages", `"cant_narrow"`, 1) == 204 }
    expect ann.say("wages", reply, 1) == 204
    expect ann.answer_to("wages", 1) == Answer { value: narrowed, is_final: false }
    expect ann.programs("ruled_out") == ["food"] and ann.programs("likely") == ["heat"]
    expect ann.is_done()
  })
}

test "one end narrows a number of people, or a shared range for one person" {
  with_programs(food_and_heat(), () => {
    ann = arrive_with(`{"range":{"min":2,"max":4}}`)
    expect ann.say("people", `{"range":{"min":3}}`) == 204
    expect ann.answer_to("people") == Answer { value: between(3, 4) }

    expect ann.share(`{"others":{"range":{"min":100,"max":600}}}`) == [2, 3, 4]
    expect ann.share(`{"each":[{"person":2,"answer":{"range":{"max":300}}}]}`).is_empty()
    expect ann.answer_to("wages", 2) == Answer { value: between(100, 300) }
    expect ann.answer_to("wages", 3) == Answer { value: between(100, 600), is_shared: true }

    expect ann.say("people", `{"range":{"min":2}}`) == 204
    expect ann.say("people", `{"range":{"max":31}}`) == 400
    expect ann.say("people", `{"range":{"max":3}}`) == 204
    expect ann.answer_to("people") == Answer { value: between(2, 3) }
    expect ann.listed(is_shared: true) == [3]
  })
}

test "any other range is saved just as it was sent" {
  (earlier, reply, saved) = each(
    (rough_wages, `{"min":900}`, between(900, 1_000_000_000)),
    (rough_wages, `{"min":1400}`, between(1400, 1_000_000_000)),
    (rough_wages, `{"max":800}`, between(0, 800)),
    (rough_wages, `{"max":900}`, between(0, 900)),
    (rough_wages, `{"max":1400}`, between(0, 1400)),
    (rough_wages, `{"min":0,"max":1000}`, between(0, 1000)),
    (rough_wages, `{"min":1100,"max":1000000000}`, between(1100, 1_000_000_000)),
    (rough_wages, `{}`, between(0, 1_000_000_000)),
    (`{"exactly":0}`, `{"min":0}`, between(0, 1_000_000_000)),
  )
  with_programs(food_and_heat(), () => {
    ann = arrive_alone(earlier)
    expect ann.say("wages", `{"range":` + reply + "}", 1) == 204
    expect ann.answer_to("wages", 1) == Answer { value: saved }
  })
}

test "a withdrawn range lends no end" {
  with_programs(food_and_heat(), () => {
    ann = arrive_alone(rough_wages)
    expect ann.withdraw("wages?person=1") == 204
    expect ann.say("wages", `{"range":{"min":1100}}`, 1) == 204
    expect ann.answer_to("wages", 1) == Answer { value: between(1100, 1_000_000_000) }
  })
}

// It's for applicants of 65 or over.
fn senior_aid() -> Program {
  Program {
    ..needing([:applicant(at_least("age", 65))]),
    documents: [
      Document { name: "Lease" },
      Document { name: "Photo ID", for_each: rules.everyone },
      Document { name: "Birth certificate", for_each: at_most("age", 17) },
    ],
  }
}

fn arrive_at_70() -> Visitor {
  ann = arrive("ann")
  _ = ann.is_asked("age", `{"exactly":70}`, 1)
  expect ann.is_done()
  ann
}

test "a document may be for more people until it's known who lives in the home" {
  with_program(senior_aid(), () => {
    ann = arrive_at_70()
    lease = `"Lease" [] false`
    expect ann.documents() == [lease, `"Photo ID" [1] true`, `"Birth certificate" [] true`]

    expect ann.say("people", `{"range":{"min":2,"max":4}}`) == 204 and ann.is_done()
    expect ann.documents() == [lease, `"Photo ID" [1,2] true`, `"Birth certificate" [2] true`]

    expect ann.say("people", `{"exactly":4}`) == 204
    expect ann.documents()
      == [lease, `"Photo ID" [1,2,3,4] false`, `"Birth certificate" [2,3,4] false`]
  })
}

test "a document isn't for more people if nobody else belongs" {
  with_program(Program { ..senior_aid(), household: :any_of([]) }, () => {
    expect arrive_at_70().documents() == [`"Lease" [] false`, `"Photo ID" [1] false`]
  })
}

test "a document isn't for more people if what's said of the others shows that it isn't" {
  with_program(senior_aid(), () => {
    ann = arrive_at_70()
    adults = `{"each":[{"person":2,"answer":{"exactly":9}}],"others":{"range":{"min":18}}}`
    expect ann.say("people", `{"range":{"min":2,"max":4}}`) == 204
    expect ann.answer_together("age", adults).status() == 200
    expect ann.documents()[1..] == [`"Photo ID" [1,2] true`, `"Birth certificate" [2] false`]
  })
}

// Wages count if they rent, and benefits if they own. In Ann's home of two, she has just wages of
// 700 to 800, and her partner has just benefits of 700 to 800.
fn with_rent_or_own(limit: Number, scenario: fn(Visitor)) {
  with_server(() => {
    add_question("home", rent_or_own)
    for id in ["wages", "benefits"] { add_question(id, monthly_wages) }

    wages = Source { question: "wages", who: is_among("home", ["rent"]) }
    benefits = Source { question: "benefits", who: is_among("home", ["own"]) }
    add_program("aid", needing([:total(Total { of: [wages, benefits], at_most: [limit] })]))

    ann = arrive_with(`{"exactly":2}`)
    (rough, nothing) = (`{"range":{"min":700,"max":800}}`, `{"exactly":0}`)
    expect ann.say("wages", rough, 1) == 204 and ann.say("benefits", nothing, 1) == 204
    expect ann.say("wages", nothing, 2) == 204 and ann.say("benefits", rough, 2) == 204
    scenario(ann)
  })
}

test "a household doesn't rent for one member and own for another" {
  (limit, status): (Number, Str) = each((1000, "likely"), (1500, "likely"), (600, "ruled_out"))
  with_rent_or_own(limit, ann => {
    ann.ends_as(status, "700 to 800")
    expect ann.say("home", `"dont_know"`) == 204
    ann.ends_as(status, "700 to 800")
  })
}

test "amounts are narrowed if they straddle the limit for some answer about the household" {
  with_rent_or_own(750, ann => {
    expect ann.report().contains("the total is 700 to 800 and")
    expect ann.programs("undecided") == ["aid"]
    _ = ann.is_asked("home", `"dont_know"`)
    expect ann.report().contains("the total is 700 to 800 and")
    expect ann.programs("undecided") == ["aid"]

    _ = ann.is_asked("wages", `{"range":{"max":720}}`, 1)
    _ = ann.is_asked("benefits", `{"range":{"max":740}}`, 2)
    ann.ends_as("likely", "700 to 740")
  })
}

test "a shared answer neither replaces one that races with it, nor outlasts a home that shrinks" {
  with_program(means_test(1000), () => {
    ann = arrive_with(`{"exactly":5}`)
    reached = simulate(only: [], () => tasks.map_index(4, i => {
      if i == 0 { expect ann.say("people", `{"exactly":4}`) == 204 }
      if i == 1 { expect ann.say("wages", `{"exactly":600}`, 2) == 204 }
      if i >= 2 { ann.share(earning([], :exactly(0))) } else { [] }
    }))

    expect reached[2].is_empty() != reached[3].is_empty()
    expect ann.listed(is_shared: false) == [2] and ann.listed(is_shared: true) == [3, 4]
  })
}

test "not knowing neither undoes a correction that races with it, nor a withdrawal" {
  is_withdrawn = each(false, true)
  with_programs(food_and_heat(), () => {
    ann = arrive_alone(rough_wages)
    helper = Visitor { ..ann, client: adviser() }
    statuses = simulate(only: [], () => tasks.map_index(2, i => {
      if i == 0 { return ann.say("wages", `"dont_know"`, 1) }
      if is_withdrawn {
        helper.withdraw("wages?person=1")
      } else {
        helper.say("wages", `{"range":{"min":900,"max":950}}`, 1)
      }
    }))

    expect statuses == [204, 204]
    value = ann.answer_to("wages", 1)?.value else :unknown
    expect value == if is_withdrawn { :unknown } else { between(900, 950) }
  })
}

test "whatever fails, answers that are sent together are all saved, or none is" {
  with_program(means_test(1000), () => {
    ann = arrive_with(`{"exactly":4}`)
    body = earning([(1, 900), (2, 600)], :exactly(0))
    reply = simulate(() => ann.answer_together("wages", body))

    saved = ann.answer_count()
    expect saved == 5 or (saved == 1 and reply.end is not :status(200))
    expect ann.share(body).is_empty() == (saved == 5)
    expect ann.listed(is_shared: false) == [1, 2] and ann.listed(is_shared: true) == [3, 4]
  })
}

test "a random visit leaves just the answers that stand, and the verdicts that follow" (seed: u64) {
  set_time_limit(2m)
  with_server(() => visits.play(seed))
}

// The searches below copy their requests from the set-up, so this sends every shape of body.
fn enter_every_shape() {
  for id in ["resident", "age", "wages", "home"] {
    expect put_question(id, json.encode(family_questions[id])).status() is 200 | 201
  }

  rule = Rule.any_of([:none_of([is_among("home", ["own"])]), :all_of([at_least("age", 60)])])
  program = Program {
    ..food_aid(),
    documents: [Document { name: "ID", when: rule, for_each: rule }],
  }

  expect put_program("food", program).status() == 200
}

// A leak is known by a name, so each visitor's answers lead to a question that has theirs in it.
fn lead_to_own_question(visitor: Visitor, name: Str) {
  district: Number = if name == access_test.names[0] { 1 } else { 2 }
  question = `{"text":"Which?","about":"household","kind":"whole_number"}`
  for id in ["district", name] { expect put_question(id, question).status() is 200 | 201 }

  in_district = NumberCheck { question: "district", min: district, max: district }
  local = needing([:applicant(:number(in_district)), :applicant(at_least(name, 1))])
  add_program(name, local)
  expect visitor.say("district", json.object().put("exactly", district).finish()) == 204
  expect visitor.prompt().text_at("ask.question") == name
}

fn set_up_visitor(name: Str) -> Customer {
  enter_every_shape()
  visitor = arrive(name)
  expect visitor.say("age", `{"exactly":40}`, 1) == 204
  expect visitor.withdraw("age?person=1") == 204
  for reply in [
    `"dont_know"`,
    `{"one_of":["yes","no"]}`,
    `"cant_narrow"`,
    `{"option":"no"}`,
    `"no"`,
    `"yes"`,
  ] {
    expect visitor.say("resident", reply) == 204
  }

  expect visitor.answer_together("wages", earning([(1, 900), (2, 0)], :exactly(0))).status() == 200
  expect visitor.withdraw("wages?others=true") == 204
  expect visitor.answer_together("wages", `{"revision":0,"others":{"range":{"min":0,"max":9}}}`)
      .status()
    == 200
  expect visitor.say("wages", `{"range":{"min":800,"max":1200}}`, 1) == 204
  lead_to_own_question(visitor, name)
  Customer {
    people: [visitor.client],
    staff: [adviser()],
    staff_only: ["/questions/*", "/programs/*", "GET /interviews", "GET /interviews/:id/report"],
  }
}

test "each route keeps visitors apart, and out of what's for advisers" {
  set_time_limit(5m)
  access_test.run(with_catalog, set_up_visitor)
}

test "nobody else can tell what a visitor answered, or whether they did" {
  set_time_limit(2m)
  two_worlds.run(with_catalog, worlds => {
    (ann, bo) = (arrive("ann"), arrive("bo"))
    expect bo.say("wages", `{"range":{"min":800,"max":1200}}`, 1) == 204
    for answer in [
      `{"question":"people","answer":{"exactly":1}}`,
      `{"question":"wages","person":1,"answer":{"exactly":987}}`,
    ] {
      _ = worlds.secretly(
        owner: ann.client,
        outsiders: [bo.client, anonymous()],
        () => ann.client.post("{ann.path}/answers", answer),
      )
    }

    // These would be refused, or accepted, if Ann's answers counted as Bo's.
    expect bo.say("age", `{"exactly":9}`, 2) == 204
    expect bo.say("people", `"cant_narrow"`) == 400

    // And this would keep hers.
    expect bo.say("people", `"dont_know"`) == 204 and bo.answer_to("people")?.value == :unknown
    _ = bo.client.post(
      "{ann.path}/answers",
      `{"question":"wages","person":1,"answer":"cant_narrow"}`,
    )
    _ = bo.client.delete("{ann.path}/answers/wages?person=1")
    for outsider in [bo.client, anonymous()] {
      _ = outsider.post("{ann.path}/answers/wages", earning([(2, 0)], :exactly(0)))
    }
  })
}

test "nobody else can tell what a visitor said about the others" {
  set_time_limit(2m)
  two_worlds.run(with_catalog, worlds => {
    (ann, bo) = (arrive_with(`{"exactly":3}`), arrive("bo"))
    outsiders = [bo.client, anonymous()]
    _ = worlds.secretly(
      owner: ann.client,
      outsiders,
      () => ann.answer_together("wages", earning([], :exactly(987))),
    )
    for outsider in outsiders {
      _ = outsider.post(
        "{ann.path}/answers",
        `{"question":"wages","person":2,"answer":"cant_narrow"}`,
      )
      _ = outsider.post("{ann.path}/answers/wages", earning([], :exactly(0)))
      _ = outsider.delete("{ann.path}/answers/wages?others=true")
    }

    // These would go otherwise if Ann's answers counted as Bo's.
    expect bo.withdraw("wages?others=true") == 404
    expect bo.share(earning([], :exactly(0))).size == 29
  })
}

test "no sequence of requests breaks a rule" (seed: request_search.Seed) {
  set_time_limit(5m)
  request_search.run(with_catalog, seed, set_up_visitor)
}
