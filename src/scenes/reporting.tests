// The report, and its list of documents.
import server/scenarios
import ../programs { Document, Program }
import ../rules
import ../samples { at_least, at_most, food_aid, needing }
import ./center { add_program, put_program, with_catalog, with_program }
import ./visitors { Visitor, arrive }

with scenarios

// It's for applicants of 65 or over.
fn senior_aid() -> Program {
  Program {
    ..needing([:applicant(at_least("age", 65))]),
    documents: [
      Document { name: "Lease" },
      Document { name: "Photo ID", for_each: rules.everyone },
      Document { name: "Birth certificate", for_each: at_most("age", 17) },
    ],
  }
}

fn arrive_at_70() -> Visitor {
  ann = arrive("ann")
  _ = ann.is_asked("age", `{"exactly":70}`, 1)
  expect ann.is_done()
  ann
}

test "the report follows the answers, and any change to a program" {
  with_catalog(() => {
    ann = arrive("ann")
    expect ann.say("resident", `"yes"`) == 204 and ann.say("people", `{"exactly":1}`) == 204
    expect ann.say("age", `{"exactly":40}`, 1) == 204
      and ann.say("wages", `{"exactly":900}`, 1) == 204
    expect ann.say("pension", `"dont_know"`, 1) == 204
    expect ann.is_done()

    expect ann.client.get("{ann.path}/report").status() == 403
    expect ann.report().json_at("undecided.0.to_find_out") == `[{"question":"pension","person":1}]`

    expect ann.say("pension", `{"range":{"max":100}}`, 1) == 204
    with_id = Program { ..food_aid(), documents: [Document { name: "Photo ID" }] }
    expect put_program("food", with_id).status() == 200
    matched = ann.report()
    expect matched.text_at("likely.0.id") == "food" and matched.json_at("likely.0.members") == "[1]"
    expect matched.text_at("documents.0.name") == "Photo ID"

    expect ann.say("pension", `{"exactly":100.01}`, 1) == 204
    refused = ann.report()
    expect refused.text_at("ruled_out.0.conditions.1.met") == "no"
    expect refused.contains("the total is 1000.01 and the limit is 1000.")
    expect refused.int_at("likely.size") == 0 and refused.int_at("documents.size") == 0
  })
}

test "undecided programs come with the nearest first" {
  with_catalog(() => {
    transit = needing([:applicant(at_least("age", 65))])
    add_program("transit", transit)
    report = arrive("ann").report()
    expect report.text_at("undecided.0.id") == "transit"
      and report.text_at("undecided.1.id") == "food"
  })
}

test "a document may be for more people until it's known who lives in the home" {
  with_program(senior_aid(), () => {
    ann = arrive_at_70()
    lease = `"Lease" [] false`
    expect ann.documents() == [lease, `"Photo ID" [1] true`, `"Birth certificate" [] true`]

    expect ann.say("people", `{"range":{"min":2,"max":4}}`) == 204 and ann.is_done()
    expect ann.documents() == [lease, `"Photo ID" [1,2] true`, `"Birth certificate" [2] true`]

    expect ann.say("people", `{"exactly":4}`) == 204
    expect ann.documents()
      == [lease, `"Photo ID" [1,2,3,4] false`, `"Birth certificate" [2,3,4] false`]
  })
}

test "a document isn't for more people if nobody else belongs" {
  with_program(Program { ..senior_aid(), household: :any_of([]) }, () => {
    expect arrive_at_70().documents() == [`"Lease" [] false`, `"Photo ID" [1] false`]
  })
}

test "a document isn't for more people if what's said of the others shows that it isn't" {
  with_program(senior_aid(), () => {
    ann = arrive_at_70()
    adults = `{"each":[{"person":2,"answer":{"exactly":9}}],"others":{"range":{"min":18}}}`
    expect ann.say("people", `{"range":{"min":2,"max":4}}`) == 204
    expect ann.answer_together("age", adults).status() == 200
    expect ann.documents()[1..] == [`"Photo ID" [1,2] true`, `"Birth certificate" [2] false`]
  })
}
