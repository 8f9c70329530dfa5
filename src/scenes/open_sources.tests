// Totals in which an open answer says which sources count.
import json
import server/scenarios
import ../answers { Number }
import ../samples { is_among, needing, split_total }
import ../totals { Source, Total }
import ./center { add_program, add_question, monthly_wages, rent_or_own, with_program, with_server }
import ./visitors { Visitor, arrive_alone, arrive_with }

with scenarios

// Each person in their home earns 600 to 900.
fn arrive_earning(people: Int) -> Visitor {
  ann = arrive_with(json.object().put("exactly", people).finish())
  for person in 1..=people {
    expect ann.say("wages", `{"range":{"min":600,"max":900}}`, person) == 204
  }

  ann
}

// Wages count if they rent, and benefits if they own.
fn with_rent_or_own(limit: Number, scenario: fn()) {
  with_server(() => {
    add_question("home", rent_or_own)
    for id in ["wages", "benefits"] { add_question(id, monthly_wages) }

    wages = Source { question: "wages", who: is_among("home", ["rent"]) }
    benefits = Source { question: "benefits", who: is_among("home", ["own"]) }
    add_program("aid", needing([:total(Total { of: [wages, benefits], at_most: [limit] })]))
    scenario()
  })
}

// Ann has just wages of 700 to 800, and her partner has just benefits of 700 to 800.
fn arrive_with_partner() -> Visitor {
  ann = arrive_with(`{"exactly":2}`)
  (rough, nothing) = (`{"range":{"min":700,"max":800}}`, `{"exactly":0}`)
  expect ann.say("wages", rough, 1) == 204 and ann.say("benefits", nothing, 1) == 204
  expect ann.say("wages", nothing, 2) == 204 and ann.say("benefits", rough, 2) == 204
  ann
}

test "wages that count in full or by half aren't counted both ways, or neither" {
  with_program(split_total([1000]), () => {
    ann = arrive_earning(1)
    ann.ends_as("likely", "300 to 900")
    expect ann.say("age", `"dont_know"`, 1) == 204
    ann.ends_as("likely", "300 to 900")

    expect ann.say("wages", `{"exactly":800}`, 1) == 204
    expect ann.say("age", `{"range":{"min":16,"max":20}}`, 1) == 204
    ann.ends_as("likely", "400 to 800")
  })
}

test "wages aren't narrowed if they're on one side of the limit at each age" {
  (limit, status): (Number, Str) = each((250, "ruled_out"), (500, "undecided"))
  with_program(split_total([limit]), () => {
    ann = arrive_earning(1)
    expect ann.say("age", `"dont_know"`, 1) == 204
    ann.ends_as(status, "300 to 900")
  })
}

test "wages are narrowed if they straddle the limit at some age" {
  with_program(split_total([700]), () => {
    ann = arrive_earning(1)
    expect ann.say("age", `"dont_know"`, 1) == 204
    expect ann.report().text_at("undecided.0.id") == "aid"
    expect ann.is_asked("wages", `{"exactly":650}`, 1).contains("narrow")
    ann.ends_as("likely", "325 to 650")
  })
}

test "two people of unknown ages each add from their least to their most" {
  with_program(split_total([1000, 1800]), () => arrive_earning(2).ends_as("likely", "600 to 1800"))
}

test "a household doesn't rent for one member and own for another" {
  (limit, status): (Number, Str) = each((1000, "likely"), (1500, "likely"), (600, "ruled_out"))
  with_rent_or_own(limit, () => {
    ann = arrive_with_partner()
    ann.ends_as(status, "700 to 800")
    expect ann.say("home", `"dont_know"`) == 204
    ann.ends_as(status, "700 to 800")
  })
}

test "amounts are narrowed if they straddle the limit for some answer about the household" {
  with_rent_or_own(750, () => {
    ann = arrive_with_partner()
    expect ann.report().contains("the total is 700 to 800 and")
    expect ann.programs("undecided") == ["aid"]
    _ = ann.is_asked("home", `"dont_know"`)
    expect ann.report().contains("the total is 700 to 800 and")
    expect ann.programs("undecided") == ["aid"]

    _ = ann.is_asked("wages", `{"range":{"max":720}}`, 1)
    _ = ann.is_asked("benefits", `{"range":{"max":740}}`, 2)
    ann.ends_as("likely", "700 to 740")
  })
}

test "a total has no upper end until the household's answer leaves out the amount that has none" {
  with_rent_or_own(1000, () => {
    ann = arrive_alone(`{"range":{"min":700,"max":800}}`)
    expect ann.say("benefits", `{"range":{"min":200}}`, 1) == 204
    expect ann.report().text_at("undecided.0.conditions.0.reasons.0.text")
      == "Counts wages, benefits."
        + " For a household of 1, the total is at least 200 and the limit is 1000."

    expect ann.say("home", `{"option":"rent"}`) == 204
    ann.ends_as("likely", "700 to 800")
  })
}
