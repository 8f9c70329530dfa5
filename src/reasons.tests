import ./answers { Value }
import ./samples { at_least, between, exactly, food_aid, is_among, option, said }
import ./totals { Source }

fn reason(way: Test, entries: [(Str, Int, Value)]) -> Text {
  answers = said(entries)
  explain(way, Household.of(food_aid().household, answers), answers)
}

test "a rule's reason gives just the answers that decided it, or keep it open" {
  way = Test.applicant(:none_of([at_least("age", 60), is_among("resident", ["no"])]))
  needs = "Needs none of (age at least 60; resident no)."
  expect reason(way, [("age", 1, between(60, 70)), ("resident", 1, option("yes"))])
    == "{needs} The answer to age is 60 to 70."
  expect reason(way, [("age", 1, :unknown)])
    == "{needs} The answer to age is not known. The answer to resident is not given yet."
}

test "a count's reason gives the fewest and the most" {
  expect reason(food_aid().conditions[1].any_of[1], [("people", 1, exactly(2))])
    == "Needs at least 1 in the household with age at least 60. The count is 0 to 2."
}

test "a total's reason gives its range and its limit, and no upper end for what's unknown" {
  text = reason(food_aid().conditions[1].any_of[0], [
    ("people", 1, exactly(3)),
    ("wages", 1, between(800, 900)),
    ("pension", 1, exactly(10.25)),
  ])
  expect text
    == "Counts wages, pension."
      + " For a household of 1, the total is 810.25 to 910.25 and the limit is 1000."
      + " For a household of 3, the total is at least 810.25 and the limit is 1900."
}

test "an unknown amount leaves no upper end just at the sizes where its person may be a member" {
  way = Test.total(Total { of: [Source { question: "wages" }], at_most: [1000] })
  text = reason(way, [
    ("people", 1, between(2, 3)),
    ("wages", 1, exactly(900)),
    ("shares_meals", 2, option("yes")),
    ("wages", 2, exactly(50)),
    ("shares_meals", 3, each(option("yes"), :unknown)),
  ])
  expect text.contains("For a household of 2, the total is 950 and")
  expect text.contains("For a household of 3, the total is at least 950 and")
}

test "an open total's reason shows a size that may be over, though both extremes are within" {
  total = Total { of: [Source { question: "wages" }], at_most: [1000, 1500, 1900] }
  text = reason(:total(total), [
    ("people", 1, exactly(3)),
    ("wages", 1, exactly(900)),
    ("wages", 2, exactly(700)),
    ("wages", 3, exactly(0)),
  ])
  expect text.contains("For a household of 2, the total is 900 to 1600 and the limit is 1500.")
}

test "a large total keeps its upper end beside a source of which little counts" {
  total = Total {
    of: [Source { question: "wages" }, Source { question: "pension", percent: 1 }],
    at_most: [15_000_000],
  }

  text = reason(:total(total), [
    ("people", 1, exactly(1)),
    ("wages", 1, between(8_000_000, 12_000_000)),
    ("pension", 1, exactly(0)),
  ])
  expect text.contains("the total is 8000000 to 12000000 and")
}
