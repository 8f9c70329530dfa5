import ./answers { Number, Value }
import ./samples { at_least, at_most, between, exactly, food_aid, is_among, needing, option, said }
import ./totals { Limits, Percent, Source }

// Each topic is written as "age 2", or as "people" for the household's.
fn doubts(program: Program, entries: [(Str, Int, Value)]) -> Text {
  of_program(program, said(entries))
    .map(topic => if topic.person is some(person) {
      "{topic.question} {person}"
    } else {
      topic.question
    })
    .join(", ")
}

const flat_limit = Total {
  of: [Source { question: "wages" }, Source { question: "pension", disregard: 50 }],
  at_most: [1000],
}

fn income_doubts(wages: Value, pension: Value) -> Text {
  doubts(needing([:total(flat_limit)]), [
    ("people", 1, exactly(1)),
    ("wages", 1, wages),
    ("pension", 1, pension),
  ])
}

test "at first, only the applicant is known to be there to ask about" {
  expect doubts(food_aid(), []) == "resident, wages 1, pension 1, people, age 1"
}

test "a program that's ruled out has no doubts, and nor has a condition that's met" {
  expect doubts(food_aid(), [("resident", 1, option("no"))]) == ""
  expect doubts(food_aid(), [("age", 1, between(60, 90))]) == "resident"
}

test "a range is in doubt only if it straddles a limit" {
  program = needing([:applicant(:all_of([at_least("age", 60), is_among("resident", ["yes"])]))])
  expect doubts(program, [("age", 1, between(59, 70))]) == "age 1, resident"
  expect doubts(program, [("age", 1, between(60, 70))]) == "resident"
}

test "ranges whose sum straddles the limit are in doubt, the widest first" {
  expect income_doubts(between(500, 600), between(100, 700)) == "pension 1, wages 1"
  expect income_doubts(between(500, 600), between(100, 450)) == ""
}

test "beside an unknown income, a range is in doubt only if it may be too much by itself" {
  expect income_doubts(between(500, 1000), :unknown) == "pension 1"
  expect income_doubts(between(500, 1001), :unknown) == "pension 1, wages 1"
}

test "a range that is wholly disregarded isn't in doubt" {
  expect income_doubts(between(900, 1100), between(0, 50)) == "wages 1"
}

test "someone with no income matters only to a limit that depends on the household's size" {
  (each_extra, expected): (Number, Str) = each((0, "wages 1"), (100, "shares_meals 2, wages 1"))
  program = Program {
    ..needing([:total(Total { ..flat_limit, each_extra })]),
    household: is_among("shares_meals", ["yes"]),
  }

  expect expected == doubts(program, [
    ("people", 1, exactly(2)),
    ("wages", 1, between(900, 1200)),
    ("pension", 1, exactly(0)),
    ("wages", 2, exactly(0)),
    ("pension", 2, exactly(0)),
  ])
}

const at_table = Program {
  ..needing([:total(Total { of: [Source { question: "wages" }], at_most: [1000, 1200, 1400] })]),
  household: is_among("shares_meals", ["yes"]),
}

test "a lodger's range is in doubt only if it straddles the limit when they belong" {
  (lodger, expected): (Value, Str) = each(
    (between(700, 6000), "shares_meals 2, wages 2, wages 1"),
    (between(700.01, 6000), "shares_meals 2, wages 1"),
  )
  expect expected == doubts(at_table, [
    ("people", 1, exactly(2)),
    ("wages", 1, between(500, 1500)),
    ("shares_meals", 2, :unknown),
    ("wages", 2, lodger),
  ])
}

test "of two lodgers, one's range isn't in doubt for a limit that only the other straddles" {
  // The second person's wages are too much throughout, or else harmless throughout.
  (at_most, own, settled): (Limits, Value, Value) = each(
    ([1000], between(0, 1100), between(1500, 1600)),
    ([2000, 1000, 2000], exactly(0), between(0, 100)),
  )
  total = Total { of: [Source { question: "wages" }], at_most }
  program = Program { ..needing([:total(total)]), household: at_table.household }
  in_doubt = doubts(program, [
    ("people", 1, exactly(3)),
    ("wages", 1, own),
    ("wages", 2, settled),
    ("wages", 3, between(500, 1500)),
  ])
  expect in_doubt.contains("wages 3") and not in_doubt.contains("wages 2")
}

test "the number of people isn't in doubt if it moves neither the total nor its limit" {
  (fourth, expected): (Number, Str) = each((0, "wages 1"), (0.01, "people, wages 1"))
  expect expected == doubts(Program { ..at_table, household: rules.everyone }, [
    ("people", 1, between(3, 4)),
    ("wages", 1, between(500, 1500)),
    ("wages", 2, exactly(0)),
    ("wages", 3, exactly(0)),
    ("wages", 4, exactly(fourth)),
  ])
}

// Each adds a pension in full, but an adult's sources are listed in another order than a child's.
test "an age is in doubt only if someone's money counts differently on its two sides" {
  (percent, wages, expected): (Percent, Value, Str) = each(
    (100, between(600, 900), "wages 1, pension 1"),
    (50, between(600, 900), "age 1, wages 1, pension 1"),
    (50, exactly(0), "pension 1"),
    (50, exactly(800), "age 1, pension 1"),
  )
  (adult, child) = (at_least("age", 18), at_most("age", 17))
  total = Total {
    of: [
      Source { question: "wages", who: adult },
      Source { question: "pension", who: adult },
      Source { question: "pension", who: child },
      Source { question: "wages", who: child, percent },
    ],
    at_most: [1000],
  }

  expect expected == doubts(needing([:total(total)]), [
    ("people", 1, exactly(1)),
    ("age", 1, between(16, 20)),
    ("wages", 1, wages),
    ("pension", 1, if wages == exactly(0) { between(900, 1100) } else { between(100, 300) }),
  ])
}

// The applicant's wages count for residents, and the partner's pension for everyone else. Her own
// pension always counts.
test "a household's answer is in doubt only if the members' money adds up differently by it" {
  (partner, shares_meals, expected): (Value, Value, Str) = each(
    (exactly(700), option("yes"), "pension 1"),
    (exactly(701), option("yes"), "resident, pension 1"),
    (between(700, 701), option("yes"), "resident, pension 1, pension 2"),
    (exactly(700), :unknown, "resident, shares_meals 2, pension 1"),
  )
  total = Total {
    of: [
      Source { question: "wages", who: is_among("resident", ["yes"]) },
      Source {
        question: "pension",
        who: :any_of([at_most("age", 59), is_among("resident", ["no"])]),
      },
    ],
    at_most: [1000],
  }

  program = Program { ..needing([:total(total)]), household: at_table.household }
  expect expected == doubts(program, [
    ("people", 1, exactly(2)),
    ("age", 1, exactly(50)),
    ("wages", 1, exactly(700)),
    ("pension", 1, between(200, 400)),
    ("shares_meals", 2, shares_meals),
    ("age", 2, exactly(70)),
    ("wages", 2, exactly(0)),
    ("pension", 2, partner),
  ])
}

const wages_from_500 = Total {
  of: [Source { question: "wages", who: at_least("wages", 500) }, Source { question: "pension" }],
  at_most: [450],
}

test "a pension isn't in doubt if all that matters is whether the wages count" {
  expect "wages 1" == doubts(needing([:total(wages_from_500)]), [
    ("people", 1, exactly(1)),
    ("wages", 1, between(400, 600)),
    ("pension", 1, between(0, 200)),
  ])
}

test "a range doesn't wait for an unknown income if exact wages could count, and be too much" {
  expect "wages 1, pension 2, pension 1" == doubts(needing([:total(wages_from_500)]), [
    ("people", 1, exactly(2)),
    ("wages", 1, between(400, 600)),
    ("pension", 1, between(0, 200)),
    ("wages", 2, exactly(0)),
  ])
}
