import ./families { number }
import ./samples { at_least, at_most, between, exactly, is_among, option, said }

test "a range decides a rule unless it straddles the limit" {
  senior = at_least("age", 60)
  expect senior.verdict(said([("age", 1, between(60, 70))]), 1) == :yes
  expect senior.verdict(said([("age", 1, between(59, 60))]), 1) == :open
  expect senior.verdict(said([("age", 1, between(40, 59))]), 1) == :no
}

test "what's unknown or unasked is neither zero nor no" {
  answers = each(said([]), said([("savings", 1, :unknown), ("resident", 1, :unknown)]))
  rule = each(
    at_most("savings", 0),
    at_least("savings", 0.01),
    is_among("resident", ["yes"]),
    is_among("resident", ["no"]),
  )
  expect rule.verdict(answers, 1) == :open
  expect Rule.none_of([rule]).verdict(answers, 1) == :open
}

test "several possible options decide a rule if they all agree" {
  answers = said([("home", 1, :one_of(["rent", "lodge"]))])
  expect is_among("home", ["lodge", "rent"]).verdict(answers, 1) == :yes
  expect is_among("home", ["rent"]).verdict(answers, 1) == :open
  expect is_among("home", ["own"]).verdict(answers, 1) == :no
}

test "one part can decide a rule while another is open" {
  parts: List<Rule> = [at_least("age", 60), is_among("resident", ["yes"])]
  (young, senior) = (said([("age", 1, exactly(30))]), said([("age", 1, exactly(60))]))
  expect Rule.all_of(parts).verdict(young, 1) == :no
  expect Rule.all_of(parts).verdict(senior, 1) == :open
  expect Rule.any_of(parts).verdict(young, 1) == :open
  expect Rule.any_of(parts).verdict(senior, 1) == :yes
  expect Rule.none_of(parts).verdict(senior, 1) == :no
}

test "a person's answer is theirs alone, and a household's is everyone's" {
  answers = said([("age", 1, exactly(70)), ("resident", 1, option("yes"))])
  expect at_least("age", 60).verdict(answers, 2) == :open
  expect is_among("resident", ["yes"]).verdict(answers, 2) == :yes
}

test "a check on the number of people is open just when real homes lie on both sides of it" {
  (from, low) = (each(0..4), each(0..4))
  (to, high) = (each(from..5), each(max(low, 1)..6))
  is_unknown = low == 0 and high == 5
  answer: Value = if is_unknown { :unknown } else { between(number(100 * low), number(100 * high)) }
  check = NumberCheck { question: "people", min: number(100 * from), max: number(100 * to) }

  homes = [1, 2, 3, 4, 5].filter(people => low <= people <= high)
  passing = homes.count(people => from <= people <= to)
  expected: Verdict = if passing == homes.size { :yes } else if passing == 0 { :no } else { :open }
  expect check.verdict(said([("people", 1, answer)]), 1) == expected
}

// Earlier versions saved ranges that end past 30.
test "a check on a large home is open just when homes of up to 30 lie on both sides of it" {
  (from, low) = (each(28..33), each(28..31))
  (to, high) = (each(from, 32, 1_000_000_000), each(low, 30, 31, 40, 1_000_000_000))
  check = NumberCheck { question: "people", min: number(100 * from), max: number(100 * to) }
  answers = said([("people", 1, between(number(100 * low), number(100 * high)))])

  homes = [28, 29, 30].filter(people => low <= people <= high)
  passing = homes.count(people => from <= people <= to)
  expected: Verdict = if passing == homes.size { :yes } else if passing == 0 { :no } else { :open }
  expect check.verdict(answers, 1) == expected
}
