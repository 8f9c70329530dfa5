import ./answers { Value }
import ./samples { at_least, at_most, between, exactly, is_among, option, said }

const wages = Source { question: "wages" }
const low_wages = Total { of: [wages], at_most: [1000, 1500], each_extra: 400 }

// The household is those who share meals.
fn judge(total: Total, entries: [(Str, Int, Value)]) -> Verdict {
  answers = said(entries)
  total.verdict(Household.of(is_among("shares_meals", ["yes"]), answers), answers)
}

fn judge_alone(total: Total, earned: Value) -> Verdict {
  judge(total, [("people", 1, exactly(1)), ("wages", 1, earned)])
}

test "a total may equal its limit, and not pass it by a cent" {
  expect judge_alone(low_wages, between(500, 1000)) == :yes
  expect judge_alone(low_wages, between(1000, 1000.01)) == :open
  expect judge_alone(low_wages, between(1000.01, 5000)) == :no
}

test "an unknown income keeps a total open, unless the rest is already too much" {
  total = Total { ..low_wages, of: [wages, Source { question: "pension" }] }
  expect judge_alone(total, exactly(0)) == :open
  expect judge_alone(total, exactly(1001)) == :no
}

test "a source is multiplied, reduced and counted in part, without rounding" {
  total = Total {
    of: [Source { ..wages, times: 12, disregard: 400, percent: 50 }],
    at_most: [1000],
  }

  expect judge_alone(total, exactly(200)) == :yes
  expect judge_alone(total, exactly(200.01)) == :no
  expect judge_alone(Total { of: [Source { ..wages, percent: 1 }], at_most: [0] }, exactly(0.01))
    == :no
}

test "the limit grows beyond the sizes that are listed" {
  expect [1, 2, 3, 4].map(size => low_wages.limit(size) / 10_000) == [1000, 1500, 1900, 2300]
}

test "the income of someone who doesn't belong, or doesn't count, is left out" {
  adult_wages = Total { ..low_wages, of: [Source { ..wages, who: at_least("age", 18) }] }
  excuse: (Str, Int, Value) = each(("shares_meals", 2, option("no")), ("age", 2, between(14, 17)))
  expect judge(adult_wages, [("people", 1, exactly(2)), ("wages", 1, exactly(900)), excuse]) == :yes
}

test "it needn't be known whether someone belongs, if the result is the same either way" {
  (own, lodger, verdict): (Number, Number, Verdict) =
    each((900, 500, :yes), (1100, 500, :no), (900, 700, :open), (1100, 0, :open))
  expect verdict == judge(low_wages, [
    ("people", 1, exactly(2)),
    ("wages", 1, exactly(own)),
    ("wages", 2, exactly(lodger)),
  ])
}

test "a fourth person can't raise the limit without the third one's income" {
  answers = said([
    ("people", 1, between(2, 4)),
    ("wages", 1, exactly(1600)),
    ("wages", 2, exactly(0)),
    ("wages", 3, exactly(5000)),
    ("wages", 4, exactly(0)),
  ])
  expect low_wages.verdict(Household.of(rules.everyone, answers), answers) == :no
}

test "the largest total doesn't overflow" {
  total = Total {
    of: List.filled(50, Source { ..wages, times: 366 }),
    at_most: [1_000_000_000],
    each_extra: 1_000_000_000,
  }

  expect judge(total, []) == :open
}

test "sources for homes of every size up to 30 leave no gap, if the size isn't known" {
  small = Source { ..wages, who: at_most("people", 3) }
  large = Source {
    ..wages,
    who: :all_of([at_least("people", 4), at_most("people", 30)]),
    percent: 50,
  }

  var answers = said([("wages", 1, exactly(800))])
  answers.kinds["people"] = :whole_number
  total = Total { of: [small, large], at_most: [300] }
  expect total.verdict(Household.of(:any_of([]), answers), answers) == :no
}
