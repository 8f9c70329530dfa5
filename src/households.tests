import ./samples { at_most, between, exactly, is_among, option, said }

test "each program has its own idea of who belongs" {
  answers = said([
    ("people", 1, exactly(4)),
    ("shares_meals", 2, option("yes")),
    ("shares_meals", 3, option("no")),
  ])
  at_table = Household.of(is_among("shares_meals", ["yes"]), answers)
  at_home = Household.of(rules.everyone, answers)
  expect [1, 2, 3, 4, 5].map(person => at_table.has(person)) == [:yes, :yes, :no, :open, :no]
  expect [1, 2, 3, 4, 5].map(person => at_home.has(person)) == [:yes, :yes, :yes, :yes, :no]
}

test "an unknown number of people doesn't mean that the applicant lives alone" {
  answers = said([("people", 1, :unknown), ("age", 1, exactly(40))])
  has_toddler = MemberCount { who: at_most("age", 4), min: 1 }
  expect has_toddler.verdict(Household.of(rules.everyone, answers), answers) == :open
}

test "a rough number of people decides a count unless it straddles the limit" {
  answers = said([("people", 1, between(3, 5))])
  household = Household.of(rules.everyone, answers)
  expect MemberCount { min: 3, max: 5 }.verdict(household, answers) == :yes
  expect MemberCount { min: 5 }.verdict(household, answers) == :open
  expect MemberCount { min: 6 }.verdict(household, answers) == :no
  expect MemberCount { max: 2 }.verdict(household, answers) == :no
}
