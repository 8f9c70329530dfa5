import ./programs { Document }
import ./samples { at_least, at_most, food_aid, is_among, needing, sample_questions }
import ./totals { Total }

fn check_rule(rule: Rule) {
  check_program(needing([:applicant(rule)]), sample_questions())
}

test "a sound program passes" { check_program(food_aid(), sample_questions()) }

test "a rule has to fit its question" {
  expect check_rule(at_least("height", 1)) fails Flaw.no_such_question("height")
  expect check_rule(at_least("resident", 1)) fails Flaw.wrong_kind("resident")
  expect check_rule(is_among("age", ["yes"])) fails Flaw.wrong_kind("age")
  expect check_rule(is_among("resident", ["maybe"])) fails Flaw.no_such_option("resident")
  expect check_rule(at_least("age", 17.5)) fails Flaw.not_whole("age")
}

test "a rule that no answer could change is refused" {
  expect check_rule(at_least("age", 0)) fails Flaw.always_met("age")
  expect check_rule(is_among("resident", ["no", "yes"])) fails Flaw.always_met("resident")
  expect check_rule(:any_of([])) fails Flaw.never_met
}

test "a check on the number of people has to leave out some home" {
  var questions = sample_questions()
  questions["people"] = Question { text: "How many?", about: :household, kind: :whole_number }
  check_program(
    needing([:applicant(each(at_least("people", 2), at_most("people", 29)))]),
    questions,
  )

  any_home = needing([:applicant(each(at_least("people", 1), at_most("people", 30)))])
  expect check_program(any_home, questions) fails Flaw.always_met("people")
}

test "a count is accepted just if it turns some number of members away, wherever it stands" {
  has_senior = MemberCount { who: at_least("age", 60), min: 1 }
  for min in 0..=30 {
    for max in min..=30 {
      var program = food_aid(), is_accepted = true
      program.conditions[min % 2].any_of.push(:members(MemberCount { ..has_senior, min, max }))
      check_program(program, sample_questions()) catch _ { is_accepted = false }
      expect is_accepted == any count in 0..=30 { count < min or count > max }
    }
  }
}

test "a total adds up only people's money" {
  total = Total { of: [Source { question: each("age", "resident") }], at_most: [100] }
  expect check_program(needing([:total(total)]), sample_questions()) fails Flaw.not_personal_money(
    _
  )
}

test "a program's size and depth are limited" {
  var rule = at_least("age", 18)

  // The household's rule, the test and the `all_of` are three more parts.
  check_rule(:all_of(List.filled(197, rule)))
  expect check_rule(:all_of(List.filled(198, rule))) fails Flaw.too_large

  for _ in 1..8 { rule = :all_of([rule]) }
  check_rule(rule)
  expect check_rule(:all_of([rule])) fails Flaw.too_large
}

test "a document's rules are checked too" {
  rule = at_least("height", 1)
  document = each(Document { name: "ID", when: rule }, Document { name: "ID", for_each: rule })
  program = Program { ..food_aid(), documents: [document] }
  expect check_program(program, sample_questions()) fails Flaw.no_such_question("height")
}
