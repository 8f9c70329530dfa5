// Means tests, which compare what a household's members have with a limit for its size.
//
// With rough answers, a total is worked out from each person up to the whole household:
// - An Entry says whether one source counts for one person, and what they said of its amount.
// - A Case has a person's entry for each source, and their contribution, which is what those add.
// - An Outlook has the cases that a person may be in. If just one answer leaves open which sources
//   count, a Split cuts that answer into pieces, with a case for each. Otherwise there's one case.
// - Outlooks has everyone's. Its split is common to them all, if that answer is the household's.
// - A Branch is one way that things may be for the whole household. A common split gives one for
//   each piece, and otherwise there's one.
// - A branch has a BySize for each number of people that the home may have. That adds up the
//   contributions for each number of them who may be members, since the limit goes by that.
//
// Say that wages count if they rent, and benefits if they own. The split then has the pieces "rent"
// and "own", everyone has a case for each, and there are two branches. The test is met if every
// total in both is within its limit, and unmet if none is.
part totals/outlooks, totals/branches, totals/by_size, totals/formulas, totals/proof

import json { Json }
import ./answers { Answers, Number, Range, Value, applicant }
import ./home_sizes { HomeSize, max_people, people_question }
import ./households { Household, home_size, is_clear_for_all, is_member }
import ./questions { Id }
import ./relevance { Twins }
import ./rules { Rule }
import ./splits { OpenChecks, Split }
import ./truth { Truth }
import ./verdicts { Verdict }

pub type Percent = Int where 1 <= it <= 100
pub type Multiple = Int where 1 <= it <= 366

// One kind of income or savings. For each member who meets `who`, the answer is multiplied by
// `times`, as from a month to a year. `disregard` is taken off, and `percent` of the rest counts.
pub data Source {
  question: Id,
  who: Rule = rules.everyone,
  times: Multiple = 1,
  disregard: Number = 0,
  percent: Percent = 100,
}

pub type Sources = List<Source> where 1 <= it.size <= 50, "must list 1 to 50 sources"
pub type Limits = List<Number> where 1 <= it.size <= max_people, "must list 1 to 30 limits"

// `at_most` has the limits for one member, two and so on. Each further member adds `each_extra`.
pub data Total { of: Sources, at_most: Limits, each_extra: Number = 0 }
pub Total is Json

// From the least to the most that an amount may be. These are in hundredths of a cent, so that a
// percentage is never rounded.
pub data Span { low: Int = 0, high: Int = 0 }

spec fn Source.amount(self, truth: Truth, person: Int) -> Int {
  if not @who.holds(truth, person) { return 0 }
  cents = truth.number(truth.topic(@question, person)).units * @times
  if cents > @disregard.units { (cents - @disregard.units) * @percent } else { 0 }
}

// What one person has from the first `count` sources.
pub spec fn Total.amount_of(self, count: Int, truth: Truth, person: Int) -> Int {
  claim result >= 0

  if not 1 <= count <= @of.size { return 0 }
  @amount_of(count - 1, truth, person) + @of[count - 1].amount(truth, person)
}

spec fn Total.among_first(self, people: Int, household: Rule, truth: Truth) -> Int {
  if people <= 0 { return 0 }
  added = if is_member(household, truth, people) { @amount_of(@of.size, truth, people) } else { 0 }
  @among_first(people - 1, household, truth) + added
}

spec fn size_among_first(people: Int, household: Rule, truth: Truth) -> Int {
  claim if people <= 0 { result == 0 } else { 1 <= result <= people }

  if people <= 0 { return 0 }
  size_among_first(people - 1, household, truth)
    + if is_member(household, truth, people) { 1 } else { 0 }
}

// Whether the members among the first people are within the limit for their number.
pub spec fn Total.is_within(self, people: Int, household: Rule, truth: Truth) -> Bool {
  if people <= 0 { return true }
  (size, listed) = (size_among_first(people, household, truth), @at_most.size)
  cents = if size <= listed {
    @at_most[size - 1].units
  } else {
    @at_most[listed - 1].units + (size - listed) * @each_extra.units
  }

  @among_first(people, household, truth) <= cents * 100
}

// What a means test means, when everything is known.
pub spec fn Total.holds(self, household: Rule, truth: Truth) -> Bool {
  @is_within(max_people, household, truth)
}

pub type End = bottom | top

spec fn Source.is_at(self, end: End, truth: Truth, answers: Answers, person: Int) -> Bool {
  range = answers.range(answers.topic(@question, person))
  truth.number(truth.topic(@question, person)) == if end is :bottom { range.min } else { range.max }
}

// Whether this truth has every amount in the total at one end of its range.
spec fn Total.is_at(self, end: End, truth: Truth, answers: Answers) -> Bool {
  truth.fits(answers) and every source in @of {
    every person in 1..=home_size(truth) { source.is_at(end, truth, answers, person) }
  }
}

spec fn Total.knows_what_counts(self, household: Rule, answers: Answers) -> Bool {
  is_clear_for_all(household, answers)
    and every source in @of { is_clear_for_all(source.who, answers) }
}

// Whether it's clear whose money counts, and the total is within its limit at the top of every
// range, or over it at the bottom.
pub spec fn Total.is_clear(self, household: Rule, answers: Answers) -> Bool {
  @knows_what_counts(household, answers) and any truth: Truth {
    @is_at(if @holds(household, truth) { :top } else { :bottom }, truth, answers)
  }
}

pub fn Total.verdict(self, household: Household, answers: Answers) -> Verdict {
  claim every truth: Truth {
    if truth.fits(answers) and household.allows(truth) {
      result.allows(@holds(household.rule, truth))
    }
  }

  claim if household.is_for(answers) and @is_clear(household.rule, answers) { result is not :open }

  branches = @branches(household, @outlooks(household, answers))
  found = branches.map(branch => @verdict_in(branch))
  Verdict.of(found.all(one => one is :yes), found.any(one => one is not :no))
}

pub fn Total.limit(self, size: Int) -> Int {
  require 1 <= size <= max_people

  listed = min(size, @at_most.size)
  (@at_most[listed - 1].units + (size - listed) * @each_extra.units) * 100
}

pub fn Total.depends_on_size(self) -> Bool {
  @each_extra > 0 or @at_most.any(limit => limit != @at_most[0])
}

pub fn Source.counted(self, amount: Number) -> Int {
  max(amount.units * @times - @disregard.units, 0) * @percent
}

// How much more counts at the top of this range than at its bottom.
pub fn Source.width(self, range: Range) -> Int { @counted(range.max) - @counted(range.min) }

fn Span.plus(self, other: Span) -> Span { Span { low: @low + other.low, high: @high + other.high } }

// The smallest span that has both in it.
fn Span.around(self, other: Span) -> Span {
  Span { low: min(@low, other.low), high: max(@high, other.high) }
}
