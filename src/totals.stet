// Means tests, which compare what a household's members have with a limit for its size.
part branches, formulas, totals_proof

import json { Json }
import ./answers { Answers, Number, Range, Value, applicant }
import ./home_sizes { HomeSize, max_people, people_question }
import ./households { Household, home_size, is_clear_for_all, is_member }
import ./questions { Id }
import ./relevance { Twins }
import ./rules { Rule }
import ./splits { OpenChecks, Split }
import ./truth { Truth }
import ./verdicts { Verdict }

pub type Percent = Int where 1 <= it <= 100
pub type Multiple = Int where 1 <= it <= 366

// One kind of income or savings. For each member who meets `who`, the answer is multiplied by
// `times`, as from a month to a year. `disregard` is taken off, and `percent` of the rest counts.
pub data Source {
  question: Id,
  who: Rule = rules.everyone,
  times: Multiple = 1,
  disregard: Number = 0,
  percent: Percent = 100,
}

pub type Sources = List<Source> where 1 <= it.size <= 50, "must list 1 to 50 sources"
pub type Limits = List<Number> where 1 <= it.size <= max_people, "must list 1 to 30 limits"

// `at_most` has the limits for one member, two and so on. Each further member adds `each_extra`.
pub data Total { of: Sources, at_most: Limits, each_extra: Number = 0 }
pub Total is Json

// Amounts here are in hundredths of a cent, so that a percentage is never rounded.
pub data Span { low: Int = 0, high: Int = 0 }

spec fn Source.amount(self, truth: Truth, person: Int) -> Int {
  if not @who.holds(truth, person) { return 0 }
  cents = truth.number(truth.topic(@question, person)).units * @times
  if cents > @disregard.units { (cents - @disregard.units) * @percent } else { 0 }
}

// What one person has from the first `count` sources.
pub spec fn Total.amount_of(self, count: Int, truth: Truth, person: Int) -> Int {
  claim result >= 0

  if not 1 <= count <= @of.size { return 0 }
  @amount_of(count - 1, truth, person) + @of[count - 1].amount(truth, person)
}

spec fn Total.among_first(self, people: Int, household: Rule, truth: Truth) -> Int {
  if people <= 0 { return 0 }
  added = if is_member(household, truth, people) { @amount_of(@of.size, truth, people) } else { 0 }
  @among_first(people - 1, household, truth) + added
}

spec fn size_among_first(people: Int, household: Rule, truth: Truth) -> Int {
  claim if people <= 0 { result == 0 } else { 1 <= result <= people }

  if people <= 0 { return 0 }
  size_among_first(people - 1, household, truth)
    + if is_member(household, truth, people) { 1 } else { 0 }
}

// Whether the members among the first people are within the limit for their number.
pub spec fn Total.is_within(self, people: Int, household: Rule, truth: Truth) -> Bool {
  if people <= 0 { return true }
  (size, listed) = (size_among_first(people, household, truth), @at_most.size)
  cents = if size <= listed {
    @at_most[size - 1].units
  } else {
    @at_most[listed - 1].units + (size - listed) * @each_extra.units
  }

  @among_first(people, household, truth) <= cents * 100
}

// What a means test means, when everything is known.
pub spec fn Total.holds(self, household: Rule, truth: Truth) -> Bool {
  @is_within(max_people, household, truth)
}

pub type End = bottom | top

spec fn Source.is_at(self, end: End, truth: Truth, answers: Answers, person: Int) -> Bool {
  range = answers.range(answers.topic(@question, person))
  truth.number(truth.topic(@question, person)) == if end is :bottom { range.min } else { range.max }
}

// Whether this truth has every amount in the total at one end of its range.
spec fn Total.is_at(self, end: End, truth: Truth, answers: Answers) -> Bool {
  truth.fits(answers) and every source in @of {
    every person in 1..=home_size(truth) { source.is_at(end, truth, answers, person) }
  }
}

spec fn Total.knows_what_counts(self, household: Rule, answers: Answers) -> Bool {
  is_clear_for_all(household, answers)
    and every source in @of { is_clear_for_all(source.who, answers) }
}

// Whether it's clear whose money counts, and the total is within its limit at the top of every
// range, or over it at the bottom.
pub spec fn Total.is_clear(self, household: Rule, answers: Answers) -> Bool {
  @knows_what_counts(household, answers) and any truth: Truth {
    @is_at(if @holds(household, truth) { :top } else { :bottom }, truth, answers)
  }
}

pub fn Total.verdict(self, household: Household, answers: Answers) -> Verdict {
  claim every truth: Truth {
    if truth.fits(answers) and household.allows(truth) {
      result.allows(@holds(household.rule, truth))
    }
  }

  claim if household.is_for(answers) and @is_clear(household.rule, answers) { result is not :open }

  branches = @branches(household, @outlooks(household, answers))
  found = branches.map(branch => @verdict_in(branch))
  Verdict.of(found.all(one => one is :yes), found.any(one => one is not :no))
}

pub fn Total.compare(self, homes: [BySize]) -> Verdict {
  claim every truth: Truth {
    every household: Rule {
      every home in homes {
        if @covers(home, home_size(truth), household, truth) {
          result.allows(@is_within(home_size(truth), household, truth))
        }
      }
    }
  }

  may_fail = homes.any(by_size => @may_fail(by_size))
  Verdict.of(not may_fail, homes.any(by_size => @may_pass(by_size)))
}

fn Total.may_pass(self, by_size: BySize) -> Bool {
  any size in 1..by_size.size { by_size[size] is some(span) and span.low <= @limit(size) }
}

fn Total.may_fail(self, by_size: BySize) -> Bool {
  any size in 1..by_size.size { by_size[size] is some(span) and span.high > @limit(size) }
}

pub fn Total.limit(self, size: Int) -> Int {
  require 1 <= size <= max_people

  listed = min(size, @at_most.size)
  (@at_most[listed - 1].units + (size - listed) * @each_extra.units) * 100
}

pub fn Total.depends_on_size(self) -> Bool {
  @each_extra > 0 or @at_most.any(limit => limit != @at_most[0])
}

// The total for each size that the household may have, or none for a size that it can't have. They
// are kept apart because someone who may belong brings both their income and a higher limit.
pub type BySize = List<Span?>

// The totals for each number of people that the home may have, from the fewest. These are kept
// apart too, since there's no fourth person without a third.
pub fn Total.by_home(self, household: Household, contributions: [Span]) -> List<BySize> {
  claim result.size == household.belongs.size - household.known + 1
  claim every at, by_size in result { by_size.size == household.known + at + 1 }
  claim every truth: Truth {
    if household.allows(truth) and @are_contributions(contributions, household, truth) {
      @are_homes(result, home_size(truth), household, truth)
    }
  }

  claim every truth: Truth {
    every end: End {
      if household.allows(truth)
          and household.is_settled()
          and @are_ends(contributions, end, household, truth) {
        @is_only(result[0], end, household.known, household.rule, truth)
      }
    }
  }

  var homes = List<BySize>(), by_size: BySize = [Span {}]
  for done, belongs in household.belongs {
    invariant by_size.size == done + 1 and homes.size == max(done - household.known + 1, 0)
    invariant every at, home in homes { home.size == household.known + at + 1 }
    invariant every truth: Truth {
      if household.allows(truth) and @are_contributions(contributions, household, truth) {
        people = home_size(truth)
        if done <= people { @covers(by_size, done, household.rule, truth) }
      }
    }

    invariant every truth: Truth {
      if household.allows(truth) and @are_contributions(contributions, household, truth) {
        @are_homes(homes, min(done, home_size(truth)), household, truth)
      }
    }

    invariant if done >= household.known { homes[homes.size - 1] == by_size }
    invariant every truth: Truth {
      every end: End {
        if household.allows(truth)
            and household.is_settled()
            and @are_ends(contributions, end, household, truth) {
          @is_only(by_size, end, done, household.rule, truth)
        }
      }
    }

    if belongs is :no {
      by_size.push(none)
    } else {
      by_size = with_person(by_size, contributions[done], may_stay_out: belongs is :open)
    }

    if done + 1 >= household.known { homes.push(by_size) }
  }

  homes
}

fn with_person(by_size: [Span?], contribution: Span, may_stay_out: Bool) -> List<Span?> {
  List.filled_by(by_size.size + 1, size => {
    joined = if size > 0 and by_size[size - 1] is some(span) {
      some(span.plus(contribution))
    } else {
      none
    }

    if may_stay_out and size < by_size.size { either(joined, by_size[size]) } else { joined }
  })
}

// What each person adds to the total, if they're a member.
pub fn contributions_in(outlooks: [Outlook?]) -> List<Span> {
  claim result.size == outlooks.size
  claim every at, found in outlooks {
    if found is some(outlook) { outlook.has_contribution(result[at]) }
  }

  outlooks.map(outlook => outlook?.contribution() else Span {})
}

// `each` has none for someone who doesn't belong. `common` is the split that everyone has, if one
// answer about the household is all that leaves open which sources count. Everyone then has a case
// for each of its pieces.
pub data Outlooks { each: List<Outlook?>, common: Split? }

pub fn Total.outlooks(self, household: Household, answers: Answers) -> Outlooks {
  claim result.each.size == household.belongs.size
  claim every at, found in result.each {
    if found is some(outlook) {
      @is_outlook(outlook, answers, at + 1)
    } else {
      household.belongs[at] is :no
    }
  }

  claim every truth: Truth {
    if truth.fits(answers) { @are_outlooks(result, household, truth) }
  }

  claim every truth: Truth {
    every end: End {
      if household.is_for(answers)
          and @knows_what_counts(household.rule, answers)
          and @is_at(end, truth, answers) {
        @are_at(end, result, truth)
      }
    }
  }

  everyone = List.filled_by(household.belongs.size, at => {
    if household.belongs[at] is :no { none } else { some(@entries(answers, at + 1)) }
  })

  common = @common_split(everyone, answers)
  var each = List<Outlook?>()
  for at, found in take everyone {
    invariant each.size == at
    invariant every done, made in each {
      if made is some(outlook) {
        @is_outlook(outlook, answers, done + 1)
          and if common is some(split) {
            @follows(outlook, split, answers, done + 1)
          } else {
            @has_ends(outlook, answers, done + 1)
          }
      } else {
        household.belongs[done] is :no
      }
    }

    each.push(
      if take found is some(entries) {
        some(@outlook(entries, common, answers, at + 1))
      } else {
        none
      }
    )
  }

  Outlooks { each, common }
}

// Whether a source counts for someone, and the range of their answer to it.
pub data Entry { counts: Verdict, range: Range }

// One way that things may be for a person: an entry for each source, and what those add up to.
pub data Case { entries: List<Entry>, contribution: Span }

// If just one answer leaves open which sources count, `deciding` is its question, and there's a
// case for each piece of it. Otherwise there's one case, whose sources are judged one by one.
pub data Outlook { deciding: Text?, cases: List<Case> }

fn Total.entries(self, answers: Answers, person: Int) -> List<Entry> {
  claim @are_entries(result, answers, person)

  @of.map(source => Entry {
    counts: source.who.verdict(answers, person),
    range: answers.range(answers.topic(source.question, person)),
  })
}

// `common` is the split that everyone has, if there is one.
fn Total.outlook(
  self,
  take entries: List<Entry>,
  common: Split?,
  answers: Answers,
  person: Int,
) -> Outlook {
  proved require @are_entries(entries, answers, person)
  proved require if common is some(split) { split.covers(answers, person) }
  claim @is_outlook(result, answers, person)
  claim if common is some(split) {
    @follows(result, split, answers, person)
  } else {
    @has_ends(result, answers, person)
  }

  if common is some(split) { return @by_piece(split, entries, answers, person) }
  split = @own_split(entries, answers, person)
    else return Outlook { deciding: none, cases: [@case(entries)] }
  @by_piece(split, entries, answers, person)
}

fn Total.by_piece(self, split: Split, entries: [Entry], answers: Answers, person: Int) -> Outlook {
  proved require @are_entries(entries, answers, person)
  claim @follows(result, split, answers, person)

  cases = split.pieces.map(piece => @case_if(split.question, piece, entries, answers, person))
  Outlook { deciding: split.question, cases }
}

// Returns none unless just one answer leaves open which sources count.
fn Total.own_split(self, entries: [Entry], answers: Answers, person: Int) -> Split? {
  claim if result is some(split) {
    split.covers(answers, person) and any entry in entries { entry.counts is :open }
  }

  if entries.all(entry => entry.counts is not :open) { return none }

  var open = OpenChecks()
  @add_open_checks(edit open, entries, answers, person)
  open.split(answers, person)
}

fn Total.add_open_checks(
  self,
  edit open: OpenChecks,
  entries: [Entry],
  answers: Answers,
  person: Int,
) {
  from self
  claim open.is_empty() == (old open).is_empty() or any entry in entries { entry.counts is :open }

  for at, source in @of {
    if entries[at].counts is :open and source.span(entries[at]).high > 0 {
      open.add(source.who, answers, person)
    }
  }
}

// What becomes of these entries if the answer to a question is `piece`.
fn Total.case_if(
  self,
  question: Str,
  piece: Value,
  entries: [Entry],
  answers: Answers,
  person: Int,
) -> Case {
  claim every truth: Truth {
    if truth.fits(answers)
        and @has_entries(entries, truth, person)
        and truth.bears_out(truth.topic(question, person), piece) {
      @describes(result, truth, person)
    }
  }

  @case(List.filled_by(@of.size, at => {
    (source, entry) = (@of[at], entries[at])
    Entry {
      counts: if entry.counts is :open {
        source.who.verdict_if(question, piece, answers, person)
      } else {
        entry.counts
      },
      range: if source.question == question and piece is :number(range) {
        range
      } else {
        entry.range
      },
    }
  }))
}

fn Total.case(self, take entries: List<Entry>) -> Case {
  claim every truth: Truth {
    every person: Int {
      if @has_entries(old entries, truth, person) { @describes(result, truth, person) }
    }
  }

  claim every truth: Truth {
    every person: Int {
      every end: End {
        if @has_entries_at(end, old entries, truth, person) {
          result.contribution.at(end) == @amount_of(@of.size, truth, person)
        }
      }
    }
  }

  var contribution = Span {}
  for done, source in @of {
    invariant every truth: Truth {
      every person: Int {
        if @has_entries(entries, truth, person) {
          contribution.low <= @amount_of(done, truth, person) <= contribution.high
        }
      }
    }

    invariant every truth: Truth {
      every person: Int {
        every end: End {
          if @has_entries_at(end, entries, truth, person) {
            contribution.at(end) == @amount_of(done, truth, person)
          }
        }
      }
    }

    contribution = contribution.plus(source.span(entries[done]))
  }

  Case { entries, contribution }
}

// From the least to the most that the person adds in any case.
pub fn Outlook.contribution(self) -> Span {
  claim @has_contribution(result)

  var contribution = @cases[0].contribution
  for case in @cases { contribution = contribution.around(case.contribution) }

  contribution
}

// Whether the source at this position adds nothing, in every case.
pub fn Total.never_adds(self, at: Int, outlook: Outlook) -> Bool {
  claim every truth: Truth {
    every person: Int {
      if result and any case in outlook.cases { @describes(case, truth, person) } {
        @amount_of(at + 1, truth, person) == @amount_of(at, truth, person)
      }
    }
  }

  outlook.cases.all(case => @of[at].span(case.entries[at]).high == 0)
}

pub fn Source.span(self, entry: Entry) -> Span {
  claim every truth: Truth {
    every person: Int {
      if @has_entry(entry, truth, person) { result.low <= @amount(truth, person) <= result.high }
    }
  }

  Span {
    low: if entry.counts is :yes { @counted(entry.range.min) } else { 0 },
    high: if entry.counts is :no { 0 } else { @counted(entry.range.max) },
  }
}

pub fn Source.counted(self, amount: Number) -> Int {
  max(amount.units * @times - @disregard.units, 0) * @percent
}

// How much more counts at the top of this range than at its bottom.
pub fn Source.width(self, range: Range) -> Int { @counted(range.max) - @counted(range.min) }

fn Span.plus(self, other: Span) -> Span { Span { low: @low + other.low, high: @high + other.high } }

// The smallest span that has both in it.
fn Span.around(self, other: Span) -> Span {
  Span { low: min(@low, other.low), high: max(@high, other.high) }
}

fn either(first: Span?, second: Span?) -> Span? {
  a = first else return second
  b = second else return first
  a.around(b)
}
