// Terms and lemmas that only the proofs about totals use.
part of totals

spec fn Source.has_entry(self, entry: Entry, truth: Truth, person: Int) -> Bool {
  entry.counts.allows(@who.holds(truth, person))
    and entry.range.min <= truth.number(truth.topic(@question, person)) <= entry.range.max
}

spec fn Total.has_entries(self, entries: [Entry], truth: Truth, person: Int) -> Bool {
  entries.size == @of.size
    and every at, source in @of { source.has_entry(entries[at], truth, person) }
}

// Whether these are true whatever lies behind the answers, and are no looser than the answers are.
spec fn Total.are_entries(self, entries: [Entry], answers: Answers, person: Int) -> Bool {
  entries.size == @of.size
    and (every at, source in @of {
      entries[at].range == answers.range(answers.topic(source.question, person))
        and (entries[at].counts is not :open or not source.who.is_clear(answers, person))
    })
    and every truth: Truth {
      if truth.fits(answers) { @has_entries(entries, truth, person) }
    }
}

// Whether this is the case that's true of the person.
pub spec fn Total.describes(self, case: Case, truth: Truth, person: Int) -> Bool {
  @has_entries(case.entries, truth, person)
    and case.contribution.low <= @amount_of(@of.size, truth, person) <= case.contribution.high
}

// Whether it's known which sources count, and each amount is at this end of its range.
spec fn Total.has_entries_at(self, end: End, entries: [Entry], truth: Truth, person: Int) -> Bool {
  @has_entries(entries, truth, person) and every at, entry in entries {
    amount = truth.number(truth.topic(@of[at].question, person))
    entry.counts is not :open
      and amount == if end is :bottom { entry.range.min } else { entry.range.max }
  }
}

// Whether one of the cases is true, whatever lies behind the answers.
pub spec fn Total.is_outlook(self, outlook: Outlook, answers: Answers, person: Int) -> Bool {
  every truth: Truth {
    if truth.fits(answers) {
      any case in outlook.cases { @describes(case, truth, person) }
    }
  }
}

// Whether the cases' ends can be reached, when it's clear which sources count.
spec fn Total.has_ends(self, outlook: Outlook, answers: Answers, person: Int) -> Bool {
  every truth: Truth {
    every end: End {
      if truth.fits(answers) and every source in @of {
        source.who.is_clear(answers, person) and source.is_at(end, truth, answers, person)
      } {
        every case in outlook.cases {
          case.contribution.at(end) == @amount_of(@of.size, truth, person)
        }
      }
    }
  }
}

// Whether the outlook has a case for each piece, which is the true one if the answer is in that
// piece.
spec fn Total.follows(self, outlook: Outlook, split: Split, answers: Answers, person: Int) -> Bool {
  outlook.cases.size == split.pieces.size and every truth: Truth {
    every at, piece in split.pieces {
      if truth.fits(answers) and truth.bears_out(truth.topic(split.question, person), piece) {
        @describes(outlook.cases[at], truth, person)
      }
    }
  }
}

// Whether the true case is among each person's, and is at the same position for all if there's a
// common split.
pub spec fn Total.are_outlooks(
  self,
  outlooks: Outlooks,
  household: Household,
  truth: Truth,
) -> Bool {
  outlooks.each.size == household.belongs.size
    and (every at, found in outlooks.each {
      if found is some(outlook) {
        any case in outlook.cases { @describes(case, truth, at + 1) }
      } else {
        household.belongs[at] is :no
      }
    })
    and if outlooks.common is some(split) {
      any at, piece in split.pieces {
        truth.bears_out(truth.topic(split.question, applicant), piece)
          and @all_are_in(at, outlooks.each, truth)
      }
    } else {
      true
    }
}

spec fn Total.all_are_in(self, case: Int, outlooks: [Outlook?], truth: Truth) -> Bool {
  every at, found in outlooks {
    if found is some(outlook) {
      outlook.cases.get(case) is some(own) and @describes(own, truth, at + 1)
    }
  }
}

// Whether there's no common split, and what each person truly adds is at this end of each of their
// cases.
spec fn Total.are_at(self, end: End, outlooks: Outlooks, truth: Truth) -> Bool {
  outlooks.common is none and every at, found in outlooks.each {
    if found is some(outlook) {
      every case in outlook.cases {
        case.contribution.at(end) == @amount_of(@of.size, truth, at + 1)
      }
    }
  }
}

// Whether this is the branch that's true of the household.
pub spec fn Total.is_branch(self, branch: Branch, household: Household, truth: Truth) -> Bool {
  @are_contributions(branch.contributions, household, truth)
    and @are_homes(branch.homes, branch.home, home_size(truth), household.rule, truth)
    and branch.home.fewest <= home_size(truth) <= branch.home.most
}

// Whether the branch has just the true home, whose true total is at this end of its span.
spec fn Total.is_exact_at(
  self,
  end: End,
  branch: Branch,
  household: Household,
  truth: Truth,
) -> Bool {
  branch.homes.size == 1 and @is_only(branch.homes[0], end, home_size(truth), household.rule, truth)
}

// Whether this is the smallest span that has every case's contribution in it.
pub spec fn Outlook.has_contribution(self, contribution: Span) -> Bool {
  (every case in @cases {
    contribution.low <= case.contribution.low and case.contribution.high <= contribution.high
  })
    and (any case in @cases { case.contribution.low == contribution.low })
    and any case in @cases { case.contribution.high == contribution.high }
}

pub spec fn Total.are_contributions(
  self,
  contributions: [Span],
  household: Household,
  truth: Truth,
) -> Bool {
  contributions.size == household.belongs.size and every at, contribution in contributions {
    household.belongs[at] is :no
      or contribution.low <= @amount_of(@of.size, truth, at + 1) <= contribution.high
  }
}

// Whether the true total is in its place for each number that `home` allows, up to `people`.
pub spec fn Total.are_homes(
  self,
  homes: [BySize],
  home: HomeSize,
  people: Int,
  household: Rule,
  truth: Truth,
) -> Bool {
  every count in home.fewest..=min(people, home.most) {
    homes.get(count - home.fewest) is some(by_size) and @covers(by_size, count, household, truth)
  }
}

pub spec fn Total.covers(
  self,
  by_size: [Span?],
  people: Int,
  household: Rule,
  truth: Truth,
) -> Bool {
  has_total(
    by_size,
    size_among_first(people, household, truth),
    @among_first(people, household, truth),
  )
}

spec fn has_total(by_size: [Span?], size: Int, total: Int) -> Bool {
  0 <= size < by_size.size and by_size[size] is some(span) and span.low <= total <= span.high
}

spec fn Span.at(self, end: End) -> Int {
  if end is :bottom { @low } else { @high }
}

spec fn Total.are_ends(
  self,
  contributions: [Span],
  end: End,
  household: Household,
  truth: Truth,
) -> Bool {
  contributions.size == household.belongs.size and every at, contribution in contributions {
    household.belongs[at] is :no or contribution.at(end) == @amount_of(@of.size, truth, at + 1)
  }
}

// Whether the only size is the true one, and the true total is at this end of its span.
spec fn Total.is_only(
  self,
  by_size: [Span?],
  end: End,
  people: Int,
  household: Rule,
  truth: Truth,
) -> Bool {
  every size, possible in by_size {
    if possible is some(span) {
      size == size_among_first(people, household, truth)
        and span.at(end) == @among_first(people, household, truth)
    }
  }
}

spec fn Total.ends_with_home(self, household: Rule, truth: Truth, people: Int) -> Bool {
  size_among_first(people, household, truth) == size_among_first(home_size(truth), household, truth)
    and @among_first(people, household, truth) == @among_first(home_size(truth), household, truth)
}

proof fn nobody_else_counts(total: Total, people: Int, household: Rule, truth: Truth) {
  require home_size(truth) <= people <= max_people
  claim total.ends_with_home(household, truth, people)

  if people > home_size(truth) { nobody_else_counts(total, people - 1, household, truth) }
}

// Whether someone adds the same in two families, and gives them the same limit.
pub spec fn Total.counts_alike(
  self,
  household: Household,
  one: Truth,
  other: Truth,
  person: Int,
) -> Bool {
  amount = @amount_of(@of.size, one, person)
  belongs_alike =
    person == 1 or household.rule.holds(one, person) == household.rule.holds(other, person)
  household.belongs.get(person - 1) == :no
    or (amount == @amount_of(@of.size, other, person)
      and (belongs_alike or (amount == 0 and not @depends_on_size())))
}

// Whether none of those who may not live in the home changes the result by joining it.
pub spec fn Total.ignores_extra_people(self, household: Household, truth: Truth) -> Bool {
  every people in household.known..home_size(truth) {
    @is_within(people, household.rule, truth) == @is_within(people + 1, household.rule, truth)
  }
}

pub proof fn holds_alike(total: Total, household: Household, one: Truth, other: Truth) {
  require household.allows(one) and household.allows(other)
  require every person in 1..=household.belongs.size {
    total.counts_alike(household, one, other, person)
  }

  require home_size(one) == home_size(other)
    or (total.ignores_extra_people(household, one) and total.ignores_extra_people(household, other))
  claim total.holds(household.rule, one) == total.holds(household.rule, other)

  people = min(home_size(one), home_size(other))
  sums_alike(total, household, one, other, people)
  nobody_else_counts(total, max_people, household.rule, one)
  nobody_else_counts(total, max_people, household.rule, other)

  // Whichever home is the larger, its extra people change nothing.
  if home_size(one) != home_size(other) {
    stays_within(total, household, one, people)
    stays_within(total, household, other, people)
  }
}

proof fn sums_alike(total: Total, household: Household, one: Truth, other: Truth, people: Int) {
  require household.allows(one) and household.allows(other)
  require 0 <= people <= min(home_size(one), home_size(other))
  require every person in 1..=people { total.counts_alike(household, one, other, person) }
  claim total.among_first(people, household.rule, one)
    == total.among_first(people, household.rule, other)
  claim if total.depends_on_size() {
    size_among_first(people, household.rule, one) == size_among_first(people, household.rule, other)
  }

  if people > 0 { sums_alike(total, household, one, other, people - 1) }
}

proof fn stays_within(total: Total, household: Household, truth: Truth, people: Int) {
  require household.known <= people <= home_size(truth)
    and total.ignores_extra_people(household, truth)
  claim total.is_within(people, household.rule, truth)
    == total.is_within(home_size(truth), household.rule, truth)
  decreases home_size(truth) - people

  if people < home_size(truth) { stays_within(total, household, truth, people + 1) }
}

// Whether the twins have the same members, and differ only in this question. Everyone is in the
// case at position `one` in the first, and in that at `other` in the second.
pub spec fn Total.are_apart_by(
  self,
  question: Str,
  twins: Twins,
  one: Int,
  other: Int,
  household: Household,
  outlooks: [Outlook?],
) -> Bool {
  household.allows(twins.one)
    and @all_are_in(one, outlooks, twins.one)
    and @all_are_in(other, outlooks, twins.other)
    and every at, found in outlooks {
      belongs = is_member(household.rule, twins.one, at + 1)
      twins.differ_only_in(question, at + 1)
        and belongs == is_member(household.rule, twins.other, at + 1)
        and (found is not none or not belongs)
    }
}

pub proof fn holds_with_same_sum(total: Total, household: Household, one: Truth, other: Truth) {
  require household.allows(one) and household.allows(other)
  require every person in 1..=household.belongs.size {
    is_member(household.rule, one, person) == is_member(household.rule, other, person)
  }

  require total.among_first(household.belongs.size, household.rule, one)
    == total.among_first(household.belongs.size, household.rule, other)
  claim total.holds(household.rule, one) == total.holds(household.rule, other)

  nobody_else_counts(total, max_people, household.rule, one)
  nobody_else_counts(total, max_people, household.rule, other)
  nobody_else_counts(total, household.belongs.size, household.rule, one)
  nobody_else_counts(total, household.belongs.size, household.rule, other)
}
