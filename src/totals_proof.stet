// Terms and lemmas that only the proofs in totals.stet use.
part of totals

spec fn Total.are_shares(self, shares: [Span], household: Household, truth: Truth) -> Bool {
  shares.size == household.belongs.size and every at, share in shares {
    household.belongs[at] is :no or share.low <= @amount_of(@of.size, truth, at + 1) <= share.high
  }
}

spec fn Total.covers(self, by_size: [Span?], people: Int, household: Rule, truth: Truth) -> Bool {
  has_total(
    by_size,
    size_among_first(people, household, truth),
    @among_first(people, household, truth),
  )
}

spec fn has_total(by_size: [Span?], size: Int, total: Int) -> Bool {
  0 <= size < by_size.size and by_size[size] is some(span) and span.low <= total <= span.high
}

spec fn Span.at(self, end: End) -> Int {
  if end is :bottom { @low } else { @high }
}

spec fn Total.are_ends(self, shares: [Span], end: End, household: Household, truth: Truth) -> Bool {
  shares.size == household.belongs.size and every at, share in shares {
    household.belongs[at] is :no or share.at(end) == @amount_of(@of.size, truth, at + 1)
  }
}

// Whether the only size is the true one, and the true total is at this end of its span.
spec fn Total.is_only(
  self,
  by_size: [Span?],
  end: End,
  people: Int,
  household: Rule,
  truth: Truth,
) -> Bool {
  every size, possible in by_size {
    if possible is some(span) {
      size == size_among_first(people, household, truth)
        and span.at(end) == @among_first(people, household, truth)
    }
  }
}

spec fn Total.ends_with_home(self, household: Rule, truth: Truth, people: Int) -> Bool {
  size_among_first(people, household, truth) == size_among_first(home_size(truth), household, truth)
    and @among_first(people, household, truth) == @among_first(home_size(truth), household, truth)
}

proof fn nobody_else_counts(total: Total, people: Int, household: Rule, truth: Truth) {
  require home_size(truth) <= people <= max_people
  claim total.ends_with_home(household, truth, people)

  if people > home_size(truth) { nobody_else_counts(total, people - 1, household, truth) }
}
