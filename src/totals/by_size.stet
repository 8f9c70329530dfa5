// Adds up people's contributions, for each size that the home and the household may have. The home
// is everyone who lives there, and the household is those of them who are members.
part of totals

// The total for each size that the household may have, or none for a size that it can't have. They
// are kept apart because someone who may belong brings both their income and a higher limit.
pub type BySize = List<Span?>

// The totals for each number of people that `home` allows, from the fewest. These are kept apart
// too, since there's no fourth person without a third.
pub fn Total.by_home(
  self,
  household: Household,
  home: HomeSize,
  contributions: [Span],
) -> List<BySize> {
  claim result.size == home.most - home.fewest + 1
  claim every at, by_size in result { by_size.size == home.fewest + at + 1 }
  claim every truth: Truth {
    if household.allows(truth) and @are_contributions(contributions, household, truth) {
      @are_homes(result, home, home_size(truth), household.rule, truth)
    }
  }

  claim every truth: Truth {
    every end: End {
      if household.allows(truth)
          and household.is_settled()
          and home == household.home()
          and @are_ends(contributions, end, household, truth) {
        @is_only(result[0], end, home.fewest, household.rule, truth)
      }
    }
  }

  var homes = List<BySize>(), by_size: BySize = [Span {}]
  for done, belongs in household.belongs[..home.most] {
    invariant by_size.size == done + 1 and homes.size == max(done - home.fewest + 1, 0)
    invariant every truth: Truth {
      if household.allows(truth) and @are_contributions(contributions, household, truth) {
        people = home_size(truth)
        if done <= people { @covers(by_size, done, household.rule, truth) }
      }
    }

    invariant every truth: Truth {
      if household.allows(truth) and @are_contributions(contributions, household, truth) {
        @are_homes(homes, home, min(done, home_size(truth)), household.rule, truth)
      }
    }

    invariant if done >= home.fewest { homes[homes.size - 1] == by_size }
    invariant every truth: Truth {
      every end: End {
        if household.allows(truth)
            and household.is_settled()
            and @are_ends(contributions, end, household, truth) {
          @is_only(by_size, end, done, household.rule, truth)
        }
      }
    }

    if belongs is :no {
      by_size.push(none)
    } else {
      by_size = with_person(by_size, contributions[done], may_stay_out: belongs is :open)
    }

    if done + 1 >= home.fewest { homes.push(by_size) }
  }

  homes
}

fn with_person(by_size: [Span?], contribution: Span, may_stay_out: Bool) -> List<Span?> {
  List.filled_by(by_size.size + 1, size => {
    joined = if size > 0 and by_size[size - 1] is some(span) {
      some(span.plus(contribution))
    } else {
      none
    }

    if may_stay_out and size < by_size.size { either(joined, by_size[size]) } else { joined }
  })
}

fn either(first: Span?, second: Span?) -> Span? {
  a = first else return second
  b = second else return first
  a.around(b)
}

pub fn Total.compare(self, homes: [BySize]) -> Verdict {
  claim every truth: Truth {
    every household: Rule {
      every home in homes {
        if @covers(home, home_size(truth), household, truth) {
          result.allows(@is_within(home_size(truth), household, truth))
        }
      }
    }
  }

  may_fail = homes.any(by_size => @may_fail(by_size))
  Verdict.of(not may_fail, homes.any(by_size => @may_pass(by_size)))
}

fn Total.may_pass(self, by_size: BySize) -> Bool {
  any size in 1..by_size.size { by_size[size] is some(span) and span.low <= @limit(size) }
}

fn Total.may_fail(self, by_size: BySize) -> Bool {
  any size in 1..by_size.size { by_size[size] is some(span) and span.high > @limit(size) }
}
