// Which ranges straddle the limit of a total that's open. A range does if, for some household that
// the other answers allow, the total is within the limit at one of its values and over at another.
import ./answers { Topic }
import ./home_sizes { max_people }
import ./households { Household, home_size }
import ./rules { Rule }
import ./totals { Branch, BySize, Case, Outlook, Span, Total }
import ./truth { Truth }

// An amount that was given as a range, and could be narrowed. `source` is its position in the
// total, and `width` is how far it moves the total if it counts.
pub data RoughAmount { topic: Topic, source: Int, width: Int }

// What one person adds, if they have such amounts.
pub data RoughContribution { person: Int, outlook: read Outlook, amounts: List<RoughAmount> }

// The one that moves the total most comes first.
pub fn worth_narrowing(
  rough: [RoughContribution],
  total: Total,
  household: Household,
  branches: [Branch],
) -> List<Topic> {
  claim every topic in result {
    any person in rough {
      any amount in person.amounts { amount.topic == topic }
    }
  }

  if not could_settle(rough, total, household, branches) { return [] }
  rough
    .flat_map(person => person.amounts.filter(amount => {
      branches.any(branch => person.can_tip(amount, total, household, branch))
    }))
    .sorted_by(amount => -amount.width)
    .map(amount => amount.topic)
}

// Whether exact figures for the rough amounts could decide the total. If not, it's open for some
// other reason, such as an income that nobody knows, and precision would be wasted.
fn could_settle(
  rough: [RoughContribution],
  total: Total,
  household: Household,
  branches: [Branch],
) -> Bool {
  if rough.is_empty() { return false }

  var could_pass = true, could_fail = true
  for branch in branches {
    var lowest = copy branch.contributions, highest = copy branch.contributions
    for one in rough {
      (lowest[one.person - 1].high, highest[one.person - 1].low) =
        one.with_exact_figures(total, branch)
    }

    could_pass = could_pass and total.compare(total.by_home(household, branch.home, lowest)) is :yes
    could_fail = could_fail and total.compare(total.by_home(household, branch.home, highest)) is :no
  }

  could_pass or could_fail
}

// How far down exact figures could bring the top of this contribution, and how far up its bottom.
fn RoughContribution.with_exact_figures(self, total: Total, branch: Branch) -> (Int, Int) {
  // Any case may still be the true one, unless it's one of those figures that says which.
  picks_case = @amounts.any(amount => @outlook.deciding == amount.topic.question)

  cases = branch.cases_in(@outlook)
  var (top, bottom) = @ends_in(cases[0], total)
  for case in cases[1..] {
    (high, low) = @ends_in(case, total)
    top = if picks_case { min(top, high) } else { max(top, high) }
    bottom = if picks_case { max(bottom, low) } else { min(bottom, low) }
  }

  (top, bottom)
}

fn RoughContribution.ends_in(self, case: Case, total: Total) -> (Int, Int) {
  var top = case.contribution.high, bottom = case.contribution.low
  for amount in @amounts {
    entry = case.entries[amount.source]
    width = total.of[amount.source].width(entry.range)
    if entry.counts is not :no { top -= width }
    if entry.counts is :yes { bottom += width }
  }

  (top, bottom)
}

// Whether the total would still be open in some case where this amount counts. A lodger's wages
// that are too much at either end of their range can't tip it, and nor can wages that are too much
// for an adult and fine for a child.
fn RoughContribution.can_tip(
  self,
  amount: RoughAmount,
  total: Total,
  household: Household,
  branch: Branch,
) -> Bool {
  (source, contribution) = (total.of[amount.source], branch.contributions[@person - 1])
  belongs = household.belongs[@person - 1]
  branch.cases_in(@outlook).any(case => {
    entry = case.entries[amount.source]
    if entry.counts is :no or source.width(entry.range) == 0 { return false }

    // How much closer together the total's ends are, in this case and with this amount counted.
    left_out = if entry.counts is :yes { 0 } else { source.counted(entry.range.min) }
    (rise, fall) = (
      case.contribution.low + left_out - contribution.low,
      contribution.high - case.contribution.high,
    )
    branch.homes.any(by_size => any size in 1..by_size.size {
      possible = if belongs is :yes {
        by_size[size]
      } else {
        with_member(by_size, size, contribution)
      }

      possible is some(span) and span.low + rise <= total.limit(size) < span.high - fall
    })
  })
}

// The total at this size, if someone who may belong does. The least total has the members with the
// least contributions. Either this person is among them, or they join the least of one size
// smaller. The same goes for the most.
fn with_member(by_size: BySize, size: Int, contribution: Span) -> Span? {
  (span, smaller) = (try by_size[size], try by_size[size - 1])
  Span {
    low: max(span.low, smaller.low + contribution.low),
    high: min(span.high, smaller.high + contribution.high),
  }
}

// Whether one more person in the home could take the total from one side of its limit to the other.
pub fn people_can_tip(total: Total, household: Household, branch: Branch) -> Bool {
  claim if result { household.known < household.belongs.size }
  claim every truth: Truth {
    if not result and household.allows(truth) and total.is_branch(branch, household, truth) {
      total.ignores_extra_people(household, truth)
    }
  }

  (home, contributions) = (household.home(), branch.contributions)
  if branch.home == home {
    return any_can_tip(total, household, contributions, branch.homes)
  }

  // This branch has just some of the home's sizes, and one more person may take the home into it or
  // out of it. So its contributions are tried at every size.
  any_can_tip(total, household, contributions, total.by_home(household, home, contributions))
}

// `homes` is for every number of people that the home may have.
fn any_can_tip(total: Total, household: Household, contributions: [Span], homes: [BySize]) -> Bool {
  claim every truth: Truth {
    if not result
        and household.allows(truth)
        and total.are_contributions(contributions, household, truth)
        and total.are_homes(homes, household.home(), home_size(truth), household.rule, truth) {
      total.ignores_extra_people(household, truth)
    }
  }

  for people in household.known..household.belongs.size {
    invariant every truth: Truth {
      if household.allows(truth)
          and total.are_contributions(contributions, household, truth)
          and total.are_homes(homes, household.home(), home_size(truth), household.rule, truth) {
        every fewer in household.known..min(people, home_size(truth)) {
          total.is_within(fewer, household.rule, truth)
            == total.is_within(fewer + 1, household.rule, truth)
        }
      }
    }

    if household.belongs[people] is :no { continue }
    if next_can_tip(total, homes[people - household.known], contributions[people]) { return true }
  }

  false
}

fn next_can_tip(total: Total, by_size: BySize, contribution: Span) -> Bool {
  claim every truth: Truth {
    every people in 1..max_people {
      every household: Rule {
        if not result
            and total.covers(by_size, people, household, truth)
            and contribution.low
              <= total.amount_of(total.of.size, truth, people + 1)
              <= contribution.high {
          total.is_within(people, household, truth) == total.is_within(people + 1, household, truth)
        }
      }
    }
  }

  any size in 1..by_size.size {
    by_size[size] is some(span)
      and joining_can_tip(span, contribution, total.limit(size), total.limit(size + 1))
  }
}

fn joining_can_tip(span: Span, contribution: Span, limit: Int, next_limit: Int) -> Bool {
  may_go_over = span.low <= limit and min(span.high, limit) + contribution.high > next_limit
  may_come_within = span.high > limit and max(span.low, limit + 1) + contribution.low <= next_limit
  may_go_over or may_come_within
}
