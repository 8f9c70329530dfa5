// If one answer about the household is all that leaves open which sources count, it's the same for
// everyone. The total is then worked out for each piece of that answer, in a branch of its own.
// Any other total has one branch.
part of totals

// `case` is the position of the case that everyone is in, or none if each may be in any of theirs.
// `homes` is for every number of people, but a piece of that very number allows only some of them,
// from position `from` up to `to`.
pub data Branch { case: Int?, contributions: List<Span>, homes: List<BySize>, from: Int, to: Int }

pub fn Branch.cases_in(self, outlook: Outlook) -> [Case] {
  if @case is some(at) { outlook.cases[at..at + 1] } else { outlook.cases }
}

// `homes` is its own, or any other list that `by_home` made for the same household.
pub fn Branch.possible(self, homes: [BySize]) -> [BySize] { homes[@from..@to] }

pub fn Total.branches(self, household: Household, outlooks: Outlooks) -> List<Branch> {
  claim every truth: Truth {
    if household.allows(truth) and @are_outlooks(outlooks, household, truth) {
      any branch in result { @is_branch(branch, household, truth) }
    }
  }

  claim every truth: Truth {
    every end: End {
      if household.allows(truth)
          and household.is_settled()
          and @are_outlooks(outlooks, household, truth)
          and @are_at(end, outlooks, truth) {
        result.size == 1 and @is_exact_at(end, result[0], household, truth)
      }
    }
  }

  split = outlooks.common else {
    contributions = contributions_in(outlooks.each)
    homes = @by_home(household, contributions)
    return [Branch { case: none, contributions, from: 0, to: homes.size, homes }]
  }

  List.filled_by(split.pieces.size, at => {
    contributions = outlooks.each.map(outlook => outlook?.cases[at].contribution else Span {})
    homes = @by_home(household, contributions)
    (from, to) = if split.question == people_question {
      home = HomeSize.of(split.pieces[at])
      (home.fewest - household.known, home.most - household.known + 1)
    } else {
      (0, homes.size)
    }

    Branch { case: at, contributions, homes, from, to }
  })
}

fn Total.verdict_in(self, branch: Branch) -> Verdict {
  claim every truth: Truth {
    every household: Household {
      if household.allows(truth) and @is_branch(branch, household, truth) {
        result.allows(@holds(household.rule, truth))
      }
    }
  }

  claim every truth: Truth {
    every household: Household {
      every end: End {
        if @is_exact_at(end, branch, household, truth)
            and (end is :top) == @holds(household.rule, truth) {
          result is not :open
        }
      }
    }
  }

  verdict = @compare(branch.possible(branch.homes))
  prove every truth: Truth {
    every household: Household {
      if household.allows(truth) and @is_branch(branch, household, truth) {
        verdict.allows(@holds(household.rule, truth))
      }
    }
  } by {
    nobody_else_counts(self, max_people, household.rule, truth)
  }

  verdict
}

// The total if the household has this size, in any branch and with any number of people.
pub fn at_size(branches: [Branch], size: Int) -> Span? {
  var found: Span? = none
  for branch in branches {
    for by_size in branch.possible(branch.homes) {
      if size < by_size.size { found = either(found, by_size[size]) }
    }
  }

  found
}
