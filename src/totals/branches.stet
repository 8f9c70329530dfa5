// If one answer about the household is all that leaves open which sources count, it's the same for
// everyone. The total is then worked out for each piece of that answer, in a branch of its own.
// Any other total has one branch.
part of totals

pub data Branch {
  case: Int?,  // the position of the case that everyone is in, or none if it may be any of theirs
  home: HomeSize,  // the household's own, unless the branch is for a piece of the number of people
  contributions: List<Span>,  // one for each person
  homes: List<BySize>,  // one for each number of people that `home` allows
}

pub fn Branch.cases_in(self, outlook: Outlook) -> [Case] {
  if @case is some(at) { outlook.cases[at..at + 1] } else { outlook.cases }
}

pub fn Total.branches(self, household: Household, outlooks: Outlooks) -> List<Branch> {
  claim every truth: Truth {
    if household.allows(truth) and @are_outlooks(outlooks, household, truth) {
      any branch in result { @is_branch(branch, household, truth) }
    }
  }

  claim every truth: Truth {
    every end: End {
      if household.allows(truth)
          and household.is_settled()
          and @are_outlooks(outlooks, household, truth)
          and @are_at(end, outlooks, truth) {
        result.size == 1 and @is_exact_at(end, result[0], household, truth)
      }
    }
  }

  split = outlooks.common
    else return [@branch(household, none, household.home(), contributions_in(outlooks.each))]

  List.filled_by(split.pieces.size, at => {
    is_about_size = split.question == people_question
    home = if is_about_size { HomeSize.of(split.pieces[at]) } else { household.home() }
    contributions = outlooks.each.map(outlook => outlook?.cases[at].contribution else Span {})
    @branch(household, at, home, contributions)
  })
}

fn Total.branch(
  self,
  household: Household,
  case: Int?,
  home: HomeSize,
  take contributions: List<Span>,
) -> Branch {
  homes = @by_home(household, home, contributions)
  Branch { case, home, contributions, homes }
}

fn Total.verdict_in(self, branch: Branch) -> Verdict {
  claim every truth: Truth {
    every household: Household {
      if household.allows(truth) and @is_branch(branch, household, truth) {
        result.allows(@holds(household.rule, truth))
      }
    }
  }

  claim every truth: Truth {
    every household: Household {
      every end: End {
        if @is_exact_at(end, branch, household, truth)
            and (end is :top) == @holds(household.rule, truth) {
          result is not :open
        }
      }
    }
  }

  verdict = @compare(branch.homes)
  prove every truth: Truth {
    every household: Household {
      if household.allows(truth) and @is_branch(branch, household, truth) {
        verdict.allows(@holds(household.rule, truth))
      }
    }
  } by {
    nobody_else_counts(self, max_people, household.rule, truth)
  }

  verdict
}

// The total if the household has this size, in any branch and with any number of people.
pub fn at_size(branches: [Branch], size: Int) -> Span? {
  var found: Span? = none
  for branch in branches {
    for by_size in branch.homes {
      if size < by_size.size { found = either(found, by_size[size]) }
    }
  }

  found
}
