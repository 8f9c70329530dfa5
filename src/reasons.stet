// Says, for an adviser, why a test is met, unmet or still open.
import ./answers { Answers, Number, Range, applicant }
import ./home_sizes { HomeSize, max_people }
import ./households { Household, MemberCount }
import ./programs { Test }
import ./rules { Rule }
import ./totals { Branch, Outlook, Span, Total }
import ./verdicts { Verdict }

pub fn explain(way: Test, household: Household, answers: Answers) -> Text {
  match way {
    :applicant(rule) => explain_rule(rule, answers)
    :members(count) => explain_count(count, household, answers)
    :total(total) => explain_total(total, household, answers)
  }
}

fn explain_rule(rule: Rule, answers: Answers) -> Text {
  var text = "Needs {describe(rule)}."
  for question in Set.of(deciding_questions(rule, answers)) {
    said = match answers.given.get(answers.topic(question, applicant))?.value {
      none => "not given yet"
      some(:unknown) => "not known"
      some(:number(range)) => describe_range(range)
      some(:one_of(options)) => options.join(" or ")
    }

    text += " The answer to {question} is {said}."
  }

  text
}

// The questions whose answers led to the rule's verdict, or keep it open.
fn deciding_questions(rule: Rule, answers: Answers) -> List<Text> {
  match rule {
    :number(check) => [check.question]
    :choice(check) => [check.question]
    :all_of(parts) | :any_of(parts) | :none_of(parts) => {
      verdict = rule.verdict(answers, applicant)
      deciding = if rule is :none_of(_) { verdict.opposite() } else { verdict }
      var found = List<Text>()
      for part in parts {
        if part.verdict(answers, applicant) == deciding {
          found += deciding_questions(part, answers)
        }
      }

      found
    }
  }
}

fn explain_count(count: MemberCount, household: Household, answers: Answers) -> Text {
  wanted = if count.max == max_people {
    "at least {count.min}"
  } else {
    from_to("{count.min}", "{count.max}")
  }

  who = if count.who == rules.everyone { "" } else { " with {describe(count.who)}" }
  (fewest, most) = count.bounds(household, answers)
  "Needs {wanted} in the household{who}. The count is {from_to("{fewest}", "{most}")}."
}

fn explain_total(total: Total, household: Household, answers: Answers) -> Text {
  outlooks = total.outlooks(household, answers)
  branches = total.branches(household, outlooks)
  open_ended = branches.map(branch => {
    outlooks.each.map(found => found is some(outlook) and is_open_ended(total, branch, outlook))
  })

  var cases = List<Text>()
  for AtSize { size, span } in worth_showing(total, branches) {
    is_unbounded = any at, branch in branches {
      may_include(open_ended[at], household, branch.home, size)
    }

    counted = if is_unbounded {
      "at least {money(span.low)}"
    } else {
      from_to(money(span.low), money(span.high))
    }

    cases.push(
      "For a household of {size}, the total is {counted} and the limit is {money(total.limit(size))}."
    )
  }

  sources = Set.of(total.of.map(source => source.question)).keys()
  "Counts {sources.join(", ")}. {cases.join(" ")}"
}

data AtSize { size: Int, span: Span }

// The smallest and the largest that the household may be. If those are both within their limits, or
// both over, this adds any one size between them that may not be, since it keeps the total open.
fn worth_showing(total: Total, branches: [Branch]) -> List<AtSize> {
  var possible = List<AtSize>()
  for size in 1..=max_people {
    if totals.at_size(branches, size) is some(span) { possible.push(AtSize { size, span }) }
  }

  if possible.size <= 2 { return possible }
  (smallest, largest) = (possible[0], possible[possible.size - 1])
  verdict = smallest.verdict(total)
  if verdict is :open or verdict != largest.verdict(total) { return [smallest, largest] }

  exception =
    possible.first_where(other => other.verdict(total) != verdict) else return [smallest, largest]
  [smallest, exception, largest]
}

fn AtSize.verdict(self, total: Total) -> Verdict {
  Verdict.of(@span.high <= total.limit(@size), @span.low <= total.limit(@size))
}

// Whether this person may add an amount that has no upper end. That goes up to the largest Number,
// which would look like a real figure.
fn is_open_ended(total: Total, branch: Branch, outlook: Outlook) -> Bool {
  branch.cases_in(outlook).any(case => any at, entry in case.entries {
    entry.range.is_open_ended() and total.of[at].span(entry).high > 0
  })
}

// Whether a household of this size may have one of the marked people among its members. Someone who
// only may belong needs a place beside those who surely do.
fn may_include(is_marked: [Bool], household: Household, home: HomeSize, size: Int) -> Bool {
  any people in home.fewest..=home.most {
    present = household.belongs[..people]
    sure = present.count(belongs => belongs is :yes)
    sure <= size <= present.count(belongs => belongs is not :no) and any at, belongs in present {
      is_marked[at] and (belongs is :yes or (belongs is :open and sure < size))
    }
  }
}

fn describe(rule: Rule) -> Text {
  match rule {
    :number(check) => "{check.question} {describe_range(Range { min: check.min, max: check.max })}"
    :choice(check) => "{check.question} {check.one_of.join(" or ")}"
    :all_of(parts) => "all of ({parts.map(describe).join("; ")})"
    :any_of(parts) => "any of ({parts.map(describe).join("; ")})"
    :none_of(parts) => "none of ({parts.map(describe).join("; ")})"
  }
}

fn describe_range(range: Range) -> Text {
  if range.is_open_ended() { return "at least {plain(range.min)}" }
  from_to(plain(range.min), plain(range.max))
}

fn from_to(low: Str, high: Str) -> Text {
  if low == high { low } else { "{low} to {high}" }
}

fn plain(number: Number) -> Text { number.text().without_trailing_zeros() }

type ExactMoney = Decimal(4)

fn money(hundredths_of_cents: Int) -> Text {
  ExactMoney.units(hundredths_of_cents).text().without_trailing_zeros()
}
