// The topics that keep a total open.
part of doubts

// Their order settles ties: the people who are known to live in the home, its size, the others who
// may live there, and last the ranges that are worth narrowing.
fn of_total(total: Total, household: Household, answers: Answers) -> List<Topic> {
  proved require household.is_for(answers)
  claim every topic in result { moves(:total(total), household.rule, answers, topic) }
  claim every twins: Twins {
    if twins.fit(answers)
        and not result.has(twins.topic)
        and not may_wait(:total(total), answers, twins.topic) {
      total.holds(household.rule, twins.one) == total.holds(household.rule, twins.other)
    }
  }

  outlooks = total.outlooks(household, answers)
  branches = total.branches(household, outlooks)
  idle = idle_answers(total, household, outlooks, answers)
  open = OpenTotal { total, household, answers, outlooks, idle }

  // Only those who are known to live in the home can be asked to narrow.
  (known, rough) = open.of_people(0, household.known)
  (others, _) = open.of_people(household.known, household.belongs.size)
  topics = known + open.of_home_size(branches) + others

  prove every twins: Twins {
    if open.is_tipped(twins) { topics.has(twins.topic) }
  } by {
    if not topics.has(twins.topic) { totals.holds_alike(total, household, twins.one, twins.other) }
  }

  topics + narrowing.worth_narrowing(rough, total, household, branches)
}

// A total, with what's been worked out about each person.
data OpenTotal {
  total: read Total,
  household: read Household,
  answers: read Answers,
  outlooks: read Outlooks,
  idle: [Topic?],
}

spec fn OpenTotal.is_sound(self) -> Bool {
  @household.is_for(@answers)
    and are_idle(@idle, @total, @household.rule, @answers)
    and every at, found in @outlooks.each {
      if found is some(outlook) {
        @total.is_outlook(outlook, @answers, at + 1)
      } else {
        @household.belongs.get(at) == :no
      }
    }
}

// Whether the twins get different results, by a topic that can't wait.
spec fn OpenTotal.is_tipped(self, twins: Twins) -> Bool {
  twins.fit(@answers)
    and not may_wait(:total(@total), @answers, twins.topic)
    and @total.holds(@household.rule, twins.one) != @total.holds(@household.rule, twins.other)
}

fn OpenTotal.of_home_size(self, branches: [Branch]) -> List<Topic> {
  can_tip = branches.any(branch => narrowing.people_can_tip(@total, @household, branch))
  if can_tip { [@answers.topic(people_question, applicant)] } else { [] }
}

// The doubts about who belongs and what they add, for the people at positions `from` up to `to`,
// and the ranges that those people could be asked to narrow.
fn OpenTotal.of_people(self, from: Int, to: Int) -> (List<Topic>, List<RoughContribution>) {
  proved require @is_sound() and 0 <= from <= to <= @household.belongs.size
  claim every topic in result.0 { moves(:total(@total), @household.rule, @answers, topic) }
  claim every person in result.1 {
    every amount in person.amounts {
      moves(:total(@total), @household.rule, @answers, amount.topic)
    }
  }

  claim every twins: Twins {
    if @is_tipped(twins) and not result.0.has(twins.topic) {
      every person in from + 1..=to {
        @total.counts_alike(@household, twins.one, twins.other, person)
      }
    }
  }

  size_matters = @total.depends_on_size()
  var topics = List<Topic>(), rough = List<RoughContribution>()
  for at in from..to {
    invariant every twins: Twins {
      if @is_tipped(twins) and not topics.has(twins.topic) {
        every person in from + 1..=at {
          @total.counts_alike(@household, twins.one, twins.other, person)
        }
      }
    }

    outlook = @outlooks.each[at] else continue
    if size_matters or outlook.contribution().high > 0 {
      topics += of_membership(@household, @answers, at + 1)
    }

    var amounts = List<RoughAmount>()
    is_known = at < @household.known
    topics += of_contribution(@total, outlook, @idle[at], @answers, at + 1, is_known, edit amounts)
    if not amounts.is_empty() {
      rough.push(RoughContribution { person: at + 1, outlook, amounts })
    }
  }

  (topics, rough)
}

// The doubts about what one person adds to a total, apart from their idle answer. Amounts that they
// could be asked to narrow go in `rough` instead.
fn of_contribution(
  total: Total,
  outlook: Outlook,
  idle: Topic?,
  answers: Answers,
  person: Int,
  is_known: Bool,
  edit rough: List<RoughAmount>,
) -> List<Topic> {
  proved require total.is_outlook(outlook, answers, person)
  claim every topic in result {
    any source in total.of { moves_source(source, answers, person, topic) }
  }

  claim every amount in rough {
    (old rough).has(amount)
      or any source in total.of { moves_source(source, answers, person, amount.topic) }
  }

  claim every twins: Twins {
    if twins.fit(answers)
        and not result.has(twins.topic)
        and idle != twins.topic
        and not may_wait(:total(total), answers, twins.topic) {
      total.amount_of(total.of.size, twins.one, person)
        == total.amount_of(total.of.size, twins.other, person)
    }
  }

  var topics = List<Topic>()
  for done, source in total.of {
    invariant every twins: Twins {
      if twins.fit(answers)
          and not topics.has(twins.topic)
          and not may_wait(:total(total), answers, twins.topic) {
        total.amount_of(done, twins.one, person) == total.amount_of(done, twins.other, person)
      }
    }

    topic = answers.topic(source.question, person)
    range = answers.range(topic)
    prove every twins: Twins {
      if twins.fit(answers) {
        range.min <= twins.one.number(topic) <= range.max
          and range.min <= twins.other.number(topic) <= range.max
      }
    }

    if total.never_adds(done, outlook) { continue }
    topics += of_rule(source.who, answers, person)

    width = source.width(range)
    if width == 0 { continue }
    if is_known and answers.given.has(topic) and not answers.is_final(topic) {
      rough.push(RoughAmount { topic, source: done, width })
    } else {
      topics.push(topic)
    }
  }

  if idle is some(needless) { topics.retain(topic => topic != needless) }
  topics
}
