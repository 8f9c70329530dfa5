// Finds the topics that keep a program undecided. These are the ones that bear on it. A part that
// is already decided has no doubts, however little is known about the questions inside it.
import ./answers { Answers, Topic, applicant }
import ./home_sizes { max_people, people_question, presence }
import ./households { Household, MemberCount, is_member }
import ./narrowing { RoughAmount, RoughContribution }
import ./programs { Condition, Program, Status, Test }
import ./relevance { Twins, can_be_asked, may_wait, moves, moves_source, straddles }
import ./rules { Rule }
import ./totals { Outlook, Outlooks, Span, Total }
import ./verdicts { Verdict }
import ./truth

// These come in the order of the conditions. Nobody is named who isn't known to live in the home.
pub fn of_program(program: Program, answers: Answers) -> List<Topic> {
  claim result.is_empty() or program.status(answers) is :undecided

  // Each is read by an open test of an open condition, and isn't yet known well enough for it.
  claim every topic in result {
    household = Household.of(program.household, answers)
    can_be_asked(answers, topic) and any condition in program.conditions {
      condition.verdict(household, answers) is :open and any way in condition.any_of {
        way.verdict(household, answers) is :open and moves(way, program.household, answers, topic)
      }
    }
  }

  // Nothing is left out whose answer could change the result, apart from a range that may wait.
  claim every twins: Twins {
    if twins.fit(answers)
        and program.admits(twins.one) != program.admits(twins.other)
        and can_be_asked(answers, twins.topic) {
      result.has(twins.topic) or any condition in program.conditions {
        any way in condition.any_of { may_wait(way, answers, twins.topic) }
      }
    }
  }

  // Judging a test is most of the work, so each is judged once.
  household = Household.of(program.household, answers)
  met = program.judge_tests(household, answers)
  if Status.of(met) is not :undecided { return [] }

  var topics = Set<Topic>()
  for done, condition in program.conditions {
    invariant every topic in topics {
      any earlier in program.conditions {
        earlier.verdict(household, answers) is :open and any way in earlier.any_of {
          way.verdict(household, answers) is :open and moves(way, program.household, answers, topic)
        }
      }
    }

    invariant every twins: Twins {
      if twins.fit(answers) and not topics.has(twins.topic) {
        every at in 0..done {
          is_unmoved(program.conditions[at], program.household, answers, twins)
        }
      }
    }

    topics.extend(of_condition(condition, met[done], household, answers))
  }

  topics.keys().filter(topic => presence(answers, topic.person else applicant) is :yes)
}

spec fn is_unmoved(condition: Condition, household: Rule, answers: Answers, twins: Twins) -> Bool {
  condition.holds(household, twins.one) == condition.holds(household, twins.other)
    or any way in condition.any_of { may_wait(way, answers, twins.topic) }
}

// `met` has the verdict of each of its tests.
fn of_condition(
  condition: Condition,
  met: [Verdict],
  household: Household,
  answers: Answers,
) -> List<Topic> {
  proved require household.is_for(answers)
  proved require condition.judge_tests(household, answers) returns _
  proved require met == condition.judge_tests(household, answers)
  claim every topic in result {
    condition.verdict(household, answers) is :open and any way in condition.any_of {
      way.verdict(household, answers) is :open and moves(way, household.rule, answers, topic)
    }
  }

  claim every twins: Twins {
    if twins.fit(answers) and not result.has(twins.topic) {
      is_unmoved(condition, household.rule, answers, twins)
    }
  }

  if verdicts.any_of(met) is not :open { return [] }

  var topics = List<Topic>()
  for done, way in condition.any_of {
    invariant every topic in topics {
      any earlier in condition.any_of {
        earlier.verdict(household, answers) is :open
          and moves(earlier, household.rule, answers, topic)
      }
    }

    invariant every twins: Twins {
      if twins.fit(answers) and not topics.has(twins.topic) {
        every earlier in condition.any_of[..done] {
          may_wait(earlier, answers, twins.topic)
            or earlier.holds(household.rule, twins.one)
              == earlier.holds(household.rule, twins.other)
        }
      }
    }

    if met[done] is :open { topics += of_test(way, household, answers) }
  }

  topics
}

fn of_test(way: Test, household: Household, answers: Answers) -> List<Topic> {
  proved require household.is_for(answers)
  claim every topic in result { moves(way, household.rule, answers, topic) }
  claim every twins: Twins {
    if twins.fit(answers)
        and not result.has(twins.topic)
        and not may_wait(way, answers, twins.topic) {
      way.holds(household.rule, twins.one) == way.holds(household.rule, twins.other)
    }
  }

  match way {
    :applicant(rule) => of_rule(rule, answers, applicant)
    :members(count) => of_count(count, household, answers)
    :total(total) => of_total(total, household, answers)
  }
}

fn of_rule(rule: Rule, answers: Answers, person: Int) -> List<Topic> {
  claim every topic in result { straddles(rule, answers, person, topic) }
  claim every twins: Twins {
    if twins.fit(answers) and not result.has(twins.topic) {
      rule.holds(twins.one, person) == rule.holds(twins.other, person)
    }
  }

  if rule.verdict(answers, person) is not :open { return [] }
  match rule {
    :number(check) => [answers.topic(check.question, person)]
    :choice(check) => [answers.topic(check.question, person)]
    :all_of(parts) | :any_of(parts) | :none_of(parts) => {
      var topics = List<Topic>()
      for done, part in parts {
        invariant every twins: Twins {
          if twins.fit(answers) and not topics.has(twins.topic) {
            every at in 0..done {
              parts[at].holds(twins.one, person) == parts[at].holds(twins.other, person)
            }
          }
        }

        topics += of_rule(part, answers, person)
      }

      topics
    }
  }
}

fn of_membership(household: Household, answers: Answers, person: Int) -> List<Topic> {
  if household.belongs[person - 1] is :open { of_rule(household.rule, answers, person) } else { [] }
}

fn of_count(count: MemberCount, household: Household, answers: Answers) -> List<Topic> {
  proved require household.is_for(answers)
  claim every topic in result { moves(:members(count), household.rule, answers, topic) }
  claim every twins: Twins {
    if twins.fit(answers) and not result.has(twins.topic) {
      count.holds(household.rule, twins.one) == count.holds(household.rule, twins.other)
    }
  }

  var topics = List<Topic>()
  for done in 0..max_people {
    invariant every twins: Twins {
      if twins.fit(answers) and not topics.has(twins.topic) {
        count.among_first(done, household.rule, twins.one)
          == count.among_first(done, household.rule, twins.other)
      }
    }

    person = done + 1
    if household.has_matching(count.who, answers, person) is :open {
      if person > household.known { topics.push(answers.topic(people_question, applicant)) }
      topics += of_membership(household, answers, person) + of_rule(count.who, answers, person)
    }
  }

  topics
}

fn of_total(total: Total, household: Household, answers: Answers) -> List<Topic> {
  proved require household.is_for(answers)
  claim every topic in result { moves(:total(total), household.rule, answers, topic) }
  claim every twins: Twins {
    if twins.fit(answers)
        and not result.has(twins.topic)
        and not may_wait(:total(total), answers, twins.topic) {
      total.holds(household.rule, twins.one) == total.holds(household.rule, twins.other)
    }
  }

  outlooks = total.outlooks(household, answers)
  contributions = totals.contributions_in(outlooks.each)
  branches = total.branches(household, outlooks)
  people_can_tip = branches.any(branch => narrowing.people_can_tip(total, household, branch))
  size_matters = total.depends_on_size()

  var topics = List<Topic>(), rough = List<RoughContribution>()
  for at, contribution in contributions {
    invariant every topic in topics { moves(:total(total), household.rule, answers, topic) }
    invariant every person in rough {
      every amount in person.amounts { moves(:total(total), household.rule, answers, amount.topic) }
    }

    invariant every twins: Twins {
      if twins.fit(answers)
          and not topics.has(twins.topic)
          and not may_wait(:total(total), answers, twins.topic) {
        every person in 1..=at {
          total.counts_alike(household, twins.one, twins.other, person)
        }
      }
    }

    invariant if at > household.known and people_can_tip {
      topics.has(answers.topic(people_question, applicant))
    }

    if at == household.known and people_can_tip {
      topics.push(answers.topic(people_question, applicant))
    }

    outlook = outlooks.each[at] else continue
    if size_matters or contribution.high > 0 { topics += of_membership(household, answers, at + 1) }

    var amounts = List<RoughAmount>()
    topics += of_contribution(total, outlook, answers, at + 1, at < household.known, edit amounts)
    if not amounts.is_empty() {
      rough.push(RoughContribution { person: at + 1, outlook, amounts })
    }
  }

  prove every twins: Twins {
    if twins.fit(answers)
        and not topics.has(twins.topic)
        and not may_wait(:total(total), answers, twins.topic) {
      total.holds(household.rule, twins.one) == total.holds(household.rule, twins.other)
    }
  } by {
    totals.holds_alike(total, household, twins.one, twins.other)
  }

  if idle_answer(total, household, outlooks, answers) is some(idle) {
    topics.retain(topic => topic != idle)
  }

  topics + narrowing.worth_narrowing(rough, total, household, branches)
}

// The household's answer that says which sources count, if the total is the same whatever it is.
fn idle_answer(total: Total, household: Household, outlooks: Outlooks, answers: Answers) -> Topic? {
  proved require household.is_for(answers)
  proved require every truth: truth.Truth {
    if truth.fits(answers) { total.are_outlooks(outlooks, household, truth) }
  }

  claim every twins: Twins {
    if twins.fit(answers) and result == twins.topic {
      total.holds(household.rule, twins.one) == total.holds(household.rule, twins.other)
    }
  }

  split = try outlooks.common
  topic = Topic { question: split.question }
  if topic.is_headcount() or not total.adds_up_despite(split, household, outlooks.each) {
    return none
  }

  for at in 0..household.belongs.size {
    invariant every twins: Twins {
      if twins.fit(answers) and twins.topic == topic {
        every person in 1..=at {
          is_member(household.rule, twins.one, person)
            == is_member(household.rule, twins.other, person)
        }
      }
    }

    if of_membership(household, answers, at + 1).has(topic) { return none }
  }

  prove every twins: Twins {
    if twins.fit(answers) and twins.topic == topic {
      total.holds(household.rule, twins.one) == total.holds(household.rule, twins.other)
    }
  } by {
    prove household.allows(twins.one) and household.allows(twins.other)
    prove every person: Int { twins.differ_only_in(split.question, person) }
    prove any one in 0..split.pieces.size {
      any other in 0..split.pieces.size {
        total.are_apart_by(split.question, twins, one, other, household, outlooks.each)
      }
    }

    totals.holds_with_same_sum(total, household, twins.one, twins.other)
  }

  topic
}

// The doubts about what one person adds to a total. Amounts that they could be asked to narrow go
// in `rough` instead.
fn of_contribution(
  total: Total,
  outlook: Outlook,
  answers: Answers,
  person: Int,
  is_known: Bool,
  edit rough: List<RoughAmount>,
) -> List<Topic> {
  proved require total.is_outlook(outlook, answers, person)
  claim every topic in result {
    any source in total.of { moves_source(source, answers, person, topic) }
  }

  claim every amount in rough {
    (old rough).has(amount)
      or any source in total.of { moves_source(source, answers, person, amount.topic) }
  }

  claim every twins: Twins {
    if twins.fit(answers)
        and not result.has(twins.topic)
        and not may_wait(:total(total), answers, twins.topic) {
      total.amount_of(total.of.size, twins.one, person)
        == total.amount_of(total.of.size, twins.other, person)
    }
  }

  var topics = List<Topic>()
  for done, source in total.of {
    invariant every twins: Twins {
      if twins.fit(answers)
          and not topics.has(twins.topic)
          and not may_wait(:total(total), answers, twins.topic) {
        total.amount_of(done, twins.one, person) == total.amount_of(done, twins.other, person)
      }
    }

    topic = answers.topic(source.question, person)
    range = answers.range(topic)
    prove every twins: Twins {
      if twins.fit(answers) {
        range.min <= twins.one.number(topic) <= range.max
          and range.min <= twins.other.number(topic) <= range.max
      }
    }

    if total.never_adds(done, outlook) { continue }
    topics += of_rule(source.who, answers, person)

    width = source.width(range)
    if width == 0 { continue }
    if is_known and answers.given.has(topic) and not answers.is_final(topic) {
      rough.push(RoughAmount { topic, source: done, width })
    } else {
      topics.push(topic)
    }
  }

  if outlook.deciding is some(question) and total.counts_despite(question, outlook) {
    return topics.filter(topic => topic != answers.topic(question, person))
  }

  topics
}
