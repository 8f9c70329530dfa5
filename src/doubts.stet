// Finds the topics that keep a program undecided. These are the ones that bear on it. A part that
// is already decided has no doubts, however little is known about the questions inside it.
part doubts/in_totals, doubts/idle_answers

import ./answers { Answers, Topic, applicant }
import ./home_sizes { max_people, people_question }
import ./households { Household, MemberCount, is_member }
import ./narrowing { RoughAmount, RoughContribution }
import ./programs { Condition, Program, Status, Test }
import ./relevance { Twins, can_be_asked, may_wait, moves, moves_source, straddles }
import ./rules { Rule }
import ./totals { Branch, Outlook, Outlooks, Total }
import ./truth { Truth }
import ./verdicts { Verdict }

// These come in the order of the conditions. Nobody is named who isn't known to live in the home.
pub fn of_program(program: Program, answers: Answers) -> List<Topic> {
  claim result.is_empty() or program.status(answers) is :undecided

  // Each is read by an open test of an open condition, and isn't yet known well enough for it.
  claim every topic in result {
    household = Household.of(program.household, answers)
    can_be_asked(answers, topic) and any condition in program.conditions {
      condition.verdict(household, answers) is :open and any way in condition.any_of {
        way.verdict(household, answers) is :open and moves(way, program.household, answers, topic)
      }
    }
  }

  // Nothing is left out whose answer could change the result, apart from a range that may wait.
  claim every twins: Twins {
    if twins.fit(answers)
        and program.admits(twins.one) != program.admits(twins.other)
        and can_be_asked(answers, twins.topic) {
      result.has(twins.topic) or any condition in program.conditions {
        any way in condition.any_of { may_wait(way, answers, twins.topic) }
      }
    }
  }

  // Judging a test is most of the work, so each is judged once.
  household = Household.of(program.household, answers)
  met = program.judge_tests(household, answers)
  if Status.of(met) is not :undecided { return [] }

  var topics = Set<Topic>()
  for done, condition in program.conditions {
    invariant every topic in topics {
      any earlier in program.conditions {
        earlier.verdict(household, answers) is :open and any way in earlier.any_of {
          way.verdict(household, answers) is :open and moves(way, program.household, answers, topic)
        }
      }
    }

    invariant every twins: Twins {
      if twins.fit(answers) and not topics.has(twins.topic) {
        every at in 0..done {
          is_unmoved(program.conditions[at], program.household, answers, twins)
        }
      }
    }

    topics.extend(of_condition(condition, met[done], household, answers))
  }

  topics.keys().filter(topic => (topic.person else applicant) <= household.known)
}

spec fn is_unmoved(condition: Condition, household: Rule, answers: Answers, twins: Twins) -> Bool {
  condition.holds(household, twins.one) == condition.holds(household, twins.other)
    or any way in condition.any_of { may_wait(way, answers, twins.topic) }
}

// `met` has the verdict of each of its tests.
fn of_condition(
  condition: Condition,
  met: [Verdict],
  household: Household,
  answers: Answers,
) -> List<Topic> {
  proved require household.is_for(answers)
  proved require condition.judge_tests(household, answers) returns _
  proved require met == condition.judge_tests(household, answers)
  claim every topic in result {
    condition.verdict(household, answers) is :open and any way in condition.any_of {
      way.verdict(household, answers) is :open and moves(way, household.rule, answers, topic)
    }
  }

  claim every twins: Twins {
    if twins.fit(answers) and not result.has(twins.topic) {
      is_unmoved(condition, household.rule, answers, twins)
    }
  }

  if verdicts.any_of(met) is not :open { return [] }

  var topics = List<Topic>()
  for done, way in condition.any_of {
    invariant every topic in topics {
      any earlier in condition.any_of {
        earlier.verdict(household, answers) is :open
          and moves(earlier, household.rule, answers, topic)
      }
    }

    invariant every twins: Twins {
      if twins.fit(answers) and not topics.has(twins.topic) {
        every earlier in condition.any_of[..done] {
          may_wait(earlier, answers, twins.topic)
            or earlier.holds(household.rule, twins.one)
              == earlier.holds(household.rule, twins.other)
        }
      }
    }

    if met[done] is :open { topics += of_test(way, household, answers) }
  }

  topics
}

fn of_test(way: Test, household: Household, answers: Answers) -> List<Topic> {
  proved require household.is_for(answers)
  claim every topic in result { moves(way, household.rule, answers, topic) }
  claim every twins: Twins {
    if twins.fit(answers)
        and not result.has(twins.topic)
        and not may_wait(way, answers, twins.topic) {
      way.holds(household.rule, twins.one) == way.holds(household.rule, twins.other)
    }
  }

  match way {
    :applicant(rule) => of_rule(rule, answers, applicant)
    :members(count) => of_count(count, household, answers)
    :total(total) => of_total(total, household, answers)
  }
}

fn of_rule(rule: Rule, answers: Answers, person: Int) -> List<Topic> {
  claim every topic in result { straddles(rule, answers, person, topic) }
  claim every twins: Twins {
    if twins.fit(answers) and not result.has(twins.topic) {
      rule.holds(twins.one, person) == rule.holds(twins.other, person)
    }
  }

  if rule.verdict(answers, person) is not :open { return [] }
  match rule {
    :number(check) => [answers.topic(check.question, person)]
    :choice(check) => [answers.topic(check.question, person)]
    :all_of(parts) | :any_of(parts) | :none_of(parts) => {
      var topics = List<Topic>()
      for done, part in parts {
        invariant every twins: Twins {
          if twins.fit(answers) and not topics.has(twins.topic) {
            every at in 0..done {
              parts[at].holds(twins.one, person) == parts[at].holds(twins.other, person)
            }
          }
        }

        topics += of_rule(part, answers, person)
      }

      topics
    }
  }
}

fn of_membership(household: Household, answers: Answers, person: Int) -> List<Topic> {
  if household.belongs[person - 1] is :open { of_rule(household.rule, answers, person) } else { [] }
}

fn of_count(count: MemberCount, household: Household, answers: Answers) -> List<Topic> {
  proved require household.is_for(answers)
  claim every topic in result { moves(:members(count), household.rule, answers, topic) }
  claim every twins: Twins {
    if twins.fit(answers) and not result.has(twins.topic) {
      count.holds(household.rule, twins.one) == count.holds(household.rule, twins.other)
    }
  }

  var topics = List<Topic>()
  for done in 0..max_people {
    invariant every twins: Twins {
      if twins.fit(answers) and not topics.has(twins.topic) {
        count.among_first(done, household.rule, twins.one)
          == count.among_first(done, household.rule, twins.other)
      }
    }

    person = done + 1
    if household.has_matching(count.who, answers, person) is :open {
      if person > household.known { topics.push(answers.topic(people_question, applicant)) }
      topics += of_membership(household, answers, person) + of_rule(count.who, answers, person)
    }
  }

  topics
}
