// Finds the topics that keep a program undecided. These are the ones that bear on it. A part that
// is already decided has no doubts, however little is known about the questions inside it.
import ./answers { Answers, Topic, applicant }
import ./households { Household, MemberCount, max_people, people_question, presence }
import ./narrowing { RoughAmount }
import ./programs { Program, Test }
import ./rules { Rule }
import ./totals { Span, Total }

// These come in the order of the conditions. Nobody is named who isn't known to live in the home.
pub fn of_program(program: Program, answers: Answers) -> List<Topic> {
  claim result.is_empty() or program.status(answers) is :undecided

  if program.status(answers) is not :undecided { return [] }

  household = Household.of(program.household, answers)
  var topics = Set<Topic>()
  for condition in program.conditions {
    if condition.verdict(household, answers) is not :open { continue }
    for way in condition.any_of { topics.extend(of_test(way, household, answers)) }
  }

  topics.keys().filter(topic => presence(answers, topic.person else applicant) is :yes)
}

fn of_test(way: Test, household: Household, answers: Answers) -> List<Topic> {
  if way.verdict(household, answers) is not :open { return [] }
  match way {
    :applicant(rule) => of_rule(rule, answers, applicant)
    :members(count) => of_count(count, household, answers)
    :total(total) => of_total(total, household, answers)
  }
}

// Whether the rule checks this topic, and the answer has values on both sides of that check.
spec fn straddles(rule: Rule, answers: Answers, person: Int, topic: Topic) -> Bool {
  match rule {
    :number(check) =>
      topic == answers.topic(check.question, person) and check.is_straddled_by(answers.range(topic))
    :choice(check) =>
      topic == answers.topic(check.question, person) and check.is_straddled_by(answers.value(topic))
    :all_of(parts) | :any_of(parts) | :none_of(parts) => any part in parts {
      straddles(part, answers, person, topic)
    }
  }
}

fn of_rule(rule: Rule, answers: Answers, person: Int) -> List<Topic> {
  claim every topic in result { straddles(rule, answers, person, topic) }

  if rule.verdict(answers, person) is not :open { return [] }
  match rule {
    :number(check) => [answers.topic(check.question, person)]
    :choice(check) => [answers.topic(check.question, person)]
    :all_of(parts) | :any_of(parts) | :none_of(parts) =>
      parts.flat_map(part => of_rule(part, answers, person))
  }
}

fn of_membership(household: Household, answers: Answers, person: Int) -> List<Topic> {
  if household.has(person) is :open { of_rule(household.rule, answers, person) } else { [] }
}

fn of_count(count: MemberCount, household: Household, answers: Answers) -> List<Topic> {
  var topics = List<Topic>()
  for person in 1..=max_people {
    if household.has_matching(count.who, answers, person) is :open {
      if person > household.known { topics.push(answers.topic(people_question, applicant)) }
      topics += of_membership(household, answers, person) + of_rule(count.who, answers, person)
    }
  }

  topics
}

fn of_total(total: Total, household: Household, answers: Answers) -> List<Topic> {
  shares = total.shares(household, answers)
  homes = total.by_home(household, shares)
  size_matters = total.each_extra > 0 or total.at_most.any(limit => limit != total.at_most[0])

  var topics = List<Topic>(), rough = List<RoughAmount>()
  for at, share in shares {
    if at == household.known and narrowing.people_can_tip(total, household, shares, homes) {
      topics.push(answers.topic(people_question, applicant))
    }

    person = at + 1
    if household.has(person) is :no { continue }
    if size_matters or share.high > 0 { topics += of_membership(household, answers, person) }

    for source in total.of {
      (topic, counts) =
        (answers.topic(source.question, person), source.who.verdict(answers, person))
      range = answers.range(topic)
      span = Span { low: source.counted(range.min), high: source.counted(range.max) }
      if counts is :no or span.high == 0 { continue }
      topics += of_rule(source.who, answers, person)

      if span.low == span.high { continue }
      if answers.given.has(topic) and not answers.is_final(topic) and person <= household.known {
        rough.push(RoughAmount { topic, person, span, surely_counts: counts is :yes })
      } else {
        topics.push(topic)
      }
    }
  }

  topics + narrowing.worth_narrowing(rough, total, household, shares, homes)
}
