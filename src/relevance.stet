// What it means for a question to matter to a program. The claims in doubts.stet use these terms,
// which only look at the program, the answers and the truth.
import ./answers { Answers, Topic, applicant }
import ./home_sizes { max_people, people_question }
import ./programs { Test }
import ./rules { Rule }
import ./totals { Source }
import ./truth { Truth }

// Whether the rule checks this topic, and the answer has values on both sides of that check.
pub spec fn straddles(rule: Rule, answers: Answers, person: Int, topic: Topic) -> Bool {
  claim if result { topic.person is none or topic.person == person }

  match rule {
    :number(check) =>
      topic == answers.topic(check.question, person) and check.is_straddled_by(answers.range(topic))
    :choice(check) =>
      topic == answers.topic(check.question, person) and check.is_straddled_by(answers.value(topic))
    :all_of(parts) | :any_of(parts) | :none_of(parts) => any part in parts {
      straddles(part, answers, person, topic)
    }
  }
}

// Whether this is the person's amount, and its ends would count differently, or it may decide
// whether the amount counts.
pub spec fn moves_source(source: Source, answers: Answers, person: Int, topic: Topic) -> Bool {
  range = answers.range(topic)
  is_amount = topic == answers.topic(source.question, person)
  (is_amount and range.min < range.max and range.max.units * source.times > source.disregard.units)
    or straddles(source.who, answers, person, topic)
}

pub spec fn is_rough_headcount(answers: Answers, topic: Topic) -> Bool {
  topic == answers.topic(people_question, applicant)
    and answers.range(topic).min < answers.range(topic).max
}

pub spec fn may_live_there(answers: Answers, person: Int) -> Bool {
  most = answers.range(answers.topic(people_question, applicant)).max
  person == applicant or (1 < person <= max_people and 100 * person <= most.units)
}

// Whether it's about the household, or someone who is known to live in the home.
pub spec fn can_be_asked(answers: Answers, topic: Topic) -> Bool {
  fewest = answers.range(answers.topic(people_question, applicant)).min
  person = topic.person else applicant
  person == applicant or 100 * person <= fewest.units
}

// Whether the test reads this topic, and would read different things at different values of its
// answer.
pub spec fn moves(way: Test, household: Rule, answers: Answers, topic: Topic) -> Bool {
  if way is :applicant(rule) { return straddles(rule, answers, applicant, topic) }
  is_rough_headcount(answers, topic) or any person in 1..=max_people {
    may_live_there(answers, person) and moves_person(way, household, answers, person, topic)
  }
}

pub spec fn moves_person(
  way: Test,
  household: Rule,
  answers: Answers,
  person: Int,
  topic: Topic,
) -> Bool {
  (person != applicant and straddles(household, answers, person, topic)) or match way {
    :applicant(_) => false
    :members(count) => straddles(count.who, answers, person, topic)
    :total(total) => any source in total.of { moves_source(source, answers, person, topic) }
  }
}

// Two families that are alike in everything but one topic.
pub spec data Twins { one: Truth, other: Truth, topic: Topic }

pub spec fn Twins.fit(self, answers: Answers) -> Bool {
  @one.fits(answers) and @other.fits(answers) and every topic: Topic {
    topic == @topic
      or (@one.number(topic) == @other.number(topic) and @one.option(topic) == @other.option(topic))
  }
}

// Whether the person's numbers are the same in both, apart from their answer to this question.
pub spec fn Twins.differ_only_in(self, question: Str, person: Int) -> Bool {
  every other: Text {
    other == question
      or @one.number(@one.topic(other, person)) == @other.number(@other.topic(other, person))
  }
}

// Whether this is an amount in a total, and was given as a range that may yet be narrowed. That can
// wait, while some other gap would keep the total open.
pub spec fn may_wait(way: Test, answers: Answers, topic: Topic) -> Bool {
  way is :total(total)
    and answers.given.has(topic)
    and not answers.is_final(topic)
    and any source in total.of { source.question == topic.question }
}
