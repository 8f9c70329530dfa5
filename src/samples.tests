// Short ways to write rules and answers in tests.
import ./answers { Answer, Answers, Number, Range, Topic, Value }
import ./households { MemberCount }
import ./programs { Condition, Program, Test }
import ./questions { Id, Options, Question }
import ./rules { ChoiceCheck, NumberCheck, Rule }
import ./totals { Limits, Source, Total }

pub fn at_least(question: Id, min: Number) -> Rule { :number(NumberCheck { question, min }) }

pub fn at_most(question: Id, max: Number) -> Rule { :number(NumberCheck { question, max }) }

pub fn is_among(question: Id, one_of: Options) -> Rule { :choice(ChoiceCheck { question, one_of }) }

pub fn between(min: Number, max: Number) -> Value { :number(Range { min, max }) }

pub fn exactly(number: Number) -> Value { between(number, number) }

pub fn option(name: Id) -> Value { :one_of([name]) }

// Each entry is a question, a person and what was said. A household's question ignores the person.
pub fn said(entries: [(Str, Int, Value)]) -> Answers {
  personal: List<Text> = ["age", "shares_meals", "wages", "pension"]
  var answers = Answers { personal: Set.of(personal) }
  for id, question in sample_questions() { answers.kinds[id] = question.kind }
  for (question, person, value) in entries {
    answers.given[answers.topic(question, person)] = Answer { value, is_final: value is :unknown }
  }

  answers
}

// A program with one condition for each test.
pub fn needing(tests: [Test]) -> Program {
  Program { name: "Aid", conditions: tests.map(way => Condition { text: "Needed", any_of: [way] }) }
}

// Wages count in full from the age of 18, and by half up to 17.
pub fn split_total(limits: Limits) -> Program {
  adults = Source { question: "wages", who: at_least("age", 18) }
  children = Source { question: "wages", who: at_most("age", 17), percent: 50 }
  needing([:total(Total { of: [adults, children], at_most: limits })])
}

// For residents. Those who share meals must have a low income, unless one of them is 60 or over.
pub fn food_aid() -> Program {
  low_income = Total {
    of: [Source { question: "wages" }, Source { question: "pension" }],
    at_most: [1000, 1500],
    each_extra: 400,
  }

  has_senior = MemberCount { who: at_least("age", 60), min: 1 }
  Program {
    name: "Food aid",
    household: is_among("shares_meals", ["yes"]),
    conditions: [
      Condition { text: "Resident", any_of: [:applicant(is_among("resident", ["yes"]))] },
      Condition { text: "In need", any_of: [:total(low_income), :members(has_senior)] },
    ],
  }
}

pub fn sample_questions() -> Map<Text, Question> {
  Map.of_pairs([
    ("resident", Question { text: "Resident?", about: :household, kind: :yes_no }),
    ("age", Question { text: "How old?", about: :person, kind: :whole_number }),
    ("shares_meals", Question { text: "Shares meals?", about: :person, kind: :yes_no }),
    ("wages", Question { text: "Wages?", about: :person, kind: :money, unit: "a month" }),
    ("pension", Question { text: "Pension?", about: :person, kind: :money, unit: "a month" }),
  ])
}
