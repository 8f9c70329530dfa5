// Short ways to write rules and answers in tests.
import ./answers { Answer, Answers, Number, Range, Topic, Value }
import ./questions { Id, Options }
import ./rules { ChoiceCheck, NumberCheck, Rule }

pub fn at_least(question: Id, min: Number) -> Rule { :number(NumberCheck { question, min }) }

pub fn at_most(question: Id, max: Number) -> Rule { :number(NumberCheck { question, max }) }

pub fn is_among(question: Id, one_of: Options) -> Rule { :choice(ChoiceCheck { question, one_of }) }

pub fn between(min: Number, max: Number) -> Value { :number(Range { min, max }) }

pub fn exactly(number: Number) -> Value { between(number, number) }

pub fn option(name: Id) -> Value { :one_of([name]) }

// Each entry is a question, a person and what was said. A household's question ignores the person.
pub fn said(entries: [(Str, Int, Value)]) -> Answers {
  personal: List<Text> = ["age", "shares_meals", "wages", "pension"]
  var answers = Answers { personal: Set.of(personal) }
  for (question, person, value) in entries {
    answers.given[answers.topic(question, person)] = Answer { value, is_final: value is :unknown }
  }

  answers
}
