// Statements about one person, such as "is a child under 22, or shares meals with the applicant".
import json { Json }
import ./answers { Answers, Number, Range, Value }
import ./questions { Id, Options }
import ./truth { Truth }
import ./verdicts { Verdict }

pub type Rule =
  | number(NumberCheck)
  | choice(ChoiceCheck)
  | all_of(List<Rule>)
  | any_of(List<Rule>)
  | none_of(List<Rule>)

pub Rule is Json

// The rule that everyone meets.
pub const everyone = Rule.all_of([])

pub data NumberCheck { question: Id, min: Number = 0, max: Number = 1_000_000_000 }
  where min <= max, "min can't be more than max"

pub data ChoiceCheck { question: Id, one_of: Options }

pub fn Rule.reads(self, question: Str) -> Bool {
  match self {
    :number(check) => check.question == question
    :choice(check) => check.question == question
    :all_of(parts) | :any_of(parts) | :none_of(parts) => parts.any(part => part.reads(question))
  }
}

// What a rule means, when everything is known.
pub spec fn Rule.holds(self, truth: Truth, person: Int) -> Bool {
  match self {
    :number(check) => check.min <= truth.number(truth.topic(check.question, person)) <= check.max
    :choice(check) => check.one_of.has(truth.option(truth.topic(check.question, person)))
    :all_of(parts) => every part in parts { part.holds(truth, person) }
    :any_of(parts) => any part in parts { part.holds(truth, person) }
    :none_of(parts) => every part in parts { not part.holds(truth, person) }
  }
}

// Whether each answer that the rule reads lies wholly on one side of each of its checks.
pub spec fn Rule.is_clear(self, answers: Answers, person: Int) -> Bool {
  match self {
    :number(check) =>
      not check.is_straddled_by(answers.range(answers.topic(check.question, person)))
    :choice(check) =>
      not check.is_straddled_by(answers.value(answers.topic(check.question, person)))
    :all_of(parts) | :any_of(parts) | :none_of(parts) => every part in parts {
      part.is_clear(answers, person)
    }
  }
}

pub spec fn NumberCheck.is_straddled_by(self, range: Range) -> Bool {
  range.min < @min <= range.max or range.min <= @max < range.max
}

pub spec fn ChoiceCheck.is_straddled_by(self, value: Value) -> Bool {
  :one_of(options) = value else return true
  options.any(option => @one_of.has(option)) and not options.all(option => @one_of.has(option))
}

pub fn Rule.verdict(self, answers: Answers, person: Int) -> Verdict {
  claim every truth: Truth {
    if truth.fits(answers) { result.allows(@holds(truth, person)) }
  }

  claim if @is_clear(answers, person) { result is not :open }

  match self {
    :number(check) => check.verdict(answers, person)
    :choice(check) => check.verdict(answers, person)
    :all_of(parts) => verdicts.all_of(parts.map(part => part.verdict(answers, person)))
    :any_of(parts) => verdicts.any_of(parts.map(part => part.verdict(answers, person)))
    :none_of(parts) => verdicts.any_of(parts.map(part => part.verdict(answers, person))).opposite()
  }
}

// The verdict if the answer to this question were `value`.
pub fn Rule.verdict_if(
  self,
  question: Str,
  value: Value,
  answers: Answers,
  person: Int,
) -> Verdict {
  claim every truth: Truth {
    if truth.fits(answers) and truth.bears_out(truth.topic(question, person), value) {
      result.allows(@holds(truth, person))
    }
  }

  match self {
    :number(check) if check.question == question and value is :number(range) => check.judge(range)
    :choice(check) if check.question == question => check.judge(value)
    :number(_) | :choice(_) => @verdict(answers, person)
    :all_of(parts) => verdicts.all_of(verdicts_if(parts, question, value, answers, person))
    :any_of(parts) => verdicts.any_of(verdicts_if(parts, question, value, answers, person))
    :none_of(parts) =>
      verdicts.any_of(verdicts_if(parts, question, value, answers, person)).opposite()
  }
}

fn verdicts_if(
  parts: [Rule],
  question: Str,
  value: Value,
  answers: Answers,
  person: Int,
) -> List<Verdict> {
  claim result.size == parts.size
  claim every truth: Truth {
    if truth.fits(answers) and truth.bears_out(truth.topic(question, person), value) {
      every at, part in parts { result[at].allows(part.holds(truth, person)) }
    }
  }

  parts.map(part => part.verdict_if(question, value, answers, person))
}

fn NumberCheck.verdict(self, answers: Answers, person: Int) -> Verdict {
  @judge(answers.range(answers.topic(@question, person)))
}

fn NumberCheck.judge(self, range: Range) -> Verdict {
  Verdict.of(@min <= range.min and range.max <= @max, @min <= range.max and range.min <= @max)
}

fn ChoiceCheck.verdict(self, answers: Answers, person: Int) -> Verdict {
  @judge(answers.value(answers.topic(@question, person)))
}

fn ChoiceCheck.judge(self, value: Value) -> Verdict {
  claim (result is :open) == @is_straddled_by(value)
  claim if value is :one_of(options) {
    every option in options { result.allows(@one_of.has(option)) }
  }

  :one_of(options) = value else return :open
  is_met = @one_of.has(options[0])
  if any at in 1..options.size { @one_of.has(options[at]) != is_met } { return :open }
  if is_met { :yes } else { :no }
}
