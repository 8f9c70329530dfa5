// What a visitor has said so far, and which values that leaves possible.
import json { Json }
import ./home_sizes { people_question }
import ./questions { Kind, Options }

pub type Hundredths = Decimal(2)
pub type Number = Hundredths where 0 <= it <= 1_000_000_000

// Both ends are included, so `Range {}` is every number.
pub data Range { min: Number = 0, max: Number = 1_000_000_000 }
  where min <= max, "min can't be more than max"

pub Range is Json

pub fn Range.is_whole(self) -> Bool { @min.units % 100 == 0 and @max.units % 100 == 0 }

pub fn Range.is_open_ended(self) -> Bool { @max == (Range {}).max }

// An exact answer is a range of one number, or a list of one option.
pub type Value = unknown | number(Range) | one_of(Options)

pub Value is Json {
  unknown as "dont_know"
  number as "range"
}

pub fn Value.is_exact(self) -> Bool {
  match self {
    :unknown => false
    :number(range) => range.min == range.max
    :one_of(options) => options.size == 1
  }
}

// Whether it leaves nothing possible but 0, or nothing but "no".
pub spec fn Value.is_zero_or_no(self) -> Bool {
  match self {
    :unknown => false
    :number(range) => range.max == 0
    :one_of(options) => every option in options { option == "no" }
  }
}

// `is_final` means that the visitor can say no more than this. `is_shared` means that they said it
// of everyone else, and not of this person alone. Such an answer counts like any other.
pub data Answer { value: Value, is_final: Bool = false, is_shared: Bool = false }

// People are numbered from 1, and the first is the one who is applying.
pub const applicant = 1

// A question as it's asked about one person, or with no person, about the whole household.
pub data Topic { question: Text, person: Int? = none }

pub fn Topic.is_headcount(self) -> Bool { @person is none and @question == people_question }

pub data Answers {
  personal: Set<Text> = Set(),     // the questions that are asked about each person
  kinds: Map<Text, Kind> = Map(),  // which values each question takes
  given: Map<Topic, Answer> = Map(),
}

pub fn Answers.topic(self, question: Str, person: Int) -> Topic {
  Topic { question, person: if @personal.has(question) { person } else { none } }
}

pub fn Answers.value(self, topic: Topic) -> Value { @given.get(topic)?.value else :unknown }

// The numbers that a check on this topic has to allow for. Without an answer, that's all of them.
pub fn Answers.range(self, topic: Topic) -> Range {
  said = @value(topic)
  if topic.is_headcount() { return home_sizes.for_checks(said) }
  if said is :number(range) { range } else { Range {} }
}

pub fn Answers.is_final(self, topic: Topic) -> Bool {
  @given.get(topic) is some(answer) and answer.is_final
}
