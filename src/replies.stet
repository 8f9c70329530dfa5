// The ways that a visitor can reply to a question, and the answer that each one leaves.
import json { Json }
import ./answers { Answer, Number, Range, Topic, Value }
import ./questions { Id, Kind, Options }
import ./truth { Truth }

// A range as it's sent. An end that's left out may be kept from the earlier answer, so it isn't the
// same as one of 0 or 1,000,000,000.
pub data Ends { min: Number? = none, max: Number? = none }
  where (min else 0) <= (max else 1_000_000_000), "min can't be more than max"

pub Ends is Json { null_is_none = false }

pub type Reply =
  | yes
  | no
  | option(Id)
  | one_of(Options)
  | exactly(Number)
  | range(Ends)
  | dont_know    // A rough earlier answer stands, but an exact one is taken back.
  | cant_narrow  // The earlier answer stands, and is as precise as it will get.

pub Reply is Json

// One person's reply, among several to the same question.
pub data OwnReply { person: Int, answer: Reply }

pub type BadReply = wrong_kind | no_such_option | not_whole | nothing_to_narrow

// What a reply says about a topic.
pub spec fn Reply.is_true(self, truth: Truth, topic: Topic, earlier: Answer?) -> Bool {
  match self {
    :yes => truth.option(topic) == "yes"
    :no => truth.option(topic) == "no"
    :option(option) => truth.option(topic) == option
    :one_of(options) => options.has(truth.option(topic))
    :exactly(number) => truth.number(topic) == number
    :range(ends) => (ends.min else 0) <= truth.number(topic) <= (ends.max else 1_000_000_000)
      and (not @narrows(earlier) or truth.bears_out(topic, rough_part(earlier)))
    :dont_know => truth.bears_out(topic, rough_part(earlier))
    :cant_narrow => earlier is some(answer) and truth.bears_out(topic, answer.value)
  }
}

// Whether it gives just one end, and that's strictly between those of the earlier answer.
pub spec fn Reply.narrows(self, earlier: Answer?) -> Bool {
  match (self, earlier?.value) {
    (:range(Ends { min: some(end), max: none }), some(:number(range))) =>
      range.min < end < range.max
    (:range(Ends { min: none, max: some(end) }), some(:number(range))) =>
      range.min < end < range.max
    else => false
  }
}

// The earlier value, if it has more than one figure or option.
pub spec fn rough_part(earlier: Answer?) -> Value {
  match earlier?.value {
    some(:number(range)) if range.min < range.max => :number(range)
    some(:one_of(options)) if options.size > 1 => :one_of(options)
    else => :unknown
  }
}

// An upper end of 1,000,000,000 is as good as none.
pub spec fn Reply.states_a_most(self) -> Bool {
  self is :exactly(_) or (self is :range(ends) and ends.max is some(most) and most < 1_000_000_000)
}

pub spec fn Reply.suits(self, kind: Kind, earlier: Answer?) -> Bool {
  match self {
    :yes => offers(kind, "yes")
    :no => offers(kind, "no")
    :option(option) => offers(kind, option)
    :one_of(options) => every option in options { offers(kind, option) }
    :exactly(number) => takes(kind, number)
    :range(ends) => takes(kind, ends.min else 0) and takes(kind, ends.max else 0)
    :dont_know => true
    :cant_narrow => earlier is not none
  }
}

spec fn offers(kind: Kind, option: Id) -> Bool {
  if kind is :choice(options) { return options.has(option) }
  kind is :yes_no and (option == "yes" or option == "no")
}

spec fn takes(kind: Kind, number: Number) -> Bool {
  kind is :money or (kind is :whole_number and number.units % 100 == 0)
}

pub fn Reply.to_answer(self, kind: Kind, earlier: Answer?) -> Answer {
  // Not knowing never leaves a zero or a no, whatever was said before.
  claim if self is :dont_know { succeeds and not result.value.is_zero_or_no() }

  // It's always accepted. It loses no rough value, keeps no exact one, and makes none up.
  claim if self is :dont_know {
    succeeds and result.is_final and result.value == rough_part(earlier)
  }

  // Being more precise never brings back a figure that the earlier answer had left out.
  claim if succeeds and @narrows(earlier) {
    earlier?.value is some(:number(was))
      and result.value is :number(now)
      and was.min <= now.min
      and now.max <= was.max
  }

  claim succeeds == @suits(kind, earlier)
  claim if succeeds { result.is_final == (self is :dont_know | :cant_narrow) }
  claim if succeeds { not result.is_shared }

  // The answer says all that the reply does, and no more.
  claim every truth: Truth {
    every topic: Topic {
      if succeeds {
        truth.bears_out(topic, result.value) == @is_true(truth, topic, earlier)
      }
    }
  }

  match self {
    :yes => chosen(["yes"], kind)
    :no => chosen(["no"], kind)
    :option(option) => chosen([option], kind)
    :one_of(options) => chosen(options, kind)
    :exactly(number) => measured(Ends { min: number, max: number }, kind, earlier)
    :range(ends) => measured(ends, kind, earlier)
    :dont_know => {
      value = earlier?.value else :unknown
      Answer { value: if value.is_exact() { :unknown } else { value }, is_final: true }
    }
    :cant_narrow => Answer {
      value: earlier?.value else fail BadReply.nothing_to_narrow,
      is_final: true,
      is_shared: false,  // Keeping a shared answer makes it this person's own.
    }
  }
}

fn chosen(options: Options, kind: Kind) -> Answer {
  offered = kind.options() else fail BadReply.wrong_kind
  if not options.all(option => offered.has(option)) { fail BadReply.no_such_option }
  Answer { value: :one_of(options) }
}

fn measured(ends: Ends, kind: Kind, earlier: Answer?) -> Answer {
  sent = ends.filled_from(Range {})
  if kind.options() is not none { fail BadReply.wrong_kind }
  if kind is :whole_number and not sent.is_whole() { fail BadReply.not_whole }

  // If both ends are given, there's none to keep.
  if earlier?.value is some(:number(range))
      and (ends.min else ends.max) is some(end)
      and range.min < end < range.max {
    return Answer { value: :number(ends.filled_from(range)) }
  }

  Answer { value: :number(sent) }
}

// Takes from this range each end that's left out.
fn Ends.filled_from(self, range: Range) -> Range {
  Range { min: @min else range.min, max: @max else range.max }
}
