// When just one answer leaves some rules open, it can be split into pieces that each decide them
// all. There are few of those, where several answers would multiply them.
import ./answers { Answers, Hundredths, Number, Range, Topic, Value }
import ./home_sizes { max_people }
import ./rules { Rule }
import ./truth { Truth }

// The checks that keep some rules open for one person.
pub type OpenChecks {
  question: Str? = none,
  reads_several: Bool = false,
  limits: List<Range> = [],  // of the checks on numbers
}

pub fn OpenChecks.new() -> OpenChecks { OpenChecks {} }

pub spec fn OpenChecks.is_empty(self) -> Bool { @question is none }

// The rule has to be open.
pub fn OpenChecks.add(edit self, rule: Rule, answers: Answers, person: Int) {
  from rule

  match rule {
    :number(check) => {
      @note(check.question)
      @limits.push_unique(Range { min: check.min, max: check.max })
    }
    :choice(check) => @note(check.question)
    :all_of(parts) | :any_of(parts) | :none_of(parts) => for part in parts {
      if part.verdict(answers, person) is :open { @add(part, answers, person) }
    }
  }
}

fn OpenChecks.note(edit self, question: Str) {
  from question

  if @question is some(earlier) and earlier != question { @reads_several = true }
  @question = question
}

// Whether the checks read nothing but one answer about the household, if they read any.
pub fn OpenChecks.may_be_common(self, answers: Answers) -> Bool {
  not @reads_several and not (@question is some(question) and answers.personal.has(question))
}

pub data Split { question: Text, pieces: List<Value> }

// Whether no value that the answer allows is left out.
pub spec fn Split.covers(self, answers: Answers, person: Int) -> Bool {
  every truth: Truth {
    if truth.fits(answers) {
      any piece in @pieces { truth.bears_out(truth.topic(@question, person), piece) }
    }
  }
}

// Returns none unless the checks all read one question.
pub fn OpenChecks.split(self, answers: Answers, person: Int) -> Split? {
  require 1 <= person <= max_people
  claim if result is some(split) { split.covers(answers, person) }

  if @reads_several { return none }
  question = try @question
  (topic, kind) = (answers.topic(question, person), try answers.kinds.get(question))
  offered = kind.options() else {
    // Checks on an unknown number of people allow for over 30, but a piece has to be a real home.
    possible = if topic.is_headcount() {
      home_sizes.possible(answers.value(topic))
    } else {
      answers.range(topic)
    }

    ranges = cut(possible, @limits, is_whole: kind is :whole_number)
    return Split { question, pieces: ranges.map(range => Value.number(range)) }
  }

  options = if answers.value(topic) is :one_of(said) { said } else { offered }
  pieces = options.map(option => Value.one_of([option]))
  prove every truth: Truth {
    if truth.fits(answers) {
      any piece in pieces { truth.bears_out(topic, piece) }
    }
  } by {
    prove truth.topic(question, person) == topic and truth.is_of_kind(topic, kind)
    prove options.has(truth.option(topic))
    prove every at, option in options {
      if option == truth.option(topic) { truth.bears_out(topic, pieces[at]) }
    }
  }

  Split { question, pieces }
}

// Cuts a range at both ends of each limit. Between two whole numbers, there's no piece.
fn cut(range: Range, limits: [Range], is_whole: Bool) -> List<Range> {
  claim every number: Number {
    if range.min <= number <= range.max and (not is_whole or number.units % 100 == 0) {
      any piece in result { piece.min <= number <= piece.max }
    }
  }

  step = if is_whole { 100 } else { 1 }
  var ends = List<Int>()
  for limit in limits { ends.extend([limit.min.units - step, limit.max.units]) }

  var pieces = List<Range>(), from = range.min.units
  for end in ends.sorted() {
    invariant every number: Number {
      if range.min.units <= number.units < from and (not is_whole or number.units % 100 == 0) {
        any piece in pieces { piece.min <= number <= piece.max }
      }
    }

    if from <= end < range.max.units {
      pieces.push(Range { min: Hundredths.units(from), max: Hundredths.units(end) })
      from = if is_whole { (end + 1).round_up(100) } else { end + 1 }
    }
  }

  if from <= range.max.units {
    pieces.push(Range { min: Hundredths.units(from), max: range.max })
  }

  pieces
}
