// Random families, programs and replies. The numbers are small, so that they often land on a limit
// or miss it by a cent.
import random
import ./answers { Answers, Number, Range, Topic }
import ./families { Family, family_questions, nothing_said, number, options_of }
import ./home_sizes { max_people }
import ./households { MemberCount }
import ./programs { Condition, Document, Program, Test }
import ./questions { Id, Wording }
import ./replies { Ends, Reply }
import ./rules { NumberCheck, Rule }
import ./samples { at_least, at_most, is_among }
import ./totals { Source, Total }

pub type Dice { rng: random.Rng }

pub fn Dice.new(seed: u64) -> Dice { Dice { rng: random.new(seed) } }

pub fn Dice.roll(edit self, low: Int, high: Int) -> Int { @rng.between(low, high) }

pub fn Dice.one_in(edit self, chances: Int) -> Bool { @rng.below(chances) == 0 }

pub fn Dice.pick<T: Copy>(edit self, items: [T]) -> T { items[@rng.below(items.size)] }

pub fn Dice.whole(edit self, low: Int, high: Int) -> Number { number(100 * @roll(low, high)) }

fn Dice.cents(edit self, most_dollars: Int) -> Int {
  100 * @roll(0, most_dollars) + @pick([0, 0, 0, 1, 50, 99])
}

pub fn Dice.family(edit self) -> Family {
  size = if @one_in(8) { @pick([5, 7, 12, max_people - 1, max_people]) } else { @roll(1, 4) }
  (resident, home) = (@fact("resident"), @fact("home"))
  Family {
    people: List.filled_by(size, _ => {
      var facts = Map.of(family_questions.keys(), question => (question, @fact(question)))
      (facts["people"], facts["resident"], facts["home"]) = (100 * size, resident, home)
      facts
    }),
  }
}

pub fn Dice.fact(edit self, question: Str) -> Int {
  if options_of(question) is some(options) { return @roll(0, options.size - 1) }
  match question {
    "wages" => @cents(6)
    "pension" => @cents(3)
    else => 100 * @roll(0, 6)
  }
}

// Some of a question's options, but never all.
fn Dice.choice_check(edit self, question: Id) -> Rule {
  options = options_of(question) else panic("a choice has options")
  is_among(question, @rng.sample(options, @roll(1, options.size - 1)))
}

pub fn Dice.rule(edit self, depth: Int) -> Rule {
  match @roll(0, if depth == 0 { 7 } else { 11 }) {
    0 => at_least("age", @whole(1, 5))
    1 => at_most("age", @whole(1, 5))
    2 => at_most("wages", number(@cents(5)))
    3 => :number(NumberCheck {
      question: @pick<Id>(["age", "people"]),
      min: @whole(1, 2),
      max: @whole(2, 5),
    })
    4 | 5 => @choice_check(@pick<Id>(["shares_meals", "relation"]))
    6 | 7 => @choice_check(@pick<Id>(["resident", "home"]))
    8 | 9 => :all_of(@parts(depth))
    10 => :any_of(@parts(depth))
    else => :none_of(@parts(depth))
  }
}

fn Dice.parts(edit self, depth: Int) -> List<Rule> {
  List.filled_by(@roll(1, 3), _ => @rule(depth - 1))
}

// A rule that reads just this question. Its limits are up to 5 years, people or cents.
pub fn Dice.rule_on(edit self, question: Id, depth: Int = 2) -> Rule {
  if depth > 0 and @one_in(3) {
    parts = List.filled_by(@roll(1, 3), _ => @rule_on(question, depth - 1))
    return @pick<Rule>([:all_of(parts), :any_of(parts), :none_of(parts)])
  }

  if options_of(question) is not none { return @choice_check(question) }
  step = if family_questions[question].kind is :money { 1 } else { 100 }
  (low, high) = (number(step * @roll(1, 3)), number(step * @roll(3, 5)))
  @pick<Rule>([
    at_most(question, low),
    at_least(question, @pick([low, high])),
    :number(NumberCheck { question, min: low, max: high }),
  ])
}

pub fn Dice.who(edit self) -> Rule {
  if @one_in(2) { rules.everyone } else { @rule(1) }
}

fn Dice.source(edit self) -> Source {
  Source {
    question: @pick<Id>(["wages", "pension"]),
    who: @who(),
    times: @roll(1, 2),
    disregard: number(@cents(2)),
    percent: @pick([33, 50, 100, 100]),
  }
}

pub fn Dice.total(edit self) -> Total {
  Total {
    of: List.filled_by(@roll(1, 2), _ => @source()),
    at_most: List.filled_by(@roll(1, 3), _ => number(@cents(8))),
    each_extra: if @one_in(3) { 0 } else { number(@cents(3)) },
  }
}

fn Dice.way(edit self) -> Test {
  match @roll(0, 3) {
    0 => :applicant(@rule(2))
    1 => :members(MemberCount {
      who: @who(),
      min: @roll(0, 2),
      max: @pick([2, 3, 4, 11, max_people]),
    })
    else => :total(@total())
  }
}

pub fn Dice.program(edit self) -> Program {
  conditions = List.filled_by(@roll(1, 2), at => {
    Condition { text: "Needed {at}", any_of: List.filled_by(@roll(1, 2), _ => @way()) }
  })

  documents = List.filled_by(@roll(0, 3), _ => @document())
  Program { name: "Aid", household: @who(), conditions, documents }
}

fn Dice.document(edit self) -> Document {
  Document {
    name: @pick<Wording>(["Lease", " lease", "Pay slips", "PAY SLIPS ", "Photo ID"]),
    when: @who(),
    for_each: if @one_in(2) { none } else { @who() },
  }
}

pub fn exact_reply(family: Family, topic: Topic) -> Reply {
  fact = family.fact(topic)
  options = options_of(topic.question) else return :exactly(number(fact))
  match options[fact] {
    "yes" => :yes
    "no" => :no
    else => :option(options[fact])
  }
}

// Takes down a first reply, which has to fit its question.
pub fn hear(edit answers: Answers, topic: Topic, reply: Reply) {
  answers.given[topic] = reply.to_answer(family_questions[topic.question].kind, none)
}

pub fn exact_answers(family: Family) -> Answers {
  var answers = nothing_said()
  for at, facts in family.people {
    for question, _ in facts {
      topic = answers.topic(question, at + 1)
      hear(edit answers, topic, exact_reply(family, topic))
    }
  }

  answers
}

// A true reply that may name several options, or a range, which may have an open end.
pub fn Dice.rough_reply(edit self, family: Family, topic: Topic) -> Reply {
  fact = family.fact(topic)
  if options_of(topic.question) is some(options) {
    return :one_of(options.filter(option => option == options[fact] or @one_in(3)))
  }

  is_money = family_questions[topic.question].kind is :money
  (below, above) = if is_money {
    (@cents(2), @cents(2))
  } else {
    (100 * @roll(0, 2), 100 * @roll(0, 2))
  }

  :range(Ends {
    min: if @one_in(6) { @pick<Number?>([none, 0]) } else { number(max(fact - below, 0)) },
    max: if @one_in(6) { @pick<Number?>([none, Range {}.max]) } else { number(fact + above) },
  })
}

// True answers, of which some are rough, unknown or missing.
pub fn Dice.patchy_answers(edit self, family: Family) -> Answers {
  var answers = exact_answers(family)
  chances = @pick([5, 10, 30])
  for topic in answers.given.keys() {
    match @roll(1, chances) {
      1 => _ = answers.given.swap_remove(topic)
      2 => hear(edit answers, topic, :dont_know)
      3 | 4 => hear(edit answers, topic, @rough_reply(family, topic))
      else => {}
    }
  }

  answers
}
