// Tries every family that could lie behind some rough answers, to find out by brute force which
// answers matter. Each program has one test. Either it reads no answer twice, so judging its checks
// one by one loses nothing, or it's a total in which one answer says which sources count.
import ./answers { Answer, Answers, Range, Topic, Value }
import ./dice { Dice, exact_answers }
import ./doubts
import ./families { Family, limit_for, number, options_of }
import ./home_sizes { people_question }
import ./households { MemberCount }
import ./programs { Program, Status, Test }
import ./questions { Id }
import ./rules { NumberCheck, Rule }
import ./samples { is_among, needing }
import ./totals { Source, Total }

const most_people = 4
const most_families = 600

// Amounts are whole dollars, and this many is over every limit.
const plenty = 9

// An answer that isn't exact, and the facts that it leaves possible.
data Gap { topic: Topic, facts: List<Int> }

// What's true for each way to fill the gaps, of which the first changes fastest. A margin is how
// far a total is within its limit.
type World {
  program: Program,
  answers: Answers,
  gaps: List<Gap>,
  statuses: List<Status>,
  margins: List<Int>,
}

fn Dice.age_check(edit self) -> Rule {
  :number(NumberCheck { question: "age", min: @whole(0, 1), max: @whole(1, 2) })
}

fn Dice.small_test(edit self) -> (Test, List<Text>) {
  who = if @one_in(2) { rules.everyone } else { @age_check() }
  match @roll(0, 5) {
    0 => {
      parts: List<Rule> = [@age_check(), is_among("home", ["rent", "lodge"])]
      (:applicant(@pick<Rule>([:all_of(parts), :any_of(parts), :none_of(parts)])), ["age", "home"])
    }
    1 => (:members(MemberCount { who, min: @roll(0, 2), max: @roll(2, 4) }), ["age"])
    else => {
      total = Total {
        of: [Source { question: "wages", who }, Source { question: "pension", disregard: 1 }],
        at_most: List.filled_by(@roll(1, 3), _ => @whole(1, 4)),
        each_extra: @whole(0, 1),
      }

      (:total(total), ["wages", "wages", "pension", "age"])
    }
  }
}

// No amount counts twice, so that a dollar more never takes the total past a whole dollar.
fn Dice.split_test(edit self, deciding: Id) -> (Test, List<Text>) {
  who = @rule_on(deciding)
  others = Source { question: "wages", who: :none_of([who]), disregard: @whole(0, 1) }
  pension = Source { question: "pension", who: @rule_on(deciding) }
  total = Total {
    of: [Source { question: "wages", who }]
      + @pick<List<Source>>([[others, pension], [Source { ..others, question: "pension" }]]),
    at_most: List.filled_by(@roll(1, 3), _ => @whole(1, 4)),
    each_extra: @whole(0, 1),
  }

  (:total(total), ["wages", "wages", "pension", deciding, deciding])
}

fn Dice.small_family(edit self) -> Family {
  (size, home) = (@roll(1, most_people), @roll(0, 3))
  Family {
    people: List.filled_by(most_people, _ => Map.of_pairs([
      ("people", 100 * size),
      ("home", home),
      ("shares_meals", @roll(0, 1)),
      ("relation", @roll(0, 2)),
      ("age", 100 * @roll(0, 3)),
      ("wages", 100 * @pick([0, 0, 0, 1, 2, 4])),
      ("pension", 100 * @pick([0, 0, 1, 2])),
    ])),
  }
}

// A true answer that isn't exact, with the facts that it leaves possible.
fn Dice.blur(edit self, family: Family, topic: Topic) -> (Value, List<Int>) {
  fact = family.fact(topic)
  if options_of(topic.question) is some(options) {
    other = (fact + @roll(1, options.size - 1)) % options.size
    if @one_in(2) {
      return (:one_of([options[fact], options[other]]), [fact, other])
    }

    return (:unknown, List.filled_by(options.size, at => at))
  }

  is_people = topic.question == people_question
  if not is_people and @one_in(4) {
    return (:unknown, List.filled_by(plenty + 1, at => 100 * at))
  }

  (least, most) = if is_people { (1, most_people) } else { (0, plenty) }
  low = @roll(max(fact / 100 - 2, least), min(fact / 100, most - 1))
  high = @roll(max(fact / 100, low + 1), min(fact / 100 + 2, most))
  range = Range { min: number(100 * low), max: number(100 * high) }
  (:number(range), List.filled_by(high - low + 1, at => 100 * (low + at)))
}

// Everyone who might live in the home has answers, as they do after a visitor corrects "4 people"
// to "2 to 4". `deciding` is the question that says which sources count, if it's to be such a
// total.
fn Dice.world(edit self, deciding: Id?) -> World {
  (way, questions) = if deciding is some(question) { @split_test(question) } else { @small_test() }
  family = @small_family()
  household = if @one_in(3) { rules.everyone } else { is_among("shares_meals", ["yes"]) }
  program = Program { ..needing([way]), household }

  var answers = exact_answers(family), gaps = List<Gap>(), families = 1
  for _ in 0..@roll(1, 7) {
    question = @pick(questions + [people_question, "shares_meals"])
    topic = answers.topic(question, @roll(1, min(family.size() + 1, most_people)))
    (value, facts) = @blur(family, topic)
    if gaps.any(gap => gap.topic == topic) or families * facts.size > most_families { continue }
    answers.given[topic] = Answer { value, is_final: value is :unknown or @one_in(8) }
    if value is :unknown and @one_in(2) { _ = answers.given.swap_remove(topic) }
    families *= facts.size
    gaps.push(Gap { topic, facts })
  }

  var statuses = List<Status>(), margins = List<Int>()
  for index in 0..families {
    possible = filled(family, gaps, index)
    statuses.push(possible.status(program))
    if way is :total(total) {
      members = possible.members(household)
      margins.push(limit_for(total, members.size) - possible.sum(total, members))
    }
  }

  World { program, answers, gaps, statuses, margins }
}

fn stride(gaps: [Gap], at: Int) -> Int {
  if at == 0 { 1 } else { stride(gaps, at - 1) * gaps[at - 1].facts.size }
}

// Which of its facts a gap has, in the family with this index.
fn digit(gaps: [Gap], at: Int, index: Int) -> Int { index / stride(gaps, at) % gaps[at].facts.size }

fn filled(take family: Family, gaps: [Gap], index: Int) -> Family {
  for at, Gap { topic, facts } in gaps { family.set(topic, facts[digit(gaps, at, index)]) }
  family
}

// Whether two families that differ only in this gap have different results.
fn World.changes<T: Equal>(self, results: [T], at: Int) -> Bool {
  any index, found in results {
    digit(@gaps, at, index) > 0 and found != results[index - stride(@gaps, at)]
  }
}

fn World.tips(self, at: Int) -> Bool { @changes(@statuses, at) }

fn World.is_known(self, topic: Topic) -> Bool {
  100 * (topic.person else 1) <= @answers.range(Topic { question: people_question }).min.units
}

// Whether this is an amount whose range the visitor could be asked to narrow.
fn World.is_rough_amount(self, topic: Topic) -> Bool {
  topic.question is "wages" | "pension"
    and @is_known(topic)
    and @answers.given.get(topic) is some(Answer { is_final: false, .. })
}

// Whether some exact figures for the rough amounts leave only one result.
fn World.figures_could_decide(self) -> Bool {
  var results = Map<List<Int>, Set<Bool>>()
  for index, status in @statuses {
    figures = List.filled_by(@gaps.size, at => {
      if @is_rough_amount(@gaps[at].topic) { digit(@gaps, at, index) } else { 0 }
    })

    results.get_or_insert(figures, Set()).add(status is :likely)
  }

  results.any((_, found) => found.size == 1)
}

fn in_worlds(seed: u64, look: fn(World)) {
  var dice = Dice(seed)
  for _ in 0..10 {
    look(dice.world(none))
    look(dice.world(dice.pick<Id>(["age", "relation"])))
    look(dice.world(dice.pick<Id>(["home", "home", people_question])))
  }
}

test "a program is undecided just when the families that fit the answers differ" (seed: u64) {
  in_worlds(seed, world => {
    first = world.statuses[0]
    expected = if world.statuses.all(status => status == first) { first } else { :undecided }
    expect world.program.status(world.answers) == expected
  })
}

test "a question that could tip the result is in doubt, and an exact answer isn't" (seed: u64) {
  in_worlds(seed, world => {
    in_doubt = doubts.of_program(world.program, world.answers)
    expect in_doubt.all(
      topic => world.is_known(topic) and world.gaps.any(gap => gap.topic == topic)
    )
    for at, Gap { topic, .. } in world.gaps {
      if world.is_known(topic) and not world.is_rough_amount(topic) and world.tips(at) {
        expect in_doubt.has(topic)
      }
    }
  })
}

test "an amount is narrowed just when it can tip a total that exact figures could decide" (
  seed: u64,
) {
  in_worlds(seed, world => {
    in_doubt = doubts.of_program(world.program, world.answers)
    for at, Gap { topic, .. } in world.gaps {
      if world.is_rough_amount(topic) {
        expect in_doubt.has(topic) == (world.tips(at) and world.figures_could_decide())
      }
    }
  })
}

// If it isn't known whose money counts, a total may skip some of the amounts between its least and
// its most. The service takes them all as possible (README.md), so there the number of people need
// only move the total or its limit. If a source reads it, it's in doubt as any open check's answer
// is.
test "the number of people is in doubt only if it can tip the result" (seed: u64) {
  in_worlds(seed, world => {
    if world.program.reads(people_question) { return }
    in_doubt = doubts.of_program(world.program, world.answers)
    may_skip = world.gaps.any(gap => gap.topic.question is "age" | "relation" | "shares_meals")
    for at, Gap { topic, .. } in world.gaps {
      if topic.question == people_question and in_doubt.has(topic) {
        expect world.tips(at) or (may_skip and world.changes(world.margins, at))
      }
    }
  })
}
