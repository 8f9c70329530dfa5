// Whole interviews of random families about random programs, against a plain model that knows
// everything about the family and calls none of the code that it checks.
import random
import ./answers { Answers, Hundredths, Number, Range, Topic }
import ./households { MemberCount }
import ./interviewer
import ./programs { Condition, Program, Status, Test }
import ./replies { Reply }
import ./rules { Rule }
import ./samples { at_least, at_most, is_among, said, sample_questions }
import ./totals { Source, Total }

// Each person's exact answers, with 1 for yes.
type Family = List<Map<Text, Int>>

fn meets(rule: Rule, person: Map<Text, Int>) -> Bool {
  match rule {
    :number(check) => check.min.units <= 100 * person[check.question] <= check.max.units
    :choice(check) => check.one_of.has(if person[check.question] == 1 { "yes" } else { "no" })
    :all_of(parts) => parts.all(part => meets(part, person))
    :any_of(parts) => parts.any(part => meets(part, person))
    :none_of(parts) => not parts.any(part => meets(part, person))
  }
}

fn passes(way: Test, members: Family) -> Bool {
  match way {
    :applicant(rule) => meets(rule, members[0])
    :members(count) => count.min <= members.count(person => meets(count.who, person)) <= count.max
    :total(total) => {
      var limit = 0, sum = 0
      for at, person in members {
        limit = total.at_most.get(at)?.units else (limit + total.each_extra.units)
        for source in total.of {
          cents = 100 * person[source.question] * source.times - source.disregard.units
          if cents > 0 and meets(source.who, person) { sum += cents * source.percent }
        }
      }

      sum <= 100 * limit
    }
  }
}

fn true_status(program: Program, family: Family) -> Status {
  members = [family[0]] + family[1..].filter(person => meets(program.household, person))
  qualifies = program.conditions.all(condition => condition.any_of.any(way => passes(way, members)))
  if qualifies { :likely } else { :ruled_out }
}

fn number(whole: Int) -> Number { Hundredths.units(100 * whole) }

// The numbers are small, so that they often land on a limit.
type Dice { rng: random.Rng }

fn Dice.roll(edit self, low: Int, high: Int) -> Int { low + @rng.below(high - low + 1) }

fn Dice.family(edit self) -> Family {
  (people, resident) = (@roll(1, 4), @roll(0, 1))
  List.filled_by(people, _ => Map.of_pairs([
    ("people", people),
    ("resident", resident),
    ("shares_meals", @roll(0, 1)),
    ("age", @roll(0, 6)),
    ("wages", @roll(0, 6)),
    ("pension", @roll(0, 3)),
  ]))
}

fn Dice.rule(edit self, depth: Int) -> Rule {
  match @roll(0, if depth == 0 { 4 } else { 7 }) {
    0 => at_least("age", number(@roll(1, 5)))
    1 => at_most("age", number(@roll(1, 5)))
    2 => at_most("wages", number(@roll(0, 5)))
    3 => is_among("shares_meals", ["yes"])
    4 => is_among("resident", ["no"])
    5 => :all_of([@rule(depth - 1), @rule(depth - 1)])
    6 => :any_of([@rule(depth - 1), @rule(depth - 1)])
    else => :none_of([@rule(depth - 1), @rule(depth - 1)])
  }
}

fn Dice.who(edit self) -> Rule {
  if @roll(0, 1) == 0 { :all_of([]) } else { @rule(1) }
}

fn Dice.source(edit self) -> Source {
  Source {
    question: if @roll(0, 1) == 0 { "wages" } else { "pension" },
    who: @who(),
    times: @roll(1, 2),
    disregard: number(@roll(0, 2)),
    percent: 50 * @roll(1, 2),
  }
}

fn Dice.way(edit self) -> Test {
  match @roll(0, 3) {
    0 => :applicant(@rule(2))
    1 => :members(MemberCount { who: @who(), min: @roll(0, 2), max: @roll(2, 4) })
    else => :total(Total {
      of: List.filled_by(@roll(1, 2), _ => @source()),
      at_most: List.filled_by(@roll(1, 2), _ => number(@roll(0, 8))),
      each_extra: number(@roll(0, 2)),
    })
  }
}

fn Dice.program(edit self) -> Program {
  conditions = List.filled_by(@roll(1, 2), _ => {
    Condition { text: "Needed", any_of: List.filled_by(@roll(1, 2), _ => @way()) }
  })

  Program { name: "Aid", household: @who(), conditions }
}

// Replies truthfully, and roughly at first. A vague visitor sometimes can't say, or can't say more.
fn Dice.reply(edit self, family: Family, topic: Topic, is_repeat: Bool, is_vague: Bool) -> Reply {
  fact = family[(topic.person else 1) - 1][topic.question]
  if is_vague and @roll(0, 3) == 0 {
    return if is_repeat { :cant_narrow } else { :dont_know }
  }

  if topic.question is "resident" | "shares_meals" {
    return if fact == 1 { :yes } else { :no }
  }

  if is_repeat { return :exactly(number(fact)) }
  :range(Range { min: number(max(fact - @roll(0, 2), 0)), max: number(fact + @roll(0, 2)) })
}

test "no verdict is ever wrong, and a visitor who can answer gets one for every program" (
  seed: u64,
  is_vague: Bool,
) {
  var dice = Dice { rng: random.new(seed) }, answers = said([]), asked = Map<Topic, Int>()
  (family, programs) = (dice.family(), List.filled_by(3, _ => dice.program()))

  while interviewer.choose(programs, answers) is some(choice) {
    topic = choice.topic
    expect not choice.programs.is_empty()
    expect choice.programs.all(at => programs[at].status(answers) is :undecided)

    earlier = answers.given.get(topic)
    asked.increment(topic)
    expect asked[topic] <= 2
    if earlier is some(answer) {
      expect answer.value is :number(range) and range.min < range.max
    }

    kind = sample_questions().get(topic.question)?.kind else :whole_number
    reply = dice.reply(family, topic, earlier is not none, is_vague)
    answers.given[topic] = reply.to_answer(kind, earlier)
    for program in programs {
      status = program.status(answers)
      expect status is :undecided or status == true_status(program, family)
    }
  }

  expect is_vague
    or programs.all(program => program.status(answers) == true_status(program, family))
}
