// Rough answers that lie wholly on one side of every limit have to decide a program, with nothing
// more asked. These tests widen a family's exact answers for as long as that's so.
import ./answers { Answers, Range, Topic }
import ./dice { Dice, exact_answers, hear }
import ./families { Family, checks_in, limit_for, meets }
import ./home_sizes { people_question }
import ./interviewer
import ./programs { Program }
import ./replies { Reply }
import ./rules { Rule }
import ./totals { Total }

// The checks and the totals that a program has.
data Limits { checks: List<Rule>, totals: List<Total> = [] }

fn Limits.of(program: Program) -> Limits {
  var limits = Limits { checks: checks_in(program.household) }
  for way in program.conditions.flat_map(condition => condition.any_of) {
    match way {
      :applicant(rule) => limits.checks += checks_in(rule)
      :members(count) => limits.checks += checks_in(count.who)
      :total(total) => {
        limits.checks += total.of.flat_map(source => checks_in(source.who))
        limits.totals.push(total)
      }
    }
  }

  limits
}

// Whether every value that the reply allows passes and fails the same checks as the true one.
fn Limits.is_clear(self, family: Family, topic: Topic, reply: Reply) -> Bool {
  person = family.people[(topic.person else 1) - 1]
  @checks.all(rule => match (rule, reply) {
    (:number(check), :range(ends)) if check.question == topic.question => {
      range = Range { min: ends.min else 0, max: ends.max else Range {}.max }
      if meets(rule, person) {
        check.min <= range.min and range.max <= check.max
      } else {
        range.max < check.min or check.max < range.min
      }
    }
    (:choice(check), :one_of(options)) if check.question == topic.question =>
      options.all(option => check.one_of.has(option) == meets(rule, person))
    else => true
  })
}

// The family as it would be with the least, or with the most, of each amount that it gave.
fn at_one_end(take family: Family, answers: Answers, end: fn(Range) -> Int) -> Family {
  for at in 0..family.size() {
    for question in ["wages", "pension"] {
      family.people[at][question] = end(answers.range(answers.topic(question, at + 1)))
    }
  }

  family
}

fn Limits.totals_are_clear(self, family: Family, members: [Int], answers: Answers) -> Bool {
  poorest = at_one_end(family, answers, range => range.min.units)
  richest = at_one_end(family, answers, range => range.max.units)
  @totals.all(total => {
    limit = limit_for(total, members.size)
    richest.sum(total, members) <= limit or poorest.sum(total, members) > limit
  })
}

test "rough answers that straddle no limit decide a program, and nothing is asked" (seed: u64) {
  var dice = Dice(seed)
  (family, program) = (dice.family(), dice.program())
  var answers = exact_answers(family)
  (limits, members) = (Limits.of(program), family.members(program.household))

  // A rough number of people would bring in strangers, so it's left to small_worlds.tests.
  topics = answers.given.keys().filter(topic => topic.question != people_question)
  for _ in 0..40 {
    topic = dice.pick(topics)
    reply = dice.rough_reply(family, topic)
    if not limits.is_clear(family, topic, reply) { continue }

    var wider = copy answers
    hear(edit wider, topic, reply)
    if limits.totals_are_clear(family, members, wider) { answers = wider }
  }

  expect program.status(answers) == family.status(program)
  expect interviewer.choose([program], answers) is none
}
