// Chooses what to ask next.
import ./answers { Answers, Topic }
import ./doubts
import ./programs { Program }
import ./relevance { Twins, can_be_asked, moves }

// `programs` has the positions of those that the topic bears on.
pub data Choice { topic: Topic, programs: List<Int> }

// Returns none when there's nothing left that the visitor could usefully say.
pub fn choose(programs: [Program], answers: Answers) -> Choice? {
  // Nobody is asked something for nothing, or again after saying that they don't know.
  claim if result is some(choice) {
    not answers.is_final(choice.topic) and any program in programs {
      program.status(answers) is :undecided and bears_on(choice.topic, program, answers)
    }
  }

  // No other question bears on more programs, and the interview goes on while any bears on one.
  claim every other: Topic {
    most = if result is some(choice) { reach(choice.topic, programs, answers) } else { 0 }
    answers.is_final(other) or reach(other, programs, answers) <= most
  }

  // The programs that are named with the question are just those that it bears on.
  claim if result is some(choice) {
    every at: Int {
      choice.programs.has(at)
        == (0 <= at < programs.size and bears_on(choice.topic, programs[at], answers))
    }
  }

  // These two don't rely on what `doubts` finds. What's asked is something that an undecided
  // program reads, and needs to know better.
  claim if result is some(choice) {
    any program in programs {
      program.status(answers) is :undecided and any condition in program.conditions {
        any way in condition.any_of { moves(way, program.household, answers, choice.topic) }
      }
    }
  }

  // And the interview isn't over while a new question could change a result.
  claim every twins: Twins {
    is_new = not answers.given.has(twins.topic) and can_be_asked(answers, twins.topic)
    if result is none and is_new and twins.fit(answers) {
      every program in programs { program.admits(twins.one) == program.admits(twins.other) }
    }
  }

  open = programs.map(program => Set.of(doubts.of_program(program, answers)))

  prove every topic: Topic { tally(topic, open) == reach(topic, programs, answers) }
  best = try most_common(open, answers)

  var positions = List<Int>()
  for at, topics in open {
    invariant every earlier: Int {
      positions.has(earlier) == (0 <= earlier < at and open[earlier].has(best))
    }

    if topics.has(best) { positions.push(at) }
  }

  Choice { topic: best, programs: positions }
}

fn most_common(open: [Set<Topic>], answers: Answers) -> Topic? {
  claim if result is some(best) {
    not answers.is_final(best) and any topics in open { topics.has(best) }
  }

  claim every other: Topic {
    answers.is_final(other)
      or tally(other, open) <= if result is some(best) { tally(best, open) } else { 0 }
  }

  var candidates = Set<Topic>()
  for done, topics in open {
    invariant every topic: Topic {
      candidates.has(topic) == any at in 0..done { open[at].has(topic) }
    }

    candidates.add_all(topics)
  }

  // In a tie, a new question goes first, since its answer may make precision unnecessary.
  candidates.keys()
    .filter(topic => not answers.is_final(topic))
    .min_by(topic => (-tally(topic, open), answers.given.has(topic)))
}

fn tally(topic: Topic, open: [Set<Topic>]) -> Int { open.count(topics => topics.has(topic)) }

spec fn bears_on(topic: Topic, program: Program, answers: Answers) -> Bool {
  doubts.of_program(program, answers).has(topic)
}

spec fn reach(topic: Topic, programs: [Program], answers: Answers) -> Int {
  programs.count(program => bears_on(topic, program, answers))
}
