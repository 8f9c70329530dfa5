// Chooses what to ask next.
import ./answers { Answers, Topic }
import ./doubts
import ./programs { Program }
import ./relevance { Twins, can_be_asked, moves }

// `programs` has the positions of those that the topic bears on. A joined prompt lists its
// `people`, and its topic has no person.
pub data Choice { topic: Topic, people: List<Int>? = none, programs: List<Int> }

// Returns none when there's nothing left that the visitor could usefully say.
pub fn choose(programs: [Program], answers: Answers) -> Choice? {
  // Nobody is asked something for nothing, or again after saying that they don't know.
  claim if result is some(choice) {
    not answers.is_final(choice.topic) and any program in programs {
      program.status(answers) is :undecided and bears_on(choice.topic, program, answers)
    }
  }

  // No other question bears on more programs, and the interview goes on while any bears on one.
  claim every other: Topic {
    most = if result is some(choice) { reach(choice.topic, programs, answers) } else { 0 }
    answers.is_final(other) or reach(other, programs, answers) <= most
  }

  // The programs that are named with the question are just those that it bears on.
  claim if result is some(choice) {
    every at: Int {
      choice.programs.has(at)
        == (0 <= at < programs.size and bears_on(choice.topic, programs[at], answers))
    }
  }

  // These two don't rely on what `doubts` finds. What's asked is something that an undecided
  // program reads, and needs to know better.
  claim if result is some(choice) {
    any program in programs {
      program.status(answers) is :undecided and any condition in program.conditions {
        any way in condition.any_of { moves(way, program.household, answers, choice.topic) }
      }
    }
  }

  // And the interview isn't over while a new question could change a result.
  claim every twins: Twins {
    is_new = not answers.given.has(twins.topic) and can_be_asked(answers, twins.topic)
    if result is none and is_new and twins.fit(answers) {
      every program in programs { program.admits(twins.one) == program.admits(twins.other) }
    }
  }

  bearing = by_topic(programs, answers)
  best = try bearing.keys()
    .filter(topic => not answers.is_final(topic))
    .min_by(topic => rank(topic, bearing[topic], answers))
  Choice { topic: best, programs: bearing[best] }
}

// The lowest is asked. In a tie, a new question goes first, since its answer may make precision
// unnecessary.
fn rank(topic: Topic, programs: [Int], answers: Answers) -> (Int, Bool) {
  (-programs.size, answers.given.has(topic))
}

// How a topic is asked when prompts are joined: by itself, or with the rest of its question.
type Ask = alone(Topic) | joined(Text)

fn Ask.of(topic: Topic, answers: Answers) -> Ask {
  is_alone = topic.person is none or answers.given.has(topic)
  if is_alone { :alone(topic) } else { :joined(topic.question) }
}

// Like `choose`, but a question is asked once for all the people who haven't answered it.
pub fn choose_together(programs: [Program], answers: Answers) -> Choice? {
  bearing = by_topic(programs, answers)

  // Each group takes the place of its earliest part, which settles ties.
  groups = bearing.keys()
    .filter(topic => not answers.is_final(topic))
    .group_by(topic => Ask.of(topic, answers))
  choices = groups.map((ask, parts) => join(ask, parts, bearing))
  choices.min_by(choice => rank(choice.topic, choice.programs, answers))
}

fn join(ask: Ask, parts: [Topic], bearing: Map<Topic, List<Int>>) -> Choice {
  var reached = Set<Int>()
  for part in parts { reached.extend(bearing[part]) }

  programs = reached.keys().sorted()
  match ask {
    :alone(topic) => Choice { topic, programs }
    :joined(question) => Choice {
      topic: Topic { question },
      people: parts.filter_map(part => part.person).sorted(),
      programs,
    }
  }
}

// The positions of the programs that each topic bears on. This holds one program's doubts at a
// time, since all of a large catalog's would take about 100 MB.
fn by_topic(programs: [Program], answers: Answers) -> Map<Topic, List<Int>> {
  claim every topic: Topic {
    (result.get(topic)?.size else 0) == reach(topic, programs, answers)
  }

  claim every topic: Topic {
    result.has(topic) == any program in programs { bears_on(topic, program, answers) }
  }

  claim every topic, positions in result {
    every at: Int {
      positions.has(at) == (0 <= at < programs.size and bears_on(topic, programs[at], answers))
    }
  }

  // This lets `choose` rely on what `doubts` claims.
  claim every program in programs { doubts.of_program(program, answers) returns _ }

  var bearing = Map<Topic, List<Int>>()
  for done, program in programs {
    invariant every at in 0..done { doubts.of_program(programs[at], answers) returns _ }
    invariant every topic: Topic {
      (bearing.get(topic)?.size else 0) == reach(topic, programs[..done], answers)
    }

    invariant every topic: Topic {
      bearing.has(topic) == any at in 0..done { bears_on(topic, programs[at], answers) }
    }

    invariant every topic, positions in bearing {
      every at: Int {
        positions.has(at) == (0 <= at < done and bears_on(topic, programs[at], answers))
      }
    }

    add_program(edit bearing, done, Set.of(doubts.of_program(program, answers)))
  }

  bearing
}

fn add_program(edit bearing: Map<Topic, List<Int>>, at: Int, topics: Set<Topic>) {
  claim every topic: Topic {
    earlier = (old bearing).get(topic)
    bearing.get(topic) == if topics.has(topic) { some((earlier else []) + [at]) } else { earlier }
  }

  for topic in topics { bearing.get_or_insert(topic, []).push(at) }
}

spec fn bears_on(topic: Topic, program: Program, answers: Answers) -> Bool {
  doubts.of_program(program, answers).has(topic)
}

spec fn reach(topic: Topic, programs: [Program], answers: Answers) -> Int {
  programs.count(program => bears_on(topic, program, answers))
}
