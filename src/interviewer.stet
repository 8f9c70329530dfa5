// Chooses what to ask next.
part interviewer_proof

import ./answers { Answers, Topic }
import ./doubts
import ./programs { Program }
import ./relevance { Twins, can_be_asked, moves }

// `programs` has the positions of those that the topic bears on. A joined prompt lists its
// `people`, and its topic has no person.
pub data Choice { topic: Topic, people: List<Int>? = none, programs: List<Int> }

// Returns none when there's nothing left that the visitor could usefully say.
pub fn choose(programs: [Program], answers: Answers) -> Choice? {
  // Nobody is asked something for nothing, or again after saying that they don't know.
  claim if result is some(choice) {
    not answers.is_final(choice.topic) and any program in programs {
      program.status(answers) is :undecided and bears_on(choice.topic, program, answers)
    }
  }

  // No other question bears on more programs, and the interview goes on while any bears on one.
  claim every other: Topic {
    most = if result is some(choice) { reach(choice.topic, programs, answers) } else { 0 }
    answers.is_final(other) or reach(other, programs, answers) <= most
  }

  // The programs that are named with the question are just those that it bears on.
  claim if result is some(choice) {
    every at: Int {
      choice.programs.has(at)
        == (0 <= at < programs.size and bears_on(choice.topic, programs[at], answers))
    }
  }

  // These two don't rely on what `doubts` finds. What's asked is something that an undecided
  // program reads, and needs to know better.
  claim if result is some(choice) {
    any program in programs {
      program.status(answers) is :undecided and any condition in program.conditions {
        any way in condition.any_of { moves(way, program.household, answers, choice.topic) }
      }
    }
  }

  // And the interview isn't over while a new question could change a result.
  claim every twins: Twins {
    is_new = not answers.given.has(twins.topic) and can_be_asked(answers, twins.topic)
    if result is none and is_new and twins.fit(answers) {
      every program in programs { program.admits(twins.one) == program.admits(twins.other) }
    }
  }

  bearing = programs_by_topic(programs, answers)
  best = try bearing.keys()
    .filter(topic => not answers.is_final(topic))
    .min_by(topic => rank(topic, bearing[topic], answers))
  Choice { topic: best, programs: bearing[best] }
}

// The lowest is asked. In a tie, a new question goes first, since its answer may make precision
// unnecessary.
fn rank(topic: Topic, programs: [Int], answers: Answers) -> (Int, Bool) {
  (-programs.size, answers.given.has(topic))
}

// How a topic is asked when prompts are joined: by itself, or with the rest of its question.
type Ask = alone(Topic) | joined(Text)

fn Ask.of(topic: Topic, answers: Answers) -> Ask {
  is_alone = topic.person is none or answers.given.has(topic)
  if is_alone { :alone(topic) } else { :joined(topic.question) }
}

// Like `choose`, but a question is asked once for all the people who haven't answered it.
pub fn choose_together(programs: [Program], answers: Answers) -> Choice? {
  // It's the whole prompt for something that's worth asking.
  claim if result is some(choice) {
    any topic: Topic {
      is_wanted(topic, programs, answers) and choice.is_prompt_for(topic, programs, answers)
    }
  }

  // No other prompt bears on more programs, and the interview goes on while any bears on one.
  claim every other: Topic {
    if is_wanted(other, programs, answers) {
      result is some(choice) and joined_reach(other, programs, answers) <= choice.programs.size
    }
  }

  claim if choose(programs, answers) returns single { (result is none) == (single is none) }

  // Everyone in a prompt is asked something that an undecided program needs to know better.
  claim every topic: Topic {
    if result is some(choice) and choice.asks(topic) {
      not answers.is_final(topic) and can_be_asked(answers, topic) and any program in programs {
        program.status(answers) is :undecided and any condition in program.conditions {
          any way in condition.any_of { moves(way, program.household, answers, topic) }
        }
      }
    }
  }

  choices = joined_prompts(programs, answers)
  choices.min_by(choice => rank(choice.topic, choice.programs, answers))
}

// Each takes the place of its earliest part, which settles ties.
fn joined_prompts(programs: [Program], answers: Answers) -> List<Choice> {
  claim every choice in result {
    any topic: Topic {
      is_wanted(topic, programs, answers) and choice.is_prompt_for(topic, programs, answers)
    }
  }

  claim every topic: Topic {
    if is_wanted(topic, programs, answers) {
      any choice in result { choice.is_prompt_for(topic, programs, answers) }
    }
  }

  claim every program in programs { doubts.of_program(program, answers) returns _ }

  bearing = programs_by_topic(programs, answers)
  groups = group(bearing, answers)

  var choices = List<Choice>()
  for ask, parts in groups {
    invariant every choice in choices {
      any topic: Topic {
        is_wanted(topic, programs, answers) and choice.is_prompt_for(topic, programs, answers)
      }
    }

    invariant every topic: Topic {
      if is_wanted(topic, programs, answers) and not _rest.has(Ask.of(topic, answers)) {
        any choice in choices { choice.is_prompt_for(topic, programs, answers) }
      }
    }

    choice = join(ask, parts, bearing)
    prove every topic in parts { choice.is_prompt_for(topic, programs, answers) } by {
      prove every other: Topic {
        parts.has(other)
          == (goes_with(other, topic, answers) and is_wanted(other, programs, answers))
      }

      prove names_programs(choice.programs, topic, programs, answers)
      named_programs_count(choice.programs, topic, programs, answers)
    }

    prove is_wanted(parts[0], programs, answers)
    choices.push(choice)
  }

  choices
}

fn group(bearing: Map<Topic, List<Int>>, answers: Answers) -> Map<Ask, List<Topic>> {
  claim every topic, _ in bearing {
    answers.is_final(topic) or result.has(Ask.of(topic, answers))
  }

  claim every ask, parts in result {
    parts.size > 0 and every topic: Topic {
      parts.has(topic)
        == (bearing.has(topic) and not answers.is_final(topic) and Ask.of(topic, answers) == ask)
    }
  }

  bearing.keys()
    .filter(topic => not answers.is_final(topic))
    .group_by(topic => Ask.of(topic, answers))
}

fn join(ask: Ask, parts: [Topic], bearing: Map<Topic, List<Int>>) -> Choice {
  proved require parts.size > 0 and every part in parts { bearing.has(part) and ask.covers(part) }
  claim every topic: Topic { result.asks(topic) == parts.has(topic) }
  claim every at: Int {
    result.programs.has(at) == any part in parts { bearing[part].has(at) }
  }

  claim every at in 1..result.programs.size { result.programs[at - 1] < result.programs[at] }

  var reached = Set<Int>()
  for done, part in parts {
    invariant every at: Int {
      reached.has(at) == any earlier in 0..done { bearing[parts[earlier]].has(at) }
    }

    reached.extend(bearing[part])
  }

  programs = reached.keys().sorted()
  match ask {
    :alone(topic) => Choice { topic, programs }
    :joined(question) => Choice {
      topic: Topic { question },
      people: parts.filter_map(part => part.person).sorted(),
      programs,
    }
  }
}

// The positions of the programs that each topic bears on. This holds one program's doubts at a
// time, since all of a large catalog's would take about 100 MB.
fn programs_by_topic(programs: [Program], answers: Answers) -> Map<Topic, List<Int>> {
  claim every topic: Topic {
    (result.get(topic)?.size else 0) == reach(topic, programs, answers)
  }

  claim every topic: Topic {
    result.has(topic) == any program in programs { bears_on(topic, program, answers) }
  }

  claim every topic, positions in result {
    every at: Int {
      positions.has(at) == (0 <= at < programs.size and bears_on(topic, programs[at], answers))
    }
  }

  // This lets `choose` rely on what `doubts` claims.
  claim every program in programs { doubts.of_program(program, answers) returns _ }

  var bearing = Map<Topic, List<Int>>()
  for done, program in programs {
    invariant every at in 0..done { doubts.of_program(programs[at], answers) returns _ }
    invariant every topic: Topic {
      (bearing.get(topic)?.size else 0) == reach(topic, programs[..done], answers)
    }

    invariant every topic: Topic {
      bearing.has(topic) == any at in 0..done { bears_on(topic, programs[at], answers) }
    }

    invariant every topic, positions in bearing {
      every at: Int {
        positions.has(at) == (0 <= at < done and bears_on(topic, programs[at], answers))
      }
    }

    add_program(edit bearing, done, Set.of(doubts.of_program(program, answers)))
  }

  bearing
}

fn add_program(edit bearing: Map<Topic, List<Int>>, at: Int, topics: Set<Topic>) {
  claim every topic: Topic {
    earlier = (old bearing).get(topic)
    bearing.get(topic) == if topics.has(topic) { some((earlier else []) + [at]) } else { earlier }
  }

  for topic in topics { bearing.get_or_insert(topic, []).push(at) }
}

spec fn bears_on(topic: Topic, program: Program, answers: Answers) -> Bool {
  doubts.of_program(program, answers).has(topic)
}

spec fn reach(topic: Topic, programs: [Program], answers: Answers) -> Int {
  programs.count(program => bears_on(topic, program, answers))
}
