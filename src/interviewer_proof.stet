// The terms of the claims about joined prompts, and a lemma that their proof needs.
part of interviewer

spec fn is_wanted(topic: Topic, programs: [Program], answers: Answers) -> Bool {
  not answers.is_final(topic) and any program in programs { bears_on(topic, program, answers) }
}

// Whether they're the same, or are one question about two people who haven't answered it.
spec fn goes_with(one: Topic, other: Topic, answers: Answers) -> Bool {
  one == other
    or (one.question == other.question
      and (one.person is not none and not answers.given.has(one))
      and (other.person is not none and not answers.given.has(other)))
}

// Whether this topic bears on the program, or any that goes with it does.
spec fn jointly_bears_on(topic: Topic, program: Program, answers: Answers) -> Bool {
  any other: Topic {
    goes_with(other, topic, answers) and bears_on(other, program, answers)
  }
}

spec fn joined_reach(topic: Topic, programs: [Program], answers: Answers) -> Int {
  programs.count(program => jointly_bears_on(topic, program, answers))
}

spec fn names_programs(named: [Int], topic: Topic, programs: [Program], answers: Answers) -> Bool {
  every at: Int {
    named.has(at) == (0 <= at < programs.size and jointly_bears_on(topic, programs[at], answers))
  }
}

spec fn Choice.asks(self, topic: Topic) -> Bool {
  people = @people else return topic == @topic
  topic.question == @topic.question and topic.person is some(person) and people.has(person)
}

// Whether it asks all that goes with this topic and is worth asking, and nothing else, and names
// each program that any of that bears on, once.
spec fn Choice.is_prompt_for(self, topic: Topic, programs: [Program], answers: Answers) -> Bool {
  names_programs(@programs, topic, programs, answers)
    and @programs.size == joined_reach(topic, programs, answers)
    and every other: Topic {
      @asks(other) == (goes_with(other, topic, answers) and is_wanted(other, programs, answers))
    }
}

spec fn Ask.covers(self, topic: Topic) -> Bool {
  match self {
    :alone(only) => topic == only
    :joined(question) => topic.question == question and topic.person is not none
  }
}

proof fn named_programs_count(named: [Int], topic: Topic, programs: [Program], answers: Answers) {
  require names_programs(named, topic, programs, answers)
  require every at in 1..named.size { named[at - 1] < named[at] }
  claim named.size == joined_reach(topic, programs, answers)
  decreases programs.size

  if programs.size == 0 { return }

  last = programs.size - 1
  rest = if named.has(last) { named[..named.size - 1] } else { named }

  // Each position is some program's, and they rise, so only the last can be the last program's.
  prove every at in 0..named.size { named.has(named[at]) }

  // So the rest name the programs before it.
  prove every at: Int { rest.has(at) == (named.has(at) and at != last) }
  named_programs_count(rest, topic, programs[..last], answers)
}
