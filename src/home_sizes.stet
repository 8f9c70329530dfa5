// The number of people in the home: what a visitor may say about it, and what that means. It's an
// answer like any other, so even whether there is a third person may be open.
import ./answers { Answers, Range, Value, applicant }
import ./questions { Question }
import ./replies { Ends, Reply }
import ./verdicts { Verdict }

pub const max_people = 30
pub const every_home = Range { min: 1, max: max_people }

pub const people_question = "people"

pub const built_in_people = Question {
  text: "How many people live in your home, including you?",
  about: :household,
  kind: :whole_number,
}

// Returns what to save for a reply about the number of people, or none if it has to be refused.
// `said` is what the same reply would leave for any other whole number.
pub fn to_save(reply: Reply, said: Value) -> Value? {
  :number(range) = said else return said

  // Not knowing is never refused, and leaves an earlier range just as it is.
  if reply is :dont_know { return said }

  // Only an upper end that the reply itself gives is held to the limit. One that it keeps may have
  // been saved by an earlier version, which took any.
  gives_a_most = reply is :range(Ends { max: some(_), .. }) and not range.is_open_ended()
  if gives_a_most and range.max > max_people { return none }
  if range.max < 1 or range.min > max_people { return none }

  // So that "at most 2" is shown as 1 to 2, which is how it's judged.
  :number(Range { min: max(range.min, 1), max: range.max })
}

// The numbers of people that a saved answer leaves possible. An upper end past the limit, or none,
// means up to the limit.
pub fn possible(said: Value) -> Range {
  :number(range) = said else return every_home
  Range { min: min(max(range.min, 1), max_people), max: min(max(range.max, 1), max_people) }
}

// What a rule's check on the number of people is judged by. Until a number is given, this isn't
// held to the limit, since only answers may rule a program out, even one that needs 31 people.
pub fn for_checks(said: Value) -> Range {
  if said is :number(_) { possible(said) } else { Range { min: 1 } }
}

// The first `fewest` people surely live in the home, and nobody after the first `most` does.
pub data HomeSize { fewest: Int, most: Int } where 1 <= fewest <= most <= max_people

pub fn HomeSize.of(said: Value) -> HomeSize {
  people = possible(said)
  HomeSize { fewest: people.min.units / 100, most: people.max.units / 100 }
}

pub fn HomeSize.among(answers: Answers) -> HomeSize {
  HomeSize.of(answers.value(answers.topic(people_question, applicant)))
}

// Whether the home has at least this many people.
pub fn presence(answers: Answers, person: Int) -> Verdict {
  if person == applicant { return :yes }
  home = HomeSize.among(answers)
  Verdict.of(person <= home.fewest, person <= home.most)
}
