// A plain model that knows everything about a family, and calls none of the code that it checks.
import ./answers { Answers, Hundredths, Number, Topic }
import ./programs { Program, Status, Test }
import ./questions { Options, Question }
import ./rules { Rule }
import ./samples { sample_questions }
import ./totals { Source, Total }

// Each person's exact answers, including those about the whole household. A number is in
// hundredths, and an option is given by its position.
pub type Facts = Map<Text, Int>

// `people` may go on past those who live in the home, with those who might have.
pub data Family { people: List<Facts> }

const homes: Options = ["rent", "own", "lodge", "none"]
const relations: Options = ["partner", "child", "other"]

fn make_questions() -> Map<Text, Question> {
  var all = sample_questions()
  all["people"] = Question { text: "How many?", about: :household, kind: :whole_number }
  all["home"] = Question { text: "What kind of home?", about: :household, kind: :choice(homes) }
  all["relation"] = Question { text: "Who are they?", about: :person, kind: :choice(relations) }
  all
}

pub const family_questions: Map<Text, Question> = make_questions()

pub fn nothing_said() -> Answers {
  personal = family_questions.keys().filter(id => family_questions[id].about is :person)
  kinds = Map.of(family_questions.keys(), id => (id, family_questions[id].kind))
  Answers { personal: Set.of(personal), kinds }
}

// Returns none if the answer is a number.
pub fn options_of(question: Str) -> Options? { family_questions[question].kind.options() }

pub fn number(hundredths: Int) -> Number { Hundredths.units(hundredths) }

// How a reason should word these two ends. No figure that's drawn is large, unless it comes from an
// answer with no upper end.
pub fn in_words(from: Int, to: Int, per_unit: F64 = 100) -> Text {
  (low, high) = (F64(from) / per_unit, F64(to) / per_unit)
  if high > 1e7 { "at least {low}" } else if low == high { "{low}" } else { "{low} to {high}" }
}

pub fn Family.fact(self, topic: Topic) -> Int { @people[(topic.person else 1) - 1][topic.question] }

pub fn Family.set(edit self, topic: Topic, fact: Int) {
  for at in 0..@people.size {
    if topic.person is none or topic.person == at + 1 { @people[at][topic.question] = fact }
  }
}

pub fn Family.size(self) -> Int { @people[0]["people"] / 100 }

pub fn checks_in(rule: Rule) -> List<Rule> {
  match rule {
    :number(_) | :choice(_) => [rule]
    :all_of(parts) | :any_of(parts) | :none_of(parts) => parts.flat_map(checks_in)
  }
}

pub fn meets(rule: Rule, person: Facts) -> Bool {
  match rule {
    :number(check) => check.min.units <= person[check.question] <= check.max.units
    :choice(check) => {
      options = options_of(check.question) else panic("a choice has options")
      check.one_of.has(options[person[check.question]])
    }
    :all_of(parts) => parts.all(part => meets(part, person))
    :any_of(parts) => parts.any(part => meets(part, person))
    :none_of(parts) => not parts.any(part => meets(part, person))
  }
}

// The members' numbers, from 1.
pub fn Family.members(self, household: Rule) -> List<Int> {
  List
    .filled_by(@size(), at => at + 1)
    .filter(person => person == 1 or meets(household, @people[person - 1]))
}

// This and the limit are in hundredths of a cent.
pub fn Family.sum(self, total: Total, members: [Int]) -> Int {
  members.sum(person => total.of.sum(source => amount(source, @people[person - 1])))
}

fn amount(source: Source, person: Facts) -> Int {
  cents = person[source.question] * source.times - source.disregard.units
  if cents > 0 and meets(source.who, person) { cents * source.percent } else { 0 }
}

pub fn limit_for(total: Total, size: Int) -> Int {
  var cents = 0
  for at in 0..size {
    cents = total.at_most.get(at)?.units else (cents + total.each_extra.units)
  }

  100 * cents
}

pub fn Family.passes(self, way: Test, members: [Int]) -> Bool {
  match way {
    :applicant(rule) => meets(rule, @people[0])
    :members(count) =>
      count.min <= members.count(person => meets(count.who, @people[person - 1])) <= count.max
    :total(total) => @sum(total, members) <= limit_for(total, members.size)
  }
}

pub fn Family.status(self, program: Program) -> Status {
  members = @members(program.household)
  qualifies =
    program.conditions.all(condition => condition.any_of.any(way => @passes(way, members)))
  if qualifies { :likely } else { :ruled_out }
}

// Such a program is refused, but earlier versions saved it.
pub fn has_unlimited_count(program: Program) -> Bool {
  ways = program.conditions.flat_map(condition => condition.any_of)
  ways.any(way => way is :members(count) and count.min == 0 and count.max == 30)
}
