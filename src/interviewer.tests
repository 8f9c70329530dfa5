import tasks
import ./answers { Value }
import ./households { MemberCount }
import ./rules { Rule }
import ./samples { at_least, between, exactly, is_among, needing, option, said }
import ./totals { Source, Total }

fn next(entries: [(Str, Int, Value)]) -> Text {
  programs = [
    needing([:applicant(at_least("age", 18))]),
    needing([:applicant(is_among("resident", ["yes"])), :applicant(at_least("age", 60))]),
    needing([:applicant(at_least("age", 65))]),
  ]
  choice = choose(programs, said(entries)) else return "done"
  "{choice.topic.question} {choice.programs}"
}

test "the question that bears on the most undecided programs is asked" {
  expect next([]) == "age [0, 1, 2]"
  expect next([("age", 1, between(50, 70))]) == "age [1, 2]"
  expect next([("resident", 1, option("no"))]) == "age [0, 2]"
}

test "in a tie, a new question comes before narrowing" {
  expect next([("age", 1, between(60, 70))]) == "resident [1]"
  rough_first =
    needing([:applicant(at_least("age", 65)), :applicant(is_among("resident", ["yes"]))])
  expect choose([rough_first], said([("age", 1, between(60, 70))]))?.topic
    == Topic { question: "resident" }
}

test "what the visitor doesn't know isn't asked again" {
  expect next([("age", 1, :unknown)]) == "resident [1]"
  expect next([("age", 1, :unknown), ("resident", 1, option("yes"))]) == "done"
}

test "nothing is asked once every program is decided" {
  expect next([("age", 1, between(30, 50))]) == "done"
  expect choose([], said([])) is none
}

// Earlier versions saved both this program and this answer.
test "nobody is asked whether their home is empty" {
  any_home = needing([:applicant(at_least("people", 1))])
  expect choose([any_home], each(said([]), said([("people", 1, between(0, 2))]))) is none
}

// Anyone may start an interview, say that their home is full and ask for the next question.
fn choose_in_16_mb(program: Program, questions: [Text]) {
  answers = Answers { ..said([("people", 1, exactly(30))]), personal: Set.of(questions) }
  programs = List.filled(200, program)
  choice =
    tasks.isolated(limits: tasks.Limits { memory: 16 << 20 }, () => choose(programs, answers))
  expect choice?.programs.size == 200
}

test "a full home's next question takes little memory, though 200 programs count 50 incomes" {
  questions = List.filled_by(50, at => at.zero_pad(64))
  total = Total { of: questions.map(question => Source { question }), at_most: [1000] }
  choose_in_16_mb(needing([:total(total)]), questions)
}

test "choosing takes little memory, wherever the programs read their questions" {
  questions = List.filled_by(50, at => at.zero_pad(64))
  rule = Rule.any_of(questions.map(question => at_least(question, 1)))
  total = Total { of: [Source { question: questions[0], who: rule }], at_most: [1000] }
  program = each(
    needing([:applicant(rule)]),
    needing([:members(MemberCount { who: rule, min: 1 })]),
    needing([:total(total)]),
    Program { ..needing([:members(MemberCount { min: 2 })]), household: rule },
  )
  choose_in_16_mb(program, questions)
}
