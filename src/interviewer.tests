import tasks
import ./answers { Value }
import ./households { MemberCount }
import ./rules { Rule }
import ./samples { at_least, between, exactly, is_among, needing, option, said }
import ./totals { Source, Total }

fn next(entries: [(Str, Int, Value)]) -> Text {
  programs = [
    needing([:applicant(at_least("age", 18))]),
    needing([:applicant(is_among("resident", ["yes"])), :applicant(at_least("age", 60))]),
    needing([:applicant(at_least("age", 65))]),
  ]
  choice = choose(programs, said(entries)) else return "done"
  "{choice.topic.question} {choice.programs}"
}

test "the question that bears on the most undecided programs is asked" {
  expect next([]) == "age [0, 1, 2]"
  expect next([("age", 1, between(50, 70))]) == "age [1, 2]"
  expect next([("resident", 1, option("no"))]) == "age [0, 2]"
}

test "in a tie, a new question comes before narrowing" {
  expect next([("age", 1, between(60, 70))]) == "resident [1]"
  rough_first =
    needing([:applicant(at_least("age", 65)), :applicant(is_among("resident", ["yes"]))])
  expect choose([rough_first], said([("age", 1, between(60, 70))]))?.topic
    == Topic { question: "resident" }
}

test "what the visitor doesn't know isn't asked again" {
  expect next([("age", 1, :unknown)]) == "resident [1]"
  expect next([("age", 1, :unknown), ("resident", 1, option("yes"))]) == "done"
}

test "nothing is asked once every program is decided" {
  expect next([("age", 1, between(30, 50))]) == "done"
  expect choose([], said([])) is none
}

// Earlier versions saved both this program and this answer.
test "nobody is asked whether their home is empty" {
  any_home = needing([:applicant(at_least("people", 1))])
  expect choose([any_home], each(said([]), said([("people", 1, between(0, 2))]))) is none
}

fn joined(programs: [Program], entries: [(Str, Int, Value)]) -> Text {
  Choice { topic, people, programs: positions } =
    choose_together(programs, said(entries)) else return "done"
  whom = if people is some(all) { "{all}" } else { "{topic.person else 0}" }
  "{topic.question} for {whom} bears on {positions}"
}

fn has_member(who: Rule) -> Program { needing([:members(MemberCount { who, min: 1 })]) }

test "a joined prompt leaves out those who have answered, don't matter or may not live there" {
  senior = Program {
    ..has_member(at_least("age", 60)),
    household: is_among("shares_meals", ["yes"]),
  }

  entries: List<(Str, Int, Value)> = [
    ("people", 1, between(5, 7)),
    ("age", 2, :unknown),
    ("shares_meals", 3, option("no")),
    ("age", 4, between(50, 70)),
  ]
  expect joined([senior], entries) == "age for [1, 5] bears on [0]"
}

test "a joined prompt lists its people and programs in order, once each, however they were found" {
  children = Program {
    ..needing([:members(MemberCount { min: 2 })]),
    household: at_least("age", 5),
  }

  programs = [children, needing([:applicant(at_least("age", 65))]), children]
  expect joined(programs, [("people", 1, exactly(3))]) == "age for [1, 2, 3] bears on [0, 1, 2]"
}

test "in a tie, a joined prompt takes the place of its earliest part, which narrowing isn't" {
  programs = [
    needing([:applicant(at_least("age", 60))]),
    needing([:applicant(is_among("resident", ["yes"]))]),
    Program { ..needing([:members(MemberCount { min: 2 })]), household: at_least("age", 5) },
  ]
  expect joined(programs, [("people", 1, exactly(1))]) == "age for [1] bears on [0]"
  expect joined(programs, [("people", 1, exactly(2)), ("age", 1, between(50, 70))])
    == "resident for 0 bears on [1]"
}

test "narrowing stays apart from a joined prompt, and goes first only if it bears on more" {
  programs = [has_member(at_least("age", 60)), needing([:applicant(at_least("age", 65))])]
  entries: List<(Str, Int, Value)> = [("people", 1, exactly(3)), ("age", 1, between(50, 70))]
  expect joined(programs, entries) == "age for 1 bears on [0, 1]"
  expect joined(programs[..1], entries) == "age for [2, 3] bears on [0]"
}

// Anyone may start an interview, say that their home is full and ask for the next question.
fn choose_in_16_mb(program: Program, questions: [Text]) {
  answers = Answers { ..said([("people", 1, exactly(30))]), personal: Set.of(questions) }
  programs = List.filled(200, program)
  (single, together) = tasks.isolated(limits: tasks.Limits { memory: 16 << 20 }, () => {
    (choose(programs, answers), choose_together(programs, answers))
  })

  expect single?.programs.size == 200 and together?.programs.size == 200
}

test "a full home's next question takes little memory, though 200 programs count 50 incomes" {
  questions = List.filled_by(50, at => at.zero_pad(64))
  total = Total { of: questions.map(question => Source { question }), at_most: [1000] }
  choose_in_16_mb(needing([:total(total)]), questions)
}

test "choosing takes little memory, wherever the programs read their questions" {
  questions = List.filled_by(50, at => at.zero_pad(64))
  rule = Rule.any_of(questions.map(question => at_least(question, 1)))
  total = Total { of: [Source { question: questions[0], who: rule }], at_most: [1000] }
  program = each(
    needing([:applicant(rule)]),
    needing([:members(MemberCount { who: rule, min: 1 })]),
    needing([:total(total)]),
    Program { ..needing([:members(MemberCount { min: 2 })]), household: rule },
  )
  choose_in_16_mb(program, questions)
}
