import json
import ./dice { Dice }
import ./families { family_questions }
import ./samples { between, exactly, food_aid, option, said }

test "a program is undecided until something is said" {
  expect food_aid().status(said([])) == :undecided
}

test "one condition that isn't met rules a program out" {
  expect food_aid().status(said([("resident", 1, option("no"))])) == :ruled_out
}

test "a failed test leaves a condition open while there's another way to meet it" {
  (age, status) = each(
    (between(20, 59), Status.ruled_out),
    (between(55, 65), Status.undecided),
    (between(60, 70), Status.likely),
  )
  answers = said([
    ("resident", 1, option("yes")),
    ("people", 1, exactly(1)),
    ("wages", 1, exactly(3000)),
    ("age", 1, age),
  ])
  expect food_aid().status(answers) == status
}

test "a program reads just the questions that it names, wherever it names them" (seed: u64) {
  var dice = Dice(seed)
  program = dice.program()
  for id, _ in family_questions {
    expect program.reads(id) == json.encode_deep(program).contains("\"question\":\"{id}\"")
  }
}
