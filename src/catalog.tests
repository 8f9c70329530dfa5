import ./dice { Dice }
import ./families { family_questions }
import ./households { MemberCount }
import ./samples { at_least, food_aid, needing }

// Earlier versions saved a check and a count that every home meets, which `check_program` refuses.
fn with_old_flaw(program: Program) -> Program {
  flawed = needing([:applicant(at_least("people", 1)), :members(MemberCount {})])
  Program { ..program, conditions: flawed.conditions + program.conditions }
}

// A program that's drawn may have that flaw too, and it has nothing to do with its questions.
fn with_limited_counts(take program: Program) -> Program {
  for edit condition in program.conditions {
    for edit way in condition.any_of {
      if edit way is :members(count) { count.max = min(count.max, 29) }
    }
  }

  program
}

// Whether this program lets a question change, so that the center has these ones.
fn allows_change(program: Program, id: Str, after: Map<Text, Question>) -> Bool {
  check_dependents(id, after, Map.of_pairs([("aid", program)])) catch refusal {
    expect refusal.status == 409
    return false
  }

  true
}

test "an old flaw in a program doesn't stop an unused question from being deleted" {
  expect allows_change(with_old_flaw(food_aid()), "height", family_questions)
}

test "a change to a question is refused just when it's what would break a program" (seed: u64) {
  var dice = Dice(seed), after = copy family_questions
  program = dice.program()
  id = dice.pick(family_questions.keys().filter(key => key != people_question))
  if dice.one_in(3) { _ = after.swap_remove(id) } else { after[id] = dice.pick(after.values()) }

  var still_fits = true
  validation.check_program(with_limited_counts(program), after) catch _ { still_fits = false }
  expect allows_change(program, id, after) == still_fits
  expect allows_change(with_old_flaw(program), id, after) == still_fits
}
