// Catches the slips in a program that would give wrong verdicts or pointless questions.
import ./answers { Answers, Range }
import ./home_sizes { every_home, max_people, people_question }
import ./households { MemberCount }
import ./programs { Program, Test }
import ./questions { Id, Question }
import ./rules { ChoiceCheck, NumberCheck, Rule }
import ./totals { Source }

const max_parts = 200
const max_nesting = 8

pub type Flaw =
  | no_such_question(Id)
  | wrong_kind(Id)
  | no_such_option(Id)
  | not_whole(Id)
  | always_met(Id)
  | unlimited_count
  | not_personal_money(Id)
  | never_met
  | too_large

pub fn Flaw.message(self) -> LogLine {
  match self {
    :no_such_question(id) => "there is no question {id}"
    :wrong_kind(id) => "a rule doesn't fit the kind of question that {id} is"
    :no_such_option(id) => "a rule names an option that {id} doesn't have"
    :not_whole(id) => "the limits on {id} must be whole numbers"
    :always_met(id) => "a rule accepts every answer to {id}"
    :unlimited_count => "a count accepts any number of members, so it needs a min or a max"
    :not_personal_money(id) => "a total needs {id} to be money, asked about each person"
    :never_met => "nobody could meet the conditions"
    :too_large => "a program may have {max_parts} tests and rules, nested {max_nesting} deep"
  }
}

// Fails with the first Flaw of a program that's being saved.
pub fn check_program(program: Program, questions: Map<Text, Question>) {
  var size = 0
  walk(program, found => match found {
    :part(depth) => {
      size += 1
      if size > max_parts or depth > max_nesting { fail Flaw.too_large }
    }
    :use(use) => use.check_fit(questions)
    :count(count) => if count.min == 0 and count.max == max_people { fail Flaw.unlimited_count }
  })

  // Only answers may rule a program out.
  if program.status(Answers {}) is :ruled_out { fail Flaw.never_met }
}

// Fails if a saved program no longer fits a question that has changed. Nothing else is checked,
// since it may have been saved when less was refused.
pub fn check_uses(program: Program, questions: Map<Text, Question>, changed: Str) {
  walk(program, found => {
    if found is :use(use) and use.question() == changed { use.check_fit(questions) }
  })
}

// One place where a program reads a question.
type Use = number(read NumberCheck) | choice(read ChoiceCheck) | amount(read Source)

fn Use.question(self) -> read Id {
  match self {
    :number(check) => check.question
    :choice(check) => check.question
    :amount(source) => source.question
  }
}

fn Use.check_fit(self, questions: Map<Text, Question>) {
  id = @question()
  Question { about, kind, .. } = questions.get(id) else fail Flaw.no_such_question(id)
  match self {
    :number(check) => {
      range = Range { min: check.min, max: check.max }
      if kind.options() is not none { fail Flaw.wrong_kind(id) }
      if kind is :whole_number and not range.is_whole() { fail Flaw.not_whole(id) }
      possible = if id == people_question { every_home } else { Range {} }
      if range.min <= possible.min and possible.max <= range.max { fail Flaw.always_met(id) }
    }
    :choice(check) => {
      options = kind.options() else fail Flaw.wrong_kind(id)
      if not check.one_of.all(option => options.has(option)) { fail Flaw.no_such_option(id) }
      if check.one_of.size == options.size { fail Flaw.always_met(id) }
    }
    // A household's answer would be counted again for each member.
    :amount(_) => if not (about is :person and kind is :money) { fail Flaw.not_personal_money(id) }
  }
}

// What `walk` finds in a program. A part is any test or rule, and its `depth` is 1 unless it's a
// rule inside another.
type Found = part(depth: Int) | use(Use) | count(read MemberCount)

// The order decides which of several flaws an adviser is told of.
fn walk(program: Program, visit: fn(Found) fails Flaw) {
  walk_rule(program.household, 1, visit)
  for condition in program.conditions {
    for way in condition.any_of { walk_test(way, visit) }
  }

  for document in program.documents {
    walk_rule(document.when, 1, visit)
    if document.for_each is some(who) { walk_rule(who, 1, visit) }
  }
}

fn walk_test(way: Test, visit: fn(Found) fails Flaw) {
  visit(:part(depth: 1))
  match way {
    :applicant(rule) => walk_rule(rule, 1, visit)
    :members(count) => {
      walk_rule(count.who, 1, visit)
      visit(:count(count))
    }
    :total(total) => for source in total.of {
      visit(:use(:amount(source)))
      walk_rule(source.who, 1, visit)
    }
  }
}

fn walk_rule(rule: Rule, depth: Int, visit: fn(Found) fails Flaw) {
  visit(:part(depth))
  match rule {
    :number(check) => visit(:use(:number(check)))
    :choice(check) => visit(:use(:choice(check)))
    :all_of(parts) | :any_of(parts) | :none_of(parts) => for part in parts {
      walk_rule(part, depth + 1, visit)
    }
  }
}
