// Catches the slips in a program that would give wrong verdicts or pointless questions.
import ./answers { Answers, Range }
import ./home_sizes { every_home, max_people, people_question }
import ./programs { Program, Test }
import ./questions { Id, Question }
import ./rules { Rule }

const max_parts = 200
const max_nesting = 8

pub type Flaw =
  | no_such_question(Id)
  | wrong_kind(Id)
  | no_such_option(Id)
  | not_whole(Id)
  | always_met(Id)
  | unlimited_count
  | not_personal_money(Id)
  | never_met
  | too_large

pub fn Flaw.message(self) -> LogLine {
  match self {
    :no_such_question(id) => "there is no question {id}"
    :wrong_kind(id) => "a rule doesn't fit the kind of question that {id} is"
    :no_such_option(id) => "a rule names an option that {id} doesn't have"
    :not_whole(id) => "the limits on {id} must be whole numbers"
    :always_met(id) => "a rule accepts every answer to {id}"
    :unlimited_count => "a count accepts any number of members, so it needs a min or a max"
    :not_personal_money(id) => "a total needs {id} to be money, asked about each person"
    :never_met => "nobody could meet the conditions"
    :too_large => "a program may have {max_parts} tests and rules, nested {max_nesting} deep"
  }
}

// Fails with the program's first Flaw.
pub fn check_program(program: Program, questions: Map<Text, Question>) {
  var checker = Checker { questions }
  checker.check_parts(program)

  // Only answers may rule a program out.
  if program.status(Answers {}) is :ruled_out { fail Flaw.never_met }
}

// Fails if a saved program doesn't fit a question that has changed. Its other questions are left
// alone, since it may have been saved when less was refused.
pub fn check_uses(program: Program, questions: Map<Text, Question>, changed: Str) {
  var checker = Checker { questions, only: changed }
  checker.check_parts(program)
}

type Checker { questions: read Map<Text, Question>, only: Str? = none, parts: Int = 0 }

fn Checker.skips(self, id: Id) -> Bool { @only is some(wanted) and id != wanted }

fn Checker.check_parts(edit self, program: Program) {
  @check_rule(program.household)
  for condition in program.conditions {
    for way in condition.any_of { @check_test(way) }
  }

  for document in program.documents {
    @check_rule(document.when)
    if document.for_each is some(who) { @check_rule(who) }
  }
}

fn Checker.count_part(edit self) {
  if @parts == max_parts { fail Flaw.too_large }
  @parts += 1
}

fn Checker.question(self, id: Id) -> Question {
  @questions.get(id) else fail Flaw.no_such_question(id)
}

fn Checker.check_test(edit self, way: Test) {
  @count_part()
  match way {
    :applicant(rule) => @check_rule(rule)
    :members(count) => {
      @check_rule(count.who)

      // No change to a question causes this, so a saved program isn't checked for it.
      if @only is none and count.min == 0 and count.max == max_people { fail Flaw.unlimited_count }
    }
    :total(total) => for source in total.of {
      @check_amount(source.question)
      @check_rule(source.who)
    }
  }
}

// A household's answer would be counted again for each member.
fn Checker.check_amount(self, id: Id) {
  if @skips(id) { return }
  if @question(id) is not Question { about: :person, kind: :money, .. } {
    fail Flaw.not_personal_money(id)
  }
}

fn Checker.check_rule(edit self, rule: Rule, depth: Int = 1) {
  @count_part()
  if depth > max_nesting { fail Flaw.too_large }

  match rule {
    :number(check) => {
      if @skips(check.question) { return }
      (id, range) = (check.question, Range { min: check.min, max: check.max })
      kind = @question(id).kind
      if kind.options() is not none { fail Flaw.wrong_kind(id) }
      if kind is :whole_number and not range.is_whole() { fail Flaw.not_whole(id) }
      possible = if id == people_question { every_home } else { Range {} }
      if range.min <= possible.min and possible.max <= range.max { fail Flaw.always_met(id) }
    }
    :choice(check) => {
      if @skips(check.question) { return }
      id = check.question
      options = @question(id).kind.options() else fail Flaw.wrong_kind(id)
      if not check.one_of.all(option => options.has(option)) { fail Flaw.no_such_option(id) }
      if check.one_of.size == options.size { fail Flaw.always_met(id) }
    }
    :all_of(parts) | :any_of(parts) | :none_of(parts) => for part in parts {
      @check_rule(part, depth + 1)
    }
  }
}
