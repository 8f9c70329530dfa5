// An aid program, and whether a visitor's answers meet its conditions.
import json { Json }
import ./answers { Answers, applicant }
import ./households { Household, MemberCount }
import ./questions { Wording }
import ./rules { Rule }
import ./totals { Total }
import ./truth { Truth }
import ./verdicts { Verdict }

pub type Test = applicant(Rule) | members(MemberCount) | total(Total)

// A condition is met if any one of its tests is.
pub data Condition { text: Wording, any_of: List<Test> }

// It's needed if the applicant meets `when`. With `for_each`, it's needed for each member who meets
// that rule, and not at all if none does.
pub data Document { name: Wording, when: Rule = rules.everyone, for_each: Rule? = none }

pub data Program {
  name: Wording,
  household: Rule = rules.everyone,  // who belongs, apart from the applicant
  conditions: List<Condition>,
  documents: List<Document> = [],
}

pub Program is Json

pub fn Program.reads(self, question: Str) -> Bool {
  @household.reads(question)
    or @conditions.any(condition => condition.any_of.any(way => way.reads(question)))
    or @documents.any(document => document.reads(question))
}

fn Test.reads(self, question: Str) -> Bool {
  match self {
    :applicant(rule) => rule.reads(question)
    :members(count) => count.who.reads(question)
    :total(total) =>
      total.of.any(source => source.question == question or source.who.reads(question))
  }
}

fn Document.reads(self, question: Str) -> Bool {
  @when.reads(question) or (@for_each is some(who) and who.reads(question))
}

// A match is only likely, since nobody has checked the answers.
pub type Status = likely | undecided | ruled_out

pub spec fn Test.holds(self, household: Rule, truth: Truth) -> Bool {
  match self {
    :applicant(rule) => rule.holds(truth, applicant)
    :members(count) => count.holds(household, truth)
    :total(total) => total.holds(household, truth)
  }
}

pub spec fn Condition.holds(self, household: Rule, truth: Truth) -> Bool {
  any way in @any_of { way.holds(household, truth) }
}

pub spec fn Program.admits(self, truth: Truth) -> Bool {
  every condition in @conditions { condition.holds(@household, truth) }
}

// Whether the answers that a test reads lie wholly on one side of each of its limits.
pub spec fn Test.is_clear(self, household: Rule, answers: Answers) -> Bool {
  match self {
    :applicant(rule) => rule.is_clear(answers, applicant)
    :members(count) => count.is_clear(household, answers)
    :total(total) => total.is_clear(household, answers)
  }
}

spec fn Condition.is_clearly_met(self, household: Rule, answers: Answers, truth: Truth) -> Bool {
  any way in @any_of {
    way.is_clear(household, answers) and way.holds(household, truth)
  }
}

spec fn Condition.is_clearly_unmet(self, household: Rule, answers: Answers, truth: Truth) -> Bool {
  every way in @any_of {
    way.is_clear(household, answers) and not way.holds(household, truth)
  }
}

pub fn Program.status(self, answers: Answers) -> Status {
  // Nobody who really qualifies is turned away, whatever they left out or didn't know.
  claim every truth: Truth {
    if truth.fits(answers) and @admits(truth) { result is not :ruled_out }
  }

  // Nor does a gap in the answers make a match of someone who doesn't qualify.
  claim every truth: Truth {
    if truth.fits(answers) and result is :likely { @admits(truth) }
  }

  // Rough answers are enough for a match, if each condition is met with no limit straddled.
  claim every truth: Truth {
    is_clear = every condition in @conditions {
      condition.is_clearly_met(@household, answers, truth)
    }

    if truth.fits(answers) and is_clear { result is :likely }
  }

  // One condition that's clearly unmet rules a program out, however little else is known.
  claim every truth: Truth {
    is_clear = any condition in @conditions {
      condition.is_clearly_unmet(@household, answers, truth)
    }

    if truth.fits(answers) and is_clear { result is :ruled_out }
  }

  Status.of(@judge_tests(Household.of(@household, answers), answers))
}

// The verdict of each test in each condition.
pub fn Program.judge_tests(self, household: Household, answers: Answers) -> List<List<Verdict>> {
  claim result.size == @conditions.size
  claim every at, condition in @conditions {
    condition.judge_tests(household, answers) returns _
      and result[at] == condition.judge_tests(household, answers)
  }

  @conditions.map(condition => condition.judge_tests(household, answers))
}

pub fn Condition.judge_tests(self, household: Household, answers: Answers) -> List<Verdict> {
  @any_of.map(way => way.verdict(household, answers))
}

pub fn Status.of(met: [List<Verdict>]) -> Status {
  match verdicts.all_of(met.map(ways => verdicts.any_of(ways))) {
    :yes => :likely
    :open => :undecided
    :no => :ruled_out
  }
}

pub fn Condition.verdict(self, household: Household, answers: Answers) -> Verdict {
  claim every truth: Truth {
    if truth.fits(answers) and household.allows(truth) {
      result.allows(@holds(household.rule, truth))
    }
  }

  claim every truth: Truth {
    if truth.fits(answers) and household.is_for(answers) {
      (result is :yes or not @is_clearly_met(household.rule, answers, truth))
        and (result is :no or not @is_clearly_unmet(household.rule, answers, truth))
    }
  }

  verdicts.any_of(@judge_tests(household, answers))
}

pub fn Test.verdict(self, household: Household, answers: Answers) -> Verdict {
  claim every truth: Truth {
    if truth.fits(answers) and household.allows(truth) {
      result.allows(@holds(household.rule, truth))
    }
  }

  claim if household.is_for(answers) and @is_clear(household.rule, answers) { result is not :open }

  match self {
    :applicant(rule) => rule.verdict(answers, applicant)
    :members(count) => count.verdict(household, answers)
    :total(total) => total.verdict(household, answers)
  }
}
