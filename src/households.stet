// Who belongs to a household, by one program's rule. The number of people in the home is an answer
// like any other, so even whether there is a third person may be open.
import json { Json }
import ./answers { Answers, Hundredths, applicant }
import ./rules { Rule }
import ./truth { Truth }
import ./verdicts { Verdict }

pub const max_people = 30

// The built-in question of how many people live in the home.
pub const people_question = "people"

pub type Headcount = Int where 0 <= it <= max_people

// The applicant always belongs. Anyone else has to live in the home, and meet the program's rule.
pub spec fn is_member(rule: Rule, truth: Truth, person: Int) -> Bool {
  people = truth.number(truth.topic(people_question, applicant))
  person == applicant or (100 * person <= people.units and rule.holds(truth, person))
}

// Whether the home has at least this many people.
pub fn presence(answers: Answers, person: Int) -> Verdict {
  if person == applicant { return :yes }
  people = answers.range(answers.topic(people_question, applicant))
  number = Hundredths.units(100 * person)
  Verdict.of(number <= people.min, number <= people.max)
}

// `members` has a verdict for each person that a home could have, starting with the applicant.
pub data Household { rule: Rule, members: List<Verdict> } where members.size == max_people

pub spec fn Household.allows(self, truth: Truth) -> Bool {
  every at in 0..max_people { @members[at].allows(is_member(@rule, truth, at + 1)) }
}

pub fn Household.of(rule: Rule, answers: Answers) -> Household {
  claim result.rule == rule
  claim every truth: Truth {
    if truth.fits(answers) { result.allows(truth) }
  }

  Household { rule, members: List.filled_by(max_people, at => membership(rule, answers, at + 1)) }
}

fn membership(rule: Rule, answers: Answers, person: Int) -> Verdict {
  claim every truth: Truth {
    if truth.fits(answers) { result.allows(is_member(rule, truth, person)) }
  }

  if person == applicant { return :yes }
  is_there = presence(answers, person)
  if is_there is :no { :no } else { verdicts.both(is_there, rule.verdict(answers, person)) }
}

pub fn Household.has(self, person: Int) -> Verdict { @members[person - 1] }

// Whether this person is a member who meets `who`.
pub fn Household.has_matching(self, who: Rule, answers: Answers, person: Int) -> Verdict {
  claim every truth: Truth {
    if truth.fits(answers) and @allows(truth) {
      result.allows(is_member(@rule, truth, person) and who.holds(truth, person))
    }
  }

  if @has(person) is :no { :no } else { verdicts.both(@has(person), who.verdict(answers, person)) }
}

// A test of how many members meet a rule, such as "at least one child under five".
pub data MemberCount { who: Rule = rules.everyone, min: Headcount = 0, max: Headcount = max_people }
  where min <= max, "min can't be more than max"

pub MemberCount is Json

pub spec fn MemberCount.holds(self, household: Rule, truth: Truth) -> Bool {
  @min <= @among_first(max_people, household, truth) <= @max
}

pub spec fn MemberCount.among_first(self, people: Int, household: Rule, truth: Truth) -> Int {
  if people <= 0 { return 0 }
  counts = is_member(household, truth, people) and @who.holds(truth, people)
  @among_first(people - 1, household, truth) + if counts { 1 } else { 0 }
}

// The fewest and the most members who may meet the rule.
pub fn MemberCount.bounds(self, household: Household, answers: Answers) -> (Int, Int) {
  claim every truth: Truth {
    if truth.fits(answers) and household.allows(truth) {
      result.0 <= @among_first(max_people, household.rule, truth) <= result.1
    }
  }

  var fewest = 0, most = 0
  for done in 0..max_people {
    invariant every truth: Truth {
      if truth.fits(answers) and household.allows(truth) {
        fewest <= @among_first(done, household.rule, truth) <= most
      }
    }

    counts = household.has_matching(@who, answers, done + 1)
    if counts is :yes { fewest += 1 }
    if counts is not :no { most += 1 }
  }

  (fewest, most)
}

pub fn MemberCount.verdict(self, household: Household, answers: Answers) -> Verdict {
  claim every truth: Truth {
    if truth.fits(answers) and household.allows(truth) {
      result.allows(@holds(household.rule, truth))
    }
  }

  (fewest, most) = @bounds(household, answers)
  Verdict.of(@min <= fewest and most <= @max, @min <= most and fewest <= @max)
}
