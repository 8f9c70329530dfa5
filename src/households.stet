// Who belongs to a household, by one program's rule.
import json { Json }
import ./answers { Answers, Number, applicant }
import ./home_sizes { HomeSize, max_people, people_question }
import ./rules { Rule }
import ./truth { Truth }
import ./verdicts { Verdict }

pub type Headcount = Int where 0 <= it <= max_people

// The applicant always belongs. Anyone else has to live in the home, and meet the program's rule.
pub spec fn is_member(rule: Rule, truth: Truth, person: Int) -> Bool {
  people = truth.number(truth.topic(people_question, applicant))
  person == applicant or (100 * person <= people.units and rule.holds(truth, person))
}

pub spec fn home_size(truth: Truth) -> Int {
  min(max(truth.number(truth.topic(people_question, applicant)).units / 100, 1), max_people)
}

// `belongs` says, for each person who may live in the home, whether they belong if they do. It
// starts with the applicant, and the first `known` of them surely live there.
pub data Household { rule: Rule, known: Int, belongs: List<Verdict> }
  where 1 <= known <= belongs.size <= max_people

pub spec fn Household.allows(self, truth: Truth) -> Bool {
  @known <= home_size(truth) <= @belongs.size and every at, belongs in @belongs {
    belongs.allows(at + 1 == applicant or @rule.holds(truth, at + 1))
  }
}

// Whether the number of people is exact, and the answers about each of them are clear for a rule.
pub spec fn is_clear_for_all(rule: Rule, answers: Answers) -> Bool {
  people = answers.range(answers.topic(people_question, applicant))
  people.min == people.max and every person in 1..=max_people {
    if person == applicant or 100 * person <= people.max.units { rule.is_clear(answers, person) }
  }
}

pub spec fn Household.is_settled(self) -> Bool {
  @known == @belongs.size and every belongs in @belongs { belongs is not :open }
}

spec fn headcount(people: Number) -> Int { min(max(people.units / 100, 1), max_people) }

// Whether this is right for every truth that fits the answers, and is settled if they're clear.
pub spec fn Household.is_for(self, answers: Answers) -> Bool {
  people = answers.range(answers.topic(people_question, applicant))
  @known == headcount(people.min)
    and @belongs.size == headcount(people.max)
    and @belongs[0] is :yes
    and (@is_settled() or not is_clear_for_all(@rule, answers))
    and every truth: Truth {
      if truth.fits(answers) { @allows(truth) }
    }
}

pub fn Household.of(rule: Rule, answers: Answers) -> Household {
  claim result.rule == rule and result.is_for(answers)

  home = HomeSize.among(answers)
  belongs = List.filled_by(home.most, at => {
    if at + 1 == applicant { Verdict.yes } else { rule.verdict(answers, at + 1) }
  })

  Household { rule, known: home.fewest, belongs }
}

pub fn Household.home(self) -> HomeSize { HomeSize { fewest: @known, most: @belongs.size } }

pub fn Household.has(self, person: Int) -> Verdict {
  require 1 <= person <= max_people
  claim every truth: Truth {
    if @allows(truth) { result.allows(is_member(@rule, truth, person)) }
  }

  belongs = @belongs.get(person - 1) else return :no
  if person <= @known { belongs } else { verdicts.both(:open, belongs) }
}

// Whether this person is a member who meets `who`.
pub fn Household.has_matching(self, who: Rule, answers: Answers, person: Int) -> Verdict {
  claim every truth: Truth {
    if truth.fits(answers) and @allows(truth) {
      result.allows(is_member(@rule, truth, person) and who.holds(truth, person))
    }
  }

  if @has(person) is :no { :no } else { verdicts.both(@has(person), who.verdict(answers, person)) }
}

// A test of how many members meet a rule, such as "at least one child under five".
pub data MemberCount { who: Rule = rules.everyone, min: Headcount = 0, max: Headcount = max_people }
  where min <= max, "min can't be more than max"

pub MemberCount is Json

pub spec fn MemberCount.holds(self, household: Rule, truth: Truth) -> Bool {
  @min <= @among_first(max_people, household, truth) <= @max
}

pub spec fn MemberCount.among_first(self, people: Int, household: Rule, truth: Truth) -> Int {
  if people <= 0 { return 0 }
  counts = is_member(household, truth, people) and @who.holds(truth, people)
  @among_first(people - 1, household, truth) + if counts { 1 } else { 0 }
}

pub spec fn MemberCount.is_clear(self, household: Rule, answers: Answers) -> Bool {
  is_clear_for_all(household, answers) and is_clear_for_all(@who, answers)
}

// The fewest and the most members who may meet the rule.
pub fn MemberCount.bounds(self, household: Household, answers: Answers) -> (Int, Int) {
  claim if household.is_for(answers) and @is_clear(household.rule, answers) { result.0 == result.1 }
  claim every truth: Truth {
    if truth.fits(answers) and household.allows(truth) {
      result.0 <= @among_first(max_people, household.rule, truth) <= result.1
    }
  }

  var fewest = 0, most = 0
  for done in 0..max_people {
    invariant if household.is_for(answers) and @is_clear(household.rule, answers) { fewest == most }
    invariant every truth: Truth {
      if truth.fits(answers) and household.allows(truth) {
        fewest <= @among_first(done, household.rule, truth) <= most
      }
    }

    counts = household.has_matching(@who, answers, done + 1)
    if counts is :yes { fewest += 1 }
    if counts is not :no { most += 1 }
  }

  (fewest, most)
}

pub fn MemberCount.verdict(self, household: Household, answers: Answers) -> Verdict {
  claim every truth: Truth {
    if truth.fits(answers) and household.allows(truth) {
      result.allows(@holds(household.rule, truth))
    }
  }

  claim if household.is_for(answers) and @is_clear(household.rule, answers) { result is not :open }

  (fewest, most) = @bounds(household, answers)
  Verdict.of(@min <= fewest and most <= @max, @min <= most and fewest <= @max)
}
