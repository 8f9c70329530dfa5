// One list of what to bring, for all the programs that aren't ruled out.
import json { Json }
import unicode
import ./answers { Answers, applicant }
import ./home_sizes { max_people, presence }
import ./households { Household, is_member }
import ./programs { Document, Program, Status }
import ./rules { Rule }
import ./truth { Truth }
import ./verdicts { Verdict }

pub data Item {
  name: Text,
  is_certain: Bool = false,       // A likely match surely needs it. If not, bring it just in case.
  for_household: Bool = false,    // A program may need it once, besides any for `people`.
  people: List<Int> = [],         // those it may be needed for, if it's personal
  may_be_for_more: Bool = false,  // and perhaps for someone who isn't known to live in the home
  programs: List<Text> = [],
}

pub Item is Json

// What a document's rules mean, when everything is known.
spec fn is_needed(document: Document, household: Rule, truth: Truth) -> Bool {
  document.when.holds(truth, applicant)
    and (document.for_each is none
      or any person in 1..=max_people { is_for(person, document, household, truth) })
}

spec fn is_for(person: Int, document: Document, household: Rule, truth: Truth) -> Bool {
  document.for_each is some(who)
    and is_member(household, truth, person)
    and who.holds(truth, person)
}

// Whether the item names this program, and whom it's for: the household, or else each person. For
// someone who isn't known to live in the home, it has to say that there may be more.
spec fn Item.covers(
  self,
  id: Text,
  document: Document,
  household: Rule,
  answers: Answers,
  truth: Truth,
) -> Bool {
  if document.for_each is none and not @for_household { return false }
  @programs.has(id) and every person in 1..=max_people {
    if is_for(person, document, household, truth) {
      if presence(answers, person) is :yes { @people.has(person) } else { @may_be_for_more }
    }
  }
}

pub fn to_bring(programs: Map<Text, Program>, answers: Answers) -> List<Item> {
  // Whatever lies behind the answers, nothing is missing that a program which is still open needs.
  claim every truth: Truth {
    every id, program in programs {
      every document in program.documents {
        if truth.fits(answers)
            and program.status(answers) is not :ruled_out
            and is_needed(document, program.household, truth) {
          any item in result {
            unicode.name_key(item.name) == unicode.name_key(document.name)
              and item.covers(id, document, program.household, answers, truth)
          }
        }
      }
    }
  }

  // Nothing is listed twice.
  claim every at, item in result {
    every earlier in 0..at {
      unicode.name_key(result[earlier].name) != unicode.name_key(item.name)
    }
  }

  var items = Map<Text, Item>()
  for id, program in programs {
    invariant every key, item in items { unicode.name_key(item.name) == key }
    invariant every truth: Truth {
      every done_id, done in programs {
        if truth.fits(answers)
            and not _rest.has(done_id)
            and done.status(answers) is not :ruled_out {
          every document in done.documents {
            lists(items, done_id, document, done.household, answers, truth)
          }
        }
      }
    }

    status = program.status(answers)
    if status is not :ruled_out { add_documents(edit items, id, program, status, answers) }
  }

  items.values().sorted_by(item => not item.is_certain)
}

spec fn lists(
  items: Map<Text, Item>,
  id: Text,
  document: Document,
  household: Rule,
  answers: Answers,
  truth: Truth,
) -> Bool {
  if is_needed(document, household, truth) {
    items.get(unicode.name_key(document.name)) is some(item)
      and item.covers(id, document, household, answers, truth)
  } else {
    true
  }
}

spec fn keeps(before: Map<Text, Item>, after: Map<Text, Item>) -> Bool {
  every key, earlier in before {
    after.get(key) is some(item)
      and (item.for_household or not earlier.for_household)
      and (item.may_be_for_more or not earlier.may_be_for_more)
      and (every id in earlier.programs { item.programs.has(id) })
      and every person in earlier.people { item.people.has(person) }
  }
}

fn add_documents(
  edit items: Map<Text, Item>,
  id: Text,
  program: Program,
  status: Status,
  answers: Answers,
) {
  proved require every key, item in items { unicode.name_key(item.name) == key }
  claim every key, item in items { unicode.name_key(item.name) == key }
  claim keeps(old items, items)
  claim every truth: Truth {
    if truth.fits(answers) {
      every document in program.documents {
        lists(items, id, document, program.household, answers, truth)
      }
    }
  }

  household = Household.of(program.household, answers)
  for done, document in program.documents {
    invariant keeps(old items, items)
    invariant every truth: Truth {
      if truth.fits(answers) {
        every at in 0..done {
          lists(items, id, program.documents[at], program.household, answers, truth)
        }
      }
    }

    need = need_for(document, household, answers)
    if need.verdict is :no { continue }

    edit item = items.get_or_insert(unicode.name_key(document.name), Item { name: document.name })
    if status is :likely and need.verdict is :yes { item.is_certain = true }
    if need.may_be_for_more { item.may_be_for_more = true }
    item.add_need(id, need.people, for_household: document.for_each is none)
  }
}

fn Item.add_need(edit self, program: Text, people: List<Int>, for_household: Bool) {
  claim every person: Int {
    @people.has(person) == ((old @people).has(person) or people.has(person))
  }

  if for_household { @for_household = true }
  @people = Set.of(@people + people).keys().sorted()
  @programs.push_unique(program)
}

// Whether a document is needed, for which of the people who are known to live in the home, and
// whether it may be for any who aren't.
data Need { verdict: Verdict, people: List<Int> = [], may_be_for_more: Bool = false }

fn need_for(document: Document, household: Household, answers: Answers) -> Need {
  claim every truth: Truth {
    if truth.fits(answers) and household.allows(truth) {
      result.verdict.allows(is_needed(document, household.rule, truth))
        and every person in 1..=max_people {
          if is_for(person, document, household.rule, truth) {
            is_known = presence(answers, person) is :yes
            if is_known { result.people.has(person) } else { result.may_be_for_more }
          }
        }
    }
  }

  applies = document.when.verdict(answers, applicant)
  who = document.for_each else return Need { verdict: applies }

  needs = List.filled_by(max_people, at => household.has_matching(who, answers, at + 1))
  everyone = List.filled_by(max_people, at => at + 1)
  prove every person in 1..=max_people { everyone[person - 1] == person }
  may_need = everyone.filter(person => needs[person - 1] is not :no)
  Need {
    verdict: verdicts.both(applies, verdicts.any_of(needs)),
    people: may_need.filter(person => presence(answers, person) is :yes),
    may_be_for_more: may_need.any(person => presence(answers, person) is not :yes),
  }
}
