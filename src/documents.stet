// One list of what to bring, for all the programs that aren't ruled out.
import json { Json }
import unicode
import ./answers { Answers, applicant }
import ./households { Household, max_people, presence }
import ./programs { Document, Program }
import ./verdicts { Verdict }

pub data Item {
  name: Text,
  is_certain: Bool = false,  // A likely match surely needs it. Otherwise, bring it just in case.
  people: List<Int> = [],    // those it may be needed for, if it's personal
  programs: List<Text> = [],
}

pub Item is Json

pub fn to_bring(programs: Map<Text, Program>, answers: Answers) -> List<Item> {
  var items = Map<Text, Item>()
  for id, program in programs {
    status = program.status(answers)
    if status is :ruled_out { continue }

    household = Household.of(program.household, answers)
    for document in program.documents {
      (is_needed, people) = need_for(document, household, answers)
      if is_needed is :no { continue }

      edit item = items.get_or_insert(unicode.name_key(document.name), Item { name: document.name })
      if status is :likely and is_needed is :yes { item.is_certain = true }
      item.people = Set.of(item.people + people).keys().sorted()
      item.programs.push_unique(id)
    }
  }

  items.values().sorted_by(item => not item.is_certain)
}

// Whether the document is needed, and for which of the people who are known to live in the home.
fn need_for(document: Document, household: Household, answers: Answers) -> (Verdict, List<Int>) {
  applies = document.when.verdict(answers, applicant)
  who = document.for_each else return (applies, [])

  var needs = List<Verdict>(), people = List<Int>()
  for person in 1..=max_people {
    need = household.has_matching(who, answers, person)
    needs.push(need)
    if need is not :no and presence(answers, person) is :yes { people.push(person) }
  }

  (verdicts.both(applies, verdicts.any_of(needs)), people)
}
