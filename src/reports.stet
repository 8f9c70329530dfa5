// What an adviser gets from an interview: the matches, their reasons and the documents to bring.
import json { Json }
import ./answers { Answers, Topic }
import ./documents
import ./doubts
import ./home_sizes { max_people, presence }
import ./households { Household, is_member }
import ./programs { Condition, Program }
import ./reasons
import ./truth { Truth }
import ./verdicts { Verdict }

pub data Reason { met: Verdict, text: Text }
pub data Finding { text: Text, met: Verdict, reasons: List<Reason> }

pub data Screening {
  id: Text,
  name: Text,
  members: List<Int>,
  possible_members: List<Int>,
  conditions: List<Finding>,
  to_find_out: List<Topic>,  // including what the visitor didn't know
}

pub data Report {
  likely: List<Screening>,
  undecided: List<Screening>,  // Those with the fewest open conditions come first.
  ruled_out: List<Screening>,
  documents: List<documents.Item>,
}

pub Report is Json

spec fn names(screenings: [Screening], id: Text) -> Bool {
  any screening in screenings { screening.id == id }
}

pub fn Report.of(programs: Map<Text, Program>, answers: Answers) -> Report {
  // Each program is on the list for its status, and on no other.
  claim every id, program in programs {
    status = program.status(answers)
    names(result.likely, id) == (status is :likely)
      and names(result.undecided, id) == (status is :undecided)
      and names(result.ruled_out, id) == (status is :ruled_out)
  }

  var report = Report {
    likely: [],
    undecided: [],
    ruled_out: [],
    documents: documents.to_bring(programs, answers),
  }

  for id, program in programs {
    invariant every other_id, other in programs {
      is_done = not _rest.has(other_id)
      names(report.likely, other_id) == (is_done and other.status(answers) is :likely)
        and names(report.undecided, other_id) == (is_done and other.status(answers) is :undecided)
        and names(report.ruled_out, other_id) == (is_done and other.status(answers) is :ruled_out)
    }

    screening = screen(id, program, answers)
    match program.status(answers) {
      :likely => report.likely.push(screening)
      :undecided => report.undecided.push(screening)
      :ruled_out => report.ruled_out.push(screening)
    }
  }

  report.undecided.sort_by(screening => screening.conditions.count(finding => finding.met is :open))
  report
}

fn screen(id: Str, program: Program, answers: Answers) -> Screening {
  claim result.id == id

  // Those who are called members really are, and no member who is known to live there is left out.
  claim every truth: Truth {
    every person in 1..=max_people {
      if truth.fits(answers) and presence(answers, person) is :yes {
        if is_member(program.household, truth, person) {
          result.members.has(person) or result.possible_members.has(person)
        } else {
          not result.members.has(person)
        }
      }
    }
  }

  household = Household.of(program.household, answers)
  people = List.filled_by(household.known, at => at + 1)
  prove every person in 1..=household.known { people[person - 1] == person }
  Screening {
    id,
    name: program.name,
    members: people.filter(person => household.has(person) is :yes),
    possible_members: people.filter(person => household.has(person) is :open),
    conditions: program.conditions.map(condition => examine(condition, household, answers)),
    to_find_out: doubts.of_program(program, answers),
  }
}

fn examine(condition: Condition, household: Household, answers: Answers) -> Finding {
  found = condition.any_of.map(way => Reason {
    met: way.verdict(household, answers),
    text: reasons.explain(way, household, answers),
  })

  Finding {
    text: condition.text,
    met: verdicts.any_of(found.map(reason => reason.met)),
    reasons: found,
  }
}
