// What an adviser gets from an interview: the matches, their reasons and the documents to bring.
import json { Json }
import ./answers { Answers, Topic }
import ./documents
import ./doubts
import ./households { Household, max_people, presence }
import ./programs { Condition, Program, Status }
import ./reasons
import ./verdicts { Verdict }

pub data Reason { met: Verdict, text: Text }
pub data Finding { text: Text, met: Verdict, reasons: List<Reason> }

pub data Screening {
  id: Text,
  name: Text,
  members: List<Int>,
  possible_members: List<Int>,
  conditions: List<Finding>,
  to_find_out: List<Topic>,  // including what the visitor didn't know
}

pub data Report {
  likely: List<Screening>,
  undecided: List<Screening>,  // Those with the fewest open conditions come first.
  ruled_out: List<Screening>,
  documents: List<documents.Item>,
}

pub Report is Json

pub fn Report.of(programs: Map<Text, Program>, answers: Answers) -> Report {
  Report {
    likely: with_status(:likely, programs, answers),
    undecided: with_status(:undecided, programs, answers)
      .sorted_by(screening => screening.conditions.count(finding => finding.met is :open)),
    ruled_out: with_status(:ruled_out, programs, answers),
    documents: documents.to_bring(programs, answers),
  }
}

fn with_status(status: Status, programs: Map<Text, Program>, answers: Answers) -> List<Screening> {
  programs.filter_map((id, program) => {
    if program.status(answers) == status { screen(id, program, answers) } else { none }
  })
}

fn screen(id: Str, program: Program, answers: Answers) -> Screening {
  household = Household.of(program.household, answers)
  people =
    List.filled_by(max_people, at => at + 1).filter(person => presence(answers, person) is :yes)
  Screening {
    id,
    name: program.name,
    members: people.filter(person => household.has(person) is :yes),
    possible_members: people.filter(person => household.has(person) is :open),
    conditions: program.conditions.map(condition => examine(condition, household, answers)),
    to_find_out: doubts.of_program(program, answers),
  }
}

fn examine(condition: Condition, household: Household, answers: Answers) -> Finding {
  Finding {
    text: condition.text,
    met: condition.verdict(household, answers),
    reasons: condition.any_of.map(way => {
      Reason {
        met: way.verdict(household, answers),
        text: reasons.explain(way, household, answers),
      }
    }),
  }
}
