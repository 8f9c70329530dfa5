// An advice center for the scenes in this folder, which run the real server on a simulated network,
// disk and clock. visitors.tests has the other side of the desk.
import json
import server/scenarios { Reply, TestClient, as_user, kill, start }
import ../answers { Number }
import ../main
import ../programs { Document, Program }
import ../samples { at_least, food_aid, needing, sample_questions }
import ../totals { Source, Total }

const adviser_token = "a-token-for-tests-only"

pub const age_in_years = `{"text":"How old?","about":"person","kind":"whole_number","unit":"years"}`
pub const monthly_wages = `{"text":"Pay?","about":"person","kind":"money","unit":"dollars a month"}`
pub const rent_or_own = `{"text":"Home?","about":"household","kind":{"choice":["rent","own"]}}`

// The center has no questions or programs yet.
pub fn with_server(scenario: fn()) {
  scenarios.run(main.main, settings: ["ADVISER_TOKENS=ada:{adviser_token}"], scenario)
}

// The center has the sample questions, and `food_aid` as "food".
pub fn with_catalog(scenario: fn()) {
  with_server(() => {
    for id, question in sample_questions() { add_question(id, json.encode(question)) }
    add_program("food", food_aid())
    scenario()
  })
}

// The center asks about "age" and "wages", and has these programs.
pub fn with_programs(programs: [(Str, Program)], scenario: fn()) {
  with_server(() => {
    add_question("age", age_in_years)
    add_question("wages", monthly_wages)
    for (id, program) in programs { add_program(id, program) }
    scenario()
  })
}

pub fn with_program(program: Program, scenario: fn()) {
  with_programs([("aid", program)], scenario)
}

pub fn pay_slips() -> Document {
  Document { name: "Pay slips", for_each: at_least("wages", 0.01) }
}

// Everyone's wages count, up to this limit and 500 for each extra member. Earners bring pay slips.
pub fn means_test(limit: Number) -> Program {
  total = Total { of: [Source { question: "wages" }], at_most: [limit], each_extra: 500 }
  Program { ..needing([:total(total)]), documents: [pay_slips()] }
}

pub fn food_and_heat() -> List<(Str, Program)> {
  [("food", means_test(1000)), ("heat", means_test(2000))]
}

pub fn adviser() -> TestClient {
  as_user("ada").with_header("authorization", "Bearer {adviser_token}")
}

// `question` is JSON.
pub fn put_question(id: Str, question: Str) -> Reply { adviser().put("/questions/{id}", question) }

pub fn put_program(id: Str, program: Program) -> Reply {
  adviser().put("/programs/{id}", json.encode_deep(program))
}

pub fn add_question(id: Str, question: Str) { expect put_question(id, question).status() == 201 }

pub fn add_program(id: Str, program: Program) { expect put_program(id, program).status() == 201 }

pub fn remove_program(id: Str) { expect adviser().delete("/programs/{id}").status() == 204 }

pub fn crash_and_restart() {
  kill()
  start([])
}
