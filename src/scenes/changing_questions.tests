// Rewording, changing and deleting a question that has answers, or that a program reads.
import tasks
import server/scenarios
import ../programs { Program }
import ../samples { at_least, is_among, needing }
import ./center {
  add_program, add_question, adviser, age_in_years, means_test, monthly_wages, pay_slips,
  put_program, put_question, remove_program, rent_or_own, with_catalog, with_program, with_server,
}
import ./visitors { arrive, arrive_alone }

with scenarios

// Only its total reads the wages.
fn limit_on_wages() -> Program { Program { ..means_test(1000), documents: [] } }

test "a question can be reworded, but not changed under a program that relies on it" {
  with_catalog(() => {
    reworded = `{"text":"Age?","about":"person","kind":"whole_number"}`
    expect put_question("age", reworded).status() == 200
    expect put_question("age", age_in_years).status() == 409
    for id in ["resident", "people"] {
      expect put_question(id, age_in_years).status() == 409
      expect adviser().delete("/questions/{id}").status() == 409
    }

    people = `{"text":"How many?","about":"household","kind":"whole_number"}`
    expect put_question("people", people).status() == 200
    listed = adviser().get("/questions")
    expect listed.text_at("people.text") == "How many?"
      and listed.text_at("resident.kind") == "yes_no"
  })
}

test "an answer outlasts a new wording of its question, but not a new unit" {
  with_catalog(() => {
    ann = arrive("ann")
    expect ann.say("wages", `{"exactly":900}`, 1) == 204
    monthly = `{"text":"Pay?","about":"person","kind":"money","unit":"a month"}`
    expect put_question("wages", monthly).status() == 200
    expect ann.answer_count() == 1
    remove_program("food")
    expect put_question("wages", monthly.replace("month", "week")).status() == 200
    expect ann.answer_count() == 0
  })
}

test "reordering a choice's options voids its answers" {
  with_server(() => {
    add_question("home", rent_or_own)
    add_program("aid", needing([:applicant(is_among("home", ["rent"]))]))
    ann = arrive("ann")
    expect ann.say("home", `{"option":"rent"}`) == 204 and ann.programs("likely") == ["aid"]

    reordered = rent_or_own.replace(`"rent","own"`, `"own","rent"`)
    expect put_question("home", reordered).status() == 200
    expect ann.answer_count() == 0 and ann.programs("undecided") == ["aid"]
    expect ann.is_asked("home", `"dont_know"`).int_at("ask.revision") == 1
  })
}

test "a month's wages aren't saved as a week's, if the unit changes while they're being asked" {
  with_catalog(() => {
    ann = arrive("ann")
    expect ann.say("resident", `"yes"`) == 204
    prompt = ann.prompt()
    expect prompt.text_at("ask.question") == "wages" and prompt.text_at("ask.unit") == "a month"

    weekly = `{"text":"Pay?","about":"person","kind":"money","unit":"a week"}`
    remove_program("food")
    expect put_question("wages", weekly).status() == 200
    _ = ann.reply_to(prompt, `{"exactly":900}`)
    expect not ann.answers().contains("wages")
  })
}

test "a unit can't change under a program's limit, though the text can" {
  with_program(limit_on_wages(), () => {
    ann = arrive_alone(`{"exactly":800}`)
    (questions, answers) = (adviser().get("/questions").body, ann.answers().body)

    for changed in [
      monthly_wages.replace("month", "year"),
      monthly_wages.replace(`,"unit":"dollars a month"`, ""),
    ] {
      refusal = put_question("wages", changed)
      expect refusal.status() == 409 and refusal.text_at("error") == "in_use"
      expect refusal.text_at("message").contains("aid")
    }

    expect adviser().get("/questions").body == questions and ann.answers().body == answers
    expect ann.report().text_at("likely.0.id") == "aid"
    expect arrive("bo").is_asked("wages", `"dont_know"`, 1).int_at("ask.revision") == 0
    expect put_question("wages", monthly_wages.replace("Pay", "Wages")).status() == 200
  })
}

test "a unit that only a document reads is fixed until its program is deleted" {
  with_program(Program { ..needing([]), documents: [pay_slips()] }, () => {
    ann = arrive("ann")
    expect ann.say("wages", `{"exactly":800}`, 1) == 204
    yearly = monthly_wages.replace("month", "year")
    expect put_question("wages", yearly).status() == 409

    remove_program("aid")
    expect put_question("wages", yearly).status() == 200
    expect ann.answer_count() == 0
  })
}

test "when one adviser deletes a question as another uses it, only one succeeds" {
  with_server(() => {
    add_question("age", age_in_years)
    transit = needing([:applicant(at_least("age", 65))])
    statuses = simulate(only: [], () => tasks.map_index(2, i => {
      reply = if i == 0 {
        adviser().delete("/questions/age")
      } else {
        put_program("transit", transit)
      }

      reply.status()
    }))

    expect statuses == [204, 400] or statuses == [409, 201]
  })
}

test "when one adviser changes a unit as another uses it, it changes first or not at all" {
  with_server(() => {
    add_question("wages", monthly_wages)
    seen = simulate(only: [], () => tasks.map_index(2, i => {
      if i == 0 {
        add_program("aid", limit_on_wages())
      } else {
        yearly = monthly_wages.replace("month", "year")
        expect put_question("wages", yearly).status() is 200 | 409
      }

      adviser().get("/questions").text_at("wages.unit")
    }))

    expect seen[0] == seen[1]
  })
}
