// Entering questions and programs.
import json
import server/scenarios { anonymous }
import ../programs { Program }
import ../samples { food_aid }
import ./center {
  add_question, adviser, age_in_years, crash_and_restart, put_program, put_question, remove_program,
  with_catalog, with_server,
}

with scenarios

test "an adviser enters a question, and it survives a crash" {
  with_server(() => {
    expect anonymous().put("/questions/age", age_in_years).status() == 401
    add_question("age", age_in_years)

    crash_and_restart()
    expect put_question("age", age_in_years).status() == 200
  })
}

test "a malformed question is refused" {
  with_server(() => {
    for body in [
      `{"text":" ","about":"person","kind":"money"}`,
      `{"text":"Home?","about":"household","kind":{"choice":[]}}`,
      `{"text":"Home?","about":"household","kind":{"choice":["rent","rent"]}}`,
    ] {
      expect put_question("home", body).status() == 400
    }
  })
}

test "a program reads back as it was entered, until it's deleted" {
  with_catalog(() => {
    crash_and_restart()
    expect json.decode<Program>(adviser().get("/programs/food").body) == food_aid()
    expect adviser().get("/programs").text_at("food.name") == "Food aid"

    remove_program("food")
    expect adviser().get("/programs/food").status() == 404
    expect adviser().delete("/questions/age").status() == 204
  })
}

test "a program can't use a question that the center doesn't have" {
  with_server(() => {
    reply = put_program("food", food_aid())
    expect reply.status() == 400 and reply.text_at("message") == "there is no question shares_meals"
  })
}

test "a count that every home meets is refused, whether its limits are given or left out" {
  (limits, is_refused) = each(
    ("", true),
    (`,"min":0`, true),
    (`,"max":30`, true),
    (`,"min":0,"max":30`, true),
    (`,"min":1`, false),
    (`,"max":0`, false),
  )
  with_server(() => {
    add_question("age", age_in_years)
    count = `{"members":{"who":{"number":{"question":"age","min":60}}` + limits + "}}"
    program = `{"name":"Aid","conditions":[{"text":"A senior","any_of":[` + count + "]}]}"
    reply = adviser().put("/programs/aid", program)
    expect reply.status() == if is_refused { 400 } else { 201 }
    if is_refused { expect reply.text_at("error") == "invalid_program" }
    expect adviser().get("/programs/aid").status() == if is_refused { 404 } else { 200 }
  })
}
