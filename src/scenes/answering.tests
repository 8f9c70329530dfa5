// Giving, correcting and withdrawing one answer at a time.
import tasks
import server/scenarios
import ./center { crash_and_restart, means_test, with_catalog, with_program }
import ./visitors { arrive, arrive_with }

with scenarios

test "an answer is saved, corrected and withdrawn" {
  with_catalog(() => {
    ann = arrive("ann")
    expect ann.say("age", `"dont_know"`, 1) == 204
    expect ann.answers().json_at("answers")
      == `[{"question":"age","person":1,"answer":"dont_know","is_final":true,"is_shared":false}]`
    expect ann.say("age", `{"exactly":40}`, 1) == 204
    expect ann.say("age", `"cant_narrow"`, 1) == 204

    crash_and_restart()
    expect ann.answers().json_at("answers")
      == `[{"question":"age","person":1,"answer":{"range":{"min":40.00,"max":40.00}},`
        + `"is_final":true,"is_shared":false}]`
    expect ann.withdraw("age?person=1") == 204
    expect ann.answer_count() == 0
  })
}

test "an answer that doesn't fit is refused" {
  with_catalog(() => {
    ann = arrive("ann")
    expect ann.say("height", `"dont_know"`) == 400
    expect ann.say("age", `{"exactly":40}`) == 400
    expect ann.say("resident", `"yes"`, 1) == 400
    expect ann.say("people", `{"exactly":0}`) == 400
    expect ann.say("people", `{"exactly":31}`) == 400
    for reply in [
      `"no"`,
      "null",
      `{"exactly":-1}`,
      `{"exactly":0.001}`,
      `{"range":{"min":2,"max":1}}`,
      `{"range":{"min":2,"max":null}}`,
    ] {
      expect ann.say("wages", reply, 1) == 400
    }

    expect ann.answer_count() == 0
  })
}

test "a refusal names the question first, then the person and then the answer" {
  with_program(means_test(1000), () => {
    ann = arrive_with(`{"exactly":2}`)
    expect ann.refusal("height", `"yes"`, 3) == "there is no such question"
    expect ann.refusal("wages", `"yes"`, 3) == "the home has no such person"
    expect ann.refusal("wages", `"yes"`) == "this question needs a person"
    expect ann.refusal("wages", `"yes"`, 2) == "this question takes another kind of answer"
  })
}

test "whatever fails, an acknowledged answer is kept and a retry doesn't save it twice" {
  with_catalog(() => {
    ann = arrive("ann")
    bodies = [
      `{"question":"resident","answer":"yes"}`,
      `{"question":"people","answer":"dont_know"}`,
    ]
    replies =
      simulate(() => tasks.map_index(2, i => ann.client.post("{ann.path}/answers", bodies[i])))

    saved = ann.answers()
    for i, question in ["resident", "people"] {
      if replies[i].end is :status(204) { expect saved.contains(question) }
      expect ann.client.post("{ann.path}/answers", bodies[i]).status() == 204
    }

    expect ann.answer_count() == 2
  })
}
