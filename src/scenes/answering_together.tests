// Answers that are sent together, and the one that's shared among the others.
import json
import tasks
import server/scenarios
import ../replies { Ends, OwnReply }
import ./center {
  adviser, crash_and_restart, means_test, monthly_wages, put_question, remove_program, with_program,
}
import ./visitors { Together, Visitor, arrive, arrive_with, earning }

with scenarios

// Two of their four earn something.
fn arrive_with_two_earners() -> Visitor {
  ann = arrive_with(`{"exactly":4}`)
  ann.is_asked_together("wages", [1, 2, 3, 4])
  rough = OwnReply { person: 1, answer: :range(Ends { min: 900, max: 1400 }) }
  own = [rough, OwnReply { person: 2, answer: :exactly(600) }]
  expect ann.share(json.encode(Together { each: own, others: :exactly(0) })) == [3, 4]
  ann
}

test "answers that are sent together are each that person's own" {
  with_program(means_test(1000), () => {
    ann = arrive_with(`{"exactly":3}`)
    expect ann.say("wages", `{"range":{"max":100}}`, 3) == 204
    reply = ann.answer_together("wages", earning([(2, 600), (1, 900)]))
    expect reply.status() == 200 and reply.body == `{"shared_with":[]}`
    ann.ends_as("likely", "1500 to 1600")

    body = `{"revision":0,"each":[{"person":3,"answer":"cant_narrow"}]}`
    expect adviser().post("{ann.path}/answers/wages", body).status() == 200
    expect ann.answers().json_at("answers.3.is_final") == "true"
  })
}

test "if one of the answers that are sent together is refused, none is saved" {
  with_program(means_test(1000), () => {
    ann = arrive_with(`{"exactly":2}`)
    first = `"each":[{"person":1,"answer":{"exactly":500}}`
    for rest in [
      `,{"person":3,"answer":{"exactly":0}}]`,
      `,{"person":0,"answer":{"exactly":0}}]`,
      `,{"person":1,"answer":{"exactly":500}}]`,
      `,{"person":2,"answer":"yes"}]`,
      `,{"person":2,"answer":"cant_narrow"}]`,
      `,{"person":2,"answer":"cant_narrow"}],"others":{"exactly":0}`,
      `,{"person":2,"answer":{"exactly":0}}],"others":"yes"`,
      `],"others":"cant_narrow"`,
    ] {
      expect ann.answer_together("wages", "\{{first}{rest}}").status() == 400
    }

    stale = ann.answer_together("wages", "\{{first}],\"revision\":1}")
    expect stale.status() == 409 and stale.text_at("error") == "question_changed"
    expect arrive("bo").client.post("{ann.path}/answers/wages", "\{{first}]}").status() == 404
    expect ann.answer_count() == 1
  })
}

test "answering together takes an answer, and a question about each person" {
  with_program(means_test(1000), () => {
    ann = arrive("ann")
    for body in [`{}`, `{"revision":0,"each":[]}`] {
      expect ann.answer_together("wages", body).status() == 400
    }

    for question in ["people", "height", "Not%20an%20id", "q".repeat(4_000)[..]] {
      expect ann.answer_together(question, earning([(1, 2)])).status() == 400
      expect ann.answer_together(question, earning([], :exactly(2))).status() == 400
    }

    expect ann.answer_count() == 0
  })
}

test "whatever fails, answers that are sent together are all saved, or none is" {
  with_program(means_test(1000), () => {
    ann = arrive_with(`{"exactly":4}`)
    body = earning([(1, 900), (2, 600)], :exactly(0))
    reply = simulate(() => ann.answer_together("wages", body))

    saved = ann.answer_count()
    expect saved == 5 or (saved == 1 and reply.end is not :status(200))
    expect ann.share(body).is_empty() == (saved == 5)
    expect ann.listed(is_shared: false) == [1, 2] and ann.listed(is_shared: true) == [3, 4]
  })
}

test "one prompt settles who earns what, and the list says which answers are shared" {
  with_program(means_test(1000), () => {
    ann = arrive_with_two_earners()
    ann.is_matched("1500 to 2000", pay_slips: "[1,2]")
    expect ann.listed(is_shared: true) == [3, 4]

    crash_and_restart()
    expect ann.listed(is_shared: true) == [3, 4] and ann.listed(is_shared: false) == [1, 2]
    expect ann.answers().json_at("answers.0.is_shared") == "false"
  })
}

test "a newcomer is asked, and a shared answer that's replaced or withdrawn doesn't come back" {
  with_program(means_test(1000), () => {
    ann = arrive_with_two_earners()
    expect ann.say("people", `{"exactly":5}`) == 204
    expect ann.report().text_at("undecided.0.id") == "aid"
    ann.is_asked_together("wages", [5])
    expect ann.share(earning([], :exactly(100))) == [5]
    ann.is_matched("1600 to 2100", pay_slips: "[1,2,5]")

    expect ann.say("wages", `{"exactly":50}`, 3) == 204 and ann.withdraw("wages?person=3") == 204
    ann.is_asked_together("wages", [3])

    expect ann.withdraw("wages?others=true") == 204 and ann.listed(is_shared: false) == [1, 2]
    ann.is_asked_together("wages", [3, 4, 5])
    expect ann.withdraw("wages?others=true") == 404
  })
}

test "shared answers are withdrawn for just one question, and not by a request that's refused" {
  with_program(means_test(1000), () => {
    ann = arrive_with_two_earners()
    expect ann.answer_together("age", `{"others":"dont_know"}`).status() == 200
    expect ann.withdraw("wages?others=true&person=3") == 400
    expect ann.withdraw("wages?others=maybe") == 400 and ann.withdraw("wages?others=false") == 404
    path = "{ann.path}/answers/age?others=true"
    expect arrive("bo").client.delete(path).status() == 404
    expect adviser().delete(path).status() == 204 and ann.listed(is_shared: true) == [3, 4]
  })
}

test "a shared answer can decide a program with no exact number of people" {
  with_program(means_test(1000), () => {
    ann = arrive_with(`{"range":{"min":2,"max":4}}`)
    expect ann.share(earning([(1, 1100)], :range(Ends { max: 100 }))) == [2, 3, 4]
    expect ann.report().text_at("likely.0.id") == "aid"
    expect ann.is_done_together()
    expect ann.report().json_at("documents.0.people") == "[1,2]"
  })
}

test "a shared answer reaches up to 30 people, but nobody who is added after the home shrinks" {
  with_program(means_test(1000), () => {
    ann = arrive_with(`"dont_know"`)
    expect ann.share(earning([(1, 900)], :exactly(0))) == List.filled_by(29, at => at + 2)
    expect ann.report().text_at("likely.0.id") == "aid"

    expect ann.say("people", `{"exactly":2}`) == 204 and ann.say("people", `{"exactly":3}`) == 204
    expect ann.report().text_at("undecided.0.id") == "aid"
    ann.is_asked_together("wages", [3])
  })
}

test "a shared answer reaches neither the applicant nor someone whose answer isn't known" {
  with_program(means_test(1000), () => {
    ann = arrive_with(`{"exactly":3}`)
    expect ann.say("wages", `"dont_know"`, 2) == 204
    expect ann.share(`{"others":{"exactly":0}}`) == [3]
    ann.is_asked_together("wages", [1])

    expect ann.share(earning([(1, 500)], :exactly(7))).is_empty()
    expect ann.is_done_together()
    expect ann.report().text_at("undecided.0.id") == "aid"
  })
}

test "not knowing about the others takes back a shared answer only once that's withdrawn" {
  with_program(means_test(1000), () => {
    ann = arrive_with(`{"exactly":3}`)
    expect ann.share(earning([(1, 900)], :exactly(0))) == [2, 3]
    before = ann.answers().body
    expect ann.share(`{"others":"dont_know"}`).is_empty()
    expect ann.answers().body == before and ann.programs("likely") == ["aid"]

    expect ann.withdraw("wages?others=true") == 204
    expect ann.share(`{"others":"dont_know"}`) == [2, 3]
    expect ann.programs("undecided") == ["aid"]
  })
}

test "a query takes other spellings of true and false" {
  with_program(means_test(1000), () => {
    ann = arrive_with(`{"exactly":3}`)
    (joined, single) = (ann.joined_prompt().body, ann.prompt().body)
    expect joined != single
    for spelling in ["yes", "1"] { expect ann.prompt("?together={spelling}").body == joined }
    for spelling in ["false", "no", "0"] {
      expect ann.prompt("?together={spelling}").body == single
    }

    expect ann.share(earning([], :exactly(0))) == [2, 3]
    expect ann.withdraw("wages?others=1") == 204
    expect ann.answer_count() == 1 and ann.answer_to("people") is not none
  })
}

test "a shared range is narrowed for one person at a time, whose answer is then their own" {
  with_program(means_test(1000), () => {
    ann = arrive_with(`{"exactly":3}`)
    expect ann.share(earning([(1, 1000)], :range(Ends { max: 600 }))) == [2, 3]
    prompt = ann.joined_prompt()
    expect prompt.text_at("ask.question") == "wages" and prompt.int_at("ask.person") == 2
    expect prompt.contains(`"narrow"`) and not prompt.contains(`"people"`)

    expect ann.reply_to(prompt, `{"exactly":300}`) == 204
    ann.is_matched("1300 to 1900", pay_slips: "[1,2,3]")
    expect ann.listed(is_shared: true) == [3]
    expect ann.say("wages", `"cant_narrow"`, 3) == 204 and ann.listed(is_shared: true).is_empty()
  })
}

test "a shared answer is voided with its question, and takes the place of a void one" {
  with_program(means_test(1000), () => {
    ann = arrive_with_two_earners()
    remove_program("aid")
    expect put_question("wages", monthly_wages.replace("month", "week")).status() == 200
    expect ann.answer_count() == 1 and ann.withdraw("wages?others=true") == 404
    expect ann.answer_together("wages", `{"revision":0,"others":"dont_know"}`).status() == 409
    expect ann.share(`{"revision":1,"others":"dont_know"}`) == [2, 3, 4]
  })
}

test "a shared answer neither replaces one that races with it, nor outlasts a home that shrinks" {
  with_program(means_test(1000), () => {
    ann = arrive_with(`{"exactly":5}`)
    reached = simulate(only: [], () => tasks.map_index(4, i => {
      if i == 0 { expect ann.say("people", `{"exactly":4}`) == 204 }
      if i == 1 { expect ann.say("wages", `{"exactly":600}`, 2) == 204 }
      if i >= 2 { ann.share(earning([], :exactly(0))) } else { [] }
    }))

    expect reached[2].is_empty() != reached[3].is_empty()
    expect ann.listed(is_shared: false) == [2] and ann.listed(is_shared: true) == [3, 4]
  })
}
