// The number of people in the home.
import tasks
import server/scenarios
import ../answers { Answer }
import ../households { MemberCount }
import ../rules { NumberCheck }
import ../samples { at_least, exactly, needing }
import ./center { means_test, with_catalog, with_program, with_server }
import ./visitors { arrive, arrive_with }

with scenarios

test "a range of people can't go past 30, unless it has no upper end" {
  with_server(() => {
    ann = arrive_with(`{"exactly":4}`)
    for range in [`{"min":25,"max":40}`, `{"max":31}`, `{"min":25,"max":999999999}`] {
      expect ann.say("people", `{"range":` + range + "}") == 400
    }

    expect ann.answers().json_at("answers.0.answer") == `{"range":{"min":4.00,"max":4.00}}`
    for range in [`{"min":25,"max":30}`, `{"min":25}`, `{"min":25,"max":1000000000}`] {
      expect ann.say("people", `{"range":` + range + "}") == 204
    }
  })
}

test "a number of people that no home has is refused, and the earlier answer stands" {
  with_program(means_test(1000), () => {
    ann = arrive_with(`{"exactly":2}`)
    for reply in [`{"range":{"min":31}}`, `{"range":{"max":0}}`] {
      expect ann.refusal("people", reply) == "a home has 1 to 30 people"
    }

    expect ann.refusal("people", `{"exactly":31.5}`) == "this question takes whole numbers"
    expect ann.answer_to("people") == Answer { value: exactly(2) }
  })
}

test "a home has at least its applicant, though nothing is said" {
  with_program(needing([:members(MemberCount { min: 1 })]), () => {
    ann = arrive("ann")
    expect ann.programs("likely") == ["aid"] and ann.is_done()
  })
}

test "a program for over 30 people is ruled out only by an answer" {
  with_program(needing([:applicant(at_least("people", 31))]), () => {
    ann = arrive("ann")
    expect ann.programs("undecided") == ["aid"]
    expect ann.say("people", `{"range":{"min":25}}`) == 204
    expect ann.programs("ruled_out") == ["aid"]
  })
}

test "a home of at least 25 is taken for one of 25 to 30" {
  large = needing([:applicant(:number(NumberCheck { question: "people", min: 20, max: 30 }))])
  with_program(large, () => {
    ann = arrive_with(`{"range":{"min":25}}`)
    expect ann.programs("likely") == ["aid"] and ann.is_done()
  })
}

test "a home of at most two isn't taken for one that may be empty" {
  small = needing([:applicant(:number(NumberCheck { question: "people", min: 1, max: 2 }))])
  with_program(small, () => {
    ann = arrive("ann")
    _ = ann.is_asked("people", `{"range":{"max":2}}`)
    expect ann.programs("likely") == ["aid"] and ann.is_done()
  })
}

test "a person who is taken out of the home takes their answers along" {
  with_catalog(() => {
    ann = arrive("ann")
    for person in 1..=3 { expect ann.say("age", `{"exactly":40}`, person) == 204 }
    expect ann.say("people", `{"range":{"max":2}}`) == 204
    expect ann.say("age", `{"exactly":40}`, 3) == 400
    expect ann.answer_count() == 3 and not ann.answers().contains(`"person":3`)
  })
}

test "an answer about someone can't slip past their removal" {
  with_catalog(() => {
    ann = arrive("ann")
    statuses = simulate(only: [], () => tasks.map_index(2, i => {
      if i == 0 { ann.say("people", `{"exactly":1}`) } else { ann.say("age", `{"exactly":9}`, 2) }
    }))

    expect statuses[0] == 204 and ann.answer_count() == 1
  })
}
