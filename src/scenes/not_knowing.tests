// What "dont_know" keeps of an earlier answer, and what it takes back.
import tasks
import server/scenarios
import ../answers { Answer }
import ../replies { Ends }
import ../samples { between, exactly, is_among, needing }
import ./center {
  add_program, add_question, adviser, crash_and_restart, food_and_heat, monthly_wages, put_question,
  remove_program, with_programs, with_server,
}
import ./visitors { Visitor, arrive, arrive_alone, arrive_with, earning, rough_wages }

with scenarios

test "not knowing more keeps a range and its match, until another answer replaces it" {
  with_programs(food_and_heat(), () => {
    ann = arrive_alone(rough_wages)
    expect ann.is_asked("wages", `"dont_know"`, 1).contains(`"narrow"`)
    expect ann.answer_to("wages", 1) == Answer { value: between(900, 1400), is_final: true }
    expect ann.programs("likely") == ["heat"] and ann.programs("undecided") == ["food"]
    expect ann.is_done()

    kept = (ann.answers().body, ann.report().body)
    crash_and_restart()
    expect (ann.answers().body, ann.report().body) == kept and ann.is_done()
    expect ann.say("wages", `"dont_know"`, 1) == 204
    expect (ann.answers().body, ann.report().body) == kept and ann.is_done()

    expect ann.say("wages", `{"exactly":950}`, 1) == 204
    expect ann.programs("likely") == ["food", "heat"]
    expect ann.answer_to("wages", 1) == Answer { value: exactly(950), is_final: false }
  })
}

test "not knowing more leaves a program ruled out, whether the visitor or an adviser says it" {
  is_adviser = each(false, true)
  with_programs(food_and_heat(), () => {
    ann = arrive_alone(`{"range":{"min":1200,"max":2500}}`)
    speaker = if is_adviser { Visitor { ..ann, client: adviser() } } else { ann }
    expect speaker.say("wages", `"dont_know"`, 1) == 204
    expect ann.programs("ruled_out") == ["food"] and ann.programs("undecided") == ["heat"]
    expect ann.is_done()
  })
}

test "not knowing more makes a shared range that person's own, and nobody else's" {
  with_programs(food_and_heat(), () => {
    ann = arrive_with(`{"exactly":3}`)
    expect ann.share(earning([(1, 1000)], :range(Ends { max: 600 }))) == [2, 3]
    expect ann.share(`{"each":[{"person":2,"answer":"dont_know"}]}`).is_empty()
    expect ann.answer_to("wages", 2) == Answer { value: between(0, 600), is_final: true }
    expect ann.answer_to("wages", 3) == Answer { value: between(0, 600), is_shared: true }
    expect ann.programs("likely") == ["heat"]

    prompt = ann.prompt()
    expect prompt.text_at("ask.question") == "wages" and prompt.int_at("ask.person") == 3
    expect prompt.contains(`"narrow"`)
  })
}

test "not knowing more keeps a range of people" {
  with_programs(food_and_heat(), () => {
    ann = arrive_with(`{"range":{"min":2,"max":4}}`)
    expect ann.say("people", `"dont_know"`) == 204
    expect ann.answer_to("people") == Answer { value: between(2, 4), is_final: true }
    expect ann.say("wages", `{"exactly":0}`, 5) == 400
  })
}

test "not knowing more keeps a list of options" {
  with_server(() => {
    home = `{"text":"Home?","about":"household","kind":{"choice":["rent","own","none"]}}`
    add_question("home", home)
    add_program("rent", needing([:applicant(is_among("home", ["rent"]))]))
    add_program("repair", needing([:applicant(is_among("home", ["rent", "own"]))]))

    ann = arrive("ann")
    expect ann.say("home", `{"one_of":["rent","own"]}`) == 204
    expect ann.say("home", `"dont_know"`) == 204
    expect ann.programs("likely") == ["repair"] and ann.programs("undecided") == ["rent"]
    expect ann.is_done()
  })
}

test "not knowing keeps a range from 0, and not narrowing keeps an exact 0" {
  (wages, reply, kept) = each(
    (`{"range":{"min":0,"max":600}}`, `"dont_know"`, between(0, 600)),
    (`{"exactly":0}`, `"cant_narrow"`, exactly(0)),
  )
  with_programs(food_and_heat(), () => {
    ann = arrive_alone(wages)
    expect ann.say("wages", reply, 1) == 204
    expect ann.answer_to("wages", 1) == Answer { value: kept, is_final: true }
    expect ann.programs("likely") == ["food", "heat"]
  })
}

test "not knowing takes back an exact figure" {
  wages = each(`{"exactly":0}`, `{"range":{"min":0,"max":0}}`, `{"exactly":3000}`)
  with_programs(food_and_heat(), () => {
    ann = arrive_alone(wages)
    expect ann.say("wages", `"dont_know"`, 1) == 204
    expect ann.answer_to("wages", 1) == Answer { value: :unknown, is_final: true }
    expect ann.programs("undecided") == ["food", "heat"] and ann.is_done()

    saved = (ann.answers().body, ann.report().body)
    crash_and_restart()
    expect (ann.answers().body, ann.report().body) == saved and ann.is_done()
  })
}

test "not knowing takes back a shared 0 for that person alone, who then needs pay slips" {
  with_programs(food_and_heat(), () => {
    ann = arrive_with(`{"exactly":3}`)
    expect ann.share(earning([(1, 900)], :exactly(0))) == [2, 3]
    expect ann.share(`{"each":[{"person":2,"answer":"dont_know"}]}`).is_empty()
    expect ann.answer_to("wages", 2) == Answer { value: :unknown, is_final: true }
    expect ann.answer_to("wages", 3) == Answer { value: exactly(0), is_shared: true }
    expect ann.programs("undecided") == ["food", "heat"]
    expect ann.report().json_at("documents.0.people") == "[1,2]"
  })
}

test "not knowing takes back a no or a yes" {
  (reply, status) = each((`"no"`, "ruled_out"), (`"yes"`, "likely"))
  with_server(() => {
    disabled = `{"text":"Disabled?","about":"person","kind":"yes_no"}`
    add_question("disabled", disabled)
    program = needing([:applicant(is_among("disabled", ["yes"]))])
    add_program("aid", program)

    ann = arrive("ann")
    expect ann.say("disabled", reply, 1) == 204 and ann.programs(status) == ["aid"]
    expect ann.say("disabled", `"dont_know"`, 1) == 204
    expect ann.programs("undecided") == ["aid"] and ann.is_done()
  })
}

test "not knowing takes back an exact number of people, and no answer about them" {
  with_programs(food_and_heat(), () => {
    ann = arrive_with(`{"exactly":2}`)
    expect ann.share(earning([(1, 900)], :exactly(0))) == [2]
    expect ann.say("people", `"dont_know"`) == 204
    expect ann.answer_to("people") == Answer { value: :unknown, is_final: true }
    expect ann.answer_to("wages", 2) == Answer { value: exactly(0), is_shared: true }
    expect ann.programs("undecided") == ["food", "heat"]
  })
}

test "not knowing doesn't bring back a withdrawn answer" {
  with_programs(food_and_heat(), () => {
    ann = arrive_alone(rough_wages)
    expect ann.withdraw("wages?person=1") == 204 and ann.say("wages", `"dont_know"`, 1) == 204
    expect ann.answer_to("wages", 1) == Answer { value: :unknown, is_final: true }
    expect ann.programs("undecided") == ["food", "heat"] and ann.is_done()
  })
}

test "not knowing doesn't bring back a void answer" {
  with_programs(food_and_heat(), () => {
    ann = arrive_alone(rough_wages)
    for id in ["food", "heat"] { remove_program(id) }
    expect put_question("wages", monthly_wages.replace("month", "week")).status() == 200
    expect ann.say("wages", `"dont_know"`, 1) == 204
    expect ann.answer_to("wages", 1) == Answer { value: :unknown, is_final: true }
  })
}

test "not knowing neither undoes a correction that races with it, nor a withdrawal" {
  is_withdrawn = each(false, true)
  with_programs(food_and_heat(), () => {
    ann = arrive_alone(rough_wages)
    helper = Visitor { ..ann, client: adviser() }
    statuses = simulate(only: [], () => tasks.map_index(2, i => {
      if i == 0 { return ann.say("wages", `"dont_know"`, 1) }
      if is_withdrawn {
        helper.withdraw("wages?person=1")
      } else {
        helper.say("wages", `{"range":{"min":900,"max":950}}`, 1)
      }
    }))

    expect statuses == [204, 204]
    value = ann.answer_to("wages", 1)?.value else :unknown
    expect value == if is_withdrawn { :unknown } else { between(900, 950) }
  })
}
