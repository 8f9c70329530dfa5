// Ranges that give just one end, which may narrow an earlier answer.
import server/scenarios
import ../answers { Answer }
import ../samples { between }
import ./center { food_and_heat, with_programs }
import ./visitors { arrive_alone, arrive_with, rough_wages }

with scenarios

test "a range with just one end, inside the earlier one, keeps the other end" {
  (earlier, reply, narrowed) = each(
    (rough_wages, `{"range":{"min":1100}}`, between(1100, 1400)),
    (`{"range":{"min":1200,"max":2500}}`, `{"range":{"max":1900}}`, between(1200, 1900)),
    (`{"range":{"min":1200}}`, `{"range":{"max":1900}}`, between(1200, 1900)),
  )
  is_final = each(false, true)
  with_programs(food_and_heat(), () => {
    ann = arrive_alone(earlier)
    if is_final { expect ann.say("wages", `"cant_narrow"`, 1) == 204 }
    expect ann.say("wages", reply, 1) == 204
    expect ann.answer_to("wages", 1) == Answer { value: narrowed, is_final: false }
    expect ann.programs("ruled_out") == ["food"] and ann.programs("likely") == ["heat"]
    expect ann.is_done()
  })
}

test "one end narrows a number of people, or a shared range for one person" {
  with_programs(food_and_heat(), () => {
    ann = arrive_with(`{"range":{"min":2,"max":4}}`)
    expect ann.say("people", `{"range":{"min":3}}`) == 204
    expect ann.answer_to("people") == Answer { value: between(3, 4) }

    expect ann.share(`{"others":{"range":{"min":100,"max":600}}}`) == [2, 3, 4]
    expect ann.share(`{"each":[{"person":2,"answer":{"range":{"max":300}}}]}`).is_empty()
    expect ann.answer_to("wages", 2) == Answer { value: between(100, 300) }
    expect ann.answer_to("wages", 3) == Answer { value: between(100, 600), is_shared: true }

    expect ann.say("people", `{"range":{"min":2}}`) == 204
    expect ann.say("people", `{"range":{"max":31}}`) == 400
    expect ann.say("people", `{"range":{"max":3}}`) == 204
    expect ann.answer_to("people") == Answer { value: between(2, 3) }
    expect ann.listed(is_shared: true) == [3]
  })
}

test "any other range is saved just as it was sent" {
  (earlier, reply, saved) = each(
    (rough_wages, `{"min":900}`, between(900, 1_000_000_000)),
    (rough_wages, `{"min":1400}`, between(1400, 1_000_000_000)),
    (rough_wages, `{"max":800}`, between(0, 800)),
    (rough_wages, `{"max":900}`, between(0, 900)),
    (rough_wages, `{"max":1400}`, between(0, 1400)),
    (rough_wages, `{"min":0,"max":1000}`, between(0, 1000)),
    (rough_wages, `{"min":1100,"max":1000000000}`, between(1100, 1_000_000_000)),
    (rough_wages, `{}`, between(0, 1_000_000_000)),
    (`{"exactly":0}`, `{"min":0}`, between(0, 1_000_000_000)),
  )
  with_programs(food_and_heat(), () => {
    ann = arrive_alone(earlier)
    expect ann.say("wages", `{"range":` + reply + "}", 1) == 204
    expect ann.answer_to("wages", 1) == Answer { value: saved }
  })
}

test "a withdrawn range lends no end" {
  with_programs(food_and_heat(), () => {
    ann = arrive_alone(rough_wages)
    expect ann.withdraw("wages?person=1") == 204
    expect ann.say("wages", `{"range":{"min":1100}}`, 1) == 204
    expect ann.answer_to("wages", 1) == Answer { value: between(1100, 1_000_000_000) }
  })
}
