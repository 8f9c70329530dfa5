// Listing and deleting interviews, and what one asks.
import json
import server/scenarios { wait }
import ../families { family_questions }
import ../households { MemberCount }
import ../programs { Program }
import ../samples { at_least, at_most, is_among, needing }
import ./center { add_program, add_question, adviser, with_catalog, with_server }
import ./visitors { arrive, arrive_with }

with scenarios

test "advisers list interviews, newest first" {
  with_server(() => {
    ann = arrive("ann")
    wait(1m)
    bo = arrive("bo")
    first = adviser().get("/interviews?limit=1")
    second = adviser().get("/interviews?from={first.text_at("next")}")
    expect bo.path.ends_with(first.text_at("interviews.0.id"))
    expect ann.path.ends_with(second.text_at("interviews.0.id"))
    expect ann.client.get("/interviews").status() == 403
  })
}

test "a visitor deletes only their own interview, which ends their token" {
  with_server(() => {
    (ann, bo) = (arrive("ann"), arrive("bo"))
    expect ann.client.delete(bo.path).status() == 404
    expect ann.client.delete(ann.path).status() == 204
    expect ann.client.delete(ann.path).status() == 401
    expect adviser().delete(bo.path).status() == 204
  })
}

test "an interview asks only what it needs, and for precision only at a limit" {
  with_catalog(() => {
    ann = arrive("ann")
    expect ann.is_asked("resident", `"yes"`).json_at("ask.bears_on") == `["food"]`
    _ = ann.is_asked("wages", `{"range":{"min":700,"max":950}}`, 1)
    _ = ann.is_asked("pension", `{"exactly":100}`, 1)
    _ = ann.is_asked("people", `{"exactly":2}`)
    _ = ann.is_asked("shares_meals", `"no"`, 2)
    _ = ann.is_asked("age", `{"range":{"min":30,"max":49}}`, 1)

    again = ann.is_asked("wages", `{"range":{"min":700,"max":900}}`, 1)
    expect again.json_at("ask.narrow") == `{"range":{"min":700.00,"max":950.00}}`
    expect ann.is_done()
  })
}

test "a joined prompt bears on each program that any of its answers does" {
  with_server(() => {
    for id in ["age", "home"] { add_question(id, json.encode(family_questions[id])) }

    two_members = needing([:members(MemberCount { min: 2 })])
    add_program("a", needing([:applicant(is_among("home", ["rent"]))]))
    add_program("b", needing([:applicant(at_least("age", 65))]))
    add_program("c", Program { ..two_members, household: at_most("age", 17) })

    ann = arrive_with(`{"exactly":3}`)
    ann.is_asked_together("age", [1, 2, 3])
    expect ann.joined_prompt().json_at("ask.bears_on") == `["b","c"]`

    single = ann.prompt()
    expect single.text_at("ask.question") == "home" and single.json_at("ask.bears_on") == `["a"]`
    expect ann.prompt("?together=false").body == single.body
    expect ann.prompt("?together=maybe").status() == 400

    for person in 1..=3 { expect ann.say("age", `"dont_know"`, person) == 204 }
    expect ann.joined_prompt().body == single.body
  })
}
