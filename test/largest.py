#!/usr/bin/env python3
"""Runs the built server with the largest catalog and the largest home, and through a kill."""
import http.client
import json
import os
import subprocess
import time
from concurrent.futures import ThreadPoolExecutor

ADVISER = "a-token-for-this-script"
QUESTIONS, PROGRAMS, PEOPLE = 500, 200, 30


def start():
    settings = {**os.environ, "ADVISER_TOKENS": f"ada:{ADVISER}"}
    with open("server.log", "a") as log:
        server = subprocess.Popen(
            [os.environ["PROGRAM"]], env=settings, stdout=subprocess.PIPE, stderr=log
        )
    assert server.stdout.readline(), "the server didn't start"
    return server


def call(method, path, body=None, token=ADVISER, refusal=None):
    connection = http.client.HTTPConnection("127.0.0.1", int(os.environ["PORT"]), timeout=60)
    headers = {"authorization": f"Bearer {token}", "content-type": "application/json"}
    connection.request(method, path, body and json.dumps(body), headers)
    reply = connection.getresponse()
    text = reply.read()
    connection.close()
    is_expected = reply.status == refusal if refusal else reply.status < 300
    assert is_expected, (method, path, reply.status, text)
    return json.loads(text) if text else None


def timed(method, path, *rest):
    began = time.monotonic()
    result = call(method, path, *rest)
    print(f"{time.monotonic() - began:.2f} s  {method} {path}")
    return result


def income(unit):
    return {"text": "How much?", "about": "person", "kind": "money", "unit": unit}


def program(number):
    """Means tests cost the most, and 99 of them is as many as fit."""
    def condition(at):
        source = {"question": f"q{(number * 99 + at) % QUESTIONS}"}
        total = {"of": [source], "at_most": [100], "each_extra": 100}
        return {"text": "Low income", "any_of": [{"total": total}]}

    return {
        "name": f"Program {number}",
        "household": {"number": {"question": "q0", "max": 100}},
        "conditions": [condition(at) for at in range(99)],
        "documents": [{"name": "Photo ID"}],
    }


def answer_everything(path, token, person):
    for at in range(QUESTIONS):
        rough = {"question": f"q{at}", "person": person, "answer": {"range": {"max": 200}}}
        call("POST", f"{path}/answers", rough, token)


def narrow_by_one_end(path, token):
    """Everyone's range for q1 keeps its upper end."""
    at_least = {"range": {"min": 50}}
    own = [{"person": person, "answer": at_least} for person in range(1, PEOPLE + 1)]
    timed("POST", f"{path}/answers/q1", {"each": own}, token)
    answers = call("GET", f"{path}/answers", None, token)["answers"]
    narrowed = [answer["answer"] for answer in answers if answer["question"] == "q1"]
    assert narrowed == [{"range": {"min": 50, "max": 200}}] * PEOPLE


def judge_every_home(path, token):
    """The number of people says which of 50 sources count, and it's only known to be 2 or more."""
    def source(at):
        size = at % PEOPLE + 1
        who = {"number": {"question": "people", "min": size, "max": size}}
        return {"question": f"q{at + 2}", "who": who}

    total = {"of": [source(at) for at in range(50)], "at_most": [400], "each_extra": 400}
    call("PUT", "/programs/p0", {
        "name": "By size",
        "conditions": [{"text": "Low income", "any_of": [{"total": total}]}],
        "documents": [{"name": "Photo ID", "for_each": {"all_of": []}}],
    })
    call("POST", f"{path}/answers", {"question": "people", "answer": {"range": {"min": 2}}}, token)
    timed("GET", f"{path}/next", None, token)
    report = timed("GET", f"{path}/report")
    assert [found["id"] for found in report["likely"]] == ["p0"]
    assert report["documents"][0]["people"] == [1, 2] and report["documents"][0]["may_be_for_more"]
    call("PUT", "/programs/p0", program(0))


def give_up_narrowing(path, token):
    """Everyone keeps their range for q0, but the home's exact size is taken back."""
    before = call("GET", f"{path}/answers", None, token)["answers"]
    own = [{"person": person, "answer": "dont_know"} for person in range(1, PEOPLE + 1)]
    assert timed("POST", f"{path}/answers/q0", {"each": own}, token) == {"shared_with": []}
    timed("POST", f"{path}/answers", {"question": "people", "answer": "dont_know"}, token)
    kept = [{**answer, "is_final": answer["question"] in ("q0", "people")} for answer in before]
    next(answer for answer in kept if answer["question"] == "people")["answer"] = "dont_know"
    assert call("GET", f"{path}/answers", None, token)["answers"] == kept


def interview_together():
    """With nothing answered, every person's answer to every question is a part of some prompt."""
    interview = call("POST", "/interviews")
    path, token = f"/interviews/{interview['id']}", interview["token"]
    everyone, zero = list(range(1, PEOPLE + 1)), {"exactly": 0}
    call("POST", f"{path}/answers", {"question": "people", "answer": {"exactly": PEOPLE}}, token)
    timed("GET", f"{path}/next", None, token)
    ask = timed("GET", f"{path}/next?together=true", None, token)["ask"]
    assert ask["question"] == "q0" and ask["people"] == everyone
    assert len(ask["bears_on"]) == PROGRAMS

    own = [{"person": person, "answer": zero} for person in everyone]
    assert timed("POST", f"{path}/answers/q0", {"each": own}, token) == {"shared_with": []}
    for at in range(1, QUESTIONS):
        reply = call("POST", f"{path}/answers/q{at}", {"each": own[:1], "others": zero}, token)
        assert reply == {"shared_with": everyone[1:]}
    assert timed("GET", f"{path}/next?together=true", None, token) == {"done": True}

    timed("DELETE", f"{path}/answers/q1?others=true", None, token)
    assert call("GET", f"{path}/next?together=true", None, token)["ask"]["people"] == everyone[1:]


server = start()
try:
    for at in range(QUESTIONS):
        call("PUT", f"/questions/q{at}", income("a month"))
    for at in range(PROGRAMS):
        call("PUT", f"/programs/p{at}", program(at))

    interview = call("POST", "/interviews")
    path, token = f"/interviews/{interview['id']}", interview["token"]
    call("POST", f"{path}/answers", {"question": "people", "answer": {"exactly": PEOPLE}}, token)
    with ThreadPoolExecutor(10) as pool:
        list(pool.map(lambda person: answer_everything(path, token, person), range(1, PEOPLE + 1)))

    server.kill()
    server.wait()
    server = start()

    assert len(timed("GET", "/programs")) == PROGRAMS
    assert len(timed("GET", f"{path}/answers", None, token)["answers"]) == QUESTIONS * PEOPLE + 1
    ask = timed("GET", f"{path}/next", None, token)["ask"]
    assert ask["question"] == "q0" and "narrow" in ask and len(ask["bears_on"]) == PROGRAMS
    assert timed("GET", f"{path}/next?together=true", None, token)["ask"] == ask
    report = timed("GET", f"{path}/report")
    assert len(report["undecided"]) == PROGRAMS and len(report["documents"]) == 1
    narrow_by_one_end(path, token)
    give_up_narrowing(path, token)
    judge_every_home(path, token)
    timed("PUT", "/questions/q0", income("a week"), ADVISER, 409)
    timed("DELETE", path, None, token)
    interview_together()

    server.terminate()
    assert server.wait(30) == 0, "the server didn't stop cleanly"
finally:
    server.kill()
