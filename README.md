# One Interview, Many Benefits

An HTTP service that screens a household for many aid programs at once. Advisers enter their local
programs. A visitor answers one question at a time, exactly, roughly or with "don't know". Advisers
then get the likely matches, the reasons and one list of documents to bring.

## Running it

    stet build
    export ADVISER=replace-this-with-a-long-random-token
    ADVISER_TOKENS=ada:$ADVISER tmp/main

`ADVISER_TOKENS` has a `name:token` for each adviser, separated by commas. `HOST` and `PORT` default
to 127.0.0.1 and 8080. `DATA` is the folder for its data, by default `data`.

## A first interview

In another shell, with the same `ADVISER`, enter some questions and a program:

```sh
api() { token=$1 route=$2; shift 2; curl -s "127.0.0.1:8080$route" -H "Authorization: Bearer $token" "$@"; echo; }

api $ADVISER /questions/age -X PUT --json '{"text": "How old is this person?", "about": "person", "kind": "whole_number"}'
api $ADVISER /questions/meals -X PUT --json '{"text": "Do they share your meals?", "about": "person", "kind": "yes_no"}'
api $ADVISER /questions/wages -X PUT --json '{"text": "What does this person earn?", "about": "person", "kind": "money", "unit": "dollars a month"}'

api $ADVISER /programs/food -X PUT --json '{
  "name": "Food aid",
  "household": {"choice": {"question": "meals", "one_of": ["yes"]}},
  "conditions": [{
    "text": "The income is low, or someone is 60 or over",
    "any_of": [
      {"total": {"of": [{"question": "wages", "percent": 80}], "at_most": [1200, 1700], "each_extra": 450}},
      {"members": {"who": {"number": {"question": "age", "min": 60}}, "min": 1}}
    ]
  }],
  "documents": [
    {"name": "Photo ID"},
    {"name": "Pay slips", "for_each": {"number": {"question": "wages", "min": 0.01}}}
  ]
}'
```

Anyone may start an interview, and gets its token once. Here two answers are enough for a match:

```sh
started=$(curl -s -X POST 127.0.0.1:8080/interviews)
id=$(echo "$started" | sed 's/.*"id":"\([^"]*\)".*/\1/')
visitor=$(echo "$started" | sed 's/.*"token":"\([^"]*\)".*/\1/')

api $visitor /interviews/$id/next
api $visitor /interviews/$id/answers --json '{"question": "wages", "person": 1, "answer": {"range": {"min": 900, "max": 1400}}}'
api $visitor /interviews/$id/next
api $visitor /interviews/$id/answers --json '{"question": "people", "answer": {"exactly": 1}}'
api $visitor /interviews/$id/next
api $ADVISER /interviews/$id/report
```

## Routes

| Route | Who | What for |
|-|-|-|
| `GET /questions`, and `PUT` or `DELETE /questions/:id` | advisers | What may be asked |
| `GET /programs`, and `GET`, `PUT` or `DELETE /programs/:id` | advisers | The programs |
| `POST /interviews` | anyone | Start an interview |
| `GET /interviews?limit=50&from=CURSOR` | advisers | List them, newest first. `next` is the cursor |
| `GET /interviews/:id/next` | its visitor, advisers | The question to `ask`, or `"done": true` |
| `GET` or `POST /interviews/:id/answers` | its visitor, advisers | List answers, or give or correct one |
| `DELETE /interviews/:id/answers/:question?person=2` | its visitor, advisers | Withdraw an answer |
| `GET /interviews/:id/report` | advisers | `likely`, `undecided`, `ruled_out` and `documents` |
| `DELETE /interviews/:id` | its visitor, advisers | Delete it, with its answers |
| `GET /healthz` | anyone | A health check |

**A question** is `about` the `"household"` or each `"person"`. Its `kind` is `"yes_no"`,
`"whole_number"`, `"money"` or `{"choice": ["rent", "own"]}`. The question `people`, of how many live
in the home, is built in. They're numbered from 1, who is the applicant.

**An answer** is `"yes"`, `"no"`, `{"option": "rent"}`, `{"one_of": ["rent", "own"]}`,
`{"exactly": 40}`, `{"range": {"min": 30, "max": 49}}` (either end may be left out) or
`"dont_know"`. When a question comes back with the earlier answer in `narrow`, reply with a narrower
one, or with `"cant_narrow"` to keep it as it is.

**A rule** is about one person. It's `{"number": {"question", "min", "max"}}`,
`{"choice": {"question", "one_of"}}`, or a list of rules under `all_of`, `any_of` or `none_of`.

**A program** has a `household` rule for who belongs besides the applicant. By default that's everyone
in the home, and `{"any_of": []}` is nobody. All of its `conditions` must be met, each by any one of
its tests:

| Test | It's met if |
|-|-|
| `{"applicant": RULE}` | The applicant meets the rule. Use this for the household's questions too |
| `{"members": {"who": RULE, "min", "max"}}` | That many members meet the rule |
| `{"total": {"of": [SOURCE], "at_most": [LIMIT], "each_extra"}}` | The members' money is at most the limit for 1, 2, … members. Each member beyond the list adds `each_extra` |

A source is a money `question` about each person. It counts for the members who meet its `who`, as
(answer × `times` − `disregard`) × `percent`, and never below 0. Those four are optional.

**A document** is needed `when` the applicant meets a rule, or `for_each` member who meets one, or with
neither, always. In the report, `is_certain` marks those that a likely match surely needs.

## What's proved and what's tested

Proved, for every program and every set of answers:
- A household that really qualifies is never ruled out, and one that doesn't is never a likely match,
  whatever the truth is behind its ranges, its "don't know"s and the questions that it wasn't asked.
  This assumes that what it did say is true.
- "Don't know" is turned into an answer that has no value.
- The question that's chosen is an open topic of an undecided program, and never one that the visitor
  has said they can't answer. No other such question is open in more programs, and the interview ends
  only when there's none. That the right topics are found to be open is only tested, apart from the
  next line.
- A rule leaves a topic open only if its answer has values on both sides of one of the rule's checks.
  For the amounts in a total, and the number of people, that's only tested.
- Only its visitor or an adviser is given the right to read an interview's answers. Working out who a
  token belongs to is only tested.

Checked on every change: only advisers edit the catalog, only its visitor or an adviser edits an
interview, and a deleted interview leaves no answers.

Only tested: that exact answers decide every program (against a plain model, on random families and
programs), saving and loading answers, the checks on a new program, the report with its reasons and
documents, and the routes, including races, crashes and the largest catalog.
