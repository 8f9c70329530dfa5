# One Interview, Many Benefits

An HTTP service that screens a household for many aid programs at once. Advisers enter their local
programs. A visitor answers one question at a time, exactly, roughly or with "don't know". Advisers
then get the likely matches, the reasons and one list of documents to bring.

## Running it

    stet build
    export ADVISER=replace-this-with-a-long-random-token
    ADVISER_TOKENS=ada:$ADVISER tmp/main

`ADVISER_TOKENS` has a `name:token` for each adviser, separated by commas. `HOST` and `PORT` default
to 127.0.0.1 and 8080. `DATA` is the folder for its data, by default `data`. Behind a proxy, set
`STET_BEHIND_PROXY` to `https` or `http`, or all visitors share one address's limit on new interviews.

Anyone who can reach the server may start an interview, which is kept until it's deleted. All of them
are held in memory, so only the center's visitors should be able to reach it.

The most extreme catalog that the limits in NOTES.md allow is too slow to use. With 200 programs of two
12-source totals, a question takes about 0.1 s. With 200 programs that each read one answer in 100
checks or more, it can take 10 to 25 s, and the report may time out.

## A first interview

In another shell, with the same `ADVISER`, enter some questions and a program:

```sh
api() { token=$1 route=$2; shift 2; curl -s "127.0.0.1:8080$route" -H "Authorization: Bearer $token" "$@"; echo; }

api $ADVISER /questions/age -X PUT --json '{"text": "How old is this person?", "about": "person", "kind": "whole_number"}'
api $ADVISER /questions/meals -X PUT --json '{"text": "Do they share your meals?", "about": "person", "kind": "yes_no"}'
api $ADVISER /questions/wages -X PUT --json '{"text": "What does this person earn?", "about": "person", "kind": "money", "unit": "dollars a month"}'

api $ADVISER /programs/food -X PUT --json '{
  "name": "Food aid",
  "household": {"choice": {"question": "meals", "one_of": ["yes"]}},
  "conditions": [{
    "text": "The income is low, or someone is 60 or over",
    "any_of": [
      {"total": {"of": [{"question": "wages", "percent": 80}], "at_most": [1200, 1700], "each_extra": 450}},
      {"members": {"who": {"number": {"question": "age", "min": 60}}, "min": 1}}
    ]
  }],
  "documents": [
    {"name": "Photo ID"},
    {"name": "Pay slips", "for_each": {"number": {"question": "wages", "min": 0.01}}}
  ]
}'
```

Anyone may start an interview, and gets its token once. Here two answers are enough for a match:

```sh
started=$(curl -s -X POST 127.0.0.1:8080/interviews)
id=$(echo "$started" | sed 's/.*"id":"\([^"]*\)".*/\1/')
visitor=$(echo "$started" | sed 's/.*"token":"\([^"]*\)".*/\1/')

api $visitor /interviews/$id/next
api $visitor /interviews/$id/answers --json '{"question": "wages", "person": 1, "revision": 0, "answer": {"range": {"min": 900, "max": 1400}}}'
api $visitor /interviews/$id/next
api $visitor /interviews/$id/answers --json '{"question": "people", "revision": 0, "answer": {"exactly": 1}}'
api $visitor /interviews/$id/next
api $ADVISER /interviews/$id/report
```

## The whole home at once

With `together=true`, a question about each person is asked once. Here a family of four is asked who
earns what, and the applicant says "I do, and nobody else":

```sh
started=$(curl -s -X POST 127.0.0.1:8080/interviews)
id=$(echo "$started" | sed 's/.*"id":"\([^"]*\)".*/\1/')
visitor=$(echo "$started" | sed 's/.*"token":"\([^"]*\)".*/\1/')

api $visitor /interviews/$id/answers --json '{"question": "people", "answer": {"exactly": 4}}'
api $visitor "/interviews/$id/next?together=true"   # wages, with "people": [1, 2, 3, 4]
api $visitor /interviews/$id/answers/wages --json '{
  "revision": 0,
  "each": [{"person": 1, "answer": {"range": {"min": 1600, "max": 2000}}}],
  "others": {"exactly": 0}
}'                                                  # {"shared_with": [2, 3, 4]}
api $visitor "/interviews/$id/next?together=true"   # meals, with "people": [2, 3, 4]
api $visitor /interviews/$id/answers/meals --json '{"revision": 0, "others": "yes"}'
api $visitor "/interviews/$id/next?together=true"   # {"done": true}
api $ADVISER /interviews/$id/report
```

**A joined prompt** has `people` in place of `person`. That's everyone known to live in the home who
has no answer to the question, and whose answer bears on an undecided program. `bears_on` has each
program that any of those answers bears on, and the prompt that bears on the most is asked. A
household's question is asked as usual, and so is narrowing, one person at a time.

**Answers that are sent together** are all saved, or none is. Each field is optional, and each answer in
`each` is that person's own. A stale `revision` gets 409. A request gets 400 if it has no answer, the
question is unknown or about the household, a person is given twice or can't be in the home, `others`
is `"cant_narrow"`, or any answer would be refused alone, even an `others` that would reach nobody.

**A shared answer,** `others`, reaches everyone who may live in the home when it's saved, up to 30,
whether or not a prompt listed them. It never reaches the applicant, or anyone who has an answer to
that question, even `"dont_know"` or an earlier shared one. `shared_with` says whom it reached.
- It counts as each person's own would, and is listed for each of them with `is_shared` true.
- A later answer for one of them is their own, and changes nobody else's. So is one that
  `"cant_narrow"` or `"dont_know"` keeps. Withdrawing a person's answer leaves them with none.
- It's deleted when the home shrinks, and voided when its question changes, like any answer. Someone
  who is added to the home later is asked.

## Routes

| Route | Who | What for |
|-|-|-|
| `GET /questions`, and `PUT` or `DELETE /questions/:id` | advisers | What may be asked |
| `GET /programs`, and `GET`, `PUT` or `DELETE /programs/:id` | advisers | The programs |
| `POST /interviews` | anyone | Start an interview |
| `GET /interviews?limit=50&from=CURSOR` | advisers | List them, newest first. `next` is the cursor |
| `GET /interviews/:id/next` | its visitor, advisers | The question to `ask`, or `"done": true`. `?together=true` joins prompts |
| `GET` or `POST /interviews/:id/answers` | its visitor, advisers | List answers, or give or correct one |
| `POST /interviews/:id/answers/:question` | its visitor, advisers | Answer for several people at once |
| `DELETE /interviews/:id/answers/:question?person=2` | its visitor, advisers | Withdraw an answer |
| `DELETE /interviews/:id/answers/:question?others=true` | its visitor, advisers | Withdraw its shared answers. It gets 404 if there are none, and 400 with `person` |
| `GET /interviews/:id/report` | advisers | `likely`, `undecided`, `ruled_out` and `documents` |
| `DELETE /interviews/:id` | its visitor, advisers | Delete it, with its answers |
| `GET /healthz` | anyone | A health check |

**A question** is `about` the `"household"` or each `"person"`. Its `kind` is `"yes_no"`,
`"whole_number"`, `"money"` or `{"choice": ["rent", "own"]}`. The question `people`, of how many live
in the home, is built in. They're numbered from 1, who is the applicant. A question may have a `unit`.
While any program reads it, in its household rule, conditions or documents, adding, changing or
removing that unit gets 409 `in_use`.

**An answer** is `"yes"`, `"no"`, `{"option": "rent"}`, `{"one_of": ["rent", "own"]}`,
`{"exactly": 40}`, `{"range": {"min": 30, "max": 49}}` (either end may be left out) or
`"dont_know"`. When a question comes back with the earlier answer in `narrow`, reply with a narrower
one, or with `"cant_narrow"` to keep it as it is. Send back the prompt's `revision` too. If the
question has changed its meaning since it was asked, the answer then gets 409, and isn't saved.

**A range with just one end narrows the earlier answer,** if that end is strictly between the earlier
ones. The other end is then kept, so 900 to 1,400 and then "at least 1,100" is 1,100 to 1,400. That holds
for every number, alone or in `each`, whether or not a prompt asked, and also if the earlier answer is
shared or final. Any other range replaces the earlier answer. So to correct a range, give both ends, or
withdraw it first.

**`"dont_know"` replaces an exact answer, and keeps a rough one,** whether that's the person's own or
shared, whether it's sent alone or in `each`, and whether or not a prompt asked. Exact means one option,
yes, no, one figure, or a range with equal ends. `"cant_narrow"` keeps either kind. Where there's no
earlier answer, or it's void or withdrawn, `"dont_know"` itself is saved. Either way the answer is listed
with `is_final` true, and isn't asked again. Any other answer can still replace it. To take back a rough
answer, withdraw it.

The service is for homes of 1 to 30 people. An answer to `people` that's over 30, or a range whose upper
end is, gets 400, and any earlier answer stands. An upper end that's left out, and isn't kept from the
earlier answer, is shown as 1,000,000,000. Either way it means up to 30, and so does one over 30 that's
already saved.

**A rule** is about one person. It's `{"number": {"question", "min", "max"}}`,
`{"choice": {"question", "one_of"}}`, or a list of rules under `all_of`, `any_of` or `none_of`.

**A program** has a `household` rule for who belongs besides the applicant. By default that's everyone
in the home, and `{"any_of": []}` is nobody. All of its `conditions` must be met, each by any one of
its tests:

| Test | It's met if |
|-|-|
| `{"applicant": RULE}` | The applicant meets the rule. Use this for the household's questions too |
| `{"members": {"who": RULE, "min", "max"}}` | That many members meet the rule |
| `{"total": {"of": [SOURCE], "at_most": [LIMIT], "each_extra"}}` | The members' money is at most the limit for 1, 2, … members. Each member beyond the list adds `each_extra` |

A count's `min` defaults to 0, and its `max` to 30. One that accepts all of 0 to 30 would match everyone,
so its program gets 400 `invalid_program`.

A source is a money `question` about each person. It counts for the members who meet its `who`, as
(answer × `times` − `disregard`) × `percent`, and never below 0. Those four are optional.

**A document** is needed `when` the applicant meets a rule, or `for_each` member who meets one, or with
neither, always. In the report, bring one for each of its `people`, and one `for_household` if that's
true. `is_certain` marks those that a likely match surely needs, for at least one of them. `people` has only
those who are known to live in the home. `may_be_for_more` is true if a program that isn't ruled out may
need the document for someone else who may live there, by all that's been said about them. Nothing is
asked just for a document, so answer `people` to get the whole list.

## Rough answers

One answer may leave open which of a total's sources count for a person, as an age does if wages count
in full from 18 and by half up to 17. That person then adds from the least to the most that they
really could, so wages of 600 to 900 add 300 to 900. Whole numbers have nothing between them. The
verdict, the reason's figures and what's asked all go by this.

Where one answer about the household is all that leaves open which sources count, it's the same answer
for everyone. Say that wages count if they rent and benefits if they own, and that one member has just
wages of 700 to 800, and the other just benefits of 700 to 800. The total is then 700 to 800. If that
answer is `people`, it's also the number of those whose money may count.

A range is narrowed only when it straddles a limit, with these exceptions. Each can cost a needless
question or leave a program undecided, but none gives a wrong verdict.
- Where two or more answers leave open which sources count for one person, their sources are judged
  one by one. The same wages may then be counted twice at the top, and not at all at the bottom.
- Where an answer about the household is open, and so is another that says which of anyone's sources
  count, each person is judged separately. The household may then be taken to rent for one member and to
  own for the next. That includes the unknown answers of someone who only may live in the home.
- Who belongs to the household is judged for each person separately, and separately from which sources
  count, even if one answer about the household decides both.
- Other checks are judged one by one. So a condition of "under 18, or 18 and over" stays open until
  the age is on one side.
- A total is taken to be any amount from its least to its most.

## What's proved and what's tested

The proofs are about calls that return, and take the store's and the libraries' word for what they do.
That the right things are passed between the proved parts, and the JSON in and out, are only tested.

**Verdicts.** Proved, for every program and every set of answers:
- A household that really qualifies is never ruled out, and one that doesn't is never a likely match,
  whatever the truth is behind its ranges, its "don't know"s and the questions that it wasn't asked.
  This assumes that what it did say is true, that the home has 1 to 30 people, that no number is
  over 1,000,000,000, and that each true answer is one that its question takes, such as a whole age.
- Rough answers are enough. A program is a likely match if each condition is met by a test whose
  answers straddle no limit. It's ruled out if all the tests of one condition fail, and their answers
  straddle no limit. For a count or a total, this is proved only where the number of people is exact,
  and there's no doubt about who counts.

Only tested: that rough answers decide a count or a total in other cases too, apart from the exceptions
under "Rough answers". So is that, where one answer leaves open which sources count, a person could
really add the least and the most that are shown, and that the whole household could if that answer is
about the household.

**Questions.** Proved:
- What's asked is needed by an undecided program, for a condition and a test that are still open. It's
  about the household or someone known to live in the home, and its answer isn't final.
- Only something that's still uncertain is asked. It's an answer that could fall on either side of a
  check, an amount that could add more or less to a total, or a number of people that isn't exact.
- If an answer about the household, or about someone known to live there, could change a program's
  result by itself, its question bears on that program. This leaves out narrowing an amount in a total.
- No other question that may be asked bears on more programs, and the interview ends only when there's
  none left.
- Everyone in a joined prompt is known to live in the home, and is asked something that bears on an
  undecided program. The prompt leaves out no such person who has no answer to its question, and names
  just the programs that their answers bear on. No other prompt bears on more. The interview ends at
  the same point whether or not prompts are joined.

Only tested: that an amount in a total is narrowed when that could decide the total. So is that an amount
or the number of people isn't narrowed needlessly, which is tried for programs that read no answer
twice, and for totals where one answer leaves open which sources count. For the number of people, that
answer has to be another. The order in a tie, the order of a prompt's lists, and that a joined prompt for
one person has `people`, are only tested too.

**Answers.** Proved:
- A reply is saved as it was meant, with nothing added or left out.
- A range with one end, strictly inside the earlier answer, is saved as what both allow. Any other range
  is saved as it was sent, though a number of people starts at 1.
- A reply that suits its question is accepted, if it's about the household or someone who may live in
  the home. A number of people must also fit a home of 1 to 30. Refusing a figure or an upper end over
  30 is proved, but refusing 0 or "at least 31" isn't.
- "Don't know" never leaves a zero or a no, whether it's sent alone or in `each`, or for those whom
  `others` reaches.
- Alone or in `each`, it keeps a rough answer as it was. After an exact one, or none, it's saved as
  unknown. Either way the answer is then final and the person's own, so it isn't asked again. It's never
  refused because of the earlier answer, and loses no other answer about the household or anyone who
  may live in it.
- Saving or withdrawing an answer changes no other, except that a home which shrinks loses the answers
  about those beyond it.
- Answers that are sent together are refused for just the reasons under "The whole home at once".
  Otherwise each is saved as it was meant.
- A shared answer reaches just those, besides the applicant, who may live in the home and have no
  answer, so it never replaces one. A later answer for one of them is their own. Withdrawing the shared
  answers to a question removes them all, and nothing else.
- An interview is loaded with just its own saved answers that aren't void. Nothing is filled in.

Only tested: that a stale `revision` is refused, that "don't know" to a request for precision changes no
verdict, and that a shared answer leads to the same prompts and report as a person's own. So is that a
refusal or a crash never saves just some of the answers that were sent together, and that narrowing a
range by one end loses no likely match.

**The report.** Proved:
- Each program is on the list for its status, and on no other.
- Among the people known to live in the home, those listed as members really belong, and everyone who
  belongs is listed as a member or a possible member.
- Whatever the truth is, the list has every document that's needed by a program which isn't ruled out.
  Each names that program, and the household or the known people whom it's for. If it's for anyone
  else in the home, it says that it may be for more. None is listed twice.

Only tested: that nobody else is listed as a member, and that exact answers leave no possible
members. So are each condition's `met`, the reasons with their figures, `is_certain`, that no needless
document is listed, and the order of each list. So is that `may_be_for_more` isn't true needlessly, which
is tried with exact answers about everyone who may live in the home.

**Access.** Proved:
- Only its visitor or an adviser is given the right to read an interview's answers. Working out who a
  token belongs to is only tested.
- An answer in another interview makes no difference to a visitor's next question, joined or not,
  to their list of answers, or to a refusal of either (src/privacy.stet). For the other routes that's
  only tested, and nothing covers how long a reply takes.

**Saved data.** Proved for every route, and checked again on every change:
- Only advisers edit the catalog, and only its visitor or an adviser edits an interview or its answers.
- An answer is saved only in an interview that exists, and to a question that does. A deleted
  interview leaves no answers.
- Deleting one of the center's own questions, or changing anything but its text, voids its answers for
  good.
- No edit to a question changes its unit while a program reads it. Finding the programs that read it
  is only tested.

The limits of 500 questions and 200 programs aren't proved, but are checked on every change. Only
tested: that a program fits its questions, that a count with no limits is refused, that a question which
a program reads can't be deleted, and that only the text of `people` can change.

**The tests** that go beyond examples compare the service with a plain model, src/families.tests:

| File | What it tries |
|-|-|
| src/model.tests | Whole interviews of random families of up to 30, which exact answers always decide, with single and with joined prompts, "don't know" to each request for precision, and ranges narrowed by one end |
| src/small_worlds.tests | Every family that fits some rough answers, for programs of one test and homes of up to 4, to see which answers matter |
| src/one_open_answer.tests | Every value that a person's answers allow, for the least and the most that they add to a total, and the same for a household's answer and its whole total |
| src/clear_answers.tests | Answers widened as far as no limit is straddled, after which nothing may be asked |
| src/reports.tests | The report's lists, members, figures and documents |
| src/visits.tests | Visits to the running server, with shared answers, corrections, withdrawals, homes that shrink, questions that change and crashes |

src/main.tests also has races, disk faults, access, leaks and random requests, and test/largest.py
runs the built server on a full catalog of means tests.
