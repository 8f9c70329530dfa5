# One Interview, Many Benefits

This HTTP service helps an advice center screen a household for many aid programs at once. Advisers
enter their local programs. A visitor then answers one question at a time, exactly, roughly or with
"don't know", and is asked to be more precise only where it matters. Advisers get a report of the likely
matches, with the reasons and one list of documents to bring.

## Running it

```sh
stet build
ADVISER_TOKENS=ada:replace-this-with-a-long-random-token tmp/main
```

The server listens on 127.0.0.1:8080, and keeps its data in the folder `data`. Read "Running it for a
center", below, before real visitors use it.

## A first interview

In another shell, act as the adviser, and enter three questions and a program. Here the household is
those who share the applicant's meals. It qualifies if 80% of its wages is within a limit for its size,
or if a member is 60 or over.

```sh
adviser=replace-this-with-a-long-random-token
api() { token=$1 route=$2; shift 2; curl -s "127.0.0.1:8080$route" -H "Authorization: Bearer $token" "$@"; echo; }

api $adviser /questions/age -X PUT --json '{"text": "How old is this person?", "about": "person", "kind": "whole_number"}'
api $adviser /questions/meals -X PUT --json '{"text": "Do they share your meals?", "about": "person", "kind": "yes_no"}'
api $adviser /questions/wages -X PUT --json '{"text": "What does this person earn?", "about": "person", "kind": "money", "unit": "dollars a month"}'

api $adviser /programs/food -X PUT --json '{
  "name": "Food aid",
  "household": {"choice": {"question": "meals", "one_of": ["yes"]}},
  "conditions": [{
    "text": "The income is low, or someone is 60 or over",
    "any_of": [
      {"total": {"of": [{"question": "wages", "percent": 80}], "at_most": [1200, 1700], "each_extra": 450}},
      {"members": {"who": {"number": {"question": "age", "min": 60}}, "min": 1}}
    ]
  }],
  "documents": [{"name": "Pay slips", "for_each": {"number": {"question": "wages", "min": 0.01}}}]
}'
```

Now act as a visitor. Start an interview, which gives you its id and a token, and get the first prompt.

```sh
begin() {
  started=$(curl -s -X POST 127.0.0.1:8080/interviews)
  id=$(echo "$started" | sed 's/.*"id":"\([^"]*\)".*/\1/')
  visitor=$(echo "$started" | sed 's/.*"token":"\([^"]*\)".*/\1/')
}

begin
api $visitor /interviews/$id/next
```

It asks about person 1, who is the applicant. The server prints each reply on one line.

```json
{"done": false, "ask": {"question": "wages", "person": 1, "revision": 0,
  "text": "What does this person earn?", "kind": "money", "unit": "dollars a month", "bears_on": ["food"]}}
```

Answer with a range. The next prompt asks how many people live in the home, and after that there is
nothing left to ask, so the adviser reads the report.

```sh
api $visitor /interviews/$id/answers --json '{"question": "wages", "person": 1, "revision": 0, "answer": {"range": {"min": 900, "max": 1400}}}'
api $visitor /interviews/$id/next   # asks "people"
api $visitor /interviews/$id/answers --json '{"question": "people", "revision": 0, "answer": {"exactly": 1}}'
api $visitor /interviews/$id/next   # {"done":true}
api $adviser /interviews/$id/report
```

The whole range is within the limit, so nobody had to give an exact figure or an age.

```json
{
  "likely": [{
    "id": "food", "name": "Food aid", "members": [1], "possible_members": [],
    "conditions": [{"text": "The income is low, or someone is 60 or over", "met": "yes", "reasons": [
      {"met": "yes", "text": "Counts wages. For a household of 1, the total is 720 to 1120 and the limit is 1200."},
      {"met": "open", "text": "Needs at least 1 in the household with age at least 60. The count is 0 to 1."}
    ]}],
    "to_find_out": []
  }],
  "undecided": [],
  "ruled_out": [],
  "documents": [{"name": "Pay slips", "is_certain": true, "for_household": false, "people": [1],
    "may_be_for_more": false, "programs": ["food"]}]
}
```

A larger family can be asked each question once for everyone. In this home of four, the applicant is the
only earner, and they all eat together.

```sh
begin
api $visitor /interviews/$id/answers --json '{"question": "people", "answer": {"exactly": 4}}'
api $visitor "/interviews/$id/next?together=true"   # asks "wages", with "people":[1,2,3,4]
api $visitor /interviews/$id/answers/wages --json '{
  "revision": 0,
  "each": [{"person": 1, "answer": {"range": {"min": 1600, "max": 2000}}}],
  "others": {"exactly": 0}
}'                                                  # {"shared_with":[2,3,4]}
api $visitor "/interviews/$id/next?together=true"   # asks "meals", with "people":[2,3,4]
api $visitor /interviews/$id/answers/meals --json '{"revision": 0, "others": "yes"}'
api $visitor "/interviews/$id/next?together=true"   # {"done":true}
```

## Running it for a center

`ADVISER_TOKENS` has a `name:token` for each adviser, separated by commas. `HOST`, `PORT` and `DATA` set
the address and the data folder. Behind a proxy, set `STET_BEHIND_PROXY` to `https` or `http`, or all
visitors will share one address's limit on new interviews.

Let only the center's visitors reach the server. Anyone who can reach it may start an interview, and
each one is held in memory until it's deleted. A deleted interview's answers can stay in the data folder
for up to a day.

Rewording a question keeps its answers, so a change of meaning needs a new unit or a new id. Any change
but rewording voids the answers, and even reordering a choice's options does.

With 200 programs of two 12-source totals, a question takes about 0.1 s. The most extreme catalog that
the limits in NOTES.md allow is too slow to use. With 200 programs that each read one answer in 100
checks or more, a question can take 10 to 25 s, and the report may time out.

## What's proved and what's tested

A proof covers every input, for the calls that return, and trusts the store and the libraries. The JSON
in and out is only tested, and so is that the right things are passed between the proved parts. The
reference below explains the terms that are used here.

### Verdicts
These are proved:
- A household that really qualifies is never ruled out, and one that doesn't is never a likely match,
  whatever lies behind its ranges, its "don't know"s and the questions that it wasn't asked. This assumes
  that what it said is true, that the home has 1 to 30 people, that no number is over 1,000,000,000, and
  that each true answer is one that its question takes, such as a whole age.
- Rough answers are enough. A program is a likely match if each condition is met by a test whose answers
  straddle no limit, and is ruled out if all the tests of one condition fail on such answers. For a count
  or a total, this is proved only where the number of people is exact and it's clear who counts.

It's only tested that rough answers decide other counts and totals too, apart from the exceptions under
"Rough answers". It's also only tested that, where one answer leaves open which sources count, a person
could really add the least and the most that are shown, as could the whole household if that answer is
about it.

### Questions
These are proved:
- What's asked is needed by an undecided program, for a condition and a test that are still open. It's
  about the household or someone known to live in the home, and its answer isn't final.
- What's asked is still uncertain. It's an answer that could fall on either side of a check, an amount
  that could add more or less to a total, or a number of people that isn't exact.
- If one answer about the household, or about someone known to live there, could change a program's
  result, its question bears on that program. This leaves out narrowing an amount in a total.
- No other question that may be asked bears on more programs, and the interview ends only when there's
  none left.
- A joined prompt has just the people that the reference describes, and names just the programs that
  their answers bear on. No other prompt bears on more, and the interview ends at the same point whether
  or not prompts are joined.

It's only tested that an amount in a total is narrowed when that could decide the total, and that neither
an amount nor the number of people is narrowed needlessly. That's tried on programs that read no answer
twice, and on totals where one answer leaves open which sources count, which for the number of people has
to be another answer. The order in a tie, the order of a prompt's lists, and that a joined prompt for one
person has `people` are only tested too.

### Answers
These are proved:
- A reply is saved as it was meant, with nothing added or left out. That includes a range with one end,
  "don't know" and answers that are sent together, as the reference describes them. A number of people
  starts at 1, though.
- A reply that suits its question is accepted, if it's about the household or someone who may live in the
  home. A number of people must also fit a home of 1 to 30. Refusing a figure or an upper end over 30 is
  proved, but refusing 0 or "at least 31" is only tested.
- "Don't know" never leaves a zero or a no for anyone whom it reaches. It's never refused because of the
  earlier answer, and it loses no other answer about the household or anyone who may live in it.
- Saving or withdrawing an answer changes no other, except that a home which shrinks loses the answers
  about those beyond it.
- Answers that are sent together are refused for just the reasons that the reference gives.
- A shared answer reaches just the people whom the reference names, so it never replaces an answer. A
  later answer for one of them is their own. Withdrawing the shared answers to a question removes them
  all, and nothing else.
- An interview is loaded with just its own saved answers that aren't void, and nothing is filled in.

It's only tested that a stale `revision` is refused, that "don't know" to a request for precision changes
no verdict, and that narrowing a range by one end loses no likely match. The same goes for a shared answer
leading to the same prompts and report as a person's own, and for a refusal or a crash never saving just
some of the answers that were sent together.

### The report
These are proved:
- Each program is on the list for its status, and on no other.
- Among the people known to live in the home, those listed as members really belong, and everyone who
  belongs is listed as a member or a possible member.
- Whatever the truth is, the list has every document that's needed by a program which isn't ruled out,
  and has none twice. Each names that program, and the household or the known people whom it's for. If
  it's for anyone else in the home, it says that it may be for more.

It's only tested that nobody else is listed as a member, that exact answers leave no possible members, and
that no needless document is listed. So are each condition's `met`, the reasons and their figures,
`is_certain` and the order of each list. That `may_be_for_more` isn't true needlessly is tested with exact
answers about everyone who may live in the home.

### Access and saved data
These are proved, and all but the first two are checked again on every change:
- Only its visitor or an adviser is given the right to read an interview's answers. Working out who a
  token belongs to is only tested.
- An answer in another interview makes no difference to a visitor's next question, to their list of
  answers, or to a refusal of either. For the other routes that's only tested, and nothing covers how long
  a reply takes.
- Only advisers edit the catalog, and only its visitor or an adviser edits an interview or its answers.
- An answer is saved only in an interview that exists, and to a question that does. Deleting an interview
  deletes its answers.
- Deleting one of the center's own questions, or changing anything but its text, voids its answers for
  good.
- No edit to a question changes its unit while a program reads it. Finding the programs that read it is
  only tested.

The limits of 500 questions and 200 programs aren't proved, but are checked on every change. It's only
tested that a program fits its questions, that a count with no limits is refused, that a question which a
program reads can't be deleted, and that only the text of `people` can change.

### Running the checks
`stet prove` checks the proofs, and `stet test --scripts` runs the tests. Besides examples, those compare
the service with a plain model (src/families.tests), on random families of up to 30 and by brute force on
small ones. src/scenes/ runs the whole server through races, crashes and disk faults, src/main.tests tries
every route for access and leaks, and test/largest.py runs the built server on a full catalog.

## Reference

NOTES.md has the limits and the finer rules.

### Routes

| Route | Who | What for |
|-|-|-|
| `GET /questions`, and `PUT` or `DELETE /questions/:id` | advisers | What may be asked |
| `GET /programs`, and `GET`, `PUT` or `DELETE /programs/:id` | advisers | The programs |
| `POST /interviews` | anyone | Start an interview, and get its token, which is shown only once |
| `GET /interviews?limit=50&from=CURSOR` | advisers | List them, newest first, with the cursor in `next` |
| `GET /interviews/:id/next?together=true` | its visitor, advisers | The next prompt, which is joined only with `together` |
| `GET` or `POST /interviews/:id/answers` | its visitor, advisers | List the answers, or give or correct one |
| `POST /interviews/:id/answers/:question` | its visitor, advisers | Answer for several people at once |
| `DELETE /interviews/:id/answers/:question?person=2` | its visitor, advisers | Withdraw an answer |
| `DELETE /interviews/:id/answers/:question?others=true` | its visitor, advisers | Withdraw its shared answers. It gets 404 if there are none, and 400 with `person` |
| `GET /interviews/:id/report` | advisers | The report |
| `DELETE /interviews/:id` | its visitor, advisers | Delete it, with its answers |
| `GET /healthz` | anyone | A health check |

In a query, `together` and `others` also take other spellings of true and false, such as `yes` and `1`,
or `no` and `0`. Anything else gets 400.

### Questions and programs

**A question** is `about` the `"household"` or each `"person"`. Its `kind` is `"yes_no"`,
`"whole_number"`, `"money"` or `{"choice": ["rent", "own"]}`, and it may have a `unit`. While any part of
a program reads the question, adding, changing or removing that unit gets 409 `in_use`. The question
`people`, of how many live in the home, is built in.

**A rule** is about one person. It's `{"number": {"question", "min", "max"}}`,
`{"choice": {"question", "one_of"}}`, or a list of rules under `all_of`, `any_of` or `none_of`.

**A program** has a `household` rule for who belongs besides the applicant. By default that's everyone in
the home, and `{"any_of": []}` is nobody. All of its `conditions` must be met, each by any one of its
tests.

| Test | It's met if |
|-|-|
| `{"applicant": RULE}` | The applicant meets the rule. Use this for the household's questions too |
| `{"members": {"who": RULE, "min", "max"}}` | That many members meet the rule. The limits default to 0 and 30, and a count that accepts all of that gets 400 `invalid_program` |
| `{"total": {"of": [SOURCE], "at_most": [LIMIT], "each_extra"}}` | The members' money is at most the limit for 1, 2, … members. Each member beyond the list adds `each_extra` |

**A source** is a money `question` about each person. It counts for the members who meet its `who`, as
(answer × `times` − `disregard`) × `percent`, and never below 0. Those four are optional.

**A document** is needed `when` the applicant meets a rule, or `for_each` member who meets one, or with
neither, always. By the report, bring one for each of its `people`, and one `for_household` if that's true.
`is_certain` means that a likely match surely needs it, for at least one of them. `may_be_for_more` means
that a program which isn't ruled out may need it for someone who isn't known to live in the home. Nothing
is asked just for a document, so answer `people` to get the whole list.

### Answering

**An answer** is `"yes"`, `"no"`, `{"option": "rent"}`, `{"one_of": ["rent", "own"]}`, `{"exactly": 40}`,
`{"range": {"min": 30, "max": 49}}` or `"dont_know"`. Send back the prompt's `revision` with it, so that
it gets 409 if the question's meaning has changed. A prompt that wants more precision has the earlier
answer in `narrow`. Reply with a narrower one, or with `"cant_narrow"` to keep it.

**A range may leave out an end.** If the end that it gives is strictly inside the earlier answer, it keeps
the other end, so 900 to 1,400 and then "at least 1,100" is 1,100 to 1,400. That holds whether or not a
prompt asked, and even if the earlier answer is shared or final. Any other range replaces the earlier
answer, and a missing end is then 0 or 1,000,000,000. To correct a range, give both ends.

**`"dont_know"` keeps a rough answer, and takes back an exact one,** which is one option, one figure or a
range with equal ends. After an exact answer, or none, it's saved as unknown. `"cant_narrow"` keeps either
kind. Both leave an answer that's listed with `is_final` true, and isn't asked again, so an interview can
end with programs undecided. Any other answer can still replace it. To take back a rough answer, withdraw
it.

**A home has 1 to 30 people.** An answer to `people` gets 400 if it fits no such home, or gives an upper
end over 30, and any earlier answer then stands. A range with no upper end, or one of 1,000,000,000, means
up to 30. Lowering the number deletes the answers about those beyond it.

### Answering for several people

**A joined prompt** has `people` in place of `person`. Those are the people known to live in the home who
have no answer to its question, and whose answer bears on an undecided program. A household's question is
asked as usual, and so is narrowing, for one person at a time.

**Answers that are sent together** are all saved, or none is. Each one in `each` is that person's own,
and works as it would alone. The request gets 400 if it has no answer, the question is unknown or about
the household, a person is given twice or can't be in the home, `others` is `"cant_narrow"`, or any answer
would be refused alone, even an `others` that would reach nobody.

**A shared answer,** `others`, reaches everyone but the applicant who may live in the home and has no
answer to that question, not even `"dont_know"` or an earlier shared one. `shared_with` says whom it
reached, and someone who is added to the home later is asked. It's listed for each of them with
`is_shared` true, and works like any other answer of theirs. A later reply for one of them is their own,
even if it only keeps what was shared.

So `"others": "dont_know"` doesn't take back an earlier shared answer. To take one back or correct it,
withdraw it with `?others=true`, and then send `others` again. An exact one can also be taken back by
`"dont_know"` for each person in `each`.

### Rough answers

One answer may leave open which of a total's sources count for a person, as an age does if wages count in
full from 18 and by half up to 17. That person then adds from the least to the most that they really
could, so wages of 600 to 900 add 300 to 900. Whole numbers have nothing between them.

If one answer about the household is all that leaves this open, it's the same answer for everyone. Say
that wages count if they rent and benefits if they own. If one member has just wages of 700 to 800, and
the other just benefits of 700 to 800, the total is 700 to 800. If that answer is `people`, it's also the
number of those whose money may count.

A range is narrowed only when it straddles a limit, with these exceptions. Each can cost a needless
question or leave a program undecided, but none gives a wrong verdict.
- Where two or more answers leave open which sources count for one person, their sources are judged one
  by one. The same wages may then be counted twice at the top, and not at all at the bottom.
- Where an answer about the household is open, and so is another that says which of anyone's sources
  count, each person is judged separately. The household may then be taken to rent for one member and to
  own for the next. That includes the unknown answers of someone who only may live in the home.
- Who belongs to the household is judged for each person separately, and separately from which sources
  count, even if one answer about the household decides both.
- Other checks are judged one by one. So a condition of "under 18, or 18 and over" stays open until the
  age is on one side.
- A total is taken to be any amount from its least to its most.
