# Reviews

## 2027-01-07, at bbba130

**No bug found.** I ran the built server, and tried:
- About 21,000 random interviews of up to 4 people, single and joined, against a model of my own. No
  verdict or member was wrong. About 19,000 "dont_know"s to a request for precision changed no verdict,
  reason or document, and none was asked again. Three interviews ended too soon, all by gap 3 below.
- "dont_know" alone and in `each`, twice, over shared and void answers, and for `people`.
- Odd numbers, misspelt fields, odd paths, rules nested 4,000 deep, document names that look alike,
  the edges of 1 to 30 people, the largest total, and paging across a restart.
- A stranger, another visitor's token, a deleted interview's token, and repeats with one idempotency key.
- 300 races of "dont_know" with a correction, a shared answer and a home that shrinks. Eight kills while
  saving 30 answers at a time lost no accepted request, and saved none in part.
- A second server on the same data, which doesn't start, and a data file cut short. After a clean stop,
  the server won't start with writes missing. After a kill, it keeps what's whole and logs the cut.

I didn't try data saved by an earlier version.

### Gaps for the owner to decide
README.md or NOTES.md allows each of these, but each could hurt a visitor. The limit in 1, 2 and 5 is
1,000, with 500 for each extra member.
1. **"dont_know" can't take an answer back** (the open question in NOTES.md). Someone who lives alone
   says wages of exactly 0, and then "dont_know". They stay a likely match. In a home of 2, `others` is
   3,000 by mistake, and then person 2 is "dont_know". The program stays ruled out, and withdrawing with
   `others=true` gets 404, since the 3,000 is now that person's own. Nothing more is asked in either case.
2. **A change of meaning can go unnoticed.** Rewording wages to "per year?" gets 200 under a program, and
   a month's 900 still counts. And where no program reads a question, its unit can go from a month to a
   year, and a reply sent without a `revision` is then saved as a year's.
3. **Two open answers can hide a sure match.** A total with a limit of 1,200 counts wages only if they're
   at most 1,000, and benefits only from age 18. Someone alone doesn't know their age, has wages of 100
   to 2,000 that they can't narrow, and benefits of 0 to 100. At most 1,100 can count, but the reason says
   "0 to 2100", and the interview ends undecided. An earlier ticket accepted this.
4. **Small slips lose answers, with no warning.** Entering 1 for `people` and correcting it to 4 deletes
   all that was said of persons 2 to 4. Just reordering a choice's options voids every answer to it.
5. **"At least 25 people" with wages of 16,000 is ruled out,** though 31 people could qualify. An earlier
   ticket accepted this.
6. **Size.** With 200 programs that each read an age in 195 checks, a question took 7 s and the report
   20 s, while another request was served at once. With 500 questions, anyone can add about 1 MB of
   memory for each interview, by 500 requests with `others`, so about 600 MB an hour from one address.
   An earlier ticket accepted both kinds of cost, before there was `others`.

### Smaller things
- NOTES.md says that `together` or `others` gets 400 if it's neither true nor false. Other spellings of
  those are taken too, such as `together=yes` and `others=1`, which withdraws the shared answers.
- A program that needs at least 31 `people` is accepted, and is undecided until that's answered.

## 2027-01-07, second review, at aa1bef5

**No bug found,** though gap 7 is a close call. I ran the built server where the review above didn't:
- About 11,500 random interviews of up to 4 people, against a model of my own that also checked each
  test's `met`, the figures in each total's reason, and the whole list of documents. Nothing differed.
  None ended too soon, and each of about 6,400 requests to narrow an amount could have tipped a total.
  The model judges each person by themselves, as README.md does. In each total, at most one question
  said which sources count, and it was never an amount.
- Data saved by three earlier versions (43caaf1, 3eb4fde and 3e284ce), after a clean stop and after a
  kill. Every answer, program and token came through, even `people` of 0 to 2 and 25 to 40. The two
  oldest then refuse to start on data with shared answers, and lose none of it.
- 250 races of saving a program with deleting its question or changing the unit, and 250 of deleting an
  interview while it's answered and read. No answer was left under a new meaning, and nothing got a 500.
- Memory filled to its limit, and then a kill. All 1.3 million answers came back, and deleting made room.
  A data folder reached through a link works, and writes get 503 once it's replaced while in use.
- Nulls, repeated keys and wrong shapes in JSON, a rule nested 8 deep across a restart, one idempotency
  key from two strangers, a forged address, and README.md's examples as written.
- 200 programs of two totals, whose sources depend on an open age or choice. With 12 sources, a question
  took at most 1.2 s. With 48 sources and 50 options, it took 3.5 s, and the report 10 s.

### More gaps for the owner to decide
These go on from the six above.

7. **One open answer about the household can hide a sure match, and cost a needless question.** A total
   counts wages if `home` is "rent", and benefits if it's "own". In a home of 2, person 1 has just wages
   of 700 to 800, person 2 has just benefits of 700 to 800, and `home` is "dont_know". So the total is 700
   to 800 either way, but the reason says "0 to 1600". With a limit of 1,000, the interview ends
   undecided. With 1,500, person 1 is asked to narrow their wages, which straddle nothing. This follows
   README.md and an earlier ticket, which take each person's least and most separately. But it isn't in
   the list of exceptions that rule 4 allows. Either add it there, or treat this as a bug.
8. **Being more precise can lose a match.** Someone alone has wages of 900 to 1,400, and two programs
   have limits of 1,000 and 2,000. Asked to narrow, they say "at least 1,100", as
   `{"range": {"min": 1100}}`. That gets 204 and drops the 1,400, so the second program goes from likely
   to undecided, and they're asked again. After "dont_know" it stays undecided. README.md asks for a
   narrower reply, but nothing checks that it is one.
9. **The list of documents can leave out the family, with no sign of it.** A program needs an applicant of
   65 or over, a photo ID for each member, and a birth certificate for each member up to 17. After an age
   of 70 the interview is done, and `people` was never asked. The report has `members` [1], no
   `possible_members`, and the photo ID for [1]. The birth certificate has no `people` and isn't
   `for_household`, which by README.md means bringing none. NOTES.md says that only known people are
   named, but a family of four would come without three IDs.
10. **A count with no limits matches everyone.** `{"members": {"who": RULE}}` is accepted with its `min`
    forgotten. If the rule is an age of 60 or over, someone of 30 who lives alone is a likely match. A
    check on a number that accepts every answer is refused, but a count isn't.
11. **A deleted interview's answers stay on disk for a while.** One was still readable in the data folder
    after the delete, and was gone after a restart. The store's manual allows up to a day, and README.md
    doesn't mention it.
