# Reviews

## 2027-01-07, at bbba130

**No bug found.** I ran the built server, and tried:
- About 21,000 random interviews of up to 4 people, single and joined, against a model of my own. No
  verdict or member was wrong. About 19,000 "dont_know"s to a request for precision changed no verdict,
  reason or document, and none was asked again. Three interviews ended too soon, all by gap 3 below.
- "dont_know" alone and in `each`, twice, over shared and void answers, and for `people`.
- Odd numbers, misspelt fields, odd paths, rules nested 4,000 deep, document names that look alike,
  the edges of 1 to 30 people, the largest total, and paging across a restart.
- A stranger, another visitor's token, a deleted interview's token, and repeats with one idempotency key.
- 300 races of "dont_know" with a correction, a shared answer and a home that shrinks. Eight kills while
  saving 30 answers at a time lost no accepted request, and saved none in part.
- A second server on the same data, which doesn't start, and a data file cut short. After a clean stop,
  the server won't start with writes missing. After a kill, it keeps what's whole and logs the cut.

I didn't try data saved by an earlier version.

### Gaps for the owner to decide
README.md or NOTES.md allows each of these, but each could hurt a visitor. The limit in 1, 2 and 5 is
1,000, with 500 for each extra member.
1. **"dont_know" can't take an answer back** (the open question in NOTES.md). Someone who lives alone
   says wages of exactly 0, and then "dont_know". They stay a likely match. In a home of 2, `others` is
   3,000 by mistake, and then person 2 is "dont_know". The program stays ruled out, and withdrawing with
   `others=true` gets 404, since the 3,000 is now that person's own. Nothing more is asked in either case.
2. **A change of meaning can go unnoticed.** Rewording wages to "per year?" gets 200 under a program, and
   a month's 900 still counts. And where no program reads a question, its unit can go from a month to a
   year, and a reply sent without a `revision` is then saved as a year's.
3. **Two open answers can hide a sure match.** A total with a limit of 1,200 counts wages only if they're
   at most 1,000, and benefits only from age 18. Someone alone doesn't know their age, has wages of 100
   to 2,000 that they can't narrow, and benefits of 0 to 100. At most 1,100 can count, but the reason says
   "0 to 2100", and the interview ends undecided. An earlier ticket accepted this.
4. **Small slips lose answers, with no warning.** Entering 1 for `people` and correcting it to 4 deletes
   all that was said of persons 2 to 4. Just reordering a choice's options voids every answer to it.
5. **"At least 25 people" with wages of 16,000 is ruled out,** though 31 people could qualify. An earlier
   ticket accepted this.
6. **Size.** With 200 programs that each read an age in 195 checks, a question took 7 s and the report
   20 s, while another request was served at once. With 500 questions, anyone can add about 1 MB of
   memory for each interview, by 500 requests with `others`, so about 600 MB an hour from one address.
   An earlier ticket accepted both kinds of cost, before there was `others`.

### Smaller things
- NOTES.md says that `together` or `others` gets 400 if it's neither true nor false. Other spellings of
  those are taken too, such as `together=yes` and `others=1`, which withdraws the shared answers.
- A program that needs at least 31 `people` is accepted, and is undecided until that's answered.
