# Notes

## Rules that must always hold
1. What I don't know, or haven't been asked, is never taken as zero or no.
2. I'm ruled out of a program only if my answers contradict its conditions, and a likely match only
   if they meet them.
3. Every question that I'm asked bears on a program that's still undecided, and no other question
   bears on more of them. A joined prompt counts as one question, and each person in it is asked
   something that bears on such a program.
4. I'm asked to narrow a range only when it straddles a limit, with just the exceptions that
   README.md gives under "Rough answers".
5. Being asked for precision never costs me a match. If I say that I don't know, no verdict changes and
   I'm not asked that again. If I narrow my range by one end, I lose no likely match.
6. My list has every document that a program still open to me may need, once. For each person in my
   home who may need it, the list names them or says that there may be more.
7. Only I and the advisers can see or change my answers, and only advisers can change the programs.
8. My reply to a prompt is never saved under a meaning that its question got after I was asked.
9. A question's unit never changes under a program that reads it.
10. What I say about the others never replaces an answer, and reaches only people who might have
    lived in my home when I said it.
11. Answers that I send together are all saved, or none is.

## Other rules that a user would notice

### The catalog
- One server is one center. Every adviser may edit all of its programs and work on every interview.
- A change to a program applies at once to every interview.
- Deleting or changing a question gets 409 if a program would no longer fit it. Only the text of `people`
  can change.
- A program is refused if it would be ruled out with no answers, or if one of its checks accepts every
  answer. For `people`, that's every home of 1 to 30. A saved program goes on working even if it would
  be refused today, and that flaw blocks no change to a question.

### The size of the home
- A home has at least its applicant, so "at most 2 people" is saved as "1 to 2".
- An earlier version may have saved a number of people that ends past 30. It's shown as it was given, and
  means up to 30. "cant_narrow", "dont_know" and a lower end that narrows it all keep its upper end.
- Taking back an exact number of people deletes no answer about them.
- Nobody is asked about, or named in a report, until they're known to live in the home. With "2 to 4
  people", the third and the fourth still count as possible members, about whom nothing is assumed
  but that there's no fourth without a third.
- While the number of people is unknown, counts and totals take it to be 1 to 30, so an income that's
  over the limit for 30 rules a program out. But a condition that `people` is at least 31 is accepted,
  and stays open until a number is given.

### What is asked
- A question bears on a program if a check that's still open reads it, inside a test and a condition
  that are still open. That doesn't promise that its answer will tip the result.
- In a tie, a new question goes before narrowing, and then they go by program id and by condition.
  Within a total, the range that moves it most is narrowed first. A joined prompt takes the place of
  its earliest part.
- The ranges in a total are narrowed only if exact figures for them could decide it. So they wait
  while another income is unknown, unless they may be too much by themselves. An amount that may not
  count is narrowed only if the total would still be open if it did.
- The one answer that says which of a total's sources count may be about the household, or be an amount
  itself. A source that can only add 0 leaves nothing open. That answer doesn't bear on the total if the
  same amounts count on the same terms, whatever it is. For a household's answer other than `people`,
  one sure member's exact amount may stand in for another's.
- The number of people bears on a total only if one more person could take it across its limit, or if
  it leaves open who belongs or which sources count.
- A joined prompt has `people` even if that's just one person.

### Answers
- Any question can be answered at any time, whether or not it was asked.
- An answer that's sent without a `revision` is taken to be to the question as it is now. One with a
  stale `revision` gets 409, even if the question has since been deleted, or no longer takes it.
- An exact answer that "dont_know" kept in an earlier version stands, as one that "cant_narrow" keeps does.
- A void answer is kept, unseen, until its interview is deleted.

### The report
- The reason for a total shows the smallest and the largest that the household may be, and a size
  between them if only that explains why it's open.
- Documents are the same if their names differ only in case or in the spaces around them.

### Limits
- Limits include their ends. Numbers go from 0 to 1,000,000,000, with at most two decimal places, so
  a loss is entered as 0. Nothing is rounded. An unknown amount is in that range too, so unknown savings
  that count at 1% are within a limit of 10,000,000.
- The center has at most 200 programs and 500 questions besides `people`, and a program at most 200
  tests and rules, nested 8 deep. A choice has at most 50 options, and a total 50 sources.
- An id is 1 to 64 of a-z, 0-9, _ and -. A text is at most 500 bytes, and a request's body 64 KiB.
- One address may start 600 interviews an hour.
