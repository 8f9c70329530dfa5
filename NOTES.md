# Notes

## Open questions for the owner
- Should `"others": "dont_know"` take back an exact answer that was shared earlier? It doesn't, since by
  rule 9 it reaches only people who have no answer, and `shared_with` shows whom. To take a shared 0
  back, say "dont_know" for each of them, or withdraw it first.
- An exact answer that "dont_know" kept under the earlier rule still stands, since it was saved just as
  one that "cant_narrow" keeps. Saying "dont_know" again replaces it. Should advisers go over those?

## Rules that must always hold
1. What I don't know, or haven't been asked, is never taken as zero or no.
2. I'm ruled out of a program only if my answers contradict its conditions, and a likely match only
   if they meet them.
3. Every question that I'm asked bears on a program that's still undecided, and no other question
   bears on more of them. When prompts are joined, each joined prompt counts as one question.
4. I'm asked to narrow a range only when it straddles a limit, with just the exceptions that
   README.md gives under "Rough answers".
5. My list has every document that a program still open to me may need, once, with whom it's for.
   If it may be needed for someone in my home, my list names them or says that there may be more.
6. Only I and the advisers can see or change my answers, and only advisers can change the programs.
7. My reply to a prompt is never saved under a meaning that its question got after I was asked.
8. A question's unit never changes under a program that reads it.
9. What I say about the others never replaces an answer, and reaches only people who might have
   lived in my home when I said it.
10. Answers that I send together are all saved, or none is.
11. Everyone in a joined prompt is asked something that bears on an undecided program.
12. When I'm asked to be more precise and say that I don't know, no verdict changes, and I'm not asked
    that again.
13. Narrowing my range by one end never loses a likely match.

## Other rules that a user would notice
- One server is one center, with one kind of staff. Every adviser may edit its programs and work on
  every interview. Results are for advisers alone, so visitors see only their questions and answers.
- Anyone may start an interview, and it's kept until its visitor or an adviser deletes it. So are its
  void answers, unseen.
- Verdicts assume at most 30 people, and no amount over 1,000,000,000. So an unknown number of people
  is ruled out by an income that's over the limit for 30, and unknown savings that count at 1% are
  within a limit of 10,000,000.
- Checks are judged one by one, except where just one answer leaves open which of a total's sources
  count. A total is any amount from its least to its most.
- A question bears on a program if a check that's still open reads it, inside a test and a condition
  that are still open. That doesn't promise that its answer will tip the result.
- In a tie, a new question goes before narrowing, and then they go by program id and by condition.
  Within a total, the range that moves it most is narrowed first. A joined prompt takes the place of
  its earliest part.
- A joined prompt has `people` even if that's just one person. `together` or `others` in a query gets
  400 if it's neither true nor false.
- The ranges in a total are narrowed only if exact figures for them could decide it. So they wait
  while another income is unknown, unless they may be too much by themselves. An amount that may not
  count is narrowed only if the total would still be open if it did.
- A household's answer, or an amount itself, can be the one answer that says which sources count. A
  source that can only add 0 leaves nothing open. That answer doesn't bear on the total if the same
  amounts count on the same terms, whatever it is. For a household's answer other than `people`, one
  sure member's exact amount may stand in for another's.
- The number of people bears on a total only if one more person could take it across its limit, or if
  it leaves open who belongs or which sources count.
- A question isn't asked again after "dont_know" or "cant_narrow", so an interview can end with
  programs undecided. Any question can still be answered later, whether or not it was asked.
- After "dont_know", a shared answer is that person's own, even if it was "dont_know" too. Taking back
  an exact number of people deletes no answer about them.
- Nobody is asked about, or named in a report, until they're known to live in the home. With "2 to 4
  people", the third and the fourth still count as possible members, about whom nothing is assumed
  but that there's no fourth without a third.
- A home has at least its applicant, so "at most 2 people" is saved as "1 to 2".
- A number of people with no upper end, or that was saved with one past 30, is shown as it was given.
  "cant_narrow" and "dont_know" keep it, and a lower end that narrows it keeps its upper end.
- Lowering the number of people deletes the answers about those beyond it, shared ones included.
- A shared answer is given once, to those whom it reaches then. So sending it again reaches only
  people who have no answer by then. To correct it, withdraw it first.
- A change to a program applies at once to every interview.
- Deleting a question, or changing anything but its text, voids the answers to it. That's refused
  with 409 if a program would no longer fit its questions, or reads the one whose unit would change.
  Only the text of `people` can change.
- An answer that's sent without a `revision` is taken to be to the question as it is now. One with a
  stale `revision` gets 409, even if the question has since been deleted, or no longer takes it.
- A program is refused if it would be ruled out with no answers, or if one of its checks accepts
  every answer. For `people`, that's every home of 1 to 30. One that's already saved goes on working.
- The reason for a total shows the smallest and the largest that the household may be, and a size
  between them if only that explains why it's open.
- Documents are the same if their names differ only in case or in the spaces around them.
- Limits include their ends. Numbers go from 0 to 1,000,000,000, with at most two decimal places, so
  a loss is entered as 0. Nothing is rounded.
- The center has at most 200 programs and 500 questions besides `people`, and a program at most 200
  tests and rules, nested 8 deep. A choice has at most 50 options, and a total 50 sources.
- An id is 1 to 64 of a-z, 0-9, _ and -. A text is at most 500 bytes, and a request's body 64 KiB.
- One address may start 600 interviews an hour.
