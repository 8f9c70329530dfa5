# Notes

## Open questions for the owner
- **How long may an interview be kept?** The spec doesn't say, so each stays until its visitor or an
  adviser deletes it.
- **Is there more than one advice center, or more than one kind of staff?** One server is one
  center. Every adviser may edit its programs and work on every interview.
- **May visitors see their own results?** The spec gives them to advisers, so visitors see only
  their questions and answers.

## Rules that must always hold
1. What I don't know, or haven't been asked, is never taken as zero or no.
2. I'm ruled out of a program only if my answers contradict its conditions.
3. Every question that I'm asked bears on a program that's still undecided, and no other question
   bears on more of them.
4. I'm asked to narrow a range only when it straddles a limit.
5. My list has every document that a program still open to me may need, and has it once.
6. Only I and the advisers can see or change my answers, and only advisers can change the programs.
