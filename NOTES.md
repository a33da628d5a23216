# Notes

## Open questions about the spec
- If people are renamed after a removal, who was "somebody else of that name" on the remover's tablet?
  Both readings count, so that renaming can't hide a loss: anybody listed there who shared the name with
  the removed member then, and anybody listed there who has it now. The price is a needless return visit
  if two of three Anas are removed and the third is then renamed. Removing either again settles that.

## What must always hold
1. An answer on a skipped branch never enters the totals, and never decides what else is asked.
2. When a branch reopens, its answers come back exactly as they were.
3. An answer stays with its person, whoever is added to the household, removed or renamed.
4. An interview is never called complete while an answer that controls its path is disputed.
5. An answer is never lost, to a crash, to the network or to somebody who hadn't seen it.
6. Tablets that have heard the same things print the same report, in whatever order they heard them.
7. An interviewer can dispute what a supervisor entered, including a member, but never undo it.
8. An interview is never called complete while it has namesakes to check: two members whom different
   tablets added, who share a name, and neither of whom is removed.
9. A gap, `(refused)` or `(unknown)`, is never taken for a value. It enters no sum and no choice's
   count, and comparing one that counts with an ordinary value is never true or false.
10. A blocked question's answers never enter the totals or steer the path, and return unchanged when
    its branch reopens.
11. An interview is never called complete while a required question that applies has neither a usable
    answer nor a supervisor's undisputed gap.
12. A gap that has given way never steers the path or enters the totals.
13. Ordinary answers that differ are always a dispute, whatever gaps stand beside them.
14. An interview is never called complete while namesakes are all removed, and each remover had kept one
    of them.
15. Interviewers alone can dispute a member whom a supervisor answered for, but never remove them.
16. An interviewer's gap never ends a dispute, on their own tablet, with a supervisor's ordinary answer
    on one side.

## Other rules
- A dispute over an answer that controls nothing doesn't hold up an interview, unless its question is
  required, but the answer stays out of the totals and is listed for a return visit.
- Nor does a dispute on a skipped or blocked branch, even if a condition tests that answer, since there
  it controls nothing. It's a dispute again if the branch reopens.
- A supervisor's gap settles a required question for as long as it stands undisputed, even if an
  interviewer gives the same gap before or after.
- A supervisor outranks only what they had seen. Different answers given without sight of each other
  are a dispute, whoever gave them, unless one is a gap that gives way. An interviewer who contradicts
  a supervisor opens a dispute, which lasts until any interviewer agrees or a supervisor answers again.
  A gap given on a tablet that hadn't heard the supervisor's answer can also end it, by replacing the
  interviewer's side.
- A supervisor's gap is a side of a dispute with interviewers' ordinary answers whether or not they had
  seen it, and whether or not they agree with each other.
- An interviewer's gap gives way to a supervisor's ordinary answer even if they had seen it. So only a
  supervisor can correct a supervisor's number to a gap, and the interviewer's attempt doesn't show.
- A supervisor's answer or gap says that its person is on the list even if it's shelved or has given
  way. It also settles a dispute over their place that the supervisor had seen.
- A new answer replaces a gap that has given way if its author's tablet had it, though no report
  showed it.
- A branch waits even if both sides of a dispute lead down it, as ages of 34 and 35 do.
- Incomplete interviews' usable answers count. The totals say how many interviews are complete.
- An empty household's interview is incomplete.
- Case and inner spaces count in addresses, names and answers, so `4 mill lane` and `4 Mill Lane` are
  two households. One that nobody visited isn't reported.
- Every comparison with a skipped question is false, so `works != yes` is false and
  `not works = yes` is true. That goes for `works != (refused)` too, and whatever is shelved there.
- A section with no questions in it is ignored, so its condition doesn't make an answer control the
  path. That condition is still refused if it has a comparison that can never hold.
- A tablet refuses an answer to a question that's skipped on its own copy. It accepts one to a
  question that's undecided or blocked.
- A member whose place on the list is disputed has all their questions undecided, unless a
  condition skips them anyway.
- A report quotes only members' names and the free-text answers `"(refused)"` and `"(unknown)"`. It
  prints addresses and other answers as they are.
- Every count and sum in the totals has commas, as in `sum -1,200`, and so does every count in
  `simulate`'s opening lines. Answers, ranges and ids have none.
- A gap is written in lower case, and may have spaces inside its parentheses. Without them, `refused`
  and `unknown` are ordinary words.
- A disputed name needs a return visit. It makes the interview incomplete only if one of its sides
  makes namesakes to check.
- A member with namesakes to check, or with lost ones, has one `(namesake)` row, just after where their
  `(name)` row would go. It gives them all, in the list's order.
- Members are listed by the name of the tablet that added them, and then in the order it did.
- An answer can be replaced but not erased, and a household can't be removed.
- Spaces at either end of quoted text are dropped, and it doesn't matter whether an accented letter
  was typed as one character or two. Text is printed in Unicode's composed form (NFC).
- Quoted text can't be blank, or have control characters or marks that change its direction.
- A file's lines end in LF or CR LF.
- A condition that names a choice which its question doesn't list is refused.
- Only `,` separates choices, so `choice はい、いいえ, 不明` has two.
- Free text is counted in the totals but not listed there, and a condition can only compare it with a
  gap.
- A condition can be nested 500 deep, and `anyone` can't be inside another.
- All tablets have the same questionnaire, which doesn't change during the fieldwork.
- What a tablet hears from others is saved only now and then, so a crash may lose some until it asks
  again. A script's `sync` ends with everything saved, so its reports don't depend on the faults.
- In `simulate`, there's at most one crash in a tick. Its count of lost messages leaves out those
  that reach a tablet which is down or out of reach.
- Supervisors in `simulate` don't settle namesakes or look for required gaps, so those interviews
  usually stay incomplete. They correct a gap as they would any answer.
- A tablet stops asking for news while 16 of its requests, or the replies to them, are on their way.
