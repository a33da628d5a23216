# Notes

## Open questions about the spec
- **Should a choice with another script's comma in it be refused?** Here `choice はい、いいえ, 不明` is
  accepted as two choices, since only a question with one choice is refused.
- **Should supervisors in `simulate` settle namesakes?** Here they don't look for them, so those
  interviews usually stay incomplete.

## What must always hold
1. An answer on a skipped branch never enters the totals, and never decides what else is asked.
2. When a branch reopens, its answers come back exactly as they were.
3. An answer stays with its person, whoever is added to the household, removed or renamed.
4. An interview is never called complete while an answer that controls its path is disputed.
5. An answer is never lost, to a crash, to the network or to somebody who hadn't seen it.
6. Tablets that have heard the same things print the same report, in whatever order they heard them.
7. An interviewer can dispute what a supervisor entered, including a member, but never undo it.
8. An interview is never called complete while it has namesakes to check: two members whom different
   tablets added, who share a name, and neither of whom is removed.

## Other rules
- A dispute over an answer that controls nothing doesn't hold up an interview, but the answer stays
  out of the totals and is listed for a return visit.
- Nor does a dispute on a skipped branch, even if a condition tests that answer. It's a dispute again
  if the branch reopens.
- A supervisor outranks only what they had seen. Different answers given without sight of each other
  are a dispute, whoever gave them. An interviewer who contradicts a supervisor opens a dispute, which
  lasts until any interviewer agrees or a supervisor answers again.
- A branch waits even if both sides of a dispute lead down it, as ages of 34 and 35 do.
- Incomplete interviews' usable answers count. The totals say how many interviews are complete.
- An empty household's interview is incomplete.
- Case and inner spaces count in addresses, names and answers, so `4 mill lane` and `4 Mill Lane` are
  two households. One that nobody visited isn't reported.
- Every comparison with a skipped question is false, so `works != yes` is false and
  `not works = yes` is true.
- A section with no questions in it is ignored, so its condition doesn't make an answer control the
  path. That condition is still refused if it has a comparison that can never hold.
- A tablet refuses an answer to a question that's skipped on its own copy. It accepts one to a
  question that's undecided.
- A member whose place on the list is disputed has all their questions undecided, unless a
  condition skips them anyway.
- A report quotes only members' names, and prints addresses and answers as they are.
- A disputed name needs a return visit. It makes the interview incomplete only if one of its sides
  makes namesakes to check.
- A member with namesakes to check has one `(namesake)` row, just after where their `(name)` row would
  go. It gives them all, in the list's order.
- Members are listed by the name of the tablet that added them, and then in the order it did.
- An answer can be replaced but not erased, and a household can't be removed.
- Spaces at either end of quoted text are dropped, and it doesn't matter whether an accented letter
  was typed as one character or two. Text is printed in Unicode's composed form (NFC).
- Quoted text can't be blank, or have control characters or marks that change its direction.
- A file's lines end in LF or CR LF.
- A condition that names a choice which its question doesn't list is refused.
- Free text is counted in the totals but not listed there, and a condition can't test it.
- A condition can be nested 500 deep, and `anyone` can't be inside another.
- All tablets have the same questionnaire, which doesn't change during the fieldwork.
- What a tablet hears from others is saved only now and then, so a crash may lose some until it asks
  again. A script's `sync` ends with everything saved, so its reports don't depend on the faults.
- In `simulate`, there's at most one crash in a tick. Its count of lost messages leaves out those
  that reach a tablet which is down or out of reach.
- A tablet stops asking for news while 16 of its requests, or the replies to them, are on their way.
