# Notes

## Open questions about the spec
- **Does a dispute over an answer that controls nothing make an interview incomplete?** The spec
  only says so of answers that control the path. Here it doesn't: the interview is complete, but the
  answer stays out of the totals and is listed for a return visit.
- **Does a dispute on a skipped branch?** Here it doesn't, even if a condition tests that answer,
  since it controls nothing while it's shelved. It's a dispute again if the branch reopens.
- **Does a supervisor outrank an interviewer?** Here, only over what they had seen. Different answers
  given without sight of each other are a dispute, whoever gave them. An interviewer can't overwrite
  a supervisor: contradicting one opens a dispute, which lasts until any interviewer agrees or a
  supervisor answers again.
- **What if both sides of a dispute lead down the same branch,** as ages of 34 and 35 do? The branch
  still waits, since the return visit may find a third answer.
- **Do incomplete interviews count?** Their usable answers do. The totals say how many interviews
  are complete.
- **Can a household be empty?** Here an interview is incomplete until somebody is on its list.
- **What if two tablets add the same person?** Here there are two members, who both count until one
  is removed, and the interview can be complete. Their answers aren't combined. Namesakes could be
  listed for a return visit instead.
- **Is `4 mill lane` the same household as `4 Mill Lane`?** Here it's another, since case and inner
  spaces count in addresses, names and answers. There's no list of addresses to check against, so a
  household that nobody visited isn't in the report either.
- **Should `sync ivy sam` be refused while sam has crashed?** Here it leaves sam out, with no message.
- **Should a condition that can never hold be refused,** such as `age = 150` where ages stop at 99?
  Here it's accepted, and its questions are never asked. A choice that isn't listed is refused.

## What must always hold
1. An answer on a skipped branch never enters the totals, and never decides what else is asked.
2. When a branch reopens, its answers come back exactly as they were.
3. An answer stays with its person, whoever is added to the household, removed or renamed.
4. An interview is never called complete while an answer that controls its path is disputed.
5. An answer is never lost, to a crash, to the network or to somebody who hadn't seen it.
6. Tablets that have heard the same things print the same report, in whatever order they heard them.
7. An interviewer can dispute what a supervisor entered, including a member, but never undo it.

## Other rules
- Every comparison with a skipped question is false, so `works != yes` is false and
  `not works = yes` is true.
- A section with no questions in it is ignored, so its condition doesn't make an answer control the
  path.
- A tablet refuses an answer to a question that's skipped on its own copy. It accepts one to a
  question that's undecided.
- A member whose place on the list is disputed has all their questions undecided, unless a
  condition skips them anyway.
- A disputed name needs a return visit, and doesn't make the interview incomplete.
- Members are listed by the name of the tablet that added them, and then in the order it did.
- An answer can be replaced but not erased, and a household can't be removed.
- Spaces at either end of quoted text are dropped, and it doesn't matter whether an accented letter
  was typed as one character or two. Text is printed in Unicode's composed form (NFC).
- Quoted text can't be blank, or have control characters or marks that change its direction.
- A file's lines end in LF or CR LF.
- Free text is counted in the totals but not listed there, and a condition can't test it.
- A condition can be nested 500 deep, and `anyone` can't be inside another.
- All tablets have the same questionnaire, which doesn't change during the fieldwork.
- What a tablet hears from others is saved only now and then, so a crash may lose some until it asks
  again. A script's `sync` ends with everything saved, so its reports don't depend on the faults.
- In `simulate`, there's at most one crash in a tick. Its count of lost messages leaves out those
  that reach a tablet which is down or out of reach.
- A tablet stops asking for news while 16 of its requests, or the replies to them, are on their way.
