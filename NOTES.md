# Notes

## Open questions about the spec
- **Does a dispute over an answer that controls nothing make an interview incomplete?** The spec
  only says so of answers that control the path. Here it doesn't: the interview is complete, but the
  answer stays out of the totals and is listed for a return visit.
- **Does a supervisor outrank an interviewer?** Here, only over what they had seen. Different answers
  given without sight of each other are a dispute, whoever gave them. An interviewer can't overwrite
  a supervisor: contradicting one opens a dispute, which lasts until the interviewer agrees or a
  supervisor answers again.
- **What if both sides of a dispute lead down the same branch,** as ages of 34 and 35 do? The branch
  still waits, since the return visit may find a third answer.
- **Do incomplete interviews count?** Their usable answers do. The totals say how many interviews
  are complete.
- **Can a household be empty?** Here an interview is incomplete until somebody is on its list.

## What must always hold
1. An answer on a skipped branch never enters the totals, and never decides what else is asked.
2. When a branch reopens, its answers come back exactly as they were.
3. An answer stays with its person, whoever is added to the household, removed or renamed.
4. An interview is never called complete while an answer that controls its path is disputed.
5. An answer is never lost, to a crash, to the network or to somebody who hadn't seen it.
6. Tablets that have heard the same things print the same report, in whatever order they heard them.

## Other rules
- Every comparison with a skipped question is false, so `works != yes` is false and
  `not works = yes` is true.
- A section with no questions in it is ignored, so its condition doesn't make an answer control the
  path.
- A tablet refuses an answer to a question that's skipped on its own copy. It accepts one to a
  question that's undecided.
- A member whose place on the list is disputed has all their questions undecided, unless a
  condition skips them anyway.
- A disputed name needs a return visit, and doesn't make the interview incomplete.
- If two tablets add the same person, there are two members, who both count until one is removed.
  Their answers aren't combined.
- Members are listed by the name of the tablet that added them, and then in the order it did.
- An answer can be replaced but not erased, and a household can't be removed.
- Spaces at either end of quoted text are dropped, and it doesn't matter whether an accented letter
  was typed as one character or two. Text is printed in Unicode's composed form (NFC).
- Free text is counted in the totals but not listed there, and a condition can't test it.
- A condition can be nested 500 deep, and `anyone` can't be inside another.
- All tablets have the same questionnaire, which doesn't change during the fieldwork.
- What a tablet hears from others is saved only now and then, so a crash may lose some until it asks
  again. A script's `sync` ends with everything saved, so its reports don't depend on the faults.
- In `simulate`, there's at most one crash in a tick, and a household that nobody visited isn't in
  the report.
- A tablet stops asking for news while 16 of its requests, or the replies to them, are on their way.
