# Notes
README.md explains the terms, and gives the main rules.

## What must always hold
1. An answer on a skipped or blocked branch never enters the totals or decides what else is asked.
   When the branch reopens, the answer comes back exactly as it was.
2. An answer stays with its person, whoever is added to the household, removed or renamed.
3. An answer is never lost, to a crash, to the network or to somebody who hadn't seen it.
4. Tablets that have heard the same things print the same report, in whatever order they heard them.
5. Interviewers can dispute what a supervisor entered, but never undo it. So they alone never remove a
   member whom a supervisor added or answered for. Nor does an interviewer's gap end a dispute, on
   their own tablet, that has a supervisor's ordinary answer on one side.
6. A gap, `(refused)` or `(unknown)`, is never taken for a value. It enters no sum and no choice's
   count, and comparing one that counts with an ordinary value is never true or false.
7. A gap that has given way never steers the path or enters the totals. Ordinary answers that differ
   are always a dispute, whatever gaps stand beside them.
8. An interview is never called complete while:
   - an answer that controls its path is disputed.
   - a required question that applies has neither a usable answer nor a supervisor's undisputed gap.
   - it has namesakes to check: two members whom different tablets added, who share a name, and
     neither of whom is removed.
   - it has lost namesakes: they're all removed, and each remover had kept one of them. Somebody who
     was kept counts if they shared the name then, or have it now.

## Other rules
### Merging
- A supervisor outranks only what they had seen. Different answers given without sight of each other
  are a dispute, whoever gave them, unless one is a gap that gives way.
- A dispute between an interviewer and a supervisor lasts until any interviewer agrees, or a supervisor
  answers again. A gap from a tablet that hadn't heard the supervisor's answer can also end it, by
  replacing the interviewer's side.
- Whether a gap gives way doesn't depend on who had seen what. So only a supervisor can correct a
  supervisor's ordinary answer to a gap, and an interviewer's attempt doesn't show.
- A new answer replaces a gap that has given way if its author's tablet had it, though no report
  showed it.
- A supervisor's gap settles a required question for as long as it stands undisputed, even if an
  interviewer gives the same gap before or after.
- A supervisor's answer or gap says that its person is on the list even if it's shelved or has given
  way. It also settles a dispute over their place that the supervisor had seen.
- An answer can be replaced but not erased, and a household can't be removed.

### The path
- A branch waits even if both sides of a dispute lead down it, as ages of 34 and 35 do.
- Every comparison with a skipped question is false, so `works != yes` is false and
  `not works = yes` is true. That goes for `works != (refused)` too, and whatever is shelved there.
- A member whose place on the list is disputed has all their questions undecided, unless a
  condition skips them anyway.
- A tablet refuses an answer to a question that's skipped on its own copy. It accepts one to a
  question that's undecided or blocked.

### The report
- A household that nobody visited isn't reported.
- Members are listed by the name of the tablet that added them, and then in the order it did.
- A disputed name needs a return visit, unless its member is removed. It makes the interview incomplete
  only if one of its sides makes namesakes, lost or to check.
- A member with namesakes to check, or with lost ones, has one `(namesake)` row, just after where their
  `(name)` row would go. It gives them all, in the list's order.
- The totals include the usable answers of incomplete interviews. They count free text, but don't list it.
- Apart from members' names, a report quotes only the free-text answers `"(refused)"` and `"(unknown)"`.
- Only counts and sums have commas, as in `sum -1,200`: all those in the totals, and in `simulate`'s
  opening lines.

### Questionnaires and scripts
- All tablets have the same questionnaire, which doesn't change during the fieldwork.
- A section with no questions in it is ignored, so its condition doesn't make an answer control the
  path. That condition is still refused if it has a comparison that can never hold.
- A condition is refused if it names a choice that its question doesn't list, or compares free text
  with anything but a gap.
- A condition can be nested 500 deep, and `anyone` can't be inside another.
- A gap is written in lower case, and may have spaces inside its parentheses. Without the parentheses,
  `refused` and `unknown` are ordinary words.
- Case and inner spaces count in addresses, names and answers, so `4 mill lane` and `4 Mill Lane` are
  two households.
- Spaces at either end of quoted text are dropped, and it doesn't matter whether an accented letter
  was typed as one character or two. Text is printed in Unicode's composed form (NFC).
- Quoted text can't be blank, or have control characters or marks that change its direction.
- A file's lines end in LF or CR LF.

### The simulation
- What a tablet hears from others is saved only now and then, so a crash may lose some until it asks
  again. A script's `sync` ends with everything saved, so its reports don't depend on the faults.
- A tablet stops asking for news while 16 of its requests, or the replies to them, are on their way.
- In `simulate`, there's at most one crash in a tick. Its count of lost messages leaves out those
  that reach a tablet which is down or out of reach.
- Supervisors in `simulate` correct answers and gaps alike. They don't settle namesakes or look for
  required gaps, so those interviews usually stay incomplete.
