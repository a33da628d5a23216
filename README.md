# Questionnaires with changing paths

Interviewers' and supervisors' tablets each keep a copy of a household survey. They merge answers and
household members over a simulated network that loses, repeats and reorders messages, while tablets
crash. Each then works out again which questions apply, and reports the usable answers, the gaps,
the shelved answers, the questions that need a return visit, and the totals.

Build it with `stet release -o out/survey`. Then:

    out/survey check examples/labour.survey
    out/survey play examples/labour.survey examples/correction.script
    out/survey simulate examples/labour.survey --seed 7 --loss 50 --crashes 20

`check` lists a questionnaire's questions, `play` acts out a script, and `simulate` makes up the
fieldwork (see `simulate --help`). With `--gaps 3`, about 3% of its new answers are refused or not
known. Here a supervisor has corrected Ana's age from 17 to 14, while the interviewer was asking
about her job:

    Household 4 Mill Lane: incomplete
      Members: Ana
      Usable answers:
        (household)  tenure  owned
        Ana          age     14
      Shelved answers:
        Ana  works  yes             skipped: needs age >= 15
        Ana  job    shop assistant  skipped: needs age >= 15 and works = yes
        Ana  hours  20              skipped: needs age >= 15 and works = yes
      Return visit:
        Ana  school  unanswered  Does this person go to school?

The exit code is 1 for a bad or refused line in a file, 2 for a bad option or an unreadable file,
and 3 if output was lost. Every tablet is held in memory with a full copy: 10,000 households on 24
tablets took 18 seconds and 2.6 GB. Each answer works out its household's whole path again, so
filling in one household of 8 with 500 questions each took a second, and one of 10 with 2,000 each
took 30. Each removal records who else was on the list, so removing all of a household of 3,000 took
under 2 seconds and about 50 MB.

## The rules
- A new answer replaces those that its author had seen, but an interviewer's never replaces a
  supervisor's. If the answers that are left differ, they're *disputed*. A member's name, and whether
  they're on the list, merge in the same way. Whoever adds a member gives both. A supervisor's answer
  or gap for a member also says that they're on the list, just as restoring them would.
- Any question may be answered with a *gap*, `(refused)` or `(unknown)`. A gap replaces, is replaced
  and is shelved like any answer. The two differ, so together they're a dispute.
- But if an ordinary answer is left too, a gap *gives way*: the question is judged and printed as if
  that gap weren't there. It's only set aside, and is judged afresh whenever the answers left change.
  A supervisor's gap gives way only to a supervisor's answer, so an interviewer can dispute it but not
  undo it.
- While a supervisor's ordinary answer stands on an interviewer's tablet, their gap for that question
  replaces no ordinary answer, not even their own. It's accepted, and gives way.
- A question applies, is skipped, is *undecided* because its condition turns on an answer that's
  missing or disputed, or is *blocked* because it turns on the value that a gap withholds. A removed
  member's questions are all skipped.
- If a question applies and isn't disputed, its ordinary answer is *usable*, or its gap *counts*. An
  answer is *shelved* if its question is skipped, undecided or blocked. Only usable answers are
  totalled, and conditions see only those and the gaps that count.
- A question that applies needs a *return visit* if it's unanswered or disputed, or if it's *required*
  and has a gap that only interviewers gave.
- A report's `Gaps:` list has each gap that counts and each blocked question, and is left out if it's
  empty. The totals count those rows apart, as in `2 answers, 1 refused, 1 unknown, 3 blocked`.
- Two members are *namesakes to check* if different tablets added them, they share a name, and neither
  is removed. Either side of a disputed name counts, and so does a member whose place on the list is
  disputed. They may be one person, so each is listed for a return visit until removing or renaming
  leaves no such pair. Meanwhile their answers count as usual, and they're never combined. Namesakes
  added on one tablet are different people. One person under two spellings isn't noticed.
- Two or more members are *lost namesakes* if they share a name, all of that name are removed, and every
  removal that stands for them was made on a tablet that still listed somebody else of that name. It
  doesn't matter who added them, and disputed names and places count as above. Each gets a return visit,
  as somebody who `may still live here`, and their answers stay shelved. Restoring one settles it, and
  so does removing one again on a tablet that lists none of them.
- An interview is *complete* if it has a member, nobody's place on the list is disputed, no namesakes
  are lost or to be checked, no question is undecided, and each that applies has an answer or a gap,
  which is undisputed if any condition tests it. A required one that applies needs a usable answer, or
  a gap that counts and that a supervisor gave. A blocked question never holds up an interview.

NOTES.md has the open questions and the smaller rules.

## A questionnaire
Each line is a question for the `household` or for each `person`, with a name, its wording, a kind
and perhaps a condition. It may begin with `required`. Sections give many questions one condition, and
may nest. A question with choices needs two or more, and only `,` separates them.

    household tenure "Is this home owned or rented?" choice owned, rented
    required person age "How old is this person?" number 0..99
    person adult "Are they an adult?" choice yes, no if age = (unknown)
    section if age >= 15
      person works "Did they work last week?" choice yes, no
      person job "What is their job?" text if works = yes  # A comment.
    end
    household childcare "Do you pay for childcare?" choice yes, no if anyone(age < 5)

A condition compares earlier questions with values, by `=`, `!=`, `<`, `<=`, `>` and `>=`, and joins
those by `not`, `and`, `or` and parentheses. A person's question tests that person's answers and the
household's. `anyone(...)` tests each member's. In quotes, write a quote twice.

Any question, even free text, may be compared with a gap, by `=` or `!=` alone. Against a usable answer
or a gap that counts, that's true or false. Comparing a gap that counts with an ordinary value is
blocked, and so is every comparison with a blocked question. `not` leaves blocked as it is.

| | Gives the first of these that any part is |
|-|-|
| `and`, which also joins a question's sections and its person's place on the list | false, undecided, blocked, true |
| `or`, `anyone` | true, undecided, blocked, false |

A blocked question never holds up an interview, even if it's required. If that matters to you, make
the questions that it turns on required too. If `works` is required and turns on `age`, then an
interviewer's gap on `age` needs a supervisor only if `age` is required.

A comparison is refused if no number that its question allows makes it true, wherever it stands, even
under `not`. For `0..99`, that refuses `= 150`, `> 99` and `< 0`, and accepts `>= 99` and `!= 150`.
Each comparison is judged alone, so `age < 5 and age > 15` is accepted, though it never holds.

Here and in a script, a comment begins with a `#` that starts its line or has a space on each side.
Any other `#` has to be in quotes, as in `"Flat #4"`. A script's `household` line is refused if a comment
follows an unquoted address, so write `household "Flat # 4"`. Elsewhere an unquoted ` # ` still starts a
comment, so `ivy adds Ben # 2` adds Ben.

## A script
| Line | What happens |
|-|-|
| `interviewer ivy`, `supervisor sam` | There's a new tablet. |
| `household "4 Mill Lane"` | The lines that follow are about this household. |
| `ivy adds Ana`, `ivy removes Ana`, `ivy restores Ana`, `ivy renames Ana to Anna` | The list changes, on that tablet. |
| `ivy answers tenure = owned`, `ivy answers age = 17 for Ana` | An answer is given or corrected. |
| `ivy answers tenure = (refused)`, `ivy answers age = (unknown) for Ana` | A gap is recorded. In quotes, `"(refused)"` is ordinary free text, and prints with its quotes. |
| `sync`, `sync ivy sam` | The network runs until all the running tablets, or those named, have caught up. Nothing travels otherwise. It's refused if it names a tablet that has crashed. |
| `ivy crashes`, `ivy restarts` | The tablet loses its memory, or starts again from its disk. |
| `ivy reports` | Its copy is printed. |

Quote a name or an answer that isn't one word. If two members share a name, add the id that the
report shows, as in `Ana@ivy.1` or `"Ana Paz"@ivy.1`. A report quotes a name only if it's `none` or has
any of `/ , ( @ "`, and quotes each side of a disputed name by itself, as in `"Lee, Kim"/Kim Lee`.

A script stops at a line that's refused. That line prints nothing, and earlier reports are printed.

## What's proved, and what's tested
The proofs leave out reading questionnaires and scripts, and stop short of the printed text. They cover
the calls that return, and don't rule out a panic. "The rules" are those above, as src/rules.stet
restates them. An *entry* records one answer or one change to the list, and a tablet's *log* is all the
entries that it has. An entry *stands* until it's replaced, even if it's shelved or has given way.

Proved, of the path:
- An interview has each question once for the household, or once for each person who was ever added.
  Each applies, is skipped, is undecided or is blocked just as the rules say, and shows the answers
  that are stored for that person and question, less the gaps that give way. So shelving alters nothing.
- Shelved answers, including a blocked question's, decide nothing about the path: whatever they are, the
  same questions apply to the same list of members.
- A gap that counts is never taken for a value. If a question's only condition compares one with an
  ordinary value, with or without `not`, the question is blocked for anybody who is on the list.
- Gaps that give way decide nothing about the answers: without them, and with the same list of members,
  the same questions apply, the same answers and gaps count, and the interview is complete or not just
  the same.
- No gap counts while an ordinary answer stands beside it. But a supervisor's gap can still dispute an
  interviewer's answer, and so keep it out of the totals and leave its branch undecided.
- Ordinary answers that stand together and differ are always sides of a dispute, whatever gaps there are.
- While a supervisor's answer or gap stands, the question reads as a supervisor said, or is a dispute
  with a supervisor on one side.
- A question is marked as controlling the path exactly when a later question's condition tests it.
- An interview is complete exactly when the rules say so. It's never complete while:
  - an answer that a condition tests is disputed, unless that answer is on a skipped or blocked branch
  - it has namesakes to check, or lost ones
  - a required question that applies has neither a usable answer nor a supervisor's undisputed gap.
- Each member's namesakes, lost or to check, are all found, once each and in the list's order, and
  nobody else is. Their rows in the report are only tested.

Of a questionnaire:
- The check on a comparison with a number refuses it exactly when no number that its question allows
  makes it true. That every such comparison in a file is checked is only tested.

Of the report:
- The counts and sums behind the totals include every usable answer of every household once, and no
  other. So they leave out a removed member's, a shelved one, a disputed one and a gap. The numbers
  of interviews, of complete ones, and of each question's gaps that count and blocked rows are right too.
- A question that's put in the report gets one row in each list that it belongs in, and none in the
  others. That every question is put in, and the answers and reasons in its rows, are only tested.

Of merging:
- A tablet's copy is made from exactly the entries in its log, and no two of those share an id.
  An answer, a name or a place on the list stands until an entry about the same fact replaces it.
- Merging a change to the list, or one answer, leaves every other answer as it was. Only an entry
  about a person adds, renames, removes or restores them. The only answers that touch the list are a
  supervisor's, which say that their own person is on it.
- A tablet refuses an action exactly when the person is unknown, the question isn't put to them or
  is skipped, or the question doesn't allow the value. Which values it allows is only tested.
- Otherwise it records the action that it was given. The entry replaces just what stood for that fact
  on its own copy, less a supervisor's entries if it's an interviewer's. There are two exceptions, as the
  rules say: a supervisor's answer also replaces what stood for its person's place on the list, and an
  interviewer's gap spares the ordinary answers if one is a supervisor's.
- A removal records exactly who else its tablet still listed, and which names they shared with the
  removed member.
- After an interviewer's action, all that a supervisor had said still stands on that tablet, including
  that a person whom they added or answered for is on the list. That it does on the others is only tested.
- Somebody whom a supervisor answered for is listed or disputed, and never removed, on any tablet that
  has that answer and no entry which replaces it.
- After an interviewer's gap, every side of a dispute with a supervisor's ordinary answer still stands
  on that tablet.
- When a tablet asks another for news, the reply has exactly those of the other's entries that it
  lacked. It keeps each one whose id is new to it, but ignores the whole reply if a crash has lost it an
  entry that it had when it asked. No message removes or changes an entry.
- Tablets with the same entries, in any order, have the same households, people on the list, namesakes
  lost or to check, paths, usable answers, gaps and disputed answers, and call the same interviews
  complete.
- A confirmed action is on the tablet's disk with all the rest of its log, nothing takes an entry off
  the disk, and a restart reads them all back.

Only tested:
- Reading a questionnaire, including giving each question the conditions of the sections that it's in.
- The report as it's printed. On made-up questionnaires, the whole report is compared with a plain
  model's (src/model*.tests), during and after fieldwork with crashes and network faults, after any
  actions by either role, and on jumbles of gaps and of missing and disputed answers. The model doesn't
  use src/rules.stet, so it's also a check on that.
- That an entry never reaches a tablet before those that its author had seen, that an id isn't used
  again after a crash, and that a `sync` reaches just its own tablets.
- That the simulation passes those messages on, so that tablets do catch up and print the same
  report, with no confirmed entry lost, and that replies don't pile up on a slow network.
- Reading scripts, including whom a name means and which lines are refused, and the command line.
- That `simulate` makes up about as many gaps as it's asked for.

Checked as it runs:
- A tablet panics if an entry would skip one of its author's numbers.
- `simulate` checks on every run that the tablets' reports agree and that no confirmed entry is lost.

The simulated disk writes an entry whole or not at all. Messages aren't corrupted or forged.

## The code
The rules that a tablet follows are in src/register, household, path, namesakes, lost, interview, totals
and tablet, and use no files, clock or network. src/device, network and fleet simulate what's around
them, and src/script and fieldwork drive that. src/rules is only for the proofs, and never runs.
