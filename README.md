# Questionnaires with changing paths

In a household survey, one answer decides which questions come next. So when a supervisor corrects
somebody's age, a whole section that an interviewer is filling in elsewhere may stop applying.

This program works out what should happen then. Each interviewer and supervisor has a tablet with its
own copy of the survey. The tablets merge their answers over a simulated network that loses, repeats
and reorders messages, and they sometimes crash. Each tablet can then report which answers may be used,
which have been put aside, and what a return visit has to ask.

## A first run
A *questionnaire* has the questions, and says when each is asked. This is examples/first.survey:

    person age "How old are they?" number 0..99
    person works "Do they work?" choice yes, no if age >= 15
    person school "Do they go to school?" choice yes, no if age < 15

A *script* says what happens in the field. In examples/first.script, Ivy records that Ana is 17. Her
supervisor Sam corrects that to 14, while Ivy is asking about Ana's work. The tablets hear from each
other only at a `sync`.

    interviewer ivy
    supervisor sam
    household "4 Mill Lane"
    ivy adds Ana
    ivy answers age = 17 for Ana
    sync
    sam answers age = 14 for Ana
    ivy answers works = yes for Ana  # She hasn't heard the correction.
    sync
    ivy reports

Build the program, and play the script:

    stet release -o out/survey
    out/survey play examples/first.survey examples/first.script

It prints this report:

    == ivy's copy ==
    Household 4 Mill Lane: incomplete
      Members: Ana
      Usable answers:
        Ana  age  14
      Shelved answers:
        Ana  works  yes  skipped: needs age >= 15
      Return visit:
        Ana  school  unanswered  Do they go to school?

    Totals of usable answers: 1 interview, 0 complete
      age     1 answer   sum 14
      works   0 answers  yes 0, no 0
      school  0 answers  yes 0, no 0

Ana's age is *usable*, which means that it's counted in the totals. She's too young for the question
about work, so that answer is *shelved*: it's kept but not counted, and it comes back unchanged if the
question applies again. The one about school now applies, so somebody has to go back and ask it.

## The commands
| Command | What it does |
|-|-|
| `out/survey check examples/labour.survey` | It reads a questionnaire, and lists the questions. |
| `out/survey play examples/labour.survey examples/correction.script` | It acts out a script, and prints the reports that the script asks for. |
| `out/survey simulate examples/labour.survey --seed 7 --loss 50 --crashes 20` | It makes up the fieldwork, and prints the report that all the tablets end with. |

`simulate --help` lists the options. With `--gaps 3`, for example, about 3% of the new answers are
refused or not known.

The exit code is 1 for a bad or refused line in a file, 2 for a bad option or an unreadable file, and 3
if output was lost.

## Writing a questionnaire
Each line is a question for the `household` or for each `person`. It has a name, its wording, a kind of
answer and perhaps a *condition*, which says when it's asked. A question with choices needs two or more,
and only `,` separates them. A section gives many questions one condition, and sections may nest.

    household tenure "Is this home owned or rented?" choice owned, rented
    required person age "How old is this person?" number 0..99
    person adult "Are they an adult?" choice yes, no if age = (unknown)
    section if age >= 15
      person works "Did they work last week?" choice yes, no
      person job "What is their job?" text if works = yes  # A comment.
    end
    household childcare "Do you pay for childcare?" choice yes, no if anyone(age < 5)

Any question may be answered with a *gap*, which is `(refused)` or `(unknown)`. Every other answer is
*ordinary*. If a question is `required`, a gap will only do if a supervisor gives it.

A condition compares earlier questions with values, by `=`, `!=`, `<`, `<=`, `>` and `>=`, and joins
those comparisons by `not`, `and`, `or` and parentheses. A person's question tests that person's answers
and the household's. `anyone(...)` tests the answers of each person in the household. Any question, even
free text, may be compared with a gap, but only by `=` or `!=`.

A comparison is refused if no number that its question allows makes it true, wherever it stands, even
under `not`. For `0..99`, that refuses `= 150`, `> 99` and `< 0`, and accepts `>= 99` and `!= 150`.
Each comparison is judged alone, so `age < 5 and age > 15` is accepted, though it never holds.

## Writing a script
Each household has a *list* of the people who live there, who are its *members*. A member who is removed
from the list keeps their answers, and can be restored.

| Line | What happens |
|-|-|
| `interviewer ivy`, `supervisor sam` | There's a new tablet. |
| `household "4 Mill Lane"` | The lines that follow are about this household. |
| `ivy adds Ana`, `ivy removes Ana`, `ivy restores Ana`, `ivy renames Ana to Anna` | The list changes, on that tablet. |
| `ivy answers tenure = owned`, `ivy answers age = 17 for Ana` | An answer is given or corrected. |
| `ivy answers tenure = (refused)`, `ivy answers age = (unknown) for Ana` | A gap is recorded. In quotes, `"(refused)"` is ordinary free text, and prints with its quotes. |
| `sync`, `sync ivy sam` | The network runs until all the running tablets, or those named, have caught up. Nothing travels otherwise. It's refused if it names a tablet that has crashed. |
| `ivy crashes`, `ivy restarts` | The tablet loses its memory, or starts again from its disk. |
| `ivy reports` | Its copy is printed. |

Quote a name or an answer that isn't one word. If two members share a name, add the id that the report
shows, as in `Ana@ivy.1` or `"Ana Paz"@ivy.1`. A script stops at a line that's refused. That line prints
nothing, but the earlier reports are printed.

In both kinds of file, a quote inside quotes is written twice. A comment begins with a `#` that starts
its line or has a space on each side. Any other `#` has to be in quotes, as in `"Flat #4"`. A script's
`household` line is refused if a comment follows an unquoted address, so write `household "Flat # 4"`.
Elsewhere an unquoted ` # ` starts a comment, so `ivy adds Ben # 2` adds Ben.

## The rules
These are the main rules. NOTES.md has the smaller ones, and lists what must always hold.

### When answers meet
A new answer replaces those that its author had seen, but an interviewer's never replaces a
supervisor's. An answer *stands* until it's replaced. If the answers that stand for a question differ,
they're *disputed*.

A member's name, and whether they're on the list, merge in the same way. Whoever adds a member gives
both. A supervisor's answer or gap for a member also says that they're on the list, just as restoring
them would.

A gap replaces, is replaced and is shelved like any answer, and `(refused)` and `(unknown)` together are
a dispute. There are two exceptions:
- If an ordinary answer stands beside it, a gap *gives way*, and the question is judged and printed as
  if that gap weren't there. The gap still stands, and is judged afresh whenever the answers beside it
  change. A supervisor's gap gives way only to a supervisor's answer, so an interviewer can dispute it
  but not undo it.
- While a supervisor's ordinary answer stands on an interviewer's tablet, their gap for that question
  replaces no ordinary answer, not even their own. The gap is accepted, and gives way.

### Which questions apply
The questions that a condition leads to are its *branch*, and those that are asked in a household are
its *path*. An answer *controls the path* if any condition tests it. Each question is in one of four
states:
- It *applies* if its condition is true.
- It's *skipped* if its condition is false. A removed member's questions are all skipped.
- It's *undecided* if its condition turns on an answer that's missing or disputed.
- It's *blocked* if its condition turns on the value that a gap withholds.

If a question applies and isn't disputed, its ordinary answer is usable, or its gap *counts*. An answer
is shelved if its question is skipped, undecided or blocked. Only usable answers are totalled, and
conditions see only those and the gaps that count.

A test for a gap, such as `age = (unknown)`, is true or false once the question has a usable answer or a
gap that counts. Comparing a gap that counts with an ordinary value is blocked, and so is every
comparison with a blocked question. `not` leaves blocked as it is, and the other words work like this:

| | Gives the first of these that any part is |
|-|-|
| `and`, which also joins a question's sections and its person's place on the list | false, undecided, blocked, true |
| `or`, `anyone` | true, undecided, blocked, false |

### Members who share a name
Two members are *namesakes to check* if different tablets added them, they share a name, and neither is
removed. Either side of a disputed name counts, and so does a member whose place on the list is disputed.
They may be one person, so each is listed for a return visit until removing or renaming leaves no such
pair. Meanwhile their answers count as usual, and they're never combined. Namesakes who were added on one
tablet are taken to be different people.

If two people settle a duplicate at once, each may remove the one that the other kept. So two or more
members are *lost namesakes* if they share a name, all of that name are removed, and every removal that
stands for them was made on a tablet that still listed somebody else of that name. Somebody who was kept
counts if they shared the name then, or have it now. It doesn't matter who added them, and disputed names
and places count as above. Each gets a return visit, as somebody who `may still live here`, and their
answers stay shelved. Restoring one settles it, and so does removing one again on a tablet that lists
none of them.

### When an interview is complete
A household's questions and answers make up its *interview*, which is *complete* if all of these hold:
- Somebody is on the list, and nobody's place on it is disputed.
- No namesakes are lost or have to be checked.
- No question is undecided.
- Each question that applies has an answer or a gap, which is undisputed if it controls the path.
- Each required question that applies has a usable answer, or a gap that counts and that a supervisor gave.

So any other dispute over an answer doesn't hold up an interview, and nor does anything on a skipped or
blocked branch, until the branch reopens. That's so even if a blocked question is required. If that
matters to you, make the questions that it turns on required too. If `works` is required and turns on
`age`, then an interviewer's gap on `age` needs a supervisor only if `age` is required.

### What a report shows
| List | What it has |
|-|-|
| `Members` | It has everybody who was ever added, and marks those who are removed or disputed. |
| `Usable answers` | These are the answers that enter the totals. |
| `Gaps` | It has each gap that counts and each blocked question, and is left out if it's empty. |
| `Shelved answers` | Each is given with the reason why it's shelved. |
| `Return visit` | It has what must be settled about the list. Then it has each question that applies and is unanswered or disputed, or is required and has a gap that only interviewers gave. |
| `May also be needed` | It has the undecided questions that are unanswered or disputed, and is left out if it's empty. |

The totals count the rows under `Gaps` apart, as in `2 answers, 1 refused, 1 unknown, 3 blocked`. A
report quotes a name only if it's `none` or has any of `/ , ( @ "`. It quotes each side of a disputed
name by itself, as in `"Lee, Kim"/Kim Lee`.

## Limits
Some inputs may not mean what you expect:
- A thousands comma splits a choice, so `1,000-2,499` is the three choices `1`, `000-2` and `499`.
- Look-alike characters make different names, addresses and gaps. That goes for no-break and zero-width
  spaces, curly quotes and full-width parentheses. An unquoted zero-width space is an answer.
- One person who is added under two spellings isn't noticed.
- An interviewer can add again somebody whom a supervisor removed, as a new member.
- A gap on a return visit replaces interviewers' disputed answers.

Some large inputs are slow:
- A script with 1,000 syncs of 100 tablets takes about half a minute. So does filling in a household of
  300 whose person questions test `anyone(...)`.
- Each answer works out its household's whole path again. Filling in one household of 8 with 500
  questions each took a second, and one of 10 with 2,000 each took 30.
- Every tablet is held in memory with a full copy. Simulating 10,000 households on 24 tablets took
  about 15 seconds and 2.7 GB.
- Each removal records who else was on the list. Removing all of a household of 3,000 took about 2
  seconds and 50 MB.

## What's proved, and what's tested
What's *proved* has been checked by the compiler for every input, and what's *tested* has been tried on
examples and on generated inputs. `stet prove` checks the proofs, and `stet test --scripts` runs the tests.

The proofs leave out reading questionnaires and scripts, and stop short of the printed text. They cover
the calls that return, and don't rule out a *panic*, in which the program stops at a fault of its own.
"The rules" are those above, as src/rules.stet restates them. An *entry* records one answer or one change
to the list, and a tablet's *log* is all the entries that it has.

### Proved of the path
- An interview has each question once for the household, or once for each person who was ever added.
  Each applies, is skipped, is undecided or is blocked just as the rules say, and shows the answers
  that are stored for that person and question, less the gaps that give way. So shelving alters nothing.
- Shelved answers, including a blocked question's, decide nothing about the path: whatever they are, the
  same questions apply to the same list of members.
- A gap that counts is never taken for a value. If a question's only condition compares one with an
  ordinary value, with or without `not`, the question is blocked for anybody who is on the list.
- Gaps that give way decide nothing about the answers: without them, and with the same list of members,
  the same questions apply, the same answers and gaps count, and the interview is complete or not just
  the same.
- No gap counts while an ordinary answer stands beside it. But a supervisor's gap can still dispute an
  interviewer's answer, and so keep it out of the totals and leave its branch undecided.
- Ordinary answers that stand together and differ are always sides of a dispute, whatever gaps there are.
- While a supervisor's answer or gap stands, the question reads as a supervisor said, or is a dispute
  with a supervisor on one side.
- A question is marked as controlling the path exactly when a later question's condition tests it.
- An interview is complete exactly when the rules say so. It's never complete while:
  - an answer that a condition tests is disputed, unless that answer is on a skipped or blocked branch
  - it has namesakes to check, or lost ones
  - a required question that applies has neither a usable answer nor a supervisor's undisputed gap.
- Each member's namesakes, lost or to check, are all found, once each and in the list's order, and
  nobody else is. Their rows in the report are only tested.

### Proved of a questionnaire
- The check on a comparison with a number refuses it exactly when no number that its question allows
  makes it true. That every such comparison in a file is checked is only tested.

### Proved of the report
- The counts and sums behind the totals include every usable answer of every household once, and no
  other. So they leave out a removed member's, a shelved one, a disputed one and a gap. The numbers
  of interviews, of complete ones, and of each question's gaps that count and blocked rows are right too.
- A question that's put in the report gets one row in each list that it belongs in, and none in the
  others. That every question is put in, and the answers and reasons in its rows, are only tested.

### Proved of merging
- A tablet's copy is made from exactly the entries in its log, and no two of those share an id.
  An answer, a name or a place on the list stands until an entry about the same fact replaces it.
- Merging a change to the list, or one answer, leaves every other answer as it was. Only an entry
  about a person adds, renames, removes or restores them. The only answers that touch the list are a
  supervisor's, which say that their own person is on it.
- A tablet refuses an action exactly when the person is unknown, the question isn't put to them or
  is skipped, or the question doesn't allow the value. Which values it allows is only tested.
- Otherwise it records the action that it was given. The entry replaces just what stood for that fact
  on its own copy, less a supervisor's entries if it's an interviewer's. There are two exceptions, as the
  rules say: a supervisor's answer also replaces what stood for its person's place on the list, and an
  interviewer's gap spares the ordinary answers if one is a supervisor's.
- A removal records exactly who else its tablet still listed, and which names they shared with the
  removed member.
- After an interviewer's action, all that a supervisor had said still stands on that tablet, including
  that a person whom they added or answered for is on the list. That it does on the others is only tested.
- Somebody whom a supervisor answered for is listed or disputed, and never removed, on any tablet that
  has that answer and no entry which replaces it.
- After an interviewer's gap, every side of a dispute with a supervisor's ordinary answer still stands
  on that tablet.
- When a tablet asks another for news, the reply has exactly those of the other's entries that it
  lacked. It keeps each one whose id is new to it, but ignores the whole reply if a crash has lost it an
  entry that it had when it asked. No message removes or changes an entry.
- Tablets with the same entries, in any order, have the same households, people on the list, namesakes
  lost or to check, paths, usable answers, gaps and disputed answers, and call the same interviews
  complete.
- When a tablet *confirms* an action, by accepting it, the action is on its disk with all the rest of its
  log. Nothing takes an entry off the disk, and a restart reads them all back.

### Only tested
- A questionnaire is read correctly, and each question gets the conditions of the sections that it's in.
- The report is printed correctly. On made-up questionnaires, the whole report is compared with that of
  a *model*, which is a slow, plain second version of the rules (src/model*.tests). That's done during and
  after fieldwork with crashes and network faults, after any actions by either role, and on random mixes
  of gaps and of missing and disputed answers. The model doesn't use src/rules.stet, so it also checks that.
- An entry never reaches a tablet before those that its author had seen, an id isn't used again after a
  crash, and a `sync` reaches just its own tablets.
- The simulation passes the tablets' messages on, so they do catch up and print the same report, with no
  confirmed entry lost. Replies don't pile up on a slow network.
- Scripts and the command line are read correctly, including whom a name means and which lines are refused.
- `simulate` makes up about as many gaps as it's asked for.

### Checked as it runs
- A tablet panics if an entry would skip one of its author's numbers.
- `simulate` checks on every run that the tablets' reports agree and that no confirmed entry is lost.

The simulated disk writes an entry whole or not at all. Messages aren't corrupted or forged.

## The code
The rules that a tablet follows use no files, clock or network. Each is in one of these files in src/, and
a file's tests are in the .tests file of the same name.

| To read about | See |
|-|-|
| how the versions of one fact merge | register |
| what's stored for a household | household |
| what a new entry replaces | replacing |
| gaps that give way | giving_way |
| the list of members, and what a removal records | members, removal |
| members who share a name | namesakes |
| conditions, and which questions apply | path, interview |
| whether an interview is complete | completeness |
| the totals, and the printed report | totals, report |
| what a tablet accepts, sends and receives | tablet |

device, network and fleet simulate what's around the tablets, and script and fieldwork drive that. main is
the command line. rules.stet and the two files whose names end in _proofs are only for the proofs, and
never run. The tests share the helpers in story.tests and by_hand.tests, and against_model.tests compares
the program with the model.
