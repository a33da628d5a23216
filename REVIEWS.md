# Reviews

## 2027-01-07, at 6c2d52e
One small bug was found. There was no panic, and no answer was lost to a crash or the network.

### What was tried
- The given cases. All pass, but for example 14, which the ticket turned.
- 3,000 random questionnaires and scripts, with five tablets, gaps, partial syncs and crashes, against a
  new model of README.md's rules. The rows, verdicts and totals of all 29,173 reports matched.
- Odd text, numbers and names, the deepest condition, and files that are cut short, doubled, linked,
  piped or not UTF-8.
- The ends of `simulate`'s options, and large inputs. 10,000 households on 24 tablets took 9 s, and a
  script of 20,000 households took 4 s. The slowest was 101 tablets at `--loss 99`, which sent 14 million
  messages in 87 s. At `--loss 90` it took 2 s.

Below, ivy and kim are interviewers, sam is a supervisor, and `;` separates a script's lines.

### Bug: a gap ends a dispute with a supervisor, though nobody agreed
The questionnaire:

    person age "Age?" number 0..99
    person works "W?" choice yes, no if age >= 15

The script:

    interviewer ivy; interviewer kim; supervisor sam; household H
    ivy adds Ana; sync
    sam answers age = 14 for Ana; sync
    ivy answers age = 17 for Ana; sync
    kim answers age = (unknown) for Ana; sync
    sam reports

- **The right answer, by NOTES.md:** the age is still disputed, so the interview is incomplete. Such a
  dispute "lasts until any interviewer agrees or a supervisor answers again", and neither has happened.
- **The program** prints `Household H: complete`, totals the 14 and lists no return visit. Neither the 17
  nor kim's gap shows anywhere.
- That does follow from the ticket's rules and README.md's, so the owner may prefer it to NOTES.md's.

### For the owner to decide
Each of these was run, and is what README.md's rules give.

1. **A supervisor's gap doesn't give way as the ticket asks.**
   `sam answers rent = (refused); ivy answers rent = 700; sync` is the ticket's opening story, with a
   supervisor on the first visit. It gives `disputed  700 (ivy) or (refused) (sam)`, `sum 0` and a third
   visit. If the question is required or controls the path, the interview is incomplete too. NOTES.md's
   open question argues from a correction that ivy would undo, but here sam corrected nothing, and ivy
   never saw the gap.
2. **Two people who settle the same namesakes can drop a person from the totals.** ivy and kim each add
   Ana, aged 40, and Ben lives there too. After a sync both are told that she may be listed twice. Then
   `ivy removes Ana@kim.1; kim removes Ana@ivy.1; sync` leaves both Anas removed. The interview is
   complete, with only Ben counted and no return visit.
3. **`household Flat # 4` and `household Flat # 5` are one household,** named `Flat`, since the numbers are
   read as comments. Rents of 400 and 500 give `1 answer  sum 500`, with no warning.
4. **An interviewer's gap after a supervisor's answer is accepted, and shows nowhere.**
   `sam answers rent = 700; sync; ivy answers rent = (unknown)` totals the 700, even on ivy's tablet.
5. **A refusal on a return visit wipes out the answers that it went to check.** With ages of 34 and 35 in
   dispute, `kim answers age = (refused) for Ana` replaces both and blocks `works`, whose answer stays out
   of the totals. The interview is complete.
6. **A gap typed with full-width parentheses is free text.** `（refused）` is a usable answer to a text
   question, and settles a required one with no supervisor. So is a bare `refused`, as NOTES.md says.

These can also hurt, but earlier tickets have accepted them: `Ana` and `ana` are counted as two people,
and `H` and `h` as two households; `age < 5 and age > 15` is accepted; `choice はい、いいえ, 不明` has two
choices; and an interviewer's gap on an `age` that isn't required blocks a required `works`, even one that
a supervisor answered, and leaves the interview complete.

## 2027-01-07, a second review, at b19fd78
Two large inputs take minutes where seconds would do. There was no wrong answer by README.md's rules, no
panic and no lost answer. The first review's bug and cases are still open, since no code has changed.

### What was tried
This review looked where the first didn't. Times are for the release build.
- `simulate` without `--gaps`, against a build from before the last ticket (8f24ed5). All 400 runs, with
  varied seeds and options, printed the same bytes, as the ticket asks.
- 1,000 random questionnaires whose questions and choices are named like keywords (`if`, `or`, `end`).
  The conditions that `check` prints were read back in, and gave the same `simulate` runs, with up to
  100% gaps. Every incomplete interview among those 2,998 listed a return visit.
- 10,000 copies of the example files, with a word or a mark changed. Each was played, or refused with
  exit code 1.
- Changes to the list that meet a supervisor's correction, two supervisors who disagree, invisible
  characters, and a sum past 64 bits.
- Large households, many syncs, and long fieldwork. `simulate` took 2 s for 300,000 ticks, and 37 s for
  500 interviewers.

As above, ivy and kim are interviewers, sam is a supervisor, and `;` separates a script's lines.

### Bug 1: a script that often syncs many tablets takes minutes
The questionnaire is `person age "A?" number 0..99`. This prints the script, of 4,201 lines:

    awk 'BEGIN {
      for (t = 0; t < 200; t++) print "interviewer t" t
      for (h = 0; h < 1000; h++) {
        t = "t" h % 200
        print "household H" h "\n" t " adds Ana\n" t " answers age = 30 for Ana\nsync"
      }
      print "t0 reports"
    }'

- **The right answer:** the report, in seconds. There are only 2,000 entries, and with a single `sync` at
  the end they reach all 200 tablets in 0.9 s. README.md gives no limit on tablets or syncs.
- **The program** took 168 s. With 100 tablets it took 29 s, with 50 it took 4 s, and with 24 it took 1 s.

### Bug 2: `anyone(...)` on people's questions takes minutes in a very large household
Only a place such as a care home or a hostel is this large. These print the questionnaire and the script:

    awk 'BEGIN {
      print "person age \"Age?\" number 0..120"
      for (q = 0; q < 20; q++) print "person q" q " \"Q?\" choice yes, no"
      print "section if anyone(age < 5)"
      for (q = 0; q < 10; q++) print "person c" q " \"C?\" choice yes, no"
      print "end"
    }'
    awk 'BEGIN {
      print "interviewer ivy\nhousehold H"
      for (p = 0; p < 500; p++) print "ivy adds P" p
      for (p = 0; p < 500; p++) {
        print "ivy answers age = 80 for P" p
        for (q = 0; q < 20; q++) print "ivy answers q" q " = yes for P" p
      }
      print "ivy reports"
    }'

- **The right answer:** the report, in seconds. With `section if age < 5`, which ends up skipping the same
  questions, it takes 13 s. README.md warns that large households are slow, but its 30 s is for 20,000
  answers, and here there are 10,500.
- **The program** took 127 s. With 300 people it took 23 s, and with 100 it took 1 s.

### For the owner to decide
Each of these was run, and is what README.md's rules give. The first two get round the purpose of
NOTES.md's rule 7, that an interviewer never undoes what a supervisor entered. They use the first review's
questionnaire.

1. **Settling namesakes can put back the answer that a supervisor corrected.**

       ivy adds Ana; ivy answers age = 17 for Ana
       kim adds Ana; kim answers age = 17 for Ana; kim answers works = yes for Ana
       sync ivy sam; sam answers age = 14 for Ana; sync
       kim removes Ana@ivy.1; sync; sam reports

   Before the removal, kim's report asks for the namesakes to be checked, and doesn't show that the 14 is
   a supervisor's. After it, the 14 is shelved, and the 17 and `works = yes` are totalled. The interview
   is complete, with no dispute and no return visit.
2. **An interviewer can add again somebody whom a supervisor removed.** After
   `ivy adds Ana; sync; sam removes Ana; sync; ivy adds Ana`, the new Ana's answers are totalled, and the
   interview can be complete with no return visit. `ivy restores Ana` would have opened a dispute.
3. **A removal wins over an answer that it hadn't seen, even a supervisor's.** With ivy's Ana and Ben on
   every tablet, `sam answers age = 14 for Ana; ivy removes Ana; sync` shelves the 14. The interview is
   complete without Ana, and nobody is asked whether she lives there.
4. **Names that look the same can be counted as two people.** If ivy adds `"Ana Paz"` with a no-break
   space and kim adds it with a plain one, the report has `Members: Ana Paz, Ana Paz`, with no ids and no
   namesakes. It totals both and is complete. A zero-width space (U+200B) after `Ana` does the same.
5. **An invisible answer settles a required question.** For a text question, an unquoted U+200B is a usable
   answer, which prints as nothing. In quotes it's refused as blank.
6. **A thousands comma splits a choice.** `choice 0-999, 1,000-2,499, more` is accepted with five choices,
   among them `1`, `000-2` and `499`.
7. **Curly quotes make another household.** `household “H”` and `household "H"` are two interviews.
