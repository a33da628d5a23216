# Reviews

## 2027-01-07, at 6c2d52e
One small bug was found. There was no panic, and no answer was lost to a crash or the network.

### What was tried
- The given cases. All pass, but for example 14, which the ticket turned.
- 3,000 random questionnaires and scripts, with five tablets, gaps, partial syncs and crashes, against a
  new model of README.md's rules. The rows, verdicts and totals of all 29,173 reports matched.
- Odd text, numbers and names, the deepest condition, and files that are cut short, doubled, linked,
  piped or not UTF-8.
- The ends of `simulate`'s options, and large inputs. 10,000 households on 24 tablets took 9 s, and a
  script of 20,000 households took 4 s. The slowest was 101 tablets at `--loss 99`, which sent 14 million
  messages in 87 s. At `--loss 90` it took 2 s.

Below, ivy and kim are interviewers, sam is a supervisor, and `;` separates a script's lines.

### Bug: a gap ends a dispute with a supervisor, though nobody agreed
The questionnaire:

    person age "Age?" number 0..99
    person works "W?" choice yes, no if age >= 15

The script:

    interviewer ivy; interviewer kim; supervisor sam; household H
    ivy adds Ana; sync
    sam answers age = 14 for Ana; sync
    ivy answers age = 17 for Ana; sync
    kim answers age = (unknown) for Ana; sync
    sam reports

- **The right answer, by NOTES.md:** the age is still disputed, so the interview is incomplete. Such a
  dispute "lasts until any interviewer agrees or a supervisor answers again", and neither has happened.
- **The program** prints `Household H: complete`, totals the 14 and lists no return visit. Neither the 17
  nor kim's gap shows anywhere.
- That does follow from the ticket's rules and README.md's, so the owner may prefer it to NOTES.md's.

### For the owner to decide
Each of these was run, and is what README.md's rules give.

1. **A supervisor's gap doesn't give way as the ticket asks.**
   `sam answers rent = (refused); ivy answers rent = 700; sync` is the ticket's opening story, with a
   supervisor on the first visit. It gives `disputed  700 (ivy) or (refused) (sam)`, `sum 0` and a third
   visit. If the question is required or controls the path, the interview is incomplete too. NOTES.md's
   open question argues from a correction that ivy would undo, but here sam corrected nothing, and ivy
   never saw the gap.
2. **Two people who settle the same namesakes can drop a person from the totals.** ivy and kim each add
   Ana, aged 40, and Ben lives there too. After a sync both are told that she may be listed twice. Then
   `ivy removes Ana@kim.1; kim removes Ana@ivy.1; sync` leaves both Anas removed. The interview is
   complete, with only Ben counted and no return visit.
3. **`household Flat # 4` and `household Flat # 5` are one household,** named `Flat`, since the numbers are
   read as comments. Rents of 400 and 500 give `1 answer  sum 500`, with no warning.
4. **An interviewer's gap after a supervisor's answer is accepted, and shows nowhere.**
   `sam answers rent = 700; sync; ivy answers rent = (unknown)` totals the 700, even on ivy's tablet.
5. **A refusal on a return visit wipes out the answers that it went to check.** With ages of 34 and 35 in
   dispute, `kim answers age = (refused) for Ana` replaces both and blocks `works`, whose answer stays out
   of the totals. The interview is complete.
6. **A gap typed with full-width parentheses is free text.** `（refused）` is a usable answer to a text
   question, and settles a required one with no supervisor. So is a bare `refused`, as NOTES.md says.

These can also hurt, but earlier tickets have accepted them: `Ana` and `ana` are counted as two people,
and `H` and `h` as two households; `age < 5 and age > 15` is accepted; `choice はい、いいえ, 不明` has two
choices; and an interviewer's gap on an `age` that isn't required blocks a required `works`, even one that
a supervisor answered, and leaves the interview complete.
