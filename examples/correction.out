== sam's copy ==
Household 4 Mill Lane: incomplete
  Members: Ana
  Usable answers:
    (household)  tenure  owned
    Ana          age     14
  Shelved answers:
    Ana  works  yes             skipped: needs age >= 15
    Ana  job    shop assistant  skipped: needs age >= 15 and works = yes
    Ana  hours  20              skipped: needs age >= 15 and works = yes
  Return visit:
    Ana  school  unanswered  Does this person go to school?

Totals of usable answers: 1 interview, 0 complete
  tenure     1 answer   owned 1, rented 0
  rent       0 answers  sum 0
  age        1 answer   sum 14
  school     0 answers  yes 0, no 0
  works      0 answers  yes 0, no 0
  job        0 answers
  hours      0 answers  sum 0
  seeking    0 answers  yes 0, no 0
  childcare  0 answers  yes 0, no 0

== sam's copy ==
Household 4 Mill Lane: incomplete
  Members: Ana
  Usable answers:
    (household)  tenure  owned
  Shelved answers:
    Ana  school  no              held until it's known whether age >= 5 and age < 18
    Ana  works   yes             held until it's known whether age >= 15
    Ana  job     shop assistant  held until it's known whether age >= 15 and works = yes
    Ana  hours   20              held until it's known whether age >= 15 and works = yes
  Return visit:
    Ana  age  disputed, controls the path  17 (ivy) or 14 (sam)
  May also be needed:
    (household)  childcare  if anyone(age < 5)
    Ana          seeking    if age >= 15 and works = no

Totals of usable answers: 1 interview, 0 complete
  tenure     1 answer   owned 1, rented 0
  rent       0 answers  sum 0
  age        0 answers  sum 0
  school     0 answers  yes 0, no 0
  works      0 answers  yes 0, no 0
  job        0 answers
  hours      0 answers  sum 0
  seeking    0 answers  yes 0, no 0
  childcare  0 answers  yes 0, no 0

== ivy's copy ==
Household 4 Mill Lane: complete
  Members: Ana
  Usable answers:
    (household)  tenure  owned
    Ana          age     17
    Ana          school  no
    Ana          works   yes
    Ana          job     shop assistant
    Ana          hours   20
  Shelved answers: none
  Return visit: none

Totals of usable answers: 1 interview, 1 complete
  tenure     1 answer   owned 1, rented 0
  rent       0 answers  sum 0
  age        1 answer   sum 17
  school     1 answer   yes 0, no 1
  works      1 answer   yes 1, no 0
  job        1 answer
  hours      1 answer   sum 20
  seeking    0 answers  yes 0, no 0
  childcare  0 answers  yes 0, no 0
