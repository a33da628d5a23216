#!/bin/sh
# Runs the built program, $PROGRAM, on the examples and on a large survey. It starts in an empty
# folder.
set -e
examples="$(dirname "$0")/../examples"

"$PROGRAM" check "$examples/labour.survey" > out
grep -q '^childcare .* if anyone(age < 5)$' out

"$PROGRAM" play "$examples/labour.survey" "$examples/correction.script" > out
diff "$examples/correction.out" out

code=0
"$PROGRAM" check missing 2> err || code=$?
[ "$code" = 2 ]
grep -q 'no such file or folder' err

# A full disk is reported as lost output.
if [ -e /dev/full ]; then
  code=0
  "$PROGRAM" check "$examples/labour.survey" > /dev/full 2> err || code=$?
  [ "$code" = 3 ]
  grep -q 'the output is incomplete' err
fi

# The totals of a large run have to match the usable answers that it prints, and not the shelved ones.
"$PROGRAM" simulate "$examples/labour.survey" --households 2000 --interviewers 10 --supervisors 2 \
  --ticks 10000 --crashes 50 > out
grep -q '^Totals of usable answers: 2,000 interviews' out
awk '
  /^(Household|Totals)/ || /^  [A-Z]/ { section = $1 }
  section == "Usable" && $2 == "hours" { usable += $3 }
  section == "Shelved" && $2 == "hours" { shelved += 1 }
  section == "Totals" && $1 == "hours" { gsub(/,/, ""); total = $5 + 0 }
  END { exit !(shelved > 0 && usable > 0 && usable == total) }
' out

# No number in its opening lines or its totals has four digits in a row.
[ "$(sed -n '1,2p; /^Totals/,$p' out | grep -c '[0-9]\{4\}')" = 0 ]

# With gaps, they have to match its rows under Gaps too, and no gap may be among the usable answers.
"$PROGRAM" simulate "$examples/labour.survey" --households 2000 --interviewers 10 --supervisors 2 \
  --ticks 10000 --crashes 50 --gaps 20 > out
awk '
  /^(Household|Totals)/ || /^  [A-Z]/ { section = $1 }
  section == "Usable" && $2 == "hours" { answers += 1; sum += $3 }
  section == "Usable" && $3 ~ /^\(/ { misfiled += 1 }
  section == "Gaps:" && $2 == "hours" { rows[$3] += 1 }
  section == "Totals" && $1 == "hours" { gsub(/,/, ""); $1 = $1; total = $0 }
  END {
    gaps = rows["(refused)"] " refused " rows["(unknown)"] " unknown " rows["blocked"] " blocked"
    exit !(misfiled == 0 && total == "hours " answers " answers " gaps " sum " sum)
  }
' out

# Looking for namesakes doesn't try every pair, even among those whom one tablet added.
echo 'person age "How old?" number 0..99' > ages
awk 'BEGIN {
  print "interviewer ivy\nsupervisor sam\nhousehold H"
  for (i = 0; i < 50000; i++) print "ivy adds Ana\nivy adds B" i "\nsam adds B" i
  print "sync\nsam reports"
}' > crowd
"$PROGRAM" play ages crowd > out
[ "$(grep -c '(namesake)' out)" = 100000 ]

# Two tablets add the same 1,000 people, and each removes all of the other's.
awk 'BEGIN {
  print "interviewer ivy\ninterviewer kim\nhousehold H"
  for (i = 1; i <= 1000; i++) print "ivy adds B" i "\nkim adds B" i
  print "sync"
  for (i = 1; i <= 1000; i++) print "ivy removes B" i "@kim." i "\nkim removes B" i "@ivy." i
  print "sync\nivy reports"
}' > twice
"$PROGRAM" play ages twice > out
[ "$(grep -c '(namesake) *may still live here' out)" = 2000 ]
