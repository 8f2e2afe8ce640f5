#!/bin/sh
# Runs the built program, $PROGRAM, on a table a hundred times the size of a real one.
set -eu

{
  echo 'cycle: Advent 2025 begins Year A'
  echo 'season Advent: 4th Sunday before 25 December'
  seq 100 | sed 's/.*/occasion Local &th: 1st Sunday in October/'
} > rules.txt
echo '28 March 2027' > easter.txt
awk 'BEGIN {
  print "Year,Sunday,Priority,Gospel"
  for (row = 0; row < 20000; row++) print "B,Advent " row % 50 + 1 "," row + 1 ",Part " row " @All"
}' > readings.csv

"$PROGRAM" . 2027-03 > out

# Each of the 13 Sundays has 400 rows, and each of the 7 services reads one.
test "$(grep -c '^        Gospel  Part' out)" -eq 7
test "$(grep -c '^          Gospel  Part' out)" -eq 5193
test "$(grep -c 'Could be read on' out)" -eq 5193

# With every row given twice, each part is still offered once.
tail -n +2 readings.csv > again
cat again >> readings.csv
"$PROGRAM" . 2027-03 > out
test "$(grep -c '^          Gospel  Part' out)" -eq 10393
test "$(grep -c 'Could be read on' out)" -eq 5193

# The passage is read at every service, so a limit soon leaves parts with nowhere to go.
echo 'extras: 99' >> rules.txt
"$PROGRAM" . 2027-03 > out
test "$(grep 'Could add' out | grep -vc '(over the limit)$')" -eq $((7 * 99))
test "$(grep -c 'Could be read on' out)" -eq 5193

# Of 30,000 lines that open or close the chapel, the last of the strongest kind decides.
awk 'BEGIN {
  for (line = 1; line <= 10000; line++) {
    print "open: Easter; Festival " line
    print "closed: Local " line % 100 + 1 "th"
    print "closed: 1 March to 30 April; Spring " line
  }
}' >> rules.txt
"$PROGRAM" . 2027-03 > out
test "$(grep -c '^28 Mar .*: extra service (Festival 10000)$' out)" -eq 1
test "$(grep -c ': service cancelled (Spring 10000)$' out)" -eq 4
test "$(grep -c '^        Gospel  Part' out)" -eq 4

# A line that 20,000 passages share comes once, after each of their earlier lines.
awk 'BEGIN {
  for (row = 0; row < 20000; row++) {
    print "B,Advent 24,1,Own " row " @P" row
    print "B,Advent 25,30000,Shared @P" row
  }
}' >> readings.csv
grep -v '^extras' rules.txt > unlimited
mv unlimited rules.txt
"$PROGRAM" . 2027-03 > out
test "$(grep -E 'Could add (Own|Shared)' out | grep -n Shared | cut -d: -f1)" -eq 20001
