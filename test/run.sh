#!/bin/sh
# Tries the built program, $PROGRAM. It runs in an empty folder.
set -eu

printf 'cycle: Advent 2025 begins Year A\nseason Advent: 4th Sunday before 25 December\n' > rules.txt
echo '28 March 2027' > easter.txt
echo 'Year,Sunday,Priority,Gospel' > readings.csv
for week in $(seq 53); do echo "B,Advent $week,1,Mark $week" >> readings.csv; done

"$PROGRAM" . 2027-03 > out
test "$(grep -c '^        Gospel  Mark' out)" -eq 7
test "$(grep -c ': no service' out)" -eq 6

# A plan that can't be written isn't taken for a whole one.
if [ -c /dev/full ]; then
  code=0
  "$PROGRAM" . 2027-03 > /dev/full 2> complaint || code=$?
  test "$code" -eq 3
  grep -q 'the plan is cut short' complaint
fi
