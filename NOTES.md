# Notes

## Open questions
- **Does the chapel open for a festival on a second or fourth Sunday?** The spec names only the
  first, third and fifth, so it doesn't. Easter Day 2027 is a fourth Sunday, and is listed as missed.
  The steward can have any occasion, Easter included, kept at the next or the previous service.
- **Which months make a quarter?** Circuit plans often start in September, so she names the first
  month, and the plan covers three.
- **Which way do priorities run, and what if two tie?** 1 is the highest. The earlier row wins a tie,
  and the plan says so.
- **What makes a passage "continuing"?** She marks its parts in the table. Nothing is guessed from
  the names of books.
- **Which year's readings does an occasion have, if it moves across Advent?** Those of the year that
  it's kept in, since the cycle changes at Advent. It could instead take its own year's with it.
- **Should a row for a week that no year has be refused?** Lectionaries list some, such as Epiphany
  9, so it's listed as lost. But then so is a slip such as `Lent 33`.
- **Should the plan warn of a closed Sunday that has no row?** It names the Sunday, and lists nothing
  as missed.
- **What if a season's date falls on Advent Sunday in some years,** as `1st Sunday in December` does?
  It has no Sundays then, and all its rows are lost. It could instead begin a week late.
- **May a missed part be placed before the plan begins?** It may, if the passage's last service was
  then. It also counts as read if its verses were heard months earlier, outside the passage. Either
  could instead be offered at a service that is still to come.

## Rules that must always hold
1. Every Sunday of the quarter is in the plan once, and has a service just when the chapel meets.
2. The year of the cycle changes on Advent Sunday, to the next letter, and on no other day.
3. Every service has exactly one set of readings. It is appointed for that Sunday and year, and
   nothing else appointed for it has a higher priority.
4. No readings vanish. Each set that the year's seasons appoint is read, or is listed as missed. So is
   each set that the year has for an occasion that is due in it.
5. The reason given is the true one. Readings lost to a short season are never mixed with those
   missed because the chapel was closed.
6. Every missed part of a continuing passage is offered at a service that is really held, and where
   it keeps the passage in order if there is such a service.
7. A mistake in the steward's files is reported with its place, and no plan is printed.

## Other rules
- With no `meets:` line, the chapel meets on the first, third and fifth Sundays.
- A plan's first month is in a year from 1583 to 9990.
- Only the quarter's own services need rows, so a table can be typed in as the year goes on.
- An occasion with no row for the year is still named, and the season's readings are used.
- If an occasion moves to a year of the cycle that its row isn't for, the row is listed as closed on
  the Sunday when it was due.
- When the chapel is closed, every set for that Sunday is listed as closed, whatever its priority.
- A lost week is listed in the quarter with the Sunday beside its gap: the season's last for weeks
  off its end, and its first for weeks off its start. A season with no Sundays is listed with the
  first Sunday of a season below it, or else with the year's last.
- A part that gave way to a higher priority, or was lost, is offered like one from a closed Sunday.
- A passage's order is that of its weeks. If the table repeats a lost part on a Sunday that the year
  does have, as Ordinary Time repeats the end of Epiphany, the part goes by that Sunday.
- An offer may be in an earlier or a later quarter. That quarter's plan shows it under the service.
- A missed part whose reference is read at any service of the church year is noted as read then, and
  isn't offered. References are compared as they are written.
- No season but Advent begins on Advent Sunday. A season that is measured from Easter is refused if
  it would begin before that Easter's church year.
- A plan also needs another year's Easter, if an occasion that is measured from it could fall in the
  plan's church year.
- `week N is …` may name a Sunday outside the church year. It's taken from the year in which weeks 1
  to N come closest to the season's start, with week 1 before the church year ends.
- A Sunday before its season's week 1, such as Christmas Day, gets readings only from an occasion.
