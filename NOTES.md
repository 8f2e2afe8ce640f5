# Notes

## Rules that must always hold
1. Every Sunday of the quarter is in the plan once. It has a service just when its deciding `open:` or
   `closed:` line says so, or `meets:` if it has none. Readings, misses, moved occasions and offers all
   go by that one answer, inside the quarter and outside it. Every Sunday that differs from `meets:`
   says so in the plan, and no other does.
2. The year of the cycle changes on Advent Sunday, to the next letter, and on no other day.
3. Every service has exactly one set of readings. It is appointed for that Sunday and year, and
   nothing else appointed for it has a higher priority.
4. No readings vanish. Each set that the year's seasons appoint is read, or is listed as missed. So is
   each set that the year has for an occasion that is due in it. If the table has no row for a
   Sunday's week, the plan says so.
5. The reason given is the true one. Readings lost to a short season are never mixed with those
   missed because the chapel was closed.
6. An occasion moves eight weeks at most, and is named on the Sunday that it leaves. With no service
   that near in its direction, it stays on its own Sunday and is missed as closed.
7. Every missed part of a continuing passage is listed exactly once for each Sunday or lost week that
   misses it. It's offered at a service that is really held, unless one reads it anyway.
8. A passage stays in order, with or without `extras:`. A part never passes a service that reads
   another week of its passage, and a passage's "Could add" lines come in the order of their weeks,
   from service to service and under each. The exception is when two passages share two lines in
   opposite orders: each line is printed once, and one passage's order gives way.
9. No service has more "Could add" lines than `extras:` allows, apart from those marked as over the
   limit. That holds for the whole church year, so neighbouring plans from the same files agree. The
   limit never moves a part more than eight weeks from the service where it was first placed.
10. A mistake in the steward's files is reported with its place, and no plan is printed.

## Other rules
- With no `meets:` line, the chapel meets on the first, third and fifth Sundays.
- On a closed Sunday even Easter Day is listed as missed, unless the steward makes it an occasion that
  is kept at the next or the previous service.
- A line that names an occasion is of the third kind, even if the occasion is on one date. It covers
  the Sundays of all that occasion's lines, above it or below. A season's name covers nothing, and is
  refused unless it also gives a Sunday, as `Easter` and `Advent` do.
- A `#` begins a comment in a note too.
- In a year with no 29 February, a span that ends on it ends on the 28th, and one that begins on it
  begins on 1 March. `29 February` alone is refused, as it is for an occasion.
- A mistake in an `open:` or `closed:` line is reported only once the other lines can be read.
- A church year with no service stops only the plans that have one of its Sundays.
- A quarter is three months, and may begin with any month of a year from 1583 to 9990.
- The earlier row wins a tie of priorities, and the plan says so.
- Only the quarter's own services need rows.
- A "The table has no" line is directly under the Sunday's own, and gives the week's number even if
  it's 1. An occasion's row doesn't stand in for the week's, so the line comes above "Readings for".
- An occasion with no row for the year is still named, and the season's readings are used.
- A Sunday's "is moved to" lines follow any "The table has no" line, in the order of the rules, and
  none is repeated. An occasion gets one whether or not it has a row, and even if it crosses Advent.
- An occasion that moves across Advent has the readings of the year that it's kept in.
- If an occasion moves to a year of the cycle that its row isn't for, the row is listed as closed on
  the Sunday when it was due.
- When the chapel is closed, every set for that Sunday is listed as closed, whatever its priority.
- A lost week is listed in the quarter with the Sunday beside its gap: the season's last for weeks
  off its end, and its first for weeks off its start. A season with no Sundays is listed with the
  first Sunday of a season below it, or else with the year's last.
- Only the steward's marks make a passage continuing. Nothing is guessed from the names of books.
- After `@`, "or" is a separate word unless a letter or a digit touches it. So `(or` and `and/or` are
  refused too. An `@` in a title isn't a mark, and anything may follow it.
- A part is a reference with its passage's mark. If several rows or columns give it for one Sunday or
  one lost week, the first keeps its place and wording among the missed parts. The other three lists
  show every row in full.
- A part that gave way to a higher priority, or was lost, is offered like one from a closed Sunday.
- Under a service, the "Could add" lines go passage by passage. A line that a passage's parts share
  goes by their earliest week, and lines of one week stay in the order that they were first placed.
  The last list goes by where each part was missed.
- A line that several passages share is printed with the first of them, and the others' earlier lines
  are brought ahead of it.
- An offer may be in a later quarter, or in one before the plan begins. That quarter's plan shows it
  under the service.
- For `extras:`, a line that several parts share was missed where the nearest of them was. It moves
  only to a service that keeps all of them in order.
- A lost week is missed in its gap, just before or after the Sunday beside it, unless its part goes by
  another Sunday. Of the lost weeks in one gap, the last is nearest to a later service, and the first
  to an earlier one.
- Parts that were missed equally near a service take their turns to move in the order that it would
  print them.
- A service has room if it's within the limit after the move. So a full one can take a part whose line
  it already has.
- A part that is offered "with" a reading of its own Sunday may move to either side of that Sunday.
- No season but Advent begins on Advent Sunday. In a year when another's date falls on it, as
  `1st Sunday in December` can, that season has no Sundays, and all its rows are lost.
- A season that is measured from Easter is refused if it would begin before that Easter's church
  year. Such a year has no plan, so it doesn't count as having room for any season.
- A plan also needs another year's Easter, if an occasion that is measured from it could fall in the
  plan's church year, or be moved into it by a closure of any kind. So it does if an `open:` or
  `closed:` line that is measured from it, or names such an occasion, could fall in that year or on
  the eight Sundays either side, even if a stronger line would decide that Sunday.
- `week N is …` may name a Sunday outside the church year. It's taken from the year in which weeks 1
  to N come closest to the season's start, with week 1 before the church year ends.
- A Sunday before its season's week 1, such as Christmas Day, has no week. It gets readings only from
  an occasion, and is never said to lack a row for its week.
