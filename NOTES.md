# Notes

## Open questions
- **Does the chapel open for a festival on a second or fourth Sunday?** The spec names only the
  first, third and fifth, so it doesn't. Easter Day 2027 is a fourth Sunday, and is listed as missed.
  The steward can have any occasion, Easter included, kept at the next or the previous service.
- **Which months make a quarter?** Circuit plans often start in September, so she names the first
  month, and the plan covers three.
- **Which way do priorities run, and what if two tie?** 1 is the highest. The earlier row wins a tie,
  and the plan says so.
- **What makes a passage "continuing"?** She marks its parts in the table. Nothing is guessed from
  the names of books.

## Rules that must always hold
1. Every Sunday of the quarter is in the plan once, and has a service just when the chapel meets.
2. The year of the cycle changes on Advent Sunday, to the next letter, and on no other day.
3. Every service has exactly one set of readings. It is appointed for that Sunday and year, and
   nothing else appointed for it has a higher priority.
4. No readings vanish. Each set that the year's seasons appoint is read, or is listed as missed.
5. The reason given is the true one. Readings lost to a short season are never mixed with those
   missed because the chapel was closed.
6. Every missed part of a continuing passage is offered at a service that is really held, and where
   it keeps the passage in order if there is such a service.
7. A mistake in the steward's files is reported with its place, and no plan is printed.
