# Chapel Readings Plan

Lays a three-year cycle of Sunday readings over the real calendar, for a chapel that meets only on
some Sundays. It prints a quarter's plan: each Sunday's name, each service's readings, what is
missed and why, and where the missed parts of continuing passages could be read.

    stet release -o out/chapel-readings
    out/chapel-readings example 2027-01

That plans January to March 2027 from the three files in the folder example/. Part of it reads:

    24 Jan  Epiphany 3: no service

    31 Jan  Epiphany 4
            First reading  Deuteronomy 18:15-20
            Psalm          Psalm 111
            Epistle        1 Corinthians 8:1-13
            Gospel         Mark 1:21-28
            Could add 1 Corinthians 7:29-31, before 1 Corinthians 8:1-13

A passage's "Could add" lines come in the order of their weeks, from service to service and under each.

Four lists follow the Sundays: missed because the chapel was closed, lost to a short season, gave
way to a higher priority, and missed parts of continuing passages. The last has a part once for each
Sunday or lost week that misses it, however many rows give it.

If a Sunday's week has no row for that year, the plan says so. A service with no row at all, not
even an occasion's, stops the plan.

    25 Jul  Ordinary Time 17: no service
            The table has no Year B row for Ordinary Time 17.

To start your own, copy example/. Its table runs from Advent 2026 to the end of 2027, and hasn't
been checked against a published lectionary. The exit code is 1 for a mistake in a file, 2 for a
wrong command line or a file that can't be read, and 3 if the plan couldn't be written.

## The three files
The samples here are extracts, and example/ has whole files.
Save them as UTF-8. Capitals don't matter in names, and in the .txt files `#` begins a comment.

**easter.txt** has one date on each line, as `28 March 2027` or `2027-03-28`. A plan that reaches
Advent needs the next year's Easter. A rule that is measured far from Easter may need another year's
too, and the plan says which.

**rules.txt** gives the cycle, the chapel's Sundays, the seasons and the local occasions.

    cycle: Advent 2025 begins Year A
    meets: 1st, 3rd and 5th
    season Advent: 4th Sunday before 25 December
    season Lent: 6th Sunday before Easter
    season Ordinary Time: 9th Sunday after Easter; week 34 is Sunday before Advent
    occasion Harvest: last Sunday in September; or the next service

- List the seasons in order, from Advent. Each lasts until one below it begins. Its first Sunday is
  week 1, unless `; week N is …` counts from somewhere else. A season that could never have a Sunday
  is refused.
- A Sunday is `Easter`, `Advent`, `1st Sunday in May` (up to `4th`, or `last`), or one of these with
  a date such as `6 January`, `Easter` or `Advent`: `Sunday after`, `Sunday before`,
  `3rd Sunday after`, `3rd Sunday before`, `Sunday on or after`, `Sunday on or before` and
  `Sunday nearest`.
- An occasion can also be on one date (`2 May 2027`), or on a day whenever that's a Sunday
  (`25 December`), and may have several lines. If the chapel is closed it's missed, unless you add
  `; or the next service` or `; or the previous service`. It moves eight weeks at most. With no
  service that near, it stays on its own Sunday and is missed. The Sunday that it leaves says where
  it went, as in "Harvest is moved to 3 Oct.", even if that's outside the quarter.

To open or close the chapel on particular Sundays, add any number of `open:` and `closed:` lines,
anywhere in rules.txt. There are four kinds, strongest first:

    closed: 18 July 2027; Circuit service
    closed: 1 March 2027 to 2027-04-30; Roof repairs
    open: Easter
    closed: 22 December to 29 February

1. One date, which must be a Sunday.
2. A span of two dates, with both ends included. It must have a Sunday, but its ends needn't be.
3. An occasion's name, for each Sunday that it's due on before any move. Or else any other words that
   can give an occasion's Sunday, such as `Sunday nearest 11 November` or `25 December`.
4. A span of two days with no year, which holds every year, with both ends included. It may run over
   New Year, and may name 29 February.

The strongest line that covers a Sunday decides whether it has a service. Among lines of one kind
the last decides, and if none covers it, `meets:` does. So the lines above close the chapel on Easter
Day 2027, and open it on every other Easter Day. The plan says what differs from `meets:`, with the
deciding line's note, which is all that follows its first `;`. With other lines, it might have:

    28 Mar  Easter 1 (Easter Day): extra service
    18 Jul  Ordinary Time 16: service cancelled (Circuit service)
     8 Aug  Ordinary Time 19: no service (Summer break)
    15 Aug  Ordinary Time 20: usual service (In the village hall)

An extra service needs a row, and takes offers and moved occasions like any other. A cancelled one's
readings are missed as closed. A church year with no service at all is refused.

To limit the "Could add" lines at each service, add one line anywhere in rules.txt, with a whole
number from 1 to 99. The example has none.

    extras: 3

A service with too many keeps the parts that were missed nearest to it, and on a tie those that it
prints first. Parts that share a line count once and move together, and one that "Is read" doesn't
count. Each of the rest moves to the nearest service of that church year that has room, the earlier
on a tie, and eight weeks away at most. Earlier services are relieved first, and their nearest parts
first. The limit holds outside the quarter too, so neighbouring plans agree.

A part never moves past a service that reads an earlier or a later week of its passage. If it has
nowhere to go, it stays.

After the moves, each passage's lines trade dates, so that the earliest week has the earliest date,
and so on through the church year. Parts of a passage that shared a line when first placed trade as
one, and go by their earliest week. Lines of one week go in the order that they were first placed.
Each is worded for its new service. Only then does a service with too many mark all but those missed
nearest to it, with ties as above, so a marked line may have moved:

            Could add Mark 10:2-16, before Mark 10:35-45 (over the limit)

**readings.csv** is a spreadsheet with one set of readings in each row.

    Year,Sunday,Priority,Title,Epistle,Gospel
    B,Lent 6,3,Palm Sunday,Philippians 2:5-11,Mark 11:1-11
    B,Ordinary Time 23,3,,James 2:1-17 @James,Mark 7:24-37 @Mark
    ABC,Harvest,2,,1 Timothy 2:1-7,Matthew 6:25-33

- Sunday is a season and its week, a season alone for its week 1, or an occasion.
- Where several rows fall on one Sunday, priority 1 beats 2, and so on.
- Title is optional. Every other column holds a reading, under any heading you like.
- `@` and a name mark the parts of one continuing passage. A missed part is offered at the next
  service of that church year that has the passage, or else at the last that had it. If none has it,
  it's offered on its own at the next service, or at the year's last. `extras:` may then move it.
- The mark goes last in its cell, as in `John 6:1-21 or John 6:1-15 @John 6`. A cell that has a colon
  or the word "or" after its `@` is refused.

The program can't tell three kinds of slip from what you might mean, so it doesn't refuse them:
- A week that no year has. Lectionaries really list some, such as Epiphany 9, so `Lent 33` typed for
  `Lent 3` is listed as lost to a short season too. The clue is that Lent 3 is said to have no row.
- A misspelt Title heading. It's taken for a column of readings, so its titles are printed as
  readings.
- Anything else after `@` names a passage, even a misspelling. So `@Mrak` begins a passage of its own,
  and so does `@Samuel and Psalm 48`, whose psalm is never printed.

## What's proved, and what's tested
These rules are proved for any plan that the program works out. Printing that plan is mostly only
tested, as the end of the list says.
- **Sundays.** The plan has each Sunday of the quarter once. The `open:` or `closed:` line that decides
  a Sunday, or else `meets:`, says whether it has a service. Readings, missed rows, moved occasions
  and offers all go by that answer. Which Sundays a line covers, and that the years on both sides of
  Advent agree on them, are only tested.
- **The cycle.** Its year changes only on the Sunday that the rule for Advent gives, to the next
  letter.
- **Weeks.** A church year never has a week twice, or goes back to an earlier one. Where each season
  starts and counts from is only tested.
- **Occasions.** A Sunday has just the occasions that stay on it or move to it. One that moves goes to
  the next or the previous service, as its line says, and stays if that is more than eight weeks off.
  When an occasion is due, and which other years' Easters a plan needs, are only tested.
- **Readings.** Each service has one set, and no set that falls on that Sunday has a higher priority.
  Matching a row to a Sunday's year, week and occasions is only tested.
- **Missed rows.** Over a church year, every row for one of its weeks is read or is counted as missed.
  A plan has just those that are missed in its quarter, and a lost week is placed where it would have
  come. If the table has no row for a Sunday's week, the plan says so. That no row is listed twice,
  and what becomes of a row whose occasion moves across Advent, are only tested.
- **Reasons.** A row counts as lost only if the year has no such week, as closed only if its Sunday has
  no service, and as giving way only if another row is read then.
- **Missed parts.** Each missed part of a continuing passage is listed exactly once for each Sunday or
  lost week that misses it. Either the service that is named reads it anyway, or it's offered at a
  service that is held, and that service's own plan has the offer too, given the same three files.
  Which row is used when several give the part, and which service is chosen, are only tested.
- **Order.** A part isn't offered sooner than a service that reads an earlier week of its passage, or
  later than one that reads a later week. With or without a limit, no line of a passage has a later
  date than a line of a later week. Parts of a passage that shared a line when first placed keep one
  date, and go by their earliest week. A lost part that is also missed on a Sunday may take that
  Sunday's place in the order. When it does, the order of the lost weeks in one gap, and the order of
  the lines under one service, are only tested.
- **The limit.** No service has more lines to add than `extras:` allows, apart from those marked as
  over the limit. No part ends up more than eight weeks from where it was first placed, and one that is
  read anyway isn't moved or marked. Without `extras:`, nothing is moved or marked. Which parts stay,
  where the rest go, which are marked, and that no more are marked than need be, are only tested.
- **Printing.** Each Sunday gets a line, which says "extra service" or "service cancelled" just when it
  has gained or lost a service against `meets:`. If its week has no row, the next line says so. Each
  occasion that moves has a line under the Sunday that it leaves. Each of the four lists gets all that
  belongs in it, and nothing else. The rest is only tested: the headings, names, dates and notes, that
  an occasion which stays has no such line, the readings and "Could add" lines under a service, the
  lists' wording and order, and joining all the lines into one text.

It's also proved that no plan is printed, and the exit code isn't 0, if a file is refused or the
plan can't be made. If a plan is asked for and the exit code is 0, all its text was printed.

Only tested: reading the three files, refusing their mistakes with the right place, and making a plan
from good ones. All that the command prints is compared with a separate model, for made-up chapels
with different Sundays, `open:` and `closed:` lines, occasions, priorities, passages and limits on
extras, under the example's seasons and one more.
Sixty years of plans, and the year of the earliest Easter, are compared with a model of the example's
seasons and harvest. That a season is refused only if no year has room for it is tested with rules
that fit just one shape of calendar, for each of the 28 shapes.

Checked on each run: Easter dates are Sundays from 22 March to 25 April, Advent begins in November
or December, each church year of the plan has a service, and every service of the quarter has a row.
Otherwise no plan is printed.
