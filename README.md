# Chapel Readings Plan

This program is for the steward of a chapel that meets only on some Sundays. You give it your
three-year table of readings, the rules for your seasons and local occasions, and the dates of
Easter. It lays them over the real calendar, and prints a plan for three months. The plan names each
Sunday, gives each service its readings, and says what is missed and why. Where a passage continues
from week to week, it also says when the missed parts could be read.

## Printing a quarter's plan
In this folder, build the program once. Then run it with the folder that holds your three files, and
the first month of the quarter.

    stet release -o out/chapel-readings
    out/chapel-readings example 2027-01

That prints the plan for January to March 2027, from the files in example/. Here it is as far as the
end of January:

    Chapel readings, January to March 2027

    YEAR B (from Advent Sunday, 29 November 2026)

     3 Jan  Christmas 2 / Covenant Service
            Readings for Covenant Service:
            First reading  Jeremiah 31:31-34
            Epistle        Romans 12:1-2
            Gospel         John 15:1-10

    10 Jan  Epiphany 1 (Baptism of Christ): no service

    17 Jan  Epiphany 2
            First reading  1 Samuel 3:1-10
            Psalm          Psalm 139:1-6, 13-18
            Epistle        1 Corinthians 6:12-20
            Gospel         John 1:43-51

    24 Jan  Epiphany 3: no service

    31 Jan  Epiphany 4
            First reading  Deuteronomy 18:15-20
            Psalm          Psalm 111
            Epistle        1 Corinthians 8:1-13
            Gospel         Mark 1:21-28
            Could add 1 Corinthians 7:29-31, before 1 Corinthians 8:1-13
            Could add 1 Corinthians 9:16-23, after 1 Corinthians 8:1-13
            Could add 1 Corinthians 9:24-27, after 1 Corinthians 8:1-13
            Could add Mark 1:14-20, before Mark 1:21-28

A "Could add" line offers a part of a continuing passage that would otherwise go unread.

Four lists follow the last Sunday. The first three have the readings that were missed because the
chapel was closed, those that were lost to a short season, and those that gave way to a higher
priority. The fourth has the missed parts of continuing passages, and says when each could be read.
It lists a part once for each Sunday or lost week that misses it, however many rows give it.

The exit code is 0 if the plan was printed. It's 1 for a mistake in a file, 2 for a wrong command
line or a file that can't be read, and 3 if the plan couldn't be written.

## Writing your three files
Start by copying example/, which has whole files, where the samples below are only extracts. Its
table runs from Advent 2026 to the end of 2027, and hasn't been checked against a published
lectionary. Save your files as UTF-8. Capitals don't matter in names, and in the .txt files `#`
begins a comment.

### The table: readings.csv
This is a spreadsheet with one set of readings in each row.

    Year,Sunday,Priority,Title,Epistle,Gospel
    B,Lent 6,3,Palm Sunday,Philippians 2:5-11,Mark 11:1-11
    B,Ordinary Time 23,3,,James 2:1-17 @James,Mark 7:24-37 @Mark
    ABC,Harvest,2,,1 Timothy 2:1-7,Matthew 6:25-33

- Year is A, B or C, or several of them.
- Sunday is a season and its week, a season alone for its week 1, or an occasion. You name the
  seasons and occasions in rules.txt.
- Where several rows fall on one Sunday, priority 1 beats 2, and so on.
- Title is optional. Every other column holds a reading, under any heading you like.
- `@` and a name mark the parts of one continuing passage.
- The mark goes last in its cell, as in `John 6:1-21 or John 6:1-15 @John 6`. A cell that has a colon
  or the word "or" after its `@` is refused.

A missed part is offered at the next service of that church year that has its passage, or else at the
last that had it. If none has it, the part is offered on its own at the next service, or at the year's
last. If a service reads the part anyway, it isn't offered, and the plan says when it "Is read". A
passage's "Could add" lines come in the order of their weeks, from service to service and under each,
with one exception that is given under [Limits](#limits).

If a Sunday's week has no row for that year, the plan says so. A service with no row at all, not
even an occasion's, stops the plan.

    25 Jul  Ordinary Time 17: no service
            The table has no Year B row for Ordinary Time 17.

### The dates of Easter: easter.txt
Write one date on each line, as `28 March 2027` or `2027-03-28`. A plan that reaches Advent needs the
next year's Easter. A rule that is measured far from Easter may need another year's too, and the
program says which.

### The rules: rules.txt
This file gives the cycle, the chapel's Sundays, the seasons and the local occasions.

    cycle: Advent 2025 begins Year A
    meets: 1st, 3rd and 5th
    season Advent: 4th Sunday before 25 December
    season Lent: 6th Sunday before Easter
    season Ordinary Time: 9th Sunday after Easter; week 34 is Sunday before Advent
    occasion Harvest: last Sunday in September; or the next service

- List the seasons in order, from Advent. Each lasts until one below it begins. Its first Sunday is
  week 1, unless `; week N is …` counts from somewhere else. A season that could never have a Sunday
  is refused.
- A Sunday is `Easter`, `Advent`, `1st Sunday in May` (up to `4th`, or `last`), or one of these with
  a date such as `6 January`, `Easter` or `Advent`: `Sunday after`, `Sunday before`,
  `3rd Sunday after`, `3rd Sunday before`, `Sunday on or after`, `Sunday on or before` and
  `Sunday nearest`.
- An occasion can also be on one date (`2 May 2027`), or on a day whenever that's a Sunday
  (`25 December`), and may have several lines. If the chapel is closed it's missed, unless you add
  `; or the next service` or `; or the previous service`. It moves eight weeks at most. With no
  service that near, it stays on its own Sunday and is missed. The Sunday that it leaves says where
  it went, as in "Harvest is moved to 3 Oct.", even if that's outside the quarter.

### Opening or closing on particular Sundays
To open or close the chapel on particular Sundays, add any number of `open:` and `closed:` lines,
anywhere in rules.txt. There are four kinds, strongest first:

    closed: 18 July 2027; Circuit service
    closed: 1 March 2027 to 2027-04-30; Roof repairs
    open: Easter
    closed: 22 December to 29 February

1. One date, which must be a Sunday.
2. A span of two dates, with both ends included. It must have a Sunday, but its ends needn't be.
3. An occasion's name, for each Sunday that it's due on before any move. Or else any other words that
   can give an occasion's Sunday, such as `Sunday nearest 11 November` or `25 December`.
4. A span of two days with no year, which holds every year, with both ends included. It may run over
   New Year, and may name 29 February.

The strongest line that covers a Sunday decides whether it has a service. Among lines of one kind
the last decides, and if none covers it, `meets:` does. So the lines above close the chapel on Easter
Day 2027, and open it on every other Easter Day. The plan says what differs from `meets:`, with the
deciding line's note, which is all that follows its first `;`. With other lines, it might have:

    28 Mar  Easter 1 (Easter Day): extra service
    18 Jul  Ordinary Time 16: service cancelled (Circuit service)
     8 Aug  Ordinary Time 19: no service (Summer break)
    15 Aug  Ordinary Time 20: usual service (In the village hall)

An extra service needs a row, and takes offers and moved occasions like any other. A cancelled one's
readings are missed as closed. A church year with no service at all is refused.

### Limiting the extra readings
To limit the "Could add" lines at each service, add one line anywhere in rules.txt, with a whole
number from 1 to 99. The example has none.

    extras: 3

A service with too many keeps the parts that were missed nearest to it, and on a tie those that it
prints first. Parts that share a line count once and move together, and one that "Is read" doesn't
count. Each of the rest moves to the nearest service of that church year that has room, the earlier
on a tie, and eight weeks away at most. Earlier services are relieved first, and their nearest parts
first. The limit holds outside the quarter too, so neighbouring plans from the same files agree.

A part never moves past a service that reads an earlier or a later week of its passage. If it has
nowhere to go, it stays.

After the moves, each passage's lines trade dates, so that the earliest week has the earliest date,
and so on through the church year. Parts of a passage that shared a line when first placed trade as
one, and go by their earliest week. Lines of one week go in the order that they were first placed.
Each is worded for its new service. Only then does a service with too many mark all but those missed
nearest to it, with ties as above, so a marked line may have moved:

            Could add Mark 10:2-16, before Mark 10:35-45 (over the limit)

## Limits
The program can't tell every slip from what you might mean, and some of its rules can surprise you.

### In the table
- Typing in more rows can move an offer that was already printed, so type the whole church year first.
- A week that no year has isn't refused, since lectionaries really list some, such as Epiphany 9. So
  `Lent 33` typed for `Lent 3` is listed as lost to a short season. The clue is that Lent 3 is said to
  have no row.
- A misspelt Title heading is taken for a column of readings, so its titles are printed as readings.
- Any words after `@` that aren't refused name a passage, even a misspelling. So `@Mrak` begins a
  passage of its own, and so does `@Samuel and Psalm 48`, whose psalm is never printed.
- Invisible characters in a pasted cell can print as U+FFFD, the replacement character, or make a new
  passage.

### In the rules and the dates of Easter
- A dated line adds to an occasion's usual one, and doesn't replace it. So adding
  `occasion Harvest: 19 September 2027` to the example gives two Harvests.
- `open: Advent` opens the chapel on Advent Sunday alone, and not for the season.
- `closed: 17 July` holds only in the years when that's a Sunday.
- A date after `;` is a note. So `closed: 4 July 2027; 18 July 2027` leaves 18 July open.
- A wrong Easter passes if it's a possible one, which is any Sunday from 22 March to 25 April.

### In the offers
- "Is read" matches a reference as it's written, in any column, at any service of the church year. So
  `Mark 4:26-34` and `Mark 4: 26-34` don't match, while two books' `1:14-20` do.
- A reading that two lost weeks share can be offered twice.
- A lost part goes by any Sunday that misses it too, even an occasion's. It takes that Sunday's place
  in its passage, and so may be offered months from its own week.
- If two passages share two lines in opposite orders, each line is printed once, and one passage's
  order gives way.

### In the files themselves
- A lone CR (carriage return) doesn't end a comment in a file whose lines end with LF (line feed). The
  line after it is taken for more of the comment.
- A file can't be a link out of the folder.

## What's proved, and what's only tested
A rule that is proved holds for every input. One that is only tested has been tried on some.

These rules are proved for any plan that the program works out. Printing that plan is mostly only
tested, as the end of the list says.
- **Sundays.** The plan has each Sunday of the quarter once. The `open:` or `closed:` line that decides
  a Sunday, or else `meets:`, says whether it has a service. Readings, missed rows, moved occasions
  and offers all go by that answer. Which Sundays a line covers, and that the years on both sides of
  Advent agree on them, are only tested.
- **The cycle.** Its year changes only on the Sunday that the rule for Advent gives, to the next
  letter.
- **Weeks.** A church year never has a week twice, or goes back to an earlier one. Where each season
  starts and counts from is only tested.
- **Occasions.** A Sunday has just the occasions that stay on it or move to it. One that moves goes to
  the next or the previous service, as its line says, and stays if that is more than eight weeks off.
  When an occasion is due, and which other years' Easters a plan needs, are only tested.
- **Readings.** Each service has one set, and no set that falls on that Sunday has a higher priority.
  Matching a row to a Sunday's year, week and occasions is only tested.
- **Missed rows.** Over a church year, every row for one of its weeks is read or is counted as missed.
  A plan has just those that are missed in its quarter, and a lost week is placed where it would have
  come. If the table has no row for a Sunday's week, the plan says so. That no row is listed twice,
  and what becomes of a row whose occasion moves across Advent, are only tested.
- **Reasons.** A row counts as lost only if the year has no such week, as closed only if its Sunday has
  no service, and as giving way only if another row is read then.
- **Missed parts.** Each missed part of a continuing passage is listed exactly once for each Sunday or
  lost week that misses it. Either the service that is named reads it anyway, or it's offered at a
  service that is held, and that service's own plan has the offer too, given the same three files.
  Which row is used when several give the part, and which service is chosen, are only tested.
- **Order.** A part isn't offered sooner than a service that reads an earlier week of its passage, or
  later than one that reads a later week. With or without a limit, no line of a passage has a later
  date than a line of a later week. Parts of a passage that shared a line when first placed keep one
  date, and go by their earliest week. A lost part that is also missed on a Sunday may take that
  Sunday's place in the order. When it does, the order of the lost weeks in one gap, and the order of
  the lines under one service, are only tested.
- **The limit.** No service has more lines to add than `extras:` allows, apart from those marked as
  over the limit. No part ends up more than eight weeks from where it was first placed, and one that is
  read anyway isn't moved or marked. Without `extras:`, nothing is moved or marked. Which parts stay,
  where the rest go, which are marked, and that no more are marked than need be, are only tested.
- **Printing.** Each Sunday gets a line, which says "extra service" or "service cancelled" just when it
  has gained or lost a service against `meets:`. If its week has no row, the next line says so. Each
  occasion that moves has a line under the Sunday that it leaves. Each of the four lists gets all that
  belongs in it, and nothing else. The rest is only tested: the headings, names, dates and notes, that
  an occasion which stays has no such line, the readings and "Could add" lines under a service, the
  lists' wording and order, and joining all the lines into one text.

It's also proved that no plan is printed, and the exit code isn't 0, if a file is refused or the
plan can't be made. If a plan is asked for and the exit code is 0, all its text was printed.

Reading the three files, refusing their mistakes with the right place, and making a plan from good
ones are only tested. All that the command prints is compared with a separate model, for made-up
chapels with different Sundays, `open:` and `closed:` lines, occasions, priorities, passages and
limits on extras, under the example's seasons and one more.
Sixty years of plans, and the year of the earliest Easter, are compared with a model of the example's
seasons and harvest. That a season is refused only if no year has room for it is tested with rules
that fit just one shape of calendar, for each of the 28 shapes.

On each run, the program checks that Easter dates are Sundays from 22 March to 25 April, that Advent
begins in November or December, that each church year of the plan has a service, and that every
service of the quarter has a row. Otherwise it prints no plan.

## For the next programmer
NOTES.md has the rules that must always hold, and .ci/run runs the proofs and the tests. The code in
src/ makes a plan in these steps:

1. `rules`, `easter` and `readings` read the three files.
2. `church_year` lays out a year's Sundays, with a module in year/ for each of its jobs.
3. `choice` picks each service's readings, and `missed` finds the rest.
4. `offers` places each missed part, and `could_add` gathers the offers into lines. Under a limit,
   `extras` moves lines, and `trade` puts them back in order.
5. `plan` cuts out the quarter, with a segment for each church year in it, and `report` writes it.

A module's tests are in the .tests file of the same name. The other .tests files hold helpers, and
the slow models in almanac.tests and model.tests. Keep those models and the spec functions apart from
the code that they check, however alike they look.
