# Reviews

## 8 January 2027, at 8c051d4
**No bug found.** Some cases below could hurt a steward, and are for the owner to decide.

Tried, with the built program:
- The given cases, and the example's whole year with `extras:` at 1, 2 and 3.
- 12,000 plans for 2,000 made-up chapels, against a model written for this review. They varied the
  seasons and their numbering, the year (1590 to 9980), moved occasions, all four kinds of `open:` and
  `closed:` line, ties, passages and limits. Readings, "Could add" lines and the four lists agreed.
  With other years' Easters left out, each plan was unchanged or asked for an Easter.
- Odd files: byte-order marks, CR and CRLF, UTF-16, broken quotes, blank rows, cells of two lines,
  a table that's empty, cut short or given twice, odd names, dates and limits, links and a full disk.
- 100,000 rows with a limit took 2 s, or 25 s if all are lost weeks. A real table has a few hundred.

### For the owner to decide
Worst first. Each starts from example/, and all but the last exit with 0.

1. **With `extras:`, typing the table in as the year goes on can lose an offer.** Add `extras: 2`, end
   Year B at Ordinary Time 13, and plan 2027-04. It says that Mark 4:35-41 could be read on 4 July.
   Put back Ordinary Time 14 to 26, and plan 2027-07. The part isn't there, since it has moved to
   6 June, so neither printed plan has it under a service. The same happens to 1 Samuel 17:32-49 and
   2 Samuel 1:1, 17-27. With no limit, nine parts are offered on both 6 June and 4 July. Each plan is
   right for its files, but NOTES.md invites this way of working, and also says that neighbouring
   plans agree. Should a plan warn when an offer depends on services that have no row yet?
2. **A part can move back to a date that's long past.** With `extras: 1`, the plan for 2027-10 says
   that Hebrews 1:1-4; 2:5-12 "Could be read on 6 Dec 2026". With `extras: 2`, Job 1:1; 2:1-10 goes
   back to 21 March. Should a move have a limit, as an occasion's has?
3. **All that follows `@` is the passage's name, which is never printed.** Give Ordinary Time 14 the
   cell `2 Samuel 5:1-5, 9-10 @Samuel or Ezekiel 2:1-5`. Ezekiel is nowhere in the plan for 2027-07,
   and 1 Samuel 17:32-49 is offered on 18 July, after 2 Samuel 5 was read. `@Mrak`, or a zero-width
   space after `@Mark`, also makes a new passage. README.md's slips don't include these. Should the
   plan name its passages, or point out one that has only one part?
4. **With `extras:`, missed parts can be heard out of order,** as NOTES.md asks. With `extras: 1`,
   Mark 2:1-12 is offered on 21 February and Mark 1:29-39 on 30 May. Even with `extras: 3`,
   Mark 10:17-31 is on 3 October and Mark 9:38-50 on 17 October. That one is over the limit although
   5 September has room, which is NOTES.md's other question.
5. **A lost part goes by any Sunday that misses it too, even an occasion's.** Add
   `occasion Healing: 2nd Sunday in October` and the row `B,Healing,2,,,,,Mark 1:29-39 @Mark`. The plan
   for 2027-01 offers Epiphany 5's Mark 1:29-39 on 17 October, before Mark 10:35-45, while
   Mark 1:40-45 stays on 30 May. Should only a season's rows count for this?
6. **"Is read" can leave a hole in a passage.** Add `closed: 2 May 2027` and
   `open: Remembrance Sunday`. John 15:1-8 is offered on 16 May, but John 15:9-17 isn't offered, since
   it "Is read on 14 Nov 2027".
7. **One reading can be offered twice.** Add `closed: 30 May 2027 to 4 July 2027`, and
   2 Corinthians 3:1-6, lost with Epiphany 8 and Ordinary Time 8, is offered on 7 February and on
   18 July. Or write Mark 2:13-22 with an en dash in one of its rows, and 30 May has a line for each.
8. **The two slips that README.md names do pass.** `Lent 33` is listed as lost, with the clue under
   Lent 3, and a `Titel` column prints "Palm Sunday" as a reading. A wrong Easter passes too:
   `4 April 2027` makes Lent a week late.
9. **A file can't be a link out of the folder,** as one easter.txt for several chapels might be. The
   exit code is 2, with "access is denied" and advice that's meant for a programmer.

## 8 January 2027, a second review, at 779b496
**One small bug found,** and six more cases for the owner.

Tried, with the built program, where the first review didn't look:
- 8,400 plans for 400 chapels, from a three-year table with two sets for each week of Ordinary Time,
  whose weeks 6 to 9 repeat Epiphany's. I judged the printed text by its verses, and used no model.
  Each set was read or listed once, no part vanished, "before" and "after" were true, the limit held,
  and it made no difference which month the quarters began in. Only the bug below turned up.
- The same chapels against the builds from before the last two tickets. Rules without the new lines
  give the same plans, byte for byte. So does `extras: 99`.
- The example with one character deleted, for all of rules.txt and for the table's quotes, commas,
  line ends and marks. 6,000 sets of extreme rules and dates, of which 1,531 gave a plan. No panic.
- Odd folder names and paths, odd months, a pipe for a file, closed output, time zones and locales.

### Bug: a service's "Could add" lines can be out of their passage's order
**Input.** In example/, change the second line of rules.txt to `meets: 3rd`, add this row, and plan
2027-04. The row repeats Ordinary Time 9, as Epiphany 8 already repeats Ordinary Time 8.

    B,Epiphany 9,3,,,,2 Corinthians 4:5-12 @2 Corinthians,Mark 2:23-3:6 @Mark

**Right answer.** 20 June has 2 Corinthians 3:1-6, then 4:5-12, then 4:13-5:1, as it does without the
new row. NOTES.md says that a passage's order is that of its weeks, and that a lost part which is
repeated on a real Sunday goes by that Sunday. Those weeks are Ordinary Time 8, 9 and 10. Epiphany's
weeks and the verses give the same order, and there's no `extras:` line to excuse another.

**What it did.** It exits with 0, and 20 June has chapter 4 on both sides of chapter 3:

            Could add 2 Corinthians 4:5-12, on its own
            Could add 2 Corinthians 3:1-6, on its own
            Could add 2 Corinthians 4:13-5:1, on its own

With the usual `meets:`, that row and `closed: 30 May 2027 to 4 July 2027` do the same to 18 July, in
the plan for 2027-07. It happened to 25 of the 400 chapels, with and without a limit, and always to a
passage that no service reads. Nothing is lost, and each part is offered at the right service.

### For the owner to decide
Worst first. Each starts from example/, and exits with 0.

1. **A moved occasion leaves no trace on its own Sunday.** The plan for 2027-07 never mentions Harvest,
   which is due on 26 September and moves to 3 October. If `closed: 1 October 2027 to 27 November 2027`
   is added after that plan is printed, the plan for 2027-10 doesn't mention it either, since it's now
   missed in September. Should 26 September say where Harvest has gone?
2. **Dating this year's Harvest gives two Harvests.** Add `occasion Harvest: 19 September 2027`. Its
   readings displace those of both 19 September and 3 October, which are in different plans if quarters
   begin in July and October. Should a dated line replace that year's usual one?
3. **A closure can be accepted, and close less than was meant.**
   - `closed: 17 July`, with the wrong day and no year, changes nothing in 2027, and will close the
     chapel whenever 17 July is a Sunday. `occasion Gift Day: 19 June` is just as silent.
   - `closed: 4 July 2027; 18 July 2027` takes the second date for a note, so 18 July stays open.
   - A `closed:` line is lost if it follows a comment that ends in a lone CR, in a file of LF lines.
4. **`open: Advent` opens only Advent Sunday,** as NOTES.md says and README.md doesn't. So 12 December
   2027 still has no service, though `closed: Lent` is refused. Should the plan point this out?
5. **"Is read" ignores the column and the mark.** If cells leave out the book, as they might under a
   heading such as Psalm, two books can match. Give Epiphany 3 the Gospel `1:14-20 @Mark`, and Lent 4
   the Epistle `1:14-20`. The Gospel isn't offered, since it "Is read on 7 Mar 2027".
6. **Invisible marks in a pasted reference print as U+FFFD.** Put U+200E around Epiphany 3's
   `Mark 1:14-20`. Its row prints cleanly, but its "Could add" line and the last list don't. U+202D and
   U+202C spoil all three. Should they be dropped when the table is read?
