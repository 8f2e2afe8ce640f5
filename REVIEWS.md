# Reviews

## 8 January 2027, at 8c051d4
**No bug found.** Some cases below could hurt a steward, and are for the owner to decide.

Tried, with the built program:
- The given cases, and the example's whole year with `extras:` at 1, 2 and 3.
- 12,000 plans for 2,000 made-up chapels, against a model written for this review. They varied the
  seasons and their numbering, the year (1590 to 9980), moved occasions, all four kinds of `open:` and
  `closed:` line, ties, passages and limits. Readings, "Could add" lines and the four lists agreed.
  With other years' Easters left out, each plan was unchanged or asked for an Easter.
- Odd files: byte-order marks, CR and CRLF, UTF-16, broken quotes, blank rows, cells of two lines,
  a table that's empty, cut short or given twice, odd names, dates and limits, links and a full disk.
- 100,000 rows with a limit took 2 s, or 25 s if all are lost weeks. A real table has a few hundred.

### For the owner to decide
Worst first. Each starts from example/, and all but the last exit with 0.

1. **With `extras:`, typing the table in as the year goes on can lose an offer.** Add `extras: 2`, end
   Year B at Ordinary Time 13, and plan 2027-04. It says that Mark 4:35-41 could be read on 4 July.
   Put back Ordinary Time 14 to 26, and plan 2027-07. The part isn't there, since it has moved to
   6 June, so neither printed plan has it under a service. The same happens to 1 Samuel 17:32-49 and
   2 Samuel 1:1, 17-27. With no limit, nine parts are offered on both 6 June and 4 July. Each plan is
   right for its files, but NOTES.md invites this way of working, and also says that neighbouring
   plans agree. Should a plan warn when an offer depends on services that have no row yet?
2. **A part can move back to a date that's long past.** With `extras: 1`, the plan for 2027-10 says
   that Hebrews 1:1-4; 2:5-12 "Could be read on 6 Dec 2026". With `extras: 2`, Job 1:1; 2:1-10 goes
   back to 21 March. Should a move have a limit, as an occasion's has?
3. **All that follows `@` is the passage's name, which is never printed.** Give Ordinary Time 14 the
   cell `2 Samuel 5:1-5, 9-10 @Samuel or Ezekiel 2:1-5`. Ezekiel is nowhere in the plan for 2027-07,
   and 1 Samuel 17:32-49 is offered on 18 July, after 2 Samuel 5 was read. `@Mrak`, or a zero-width
   space after `@Mark`, also makes a new passage. README.md's slips don't include these. Should the
   plan name its passages, or point out one that has only one part?
4. **With `extras:`, missed parts can be heard out of order,** as NOTES.md asks. With `extras: 1`,
   Mark 2:1-12 is offered on 21 February and Mark 1:29-39 on 30 May. Even with `extras: 3`,
   Mark 10:17-31 is on 3 October and Mark 9:38-50 on 17 October. That one is over the limit although
   5 September has room, which is NOTES.md's other question.
5. **A lost part goes by any Sunday that misses it too, even an occasion's.** Add
   `occasion Healing: 2nd Sunday in October` and the row `B,Healing,2,,,,,Mark 1:29-39 @Mark`. The plan
   for 2027-01 offers Epiphany 5's Mark 1:29-39 on 17 October, before Mark 10:35-45, while
   Mark 1:40-45 stays on 30 May. Should only a season's rows count for this?
6. **"Is read" can leave a hole in a passage.** Add `closed: 2 May 2027` and
   `open: Remembrance Sunday`. John 15:1-8 is offered on 16 May, but John 15:9-17 isn't offered, since
   it "Is read on 14 Nov 2027".
7. **One reading can be offered twice.** Add `closed: 30 May 2027 to 4 July 2027`, and
   2 Corinthians 3:1-6, lost with Epiphany 8 and Ordinary Time 8, is offered on 7 February and on
   18 July. Or write Mark 2:13-22 with an en dash in one of its rows, and 30 May has a line for each.
8. **The two slips that README.md names do pass.** `Lent 33` is listed as lost, with the clue under
   Lent 3, and a `Titel` column prints "Palm Sunday" as a reading. A wrong Easter passes too:
   `4 April 2027` makes Lent a week late.
9. **A file can't be a link out of the folder,** as one easter.txt for several chapels might be. The
   exit code is 2, with "access is denied" and advice that's meant for a programmer.
