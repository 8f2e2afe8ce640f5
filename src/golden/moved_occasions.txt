Chapel readings, September to November 2027

YEAR B (from Advent Sunday, 29 November 2026)

 5 Sep  Ordinary Time 23
        Reading  Psalm 23

12 Sep  Ordinary Time 24: no service

19 Sep  Ordinary Time 25 / Gift Day (moved from 26 Sep)
        Readings for Ordinary Time 25:
        Reading  Psalm 25

26 Sep  Ordinary Time 26: no service
        The table has no Year B row for Ordinary Time 26.
        Harvest is moved to 3 Oct.
        Gift Day is moved to 19 Sep.

 3 Oct  Ordinary Time 27 / Harvest (moved from 26 Sep)
        Readings for Harvest:
        Reading  Matthew 6:25-33

10 Oct  Ordinary Time 28: no service

17 Oct  Ordinary Time 29
        Reading  John 6:24-35
        Could add John 6:1-21 or John 6:1-15, before John 6:24-35

24 Oct  Ordinary Time 30 / Bible Sunday: no service

31 Oct  Ordinary Time 31
        Reading  Psalm 31
        Could add John 1:1-14, on its own

 7 Nov  Ordinary Time 32
        Reading  Psalm 32

14 Nov  Ordinary Time 33: no service

21 Nov  Ordinary Time 34 / Toy Service (moved from 28 Nov)
        Readings for Ordinary Time 34:
        Reading  Psalm 34

YEAR C (from Advent Sunday, 28 November 2027)

28 Nov  Advent 1: no service
        Toy Service is moved to 21 Nov.

MISSED BECAUSE THE CHAPEL WAS CLOSED
12 Sep  Ordinary Time 24
          Reading  Psalm 24
10 Oct  Ordinary Time 28
          Reading  John 6:1-21 or John 6:1-15
24 Oct  Ordinary Time 30
          Reading  John 1:1-14
14 Nov  Ordinary Time 33
          Reading  Psalm 33
28 Nov  Advent 1
          Reading  Luke 21:25-36

LOST TO A SHORT SEASON
        None.

GAVE WAY TO A HIGHER PRIORITY
 3 Oct  Ordinary Time 27
          Reading  Psalm 27

MISSED PARTS OF CONTINUING PASSAGES
        John 6:1-21 or John 6:1-15 (closed on 10 Oct)
          Could be read on 17 Oct 2027, before John 6:24-35
        John 1:1-14 (closed on 24 Oct)
          Could be read on 31 Oct 2027, on its own
