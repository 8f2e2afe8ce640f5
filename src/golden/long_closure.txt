Chapel readings, September to November 2027

YEAR B (from Advent Sunday, 29 November 2026)

 5 Sep  Ordinary Time 23
        Gospel  Mark 7:24-37
        Could add Mark 8:27-38, after Mark 7:24-37
        Could add Mark 9:30-37, after Mark 7:24-37
        Could add Mark 9:38-50, after Mark 7:24-37
        Could add Mark 10:2-16, after Mark 7:24-37
        Could add Mark 10:17-31, after Mark 7:24-37
        Could add Mark 10:35-45, after Mark 7:24-37
        Could add Mark 10:46-52, after Mark 7:24-37
        Could add Mark 12:28-34, after Mark 7:24-37
        Could add Mark 12:38-44, after Mark 7:24-37
        Could add Mark 13:1-8, after Mark 7:24-37

12 Sep  Ordinary Time 24: no service

19 Sep  Ordinary Time 25 / Chapel Anniversary: service cancelled (Rewiring)

26 Sep  Ordinary Time 26: no service (Rewiring)
        Harvest is moved to 21 Nov.

 3 Oct  Ordinary Time 27: service cancelled (Rewiring)

10 Oct  Ordinary Time 28: no service (Rewiring)

17 Oct  Ordinary Time 29: service cancelled (Rewiring)

24 Oct  Ordinary Time 30: no service (Rewiring)

31 Oct  Ordinary Time 31: service cancelled (Rewiring)

 7 Nov  Ordinary Time 32: service cancelled (Rewiring)

14 Nov  Ordinary Time 33: no service (Rewiring)

21 Nov  Ordinary Time 34 (Christ the King) / Harvest (moved from 26 Sep)
        Readings for Harvest:
        Gospel  Matthew 6:25-33

YEAR C (from Advent Sunday, 28 November 2027)

28 Nov  Advent 1: no service

MISSED BECAUSE THE CHAPEL WAS CLOSED
12 Sep  Ordinary Time 24
          Gospel  Mark 8:27-38
19 Sep  Ordinary Time 25
          Gospel  Mark 9:30-37
19 Sep  Chapel Anniversary
          Gospel  Matthew 12:1-8
26 Sep  Ordinary Time 26
          Gospel  Mark 9:38-50
 3 Oct  Ordinary Time 27
          Gospel  Mark 10:2-16
10 Oct  Ordinary Time 28
          Gospel  Mark 10:17-31
17 Oct  Ordinary Time 29
          Gospel  Mark 10:35-45
24 Oct  Ordinary Time 30
          Gospel  Mark 10:46-52
31 Oct  Ordinary Time 31
          Gospel  Mark 12:28-34
 7 Nov  Ordinary Time 32
          Gospel  Mark 12:38-44
14 Nov  Ordinary Time 33
          Gospel  Mark 13:1-8
28 Nov  Advent 1
          Gospel  Luke 21:25-36

LOST TO A SHORT SEASON
        None.

GAVE WAY TO A HIGHER PRIORITY
21 Nov  Ordinary Time 34 (Christ the King)
          Gospel  John 18:33-37

MISSED PARTS OF CONTINUING PASSAGES
        Mark 8:27-38 (closed on 12 Sep)
          Could be read on 5 Sep 2027, after Mark 7:24-37
        Mark 9:30-37 (closed on 19 Sep)
          Could be read on 5 Sep 2027, after Mark 7:24-37
        Mark 9:38-50 (closed on 26 Sep)
          Could be read on 5 Sep 2027, after Mark 7:24-37
        Mark 10:2-16 (closed on 3 Oct)
          Could be read on 5 Sep 2027, after Mark 7:24-37
        Mark 10:17-31 (closed on 10 Oct)
          Could be read on 5 Sep 2027, after Mark 7:24-37
        Mark 10:35-45 (closed on 17 Oct)
          Could be read on 5 Sep 2027, after Mark 7:24-37
        Mark 10:46-52 (closed on 24 Oct)
          Could be read on 5 Sep 2027, after Mark 7:24-37
        Mark 12:28-34 (closed on 31 Oct)
          Could be read on 5 Sep 2027, after Mark 7:24-37
        Mark 12:38-44 (closed on 7 Nov)
          Could be read on 5 Sep 2027, after Mark 7:24-37
        Mark 13:1-8 (closed on 14 Nov)
          Could be read on 5 Sep 2027, after Mark 7:24-37
