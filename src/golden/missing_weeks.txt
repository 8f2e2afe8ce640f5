Chapel readings, September to November 2027

YEAR B (from Advent Sunday, 29 November 2026)

 5 Sep  Ordinary Time 23
        Gospel  Mark 7:24-37

12 Sep  Ordinary Time 24: no service

19 Sep  Ordinary Time 25
        Gospel  Mark 9:30-37
        Could add Mark 8:27-38, before Mark 9:30-37

26 Sep  Ordinary Time 26: no service
        Harvest is moved to 3 Oct.

 3 Oct  Ordinary Time 27 / Harvest (moved from 26 Sep)
        The table has no Year B row for Ordinary Time 27.
        Readings for Harvest:
        Gospel  Matthew 6:25-33

10 Oct  Ordinary Time 28: no service

17 Oct  Ordinary Time 29
        Gospel  Mark 10:35-45
        Could add Mark 9:38-50, before Mark 10:35-45
        Could add Mark 10:17-31, before Mark 10:35-45

24 Oct  Ordinary Time 30: no service

31 Oct  Ordinary Time 31
        Gospel  Mark 12:28-34
        Could add Mark 10:46-52, before Mark 12:28-34

 7 Nov  Ordinary Time 32
        Gospel  Mark 12:38-44

14 Nov  Ordinary Time 33 / Remembrance Sunday: no service
        The table has no Year B row for Ordinary Time 33.

21 Nov  Ordinary Time 34 (Christ the King)
        Gospel  John 18:33-37

YEAR C (from Advent Sunday, 28 November 2027)

28 Nov  Advent 1: no service
        The table has no Year C row for Advent 1.

MISSED BECAUSE THE CHAPEL WAS CLOSED
12 Sep  Ordinary Time 24
          Gospel  Mark 8:27-38
26 Sep  Ordinary Time 26
          Gospel  Mark 9:38-50
10 Oct  Ordinary Time 28
          Gospel  Mark 10:17-31
24 Oct  Ordinary Time 30
          Gospel  Mark 10:46-52
14 Nov  Remembrance Sunday
          Gospel  John 15:9-17

LOST TO A SHORT SEASON
        None.

GAVE WAY TO A HIGHER PRIORITY
        None.

MISSED PARTS OF CONTINUING PASSAGES
        Mark 8:27-38 (closed on 12 Sep)
          Could be read on 19 Sep 2027, before Mark 9:30-37
        Mark 9:38-50 (closed on 26 Sep)
          Could be read on 17 Oct 2027, before Mark 10:35-45
        Mark 10:17-31 (closed on 10 Oct)
          Could be read on 17 Oct 2027, before Mark 10:35-45
        Mark 10:46-52 (closed on 24 Oct)
          Could be read on 31 Oct 2027, before Mark 12:28-34
