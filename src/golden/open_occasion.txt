Chapel readings, September to November 2027

YEAR B (from Advent Sunday, 29 November 2026)

 5 Sep  Ordinary Time 23
        Gospel  Mark 7:24-37

12 Sep  Ordinary Time 24: no service

19 Sep  Ordinary Time 25
        Gospel  Mark 9:30-37
        Could add Mark 8:27-38, before Mark 9:30-37

26 Sep  Ordinary Time 26: no service
        Harvest is moved to 10 Oct.

 3 Oct  Ordinary Time 27: service cancelled (Circuit service)

10 Oct  Ordinary Time 28 / Harvest (moved from 26 Sep): extra service
        Readings for Harvest:
        Gospel  Matthew 6:25-33

17 Oct  Ordinary Time 29
        Gospel  Mark 10:35-45
        Could add Mark 9:38-50, before Mark 10:35-45
        Could add Mark 10:2-16, before Mark 10:35-45
        Could add Mark 10:17-31, before Mark 10:35-45

24 Oct  Ordinary Time 30: no service

31 Oct  Ordinary Time 31
        Gospel  Mark 12:28-34
        Could add Mark 10:46-52, before Mark 12:28-34

 7 Nov  Ordinary Time 32
        Gospel  Mark 12:38-44
        Could add Mark 13:1-8, after Mark 12:38-44

14 Nov  Ordinary Time 33 / Remembrance Sunday: extra service
        Readings for Remembrance Sunday:
        Gospel  John 15:9-17

21 Nov  Ordinary Time 34 (Christ the King)
        Gospel  John 18:33-37

YEAR C (from Advent Sunday, 28 November 2027)

28 Nov  Advent 1: no service

MISSED BECAUSE THE CHAPEL WAS CLOSED
12 Sep  Ordinary Time 24
          Gospel  Mark 8:27-38
26 Sep  Ordinary Time 26
          Gospel  Mark 9:38-50
 3 Oct  Ordinary Time 27
          Gospel  Mark 10:2-16
24 Oct  Ordinary Time 30
          Gospel  Mark 10:46-52
28 Nov  Advent 1
          Gospel  Luke 21:25-36

LOST TO A SHORT SEASON
        None.

GAVE WAY TO A HIGHER PRIORITY
10 Oct  Ordinary Time 28
          Gospel  Mark 10:17-31
14 Nov  Ordinary Time 33
          Gospel  Mark 13:1-8

MISSED PARTS OF CONTINUING PASSAGES
        Mark 8:27-38 (closed on 12 Sep)
          Could be read on 19 Sep 2027, before Mark 9:30-37
        Mark 9:38-50 (closed on 26 Sep)
          Could be read on 17 Oct 2027, before Mark 10:35-45
        Mark 10:2-16 (closed on 3 Oct)
          Could be read on 17 Oct 2027, before Mark 10:35-45
        Mark 10:17-31 (gave way on 10 Oct)
          Could be read on 17 Oct 2027, before Mark 10:35-45
        Mark 10:46-52 (closed on 24 Oct)
          Could be read on 31 Oct 2027, before Mark 12:28-34
        Mark 13:1-8 (gave way on 14 Nov)
          Could be read on 7 Nov 2027, after Mark 12:38-44
