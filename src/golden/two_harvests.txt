Chapel readings, August to October 2027

YEAR B (from Advent Sunday, 29 November 2026)

 1 Aug  Ordinary Time 18
        Gospel  Luke 9:1-9

 8 Aug  Ordinary Time 19: no service

15 Aug  Ordinary Time 20
        Gospel  Luke 11:1-9

22 Aug  Ordinary Time 21: no service

29 Aug  Ordinary Time 22
        Gospel  Luke 13:1-9

 5 Sep  Ordinary Time 23
        Gospel  Luke 14:1-9

12 Sep  Ordinary Time 24: no service

19 Sep  Ordinary Time 25 / Harvest
        Readings for Harvest:
        Gospel  Matthew 6:25-33

26 Sep  Ordinary Time 26: no service
        Harvest is moved to 3 Oct.

 3 Oct  Ordinary Time 27 / Harvest (moved from 26 Sep)
        Readings for Harvest:
        Gospel  Matthew 6:25-33

10 Oct  Ordinary Time 28: no service

17 Oct  Ordinary Time 29
        Gospel  Luke 20:1-9

24 Oct  Ordinary Time 30: no service

31 Oct  Ordinary Time 31
        Gospel  Luke 22:1-9

MISSED BECAUSE THE CHAPEL WAS CLOSED
 8 Aug  Ordinary Time 19
          Gospel  Luke 10:1-9
22 Aug  Ordinary Time 21
          Gospel  Luke 12:1-9
12 Sep  Ordinary Time 24
          Gospel  Luke 15:1-9
26 Sep  Ordinary Time 26
          Gospel  Luke 17:1-9
10 Oct  Ordinary Time 28
          Gospel  Luke 19:1-9
24 Oct  Ordinary Time 30
          Gospel  Luke 21:1-9

LOST TO A SHORT SEASON
        None.

GAVE WAY TO A HIGHER PRIORITY
19 Sep  Ordinary Time 25
          Gospel  Luke 16:1-9
 3 Oct  Ordinary Time 27
          Gospel  Luke 18:1-9

MISSED PARTS OF CONTINUING PASSAGES
        None.
