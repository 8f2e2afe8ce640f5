Chapel readings, October to December 2027

YEAR B (from Advent Sunday, 29 November 2026)

 3 Oct  Ordinary Time 27
        Gospel  Luke 18:1-9

10 Oct  Ordinary Time 28: no service

17 Oct  Ordinary Time 29
        Gospel  Luke 20:1-9

24 Oct  Ordinary Time 30: no service

31 Oct  Ordinary Time 31
        Gospel  Luke 22:1-9

 7 Nov  Ordinary Time 32: service cancelled (21 November 2027)

14 Nov  Ordinary Time 33: no service

21 Nov  Ordinary Time 34
        Gospel  John 18:33-37

YEAR C (from Advent Sunday, 28 November 2027)

28 Nov  Advent 1: extra service
        Gospel  Matthew 1:1-9

 5 Dec  Advent 2
        Gospel  Matthew 2:1-9

12 Dec  Advent 3: no service

19 Dec  Advent 4
        Gospel  Matthew 4:1-9

26 Dec  Christmas 1: no service

MISSED BECAUSE THE CHAPEL WAS CLOSED
10 Oct  Ordinary Time 28
          Gospel  Luke 19:1-9
24 Oct  Ordinary Time 30
          Gospel  Luke 21:1-9
 7 Nov  Ordinary Time 32
          Gospel  Luke 23:1-9
14 Nov  Ordinary Time 33
          Gospel  Luke 24:1-9
12 Dec  Advent 3
          Gospel  Matthew 3:1-9
26 Dec  Christmas 1
          Gospel  Luke 2:41-52

LOST TO A SHORT SEASON
        None.

GAVE WAY TO A HIGHER PRIORITY
        None.

MISSED PARTS OF CONTINUING PASSAGES
        None.
