Chapel readings, June to August 2027

YEAR B (from Advent Sunday, 29 November 2026)

 6 Jun  Ordinary Time 10
        Gospel  Luke 1:1-9

13 Jun  Ordinary Time 11: no service

20 Jun  Ordinary Time 12
        Gospel  Luke 3:1-9

27 Jun  Ordinary Time 13: no service

 4 Jul  Ordinary Time 14
        Gospel  Mark 6:1-6
        Rows 6 and 7 have the same priority, so the first is used.
        Could add Mark 6:7-13, with Mark 6:1-6

11 Jul  Ordinary Time 15: no service

18 Jul  Ordinary Time 16
        Gospel  Luke 7:1-9

25 Jul  Ordinary Time 17: no service

 1 Aug  Ordinary Time 18
        Gospel  Luke 9:1-9

 8 Aug  Ordinary Time 19: no service

15 Aug  Ordinary Time 20
        Gospel  Luke 11:1-9

22 Aug  Ordinary Time 21: no service

29 Aug  Ordinary Time 22
        Gospel  Luke 13:1-9

MISSED BECAUSE THE CHAPEL WAS CLOSED
13 Jun  Ordinary Time 11
          Gospel  Luke 2:1-9
27 Jun  Ordinary Time 13
          Gospel  Luke 4:1-9
11 Jul  Ordinary Time 15
          Gospel  Luke 6:1-9
25 Jul  Ordinary Time 17
          Gospel  Luke 8:1-9
 8 Aug  Ordinary Time 19
          Gospel  Luke 10:1-9
22 Aug  Ordinary Time 21
          Gospel  Luke 12:1-9

LOST TO A SHORT SEASON
        None.

GAVE WAY TO A HIGHER PRIORITY
 4 Jul  Ordinary Time 14
          Gospel  Mark 6:7-13

MISSED PARTS OF CONTINUING PASSAGES
        Mark 6:7-13 (gave way on 4 Jul)
          Could be read on 4 Jul 2027, with Mark 6:1-6
