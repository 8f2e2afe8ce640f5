Chapel readings, June to August 2027

YEAR B (from Advent Sunday, 29 November 2026)

 6 Jun  Ordinary Time 10
        Gospel  Luke 1:1-9

13 Jun  Ordinary Time 11: no service

20 Jun  Ordinary Time 12: service cancelled

27 Jun  Ordinary Time 13: no service

 4 Jul  Ordinary Time 14
        Gospel  Luke 5:1-9
        Could add Acts 8:1-8, on its own
        Could add Romans 5:1-5, on its own
        Could add Acts 9:1-9, on its own
        Could add Acts 10:1-8, on its own
        Could add Romans 6:1-4, on its own

11 Jul  Ordinary Time 15: no service

18 Jul  Ordinary Time 16
        Gospel  Luke 7:1-9

25 Jul  Ordinary Time 17: no service

 1 Aug  Ordinary Time 18
        Gospel  Luke 9:1-9

 8 Aug  Ordinary Time 19: no service

15 Aug  Ordinary Time 20
        Gospel  Luke 11:1-9

22 Aug  Ordinary Time 21: no service

29 Aug  Ordinary Time 22
        Gospel  Luke 13:1-9

MISSED BECAUSE THE CHAPEL WAS CLOSED
13 Jun  Ordinary Time 11
          Epistle  Romans 5:1-5
          Gospel   Acts 8:1-8
20 Jun  Ordinary Time 12
          Epistle  Acts 9:1-9
          Gospel   Acts 9:1-9
27 Jun  Ordinary Time 13
          Epistle  Romans 6:1-4
          Gospel   Acts 10:1-8
11 Jul  Ordinary Time 15
          Gospel  Luke 6:1-9
25 Jul  Ordinary Time 17
          Gospel  Luke 8:1-9
 8 Aug  Ordinary Time 19
          Gospel  Luke 10:1-9
22 Aug  Ordinary Time 21
          Gospel  Luke 12:1-9

LOST TO A SHORT SEASON
        None.

GAVE WAY TO A HIGHER PRIORITY
        None.

MISSED PARTS OF CONTINUING PASSAGES
        Acts 8:1-8 (closed on 13 Jun)
          Could be read on 4 Jul 2027, on its own
        Acts 9:1-9 (closed on 20 Jun)
          Could be read on 4 Jul 2027, on its own
        Acts 10:1-8 (closed on 27 Jun)
          Could be read on 4 Jul 2027, on its own
        Romans 5:1-5 (closed on 13 Jun)
          Could be read on 4 Jul 2027, on its own
        Acts 9:1-9 (closed on 20 Jun)
          Could be read on 4 Jul 2027, on its own
        Romans 6:1-4 (closed on 27 Jun)
          Could be read on 4 Jul 2027, on its own
