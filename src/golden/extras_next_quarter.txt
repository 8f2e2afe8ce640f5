Chapel readings, April to June 2027

YEAR B (from Advent Sunday, 29 November 2026)

 4 Apr  Easter 2: service cancelled
        The table has no Year B row for Easter 2.

11 Apr  Easter 3: no service
        The table has no Year B row for Easter 3.

18 Apr  Easter 4: service cancelled
        The table has no Year B row for Easter 4.

25 Apr  Easter 5: no service
        The table has no Year B row for Easter 5.

 2 May  Easter 6: service cancelled
        The table has no Year B row for Easter 6.

 9 May  Easter 7: no service
        The table has no Year B row for Easter 7.

16 May  Pentecost 1: service cancelled
        The table has no Year B row for Pentecost 1.

23 May  Trinity Sunday 1: no service
        The table has no Year B row for Trinity Sunday 1.

30 May  Ordinary Time 9: service cancelled
        The table has no Year B row for Ordinary Time 9.

 6 Jun  Ordinary Time 10
        Gospel  Mark 3:20-35

13 Jun  Ordinary Time 11: no service

20 Jun  Ordinary Time 12 / Chapel Anniversary
        Readings for Chapel Anniversary:
        Gospel  Matthew 12:1-8
        Could add Mark 4:26-34, on its own

27 Jun  Ordinary Time 13: no service

MISSED BECAUSE THE CHAPEL WAS CLOSED
13 Jun  Ordinary Time 11
          Gospel  Mark 4:26-34
27 Jun  Ordinary Time 13
          Gospel  Mark 5:21-43

LOST TO A SHORT SEASON
        None.

GAVE WAY TO A HIGHER PRIORITY
20 Jun  Ordinary Time 12
          Gospel  Mark 4:35-41

MISSED PARTS OF CONTINUING PASSAGES
        Mark 4:26-34 (closed on 13 Jun)
          Could be read on 20 Jun 2027, on its own
        Mark 4:35-41 (gave way on 20 Jun)
          Could be read on 4 Jul 2027, before Mark 6:1-13
        Mark 5:21-43 (closed on 27 Jun)
          Could be read on 4 Jul 2027, before Mark 6:1-13
