Chapel readings, June to August 2027

YEAR B (from Advent Sunday, 29 November 2026)

 6 Jun  Ordinary Time 10
        Epistle  2 Corinthians 4:13-5:1
        Gospel   Mark 3:20-35

13 Jun  Ordinary Time 11: no service

20 Jun  Ordinary Time 12 / Chapel Anniversary
        Readings for Chapel Anniversary:
        Epistle  1 Peter 2:1-10
        Gospel   Matthew 12:1-8
        Could add 2 Corinthians 5:6-17, on its own
        Could add Mark 4:26-34, on its own
        Could add Mark 4:35-41, on its own

27 Jun  Ordinary Time 13: no service

 4 Jul  Ordinary Time 14
        Epistle  2 Corinthians 12:2-10
        Gospel   Mark 6:1-13
        Could add 2 Corinthians 6:1-13, before 2 Corinthians 12:2-10
        Could add 2 Corinthians 8:7-15, before 2 Corinthians 12:2-10
        Could add Mark 5:21-43, before Mark 6:1-13

11 Jul  Ordinary Time 15: no service

18 Jul  Ordinary Time 16
        Epistle  Ephesians 2:11-22
        Gospel   Mark 6:30-34, 53-56
        Could add Ephesians 1:3-14, before Ephesians 2:11-22
        Could add Mark 6:14-29, before Mark 6:30-34, 53-56

25 Jul  Ordinary Time 17: no service
        The table has no Year B row for Ordinary Time 17.

 1 Aug  Ordinary Time 18
        Epistle  Ephesians 4:1-16
        Gospel   John 6:24-35

 8 Aug  Ordinary Time 19: no service
        The table has no Year B row for Ordinary Time 19.

15 Aug  Ordinary Time 20
        Epistle  Ephesians 5:15-20
        Gospel   John 6:51-58

22 Aug  Ordinary Time 21: no service
        The table has no Year B row for Ordinary Time 21.

29 Aug  Ordinary Time 22
        Epistle  James 1:17-27
        Gospel   Mark 7:1-8, 14-15, 21-23

MISSED BECAUSE THE CHAPEL WAS CLOSED
13 Jun  Ordinary Time 11
          Epistle  2 Corinthians 5:6-17
          Gospel   Mark 4:26-34
27 Jun  Ordinary Time 13
          Epistle  2 Corinthians 8:7-15
          Gospel   Mark 5:21-43
11 Jul  Ordinary Time 15
          Epistle  Ephesians 1:3-14
          Gospel   Mark 6:14-29

LOST TO A SHORT SEASON
        None.

GAVE WAY TO A HIGHER PRIORITY
20 Jun  Ordinary Time 12
          Epistle  2 Corinthians 6:1-13
          Gospel   Mark 4:35-41

MISSED PARTS OF CONTINUING PASSAGES
        2 Corinthians 5:6-17 (closed on 13 Jun)
          Could be read on 20 Jun 2027, on its own
        2 Corinthians 6:1-13 (gave way on 20 Jun)
          Could be read on 4 Jul 2027, before 2 Corinthians 12:2-10
        2 Corinthians 8:7-15 (closed on 27 Jun)
          Could be read on 4 Jul 2027, before 2 Corinthians 12:2-10
        Ephesians 1:3-14 (closed on 11 Jul)
          Could be read on 18 Jul 2027, before Ephesians 2:11-22
        Mark 4:26-34 (closed on 13 Jun)
          Could be read on 20 Jun 2027, on its own
        Mark 4:35-41 (gave way on 20 Jun)
          Could be read on 20 Jun 2027, on its own
        Mark 5:21-43 (closed on 27 Jun)
          Could be read on 4 Jul 2027, before Mark 6:1-13
        Mark 6:14-29 (closed on 11 Jul)
          Could be read on 18 Jul 2027, before Mark 6:30-34, 53-56
