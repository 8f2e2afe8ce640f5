Chapel readings, March to May 2027

YEAR B (from Advent Sunday, 29 November 2026)

 7 Mar  Lent 4
        Epistle  Ephesians 2:1-10

14 Mar  Lent 5: no service

21 Mar  Lent 6 (Palm Sunday)
        Epistle  Philippians 2:5-11

28 Mar  Easter 1 (Easter Day): extra service
        Epistle  1 Corinthians 15:1-11

 4 Apr  Easter 2
        Epistle  1 John 1:1-2:2

11 Apr  Easter 3: no service

18 Apr  Easter 4
        Epistle  1 John 3:16-24
        Could add 1 John 3:1-7, before 1 John 3:16-24

25 Apr  Easter 5: extra service
        Epistle  1 John 4:7-21
        Could add 1 John 5:1-6, after 1 John 4:7-21
        Could add 1 John 5:9-13, after 1 John 4:7-21

 2 May  Easter 6: service cancelled (Circuit service at Holt)

 9 May  Easter 7: no service

16 May  Pentecost
        Epistle  Romans 8:22-27

23 May  Trinity Sunday: no service

30 May  Ordinary Time 9
        Epistle  2 Corinthians 4:5-12

MISSED BECAUSE THE CHAPEL WAS CLOSED
14 Mar  Lent 5
          Epistle  Hebrews 5:5-10
11 Apr  Easter 3
          Epistle  1 John 3:1-7
 2 May  Easter 6
          Epistle  1 John 5:1-6
 9 May  Easter 7
          Epistle  1 John 5:9-13
23 May  Trinity Sunday
          Epistle  Romans 8:12-17

LOST TO A SHORT SEASON
        None.

GAVE WAY TO A HIGHER PRIORITY
        None.

MISSED PARTS OF CONTINUING PASSAGES
        1 John 3:1-7 (closed on 11 Apr)
          Could be read on 18 Apr 2027, before 1 John 3:16-24
        1 John 5:1-6 (closed on 2 May)
          Could be read on 25 Apr 2027, after 1 John 4:7-21
        1 John 5:9-13 (closed on 9 May)
          Could be read on 25 Apr 2027, after 1 John 4:7-21
