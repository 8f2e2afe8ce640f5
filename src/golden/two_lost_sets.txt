Chapel readings, March to May 2027

YEAR B (from Advent Sunday, 29 November 2026)

 7 Mar  Lent 4
        Gospel  John 3:14-21

14 Mar  Lent 5: no service

21 Mar  Lent 6 (Palm Sunday)
        Gospel  Mark 11:1-11

28 Mar  Easter 1 (Easter Day): no service

 4 Apr  Easter 2
        Gospel  John 20:19-31

11 Apr  Easter 3: no service

18 Apr  Easter 4
        Gospel  John 10:11-18

25 Apr  Easter 5: no service

 2 May  Easter 6
        Gospel  John 15:9-17
        Could add John 15:1-8, before John 15:9-17

 9 May  Easter 7: no service

16 May  Pentecost
        Gospel  John 15:26-27; 16:4b-15

23 May  Trinity Sunday: no service

30 May  Ordinary Time 9
        Gospel  Mark 2:23-3:6
        Could add Mark 2:13-22, before Mark 2:23-3:6

MISSED BECAUSE THE CHAPEL WAS CLOSED
14 Mar  Lent 5
          Gospel  John 12:20-33
28 Mar  Easter 1 (Easter Day)
          Gospel  Mark 16:1-8
11 Apr  Easter 3
          Gospel  John 15:1-8
25 Apr  Easter 5
          Gospel  John 15:1-8
 9 May  Easter 7
          Gospel  John 17:6-19
23 May  Trinity Sunday
          Gospel  John 3:1-17

LOST TO A SHORT SEASON
        Ordinary Time 8
          Gospel  Mark 2:13-22
        Ordinary Time 8 (Related)
          Gospel  Mark 2:13-22

GAVE WAY TO A HIGHER PRIORITY
        None.

MISSED PARTS OF CONTINUING PASSAGES
        Mark 2:13-22 (Ordinary Time 8 is lost)
          Could be read on 30 May 2027, before Mark 2:23-3:6
        John 15:1-8 (closed on 11 Apr)
          Could be read on 2 May 2027, before John 15:9-17
        John 15:1-8 (closed on 25 Apr)
          Could be read on 2 May 2027, before John 15:9-17
