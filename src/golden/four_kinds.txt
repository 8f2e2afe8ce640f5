Chapel readings, June to August 2027

YEAR B (from Advent Sunday, 29 November 2026)

 6 Jun  Ordinary Time 10
        Gospel  Mark 3:20-35

13 Jun  Ordinary Time 11: no service

20 Jun  Ordinary Time 12
        Gospel  Mark 4:35-41
        Could add Mark 4:26-34, before Mark 4:35-41

27 Jun  Ordinary Time 13: no service

 4 Jul  Ordinary Time 14
        Gospel  Mark 6:1-13
        Could add Mark 5:21-43, before Mark 6:1-13
        Could add Mark 6:14-29, after Mark 6:1-13
        Could add Mark 6:30-34, 53-56, after Mark 6:1-13
        Could add Mark 7:1-8, 14-15, 21-23, after Mark 6:1-13
        Could add Mark 7:24-37, after Mark 6:1-13
        Could add Mark 8:27-38, after Mark 6:1-13

11 Jul  Ordinary Time 15: no service

18 Jul  Ordinary Time 16: service cancelled (Summer break)

25 Jul  Ordinary Time 17: extra service (Open air)
        Gospel  John 6:1-21

 1 Aug  Ordinary Time 18: service cancelled (Summer break)

 8 Aug  Ordinary Time 19: no service (Summer break)

15 Aug  Ordinary Time 20: usual service (In the village hall; 3 pm)
        Gospel  John 6:51-58
        Could add John 6:24-35, before John 6:51-58
        Could add John 6:35, 41-51, before John 6:51-58
        Could add John 6:56-69, after John 6:51-58

22 Aug  Ordinary Time 21: no service (Roof repairs)

29 Aug  Ordinary Time 22: service cancelled (Summer break)

MISSED BECAUSE THE CHAPEL WAS CLOSED
13 Jun  Ordinary Time 11
          Gospel  Mark 4:26-34
27 Jun  Ordinary Time 13
          Gospel  Mark 5:21-43
11 Jul  Ordinary Time 15
          Gospel  Mark 6:14-29
18 Jul  Ordinary Time 16
          Gospel  Mark 6:30-34, 53-56
 1 Aug  Ordinary Time 18
          Gospel  John 6:24-35
 8 Aug  Ordinary Time 19
          Gospel  John 6:35, 41-51
22 Aug  Ordinary Time 21
          Gospel  John 6:56-69
29 Aug  Ordinary Time 22
          Gospel  Mark 7:1-8, 14-15, 21-23

LOST TO A SHORT SEASON
        None.

GAVE WAY TO A HIGHER PRIORITY
        None.

MISSED PARTS OF CONTINUING PASSAGES
        John 6:24-35 (closed on 1 Aug)
          Could be read on 15 Aug 2027, before John 6:51-58
        John 6:35, 41-51 (closed on 8 Aug)
          Could be read on 15 Aug 2027, before John 6:51-58
        John 6:56-69 (closed on 22 Aug)
          Could be read on 15 Aug 2027, after John 6:51-58
        Mark 4:26-34 (closed on 13 Jun)
          Could be read on 20 Jun 2027, before Mark 4:35-41
        Mark 5:21-43 (closed on 27 Jun)
          Could be read on 4 Jul 2027, before Mark 6:1-13
        Mark 6:14-29 (closed on 11 Jul)
          Could be read on 4 Jul 2027, after Mark 6:1-13
        Mark 6:30-34, 53-56 (closed on 18 Jul)
          Could be read on 4 Jul 2027, after Mark 6:1-13
        Mark 7:1-8, 14-15, 21-23 (closed on 29 Aug)
          Could be read on 4 Jul 2027, after Mark 6:1-13
