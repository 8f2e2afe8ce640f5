Chapel readings, June to August 2027

YEAR B (from Advent Sunday, 29 November 2026)

 6 Jun  Ordinary Time 10: service cancelled

13 Jun  Ordinary Time 11: no service

20 Jun  Ordinary Time 12: service cancelled

27 Jun  Ordinary Time 13: no service

 4 Jul  Ordinary Time 14
        Reading  Psalm 14
        Could add Ruth 1:1-18, on its own (over the limit)
        Could add Ruth 2:1-13, on its own

11 Jul  Ordinary Time 15: no service

18 Jul  Ordinary Time 16: service cancelled

25 Jul  Ordinary Time 17: no service

 1 Aug  Ordinary Time 18: service cancelled

 8 Aug  Ordinary Time 19: no service

15 Aug  Ordinary Time 20: service cancelled

22 Aug  Ordinary Time 21: no service

29 Aug  Ordinary Time 22
        Reading  Psalm 22
        Could add Ruth 3:1-5, on its own

MISSED BECAUSE THE CHAPEL WAS CLOSED
 6 Jun  Ordinary Time 10
          Reading  Psalm 10
13 Jun  Ordinary Time 11
          Reading  Ruth 1:1-18
20 Jun  Ordinary Time 12
          Reading  Ruth 2:1-13
27 Jun  Ordinary Time 13
          Reading  Ruth 3:1-5
11 Jul  Ordinary Time 15
          Reading  Psalm 15
18 Jul  Ordinary Time 16
          Reading  Psalm 16
25 Jul  Ordinary Time 17
          Reading  Psalm 17
 1 Aug  Ordinary Time 18
          Reading  Psalm 18
 8 Aug  Ordinary Time 19
          Reading  Psalm 19
15 Aug  Ordinary Time 20
          Reading  Psalm 20
22 Aug  Ordinary Time 21
          Reading  Psalm 21

LOST TO A SHORT SEASON
        None.

GAVE WAY TO A HIGHER PRIORITY
        None.

MISSED PARTS OF CONTINUING PASSAGES
        Ruth 1:1-18 (closed on 13 Jun)
          Could be read on 4 Jul 2027, on its own
        Ruth 2:1-13 (closed on 20 Jun)
          Could be read on 4 Jul 2027, on its own
        Ruth 3:1-5 (closed on 27 Jun)
          Could be read on 29 Aug 2027, on its own
