Chapel readings, October to December 2033

YEAR B (from Advent Sunday, 28 November 2032)

 2 Oct  Ordinary Time 27
        Gospel  Mark 10:2-16

 9 Oct  Ordinary Time 28: no service

16 Oct  Ordinary Time 29
        Gospel  Mark 10:35-45

23 Oct  Ordinary Time 30: no service

30 Oct  Ordinary Time 31
        Gospel  Mark 12:28-34

 6 Nov  Ordinary Time 32
        Gospel  Mark 12:38-44

13 Nov  Ordinary Time 33: no service

20 Nov  Ordinary Time 34 (Christ the King)
        Gospel  John 18:33-37

YEAR C (from Advent Sunday, 27 November 2033)

27 Nov  Advent 1: no service

 4 Dec  Advent 2
        Gospel  Mark 1:1-8

11 Dec  Advent 3: no service

18 Dec  Advent 4
        Gospel  Luke 1:26-38

25 Dec  Christmas: no service

MISSED BECAUSE THE CHAPEL WAS CLOSED
 9 Oct  Ordinary Time 28
          Gospel  Mark 10:17-31
23 Oct  Ordinary Time 30
          Gospel  Mark 10:46-52
13 Nov  Ordinary Time 33
          Gospel  Mark 13:1-8
27 Nov  Advent 1
          Gospel  Mark 13:24-37
11 Dec  Advent 3
          Gospel  John 1:6-8, 19-28

LOST TO A SHORT SEASON
        None.

GAVE WAY TO A HIGHER PRIORITY
        None.

MISSED PARTS OF CONTINUING PASSAGES
        None.
