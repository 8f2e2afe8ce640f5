Chapel readings, December 2031 to February 2032

YEAR A (from Advent Sunday, 30 November 2031)

 7 Dec  Advent 2
        Gospel  Matthew 3:1-12

14 Dec  Advent 3: no service

21 Dec  Advent 4
        Gospel  Matthew 1:18-25

28 Dec  Christmas 1: no service (Winter)

 4 Jan  Christmas 2 / Covenant Service
        Readings for Covenant Service:
        Gospel  John 15:1-10

11 Jan  Epiphany 1: no service (Winter)

18 Jan  Epiphany 2: service cancelled (Winter)

25 Jan  Epiphany 3: no service (Winter)
        The table has no Year A row for Epiphany 3.

 1 Feb  Epiphany 4: service cancelled (Winter)

 8 Feb  Sunday before Lent: no service (Winter)

15 Feb  Lent 1: service cancelled (Winter)

22 Feb  Lent 2: no service (Winter)

29 Feb  Lent 3: service cancelled (Winter)

MISSED BECAUSE THE CHAPEL WAS CLOSED
14 Dec  Advent 3
          Gospel  Matthew 11:2-11
28 Dec  Christmas 1
          Gospel  Matthew 2:13-23
11 Jan  Epiphany 1
          Gospel  Matthew 3:13-17
18 Jan  Epiphany 2
          Gospel  John 1:29-42
 1 Feb  Epiphany 4
          Gospel  Matthew 5:1-12
 8 Feb  Sunday before Lent
          Gospel  Matthew 17:1-9
15 Feb  Lent 1
          Gospel  Matthew 4:1-11
22 Feb  Lent 2
          Gospel  John 3:1-17
29 Feb  Lent 3
          Gospel  John 4:5-42

LOST TO A SHORT SEASON
        None.

GAVE WAY TO A HIGHER PRIORITY
 4 Jan  Christmas 2
          Gospel  John 1:10-18

MISSED PARTS OF CONTINUING PASSAGES
        Matthew 5:1-12 (closed on 1 Feb)
          Could be read on 7 Mar 2032, on its own
