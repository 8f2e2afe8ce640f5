Chapel readings, January to March 2027

YEAR B (from Advent Sunday, 29 November 2026)

 3 Jan  New Year
        Gospel  Matthew 25:31-46

10 Jan  Epiphany 1 (Baptism of Christ): no service

17 Jan  Epiphany 2
        Gospel  John 1:43-51

24 Jan  Epiphany 3: no service

31 Jan  Epiphany 4
        Gospel  Mark 1:21-28
        Could add Mark 1:14-20, before Mark 1:21-28

 7 Feb  Sunday before Lent
        Gospel  Mark 9:2-9

14 Feb  Lent 1: no service

21 Feb  Lent 2
        Gospel  Mark 8:31-38

28 Feb  Lent 3: no service

 7 Mar  Lent 4
        Gospel  John 3:14-21

14 Mar  Lent 5: no service

21 Mar  Lent 6 (Palm Sunday)
        Gospel  Mark 11:1-11

28 Mar  Easter 1 (Easter Day): no service

MISSED BECAUSE THE CHAPEL WAS CLOSED
10 Jan  Epiphany 1 (Baptism of Christ)
          Gospel  Mark 1:4-11
24 Jan  Epiphany 3
          Gospel  Mark 1:14-20
14 Feb  Lent 1
          Gospel  Mark 1:9-15
28 Feb  Lent 3
          Gospel  John 2:13-22
14 Mar  Lent 5
          Gospel  John 12:20-33
28 Mar  Easter 1 (Easter Day)
          Gospel  Mark 16:1-8

LOST TO A SHORT SEASON
        None.

GAVE WAY TO A HIGHER PRIORITY
        None.

MISSED PARTS OF CONTINUING PASSAGES
        Mark 1:14-20 (closed on 24 Jan)
          Could be read on 31 Jan 2027, before Mark 1:21-28
