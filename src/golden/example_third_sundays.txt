Chapel readings, April to June 2027

YEAR B (from Advent Sunday, 29 November 2026)

 4 Apr  Easter 2: no service

11 Apr  Easter 3: no service

18 Apr  Easter 4
        First reading  Acts 4:5-12
        Psalm          Psalm 23
        Epistle        1 John 3:16-24
        Gospel         John 10:11-18
        Could add 1 John 1:1-2:2, before 1 John 3:16-24
        Could add 1 John 3:1-7, before 1 John 3:16-24
        Could add 1 John 4:7-21, after 1 John 3:16-24
        Could add 1 John 5:1-6, after 1 John 3:16-24
        Could add 1 John 5:9-13, after 1 John 3:16-24

25 Apr  Easter 5: no service

 2 May  Easter 6: no service

 9 May  Easter 7: no service

16 May  Pentecost
        First reading  Acts 2:1-21
        Psalm          Psalm 104:24-34, 35b
        Epistle        Romans 8:22-27
        Gospel         John 15:26-27; 16:4b-15
        Could add John 15:1-8, on its own
        Could add John 15:9-17, on its own

23 May  Trinity Sunday: no service

30 May  Ordinary Time 9: no service

 6 Jun  Ordinary Time 10: no service

13 Jun  Ordinary Time 11: no service

20 Jun  Ordinary Time 12 / Chapel Anniversary
        Readings for Chapel Anniversary:
        First reading  Genesis 28:10-22
        Psalm          Psalm 84
        Epistle        1 Peter 2:1-10
        Gospel         Matthew 12:1-8
        Could add 2 Corinthians 3:1-6, on its own
        Could add 2 Corinthians 4:5-12, on its own
        Could add 2 Corinthians 4:13-5:1, on its own
        Could add 2 Corinthians 5:6-17, on its own
        Could add 2 Corinthians 6:1-13, on its own

27 Jun  Ordinary Time 13: no service

MISSED BECAUSE THE CHAPEL WAS CLOSED
 4 Apr  Easter 2
          First reading  Acts 4:32-35
          Psalm          Psalm 133
          Epistle        1 John 1:1-2:2
          Gospel         John 20:19-31
11 Apr  Easter 3
          First reading  Acts 3:12-19
          Psalm          Psalm 4
          Epistle        1 John 3:1-7
          Gospel         Luke 24:36b-48
25 Apr  Easter 5
          First reading  Acts 8:26-40
          Psalm          Psalm 22:25-31
          Epistle        1 John 4:7-21
          Gospel         John 15:1-8
 2 May  Easter 6
          First reading  Acts 10:44-48
          Psalm          Psalm 98
          Epistle        1 John 5:1-6
          Gospel         John 15:9-17
 9 May  Easter 7
          First reading  Acts 1:15-17, 21-26
          Psalm          Psalm 1
          Epistle        1 John 5:9-13
          Gospel         John 17:6-19
23 May  Trinity Sunday
          First reading  Isaiah 6:1-8
          Psalm          Psalm 29
          Epistle        Romans 8:12-17
          Gospel         John 3:1-17
30 May  Ordinary Time 9
          First reading  1 Samuel 3:1-20
          Psalm          Psalm 139:1-6, 13-18
          Epistle        2 Corinthians 4:5-12
          Gospel         Mark 2:23-3:6
 6 Jun  Ordinary Time 10
          First reading  1 Samuel 8:4-20
          Psalm          Psalm 138
          Epistle        2 Corinthians 4:13-5:1
          Gospel         Mark 3:20-35
13 Jun  Ordinary Time 11
          First reading  1 Samuel 15:34-16:13
          Psalm          Psalm 20
          Epistle        2 Corinthians 5:6-17
          Gospel         Mark 4:26-34
27 Jun  Ordinary Time 13
          First reading  2 Samuel 1:1, 17-27
          Psalm          Psalm 130
          Epistle        2 Corinthians 8:7-15
          Gospel         Mark 5:21-43

LOST TO A SHORT SEASON
        Ordinary Time 8
          First reading  Hosea 2:14-20
          Psalm          Psalm 103:1-13, 22
          Epistle        2 Corinthians 3:1-6
          Gospel         Mark 2:13-22

GAVE WAY TO A HIGHER PRIORITY
20 Jun  Ordinary Time 12
          First reading  1 Samuel 17:32-49
          Psalm          Psalm 9:9-20
          Epistle        2 Corinthians 6:1-13
          Gospel         Mark 4:35-41

MISSED PARTS OF CONTINUING PASSAGES
        1 John 1:1-2:2 (closed on 4 Apr)
          Could be read on 18 Apr 2027, before 1 John 3:16-24
        1 John 3:1-7 (closed on 11 Apr)
          Could be read on 18 Apr 2027, before 1 John 3:16-24
        1 John 4:7-21 (closed on 25 Apr)
          Could be read on 18 Apr 2027, after 1 John 3:16-24
        1 John 5:1-6 (closed on 2 May)
          Could be read on 18 Apr 2027, after 1 John 3:16-24
        1 John 5:9-13 (closed on 9 May)
          Could be read on 18 Apr 2027, after 1 John 3:16-24
        2 Corinthians 3:1-6 (Ordinary Time 8 is lost)
          Could be read on 20 Jun 2027, on its own
        2 Corinthians 4:5-12 (closed on 30 May)
          Could be read on 20 Jun 2027, on its own
        2 Corinthians 4:13-5:1 (closed on 6 Jun)
          Could be read on 20 Jun 2027, on its own
        2 Corinthians 5:6-17 (closed on 13 Jun)
          Could be read on 20 Jun 2027, on its own
        2 Corinthians 6:1-13 (gave way on 20 Jun)
          Could be read on 20 Jun 2027, on its own
        2 Corinthians 8:7-15 (closed on 27 Jun)
          Could be read on 18 Jul 2027, on its own
        Mark 2:13-22 (Ordinary Time 8 is lost)
          Could be read on 18 Jul 2027, before Mark 6:30-34, 53-56
        Mark 2:23-3:6 (closed on 30 May)
          Could be read on 18 Jul 2027, before Mark 6:30-34, 53-56
        Mark 3:20-35 (closed on 6 Jun)
          Could be read on 18 Jul 2027, before Mark 6:30-34, 53-56
        Mark 4:26-34 (closed on 13 Jun)
          Could be read on 18 Jul 2027, before Mark 6:30-34, 53-56
        Mark 4:35-41 (gave way on 20 Jun)
          Could be read on 18 Jul 2027, before Mark 6:30-34, 53-56
        Mark 5:21-43 (closed on 27 Jun)
          Could be read on 18 Jul 2027, before Mark 6:30-34, 53-56
        1 Samuel 3:1-20 (closed on 30 May)
          Could be read on 18 Jul 2027, before 2 Samuel 7:1-14a
        1 Samuel 8:4-20 (closed on 6 Jun)
          Could be read on 18 Jul 2027, before 2 Samuel 7:1-14a
        1 Samuel 15:34-16:13 (closed on 13 Jun)
          Could be read on 18 Jul 2027, before 2 Samuel 7:1-14a
        1 Samuel 17:32-49 (gave way on 20 Jun)
          Could be read on 18 Jul 2027, before 2 Samuel 7:1-14a
        2 Samuel 1:1, 17-27 (closed on 27 Jun)
          Could be read on 18 Jul 2027, before 2 Samuel 7:1-14a
        John 15:1-8 (closed on 25 Apr)
          Could be read on 16 May 2027, on its own
        John 15:9-17 (closed on 2 May)
          Could be read on 16 May 2027, on its own
