Chapel readings, September to November 2027

YEAR B (from Advent Sunday, 29 November 2026)

 5 Sep  Ordinary Time 23
        First reading  Proverbs 22:1-2, 8-9, 22-23
        Psalm          Psalm 125
        Epistle        James 2:1-17
        Gospel         Mark 7:24-37

12 Sep  Ordinary Time 24: no service

19 Sep  Ordinary Time 25
        First reading  Proverbs 31:10-31
        Psalm          Psalm 1
        Epistle        James 3:13-4:3, 7-8a
        Gospel         Mark 9:30-37
        Could add James 3:1-12, before James 3:13-4:3, 7-8a
        Could add James 5:13-20, after James 3:13-4:3, 7-8a
        Could add Mark 8:27-38, before Mark 9:30-37

26 Sep  Ordinary Time 26: no service
        Harvest is moved to 3 Oct.

 3 Oct  Ordinary Time 27 / Harvest (moved from 26 Sep)
        Readings for Harvest:
        First reading  Joel 2:21-27
        Psalm          Psalm 126
        Epistle        1 Timothy 2:1-7
        Gospel         Matthew 6:25-33
        Could add Hebrews 1:1-4; 2:5-12, on its own
        Could add Job 1:1; 2:1-10, on its own
        Could add Mark 9:38-50, on its own

10 Oct  Ordinary Time 28: no service

17 Oct  Ordinary Time 29
        First reading  Job 38:1-7
        Psalm          Psalm 104:1-9, 24
        Epistle        Hebrews 5:1-10
        Gospel         Mark 10:35-45
        Could add Hebrews 4:12-16, before Hebrews 5:1-10
        Could add Job 23:1-9, 16-17, before Job 38:1-7
        Could add Job 42:1-6, 10-17, after Job 38:1-7
        Could add Mark 10:2-16, before Mark 10:35-45 (over the limit)
        Could add Mark 10:17-31, before Mark 10:35-45 (over the limit)

24 Oct  Ordinary Time 30: no service

31 Oct  Ordinary Time 31
        First reading  Ruth 1:1-18
        Psalm          Psalm 146
        Epistle        Hebrews 9:11-14
        Gospel         Mark 12:28-34
        Could add Hebrews 7:23-28, before Hebrews 9:11-14
        Could add Mark 10:46-52, before Mark 12:28-34

 7 Nov  Ordinary Time 32
        First reading  Ruth 3:1-5; 4:13-17
        Psalm          Psalm 127
        Epistle        Hebrews 9:24-28
        Gospel         Mark 12:38-44
        Could add Hebrews 10:11-25, after Hebrews 9:24-28
        Could add Mark 13:1-8, after Mark 12:38-44

14 Nov  Ordinary Time 33 / Remembrance Sunday: no service

21 Nov  Ordinary Time 34 (Christ the King)
        First reading  2 Samuel 23:1-7
        Psalm          Psalm 132:1-12
        Epistle        Revelation 1:4b-8
        Gospel         John 18:33-37

YEAR C (from Advent Sunday, 28 November 2027)

28 Nov  Advent 1: no service

MISSED BECAUSE THE CHAPEL WAS CLOSED
12 Sep  Ordinary Time 24
          First reading  Proverbs 1:20-33
          Psalm          Psalm 19
          Epistle        James 3:1-12
          Gospel         Mark 8:27-38
26 Sep  Ordinary Time 26
          First reading  Esther 7:1-6, 9-10; 9:20-22
          Psalm          Psalm 124
          Epistle        James 5:13-20
          Gospel         Mark 9:38-50
10 Oct  Ordinary Time 28
          First reading  Job 23:1-9, 16-17
          Psalm          Psalm 22:1-15
          Epistle        Hebrews 4:12-16
          Gospel         Mark 10:17-31
24 Oct  Ordinary Time 30
          First reading  Job 42:1-6, 10-17
          Psalm          Psalm 34:1-8
          Epistle        Hebrews 7:23-28
          Gospel         Mark 10:46-52
14 Nov  Ordinary Time 33
          First reading  1 Samuel 1:4-20
          Psalm          Psalm 16
          Epistle        Hebrews 10:11-25
          Gospel         Mark 13:1-8
14 Nov  Remembrance Sunday
          First reading  Micah 4:1-8
          Psalm          Psalm 46
          Epistle        Romans 8:31-39
          Gospel         John 15:9-17
28 Nov  Advent 1
          First reading  Jeremiah 33:14-16
          Psalm          Psalm 25:1-10
          Epistle        1 Thessalonians 3:9-13
          Gospel         Luke 21:25-36

LOST TO A SHORT SEASON
        None.

GAVE WAY TO A HIGHER PRIORITY
 3 Oct  Ordinary Time 27
          First reading  Job 1:1; 2:1-10
          Psalm          Psalm 26
          Epistle        Hebrews 1:1-4; 2:5-12
          Gospel         Mark 10:2-16

MISSED PARTS OF CONTINUING PASSAGES
        Hebrews 1:1-4; 2:5-12 (gave way on 3 Oct)
          Could be read on 3 Oct 2027, on its own
        Hebrews 4:12-16 (closed on 10 Oct)
          Could be read on 17 Oct 2027, before Hebrews 5:1-10
        Hebrews 7:23-28 (closed on 24 Oct)
          Could be read on 31 Oct 2027, before Hebrews 9:11-14
        Hebrews 10:11-25 (closed on 14 Nov)
          Could be read on 7 Nov 2027, after Hebrews 9:24-28
        James 3:1-12 (closed on 12 Sep)
          Could be read on 19 Sep 2027, before James 3:13-4:3, 7-8a
        James 5:13-20 (closed on 26 Sep)
          Could be read on 19 Sep 2027, after James 3:13-4:3, 7-8a
        Job 1:1; 2:1-10 (gave way on 3 Oct)
          Could be read on 3 Oct 2027, on its own
        Job 23:1-9, 16-17 (closed on 10 Oct)
          Could be read on 17 Oct 2027, before Job 38:1-7
        Job 42:1-6, 10-17 (closed on 24 Oct)
          Could be read on 17 Oct 2027, after Job 38:1-7
        Mark 8:27-38 (closed on 12 Sep)
          Could be read on 19 Sep 2027, before Mark 9:30-37
        Mark 9:38-50 (closed on 26 Sep)
          Could be read on 3 Oct 2027, on its own
        Mark 10:2-16 (gave way on 3 Oct)
          Could be read on 17 Oct 2027, before Mark 10:35-45
        Mark 10:17-31 (closed on 10 Oct)
          Could be read on 17 Oct 2027, before Mark 10:35-45
        Mark 10:46-52 (closed on 24 Oct)
          Could be read on 31 Oct 2027, before Mark 12:28-34
        Mark 13:1-8 (closed on 14 Nov)
          Could be read on 7 Nov 2027, after Mark 12:38-44
