Year,Sunday,Priority,Reading
B,Ordinary Time 23,3,Psalm 23
B,Ordinary Time 24,3,Psalm 24
B,Ordinary Time 25,3,Psalm 25
B,Ordinary Time 27,3,Psalm 27
B,Ordinary Time 28,3,John 6:1-21 or John 6:1-15 @John 6
B,Ordinary Time 29,3,John 6:24-35 @John 6
B,Ordinary Time 30,3,John 1:1-14 @The Word
B,Ordinary Time 31,3,Psalm 31
B,Ordinary Time 32,3,Psalm 32
B,Ordinary Time 33,3,Psalm 33
B,Ordinary Time 34,3,Psalm 34
C,Advent 1,3,Luke 21:25-36
ABC,Harvest,2,Matthew 6:25-33
