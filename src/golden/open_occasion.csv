Year,Sunday,Priority,Title,Gospel
B,Ordinary Time 23,3,,Mark 7:24-37 @Mark
B,Ordinary Time 24,3,,Mark 8:27-38 @Mark
B,Ordinary Time 25,3,,Mark 9:30-37 @Mark
B,Ordinary Time 26,3,,Mark 9:38-50 @Mark
B,Ordinary Time 27,3,,Mark 10:2-16 @Mark
B,Ordinary Time 28,3,,Mark 10:17-31 @Mark
B,Ordinary Time 29,3,,Mark 10:35-45 @Mark
B,Ordinary Time 30,3,,Mark 10:46-52 @Mark
B,Ordinary Time 31,3,,Mark 12:28-34 @Mark
B,Ordinary Time 32,3,,Mark 12:38-44 @Mark
B,Ordinary Time 33,3,,Mark 13:1-8 @Mark
B,Ordinary Time 34,3,Christ the King,John 18:33-37
ABC,Harvest,2,,Matthew 6:25-33
ABC,Remembrance Sunday,2,,John 15:9-17
C,Advent 1,3,,Luke 21:25-36
