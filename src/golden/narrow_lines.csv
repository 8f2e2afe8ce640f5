Year,Sunday,Priority,Epistle,Gospel
B,Ordinary Time 27,3,,Luke 18:1-9
B,Ordinary Time 28,3,,Luke 19:1-9
B,Ordinary Time 29,3,,Luke 20:1-9
B,Ordinary Time 30,3,,Luke 21:1-9
B,Ordinary Time 31,3,,Luke 22:1-9
B,Ordinary Time 32,3,,Luke 23:1-9
B,Ordinary Time 33,3,,Luke 24:1-9
B,Ordinary Time 34,3,,John 18:33-37
C,Advent 1,3,,Matthew 1:1-9
C,Advent 2,3,,Matthew 2:1-9
C,Advent 3,3,,Matthew 3:1-9
C,Advent 4,3,,Matthew 4:1-9
C,Christmas 1,3,,Luke 2:41-52
