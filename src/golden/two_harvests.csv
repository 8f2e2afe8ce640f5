Year,Sunday,Priority,Epistle,Gospel
B,Ordinary Time 18,3,,Luke 9:1-9
B,Ordinary Time 19,3,,Luke 10:1-9
B,Ordinary Time 20,3,,Luke 11:1-9
B,Ordinary Time 21,3,,Luke 12:1-9
B,Ordinary Time 22,3,,Luke 13:1-9
B,Ordinary Time 23,3,,Luke 14:1-9
B,Ordinary Time 24,3,,Luke 15:1-9
B,Ordinary Time 25,3,,Luke 16:1-9
B,Ordinary Time 26,3,,Luke 17:1-9
B,Ordinary Time 27,3,,Luke 18:1-9
B,Ordinary Time 28,3,,Luke 19:1-9
B,Ordinary Time 29,3,,Luke 20:1-9
B,Ordinary Time 30,3,,Luke 21:1-9
B,Ordinary Time 31,3,,Luke 22:1-9
ABC,Harvest,2,,Matthew 6:25-33
