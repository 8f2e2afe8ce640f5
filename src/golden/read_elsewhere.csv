Year,Sunday,Priority,Epistle,Gospel
B,Ordinary Time 10,3,,Luke 1:1-9
B,Ordinary Time 11,3,Acts 2:1-11 @Acts,Mark 4:26-34 @Mark
B,Ordinary Time 12,3,,Luke 3:1-9
B,Ordinary Time 13,3,,Luke 4:1-9
B,Ordinary Time 14,3,,Luke 5:1-9
B,Ordinary Time 15,3,,Luke 6:1-9
B,Ordinary Time 16,3,,Luke 7:1-9
B,Ordinary Time 17,3,,Luke 8:1-9
B,Ordinary Time 18,3,,Luke 9:1-9
B,Ordinary Time 19,3,,Luke 10:1-9
B,Ordinary Time 20,3,,Acts 2:1-11
B,Ordinary Time 21,3,,Luke 12:1-9
B,Ordinary Time 22,3,,Mark 4: 26-34
