Year,Sunday,Priority,Title,Gospel
B,Lent 4,3,,John 3:14-21
B,Lent 5,3,,John 12:20-33
B,Lent 6,3,Palm Sunday,Mark 11:1-11
B,Easter 1,1,Easter Day,Mark 16:1-8
B,Easter 2,3,,John 20:19-31
B,Easter 3,3,,John 15:1-8 @The vine
B,Easter 4,3,,John 10:11-18
B,Easter 5,3,,John 15:1-8 @The vine
B,Easter 6,3,,John 15:9-17 @The vine
B,Easter 7,3,,John 17:6-19
B,Pentecost,1,,John 15:26-27; 16:4b-15
B,Trinity Sunday,1,,John 3:1-17
B,Ordinary Time 8,3,,Mark 2:13-22 @Mark
B,Ordinary Time 9,3,,Mark 2:23-3:6 @Mark
B,Ordinary Time 8,4,Related,Mark 2:13-22 @Mark
