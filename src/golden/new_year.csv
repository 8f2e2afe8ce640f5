Year,Sunday,Priority,Title,Gospel
ABC,New Year,3,,Matthew 25:31-46
B,Epiphany 1,3,Baptism of Christ,Mark 1:4-11
B,Epiphany 2,3,,John 1:43-51
B,Epiphany 3,3,,Mark 1:14-20 @Mark
B,Epiphany 4,3,,Mark 1:21-28 @Mark
B,Sunday before Lent,3,,Mark 9:2-9
B,Lent 1,3,,Mark 1:9-15
B,Lent 2,3,,Mark 8:31-38
B,Lent 3,3,,John 2:13-22
B,Lent 4,3,,John 3:14-21
B,Lent 5,3,,John 12:20-33
B,Lent 6,3,Palm Sunday,Mark 11:1-11
B,Easter 1,1,Easter Day,Mark 16:1-8
