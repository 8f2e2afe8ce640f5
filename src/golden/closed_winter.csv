Year,Sunday,Priority,Title,Gospel
A,Advent 2,3,,Matthew 3:1-12
A,Advent 3,3,,Matthew 11:2-11
A,Advent 4,3,,Matthew 1:18-25
A,Christmas 1,3,,Matthew 2:13-23
ABC,Christmas 2,3,,John 1:10-18
A,Epiphany 1,3,,Matthew 3:13-17
A,Epiphany 2,3,,John 1:29-42
A,Epiphany 4,3,,Matthew 5:1-12 @Sermon
A,Sunday before Lent,3,,Matthew 17:1-9
A,Lent 1,3,,Matthew 4:1-11
A,Lent 2,3,,John 3:1-17
A,Lent 3,3,,John 4:5-42
A,Lent 4,3,,John 9:1-41
ABC,Covenant Service,2,,John 15:1-10
