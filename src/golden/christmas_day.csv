Year,Sunday,Priority,Title,Gospel
ABC,Ordinary Time 27,3,,Mark 10:2-16
ABC,Ordinary Time 28,3,,Mark 10:17-31
ABC,Ordinary Time 29,3,,Mark 10:35-45
ABC,Ordinary Time 30,3,,Mark 10:46-52
ABC,Ordinary Time 31,3,,Mark 12:28-34
ABC,Ordinary Time 32,3,,Mark 12:38-44
ABC,Ordinary Time 33,3,,Mark 13:1-8
ABC,Ordinary Time 34,3,Christ the King,John 18:33-37
ABC,Advent 1,3,,Mark 13:24-37
ABC,Advent 2,3,,Mark 1:1-8
ABC,Advent 3,3,,"John 1:6-8, 19-28"
ABC,Advent 4,3,,Luke 1:26-38
