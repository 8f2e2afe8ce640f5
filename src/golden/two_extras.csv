Year,Sunday,Priority,Title,Gospel
B,Ordinary Time 10,3,,Mark 3:20-35 @Mark
B,Ordinary Time 11,3,,Mark 4:26-34 @Mark
B,Ordinary Time 12,3,,Mark 4:35-41 @Mark
B,Ordinary Time 13,3,,Mark 5:21-43 @Mark
B,Ordinary Time 14,3,,Mark 6:1-13 @Mark
B,Ordinary Time 15,3,,Mark 6:14-29 @Mark
B,Ordinary Time 16,3,,"Mark 6:30-34, 53-56 @Mark"
B,Ordinary Time 17,3,,John 6:1-21 @Bread of life
B,Ordinary Time 18,3,,John 6:24-35 @Bread of life
B,Ordinary Time 19,3,,"John 6:35, 41-51 @Bread of life"
B,Ordinary Time 20,3,,John 6:51-58 @Bread of life
B,Ordinary Time 21,3,,John 6:56-69 @Bread of life
B,Ordinary Time 22,3,,"Mark 7:1-8, 14-15, 21-23 @Mark"
ABC,Chapel Anniversary,2,,Matthew 12:1-8
