Year,Sunday,Priority,Reading
B,Easter 6,3,Psalm 98
B,Ordinary Time 10,3,Psalm 10
B,Ordinary Time 11,3,Ruth 1:1-18 @Ruth
B,Ordinary Time 12,3,Ruth 2:1-13 @Ruth
B,Ordinary Time 13,3,Ruth 3:1-5 @Ruth
B,Ordinary Time 14,3,Psalm 14
B,Ordinary Time 15,3,Psalm 15
B,Ordinary Time 16,3,Psalm 16
B,Ordinary Time 17,3,Psalm 17
B,Ordinary Time 18,3,Psalm 18
B,Ordinary Time 19,3,Psalm 19
B,Ordinary Time 20,3,Psalm 20
B,Ordinary Time 21,3,Psalm 21
B,Ordinary Time 22,3,Psalm 22
