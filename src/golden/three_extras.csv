Year,Sunday,Priority,Title,Epistle,Gospel
B,Ordinary Time 10,3,,2 Corinthians 4:13-5:1 @2 Corinthians,Mark 3:20-35 @Mark
B,Ordinary Time 11,3,,2 Corinthians 5:6-17 @2 Corinthians,Mark 4:26-34 @Mark
B,Ordinary Time 12,3,,2 Corinthians 6:1-13 @2 Corinthians,Mark 4:35-41 @Mark
B,Ordinary Time 13,3,,2 Corinthians 8:7-15 @2 Corinthians,Mark 5:21-43 @Mark
B,Ordinary Time 14,3,,2 Corinthians 12:2-10 @2 Corinthians,Mark 6:1-13 @Mark
B,Ordinary Time 15,3,,Ephesians 1:3-14 @Ephesians,Mark 6:14-29 @Mark
B,Ordinary Time 16,3,,Ephesians 2:11-22 @Ephesians,"Mark 6:30-34, 53-56 @Mark"
B,Ordinary Time 18,3,,Ephesians 4:1-16 @Ephesians,John 6:24-35 @Bread of life
B,Ordinary Time 20,3,,Ephesians 5:15-20 @Ephesians,John 6:51-58 @Bread of life
B,Ordinary Time 22,3,,James 1:17-27 @James,"Mark 7:1-8, 14-15, 21-23 @Mark"
ABC,Chapel Anniversary,2,,1 Peter 2:1-10,Matthew 12:1-8
