Year,Sunday,Priority,Title,First reading,Psalm,Epistle,Gospel
B,Advent 1,3,,Isaiah 64:1-9,"Psalm 80:1-7, 17-19",1 Corinthians 1:3-9,Mark 13:24-37
B,Advent 2,3,,Isaiah 40:1-11,"Psalm 85:1-2, 8-13",2 Peter 3:8-15a,Mark 1:1-8
B,Advent 3,3,,"Isaiah 61:1-4, 8-11",Psalm 126,1 Thessalonians 5:16-24,"John 1:6-8, 19-28"
B,Advent 4,3,,"2 Samuel 7:1-11, 16","Psalm 89:1-4, 19-26",Romans 16:25-27,Luke 1:26-38
B,Christmas 1,3,,Isaiah 61:10-62:3,Psalm 148,Galatians 4:4-7,Luke 2:22-40
ABC,Christmas 2,3,,Jeremiah 31:7-14,Psalm 147:12-20,Ephesians 1:3-14,John 1:[1-9] 10-18
B,Epiphany 1,3,Baptism of Christ,Genesis 1:1-5,Psalm 29,Acts 19:1-7,Mark 1:4-11
B,Epiphany 2,3,,1 Samuel 3:1-10,"Psalm 139:1-6, 13-18",1 Corinthians 6:12-20 @1 Corinthians,John 1:43-51
B,Epiphany 3,3,,"Jonah 3:1-5, 10",Psalm 62:5-12,1 Corinthians 7:29-31 @1 Corinthians,Mark 1:14-20 @Mark
B,Epiphany 4,3,,Deuteronomy 18:15-20,Psalm 111,1 Corinthians 8:1-13 @1 Corinthians,Mark 1:21-28 @Mark
B,Epiphany 5,3,,Isaiah 40:21-31,Psalm 147:1-11,1 Corinthians 9:16-23 @1 Corinthians,Mark 1:29-39 @Mark
B,Epiphany 6,3,,2 Kings 5:1-14,Psalm 30,1 Corinthians 9:24-27 @1 Corinthians,Mark 1:40-45 @Mark
B,Epiphany 7,3,,Isaiah 43:18-25,Psalm 41,2 Corinthians 1:18-22 @2 Corinthians,Mark 2:1-12 @Mark
B,Epiphany 8,3,,Hosea 2:14-20,"Psalm 103:1-13, 22",2 Corinthians 3:1-6 @2 Corinthians,Mark 2:13-22 @Mark
B,Sunday before Lent,3,,2 Kings 2:1-12,Psalm 50:1-6,2 Corinthians 4:3-6,Mark 9:2-9
B,Lent 1,3,,Genesis 9:8-17,Psalm 25:1-10,1 Peter 3:18-22,Mark 1:9-15
B,Lent 2,3,,"Genesis 17:1-7, 15-16",Psalm 22:23-31,Romans 4:13-25,Mark 8:31-38
B,Lent 3,3,,Exodus 20:1-17,Psalm 19,1 Corinthians 1:18-25,John 2:13-22
B,Lent 4,3,,Numbers 21:4-9,"Psalm 107:1-3, 17-22",Ephesians 2:1-10,John 3:14-21
B,Lent 5,3,,Jeremiah 31:31-34,Psalm 51:1-12,Hebrews 5:5-10,John 12:20-33
B,Lent 6,3,Palm Sunday,Isaiah 50:4-9a,"Psalm 118:1-2, 19-29",Philippians 2:5-11,Mark 11:1-11
B,Easter 1,1,Easter Day,Acts 10:34-43,"Psalm 118:1-2, 14-24",1 Corinthians 15:1-11,Mark 16:1-8
B,Easter 2,3,,Acts 4:32-35,Psalm 133,1 John 1:1-2:2 @1 John,John 20:19-31
B,Easter 3,3,,Acts 3:12-19,Psalm 4,1 John 3:1-7 @1 John,Luke 24:36b-48
B,Easter 4,3,,Acts 4:5-12,Psalm 23,1 John 3:16-24 @1 John,John 10:11-18
B,Easter 5,3,,Acts 8:26-40,Psalm 22:25-31,1 John 4:7-21 @1 John,John 15:1-8 @The vine
B,Easter 6,3,,Acts 10:44-48,Psalm 98,1 John 5:1-6 @1 John,John 15:9-17 @The vine
B,Easter 7,3,,"Acts 1:15-17, 21-26",Psalm 1,1 John 5:9-13 @1 John,John 17:6-19
B,Pentecost,1,,Acts 2:1-21,"Psalm 104:24-34, 35b",Romans 8:22-27,John 15:26-27; 16:4b-15
B,Trinity Sunday,1,,Isaiah 6:1-8,Psalm 29,Romans 8:12-17,John 3:1-17
B,Ordinary Time 8,3,,Hosea 2:14-20,"Psalm 103:1-13, 22",2 Corinthians 3:1-6 @2 Corinthians,Mark 2:13-22 @Mark
B,Ordinary Time 9,3,,1 Samuel 3:1-20 @Samuel,"Psalm 139:1-6, 13-18",2 Corinthians 4:5-12 @2 Corinthians,Mark 2:23-3:6 @Mark
B,Ordinary Time 10,3,,1 Samuel 8:4-20 @Samuel,Psalm 138,2 Corinthians 4:13-5:1 @2 Corinthians,Mark 3:20-35 @Mark
B,Ordinary Time 11,3,,1 Samuel 15:34-16:13 @Samuel,Psalm 20,2 Corinthians 5:6-17 @2 Corinthians,Mark 4:26-34 @Mark
B,Ordinary Time 12,3,,1 Samuel 17:32-49 @Samuel,Psalm 9:9-20,2 Corinthians 6:1-13 @2 Corinthians,Mark 4:35-41 @Mark
B,Ordinary Time 13,3,,"2 Samuel 1:1, 17-27 @Samuel",Psalm 130,2 Corinthians 8:7-15 @2 Corinthians,Mark 5:21-43 @Mark
B,Ordinary Time 14,3,,"2 Samuel 5:1-5, 9-10 @Samuel",Psalm 48,2 Corinthians 12:2-10 @2 Corinthians,Mark 6:1-13 @Mark
B,Ordinary Time 15,3,,"2 Samuel 6:1-5, 12b-19 @Samuel",Psalm 24,Ephesians 1:3-14 @Ephesians,Mark 6:14-29 @Mark
B,Ordinary Time 16,3,,2 Samuel 7:1-14a @Samuel,Psalm 89:20-37,Ephesians 2:11-22 @Ephesians,"Mark 6:30-34, 53-56 @Mark"
B,Ordinary Time 17,3,,2 Samuel 11:1-15 @Samuel,Psalm 14,Ephesians 3:14-21 @Ephesians,John 6:1-21 @Bread of life
B,Ordinary Time 18,3,,2 Samuel 11:26-12:13a @Samuel,Psalm 51:1-12,Ephesians 4:1-16 @Ephesians,John 6:24-35 @Bread of life
B,Ordinary Time 19,3,,"2 Samuel 18:5-9, 15, 31-33 @Samuel",Psalm 130,Ephesians 4:25-5:2 @Ephesians,"John 6:35, 41-51 @Bread of life"
B,Ordinary Time 20,3,,1 Kings 2:10-12; 3:3-14 @Solomon,Psalm 111,Ephesians 5:15-20 @Ephesians,John 6:51-58 @Bread of life
B,Ordinary Time 21,3,,"1 Kings 8:22-30, 41-43 @Solomon",Psalm 84,Ephesians 6:10-20 @Ephesians,John 6:56-69 @Bread of life
B,Ordinary Time 22,3,,Song of Solomon 2:8-13,"Psalm 45:1-2, 6-9",James 1:17-27 @James,"Mark 7:1-8, 14-15, 21-23 @Mark"
B,Ordinary Time 23,3,,"Proverbs 22:1-2, 8-9, 22-23",Psalm 125,James 2:1-17 @James,Mark 7:24-37 @Mark
B,Ordinary Time 24,3,,Proverbs 1:20-33,Psalm 19,James 3:1-12 @James,Mark 8:27-38 @Mark
B,Ordinary Time 25,3,,Proverbs 31:10-31,Psalm 1,"James 3:13-4:3, 7-8a @James",Mark 9:30-37 @Mark
B,Ordinary Time 26,3,,"Esther 7:1-6, 9-10; 9:20-22",Psalm 124,James 5:13-20 @James,Mark 9:38-50 @Mark
B,Ordinary Time 27,3,,Job 1:1; 2:1-10 @Job,Psalm 26,Hebrews 1:1-4; 2:5-12 @Hebrews,Mark 10:2-16 @Mark
B,Ordinary Time 28,3,,"Job 23:1-9, 16-17 @Job",Psalm 22:1-15,Hebrews 4:12-16 @Hebrews,Mark 10:17-31 @Mark
B,Ordinary Time 29,3,,Job 38:1-7 @Job,"Psalm 104:1-9, 24",Hebrews 5:1-10 @Hebrews,Mark 10:35-45 @Mark
B,Ordinary Time 30,3,,"Job 42:1-6, 10-17 @Job",Psalm 34:1-8,Hebrews 7:23-28 @Hebrews,Mark 10:46-52 @Mark
B,Ordinary Time 31,3,,Ruth 1:1-18 @Ruth,Psalm 146,Hebrews 9:11-14 @Hebrews,Mark 12:28-34 @Mark
B,Ordinary Time 32,3,,Ruth 3:1-5; 4:13-17 @Ruth,Psalm 127,Hebrews 9:24-28 @Hebrews,Mark 12:38-44 @Mark
B,Ordinary Time 33,3,,1 Samuel 1:4-20,Psalm 16,Hebrews 10:11-25 @Hebrews,Mark 13:1-8 @Mark
B,Ordinary Time 34,3,Christ the King,2 Samuel 23:1-7,Psalm 132:1-12,Revelation 1:4b-8,John 18:33-37
C,Advent 1,3,,Jeremiah 33:14-16,Psalm 25:1-10,1 Thessalonians 3:9-13,Luke 21:25-36
C,Advent 2,3,,Malachi 3:1-4,,Philippians 1:3-11,Luke 3:1-6 @John the Baptist
C,Advent 3,3,,Zephaniah 3:14-20,,Philippians 4:4-7,Luke 3:7-18 @John the Baptist
C,Advent 4,3,,Micah 5:2-5a,Psalm 80:1-7,Hebrews 10:5-10,Luke 1:39-55
C,Christmas 1,3,,"1 Samuel 2:18-20, 26",Psalm 148,Colossians 3:12-17,Luke 2:41-52
ABC,Christmas Day,1,,Isaiah 9:2-7,Psalm 96,Titus 2:11-14,Luke 2:1-20
ABC,Covenant Service,2,,Jeremiah 31:31-34,,Romans 12:1-2,John 15:1-10
ABC,Chapel Anniversary,2,,Genesis 28:10-22,Psalm 84,1 Peter 2:1-10,Matthew 12:1-8
ABC,Harvest,2,,Joel 2:21-27,Psalm 126,1 Timothy 2:1-7,Matthew 6:25-33
ABC,Remembrance Sunday,2,,Micah 4:1-8,Psalm 46,Romans 8:31-39,John 15:9-17
