Year,Sunday,Priority,Title,Epistle
B,Lent 4,3,,Ephesians 2:1-10
B,Lent 5,3,,Hebrews 5:5-10
B,Lent 6,3,Palm Sunday,Philippians 2:5-11
B,Easter 1,1,Easter Day,1 Corinthians 15:1-11
B,Easter 2,3,,1 John 1:1-2:2 @1 John
B,Easter 3,3,,1 John 3:1-7 @1 John
B,Easter 4,3,,1 John 3:16-24 @1 John
B,Easter 5,3,,1 John 4:7-21 @1 John
B,Easter 6,3,,1 John 5:1-6 @1 John
B,Easter 7,3,,1 John 5:9-13 @1 John
B,Pentecost,1,,Romans 8:22-27
B,Trinity Sunday,1,,Romans 8:12-17
B,Ordinary Time 9,3,,2 Corinthians 4:5-12 @2 Corinthians
