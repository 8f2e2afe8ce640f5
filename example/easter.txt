5 April 2026
28 March 2027
16 April 2028
1 April 2029
21 April 2030
