first,second
B1,B2
B5,B6
