first,second
B3,B4
