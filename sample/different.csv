first,second
B07,B08
