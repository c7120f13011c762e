
1470906404 13098 20 2 5766
