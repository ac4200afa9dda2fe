
1743034507 2440 13 2 1520
