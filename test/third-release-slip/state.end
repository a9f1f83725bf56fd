
1845020031 6485 11 2 4388
