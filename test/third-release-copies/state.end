
4028989417 8113 16 2 4388
