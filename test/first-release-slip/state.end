
2043854483 6705 13 2 4126
