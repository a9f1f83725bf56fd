
1797372010 7670 17 2 4126
