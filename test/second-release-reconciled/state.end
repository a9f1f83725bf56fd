
1751802373 7604 14 2 4227
