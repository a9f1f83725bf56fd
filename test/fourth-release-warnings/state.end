
2760369271 8129 6 3 7462

