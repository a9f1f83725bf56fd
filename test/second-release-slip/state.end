
3996786923 6326 11 2 4227
