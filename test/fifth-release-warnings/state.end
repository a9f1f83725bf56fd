
1610512168 8199 6 3 7531

