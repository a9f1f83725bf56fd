
4196575990 134169 249 2 4126
