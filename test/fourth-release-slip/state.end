
3969771828 6730 11 2 4624
