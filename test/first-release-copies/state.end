
3750100746 7632 16 2 4125
