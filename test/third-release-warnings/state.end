
1887007894 7886 6 3 7218

