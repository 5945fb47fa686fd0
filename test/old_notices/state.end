
200317929 17961 31 2 5833
