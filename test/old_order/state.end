
1180043953 30662 54 2 5929
