
1658860170 21794 38 2 5626
