
2639706113 16291 28 2 4996
