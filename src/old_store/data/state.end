
2746553704 19737 33 2 4961
