
3555609146 15528 26 2 5170
