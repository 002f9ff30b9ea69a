
905442261 42436 75 3 10528
