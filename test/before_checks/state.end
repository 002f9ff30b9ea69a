
3780888166 13299 9 3 10354
