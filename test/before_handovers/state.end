
3355099678 14666 25 2 5026
