
756655675 21328 36 2 4881
