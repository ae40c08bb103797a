
3905844304 5224 21 2 2586
