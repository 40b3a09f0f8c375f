
1309380305 10713 17 2 4187
