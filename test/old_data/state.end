
2434402775 6273 10 2 3877
