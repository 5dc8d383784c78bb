
2068555300 3518 17 2 2411
