
1533636835 2716 11 2 2128
