
2121365973 3041 7 2 2408
