row,column,variety,yield
1,1,101,6.71
1,2,104,6.98
1,3,103,7.33
1,4,106,6.81
1,5,102,6.99
1,6,108,8.35
1,7,105,8.88
1,8,107,9.24
1,9,109,8.16
1,10,110,
2,1,105,7.09
2,2,108,7.32
2,3,106,6.01
2,4,101,6.98
2,5,109,7.38
2,6,110,
2,7,104,8.14
2,8,102,8.93
2,9,103,9.69
2,10,107,8.50
3,1,102,6.27
3,2,110,
3,3,104,6.99
3,4,106,6.45
3,5,106,6.74
3,6,101,8.13
3,7,107,8.19
3,8,103,9.40
3,9,109,8.54
3,10,108,8.61
4,1,106,5.92
4,2,110,
4,3,108,7.02
4,4,102,
4,5,105,7.31
4,6,102,7.42
4,7,103,8.50
4,8,109,7.72
4,9,101,8.18
4,10,104,7.45
5,1,109,6.19
5,2,108,7.25
5,3,102,3.58
5,4,103,7.32
5,5,104,6.75
5,6,110,
5,7,106,6.45
5,8,101,7.74
5,9,109,7.12
5,10,105,7.62
6,1,102,6.10
6,2,109,6.46
6,3,110,
6,4,108,6.89
6,5,101,6.55
6,6,103,7.26
6,7,109,6.17
6,8,104,6.76
6,9,106,5.85
6,10,105,7.08
