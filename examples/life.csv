swing,cycles
5,900000
10,160000
20,26000
40,3800
60,1150
80,480
