rpm,flow_m3h,pressure_pa,power_w
1463,0,528.5,414
1461,756,551.2,497
1458,1513,561.2,581
1455,2256,560.8,655
1454,2996,550.4,724
1450,3745,531.1,794
1450,4491,493.0,846
1448,5247,450.8,892
1448,6001,392.1,917
1446,6743,323.6,920
1447,7494,240.0,912
1448,8244,141.7,880
1450,9024,31.7,821
