rpm,flow_m3h,pressure_pa,power_w
1446,0,390.4,1052
1448,799,345.6,978
1451,1602,302.6,917
1451,2405,268.9,868
1454,3213,255.7,846
1453,4015,272.9,849
1452,4818,302.5,886
1450,5588,315.6,905
1452,6420,306.9,907
1452,7240,283.2,886
1453,7998,244.7,852
1454,8829,196.2,800
1455,9622,138.4,728
1458,10452,74.5,651
1461,11093,20.7,581
