id,name,reference,check_in,check_out,beds,price,free_until,late_fee
kunming,昆明翠湖宾馆,YN0401-KM,2027-04-01,2027-04-02,3,480,2027-03-15,100
shilin,石林云岭酒店,YN0401-SL,2027-04-02,2027-04-03,3,320,2027-03-25,50
dali,大理洱海客栈,YN0401-DL,2027-04-03,2027-04-05,3,420,2027-03-18,50
shaxi,沙溪古镇客栈,YN0401-SX,2027-04-05,2027-04-06,3,360,2027-03-10,100
lijiang,丽江玉龙酒店,YN0401-LJ,2027-04-06,2027-04-08,3,560,2027-03-28,30
lugu,泸沽湖湖景酒店,YN0401-LG,2027-04-08,2027-04-09,3,620,2027-03-28,100
zhongdian,香格里拉松赞宾馆,YN0401-ZD,2027-04-09,2027-04-11,3,520,2027-04-01,50
airport,昆明长水机场酒店,YN0401-CS,2027-04-11,2027-04-12,3,300,2027-04-08,100
