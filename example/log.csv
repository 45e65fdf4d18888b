time,j1,j2,j3,j4,j5,j6,program,line
0,20000,-30000,45000,170000,12000,90000,weld_door,10
100000,23000,-30000,45000,179000,10000,90000,weld_door,11
200000,26000,-31000,46000,188000,8000,90000,weld_door,12
300000,29000,-32000,47000,185000,6000,90000,weld_door,13
400000,32000,-33000,48000,172000,4000,90000,park,1
500000,35000,-34000,49000,160000,-4000,90000,park,2
