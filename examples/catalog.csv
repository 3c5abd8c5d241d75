name,material,index,density,diameter,base_curve,min_center,min_edge,price
CR-2,CR-39,1.498,1.32,70,2.00,2.0,1.0,20
CR-4,CR-39,1.498,1.32,70,4.00,2.0,1.0,20
CR-6,CR-39,1.498,1.32,70,6.25,2.0,1.0,20
CR-8,CR-39,1.498,1.32,65,8.25,2.0,1.0,20
PC-2,Polycarbonate,1.586,1.20,72,2.00,1.5,1.0,45
PC-6,Polycarbonate,1.586,1.20,72,6.00,1.5,1.0,45
TX-2,Trivex,1.530,1.11,70,2.00,1.5,1.0,70
TX-6,Trivex,1.530,1.11,70,6.00,1.5,1.0,70
HI-2,1.67 high index,1.665,1.35,70,2.00,1.4,1.0,120
HI-5,1.67 high index,1.665,1.35,65,5.25,1.4,1.0,120
UH-1,1.74 high index,1.735,1.47,60,1.00,1.3,1.0,190
UH-2,1.74 high index,1.735,1.47,70,2.00,1.3,1.0,210
UH-5,1.74 high index,1.735,1.47,65,5.00,1.3,1.0,210
