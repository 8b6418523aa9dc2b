member,position,effect,positive,negative
G1,0,shear,400,400
G1,10,moment,2000,500
Pier 1/A,0,axial,50,1000
