member,position,effect,load,force
G1,0,shear,weight,100
G1,0,shear,traffic,60
G1,0,shear,wind left,5
G1,0,shear,wind right,-5
G1,10,moment,weight,800
G1,10,moment,traffic,400
G1,10,moment,wind left,30
G1,10,moment,wind right,-20
Pier 1/A,0,axial,weight,-300
Pier 1/A,0,axial,traffic,-100
Pier 1/A,0,axial,wind left,200
Pier 1/A,0,axial,wind right,240
