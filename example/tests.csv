id,source,head,opening,discharge
F1,field,1.250 m,3.000 m,26.3 m3/s
F2,field,2.480 m,4.000 m,71.6 m3/s
F3,field,3.610 m,5.000 m,128.3 m3/s
F4,field,4.200 m,0.500 m,26.7 m3/s
F5,field,5.870 m,1.000 m,60.1 m3/s
F6,field,6.940 m,2.000 m,126.5 m3/s
F7,field,3.050 m,2.000 m,81.2 m3/s
F8,field,6.100 m,1.500 m,114.7 m3/s
F9,field,5.500 m,0.000 m,0.2 m3/s
M1,model 1:25,0.180 m,0.200 m,0.05648 m3/s
M2,model 1:25,0.232 m,0.200 m,0.08339 m3/s
M3,model 1:25,0.300 m,0.120 m,0.05970 m3/s
M4,model 1:25,0.320 m,0.160 m,0.08113 m3/s
