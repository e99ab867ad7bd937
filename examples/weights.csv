element,weight
H,1.008
Li,6.94
Be,9.0122
B,10.81
C,12.011
O,15.999
Na,22.990
Mg,24.305
Al,26.982
Si,28.085
P,30.974
S,32.06
K,39.098
Ca,40.078
Ti,47.867
V,50.942
Cr,51.996
Mn,54.938
Fe,55.845
Co,58.933
Ni,58.693
Zn,65.38
Sr,87.62
Zr,91.224
Ba,137.33
