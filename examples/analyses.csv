sample,SiO2,TiO2,Al2O3,Cr2O3,FeOT,MnO,MgO,CaO,Na2O,K2O
red grain,37.60,0.05,21.10,n.d.,32.40,1.20,4.60,3.10,,
green grain,40.95,,,,9.55,0.14,49.10,0.05,,
black cube,,0.40,0.30,0.10,92.10,0.10,0.20,,,
dark prism,50.40,0.90,3.60,0.20,8.30,0.20,15.10,20.80,0.40,
white lath,55.60,,28.10,,0.20,,,10.30,5.50,0.25
black needle,44.20,1.40,10.60,,14.80,0.30,12.10,11.60,1.50,0.80
brown flake,36.10,3.00,16.40,,19.80,0.20,10.60,,0.20,9.50
