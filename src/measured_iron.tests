// What --measured-iron does to the report and the table.
import server/scenarios { CommandResult }
import ./command { Files }
import ./fixtures { real_weights }

const iron_oxides = """
  mineral magnetite
  oxygens 4
  site B 2: Fe3+ Fe2+
  site A 1: Fe2+
  mineral hematite
  oxygens 3
  site M 2: Fe3+ Fe2+
  """

test "measured iron tells hematite from magnetite" with scenarios {
  analyses = "sample,FeO,Fe2O3\nred,7.2,80\n"
  files = Files { analyses, templates: iron_oxides }
  expect files.output("--measured-iron --top 1") == """
    == Sample red ==

    Oxide  Weight %  Molar mass  Cation moles  Oxygen moles
    FeO       7.200      72.000       0.10000       0.10000
    Fe2O3    80.000     160.000       1.00000       1.50000
    Total    87.200                   1.10000       1.60000

    Rank  Template   Misfit  Left over  Unfilled  Charge balance
       1  hematite    3.13%     0.0625    0.0000  iron as measured
       2  magnetite  41.67%     0.5000    0.7500  iron as measured

    -- hematite --

    With iron as measured, 3 oxygens balance 2.0625 cations.
    Atoms = cation moles x 1.8750

    Ion        Atoms       M  Left over
    Fe3+      1.8750  1.8750          -
    Fe2+      0.1875  0.1250     0.0625
    Total     2.0625  2.0000     0.0625
    Empty                  -
    Capacity          2.0000

    Formula: M(Fe3+ 1.8750, Fe2+ 0.1250) O3
    Left over: Fe2+ 0.0625

    """
}

test "measured iron works with --exact and --mineral" with scenarios {
  analyses = "sample,Fe2O3,FeO\npartial,40,3.6\n"
  files = Files { analyses, templates: iron_oxides }
  expect files.output("--measured-iron --exact --mineral magnetite") == """
    == Sample partial ==

    Oxide  Weight %  Molar mass  Cation moles  Oxygen moles
    Fe2O3        40         160           1/2           3/4
    FeO        18/5          72          1/20          1/20
    Total     218/5                     11/20           4/5
    WARNING: the oxides total 218/5, outside 80 to 105. Check the weights.

    Rank  Template   Misfit  Left over  Unfilled  Charge balance
       1  hematite    25/8%       1/16         0  iron as measured
       2  magnetite  125/3%        1/2       3/4  iron as measured

    -- magnetite --

    With iron as measured, 4 oxygens balance 11/4 cations.
    Atoms = cation moles x 5

    Ion       Atoms  B    A  Left over
    Fe3+        5/2  2    -        1/2
    Fe2+        1/4  -  1/4          -
    Total      11/4  2  1/4        1/2
    Empty            -  3/4
    Capacity         2    1

    Formula: B(Fe3+ 2) A(Fe2+ 1/4) O4
    Left over: Fe3+ 1/2

    """
}

test "a biotite's sites and ratio follow from its measured iron" with scenarios {
  analyses = """
    sample,SiO2,TiO2,Al2O3,Fe2O3,FeO,MnO,MgO,Na2O,K2O,H2O+
    brown flake,36.10,3.00,16.40,3.00,17.10,0.20,10.60,0.20,9.50,3.70
    """
  templates = """
    mineral biotite
    oxygens 11
    site T 4: Si Al Fe3+
    site M 2.7: Al Ti Fe3+ Mg Fe2+ Mn
    optional M' 0.3: Mg Fe2+ Mn
    site I 0.85: K Na
    optional I' 0.15: K Na
    ratio XMg: Mg / Mg Fe2+
    """
  files = Files { analyses, templates, weights: real_weights }
  stdout = """
    == Sample brown flake ==

    Oxide  Weight %  Molar mass  Cation moles  Oxygen moles
    SiO2     36.100      60.083       0.60084       1.20167
    TiO2      3.000      79.865       0.03756       0.07513
    Al2O3    16.400     101.961       0.32169       0.48254
    Fe2O3     3.000     159.687       0.03757       0.05636
    FeO      17.100      71.844       0.23802       0.23802
    MnO       0.200      70.937       0.00282       0.00282
    MgO      10.600      40.304       0.26300       0.26300
    Na2O      0.200      61.979       0.00645       0.00323
    K2O       9.500      94.195       0.20171       0.10085
    Total    96.100                   1.70966       2.42361
    Not used: H2O+ 3.70

    Rank  Template  Misfit  Left over  Unfilled  Charge balance
       1  biotite    0.00%     0.0000    0.0000  iron as measured

    -- biotite --

    With iron as measured, 11 oxygens balance 7.7596 cations.
    Atoms = cation moles x 4.5387

    Ion        Atoms       T       M  M' (optional)       I  I' (optional)  Left over
    Si4+      2.7270  2.7270       -              -       -              -          -
    Ti4+      0.1705       -  0.1705              -       -              -          -
    Al3+      1.4601  1.2730  0.1871              -       -              -          -
    Fe3+      0.1705       -  0.1705              -       -              -          -
    Mn2+      0.0128       -       -         0.0128       -              -          -
    Mg2+      1.1937       -  1.1937              -       -              -          -
    Fe2+      1.0803       -  0.9782         0.1020       -              -          -
    Na+       0.0293       -       -              -       -         0.0293          -
    K+        0.9155       -       -              -  0.8500         0.0655          -
    Total     7.7596  4.0000  2.7000         0.1148  0.8500         0.0948          -
    Empty                  -       -         0.1852       -         0.0552
    Capacity          4.0000  2.7000         0.3000  0.8500         0.1500

    Formula: T(Si4+ 2.7270, Al3+ 1.2730) M(Al3+ 0.1871, Ti4+ 0.1705, Fe3+ 0.1705, Mg2+ 1.1937, Fe2+ 0.9782) M'(Fe2+ 0.1020, Mn2+ 0.0128) I(K+ 0.8500) I'(K+ 0.0655, Na+ 0.0293) O11
    Ratios: XMg 52.49%

    """
  expect files.run("--measured-iron") == CommandResult { exit_code: 0, stdout }
}

test "a flag and its working stay beside measured iron" with scenarios {
  files = Files { analyses: "sample,SiO2,FeO,Fe2O3\na,48,28.8,32\n" }
  output = files.output("--measured-iron --exact")
  expect output.contains("  FLAGGED: needs Fe3+ = -1; iron as measured\n")
  expect output.contains("""
    With all iron as Fe2+, 4 oxygens balance 8/3 cations.
    Scaled to the sites' 3 cations, the charge is 9 and the iron is 3/2.
    Fe3+ = the oxygens' charge of 8 - 9 = -1
    Fe2+ = 3/2 - Fe3+ = 5/2
    FLAGGED: iron can't be negative. Even with no Fe3+, the charge is 1 too high.
    With iron as measured, 4 oxygens balance 32/13 cations.
    Atoms = cation moles x 20/13
    """)
  expect output.contains("T(Si4+ 1) M(Fe2+ 8/13) O4\nLeft over: Si4+ 3/13, Fe3+ 8/13\n")
}

test "a cations line decides a measured formula's flag, and not its iron" with scenarios {
  templates = """
    mineral magnetite
    oxygens 4
    cations 3
    site B 2: Fe3+ Fe2+
    site A 1: Fe2+
    """
  analyses = """
    sample,SiO2,Fe2O3,FeO
    rusty,,80,18
    sandy,60,16,7.2
    """
  files = Files { analyses, templates }
  expect files.output("--measured-iron --exact") == """
    == Sample rusty ==

    Oxide  Weight %  Molar mass  Cation moles  Oxygen moles
    Fe2O3        80         160             1           3/2
    FeO          18          72           1/4           1/4
    Total        98                       5/4           7/4

    Rank  Template    Misfit  Left over  Unfilled  Charge balance
       1  magnetite  500/21%        2/7       3/7  iron as measured

    -- magnetite --

    With iron as measured, 4 oxygens balance 20/7 cations.
    Atoms = cation moles x 16/7

    Ion       Atoms  B    A  Left over
    Fe3+       16/7  2    -        2/7
    Fe2+        4/7  -  4/7          -
    Total      20/7  2  4/7        2/7
    Empty            -  3/7
    Capacity         2    1

    Formula: B(Fe3+ 2) A(Fe2+ 4/7) O4
    Left over: Fe3+ 2/7

    == Sample sandy ==

    Oxide  Weight %  Molar mass  Cation moles  Oxygen moles
    SiO2         60          60             1             2
    Fe2O3        16         160           1/5          3/10
    FeO        36/5          72          1/10          1/10
    Total     416/5                     13/10          12/5

    Rank  Template    Misfit  Left over  Unfilled  Charge balance
       1  magnetite  1250/9%        5/3       5/2  FLAGGED: needs Fe3+ = -34/13; iron as measured

    -- magnetite --

    With all iron as Fe2+, 4 oxygens balance 52/23 cations.
    Scaled to 3 cations, the charge is 138/13 and the iron is 9/13.
    Fe3+ = the oxygens' charge of 8 - 138/13 = -34/13
    Fe2+ = 9/13 - Fe3+ = 43/13
    FLAGGED: iron can't be negative. Even with no Fe3+, the charge is 34/13 too high.
    With iron as measured, 4 oxygens balance 13/6 cations.
    Atoms = cation moles x 5/3

    Ion       Atoms    B  A  Left over
    Si4+        5/3    -  -        5/3
    Fe3+        1/3  1/3  -          -
    Fe2+        1/6  1/6  -          -
    Total      13/6  1/2  -        5/3
    Empty            3/2  1
    Capacity           2  1

    Formula: B(Fe3+ 1/3, Fe2+ 1/6) A(empty) O4
    Left over: Si4+ 5/3

    """
}

test "--measured-iron applies to just the samples with both FeO and Fe2O3" with scenarios {
  analyses = """
    sample,FeO,Fe2O3,FeOT
    red,7.2,80,
    black,28.8,64,
    probe,93,,
    zero,93,0,
    limit,<0.1,99,
    total,,,93
    """
  files = Files { analyses, templates: iron_oxides }
  expect files.output("--table --measured-iron") == """
    sample,mineral,rank,tied with,misfit %,charge balance,total,warning,FeO,Fe2O3,new total,Fe3+,Fe2+,formula,left over
    red,hematite,1,,3.13,iron as measured,87.200,,7.200,80.000,87.200,1.8750,0.1875,"M(Fe3+ 1.8750, Fe2+ 0.1250) O3",Fe2+ 0.0625
    black,magnetite,1,,0.00,iron as measured,92.800,,28.800,64.000,92.800,2.0000,1.0000,B(Fe3+ 2.0000) A(Fe2+ 1.0000) O4,
    probe,magnetite,1,hematite,0.00,solved,93.000,,31.000,68.889,99.889,2.0000,1.0000,B(Fe3+ 2.0000) A(Fe2+ 1.0000) O4,
    zero,magnetite,1,hematite,0.00,solved,93.000,,31.000,68.889,99.889,2.0000,1.0000,B(Fe3+ 2.0000) A(Fe2+ 1.0000) O4,
    limit,magnetite,1,hematite,0.00,solved,99.000,,29.700,66.000,95.700,2.0000,1.0000,B(Fe3+ 2.0000) A(Fe2+ 1.0000) O4,
    total,magnetite,1,hematite,0.00,solved,93.000,,31.000,68.889,99.889,2.0000,1.0000,B(Fe3+ 2.0000) A(Fe2+ 1.0000) O4,

    """
  expect files.output("--table") == """
    sample,mineral,rank,tied with,misfit %,charge balance,total,warning,FeO,Fe2O3,new total,Fe3+,Fe2+,formula,left over
    red,magnetite,1,hematite,0.00,solved,87.200,,26.400,58.667,85.067,2.0000,1.0000,B(Fe3+ 2.0000) A(Fe2+ 1.0000) O4,
    black,magnetite,1,hematite,0.00,solved,92.800,,28.800,64.000,92.800,2.0000,1.0000,B(Fe3+ 2.0000) A(Fe2+ 1.0000) O4,
    probe,magnetite,1,hematite,0.00,solved,93.000,,31.000,68.889,99.889,2.0000,1.0000,B(Fe3+ 2.0000) A(Fe2+ 1.0000) O4,
    zero,magnetite,1,hematite,0.00,solved,93.000,,31.000,68.889,99.889,2.0000,1.0000,B(Fe3+ 2.0000) A(Fe2+ 1.0000) O4,
    limit,magnetite,1,hematite,0.00,solved,99.000,,29.700,66.000,95.700,2.0000,1.0000,B(Fe3+ 2.0000) A(Fe2+ 1.0000) O4,
    total,magnetite,1,hematite,0.00,solved,93.000,,31.000,68.889,99.889,2.0000,1.0000,B(Fe3+ 2.0000) A(Fe2+ 1.0000) O4,

    """
}

test "measured FeO and Fe2O3 come back exactly, and so does the total" with scenarios {
  templates = """
    mineral garnet
    oxygens 12
    site Z 3: Si Al
    site Y 2: Al Fe3+
    site X 3: Ca Fe2+
    ratio Fe3+/Fe: Fe3+ / Fe
    """
  analyses = """
    sample,SiO2,Al2O3,Fe2O3,FeO,CaO
    reduced,36,10.2,8,14.4,28
    no iron,36,20.4,,,33.6
    """
  expect Files { analyses, templates }.output("--table --measured-iron --exact") == """
    sample,mineral,rank,tied with,misfit %,charge balance,total,warning,FeO,Fe2O3,new total,Si4+,Al3+,Fe3+,Fe2+,Ca2+,Fe3+/Fe %,formula,left over
    reduced,garnet,1,,650/47,iron as measured,483/5,,72/5,8,483/5,144/47,48/47,24/47,48/47,120/47,100/3,"Z(Si4+ 3) Y(Al3+ 48/47, Fe3+ 24/47) X(Ca2+ 120/47, Fe2+ 21/47) O12","Si4+ 3/47, Fe2+ 27/47"
    no iron,garnet,1,,0,solved,90,,0,0,90,3,2,0,0,3,,Z(Si4+ 3) Y(Al3+ 2) X(Ca2+ 3) O12,

    """
}

test "measured iron wins over a cations line, which still splits total iron" with scenarios {
  sites = """
    site T1 6: Si
    site T2 2: Si Al
    site C 5: Al Ti Cr Fe3+ Mg Fe2+ Mn
    site B 2: Mg Fe2+ Mn Ca Na
    optional A 1: Na K Ca
    ratio XMg: Mg / Mg Fe2+
    """
  templates = """
    mineral amphibole
    oxygens 23
    {sites}
    mineral Ca-Na amphibole
    oxygens 23
    cations 13 without Ca Na K
    {sites}
    """
  analyses = """
    sample,SiO2,TiO2,Al2O3,Fe2O3,FeO,MnO,MgO,CaO,Na2O,K2O
    kaersutite,39.9,5.5,14.0,7.5,4.0,0.1,12.5,11.0,2.5,1.6
    riebeckite,51.2,0.3,0.8,16.5,19.5,0.4,1.5,0.5,6.6,0.3
    probe,51.2,0.3,0.8,,34.35,0.4,1.5,0.5,6.6,0.3
    """
  files = Files { analyses, templates, weights: real_weights }
  expect files.output("--table --measured-iron") == """
    sample,mineral,rank,tied with,misfit %,charge balance,total,warning,FeO,Fe2O3,new total,Si4+,Ti4+,Al3+,Fe3+,Fe2+,Mn2+,Mg2+,Ca2+,Na+,K+,XMg %,formula,left over
    kaersutite,amphibole,1,Ca-Na amphibole,1.33,iron as measured,98.600,,4.000,7.500,98.600,5.7868,0.6001,2.3930,0.8185,0.4852,0.0123,2.7026,1.7093,0.7030,0.2960,84.78,"T1(Si4+ 5.7868) T2(Al3+ 2.0000) C(Al3+ 0.3930, Ti4+ 0.6001, Fe3+ 0.8185, Mg2+ 2.7026, Fe2+ 0.4852, Mn2+ 0.0006) B(Mn2+ 0.0117, Ca2+ 1.7093, Na+ 0.2790) A(Na+ 0.4240, K+ 0.2960) O23",
    riebeckite,amphibole,1,Ca-Na amphibole,0.48,iron as measured,97.600,,19.500,16.500,97.600,7.9088,0.0349,0.1456,1.9179,2.5190,0.0523,0.3454,0.0828,1.9766,0.0591,12.06,"T1(Si4+ 6.0000) T2(Si4+ 1.9088, Al3+ 0.0912) C(Al3+ 0.0544, Ti4+ 0.0349, Fe3+ 1.9179, Mg2+ 0.3454, Fe2+ 2.5190, Mn2+ 0.0523) B(Ca2+ 0.0828, Na+ 1.9172) A(Na+ 0.0594, K+ 0.0591) O23",
    probe,Ca-Na amphibole,1,,0.00,solved,95.950,,21.581,14.191,97.372,7.9550,0.0351,0.1465,1.6592,2.8041,0.0526,0.3474,0.0832,1.9882,0.0595,11.02,"T1(Si4+ 6.0000) T2(Si4+ 1.9550, Al3+ 0.0450) C(Al3+ 0.1015, Ti4+ 0.0351, Fe3+ 1.6592, Mg2+ 0.3474, Fe2+ 2.8041, Mn2+ 0.0526) B(Ca2+ 0.0832, Na+ 1.9168) A(Na+ 0.0714, K+ 0.0595) O23",

    """
}

test "a magnetite with a trace of silica is a flagged ilmenite, unless its iron is measured"
    with scenarios {
  templates = """
    mineral spinel
    oxygens 4
    site B 2: Al Ti Fe3+ Fe2+
    site A 1: Mg Fe2+
    mineral ilmenite
    oxygens 3
    site B 1: Ti Fe3+
    site A 1: Fe2+ Mg Fe3+
    """
  analyses = """
    sample,SiO2,FeOT,FeO,Fe2O3,MgO
    probe,0.3,90,,,1
    wet,0.3,,28.8,68,1
    """
  expect Files { analyses, templates }.output("--table --measured-iron") == """
    sample,mineral,rank,tied with,misfit %,charge balance,total,warning,FeO,Fe2O3,new total,Si4+,Fe3+,Fe2+,Mg2+,formula,left over
    probe,ilmenite,1,,0.52,FLAGGED: needs Fe2+ = -0.0313,91.300,,0.000,100.000,101.300,0.0079,1.9634,0.0000,0.0393,"B(Fe3+ 1.0000) A(Mg2+ 0.0393, Fe3+ 0.9607) O3","Si4+ 0.0079, Fe3+ 0.0026"
    wet,spinel,1,,0.97,iron as measured,98.100,,28.800,68.000,98.100,0.0117,1.9883,0.9357,0.0585,"B(Fe3+ 1.9883, Fe2+ 0.0117) A(Mg2+ 0.0585, Fe2+ 0.9240) O4",Si4+ 0.0117

    """
}
