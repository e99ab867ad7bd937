// What the report shows for a template with a `cations` line.
import server/scenarios
import ./command { Files }

const amphibole_sites = """
  site T 8: Si Al
  site C 5: Al Fe3+ Mg Fe2+
  site B 2: Mg Fe2+ Ca Na
  optional A 1: Na K
  """

const on_13 = "mineral on 13\noxygens 23\ncations 13 without Ca Na K\n{amphibole_sites}"

test "riebeckite gets its Fe3+ on 13 cations, and none without the line" with scenarios {
  templates = "mineral plain\noxygens 23\n{amphibole_sites}\n{on_13}"
  files = Files { analyses: "sample,SiO2,FeOT,Na2O\nriebeckite,48,36,6.2\n", templates }
  expect files.output() == """
    == Sample riebeckite ==

    Oxide  Weight %  Molar mass  Cation moles  Oxygen moles
    SiO2     48.000      60.000       0.80000       1.60000
    FeOT     36.000      72.000       0.50000       0.50000
    Na2O      6.200      62.000       0.20000       0.10000
    Total    90.200                   1.50000       2.20000

    Rank  Template  Misfit  Left over  Unfilled  Charge balance
       1  on 13      0.00%     0.0000    0.0000  solved
       2  plain      2.27%     0.3636    0.0000  balanced with no Fe3+

    -- on 13 --

    With all iron as Fe2+, 23 oxygens balance 15.6818 cations.
    Scaled to 13.0000 cations without Ca Na K, the charge is 44.0000 and the iron is 5.0000.
    Fe3+ = the oxygens' charge of 46.0000 - 44.0000 = 2.0000
    Fe2+ = 5.0000 - Fe3+ = 3.0000
    Atoms = cation moles x 10.0000

    Ion         Atoms       T       C       B  A (optional)  Left over
    Si4+       8.0000  8.0000       -       -             -          -
    Fe3+       2.0000       -  2.0000       -             -          -
    Fe2+       3.0000       -  3.0000       -             -          -
    Na+        2.0000       -       -  2.0000             -          -
    Total     15.0000  8.0000  5.0000  2.0000             -          -
    Empty                   -       -       -        1.0000
    Capacity           8.0000  5.0000  2.0000        1.0000

    Formula: T(Si4+ 8.0000) C(Fe3+ 2.0000, Fe2+ 3.0000) B(Na+ 2.0000) A(empty) O23

    -- plain --

    With all iron as Fe2+, 23 oxygens balance 15.6818 cations.
    That leaves room in the optional sites, so Fe3+ can't be found, and is taken as 0.
    Atoms = cation moles x 10.4545

    Ion         Atoms       T       C       B  A (optional)  Left over
    Si4+       8.3636  8.0000       -       -             -     0.3636
    Fe2+       5.2273       -  5.0000  0.2273             -          -
    Na+        2.0909       -       -  1.7727        0.3182          -
    Total     15.6818  8.0000  5.0000  2.0000        0.3182     0.3636
    Empty                   -       -       -        0.6818
    Capacity           8.0000  5.0000  2.0000        1.0000

    Formula: T(Si4+ 8.0000) C(Fe2+ 5.0000) B(Fe2+ 0.2273, Na+ 1.7727) A(Na+ 0.3182) O23
    Left over: Si4+ 0.3636

    """
}

test "a cations line may count every cation, and can flag a template with optional sites"
    with scenarios {
  templates = """
    mineral without Na
    oxygens 23
    cations 15 without Na K
    {amphibole_sites}
    mineral all
    oxygens 23
    {amphibole_sites}
    cations 15
    """
  files = Files { analyses: "sample,SiO2,FeOT,Na2O\nriebeckite,48,36,6.2\n", templates }
  expect files.output("--exact") == """
    == Sample riebeckite ==

    Oxide  Weight %  Molar mass  Cation moles  Oxygen moles
    SiO2         48          60           4/5           8/5
    FeOT         36          72           1/2           1/2
    Na2O       31/5          62           1/5          1/10
    Total     451/5                       3/2          11/5

    Rank  Template    Misfit  Left over  Unfilled  Charge balance
       1  all             0%          0         0  solved
       2  without Na  25/11%       4/11         0  FLAGGED: needs Fe3+ = -62/13

    -- all --

    With all iron as Fe2+, 23 oxygens balance 345/22 cations.
    Scaled to 15 cations, the charge is 44 and the iron is 5.
    Fe3+ = the oxygens' charge of 46 - 44 = 2
    Fe2+ = 5 - Fe3+ = 3
    Atoms = cation moles x 10

    Ion       Atoms  T  C  B  A (optional)  Left over
    Si4+          8  8  -  -             -          -
    Fe3+          2  -  2  -             -          -
    Fe2+          3  -  3  -             -          -
    Na+           2  -  -  2             -          -
    Total        15  8  5  2             -          -
    Empty            -  -  -             1
    Capacity         8  5  2             1

    Formula: T(Si4+ 8) C(Fe3+ 2, Fe2+ 3) B(Na+ 2) A(empty) O23

    -- without Na --

    With all iron as Fe2+, 23 oxygens balance 345/22 cations.
    Scaled to 15 cations without Na K, the charge is 660/13 and the iron is 75/13.
    Fe3+ = the oxygens' charge of 46 - 660/13 = -62/13
    Fe2+ = 75/13 - Fe3+ = 137/13
    FLAGGED: iron can't be negative. Even with no Fe3+, the charge is 62/13 too high.
    The formula is scaled to the oxygens instead, and has 345/22 cations.
    Atoms = cation moles x 115/11

    Ion        Atoms  T  C      B  A (optional)  Left over
    Si4+       92/11  8  -      -             -       4/11
    Fe2+      115/22  -  5   5/22             -          -
    Na+        23/11  -  -  39/22          7/22          -
    Total     345/22  8  5      2          7/22       4/11
    Empty             -  -      -         15/22
    Capacity          8  5      2             1

    Formula: T(Si4+ 8) C(Fe2+ 5) B(Fe2+ 5/22, Na+ 39/22) A(Na+ 7/22) O23
    Left over: Si4+ 4/11

    """
}

test "13 cations don't suit an Fe-Mg amphibole, which is flagged and put on its oxygens"
    with scenarios {
  files = Files { analyses: "sample,SiO2,FeO,MgO\ncummingtonite,48,21.6,16\n", templates: on_13 }
  expect files.output() == """
    == Sample cummingtonite ==

    Oxide  Weight %  Molar mass  Cation moles  Oxygen moles
    SiO2     48.000      60.000       0.80000       1.60000
    FeO      21.600      72.000       0.30000       0.30000
    MgO      16.000      40.000       0.40000       0.40000
    Total    85.600                   1.50000       2.30000

    Rank  Template  Misfit  Left over  Unfilled  Charge balance
       1  on 13      5.74%     0.0000    0.9184  FLAGGED: needs Fe2+ = -3.5333

    -- on 13 --

    With all iron as Fe2+, 23 oxygens balance 15.0000 cations.
    Scaled to 13.0000 cations without Ca Na K, the charge is 39.8667 and the iron is 2.6000.
    Fe3+ = the oxygens' charge of 46.0000 - 39.8667 = 6.1333
    Fe2+ = 2.6000 - Fe3+ = -3.5333
    FLAGGED: iron can't be negative. Even with no Fe2+, the charge is 3.5333 too low.
    The formula is scaled to the oxygens instead, and has 14.0816 cations.
    Atoms = cation moles x 9.3878

    Ion         Atoms       T       C       B  A (optional)  Left over
    Si4+       7.5102  7.5102       -       -             -          -
    Fe3+       2.8163       -  2.8163       -             -          -
    Mg2+       3.7551       -  2.1837  1.5714             -          -
    Total     14.0816  7.5102  5.0000  1.5714             -          -
    Empty              0.4898       -  0.4286        1.0000
    Capacity           8.0000  5.0000  2.0000        1.0000

    Formula: T(Si4+ 7.5102) C(Fe3+ 2.8163, Mg2+ 2.1837) B(Mg2+ 1.5714) A(empty) O23

    """
}

test "a sample with only listed elements is scaled to the sites" with scenarios {
  files = Files { analyses: "sample,CaO,LOI\ncalcite,56,44\n", templates: on_13 }
  expect files.output() == """
    == Sample calcite ==

    Oxide  Weight %  Molar mass  Cation moles  Oxygen moles
    CaO      56.000      56.000       1.00000       1.00000
    Total    56.000                   1.00000       1.00000
    Not used: LOI 44
    WARNING: the oxides total 56.000, outside 80 to 105. Check the weights.

    Rank  Template   Misfit  Left over  Unfilled  Charge balance
       1  on 13     212.50%    21.0000   13.0000  FLAGGED: needs Fe2+ = -14.0000

    -- on 13 --

    With all iron as Fe2+, 23 oxygens balance 23.0000 cations.
    Scaled to the sites' 16.0000 cations, the charge is 32.0000 and the iron is 0.0000.
    Fe3+ = the oxygens' charge of 46.0000 - 32.0000 = 14.0000
    Fe2+ = 0.0000 - Fe3+ = -14.0000
    FLAGGED: iron can't be negative. Even with no Fe2+, the charge is 14.0000 too low.
    The formula is scaled to the oxygens instead, and has 23.0000 cations.
    Atoms = cation moles x 23.0000

    Ion         Atoms       T       C       B  A (optional)  Left over
    Ca2+      23.0000       -       -  2.0000             -    21.0000
    Total     23.0000       -       -  2.0000             -    21.0000
    Empty              8.0000  5.0000       -        1.0000
    Capacity           8.0000  5.0000  2.0000        1.0000

    Formula: T(empty) C(empty) B(Ca2+ 2.0000) A(empty) O23
    Left over: Ca2+ 21.0000

    """
}
