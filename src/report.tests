// The report that the command prints, from each oxide's moles to the table of sites.
import server/scenarios { CommandResult }
import ./command { Files }
import ./fixtures { olivine }

test "the working starts with each oxide's moles" with scenarios {
  files = Files { analyses: "sample,SiO2,MgO,H2O\ngrain,40,56,1.5\n" }
  expect files.output().starts_with("""
    == Sample grain ==

    Oxide  Weight %  Molar mass  Cation moles  Oxygen moles
    SiO2     40.000      60.000       0.66667       1.33333
    MgO      56.000      40.000       1.40000       1.40000
    Total    96.000                   2.06667       2.73333
    Not used: H2O 1.5
    """)
  expect files.output("--exact").contains("""
    SiO2         40          60           2/3           4/3
    MgO          56          40           7/5           7/5
    Total        96                     31/15         41/15
    """)
}

test "a total below 80 or above 105 gets a warning, and is still ranked" with scenarios {
  analyses = """
    sample,SiO2,MgO,H2O
    just under,34,45.999,13
    low edge,34,46,
    high edge,45,60,2
    just over,45,60.001,
    slip,4295,57,
    """
  files = Files { analyses, templates: olivine }
  stdout = """
    == Sample just under ==

    Oxide  Weight %  Molar mass  Cation moles  Oxygen moles
    SiO2     34.000      60.000       0.56667       1.13333
    MgO      45.999      40.000       1.14998       1.14998
    Total    79.999                   1.71664       2.28331
    Not used: H2O 13
    WARNING: the oxides total 79.999, outside 80 to 105. Check the weights.

    Rank  Template  Misfit  Left over  Unfilled  Charge balance
       1  olivine    0.73%     0.0146    0.0073  FLAGGED: needs Fe2+ = -0.0194

    == Sample low edge ==

    Oxide  Weight %  Molar mass  Cation moles  Oxygen moles
    SiO2     34.000      60.000       0.56667       1.13333
    MgO      46.000      40.000       1.15000       1.15000
    Total    80.000                   1.71667       2.28333

    Rank  Template  Misfit  Left over  Unfilled  Charge balance
       1  olivine    0.73%     0.0146    0.0073  FLAGGED: needs Fe2+ = -0.0194

    == Sample high edge ==

    Oxide  Weight %  Molar mass  Cation moles  Oxygen moles
    SiO2     45.000      60.000       0.75000       1.50000
    MgO      60.000      40.000       1.50000       1.50000
    Total   105.000                   2.25000       3.00000
    Not used: H2O 2

    Rank  Template  Misfit  Left over  Unfilled  Charge balance
       1  olivine    0.00%     0.0000    0.0000  solved

    == Sample just over ==

    Oxide  Weight %  Molar mass  Cation moles  Oxygen moles
    SiO2     45.000      60.000       0.75000       1.50000
    MgO      60.001      40.000       1.50003       1.50003
    Total   105.001                   2.25003       3.00003
    WARNING: the oxides total 105.001, outside 80 to 105. Check the weights.

    Rank  Template  Misfit  Left over  Unfilled  Charge balance
       1  olivine   0.001%    0.00002   0.00001  FLAGGED: needs Fe2+ = -0.00002

    == Sample slip ==

    Oxide  Weight %  Molar mass  Cation moles  Oxygen moles
    SiO2   4295.000      60.000      71.58333     143.16667
    MgO      57.000      40.000       1.42500       1.42500
    Total  4352.000                  73.00833     144.59167
    WARNING: the oxides total 4352.000, outside 80 to 105. Check the weights.

    Rank  Template  Misfit  Left over  Unfilled  Charge balance
       1  olivine   98.03%     0.9803    1.9606  FLAGGED: needs Fe3+ = -3.8829

    """
  expect files.run("--top 0") == CommandResult { exit_code: 0, stdout }
}

test "the exact total decides the warning, and is printed as in the Total row" with scenarios {
  files = Files { analyses: "sample,SiO2,MgO\na,40,39.9999\nb,45,60.0001\n" }
  rounded = files.output()
  expect rounded.contains("WARNING: the oxides total 80.000, outside")
  expect rounded.contains("WARNING: the oxides total 105.000, outside")
  expect files.output("--exact").contains("the oxides total 799999/10000, outside")
}

test "the ranking shows each flag and its mismatch" with scenarios {
  files = Files { analyses: "sample,SiO2,MgO,FeO\na,42,56,\nb,60,,72\nc,,100,\n" }
  output = files.output()
  expect output.contains("""
    Rank  Template   Misfit  Left over  Unfilled  Charge balance
       1  olivine     0.00%     0.0000    0.0000  solved
       2  spinel    133.33%     2.0000    2.0000  solved
    """)
  expect output.contains("""
       1  olivine    33.33%     0.3333    0.6667  FLAGGED: needs Fe3+ = -1.0000
       2  spinel    122.22%     1.6667    2.0000  FLAGGED: needs Fe3+ = -1.0000
    """)
  expect output.contains("""
       1  olivine   100.00%     2.0000    1.0000  FLAGGED: needs Fe2+ = -2.0000
       2  spinel    166.67%     3.0000    2.0000  FLAGGED: needs Fe2+ = -2.0000
    """)
}

test "templates that tie share a rank, and a flagged one comes after them" with scenarios {
  templates = """
    mineral flagged
    oxygens 4
    cations 2
    site B 1.5: Mn
    site A 1.5: Mn
    mineral plain Mn
    oxygens 4
    site B 1.5: Mn
    site A 1.5: Mn
    mineral hausmannite
    oxygens 4
    site B 2: Mn3+
    site A 1: Mn2+
    """
  files = Files { analyses: "sample,MnO,Mn2O3\nblack,28.4,63.2\n", templates }
  expect files.output("--top 1 --exact") == """
    == Sample black ==

    Oxide  Weight %  Molar mass  Cation moles  Oxygen moles
    MnO       142/5          71           2/5           2/5
    Mn2O3     316/5         158           4/5           6/5
    Total     458/5                       6/5           8/5

    Rank  Template     Misfit  Left over  Unfilled  Charge balance
       1  plain Mn         0%          0         0  solved
       1  hausmannite      0%          0         0  solved
       3  flagged          0%          0         0  FLAGGED: needs Fe2+ = -8/3

    -- plain Mn --

    With all iron as Fe2+, 4 oxygens balance 3 cations.
    Scaled to the sites' 3 cations, the charge is 8 and the iron is 0.
    Fe3+ = the oxygens' charge of 8 - 8 = 0
    Fe2+ = 0 - Fe3+ = 0
    Atoms = cation moles x 5/2

    Ion       Atoms    B    A  Left over
    Mn3+          2  3/2  1/2          -
    Mn2+          1    -    1          -
    Total         3  3/2  3/2          -
    Empty              -    -
    Capacity         3/2  3/2

    Formula: B(Mn3+ 3/2) A(Mn3+ 1/2, Mn2+ 1) O4

    """
}

test "the working shows the iron's split and each site" with scenarios {
  files = Files { analyses: "sample,FeOT,MgO\na,90,10\n" }
  expect files.output("--exact").contains("""
    -- spinel --

    With all iron as Fe2+, 4 oxygens balance 4 cations.
    Scaled to the sites' 3 cations, the charge is 6 and the iron is 5/2.
    Fe3+ = the oxygens' charge of 8 - 6 = 2
    Fe2+ = 5/2 - Fe3+ = 1/2
    Atoms = cation moles x 2

    Ion       Atoms  B    A  Left over
    Fe3+          2  2    -          -
    Mg2+        1/2  -  1/2          -
    Fe2+        1/2  -  1/2          -
    Total         3  2    1          -
    Empty            -    -
    Capacity         2    1

    Formula: B(Fe3+ 2) A(Mg2+ 1/2, Fe2+ 1/2) O4

    -- olivine --
    """)
}

test "the working of a flagged template shows the mismatch and what's left over" with scenarios {
  files = Files { analyses: "sample,SiO2,MgO,FeO\na,60,,72\nb,,100,\n" }
  output = files.output()
  expect output.contains("""
    With all iron as Fe2+, 4 oxygens balance 2.6667 cations.
    Scaled to the sites' 3.0000 cations, the charge is 9.0000 and the iron is 1.5000.
    Fe3+ = the oxygens' charge of 8.0000 - 9.0000 = -1.0000
    Fe2+ = 1.5000 - Fe3+ = 2.5000
    FLAGGED: iron can't be negative. Even with no Fe3+, the charge is 1.0000 too high.
    The formula is scaled to the oxygens instead, and has 2.6667 cations.
    Atoms = cation moles x 1.3333

    Ion        Atoms       T       M  Left over
    Si4+      1.3333  1.0000       -     0.3333
    Fe2+      1.3333       -  1.3333          -
    Total     2.6667  1.0000  1.3333     0.3333
    Empty                  -  0.6667
    Capacity          1.0000  2.0000

    Formula: T(Si4+ 1.0000) M(Fe2+ 1.3333) O4
    Left over: Si4+ 0.3333
    """)
  expect output.contains("""
    Fe3+ = the oxygens' charge of 8.0000 - 6.0000 = 2.0000
    Fe2+ = 0.0000 - Fe3+ = -2.0000
    FLAGGED: iron can't be negative. Even with no Fe2+, the charge is 2.0000 too low.
    """)
  expect output.contains("Formula: T(empty) M(Mg2+ 2.0000) O4\nLeft over: Mg2+ 2.0000\n")
}

test "the working says when optional sites leave Fe3+ unknown" with scenarios {
  templates = "mineral roomy\noxygens 3\nsite T 1: Si\noptional A 2: Fe"
  files = Files { analyses: "sample,SiO2,FeO\na,60,72\n", templates }
  output = files.output("--exact")
  expect output.contains("1  roomy         0%          0         0  balanced with no Fe3+")
  expect output.contains("""
    With all iron as Fe2+, 3 oxygens balance 2 cations.
    That leaves room in the optional sites, so Fe3+ can't be found, and is taken as 0.
    Atoms = cation moles x 1

    Ion       Atoms  T  A (optional)  Left over
    """)
}

test "a sample's name can't send codes to the terminal" with scenarios {
  files = Files { analyses: "sample,SiO2,LOI\n\"a\u{1b}[2J\nb\",100,\u{1b}\n" }
  output = files.output()
  expect not output.contains("\u{1b}")
  expect output.lines()[0].ends_with("b ==")
}

test "a template's names can't send codes to the terminal" with scenarios {
  templates = "mineral m\u{1b}[2J\noxygens 2\nsite T\u{1b}[2J 1: Si\nratio R\u{1b}[2J: Si / Si"
  output = Files { analyses: "sample,SiO2\na,100\n", templates }.output()
  expect output.contains("(Si4+ 1.0000) O2") and not output.contains("\u{1b}")
}
