// The table that --table prints.
import server/scenarios
import ./command { Files }
import ./fixtures { olivine_with_fo, pyroxene_with_wo, quartz, whole_weights }

test "each sample has a row from its best template, with any flag and warning" with scenarios {
  feldspar = """
    mineral feldspar
    oxygens 8
    site T 4: Si Al
    site A 1: K Na Ca
    ratio An: Ca / Ca Na K
    ratio Ab: Na / Ca Na K
    """
  analyses = """
    sample,SiO2,Al2O3,FeOT,MgO,CaO,Na2O,K2O,H2O
    lath,56.25,28.6875,,,10.5,5.8125,n.d.,0.2
    "core, ""A""",42,,10.08,50.4,,,,
    slip,4200,,10.08,50.4,,,,
    """
  templates = olivine_with_fo + pyroxene_with_wo + feldspar
  expect Files { analyses, templates }.output("--table") == """
    sample,mineral,rank,tied with,misfit %,charge balance,total,warning,FeO,Fe2O3,new total,Si4+,Al3+,Fe3+,Fe2+,Mg2+,Ca2+,Na+,K+,Fo %,An %,Ab %,formula,left over
    lath,feldspar,1,,0.00,solved,101.250,,0.000,0.000,101.250,2.5000,1.5000,0.0000,0.0000,0.0000,0.5000,0.5000,0.0000,,50.00,50.00,"T(Si4+ 2.5000, Al3+ 1.5000) A(Na+ 0.5000, Ca2+ 0.5000) O8",
    "core, ""A""",olivine,1,,0.00,solved,102.480,,10.080,0.000,102.480,1.0000,0.0000,0.0000,0.2000,1.8000,0.0000,0.0000,0.0000,90.00,,,"T(Si4+ 1.0000) M(Mg2+ 1.8000, Fe2+ 0.2000) O4",
    slip,feldspar,1,,22.38,FLAGGED: needs Fe3+ = -3.8039,4260.480,total outside 80 to 105,10.080,0.000,4260.480,3.9604,0.0000,0.0000,0.0079,0.0713,0.0000,0.0000,0.0000,,,,T(Si4+ 3.9604) A(empty) O8,"Mg2+ 0.0713, Fe2+ 0.0079"

    """
}

const oxide_minerals = """
  mineral spinel
  oxygens 4
  site B 2: Al Ti Fe3+ Fe2+
  site A 1: Mg Fe2+
  ratio Ferric: Fe3+ / Fe Fe2+
  ratio XMg: Mg / Mg Fe2+
  mineral ilmenite
  oxygens 3
  site B 1: Ti Fe3+
  site A 1: Fe2+ Mg Fe3+
  ratio XMg: Mg / Mg Fe2+
  ratio Ilm: Ti / Ti Fe3+
  """

test "iron is recalculated, ties are shown, and templates share a ratio's column" with scenarios {
  analyses = """
    sample,TiO2,FeO,MgO,Fe2O3
    magnetite,,93.6,,
    as Fe2O3,,,,104
    ilmenite,48,28.8,4,16
    """
  expect Files { analyses, templates: oxide_minerals }.output("--table") == """
    sample,mineral,rank,tied with,misfit %,charge balance,total,warning,FeO,Fe2O3,new total,Ti4+,Fe3+,Fe2+,Mg2+,Ferric %,XMg %,Ilm %,formula,left over
    magnetite,spinel,1,ilmenite,0.00,solved,93.600,,31.200,69.333,100.533,0.0000,2.0000,1.0000,0.0000,66.67,0.00,,B(Fe3+ 2.0000) A(Fe2+ 1.0000) O4,
    as Fe2O3,spinel,1,ilmenite,0.00,solved,104.000,,31.200,69.333,100.533,0.0000,2.0000,1.0000,0.0000,66.67,0.00,,B(Fe3+ 2.0000) A(Fe2+ 1.0000) O4,
    ilmenite,ilmenite,1,,0.00,solved,96.800,,36.000,8.000,96.000,0.9231,0.1538,0.7692,0.1538,,16.67,85.71,"B(Ti4+ 0.9231, Fe3+ 0.0769) A(Fe2+ 0.7692, Mg2+ 0.1538, Fe3+ 0.0769) O3",

    """
}

test "the new total tells hematite from magnetite" with scenarios {
  analyses = """
    sample,FeOT
    hematite,90
    """
  expect Files { analyses, templates: oxide_minerals }.output("--table --mineral ilmenite") == """
    sample,mineral,rank,tied with,misfit %,charge balance,total,warning,FeO,Fe2O3,new total,Fe3+,Fe2+,XMg %,Ilm %,formula,left over
    hematite,ilmenite,1,spinel,0.00,solved,90.000,,0.000,100.000,100.000,2.0000,0.0000,,0.00,B(Fe3+ 1.0000) A(Fe3+ 1.0000) O3,

    """
}

test "--mineral gives every row from one template, whatever its fit" with scenarios {
  templates = pyroxene_with_wo + olivine_with_fo
  analyses = """
    sample,SiO2,FeOT,MgO
    rich in Si,42,9,45
    poor in Si,36,7.2,52
    enstatite,60,,40
    """
  expect Files { analyses, templates }.output("--table --mineral olivine --exact") == """
    sample,mineral,rank,tied with,misfit %,charge balance,total,warning,FeO,Fe2O3,new total,Si4+,Fe3+,Fe2+,Mg2+,Fo %,formula,left over
    rich in Si,olivine,1,,300/53,FLAGGED: needs Fe3+ = -2/13,96,,9,0,96,56/53,0,10/53,90/53,90,"T(Si4+ 1) M(Mg2+ 90/53, Fe2+ 10/53) O4",Si4+ 3/53
    poor in Si,olivine,1,,1100/159,FLAGGED: needs Fe2+ = -1/20,476/5,,0,8,96,48/53,8/53,0,104/53,100,"T(Si4+ 48/53) M(Mg2+ 104/53, Fe3+ 2/53) O4",Fe3+ 6/53
    enstatite,olivine,2,,100/3,FLAGGED: needs Fe3+ = -1,100,,0,0,100,4/3,0,0,4/3,100,T(Si4+ 1) M(Mg2+ 4/3) O4,Si4+ 1/3

    """
}

test "a table with no iron needs no weight for Fe, and hides no trace" with scenarios {
  templates =
    quartz + quartz.replace("quartz", "coesite") + quartz.replace("quartz", "low tridymite")
  analyses = """
    sample,SiO2,Al2O3
    clear,100,
    cloudy,96,0.001
    """
  files = Files { analyses, templates, weights: "O,16\nSi,28\nAl,27\n" }
  expect files.output("--table --mineral coesite") == """
    sample,mineral,rank,tied with,misfit %,charge balance,total,warning,FeO,Fe2O3,new total,Si4+,Al3+,formula,left over
    clear,coesite,1,quartz; low tridymite,0.00,solved,100.000,,0.000,0.000,100.000,1.0000,0.0000,T(Si4+ 1.0000) O2,
    cloudy,coesite,1,quartz; low tridymite,0.002,FLAGGED: needs Fe2+ = -0.00001,96.001,,0.000,0.000,96.001,1.0000,0.00001,T(Si4+ 1.0000) O2,Al3+ 0.00001

    """
}

test "a name may hold the separator or a line break, and Mn and Ti any charge" with scenarios {
  analyses = """
    sample,MnO2,Ti2O3,Na2O
    "dark, soft",87,,
    "two
    lines",,72,31
    """
  templates = "mineral oxide\noxygens 2\nsite M 2: Mn4+ Ti3+ Na+ Al3+ Mg2+ Si4+ Fe2+ Fe3+"
  expect Files { analyses, templates }.output("--table --exact") == """
    sample,mineral,rank,tied with,misfit %,charge balance,total,warning,FeO,Fe2O3,new total,Mn4+,Ti3+,Na+,formula,left over
    "dark, soft",oxide,1,,50,FLAGGED: needs Fe3+ = -4,87,,0,0,87,1,0,0,M(Mn4+ 1) O2,
    two\u{fffd}lines,oxide,1,,0,solved,103,,0,0,103,0,1,1,"M(Ti3+ 1, Na+ 1) O2",

    """
}

test "a cell is quoted only if it holds a comma or a quote" with scenarios {
  (typed, printed) = each(
    ("\"a,b\"", "\"a,b\""),
    ("\"5\"\"\"", "\"5\"\"\""),
    ("\"a; b\"", "a; b"),
    ("=A1", "=A1"),
    ("\u{feff}a", "\u{feff}a"),
    ("\"a\nb\u{1b}\"", "a\u{fffd}b\u{fffd}"),
    ("", "on line 2"),
  )
  lines =
    Files { analyses: "sample,SiO2\n{typed},100", templates: quartz }.output("--table").lines()
  expect lines.size == 2 and lines[1].starts_with("{printed},quartz,1,")
}

test "the names in a templates file can't break a row or a heading" with scenarios {
  silica = quartz.trim_prefix("mineral quartz\n")
  templates = "mineral a, b\n{silica}ratio \"Q\"\u{1b}: Si / Si\nmineral c,\td\n{silica}"
  lines = Files { analyses: "sample,SiO2\ns,100", templates }.output("--table").lines()
  expect lines[0].ends_with(",Si4+,\"\"\"Q\"\"\u{fffd} %\",formula,left over")
  expect lines[1].starts_with("s,\"a, b\",1,\"c,\u{fffd}d\",0.00,")
}

test "only the templates that the rows use order the ratios' columns" with scenarios {
  templates = """
    mineral unused
    oxygens 1
    site A 1: Ca
    ratio C: Ca / Ca
    ratio Ca: Ca / Ca
    {quartz}
    ratio B: Si / Si
    ratio C: Si / Si
    mineral periclase
    oxygens 1
    site A 1: Mg
    ratio A: Mg / Mg
    ratio B: Mg / Mg
    """
  expect Files { analyses: "sample,SiO2,MgO\na,,100\nb,100,", templates }.output("--table")
    .contains(",Mg2+,B %,C %,A %,formula,")
}

test "a spreadsheet's own export is read, with its semicolons, decimal commas and marks"
    with scenarios {
  files = Files {
    analyses: "\u{feff}Spot;SiO2;FeO*;MnO;MgO;CaO;Total\r\n"
      + "7;42;10,08;bdl;50,4;<0,01;102,48\r\n;;;;;;\r\n;30;72,0;-;n.a.;;102\r\n",
    weights: "Element;Weight\r\n" + whole_weights.replace(",", ";").replace("\n", ",0\r\n"),
    templates: "mineral olivine\noxygens 4\nsite T 1: Si\nsite M 2: Mg Fe2+ Mn Ca\nratio Fo: Mg / Mg Fe2+\n",
  }

  expect files.output("--table") == """
    sample,mineral,rank,tied with,misfit %,charge balance,total,warning,FeO,Fe2O3,new total,Si4+,Fe3+,Fe2+,Mn2+,Mg2+,Ca2+,Fo %,formula,left over
    7,olivine,1,,0.00,solved,102.480,,10.080,0.000,102.480,1.0000,0.0000,0.2000,0.0000,1.8000,0.0000,90.00,"T(Si4+ 1.0000) M(Mg2+ 1.8000, Fe2+ 0.2000) O4",
    on line 4,olivine,1,,0.00,solved,102.000,,72.000,0.000,102.000,1.0000,0.0000,2.0000,0.0000,0.0000,0.0000,0.00,T(Si4+ 1.0000) M(Fe2+ 2.0000) O4,

    """
}
