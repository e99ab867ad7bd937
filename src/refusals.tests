// How the command reports a mistake in a file. Each reader's own tests have the full range of them.
import server/scenarios
import ./command { Files, refusal }
import ./fixtures { olivine, spinel }
import ./readers { ditto_message }

// Valid files, but for these lines, which start at line 9 of the templates.
fn with_lines(lines: Str) -> Files {
  Files { analyses: "sample,SiO2\na,100\n", templates: spinel + olivine + lines }
}

test "a mistake names its file and line, and nothing is printed" with scenarios {
  files = Files { analyses: "sample,SiO2\na,100\nb,0\n" }
  expect files.run() == refusal(1, "analyses:3: the sample has no oxide above 0")
}

test "a mistake in the weights or the templates also stops all printing" with scenarios {
  files = with_lines("mineral last")
  expect files.run() == refusal(1, "templates:9: last has no sites")
  expect Files { ..files, weights: "Si,28" }.run()
    == refusal(1, "weights: there's no atomic weight for O")
}

test "a heading with an impossible ion is refused by name" with scenarios {
  files = Files { analyses: "sample,SiO2,Al2O3,CaO,NaO\nx,55.6,28.1,10.3,5.5\n" }
  expect files.run(each("", "--table"))
    == refusal(1, "analyses:1: \"NaO\" gives Na a charge that it can't have. Expected Na+")
}

test "ditto marks are refused at their row, in the names or an unused column" with scenarios {
  names = """
    sample,SiO2,FeOT,MgO
    olivine,40.95,9.55,49.10
    ",38.20,23.10,38.50
    ",36.10,35.00,28.70
    """
  water = """
    sample;SiO2;FeOT;MgO;H2O
    a;40,95;9,55;49,10;0,2
    b;38,20;23,10;38,50;"
    c;36,10;35,00;28,70;"
    """
  files = Files { analyses: each(names, water) }
  expect files.run(each("", "--table")) == refusal(1, "analyses:3: {ditto_message}")
}

test "ditto marks that join two lines, or fill a row with tabs, are refused too" with scenarios {
  joined = "sample,SiO2,FeO,MgO,H2O\na,40,9,50,0.2\n\",41,\",51,\"\n\",42,\",52,\"\n"
  expect Files { analyses: joined }.run("--table") == refusal(1, "analyses:3: {ditto_message}")

  only_marks = "sample\tSiO2\tMgO\na\t42\t56\nb\t43\t57\n\"\t\"\t\n"
  expect Files { analyses: only_marks }.run() == refusal(1, "analyses:4: {ditto_message}")
}

test "a first column of weights under a mistyped heading is refused" with scenarios {
  files = Files { analyses: "Si02,FeO,MgO\n40.95,9.55,49.10\n38.2,23.1,38.5\n" }
  message = "\"Si02\" seems to hold weights. Put the samples' names first, headed \"sample\""
  expect files.run("--table") == refusal(1, "analyses:1: {message}")
}

test "total iron beside other iron is refused at its row" with scenarios {
  files = Files { analyses: "sample,SiO2,FeO,FeOT,MgO\na,42,,10.08,50.4\nb,42,9,10.08,50.4\n" }
  expect files.run()
    == refusal(1, "analyses:3: total iron is given beside other iron, so it would count twice")
}

test "a mistake in a cations line names its file and line" with scenarios {
  (lines, message) = each(
    ("cations 13 without Ca Fe3+", "9: \"Fe3+\" isn't a plain element, such as Ca or Fe"),
    ("cations 13 without Ca Na K\ncations 15", "10: olivine already has a cation count"),
    (
      "cations 13 Ca Na K",
      "9: expected a count, as in \"cations 15\" or \"cations 13 without Ca Na K\"",
    ),
  )
  expect with_lines(lines).run() == refusal(1, "templates:{message}")
}

test "a mistake in a ratio line names its file and line" with scenarios {
  files = with_lines("ratio Fo: Mg / Mg Fe2+\nratio Fo: Mg / Mg Fe")
  expect files.run(each("", "--table"))
    == refusal(1, "templates:10: olivine already has a ratio Fo")
}

test "an impossible ion in a ratio or a site is refused by name" with scenarios {
  analyses = "sample,SiO2,FeOT,MgO\nolivine,40.95,9.55,49.10\n"
  in_ratio = Files { analyses, templates: "{olivine}ratio Fo: Mg / Mg Fe+\n" }
  expect in_ratio.run("--table") == refusal(
    1,
    "templates:5: \"Fe+\" gives Fe a charge that it can't have. Expected Fe2+ or Fe3+",
  )

  in_site = Files { analyses, templates: olivine.replace("Mg", "Mg+") + "ratio Fo: Mg / Mg Fe2+\n" }
  expect in_site.run()
    == refusal(1, "templates:4: \"Mg+\" gives Mg a charge that it can't have. Expected Mg2+")
}
