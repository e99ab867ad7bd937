// The command's options and exit codes. Its other tests are in:
// - report.tests, formula.tests and results.tests, for the working, the formula and the table
// - cations_line.tests and measured_iron.tests, for those two features
// - refusals.tests, for mistakes in the files
// - generated.tests, for generated files and the exact model
import server/scenarios { run_command, start_command }
import ./command { Files, file_arguments, refusal }
import ./fixtures { olivine_with_fo, pyroxene_with_wo }

test "--top shortens the working, and never the ranking or its flags" with scenarios {
  files = Files { analyses: "sample,SiO2,FeO\na,60,72\n" }
  top = each(0..=3)
  output = files.output("--top {top}")
  expect output.contains("-- olivine --") == (top >= 1)
  expect output.contains("-- spinel --") == (top >= 2)
  expect output.count("FLAGGED: needs Fe3+ = -1.0000") == 2
  expect files.run("--top -1").exit_code == 2
}

test "--mineral shows only that template's working, under the whole ranking" with scenarios {
  templates = olivine_with_fo + pyroxene_with_wo + "ratio Jd: Al / Na\nratio M: Mg Fe / Si"
  analyses = "sample,SiO2,FeOT,MgO\ngreen,42,10.08,50.4\n"
  files = Files { analyses, templates }
  expect files.output("--mineral pyroxene") == """
    == Sample green ==

    Oxide  Weight %  Molar mass  Cation moles  Oxygen moles
    SiO2     42.000      60.000       0.70000       1.40000
    FeOT     10.080      72.000       0.14000       0.14000
    MgO      50.400      40.000       1.26000       1.26000
    Total   102.480                   2.10000       2.80000

    Rank  Template  Misfit  Left over  Unfilled  Charge balance
       1  olivine    0.00%     0.0000    0.0000  solved
       2  pyroxene  36.59%     0.9268    0.5366  FLAGGED: needs Fe2+ = -1.0667

    -- pyroxene --

    With all iron as Fe2+, 6 oxygens balance 4.5000 cations.
    Scaled to the sites' 4.0000 cations, the charge is 10.6667 and the iron is 0.2667.
    Fe3+ = the oxygens' charge of 12.0000 - 10.6667 = 1.3333
    Fe2+ = 0.2667 - Fe3+ = -1.0667
    FLAGGED: iron can't be negative. Even with no Fe2+, the charge is 1.0667 too low.
    The formula is scaled to the oxygens instead, and has 4.3902 cations.
    Atoms = cation moles x 2.0906

    Ion        Atoms       T      M1      M2  Left over
    Si4+      1.4634  1.4634       -       -          -
    Fe3+      0.2927       -  0.2927       -          -
    Mg2+      2.6341       -  0.7073  1.0000     0.9268
    Total     4.3902  1.4634  1.0000  1.0000     0.9268
    Empty             0.5366       -       -
    Capacity          2.0000  1.0000  1.0000

    Formula: T(Si4+ 1.4634) M1(Fe3+ 0.2927, Mg2+ 0.7073) M2(Mg2+ 1.0000) O6
    Left over: Mg2+ 0.9268
    Ratios: Wo 0.00%, Jd -, M 200.00%

    """
}

test "a mineral that no template has exactly is refused by name" with scenarios {
  files = Files { analyses: "sample,SiO2\na,100\n" }
  name = each("Olivine", "oliv", "olivines", "")
  expect files.run("--mineral={name} {each("", "--table")}")
    == refusal(2, "templates has no mineral named \"{name}\"")
}

test "--top is refused beside --mineral or --table" with scenarios {
  files = Files { analyses: "sample,SiO2\na,100\n" }
  other = each("--mineral olivine", "--table", "--table --mineral olivine")
  outcome = files.run("--top {each(0, 1)} {other}")
  expect outcome.exit_code == 2 and outcome.stdout == ""
  expect outcome.stderr.contains("--top can't be used with --mineral or --table")
}

test "a file that's missing or isn't named exits with 2, and --help gives the usage"
    with scenarios {
  Files { analyses: "sample,SiO2\na,100\n" }.on_machine(() => {
    expect run_command(file_arguments.replace("analyses", "lost"))
      == refusal(2, "lost: no such file or folder")
    expect run_command("analyses").exit_code == 2
    expect run_command("--help").stdout.contains("usage")
  })
}

test "a reader that goes away ends the tool with 141" with scenarios {
  Files { analyses: "sample,SiO2\na,100\n" }.on_machine(() => {
    process = start_command(file_arguments)
    process.close_output()
    expect process.wait_for_exit(1m) == 141
  })
}
