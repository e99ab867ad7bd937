// These tests run the real main on a simulated machine. The atomic weights are whole numbers, so
// that the working can be checked by hand.
import server/scenarios { CommandResult, run_command, start_command, write_file }
import ./cases { Case }
import ./exact_model

const command = "analyses -w weights -t templates"

const templates = """
  mineral spinel
    oxygens 4
    site B 2: Fe3+
    site A 1: Mg Fe2+
  mineral olivine
    oxygens 4
    site T 1: Si
    site M 2: Mg Fe2+
  """

fn with_analyses(analyses: Str, scene: fn()) {
  scenarios.run(
    main,
    autostart: false,
    files: [
      ("analyses", analyses),
      ("weights", "O,16\nMg,24\nSi,28\nMn,55\nFe,56\n"),
      ("templates", templates),
    ],
    scene,
  )
}

fn refusal(exit_code: u8, message: Str) -> CommandResult {
  CommandResult { exit_code, stderr: "mineral-formula: {message}\n" }
}

// Returns all that's printed by a run that has to succeed.
fn report_on(analyses: Str, minerals: Str, options: Str = "") -> Text {
  write_file("analyses", analyses)
  write_file("weights", "O,16\nSi,28\nAl,27\nFe,56\nMg,24\nCa,40\nNa,23\nK,39\n")
  write_file("templates", minerals)
  outcome = run_command("{command} {options}")
  expect outcome.exit_code == 0 and outcome.stderr == ""

  outcome.stdout
}

test "--top shortens the working, and never the ranking or its flags" with scenarios {
  with_analyses("sample,SiO2,FeO\na,60,72\n", () => {
    top = each(0..=3)
    output = run_command("{command} --top {top}").stdout
    expect output.contains("-- olivine --") == (top >= 1)
    expect output.contains("-- spinel --") == (top >= 2)
    expect output.count("FLAGGED: needs Fe3+ = -1.0000") == 2
    expect run_command("{command} --top -1").exit_code == 2
  })
}

test "--mineral shows only that template's working, under the whole ranking" with scenarios {
  with_analyses("", () => {
    minerals = """
      mineral olivine
      oxygens 4
      ratio Fo: Mg / Mg Fe2+
      site T 1: Si
      site M 2: Mg Fe2+ Fe3+
      mineral pyroxene
      oxygens 6
      site T 2: Si Al
      site M1 1: Al Fe3+ Mg Fe2+
      site M2 1: Mg Fe2+ Ca Na
      ratio Wo: Ca / Ca Mg Fe
      ratio Jd: Al / Na
      ratio M: Mg Fe / Si
      """
    analyses = "sample,SiO2,FeOT,MgO\ngreen,42,10.08,50.4\n"
    expect report_on(analyses, minerals, "--mineral pyroxene") == """
      == Sample green ==

      Oxide  Weight %  Molar mass  Cation moles  Oxygen moles
      SiO2     42.000      60.000       0.70000       1.40000
      FeOT     10.080      72.000       0.14000       0.14000
      MgO      50.400      40.000       1.26000       1.26000
      Total   102.480                   2.10000       2.80000

      Rank  Template  Misfit  Left over  Unfilled  Charge balance
         1  olivine    0.00%     0.0000    0.0000  solved
         2  pyroxene  36.59%     0.9268    0.5366  FLAGGED: needs Fe2+ = -1.0667

      -- pyroxene --

      With all iron as Fe2+, 6 oxygens balance 4.5000 cations.
      Scaled to the sites' 4.0000 cations, the charge is 10.6667 and the iron is 0.2667.
      Fe3+ = the oxygens' charge of 12.0000 - 10.6667 = 1.3333
      Fe2+ = 0.2667 - Fe3+ = -1.0667
      FLAGGED: iron can't be negative. Even with no Fe2+, the charge is 1.0667 too low.
      The formula is scaled to the oxygens instead, and has 4.3902 cations.
      Atoms = cation moles x 2.0906

      Ion        Atoms       T      M1      M2  Left over
      Si4+      1.4634  1.4634       -       -          -
      Fe3+      0.2927       -  0.2927       -          -
      Mg2+      2.6341       -  0.7073  1.0000     0.9268
      Total     4.3902  1.4634  1.0000  1.0000     0.9268
      Empty             0.5366       -       -
      Capacity          2.0000  1.0000  1.0000

      Formula: T(Si4+ 1.4634) M1(Fe3+ 0.2927, Mg2+ 0.7073) M2(Mg2+ 1.0000) O6
      Left over: Mg2+ 0.9268
      Ratios: Wo 0.00%, Jd -, M 200.00%

      """
  })
}

test "a mineral that no template has exactly is refused by name" with scenarios {
  with_analyses("sample,SiO2\na,100\n", () => {
    name = each("Olivine", "oliv", "olivines", "")
    expect run_command("{command} --mineral={name} {each("", "--table")}")
      == refusal(2, "templates has no mineral named \"{name}\"")
  })
}

test "--top is refused beside --mineral or --table" with scenarios {
  with_analyses("sample,SiO2\na,100\n", () => {
    other = each("--mineral olivine", "--table", "--table --mineral olivine")
    outcome = run_command("{command} --top {each(0, 1)} {other}")
    expect outcome.exit_code == 2 and outcome.stdout == ""
    expect outcome.stderr.contains("--top can't be used with --mineral or --table")
  })
}

const iron_oxides = """
  mineral magnetite
  oxygens 4
  site B 2: Fe3+ Fe2+
  site A 1: Fe2+
  mineral hematite
  oxygens 3
  site M 2: Fe3+ Fe2+
  """

test "measured iron tells hematite from magnetite" with scenarios {
  with_analyses("", () => {
    analyses = "sample,FeO,Fe2O3\nred,7.2,80\n"
    expect report_on(analyses, iron_oxides, "--measured-iron --top 1") == """
      == Sample red ==

      Oxide  Weight %  Molar mass  Cation moles  Oxygen moles
      FeO       7.200      72.000       0.10000       0.10000
      Fe2O3    80.000     160.000       1.00000       1.50000
      Total    87.200                   1.10000       1.60000

      Rank  Template   Misfit  Left over  Unfilled  Charge balance
         1  hematite    3.13%     0.0625    0.0000  iron as measured
         2  magnetite  41.67%     0.5000    0.7500  iron as measured

      -- hematite --

      With iron as measured, 3 oxygens balance 2.0625 cations.
      Atoms = cation moles x 1.8750

      Ion        Atoms       M  Left over
      Fe3+      1.8750  1.8750          -
      Fe2+      0.1875  0.1250     0.0625
      Total     2.0625  2.0000     0.0625
      Empty                  -
      Capacity          2.0000

      Formula: M(Fe3+ 1.8750, Fe2+ 0.1250) O3
      Left over: Fe2+ 0.0625

      """
  })
}

test "measured iron works with --exact and --mineral" with scenarios {
  with_analyses("", () => {
    analyses = "sample,Fe2O3,FeO\npartial,40,3.6\n"
    expect report_on(analyses, iron_oxides, "--measured-iron --exact --mineral magnetite") == """
      == Sample partial ==

      Oxide  Weight %  Molar mass  Cation moles  Oxygen moles
      Fe2O3        40         160           1/2           3/4
      FeO        18/5          72          1/20          1/20
      Total     218/5                     11/20           4/5
      WARNING: the oxides total 218/5, outside 80 to 105. Check the weights.

      Rank  Template   Misfit  Left over  Unfilled  Charge balance
         1  hematite    25/8%       1/16         0  iron as measured
         2  magnetite  125/3%        1/2       3/4  iron as measured

      -- magnetite --

      With iron as measured, 4 oxygens balance 11/4 cations.
      Atoms = cation moles x 5

      Ion       Atoms  B    A  Left over
      Fe3+        5/2  2    -        1/2
      Fe2+        1/4  -  1/4          -
      Total      11/4  2  1/4        1/2
      Empty            -  3/4
      Capacity         2    1

      Formula: B(Fe3+ 2) A(Fe2+ 1/4) O4
      Left over: Fe3+ 1/2

      """
  })
}

test "a biotite's sites and ratio follow from its measured iron" with scenarios {
  analyses = """
    sample,SiO2,TiO2,Al2O3,Fe2O3,FeO,MnO,MgO,Na2O,K2O,H2O+
    brown flake,36.10,3.00,16.40,3.00,17.10,0.20,10.60,0.20,9.50,3.70
    """
  with_analyses(analyses, () => {
    write_file(
      "weights",
      "O,15.999\nSi,28.085\nTi,47.867\nAl,26.982\nFe,55.845\nMn,54.938\nMg,24.305\nNa,22.990\nK,39.098\n",
    )
    write_file(
      "templates",
      """
        mineral biotite
        oxygens 11
        site T 4: Si Al Fe3+
        site M 2.7: Al Ti Fe3+ Mg Fe2+ Mn
        optional M' 0.3: Mg Fe2+ Mn
        site I 0.85: K Na
        optional I' 0.15: K Na
        ratio XMg: Mg / Mg Fe2+
        """,
    )
    stdout = """
      == Sample brown flake ==

      Oxide  Weight %  Molar mass  Cation moles  Oxygen moles
      SiO2     36.100      60.083       0.60084       1.20167
      TiO2      3.000      79.865       0.03756       0.07513
      Al2O3    16.400     101.961       0.32169       0.48254
      Fe2O3     3.000     159.687       0.03757       0.05636
      FeO      17.100      71.844       0.23802       0.23802
      MnO       0.200      70.937       0.00282       0.00282
      MgO      10.600      40.304       0.26300       0.26300
      Na2O      0.200      61.979       0.00645       0.00323
      K2O       9.500      94.195       0.20171       0.10085
      Total    96.100                   1.70966       2.42361
      Not used: H2O+ 3.70

      Rank  Template  Misfit  Left over  Unfilled  Charge balance
         1  biotite    0.00%     0.0000    0.0000  iron as measured

      -- biotite --

      With iron as measured, 11 oxygens balance 7.7596 cations.
      Atoms = cation moles x 4.5387

      Ion        Atoms       T       M  M' (optional)       I  I' (optional)  Left over
      Si4+      2.7270  2.7270       -              -       -              -          -
      Ti4+      0.1705       -  0.1705              -       -              -          -
      Al3+      1.4601  1.2730  0.1871              -       -              -          -
      Fe3+      0.1705       -  0.1705              -       -              -          -
      Mn2+      0.0128       -       -         0.0128       -              -          -
      Mg2+      1.1937       -  1.1937              -       -              -          -
      Fe2+      1.0803       -  0.9782         0.1020       -              -          -
      Na+       0.0293       -       -              -       -         0.0293          -
      K+        0.9155       -       -              -  0.8500         0.0655          -
      Total     7.7596  4.0000  2.7000         0.1148  0.8500         0.0948          -
      Empty                  -       -         0.1852       -         0.0552
      Capacity          4.0000  2.7000         0.3000  0.8500         0.1500

      Formula: T(Si4+ 2.7270, Al3+ 1.2730) M(Al3+ 0.1871, Ti4+ 0.1705, Fe3+ 0.1705, Mg2+ 1.1937, Fe2+ 0.9782) M'(Fe2+ 0.1020, Mn2+ 0.0128) I(K+ 0.8500) I'(K+ 0.0655, Na+ 0.0293) O11
      Ratios: XMg 52.49%

      """
    expect run_command("{command} --measured-iron") == CommandResult { exit_code: 0, stdout }
  })
}

test "a flag and its working stay beside measured iron" with scenarios {
  with_analyses("sample,SiO2,FeO,Fe2O3\na,48,28.8,32\n", () => {
    output = run_command("{command} --measured-iron --exact").stdout
    expect output.contains("  FLAGGED: needs Fe3+ = -1; iron as measured\n")
    expect output.contains("""
      With all iron as Fe2+, 4 oxygens balance 8/3 cations.
      Scaled to the sites' 3 cations, the charge is 9 and the iron is 3/2.
      Fe3+ = the oxygens' charge of 8 - 9 = -1
      Fe2+ = 3/2 - Fe3+ = 5/2
      FLAGGED: iron can't be negative. Even with no Fe3+, the charge is 1 too high.
      With iron as measured, 4 oxygens balance 32/13 cations.
      Atoms = cation moles x 20/13
      """)
    expect output.contains("T(Si4+ 1) M(Fe2+ 8/13) O4\nLeft over: Si4+ 3/13, Fe3+ 8/13\n")
  })
}

test "a cations line decides a measured formula's flag, and not its iron" with scenarios {
  with_analyses("", () => {
    minerals = """
      mineral magnetite
      oxygens 4
      cations 3
      site B 2: Fe3+ Fe2+
      site A 1: Fe2+
      """
    analyses = """
      sample,SiO2,Fe2O3,FeO
      rusty,,80,18
      sandy,60,16,7.2
      """
    expect report_on(analyses, minerals, "--measured-iron --exact") == """
      == Sample rusty ==

      Oxide  Weight %  Molar mass  Cation moles  Oxygen moles
      Fe2O3        80         160             1           3/2
      FeO          18          72           1/4           1/4
      Total        98                       5/4           7/4

      Rank  Template    Misfit  Left over  Unfilled  Charge balance
         1  magnetite  500/21%        2/7       3/7  iron as measured

      -- magnetite --

      With iron as measured, 4 oxygens balance 20/7 cations.
      Atoms = cation moles x 16/7

      Ion       Atoms  B    A  Left over
      Fe3+       16/7  2    -        2/7
      Fe2+        4/7  -  4/7          -
      Total      20/7  2  4/7        2/7
      Empty            -  3/7
      Capacity         2    1

      Formula: B(Fe3+ 2) A(Fe2+ 4/7) O4
      Left over: Fe3+ 2/7

      == Sample sandy ==

      Oxide  Weight %  Molar mass  Cation moles  Oxygen moles
      SiO2         60          60             1             2
      Fe2O3        16         160           1/5          3/10
      FeO        36/5          72          1/10          1/10
      Total     416/5                     13/10          12/5

      Rank  Template    Misfit  Left over  Unfilled  Charge balance
         1  magnetite  1250/9%        5/3       5/2  FLAGGED: needs Fe3+ = -34/13; iron as measured

      -- magnetite --

      With all iron as Fe2+, 4 oxygens balance 52/23 cations.
      Scaled to 3 cations, the charge is 138/13 and the iron is 9/13.
      Fe3+ = the oxygens' charge of 8 - 138/13 = -34/13
      Fe2+ = 9/13 - Fe3+ = 43/13
      FLAGGED: iron can't be negative. Even with no Fe3+, the charge is 34/13 too high.
      With iron as measured, 4 oxygens balance 13/6 cations.
      Atoms = cation moles x 5/3

      Ion       Atoms    B  A  Left over
      Si4+        5/3    -  -        5/3
      Fe3+        1/3  1/3  -          -
      Fe2+        1/6  1/6  -          -
      Total      13/6  1/2  -        5/3
      Empty            3/2  1
      Capacity           2  1

      Formula: B(Fe3+ 1/3, Fe2+ 1/6) A(empty) O4
      Left over: Si4+ 5/3

      """
  })
}

test "a file that's missing or isn't named exits with 2, and --help gives the usage"
    with scenarios {
  with_analyses("sample,SiO2\na,100\n", () => {
    expect run_command(command.replace("analyses", "lost"))
      == refusal(2, "lost: no such file or folder")
    expect run_command("analyses").exit_code == 2
    expect run_command("--help").stdout.contains("usage")
  })
}

test "a reader that goes away ends the tool with 141" with scenarios {
  with_analyses("sample,SiO2\na,100\n", () => {
    process = start_command(command)
    process.close_output()
    expect process.wait_for_exit(1m) == 141
  })
}

// Runs the command, and returns the lines that aren't blank.
fn printed_lines(case: Case) -> List<Text> {
  write_file("weights", cases.weights_file)
  write_file("analyses", case.analyses_file())
  write_file("templates", case.templates_file())
  outcome = run_command("{command}{case.options()}")
  expect outcome.exit_code == 0 and outcome.stderr == ""

  outcome.stdout.lines().filter(line => not line.is_blank()).map(line => copy line)
}

// Expects every line that's printed to be the model's, apart from blank lines and padding.
fn expect_model_report(case: Case) {
  printed = printed_lines(case)
  expected = exact_model.report(case)
  for at, line in printed { expect line.words().list().join(" ") == expected.get(at) }
  expect printed.size == expected.size
}

test "the whole report matches an exact model" (case: Case) with scenarios {
  with_analyses("", () => expect_model_report(case))
}

// Returns the rows of the rankings, and the formulas.
fn conclusions(case: Case) -> List<Text> {
  lines = printed_lines(case)
  lines.filter(line => line.trim()[0].is_digit() or line.starts_with("Formula: "))
}

test "the columns' order changes no ranking or formula" (case: Case, column_order: [u8; 9])
    with scenarios {
  with_analyses("", () => {
    expect conclusions(case) == conclusions(Case { ..case, column_order })
  })
}

test "ratio lines add a line to their template's working, and change nothing else" (case: Case)
    with scenarios {
  with_analyses("", () => {
    minerals = case.minerals.map(mineral => cases.Mineral { ..mineral, drawn_ratios: [] })
    expect printed_lines(case).filter(line => not line.starts_with("Ratios: "))
      == printed_lines(Case { ..case, minerals })
  })
}

test "--measured-iron changes nothing for a sample without both FeO and Fe2O3" (drawn: Case)
    with scenarios {
  with_analyses("", () => {
    // If every sample has both, there's nothing to compare.
    analyses = drawn.analyses.filter(analysis => not analysis.has_both_irons())
    if analyses.is_empty() { return }

    expect printed_lines(Case { ..drawn, analyses, wants_measured_iron: true })
      == printed_lines(Case { ..drawn, analyses, wants_measured_iron: false })
  })
}
