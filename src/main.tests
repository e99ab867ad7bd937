// These tests run the real main on a simulated machine. The atomic weights are whole numbers, so
// that the working can be checked by hand.
import server/scenarios { CommandResult, run_command, start_command, write_file }

const command = "analyses -w weights -t templates"

const templates = """
  mineral spinel
    oxygens 4
    site B 2: Fe3+
    site A 1: Mg Fe2+
  mineral olivine
    oxygens 4
    site T 1: Si
    site M 2: Mg Fe2+
  """

fn with_analyses(analyses: Str, scene: fn()) {
  scenarios.run(
    main,
    autostart: false,
    files: [
      ("analyses", analyses),
      ("weights", "O,16\nMg,24\nSi,28\nMn,55\nFe,56\n"),
      ("templates", templates),
    ],
    scene,
  )
}

fn refusal(exit_code: u8, message: Str) -> CommandResult {
  CommandResult { exit_code, stderr: "mineral-formula: {message}\n" }
}

// Returns all that's printed by a run that has to succeed.
fn report_on(analyses: Str, minerals: Str, options: Str = "") -> Text {
  write_file("analyses", analyses)
  write_file("weights", "O,16\nSi,28\nAl,27\nFe,56\nMg,24\nCa,40\nNa,23\nK,39\n")
  write_file("templates", minerals)
  outcome = run_command("{command} {options}")
  expect outcome.exit_code == 0 and outcome.stderr == ""

  outcome.stdout
}

test "--top shortens the working, and never the ranking or its flags" with scenarios {
  with_analyses("sample,SiO2,FeO\na,60,72\n", () => {
    top = each(0..=3)
    output = run_command("{command} --top {top}").stdout
    expect output.contains("-- olivine --") == (top >= 1)
    expect output.contains("-- spinel --") == (top >= 2)
    expect output.count("FLAGGED: needs Fe3+ = -1.0000") == 2
    expect run_command("{command} --top -1").exit_code == 2
  })
}

test "--mineral shows only that template's working, under the whole ranking" with scenarios {
  with_analyses("", () => {
    minerals = """
      mineral olivine
      oxygens 4
      ratio Fo: Mg / Mg Fe2+
      site T 1: Si
      site M 2: Mg Fe2+ Fe3+
      mineral pyroxene
      oxygens 6
      site T 2: Si Al
      site M1 1: Al Fe3+ Mg Fe2+
      site M2 1: Mg Fe2+ Ca Na
      ratio Wo: Ca / Ca Mg Fe
      ratio Jd: Al / Na
      ratio M: Mg Fe / Si
      """
    analyses = "sample,SiO2,FeOT,MgO\ngreen,42,10.08,50.4\n"
    expect report_on(analyses, minerals, "--mineral pyroxene") == """
      == Sample green ==

      Oxide  Weight %  Molar mass  Cation moles  Oxygen moles
      SiO2     42.000      60.000       0.70000       1.40000
      FeOT     10.080      72.000       0.14000       0.14000
      MgO      50.400      40.000       1.26000       1.26000
      Total   102.480                   2.10000       2.80000

      Rank  Template  Misfit  Left over  Unfilled  Charge balance
         1  olivine    0.00%     0.0000    0.0000  solved
         2  pyroxene  36.59%     0.9268    0.5366  FLAGGED: needs Fe2+ = -1.0667

      -- pyroxene --

      With all iron as Fe2+, 6 oxygens balance 4.5000 cations.
      Scaled to the sites' 4.0000 cations, the charge is 10.6667 and the iron is 0.2667.
      Fe3+ = the oxygens' charge of 12.0000 - 10.6667 = 1.3333
      Fe2+ = 0.2667 - Fe3+ = -1.0667
      FLAGGED: iron can't be negative. Even with no Fe2+, the charge is 1.0667 too low.
      The formula is scaled to the oxygens instead, and has 4.3902 cations.
      Atoms = cation moles x 2.0906

      Ion        Atoms       T      M1      M2  Left over
      Si4+      1.4634  1.4634       -       -          -
      Fe3+      0.2927       -  0.2927       -          -
      Mg2+      2.6341       -  0.7073  1.0000     0.9268
      Total     4.3902  1.4634  1.0000  1.0000     0.9268
      Empty             0.5366       -       -
      Capacity          2.0000  1.0000  1.0000

      Formula: T(Si4+ 1.4634) M1(Fe3+ 0.2927, Mg2+ 0.7073) M2(Mg2+ 1.0000) O6
      Left over: Mg2+ 0.9268
      Ratios: Wo 0.00%, Jd -, M 200.00%

      """
  })
}

test "a mineral that no template has exactly is refused by name" with scenarios {
  with_analyses("sample,SiO2\na,100\n", () => {
    name = each("Olivine", "oliv", "olivines", "")
    expect run_command("{command} --mineral={name} {each("", "--table")}")
      == refusal(2, "templates has no mineral named \"{name}\"")
  })
}

test "--top is refused beside --mineral or --table" with scenarios {
  with_analyses("sample,SiO2\na,100\n", () => {
    other = each("--mineral olivine", "--table", "--table --mineral olivine")
    outcome = run_command("{command} --top {each(0, 1)} {other}")
    expect outcome.exit_code == 2 and outcome.stdout == ""
    expect outcome.stderr.contains("--top can't be used with --mineral or --table")
  })
}

test "a file that's missing or isn't named exits with 2, and --help gives the usage"
    with scenarios {
  with_analyses("sample,SiO2\na,100\n", () => {
    expect run_command(command.replace("analyses", "lost"))
      == refusal(2, "lost: no such file or folder")
    expect run_command("analyses").exit_code == 2
    expect run_command("--help").stdout.contains("usage")
  })
}

test "a reader that goes away ends the tool with 141" with scenarios {
  with_analyses("sample,SiO2\na,100\n", () => {
    process = start_command(command)
    process.close_output()
    expect process.wait_for_exit(1m) == 141
  })
}
