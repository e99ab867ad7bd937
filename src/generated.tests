// Runs the command on generated files, and compares it with the exact model or with another run.
import csv
import server/scenarios
import ./cases { Case }
import ./exact_model

// Returns the lines of the case's report that aren't blank.
fn report_lines(case: Case) -> List<Text> {
  output = case.files().output(case.options())
  output.lines().filter(line => not line.is_blank()).map(line => copy line)
}

test "the whole report matches an exact model" (case: Case) with scenarios {
  // The model has no blank lines or padding.
  printed = report_lines(case)
  expected = exact_model.report(case)
  for at, line in printed { expect line.words().list().join(" ") == expected.get(at) }
  expect printed.size == expected.size
}

test "the whole table matches an exact model" (drawn: Case) with scenarios {
  // --top is refused beside --table.
  case = if drawn.top() is none { drawn } else { Case { ..drawn, choice: none } }
  printed = case.files().output("--table{case.options()}")
  expected = exact_model.results(case)
  lines = csv.rows(printed, ',')
  expect lines[0] == expected[0].map(((heading, _)) => heading)
  expect lines[1..] == expected.map(cells => cells.map(((_, cell)) => cell))
}

// Returns the rows of the rankings, and the formulas.
fn conclusions(case: Case) -> List<Text> {
  report_lines(case).filter(line => line.trim()[0].is_digit() or line.starts_with("Formula: "))
}

test "the columns' order changes no ranking or formula" (case: Case, column_order: [u8; 9])
    with scenarios {
  expect conclusions(case) == conclusions(Case { ..case, column_order })
}

test "ratio lines add a line to their template's working, and change nothing else" (case: Case)
    with scenarios {
  minerals = case.minerals.map(mineral => cases.Mineral { ..mineral, drawn_ratios: [] })
  expect report_lines(case).filter(line => not line.starts_with("Ratios: "))
    == report_lines(Case { ..case, minerals })
}

test "--measured-iron changes nothing for a sample without both FeO and Fe2O3" (drawn: Case)
    with scenarios {
  // If every sample has both, there's nothing to compare.
  analyses = drawn.analyses.filter(analysis => not analysis.has_both_irons())
  if analyses.is_empty() { return }

  expect report_lines(Case { ..drawn, analyses, wants_measured_iron: true })
    == report_lines(Case { ..drawn, analyses, wants_measured_iron: false })
}

test "any template gives back a measured sample's FeO, Fe2O3 and total" (drawn: Case)
    with scenarios {
  // The last choice is no --mineral at all.
  number = each(0..=drawn.minerals.size)
  choice: cases.Choice? = if number < drawn.minerals.size { :mineral(u8(number)) } else { none }
  case = Case { ..drawn, choice, is_exact: true, wants_measured_iron: true }
  printed = case.files().output("--table{case.options()}")
  for at, cells in csv.rows(printed, ',')[1..] {
    [_, _, _, _, _, verdict, total, _, feo, fe2o3, new_total, ..] = cells else panic("a short row")
    expect verdict.contains("iron as measured") == case.analyses[at].has_both_irons()
    if not case.analyses[at].has_both_irons() { continue }

    expect case.analyses[at].weight_percent(:ferrous)?.exact() == feo
    expect case.analyses[at].weight_percent(:ferric)?.exact() == fe2o3
    expect new_total == total
  }
}
