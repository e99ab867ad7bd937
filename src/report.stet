// Lays out the working as text.
import printf
import unicode
import ./analysis { Sample }
import ./balance { Outcome }
import ./fraction { Fraction }
import ./ranking { Fit }

// How numbers are printed. Nothing is rounded before this.
pub type Style = rounded | exact

fn Style.number(self, value: Fraction, places: Size = 4) -> Text {
  match self {
    :rounded => value.decimal_text(places)
    :exact => value.exact_text()
  }
}

fn Style.percent(self, share: Fraction) -> Text { "{@number(share.times(100), 2)}%" }

// The fits have to be ranked already.
pub fn for_sample(sample: Sample, fits: [Fit], style: Style) -> Text {
  sections: List<Text> = [
    "== Sample {printable(sample.name)} ==\n",
    moles_table(sample, style),
    ranking_table(fits, style),
  ]
  sections.join("\n")
}

fn moles_table(sample: Sample, style: Style) -> Text {
  var rows: List<List<Text>> = [["Oxide", "Weight %", "Molar mass", "Cation moles", "Oxygen moles"]]
  for reading in sample.readings {
    rows.push([
      reading.column.heading,
      style.number(reading.weight_percent, 3),
      style.number(reading.column.molar_mass, 3),
      style.number(reading.cation_moles(), 5),
      style.number(reading.oxygen_moles(), 5),
    ])
  }

  rows.push([
    "Total",
    style.number(fraction.total(sample.readings.map(reading => reading.weight_percent)), 3),
    "",
    style.number(fraction.total(sample.readings.map(reading => reading.cation_moles())), 5),
    style.number(fraction.total(sample.readings.map(reading => reading.oxygen_moles())), 5),
  ])

  var text = number_table(rows)
  if not sample.unused.is_empty() {
    text.add("Not used: {printable(sample.unused.join(", "))}\n")
  }

  text
}

fn ranking_table(fits: [Fit], style: Style) -> Text {
  var rows: List<List<Text>> = [
    ["Rank", "Template", "Misfit", "Left over", "Unfilled", "Charge balance"],
  ]
  places = ranking.places(fits)
  for at, fit in fits {
    rows.push([
      "{places[at]}",
      fit.template.name,
      style.percent(fit.score.misfit),
      style.number(fit.score.left_over),
      style.number(fit.score.unfilled),
      verdict(fit.balance.outcome, style),
    ])
  }

  unicode.format_table(rows, [:right, :left, :right, :right, :right, :left])
}

fn verdict(outcome: Outcome, style: Style) -> Text {
  match outcome {
    :solved => "solved"
    :negative_ferric(gap) => "FLAGGED: needs Fe3+ = -{style.number(gap)}"
    :negative_ferrous(gap) => "FLAGGED: needs Fe2+ = -{style.number(gap)}"
  }
}

// Lines up a table whose first column has labels, and whose others have numbers.
fn number_table(rows: [List<Text>]) -> Text {
  alignments = List.filled_by(rows[0].size, column => {
    if column == 0 { unicode.Align.left } else { unicode.Align.right }
  })

  unicode.format_table(rows, alignments)
}

// Keeps a cell's line breaks and escape codes from disturbing the report.
fn printable(text: Str) -> Text { printf.replace_control_chars(text) }
