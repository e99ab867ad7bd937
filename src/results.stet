// Lays out the results as CSV, with a row for each sample.
import ./analysis { Analyses, Sample }
import ./balance { IronChoice }
import ./chemistry { Ion }
import ./end_members
import ./fraction { Fraction }
import ./iron
import ./ranking { Fit, Standing }
import ./style { Style }
import ./template { Template }
import ./totals { usual_totals }
import ./weights { Weights }
import ./wording { printable }

pub data Row { sample: Sample, standing: Standing }

// Each row is from the template with this name, which has to be there, or else from the best.
pub fn rows(
  samples: [Sample],
  templates: [Template],
  mineral: Text?,
  wanted: IronChoice,
) -> List<Row> {
  // Each sample has one row, which is taken from its own ranking against all the templates.
  claim result.size == samples.size
  claim every at, sample in samples {
    result[at].sample == sample and any fits: List<Fit> {
      ranking.is_ranking(fits, sample.cations(), templates, wanted)
        and result[at].standing.is_among(fits, mineral)
    }
  }

  samples.map(sample => {
    fits = ranking.rank(sample.cations(), templates, wanted)
    Row { sample, standing: ranking.standing(fits, mineral) }
  })
}

// The columns that depend on the input.
pub type Columns { ions: List<Ion>, ratio_names: List<Text> }

pub fn Columns.new(analyses: Analyses, templates: [Template], all_rows: [Row]) -> Columns {
  used = Set.of(all_rows.map(row => row.standing.fit.template.name))
  var ratio_names = Set<Text>()
  for each in templates {
    if used.has(each.name) { ratio_names.extend(each.ratios.map(ratio => ratio.name)) }
  }

  Columns { ions: analyses.ions(), ratio_names: ratio_names.keys() }
}

pub fn Columns.heading(self) -> Text {
  var cells: List<Text> = ["sample", "mineral", "rank", "tied with", "misfit %", "charge balance"]
  cells.append(["total", "warning", "FeO", "Fe2O3", "new total"])
  cells.append(@ions.map(ion => ion.name()))
  cells.append(@ratio_names.map(name => "{name} %"))
  cells.append(["formula", "left over"])
  csv_line(cells)
}

pub fn Columns.line(self, row: Row, atomic_weights: Weights, style: Style) -> Text {
  fit = row.standing.fit
  formula = fit.balance.formula
  var cells: List<Text> = [
    row.sample.name,
    fit.template.name,
    "{row.standing.rank}",
    row.standing.tied_with.join("; "),
    style.percent_number(fit.score.misfit),
    wording.verdict(fit.balance, style),
  ]
  cells.append(
    weight_cells(row.sample, iron.recalculate(row.sample, formula, atomic_weights), style)
  )
  cells.append(@ions.map(ion => style.number(formula.atoms_of(ion, formula.amounts))))
  cells.append(@ratio_cells(fit, style))
  cells.append([wording.formula_text(fit, style), wording.left_over_text(fit, style) else ""])
  csv_line(cells)
}

// Returns the cells from `total` to `new total`.
fn weight_cells(sample: Sample, oxides: iron.Oxides, style: Style) -> List<Text> {
  total = sample.total_weight()
  others = sample.readings.filter(reading => not reading.column.oxide.ion.is_iron())
  new_total =
    fraction.total(others.map(reading => reading.weight_percent) + [oxides.feo, oxides.fe2o3])
  [
    style.number(total, 3),
    if totals.is_far_from_100(total) { "total outside {usual_totals}" } else { "" },
    style.number(oxides.feo, 3),
    style.number(oxides.fe2o3, 3),
    style.number(new_total, 3),
  ]
}

fn Columns.ratio_cells(self, fit: Fit, style: Style) -> List<Text> {
  var shares = Map<Text, Fraction>()
  for ratio in fit.template.ratios {
    if end_members.share(ratio, fit.balance.formula) is some(share) { shares[ratio.name] = share }
  }

  @ratio_names.map(name => if shares.get(name) is some(share) {
    style.percent_number(share)
  } else {
    ""
  })
}

// The csv package isn't used, since it also quotes a cell that starts with a byte-order mark.
fn csv_line(cells: [Text]) -> Text { cells.map(cell => quoted(printable(cell))).join(",") + "\n" }

fn quoted(cell: Str) -> Text {
  if cell.has(',') or cell.has('"') { "\"{cell.replace("\"", "\"\"")}\"" } else { cell }
}
