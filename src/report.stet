// Lays out the working as text.
import unicode
import ./amounts { Amount }
import ./analysis { Sample }
import ./balance { Working }
import ./chemistry
import ./end_members
import ./fraction { Fraction }
import ./ranking { Fit }
import ./style { Style }
import ./template
import ./totals { usual_totals }
import ./wording { printable }

// Which templates get their working printed.
pub type Worked = all | best(Size) | named(Text)

fn Worked.includes(self, position: Int, fit: Fit) -> Bool {
  match self {
    :all => true
    :best(count) => position < count
    :named(name) => fit.template.name == name
  }
}

// The fits have to be ranked already. All are listed, whichever of them are worked.
pub fn for_sample(sample: Sample, fits: [Fit], worked: Worked, style: Style) -> Text {
  proved require ranking.is_best_first(fits)

  moles = sample.total_cation_moles()
  var sections: List<Text> = [
    "== Sample {printable(sample.name)} ==\n",
    moles_table(sample, moles, style),
    ranking_table(fits, style),
  ]
  for position, fit in fits {
    if not worked.includes(position, fit) { continue }
    sections.push("-- {printable(fit.template.name)} --\n")
    sections.push(balance_steps(fit, moles, style))
    sections.push(site_table(fit, style))
    sections.push(formula_line(fit, style) + ratios_line(fit, style))
  }

  sections.join("\n")
}

fn moles_table(sample: Sample, sample_moles: Fraction, style: Style) -> Text {
  var rows: List<List<Text>> = [["Oxide", "Weight %", "Molar mass", "Cation moles", "Oxygen moles"]]
  for reading in sample.readings {
    rows.push([
      reading.column.heading,
      style.number(reading.weight_percent, 3),
      style.number(reading.column.molar_mass, 3),
      style.number(reading.cation_moles(), 5),
      style.number(reading.oxygen_moles(), 5),
    ])
  }

  total_weight = sample.total_weight()
  total_text = style.number(total_weight, 3)
  rows.push([
    "Total",
    total_text,
    "",
    style.number(sample_moles, 5),
    style.number(sample.total_oxygen_moles(), 5),
  ])

  var text = number_table(rows)
  if not sample.unused.is_empty() {
    text.add("Not used: {printable(sample.unused.join(", "))}\n")
  }

  if totals.is_far_from_100(total_weight) {
    text.add("WARNING: the oxides total {total_text}, outside {usual_totals}. Check the weights.\n")
  }

  text
}

fn ranking_table(fits: [Fit], style: Style) -> Text {
  proved require ranking.is_best_first(fits)

  var rows: List<List<Text>> = [
    ["Rank", "Template", "Misfit", "Left over", "Unfilled", "Charge balance"],
  ]
  ranks = ranking.rank_numbers(fits)
  for at, fit in fits {
    rows.push([
      "{ranks[at]}",
      fit.template.name,
      style.percent(fit.score.misfit),
      style.number(fit.score.left_over),
      style.number(fit.score.unfilled),
      wording.verdict(fit.balance, style),
    ])
  }

  unicode.format_table(rows, [:right, :left, :right, :right, :right, :left])
}

fn balance_steps(fit: Fit, sample_moles: Fraction, style: Style) -> Text {
  formula = fit.balance.formula
  oxygens = wording.count_text(fit.template.oxygens)
  trial_cations = style.number(fit.balance.working.cations_on_oxygens)
  cations = formula.atoms(amounts.total(formula.amounts))

  is_measured = fit.balance.split is :as_measured
  is_flagged = fit.balance.outcome.is_flagged()

  // Measured iron needs no splitting, but these steps also show where a flag comes from.
  var text = ""
  if not is_measured or is_flagged {
    text.add("With all iron as Fe2+, {oxygens} oxygens balance {trial_cations} cations.\n")
    text.add(iron_steps(fit, style))
  }

  if is_measured {
    text.add("With iron as measured, {oxygens} oxygens balance {style.number(cations)} cations.\n")
  } else if is_flagged {
    text.add(
      "The formula is scaled to the oxygens instead, and has {style.number(cations)} cations.\n"
    )
  }

  text.add("Atoms = cation moles x {style.number(cations.over(sample_moles))}\n")
  text
}

fn iron_steps(fit: Fit, style: Style) -> Text {
  formula = fit.balance.formula
  iron = fit.balance.working.iron
  match fit.balance.outcome {
    :solved => {
      ferric = style.number(formula.atoms_of(chemistry.ferric, formula.amounts))
      ferrous = style.number(formula.atoms_of(chemistry.ferrous, formula.amounts))
      split_steps(fit, ferric, ferrous, style)
    }
    :undetermined =>
      "That leaves room in the optional sites, so Fe3+ can't be found, and is taken as 0.\n"
    :negative_ferric(gap) => {
      split_steps(fit, "-{style.number(gap)}", style.number(iron.plus(gap)), style)
        + "{flag} Even with no Fe3+, the charge is {style.number(gap)} too high.\n"
    }
    :negative_ferrous(gap) => {
      split_steps(fit, style.number(iron.plus(gap)), "-{style.number(gap)}", style)
        + "{flag} Even with no Fe2+, the charge is {style.number(gap)} too low.\n"
    }
  }
}

const flag = "FLAGGED: iron can't be negative."

// Shows the Fe3+ and Fe2+ that charge balance asks for, even if one of them is negative.
fn split_steps(fit: Fit, ferric: Str, ferrous: Str, style: Style) -> Text {
  target = target_text(fit.balance.working, style)
  charge = style.number(fit.balance.working.charge)
  iron = style.number(fit.balance.working.iron)
  needed = style.number(template.as_fraction(fit.template.oxygens).times(2))
  """
    Scaled to {target}, the charge is {charge} and the iron is {iron}.
    Fe3+ = the oxygens' charge of {needed} - {charge} = {ferric}
    Fe2+ = {iron} - Fe3+ = {ferrous}

    """
}

fn target_text(working: Working, style: Style) -> Text {
  cations = "{style.number(working.target)} cations"
  line = working.cations_line else return "the sites' {cations}"
  if line.without.is_empty() { cations } else { "{cations} without {line.without.join(" ")}" }
}

// Has a row for each ion, whose cells add up to its atoms.
fn site_table(fit: Fit, style: Style) -> Text {
  formula = fit.balance.formula
  sites = fit.template.sites
  filling = fit.filling

  // What's in each column of numbers.
  var columns: List<List<Amount>> = [formula.amounts]
  for filled in filling.sites { columns.push(filled.held) }
  columns.push(filling.left_over)

  var rows = List<List<Text>>()
  rows.push(
    row(
      ["Ion", "Atoms"],
      sites.map(site => if site.is_optional { "{site.name} (optional)" } else { site.name })
        + ["Left over"],
    )
  )
  for ion in wording.ions_in(formula.amounts).sorted_by(each => -each.charge) {
    rows.push(row([ion.name()], columns.map(column => cell(formula.atoms_of(ion, column), style))))
  }

  rows.push(
    row(["Total"], columns.map(column => cell(formula.atoms(amounts.total(column)), style)))
  )
  rows.push(
    row(["Empty", ""], filling.sites.map(filled => cell(formula.atoms(filled.empty), style)))
  )
  rows.push(
    row(["Capacity", ""], sites.map(site => cell(template.as_fraction(site.capacity), style)))
  )
  number_table(rows)
}

fn row(labels: List<Text>, cells: List<Text>) -> List<Text> { labels + cells }

fn cell(atoms: Fraction, style: Style) -> Text {
  if atoms.is_zero() { "-" } else { style.number(atoms) }
}

fn formula_line(fit: Fit, style: Style) -> Text {
  var text = "Formula: {wording.formula_text(fit, style)}\n"
  if wording.left_over_text(fit, style) is some(ions) { text.add("Left over: {ions}\n") }
  text
}

fn ratios_line(fit: Fit, style: Style) -> Text {
  if fit.template.ratios.is_empty() { return "" }

  values = fit.template.ratios.map(ratio => {
    value = end_members.share(ratio, fit.balance.formula).map(share => style.percent(share))
    "{printable(ratio.name)} {value else "-"}"
  })

  "Ratios: {values.join(", ")}\n"
}

// Lines up a table whose first column has labels, and whose others have numbers.
fn number_table(rows: [List<Text>]) -> Text {
  alignments = List.filled_by(rows[0].size, column => {
    if column == 0 { unicode.Align.left } else { unicode.Align.right }
  })

  unicode.format_table(rows, alignments)
}
