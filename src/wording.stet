// The wording that the report and the table share, so that the two agree.
import printf
import ./amounts { Amount }
import ./balance { Balance, Formula }
import ./chemistry { Ion }
import ./ranking { Fit }
import ./style { Style }
import ./template { Count }

pub fn verdict(balanced: Balance, style: Style) -> Text {
  by_charge: Text = match balanced.outcome {
    :solved => "solved"
    :undetermined => "balanced with no Fe3+"
    :negative_ferric(gap) => "FLAGGED: needs Fe3+ = -{style.number(gap)}"
    :negative_ferrous(gap) => "FLAGGED: needs Fe2+ = -{style.number(gap)}"
  }

  if balanced.split is :by_charge { return by_charge }
  if balanced.outcome.is_flagged() { "{by_charge}; iron as measured" } else { "iron as measured" }
}

pub fn formula_text(fit: Fit, style: Style) -> Text {
  formula = fit.balance.formula
  var text = ""
  for at, filled in fit.filling.sites {
    text.add("{printable(fit.template.sites[at].name)}({ion_list(formula, filled.held, style)}) ")
  }

  text.add("O{count_text(fit.template.oxygens)}")
  text
}

pub fn left_over_text(fit: Fit, style: Style) -> Text? {
  if fit.score.left_over.is_zero() { return none }
  ion_list(fit.balance.formula, fit.filling.left_over, style)
}

fn ion_list(formula: Formula, held: [Amount], style: Style) -> Text {
  ions = ions_in(held)
  if ions.is_empty() { return "empty" }
  ions.map(ion => "{ion.name()} {style.number(formula.atoms_of(ion, held))}").join(", ")
}

pub fn ions_in(held: [Amount]) -> List<Ion> {
  // Every row and list of ions comes from here, so none leaves an ion out or shows one twice.
  claim every ion: Ion {
    result.count_of(ion) == if amounts.parts_of(held, ion) > 0 { 1 } else { 0 }
  }

  var ions = List<Ion>()
  for done, amount in held {
    invariant every ion: Ion {
      ions.count_of(ion) == if amounts.parts_of(held[..done], ion) > 0 { 1 } else { 0 }
    }

    if not amount.parts.is_zero() { ions.push_unique(amount.ion) }
  }

  ions
}

pub fn count_text(count: Count) -> Text { count.text().without_trailing_zeros() }

// Keeps a cell's line breaks and escape codes from disturbing the output.
pub fn printable(text: Str) -> Text { printf.replace_control_chars(text) }
