import ./fixtures { listed_charges }
import ./readers { mistake_in, moles_in, read_samples }

test "a mistake in the header is refused" {
  expect mistake_in(read_samples, "sample,SiO2") == "0: expected a header and at least one sample"
  expect mistake_in(read_samples, "SiO2,MgO\n40,60")
    == "1: the first column has to hold the samples' names"
  expect mistake_in(read_samples, "sample,SiO2,SiO2\na,1,1") == "1: SiO2 has two columns"
  expect mistake_in(read_samples, "sample,NiO\na,1") == "1: there's no atomic weight for Ni"
  heading = each("Si02", "Fe3O4", "MgOT")
  expect mistake_in(read_samples, "sample,{heading}\na,1")
    .starts_with("1: \"{heading}\" isn't an oxide")
}

test "a wrong charge is reported first, then the names' column, then the others from the left" {
  (header, start) = each(
    ("SiO2,Si02,NiO,NaO", "\"NaO\" gives Na"),
    ("KO,Si02,NiO,NaO", "\"KO\" gives K"),
    ("SiO2,Si02,NiO,MgO", "the first column has to hold"),
    ("Ti02,Si02,NiO,MgO", "\"Ti02\" seems to hold weights"),
    ("sample,Si02,NiO,MgO", "\"Si02\" isn't an oxide"),
    ("sample,NiO,Si02,MgO", "there's no atomic weight for Ni"),
    ("sample,MgO,MgO,Si02", "MgO has two columns"),
    ("sample,MgO,Si02,MgO", "\"Si02\" isn't an oxide"),
  )
  expect mistake_in(read_samples, "{header}\n5,5,5,5").starts_with("1: {start}")
}

test "H2O is an oxide when it comes first, though it isn't used elsewhere" {
  expect mistake_in(read_samples, "H2O,SiO2\na,60")
    == "1: the first column has to hold the samples' names"
  expect moles_in("{each("H2O+", "Total")},SiO2\na,60") == ["a: SiO2=1"]
}

test "a repeated column is refused, however it's spelled and even if it isn't used" {
  (first, second) = each(("H2O", "H2O"), ("Total", "TOTAL"), ("FeOT", "FeO*"), ("MgO", "Mg2O2"))
  expect mistake_in(read_samples, "sample,{first},SiO2,{second}\na,1,1,")
    == "1: {second} has two columns"
  expect mistake_in(read_samples, "sample,H2O+,,SiO2,,H2O-\na,1,,1,,1") == "none"
}

test "a mistyped oxide isn't taken for the samples' names" {
  heading = each("Si02", "SiO₂", "SiO2 (wt%)", "Fe3O4", "FeOtot")
  expect mistake_in(read_samples, "{heading},FeO\n29.5,70.5")
    == "1: \"{heading}\" seems to hold weights. Put the samples' names first, headed \"sample\""
}

type Slip = lower_case | upper_case | zero_for_o | with_unit | with_suffix | element_only
type Hundredths = Int where 200 <= it <= 10_000

fn Slip.applied_to(self, heading: Str) -> Text {
  match self {
    :lower_case => heading.lower_ascii()
    :upper_case => heading.upper_ascii()
    :zero_for_o => heading.replace("O", "0")
    :with_unit => "wt% {heading}"
    :with_suffix => "{heading}_calc"
    :element_only => heading[..2]
  }
}

test "no column of weights is lost, however it's headed" (
  slips: List<Slip>,
  first: Hundredths,
  others: List<Hundredths?>,
) {
  var heading = Text(each("SiO2", "Al2O3", "MnO"))
  for slip in slips { heading = slip.applied_to(heading) }

  var text = "{heading};MgO\n{F64(first) / 100.0};50\n"
  for weight in others {
    text.add(if weight is some(found) { "{F64(found) / 100.0};50\n" } else { "n.d.;50\n" })
  }

  expect read_samples(text.replace(".5", each(".5", ",5"))) fails Mistake { line: some(1), .. }
}

test "samples may be named by numbers" {
  heading = each("", "sample", "Sample_ID", "No.", "Pt#", "Spot", "analysis number")
  expect moles_in("{heading},SiO2\n7.1,60\n12,30") == ["7.1: SiO2=1", "12: SiO2=1/2"]
}

test "names that count from 1, or aren't all numbers, may have any heading" {
  expect moles_in("Muestra,SiO2\n1,60\n2,30") == ["1: SiO2=1", "2: SiO2=1/2"]
  expect moles_in("Muestra,SiO2\n7.1,60\n7b,30") == ["7.1: SiO2=1", "7b: SiO2=1/2"]
  expect moles_in("Muestra,SiO2\n,60") == ["on line 2: SiO2=1"]
}

test "a mistyped first column passes for names with a word, a negative number or an exponent" {
  cell = each("tr", "-0.01", "1E-05")
  expect moles_in("Ti02,SiO2\n0.4,60\n{cell},30") == ["0.4: SiO2=1", "{cell}: SiO2=1/2"]
}

// Writes the simplest oxide in which the element has this charge.
fn oxide_of(element: Str, charge: Int) -> Text {
  formula = if charge % 2 == 0 { "{element}O{charge / 2}" } else { "{element}2O{charge}" }
  formula.replace("O1", "O")
}

test "a listed element's heading is accepted for just its own charges, even over an empty column" {
  (element, charges) = each(listed_charges)
  charge = each(1..=9)
  heading = oxide_of(element, charge)
  mistake = mistake_in(read_samples, "sample,ZnO,{heading}\na,50,{each("50", "")}")
  if charges.has(charge) {
    expect mistake == "none"
  } else {
    expect mistake.starts_with("1: \"{heading}\" gives {element} a charge")
  }
}

test "a heading with a wrong charge doesn't pass for names, whatever is under it" {
  (element, charges) = each(listed_charges)
  charge = each(1..=9)
  if charges.has(charge) { return }

  heading = oxide_of(element, charge)
  mistake = mistake_in(read_samples, "{heading},ZnO\n{each("5.5", "1", "tr", "")},50")
  expect mistake.starts_with("1: \"{heading}\" ")
}

test "nor does total iron with a wrong charge, or a charge that isn't whole" {
  heading = each("FeO2T", "Fe2O*", "FeO3t", "Na3O", "Al3O4", "SiO9")
  mistake = mistake_in(read_samples, each("{heading},ZnO\ntr,50", "sample,ZnO,{heading}\na,50,"))
  expect mistake.starts_with("1: \"{heading}\" gives ")
}

test "other elements may have any charge" {
  heading = oxide_of(each("Mn", "Ti", "S", "Os"), each(1..=8))
  expect mistake_in(read_samples, "sample,{heading}\na,50") == "none"
}
