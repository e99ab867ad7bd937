import unicode
import ./fixtures { whole_weights }
import ./readers { ditto_message, mistake_in, moles_in, read_samples }

test "weights become exact moles" {
  expect moles_in("sample,SiO2,Al2O3\na,40,20.4\n\"b, rim\",1,0\n")
    == ["a: SiO2=2/3 Al2O3=2/5", "b, rim: SiO2=1/60"]
  expect read_samples("sample,Al2O3\na,20.4")[0].readings[0].oxygen_moles().exact_text() == "3/5"
}

test "semicolons, decimal commas and empty rows and columns are accepted" {
  expect moles_in(";SiO2;Al2O3;\r\n;;;\r\n;40,0; 20,4;\r\n") == ["on line 3: SiO2=2/3 Al2O3=2/5"]
}

test "an oxide that wasn't detected counts as none" {
  cell = each("", "-", "n.d.", "BDL", "<0.01", "< 0.01", "0.00")
  expect moles_in("sample,SiO2,MgO\na,60,{cell}") == ["a: SiO2=1"]
}

test "water, halogens and totals are set aside" {
  sample = read_samples("sample,SiO2,H2O+,F,Cl,TOTAL\na,60,2.1,0.3,,62.4")[0]
  expect sample.readings.size == 1
  expect sample.unused == ["H2O+ 2.1", "F 0.3", "TOTAL 62.4"]
}

test "iron is given in parts or as a total, but never as both" {
  expect moles_in("sample,FeO,Fe2O3,FeOT\na,36,40,\nb,,,72")
    == ["a: FeO=1/2 Fe2O3=1/2", "b: FeOT=1"]
  expect mistake_in(read_samples, "sample,{each("FeO", "Fe2O3", "Fe2O3t")},FeO*\na,1,1")
    == "2: total iron is given beside other iron, so it would count twice"
}

test "each oxide column has its ion, even if it's empty, and iron has both at its first" {
  atomic_weights = weights.parse(whole_weights)
  (text, expected) = each(
    ("sample,MnO,FeO,H2O,,SiO2,Fe2O3,FeOT,Mn2O3\na,,,1,,60,,,", "Mn2+ Fe3+ Fe2+ Si4+ Mn3+"),
    ("sample,SiO2,Fe2O3T\na,60,1", "Si4+ Fe3+ Fe2+"),
    ("sample,SiO2\na,60", "Si4+"),
  )
  expect parse(text, atomic_weights).ions().map(ion => ion.name()).join(" ") == expected
}

test "a cell that isn't used is shown as it was typed" {
  expect read_samples("sample,SiO2,LOI,F\na,60,-0.4,trace")[0].unused == ["LOI -0.4", "F trace"]
  expect read_samples("sample,SiO2,F,Cl\na,60,<0.05,n.d.")[0].unused == ["F <0.05", "Cl n.d."]
}

test "every unused cell that isn't blank is shown, unless it could be two rows" (
  typed: Text,
  number: u8,
) {
  cell = each([typed, "{number}", "<{number}", "-{number}"] + detection.marks)
  quoted = "\"{cell.replace("\"", "\"\"")}\""
  text = "sample,SiO2,F\na,60,{quoted}"
  if cell.has(',') and (cell.has('\n') or cell.has('\r')) {
    expect mistake_in(read_samples, text) == "2: {ditto_message}"
    return
  }

  shown = read_samples(text)[0].unused
  trimmed = unicode.trim(cell)
  if trimmed.is_empty() { expect shown.is_empty() } else { expect shown == ["F {trimmed}"] }
}

test "a mistake in a sample is refused" {
  expect mistake_in(read_samples, "sample,SiO2\na,1\nb,1,2") == "3: expected 2 cells, but found 3"
  expect mistake_in(read_samples, "sample,SiO2,\na,1,2")
    == "2: \"2\" is in a column with no heading"
  expect mistake_in(read_samples, "sample,SiO2\na,0") == "2: the sample has no oxide above 0"
  expect mistake_in(read_samples, "sample,SiO2\na,-0.01")
    == "2: SiO2 has to be a plain number, 0 or more, and not \"-0.01\""
}

test "the lines inside a quoted cell don't decide the separator" {
  expect read_samples("sample,SiO2,F\na,60,\"\t\n\t\n\ta\"")[0].unused == ["F a"]
  name = "grain 4\ncore; dark\nrim; pale\nvein; white"
  expect read_samples("sample,SiO2\n\"{name}\",60")[0].name == name
}
