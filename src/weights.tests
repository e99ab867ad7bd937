fn mass_of(formula: Str, weights: Str) -> Text? {
  oxide = Oxide.parse(formula)
  parse(weights).molar_mass(oxide)?.decimal_text(3)
}

test "a molar mass adds up the atomic weights" {
  expect mass_of("Al2O3", "element,weight\nO,15.999\nAl,26.982\n") == "101.961"
  expect mass_of("SiO2", "O,15.999\nAl,26.982\n") is none
}

test "a table may come from any spreadsheet" {
  expect mass_of("MgO", "\u{feff}Element;Weight\r\nO;15,999\r\n;\r\nMg; 24,305\r\n") == "40.304"
  expect mass_of("MgO", "O;15,999\nMg;24,305") == "40.304"
  expect mass_of("MgO", "O\t15.999\nMg\t24.305") == "40.304"
}

test "a mistake is reported with its line" {
  expect parse(each("O,16\nSi", "O,16\nSi,28,1", "O,16\nsi,28", "O,16\nO,16")) fails Mistake {
    line: some(2),
    ..,
  }

  expect parse(each("O,16\nSi,0", "O,16\nSi,-28", "O,16\nSi,", "O,16\n\"Si,28")) fails Mistake {
    line: some(2),
    ..,
  }

  expect parse(each("", "Si,28")) fails Mistake { message: "there's no atomic weight for O", .. }
}
