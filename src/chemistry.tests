test "an oxide's formula gives its cation's charge" {
  expect Oxide.parse("Al2O3")
    == Oxide { ion: Ion { element: "Al", charge: 3 }, cations: 2, oxygens: 3 }
  expect Oxide.parse("FeO").ion == ferrous
  expect Oxide.parse("Fe2O3").ion == ferric
  expect Oxide.parse("K2O").ion.name() == "K+"
  expect Oxide.parse("P2O5").ion.name() == "P5+"
  expect Oxide.parse("CoO").ion.name() == "Co2+"
  expect Oxide.parse("CO2").ion.name() == "C4+"
  expect Oxide.parse("OsO4").ion.name() == "Os8+"
}

test "anything else isn't an oxide" {
  text = each("", "Si", "sio2", "Si02", "SiO0", "SiO22", "SiO₂", "OO", "O2", "CaCO3")
  expect Oxide.parse(text) fails :other
}

test "a charge is only wrong if no mix of the element's ions makes it up" {
  expect Oxide.parse(each("Fe3O4", "Mn3O4", "MnO9")) fails :other
  expect Oxide.parse(each("FeO3", "Fe3O2", "Fe3O5")) fails :wrong_charge("Fe")
  expect Oxide.parse("SiO9") fails :wrong_charge("Si")
  expect Oxide.parse("NaO") fails :wrong_charge("Na")
}
