test "an oxide's formula gives its cation's charge" {
  expect Oxide.parse("Al2O3")
    == Oxide { ion: Ion { element: "Al", charge: 3 }, cations: 2, oxygens: 3 }
  expect Oxide.parse("FeO")?.ion == ferrous
  expect Oxide.parse("Fe2O3")?.ion == ferric
  expect Oxide.parse("K2O")?.ion.name() == "K+"
  expect Oxide.parse("P2O5")?.ion.name() == "P5+"
  expect Oxide.parse("CoO")?.ion.name() == "Co2+"
  expect Oxide.parse("CO2")?.ion.name() == "C4+"
  expect Oxide.parse("OsO4")?.ion.name() == "Os8+"
}

test "anything else isn't an oxide" {
  expect Oxide.parse(each("", "Si", "sio2", "Si02", "SiO0", "SiO22", "SiO₂", "OO", "O2")) is none
  expect Oxide.parse(each("Fe3O4", "FeO3", "SiO9", "NaO", "CaCO3")) is none
}
