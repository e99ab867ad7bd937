import ./fixtures

// Works out a ratio for magnetite with some Mg and Mn, most of which has no site.
fn share_of(sides: Str) -> Text? {
  spinel = fixtures.mineral("spinel", "oxygens 4; site B 3: Fe3+; ratio R: {sides}")
  formula = balance.solve(fixtures.cations("FeO=10 MgO=1 MnO=1"), spinel, :pool).formula
  share(spinel.ratios[0], formula)?.exact_text()
}

test "a ratio counts the recalculated iron, and atoms that are left over" {
  expect share_of("Mg / Mg Fe2+") == "1/3"
  expect share_of("Fe3+ / Fe") == "4/5"
}

test "an ion that's matched twice on one side counts once" {
  iron = each("Fe", "Fe Fe2+", "Fe Fe", "Fe3+ Fe2+ Fe3+")
  expect share_of("Mg / {iron}") == "1/10"
  expect share_of("{iron} / Mg") == "10"
}

test "a ratio has no value if its right side is zero, and is zero if only its left is" {
  expect share_of("{each("Mg", "Ca")} / {each("Ca", "Mn3+")}") is none
  expect share_of("Ca / Mg") == "0"
}
