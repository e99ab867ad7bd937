import ./chemistry

fn moles(ion: Ion, numerator: Int, denominator: Int) -> Moles {
  Moles { ion, moles: Fraction.whole(numerator).over(Fraction.whole(denominator)) }
}

test "moles become whole numbers in the same proportions" {
  found = proportions([moles(chemistry.ferrous, 2, 3), moles(chemistry.ferric, 1, 5)])
  expect found.amounts.map(amount => "{amount.ion.name()} {amount.parts}") == ["Fe2+ 10", "Fe3+ 3"]
  expect found.parts_per_mole == natural(15)
  expect total(found.amounts) == natural(13)
  expect charge(found.amounts) == natural(29)
}
