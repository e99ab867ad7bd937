import ./fixtures

// Fills the sites with whole atoms, and lists what each site holds and what's left over.
fn filled(cations: Str, site_lines: Str) -> Text {
  formula = Formula {
    amounts: amounts.scaled(fixtures.cations(cations), natural(1000)),
    scale: natural(1),
  }

  filling = fill(formula, fixtures.mineral("test", "oxygens 1; {site_lines}").sites)
  sites = filling.sites.map(site => {
    "[{listed(formula, site.held)}] {formula.atoms(site.empty).exact_text()} empty"
  })

  "{sites.join(", ")}, left [{listed(formula, filling.left_over)}]"
}

fn listed(formula: Formula, held: [Amount]) -> Text {
  held.map(amount => "{amount.ion.name()} {formula.atoms(amount.parts).exact_text()}").join(" ")
}

test "an ion that doesn't fit one site moves on to the next" {
  expect filled("SiO2=3 Al2O3=2", "site T 4: Si Al; site M 2: Al")
    == "[Si4+ 3 Al3+ 1] 0 empty, [Al3+ 1] 1 empty, left []"
}

test "the order of the sites decides which one goes short" {
  expect filled("MgO=2", "site B 1.5: Mg; site A 1.5: Mg")
    == "[Mg2+ 3/2] 0 empty, [Mg2+ 1/2] 1 empty, left []"
}

test "a site takes its ions in its own order, and not the analysis's" {
  expect filled("SiO2=3 Al2O3=2", "site T 4: Al Si") == "[Al3+ 2 Si4+ 2] 0 empty, left [Si4+ 1]"
}

test "an ion that no site lists is left over, even if there's room" {
  expect filled("FeO=1 Fe2O3=1 CaO=1", "site M 5: Fe3+") == "[Fe3+ 1] 4 empty, left [Fe2+ 1 Ca2+ 1]"
}

test "an ion that's listed twice is only placed once" {
  expect filled("Fe2O3=1 FeO=1", "site M 5: Fe2+ Fe Fe") == "[Fe2+ 1 Fe3+ 1] 3 empty, left []"
}
