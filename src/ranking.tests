import ./fixtures { mineral }

fn candidates() -> List<Template> {
  [
    mineral("quartz", "oxygens 2; site T 1: Si"),
    mineral("enstatite", "oxygens 6; site T 2: Si; site M 2: Mg"),
    mineral("olivine", "oxygens 4; site T 1: Si; site M 2: Mg Fe2+"),
    mineral("coesite", "oxygens 8; site T 4: Si"),
  ]
}

// Lists each template's rank, name and misfit.
fn ranked(cations: Str, templates: [Template]) -> Text {
  fits = rank(fixtures.cations(cations), templates, :pool)
  numbers = rank_numbers(fits)
  List
    .filled_by(fits.size, at => {
      "{numbers[at]} {fits[at].template.name} {fits[at].score.misfit.exact_text()}"
    })
    .join(", ")
}

test "the misfit counts both left-over atoms and empty room" {
  expect ranked("SiO2=1 MgO=2", candidates())
    == "1 olivine 0, 2 enstatite 3/8, 3 quartz 3/2, 3 coesite 3/2"
}

test "templates that tie share a rank, whatever the size of their formulas" {
  expect ranked("SiO2=1", candidates()) == "1 quartz 0, 1 coesite 0, 3 enstatite 3/4, 4 olivine 1"
}

test "a flagged template still beats one that fits worse" {
  ilmenite = mineral("ilmenite", "oxygens 3; site B 1: Ti; site A 1: Fe")
  unflagged = mineral("unflagged", "oxygens 5; site M 3: Fe")
  expect ranked("TiO2=2 FeO=1", [unflagged, ilmenite]) == "1 ilmenite 3/10, 2 unflagged 4/3"
  expect rank(fixtures.cations("TiO2=2 FeO=1"), [unflagged, ilmenite], :pool)
      .map(fit => fit.balance.outcome.is_flagged())
    == [true, false]
}

test "room in an optional site isn't a misfit" {
  roomy = mineral("roomy", "oxygens 2; optional A 1: Na; site T 1: Si")
  strict = mineral("strict", "oxygens 2; site A 1: Na; site T 1: Si")
  expect ranked("SiO2=1", [strict, roomy]) == "1 roomy 0, 2 strict 1/2"
}

test "a flag breaks a tie" {
  flagged = mineral("flagged", "oxygens 1; site A 0.5: Mg")
  balanced = mineral("balanced", "oxygens 2; site A 1: Mg; site B 1: Ca")
  expect ranked("MgO=1", [flagged, balanced]) == "1 balanced 1, 2 flagged 1"
}

// Gives the chosen template's rank and name, and then those that it ties with.
fn standing_of(cations: Str, name: Text?, templates: [Template]) -> Text {
  found = standing(rank(fixtures.cations(cations), templates, :pool), name)
  "{found.rank} {found.fit.template.name} ({found.tied_with.join(" ")})"
}

test "a standing is the first template's, or the named one's among them all" {
  expect standing_of("SiO2=1", none, candidates()) == "1 quartz (coesite)"
  expect standing_of("SiO2=1", "coesite", candidates()) == "1 coesite (quartz)"
  expect standing_of("SiO2=1", "enstatite", candidates()) == "3 enstatite ()"
  expect standing_of("SiO2=1 MgO=2", "coesite", candidates()) == "3 coesite (quartz)"
}

test "an equal misfit isn't a tie if only one template is flagged" {
  flagged = mineral("flagged", "oxygens 1; site A 0.5: Mg")
  balanced = mineral("balanced", "oxygens 2; site A 1: Mg; site B 1: Ca")
  expect standing_of("MgO=1", none, [flagged, balanced]) == "1 balanced ()"
  expect standing_of("MgO=1", "flagged", [flagged, balanced]) == "2 flagged ()"
}
