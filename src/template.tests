import ./fixtures { listed_charges, quartz }
import ./readers { mistake_in }

test "a template keeps the order of its sites and their ions" {
  text =
    "\u{feff}# Mine\r\n\r\nmineral odd one # note\r\n\tsite B 0.5 :Fe3+ Na+\r\n  oxygens 12.5\r\n"
  templates = parse("{text}site A 2: Mn\n{quartz}")
  expect templates.map(each => each.name) == ["odd one", "quartz"]
  expect templates[0].oxygens == 12.5
  expect templates[0].sites == [
    Site {
      name: "B",
      capacity: 0.5,
      occupants: [Occupant { element: "Fe", charge: 3 }, Occupant { element: "Na", charge: 1 }],
    },
    Site { name: "A", capacity: 2, occupants: [Occupant { element: "Mn", charge: none }] },
  ]
}

test "a site may be optional" {
  expect parse("{quartz}optional A 1: Na")[0].sites.map(site => site.is_optional) == [false, true]
}

test "an element with no charge stands for all its ions" {
  expect Occupant { element: "Fe", charge: none }.matches(each(chemistry.ferrous, chemistry.ferric))
  expect Occupant { element: "Fe", charge: 2 }.matches(chemistry.ferrous)
  expect not Occupant { element: "Fe", charge: 2 }.matches(chemistry.ferric)
  expect not Occupant { element: "F", charge: none }.matches(chemistry.ferric)
}

test "an incomplete or repeated template is refused" {
  expect mistake_in(parse, "# nothing") == "0: there are no templates"
  expect mistake_in(parse, "oxygens 2") == "1: expected \"mineral\" and a name first"
  expect mistake_in(parse, "mineral") == "1: the mineral needs a name"
  expect mistake_in(parse, "mineral a\noxygens 2") == "1: a has no sites"
  expect mistake_in(parse, "mineral a\nsite T 1: Si") == "1: a has no oxygen count"
  expect mistake_in(parse, quartz + quartz) == "4: quartz is listed twice"
  expect mistake_in(parse, "{quartz}oxygens 4") == "4: quartz already has an oxygen count"
  expect mistake_in(parse, "{quartz}site T 1: Al") == "4: quartz already has a site T"
  expect mistake_in(parse, "{quartz}sight M 1: Al")
    == "4: expected \"mineral\", \"oxygens\", \"cations\", \"site\", \"optional\" or \"ratio\""
}

test "a site needs a name, a capacity and ions" {
  expect mistake_in(parse, "{quartz}site {each("M 1 Al", "1: Al", "M 1:", "")}")
    == "4: {site_usage}"
}

test "a capacity is a number above 0, and is never rounded" {
  count = each("0", "-1", "two", "0.3333", "99999999999999999999")
  expect mistake_in(parse, "{quartz}site M {count}: Al").starts_with("4: \"{count}\" isn't a count")
}

test "a count can't have an exponent" {
  count = each("1e3", "2E0", "5e-1")
  expect mistake_in(parse, each("{quartz}site M {count}: Al", "\n\nmineral a\noxygens {count}"))
    == "4: \"{count}\" isn't a count of atoms in plain digits, such as 12.5"
}

test "a cations line may come anywhere in its template, and belongs to it alone" {
  var lines: List<Text> = ["mineral a", "oxygens 2", "site T 1: Si"]
  lines.insert(each(1..=3), "  cations 13\twithout Na  Fe Ca # as listed")
  expect parse("{lines.join("\n")}\n{quartz}").map(each => each.cations_line)
    == [CationsLine { count: 13, without: ["Na", "Fe", "Ca"] }, none]
  expect parse("{quartz}cations 7.125")[0].cations_line == CationsLine { count: 7.125, without: [] }
  expect mistake_in(parse, "cations 13\n{quartz}") == "1: expected \"mineral\" and a name first"
}

test "a second cations line is refused" {
  expect mistake_in(parse, "{quartz}cations 13 without Ca Na K\ncations 15")
    == "5: quartz already has a cation count"
}

test "a cations line is a count, and then nothing or \"without\" and elements" {
  rest =
    each("", "without Ca Na", "13 Ca Na K", "13 except Ca", "13 Without Ca", "13 without", "13 15")
  expect mistake_in(parse, "{quartz}cations {rest}") == "4: {cations_usage}"
}

test "a cations line's count is written like any other" {
  count = each("0", "-1", "two", "without", "0.3333", "1e1", "99999999999999999999")
  expect mistake_in(parse, "{quartz}cations {count}{each("", " without Ca")}")
    .starts_with("4: \"{count}\" isn't a count")
}

test "a cations line lists only plain elements" {
  word = each("Fe3+", "Na+", "na", "Na,", "OH", "without", "2")
  expect mistake_in(parse, "{quartz}cations 13 without Ca {word} K")
    == "4: \"{word}\" isn't a plain element, such as Ca or Fe"
}

test "a ratio line may come anywhere in its template, and belongs to it alone" {
  var lines: List<Text> = ["mineral a", "oxygens 2", "site T 1: Si"]
  lines.insert(each(1..=3), each("ratio Fo: Mg / Mg Fe2+", "\tratio Fo :Mg/Mg\tFe2+ # or Mg/Fe"))
  magnesium = Occupant { element: "Mg", charge: none }
  ferrous = Occupant { element: "Fe", charge: 2 }
  templates = parse("{lines.join("\n")}\n{quartz}")
  expect templates[0].ratios
    == [Ratio { name: "Fo", left: [magnesium], right: [magnesium, ferrous] }]
  expect templates[1].ratios.is_empty()
  expect mistake_in(parse, "ratio Fo: Mg / Mg\n{quartz}")
    == "1: expected \"mineral\" and a name first"
}

test "a ratio's name is any one word" {
  name = each("XMg", "Fe3+/Fe", "T", "100%", "été")
  expect parse("{quartz}ratio {name}: Si / Al")[0].ratios[0].name == name
}

test "a ratio's name may be repeated only in another template" {
  first = "{quartz}ratio Q: Si / Al\n"
  expect mistake_in(parse, "{first}ratio Q: Al / Si") == "5: quartz already has a ratio Q"
  expect mistake_in(parse, "{first}ratio q: Al / Si") == "none"
  expect mistake_in(parse, first + first.replace("quartz", "coesite")) == "none"
}

test "a ratio needs a name, a colon, one slash and ions on both sides" {
  rest = each(
    "",
    ": Mg / Fe",
    "Mg number: Mg / Fe",
    "Fo Mg / Fe",
    "Mg#: Mg / Fe",
    "Fo: Mg Fe",
    "Mg/Fe: Mg Fe",
    "Fo: Mg / Fe / Mn",
    "Fo: Mg // Fe",
    "Fo: / Fe",
    "Fo: Mg /",
  )
  expect mistake_in(parse, "{quartz}ratio {rest}") == "4: {ratio_usage}"
}

test "a misspelled ion is refused" {
  ion = each("mg", "Fe3", "Fe0+", "Fe9+", "Mg,", "OH")
  line = each("site M 1: {ion}", "ratio R: Si {ion} / Si", "ratio R: Si / Si {ion}")
  expect mistake_in(parse, quartz + line) == "4: \"{ion}\" isn't an ion, such as Mg or Fe3+"
}

fn lines_with(ion: Str) -> List<Text> {
  ["site M 1: Mn {ion}", "optional M 1: {ion} Mn", "ratio R: {ion} / Si", "ratio R: Si / Si {ion}"]
}

test "a listed element's ion is accepted for just its own charges, wherever it's named" {
  (element, charges) = each(listed_charges)
  digit = each("", "1", "2", "3", "4", "5", "6", "7", "8")
  ion = "{element}{digit}+"
  mistake = mistake_in(parse, quartz + each(lines_with(ion)))
  if charges.has(digit.to_int() else 1) {
    expect mistake == "none"
  } else {
    expect mistake.starts_with("4: \"{ion}\" gives {element} a charge")
  }
}

test "a plain element is accepted, and so is any charge on an element that isn't listed" {
  plain = listed_charges.map(((element, _)) => element)
  word = each(plain + List.filled_by(8, at => "Mn{at + 1}+") + ["Ti3+", "S6+", "B3+", "C4+"])
  expect mistake_in(parse, quartz + each(lines_with(word))) == "none"
}

test "a comment that ends in a lone CR doesn't swallow the next site" {
  expect mistake_in(parse, "{quartz}# the channel\rsite A 1: Na\n")
    == "4: a CR isn't followed by an LF"
}

test "no mix of line endings changes a template" {
  lines: List<Text> = ["mineral a", "site T 1: Si # first", "site A 1: Na", "oxygens 2"]
  var text = "", has_lone_cr = false
  for line in lines {
    ending = each("\n", "\r\n", "\r\r\n", "\r")
    if ending == "\r" { has_lone_cr = true }
    text.add("{line}{ending}")
  }

  if has_lone_cr {
    expect parse(text + quartz) fails Mistake { .. }
  } else {
    expect parse(text + quartz) == parse("{lines.join("\n")}\n{quartz}")
  }
}
