// Works out a whole report or table by the textbook recipe in README.md, slowly and exactly. It
// shares no code with the program, and doesn't line up its tables.
import ./cases { Analysis, Case, CationsLine, Component, Listed, Mineral, RatioLine, RatioName }
import ./rational { Rational, rational, sum }

data Share { ion: Component, amount: Rational }

fn total(shares: [Share]) -> Rational { sum(shares.map(share => share.amount)) }

fn amount_of(shares: [Share], ion: Component) -> Rational {
  total(shares.filter(share => share.ion == ion))
}

fn scaled(shares: [Share], factor: Rational) -> List<Share> {
  shares.map(share => Share { ion: share.ion, amount: share.amount.times(factor) })
}

fn with_oxygens(shares: [Share], oxygens: Rational) -> List<Share> {
  found = sum(shares.map(share => share.amount.times(rational(share.ion.charge, 2))))
  scaled(shares, oxygens.over(found))
}

// Keeps all the iron, puts it last, and makes this much of it Fe3+.
fn with_ferric(shares: [Share], ferric: Rational) -> List<Share> {
  iron = total(shares.filter(share => share.ion.element == "Fe"))
  shares.filter(share => share.ion.element != "Fe")
    + [Share { ion: :ferric, amount: ferric }, Share { ion: :ferrous, amount: iron.minus(ferric) }]
}

// `asked` is the formula that charge balance asks for, in which an iron may be negative. `line` is
// the `cations` line that it was scaled by.
data Solution {
  trial_cations: Rational,
  line: CationsLine?,
  asked: List<Share>,
  atoms: List<Share>,
  is_measured: Bool,
}

fn counted(shares: [Share], line: CationsLine) -> Rational {
  total(shares.filter(share => not line.elements().has(share.ion.element)))
}

fn charge_of(shares: [Share]) -> Rational {
  sum(shares.map(share => share.amount.times(rational(share.ion.charge))))
}

fn on_named_cations(pooled: [Share], mineral: Mineral, line: CationsLine) -> List<Share> {
  at_scale = scaled(pooled, mineral.count_in(line).over(counted(pooled, line)))
  with_ferric(at_scale, rational(2).times(mineral.oxygens()).minus(charge_of(at_scale)))
}

fn on_sites(trial: [Share], mineral: Mineral) -> List<Share> {
  found = total(trial)
  required = sum(mineral.sites.filter(site => not site.is_optional).map(site => site.capacity()))
  ideal = if found.is_below(required) { required } else { least(found, capacity(mineral)) }

  // This is Droop's equation.
  ferric = rational(2).times(mineral.oxygens()).times(rational(1).minus(ideal.over(found)))
  with_ferric(scaled(trial, ideal.over(found)), ferric)
}

fn solve(moles: [Share], mineral: Mineral, is_measured: Bool) -> Solution {
  oxygens = mineral.oxygens()
  pooled = with_ferric(moles, rational(0))
  trial = with_oxygens(pooled, oxygens)
  has_only_listed =
    moles.all(share => mineral.cations is some(each) and each.elements().has(share.ion.element))
  line: CationsLine? = if has_only_listed { none } else { mineral.cations }
  asked = match line {
    some(named) => on_named_cations(pooled, mineral, named)
    none => on_sites(trial, mineral)
  }

  atoms = match negative_iron(asked)?.ion {
    _ if is_measured => with_oxygens(with_ferric(moles, amount_of(moles, :ferric)), oxygens)
    none => asked
    some(:ferric) => trial
    else => with_oxygens(with_ferric(pooled, amount_of(pooled, :ferrous)), oxygens)
  }

  Solution { trial_cations: total(trial), line, asked, atoms, is_measured }
}

fn negative_iron(asked: [Share]) -> Share? {
  asked.filter(share => share.amount.sign() < 0).first()
}

fn least(a: Rational, b: Rational) -> Rational {
  if a.is_below(b) { a } else { b }
}

fn capacity(mineral: Mineral) -> Rational { sum(mineral.sites.map(site => site.capacity())) }

data Fit {
  name: Text,
  mineral: Mineral,
  solution: Solution,
  held: List<List<Share>>,
  left_over: List<Share>,
  unfilled: Rational,
  misfit: Rational,
}

fn fits_of(moles: [Share], analysis: Analysis, case: Case) -> List<Fit> {
  has_measured_iron = case.wants_measured_iron and analysis.has_both_irons()
  List.filled_by(case.minerals.size, at => {
    fit_of(solve(moles, case.minerals[at], has_measured_iron), "m{at}", case.minerals[at])
  })
}

fn fit_of(solution: Solution, name: Str, mineral: Mineral) -> Fit {
  var left_over = copy solution.atoms, held = List<List<Share>>(), unfilled = rational(0)
  by_falling_charge =
    List.filled_by(left_over.size, at => at).sorted_by(at => -left_over[at].ion.charge)
  for site in mineral.sites {
    var room = site.capacity(), taken = List<Share>()
    for listed in site.listed {
      for at in by_falling_charge {
        edit share = left_over[at]
        if listed.word() != share.ion.element and listed.word() != share.ion.ion() { continue }
        amount = least(room, share.amount)
        taken.push(Share { ion: share.ion, amount })
        share.amount = share.amount.minus(amount)
        room = room.minus(amount)
      }
    }

    held.push(taken)
    if not site.is_optional { unfilled = unfilled.plus(room) }
  }

  misfit = total(left_over).plus(unfilled).over(capacity(mineral))
  Fit { name, mineral, solution, held, left_over, unfilled, misfit }
}

fn Fit.is_flagged(self) -> Bool { negative_iron(@solution.asked) is not none }

fn Fit.is_undetermined(self) -> Bool {
  @solution.line is none
    and not @is_flagged()
    and @solution.trial_cations.is_below(capacity(@mineral))
}

fn Fit.beats(self, other: Fit) -> Bool {
  if @misfit != other.misfit { return @misfit.is_below(other.misfit) }
  other.is_flagged() and not @is_flagged()
}

fn Fit.atoms_listed(self, side: [Listed]) -> Rational {
  words = side.map(listed => listed.word())
  total(@solution.atoms.filter(share => words.has(share.ion.element) or words.has(share.ion.ion())))
}

fn Fit.percent_for(self, line: RatioLine) -> Rational? {
  right = @atoms_listed(line.right)
  if right.sign() == 0 { none } else { rational(100).times(@atoms_listed(line.left)).over(right) }
}

// Collects the report's lines, leaving out the blank ones.
type Page { is_exact: Bool, lines: List<Text> = [] }

fn Page.number(self, value: Rational, places: Size = 4) -> Text {
  if @is_exact { value.exact() } else { value.rounded(places) }
}

pub fn report(case: Case) -> List<Text> {
  var page = Page { is_exact: case.is_exact }
  for at, analysis in case.analyses {
    page.lines.push("== Sample s{at} ==")
    moles = page.add_moles(analysis, case.columns())
    fits = fits_of(moles, analysis, case)
    ranked = page.add_ranking(fits)
    for fit in ranked.first_items(case.top() else fits.size) {
      if case.mineral() is some(name) and name != fit.name { continue }
      page.add_balance(fit, total(moles))
      page.add_sites(fit)
      page.add_formula(fit)
      page.add_ratios(fit)
    }
  }

  page.lines
}

// Returns the cation moles.
fn Page.add_moles(edit self, analysis: Analysis, columns: [Component]) -> List<Share> {
  @lines.push("Oxide Weight % Molar mass Cation moles Oxygen moles")
  var moles = List<Share>(), weights = rational(0), all_oxygens = rational(0)
  for column in columns {
    weight = analysis.weight_percent(column) else continue
    cations = weight.over(column.molar_mass()).times(rational(column.cations))
    oxygens = cations.times(rational(column.charge, 2))
    masses = "{@number(weight, 3)} {@number(column.molar_mass(), 3)}"
    @lines.push("{column.heading} {masses} {@number(cations, 5)} {@number(oxygens, 5)}")
    moles.push(Share { ion: column, amount: cations })
    weights = weights.plus(weight)
    all_oxygens = all_oxygens.plus(oxygens)
  }

  @lines.push("Total {@number(weights, 3)} {@number(total(moles), 5)} {@number(all_oxygens, 5)}")
  if weights.is_below(rational(80)) or rational(105).is_below(weights) {
    @lines.push(
      "WARNING: the oxides total {@number(weights, 3)}, outside 80 to 105. Check the weights."
    )
  }

  moles
}

// Returns the fits in their ranked order.
fn Page.add_ranking(edit self, fits: [Fit]) -> List<Fit> {
  @lines.push("Rank Template Misfit Left over Unfilled Charge balance")
  ranks = fits.map(fit => rank_of(fit, fits))
  var ranked = List<Fit>()
  for rank in 1..=fits.size {
    for at, fit in fits {
      if ranks[at] != rank { continue }
      misfit = @number(fit.misfit.times(rational(100)), 2)
      atoms = "{@number(total(fit.left_over))} {@number(fit.unfilled)}"
      @lines.push("{rank} {fit.name} {misfit}% {atoms} {@verdict(fit)}")
      ranked.push(fit)
    }
  }

  ranked
}

fn Page.verdict(self, fit: Fit) -> Text {
  match negative_iron(fit.solution.asked) {
    some(iron) => {
      suffix = if fit.solution.is_measured { "; iron as measured" } else { "" }
      "FLAGGED: needs {iron.ion.ion()} = {@number(iron.amount)}{suffix}"
    }
    none if fit.solution.is_measured => "iron as measured"
    none => if fit.is_undetermined() { "balanced with no Fe3+" } else { "solved" }
  }
}

fn Page.add_balance(edit self, fit: Fit, moles: Rational) {
  cations = total(fit.solution.atoms)
  @lines.push("-- {fit.name} --")
  if fit.is_flagged() or not fit.solution.is_measured { @add_iron_steps(fit) }
  if fit.solution.is_measured {
    oxygens = fit.mineral.oxygens_text()
    @lines.push("With iron as measured, {oxygens} oxygens balance {@number(cations)} cations.")
  } else if fit.is_flagged() {
    @lines.push("The formula is scaled to the oxygens instead, and has {@number(cations)} cations.")
  }

  @lines.push("Atoms = cation moles x {@number(cations.over(moles))}")
}

fn Page.add_iron_steps(edit self, fit: Fit) {
  oxygens = fit.mineral.oxygens_text()
  trial_cations = @number(fit.solution.trial_cations)
  @lines.push("With all iron as Fe2+, {oxygens} oxygens balance {trial_cations} cations.")
  if fit.is_undetermined() {
    @lines.push(
      "That leaves room in the optional sites, so Fe3+ can't be found, and is taken as 0."
    )
  } else {
    @add_split(fit.solution, fit.mineral.oxygens())
  }

  if negative_iron(fit.solution.asked) is some(iron) {
    direction = if iron.ion is :ferric { "high" } else { "low" }
    gap = "{@number(iron.amount.times(rational(-1)))} too {direction}"
    @lines.push(
      "FLAGGED: iron can't be negative. Even with no {iron.ion.ion()}, the charge is {gap}."
    )
  }
}

fn Page.add_split(edit self, solution: Solution, oxygens: Rational) {
  asked = solution.asked
  pooled = with_ferric(asked, rational(0))
  cations = match solution.line {
    some(line) => "{@number(counted(asked, line))} cations{line.suffix()}"
    none => "the sites' {@number(total(asked))} cations"
  }

  charge = @number(charge_of(pooled))
  iron = @number(amount_of(pooled, :ferrous))
  needed = @number(oxygens.times(rational(2)))
  @lines.append([
    "Scaled to {cations}, the charge is {charge} and the iron is {iron}.",
    "Fe3+ = the oxygens' charge of {needed} - {charge} = {@number(amount_of(asked, :ferric))}",
    "Fe2+ = {iron} - Fe3+ = {@number(amount_of(asked, :ferrous))}",
  ])
}

fn Page.add_sites(edit self, fit: Fit) {
  sites = fit.mineral.sites
  names = List.filled_by(sites.size, at => {
    if sites[at].is_optional { "S{at} (optional)" } else { "S{at}" }
  })

  @lines.push("Ion Atoms {names.join(" ")} Left over")
  var columns: List<List<Share>> = [fit.solution.atoms]
  columns.extend(fit.held)
  columns.push(fit.left_over)
  for charge in reverse 1..5 {
    for share in fit.solution.atoms {
      if share.ion.charge != charge or share.amount.sign() == 0 { continue }
      @add_row(share.ion.ion(), columns.map(column => amount_of(column, share.ion)))
    }
  }

  @add_row("Total", columns.map(column => total(column)))
  @add_row(
    "Empty",
    List.filled_by(sites.size, at => sites[at].capacity().minus(total(fit.held[at]))),
  )
  @add_row("Capacity", sites.map(site => site.capacity()))
}

fn Page.add_row(edit self, label: Str, values: [Rational]) {
  cells = values.map(value => if value.sign() == 0 { Text("-") } else { @number(value) })
  @lines.push("{label} {cells.join(" ")}")
}

fn Page.formula(self, fit: Fit) -> Text {
  sites = List.filled_by(fit.held.size, at => "S{at}({@listed(fit.held[at]) else "empty"})")
  "{sites.join(" ")} O{fit.mineral.oxygens_text()}"
}

fn Page.add_formula(edit self, fit: Fit) {
  @lines.push("Formula: {@formula(fit)}")
  if @listed(fit.left_over) is some(ions) { @lines.push("Left over: {ions}") }
}

fn Page.add_ratios(edit self, fit: Fit) {
  values = fit.mineral.ratios().map(line => match fit.percent_for(line) {
    some(percent) => "{line.name.name} {@number(percent, 2)}%"
    none => "{line.name.name} -"
  })

  if not values.is_empty() { @lines.push("Ratios: {values.join(", ")}") }
}

fn Page.listed(self, shares: [Share]) -> Text? {
  present = shares.filter(share => share.amount.sign() != 0)
  if present.is_empty() { return none }
  present.map(share => "{share.ion.ion()} {@number(share.amount)}").join(", ")
}

// A sample's row in the table.
data Entry { analysis: Analysis, moles: List<Share>, fit: Fit, rank: Int, tied: List<Text> }

fn entry_for(analysis: Analysis, case: Case) -> Entry {
  var unprinted = Page { is_exact: true }
  moles = unprinted.add_moles(analysis, case.columns())
  fits = fits_of(moles, analysis, case)
  name = case.mineral() else unprinted.add_ranking(fits)[0].name
  fit = fits.filter(each => each.name == name)[0]
  rank = rank_of(fit, fits)
  tied = fits.filter(each => each.name != name and rank_of(each, fits) == rank)
  Entry { analysis, moles, fit, rank, tied: tied.map(each => each.name) }
}

fn rank_of(fit: Fit, fits: [Fit]) -> Int { 1 + fits.count(other => other.beats(fit)) }

// Returns each row's cells, beside their headings.
pub fn results(case: Case) -> List<List<(Text, Text)>> {
  page = Page { is_exact: case.is_exact }
  entries = case.analyses.map(analysis => entry_for(analysis, case))
  var names = List<RatioName>()
  for at, mineral in case.minerals {
    if entries.all(entry => entry.fit.name != "m{at}") { continue }
    for line in mineral.ratios() { names.push_unique(line.name) }
  }

  List.filled_by(entries.size, at => page.cells("s{at}", entries[at], case.columns(), names))
}

fn Page.cells(
  self,
  sample: Str,
  entry: Entry,
  columns: [Component],
  names: [RatioName],
) -> List<(Text, Text)> {
  fit = entry.fit
  var cells: List<(Text, Text)> = [
    ("sample", sample),
    ("mineral", fit.name),
    ("rank", "{entry.rank}"),
    ("tied with", entry.tied.join("; ")),
    ("misfit %", @number(fit.misfit.times(rational(100)), 2)),
    ("charge balance", @verdict(fit)),
  ]
  cells.append(@weight_cells(entry))

  for at, column in columns {
    if column.element == "Fe" and columns[..at].any(earlier => earlier.element == "Fe") { continue }
    ions: List<Component> = if column.element == "Fe" { [:ferric, :ferrous] } else { [column] }
    for ion in ions {
      cells.push((ion.ion(), @number(amount_of(fit.solution.atoms, ion))))
    }
  }

  for name in names {
    var cell = ""
    for line in fit.mineral.ratios() {
      if line.name == name and fit.percent_for(line) is some(percent) { cell = @number(percent, 2) }
    }

    cells.push(("{name.name} %", cell))
  }

  cells.push(("formula", @formula(fit)))
  cells.push(("left over", @listed(fit.left_over) else ""))
  cells
}

fn Page.weight_cells(self, entry: Entry) -> List<(Text, Text)> {
  // Each ion's atoms are scaled back to its moles in 100 g, and weighed as its oxide.
  moles = scaled(entry.fit.solution.atoms, total(entry.moles).over(total(entry.fit.solution.atoms)))
  weights = moles.map(share => Share {
    ion: share.ion,
    amount: share.amount.times(share.ion.molar_mass()).over(rational(share.ion.cations)),
  })

  given = sum(Component.all.filter_map(column => entry.analysis.weight_percent(column)))
  is_far = given.is_below(rational(80)) or rational(105).is_below(given)
  [
    ("total", @number(given, 3)),
    ("warning", if is_far { "total outside 80 to 105" } else { "" }),
    ("FeO", @number(amount_of(weights, :ferrous), 3)),
    ("Fe2O3", @number(amount_of(weights, :ferric), 3)),
    ("new total", @number(total(weights), 3)),
  ]
}
