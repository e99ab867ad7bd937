// Elements, ions and oxides, and how they're written.

// No element gives up more than eight electrons to oxygen.
pub const max_charge = 8

pub type Charge = Int where 1 <= it <= max_charge
pub type Subscript = Int where 1 <= it <= 9

pub data Ion { element: Text, charge: Charge }

pub type Oxide {
  pub readonly ion: Ion,
  pub readonly cations: Subscript,
  pub readonly oxygens: Subscript,
} where cations * ion.charge == 2 * oxygens
  claim can_have(@ion.element, @ion.charge)

pub const ferrous = Ion { element: "Fe", charge: 2 }
pub const ferric = Ion { element: "Fe", charge: 3 }
pub const feo = Oxide { ion: ferrous, cations: 1, oxygens: 1 }
pub const fe2o3 = Oxide { ion: ferric, cations: 2, oxygens: 3 }

// The lowest and highest charge that an element may have.
table charge_range(element: Str) -> (Charge, Charge) {
  "Li" or "Na" or "K"          => (1, 1)
  "Mg" or "Ca" or "Sr" or "Ba" => (2, 2)
  "Al"                         => (3, 3)
  "Si"                         => (4, 4)
  "Fe"                         => (2, 3)
  else                         => (1, max_charge)
}

pub fn can_have(element: Str, charge: Charge) -> Bool {
  (lowest, highest) = charge_range(element)
  lowest <= charge <= highest
}

pub fn Ion.is_iron(self) -> Bool {
  // The claims about charge balance call this too, so they wouldn't notice a slip in it.
  claim result == (@element == ferrous.element) and result == (@element == ferric.element)

  @element == "Fe"
}

pub fn Ion.name(self) -> Text {
  if @charge == 1 { "{@element}+" } else { "{@element}{@charge}+" }
}

// Splits an element's symbol off the front of the text, and returns it and the rest.
pub fn cut_element(text: Str) -> (Str, Str)? {
  if try text.get(0) is not 'A'..='Z' { return none }
  size = if text.get(1) is some('a'..='z') { 2 } else { 1 }
  (text[..size], text[size..])
}

pub fn is_element(text: Str) -> Bool { cut_element(text) is some((_, "")) }

// Reads a formula such as SiO2 or Al2O3. Its cations must all have one charge, so Fe3O4 is refused,
// and iron has to be FeO or Fe2O3.
pub fn Oxide.parse(text: Str) -> Oxide? {
  (element, rest) = try cut_element(text)
  (before_oxygen, after_oxygen) = rest.cut('O')
  cations = try parse_subscript(before_oxygen)
  oxygens = try parse_subscript(try after_oxygen)
  if element == "O" or 2 * oxygens % cations != 0 { return none }

  ion = Ion { element, charge: try Charge.of(2 * oxygens / cations) }
  if ion.is_iron() and ion != ferrous and ion != ferric { return none }
  Oxide { ion, cations, oxygens }
}

fn parse_subscript(text: Str) -> Subscript? {
  if text.is_empty() { return 1 }
  if text.size > 1 { return none }
  Subscript.of(try text.parse_digits(10))
}
