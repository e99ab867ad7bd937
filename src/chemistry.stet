// Elements, ions and oxides, and how they're written.

// No element gives up more than eight electrons to oxygen.
pub const max_charge = 8

pub type Charge = Int where 1 <= it <= max_charge
pub type Subscript = Int where 1 <= it <= 9

pub data Ion { element: Text, charge: Charge }

pub type Oxide {
  pub readonly ion: Ion,
  pub readonly cations: Subscript,
  pub readonly oxygens: Subscript,
} where cations * ion.charge == 2 * oxygens
  claim can_have(@ion.element, @ion.charge)

pub const ferrous = Ion { element: "Fe", charge: 2 }
pub const ferric = Ion { element: "Fe", charge: 3 }
pub const feo = Oxide { ion: ferrous, cations: 1, oxygens: 1 }
pub const fe2o3 = Oxide { ion: ferric, cations: 2, oxygens: 3 }

// The lowest and highest charge that an element may have, if its charges are checked.
table charge_range(element: Str) -> (Charge, Charge)? {
  "Li" or "Na" or "K"          => (1, 1)
  "Mg" or "Ca" or "Sr" or "Ba" => (2, 2)
  "Al"                         => (3, 3)
  "Si"                         => (4, 4)
  "Fe"                         => (2, 3)
  else                         => none
}

// Whether one of the element's ions can have this charge.
pub fn can_have(element: Str, charge: Int) -> Bool {
  (lowest, highest) = charge_range(element) else return true
  lowest <= charge <= highest
}

// Words the refusal of an oxide or an ion, as it was typed, whose element can't have its charge.
pub fn wrong_charge_message(typed: Str, element: Str) -> Text {
  charges = List.filled_by(max_charge, at => at + 1).filter(charge => can_have(element, charge))
  names = charges.map(charge => Ion { element, charge }.name())
  "\"{typed}\" gives {element} a charge that it can't have. Expected {names.join(" or ")}"
}

pub fn Ion.is_iron(self) -> Bool {
  // The claims about charge balance call this too, so they wouldn't notice a slip in it.
  claim result == (@element == ferrous.element) and result == (@element == ferric.element)

  @element == "Fe"
}

pub fn Ion.name(self) -> Text {
  if @charge == 1 { "{@element}+" } else { "{@element}{@charge}+" }
}

// Splits an element's symbol off the front of the text, and returns it and the rest.
pub fn cut_element(text: Str) -> (Str, Str)? {
  if try text.get(0) is not 'A'..='Z' { return none }
  size = if text.get(1) is some('a'..='z') { 2 } else { 1 }
  (text[..size], text[size..])
}

pub fn is_element(text: Str) -> Bool { cut_element(text) is some((_, "")) }

// Why a text isn't an oxide. A wrong charge is one that no mix of the element's ions can make up,
// as in NaO. So Fe3O4, which is such a mix, is among the others.
pub type NotAnOxide = wrong_charge(element: Text) | other

// Reads a formula such as SiO2 or Al2O3, whose cations all have one charge.
pub fn Oxide.parse(text: Str) -> Oxide {
  (element, cations, oxygens) = split_formula(text) else fail NotAnOxide.other

  // If the oxygens' charge doesn't divide evenly, some cations have one more than the rest.
  lower = 2 * oxygens / cations
  higher = (2 * oxygens).ceil_div(cations)
  if not (can_have(element, lower) and can_have(element, higher)) {
    fail NotAnOxide.wrong_charge(element)
  }

  if element == "O" or lower != higher { fail NotAnOxide.other }
  charge = Charge.of(lower) else fail NotAnOxide.other
  Oxide { ion: Ion { element, charge }, cations, oxygens }
}

// Returns a formula's element, and its numbers of cations and oxygens.
fn split_formula(text: Str) -> (Str, Subscript, Subscript)? {
  (element, rest) = try cut_element(text)
  (before_oxygen, after_oxygen) = rest.cut('O')
  (element, try parse_subscript(before_oxygen), try parse_subscript(try after_oxygen))
}

fn parse_subscript(text: Str) -> Subscript? {
  if text.is_empty() { return 1 }
  if text.size > 1 { return none }
  Subscript.of(try text.parse_digits(10))
}
