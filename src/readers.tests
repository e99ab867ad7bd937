// Helpers for the tests that read analyses or templates from text.
import ./analysis { Sample }
import ./fixtures { whole_weights }
import ./input { Mistake }
import ./weights

pub const ditto_message =
  "the quotes in this row look like ditto marks. Write out what they stand for"

// Returns the mistake that the reader finds, as "LINE: message", or else "none". The line is 0 for
// a mistake in the file as a whole.
pub fn mistake_in<T: Owned>(reader: fn(Str) -> T fails Mistake, text: Str) -> Text {
  _ = reader(text) catch mistake { return "{mistake.line else 0}: {mistake.message}" }
  "none"
}

// Reads analyses, with an atomic weight for each element that the tests use, except for Ni.
pub fn read_samples(text: Str) -> List<Sample> {
  rare_weights = "Li,7\nSr,88\nBa,137\nS,32\nOs,190\nZn,65"
  analysis.parse(text, weights.parse(whole_weights + rare_weights)).samples
}

// Lists each sample's name, and the exact moles of each of its cations.
pub fn moles_in(text: Str) -> List<Text> {
  read_samples(text).map(sample => {
    moles = sample.readings.map(each => "{each.column.heading}={each.cation_moles().exact_text()}")
    "{sample.name}: {moles.join(" ")}"
  })
}
