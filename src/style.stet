// How numbers are printed. Nothing is rounded before this.
import ./fraction { Fraction }

pub type Style = rounded | exact

pub fn Style.number(self, value: Fraction, places: Size = 4) -> Text {
  match self {
    :rounded => value.decimal_text(places)
    :exact => value.exact_text()
  }
}

pub fn Style.percent_number(self, share: Fraction) -> Text { @number(share.times(100), 2) }

pub fn Style.percent(self, share: Fraction) -> Text { "{@percent_number(share)}%" }
