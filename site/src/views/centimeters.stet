// A length as it's typed in a field. It's shown with one decimal, and may be written with two.
import unicode

type Tenths = Decimal(1)

pub data Centimeters { millimeters: Int }

pub Centimeters is Shown, FromText {
  fn text(self) -> Text { "{Tenths.units(@millimeters)}" }

  fn read(text: Str) -> Centimeters? {
    plain = respelled(text)

    // Three decimals are refused even if they're zeros, since 1,000 or 1.000 may mean a thousand.
    if plain.cut('.').1 is some(decimals) and decimals.size > 2 { return none }
    Centimeters { millimeters: (try Tenths.read(plain)).units }
  }
}

// Digits and decimal marks of other languages, which a field respells only for Stet's own numbers.
fn respelled(text: Str) -> Text {
  var plain = ""
  for each in text.chars {
    plain += match unicode.digit_value(each) {
      some(digit) => "{digit}"
      none => if each is ',' | '٫' | '．' { "." } else { "{each}" }
    }
  }

  plain
}

expect ["10.5", "10.50", "10,50", "１０.５"].all(text => Centimeters.read(text)?.millimeters == 105)
expect ["10.55", "1,000", "1.0.0", "", "ten"].all(text => Centimeters.read(text) is none)
