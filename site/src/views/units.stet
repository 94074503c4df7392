// Measurements and money, as the page writes them.
import ../rules/geometry { Dimensions }

const liter = 1_000_000

// `scaled` is a whole number of tenths, hundredths or thousandths. Zeros at the end are dropped.
pub fn decimal(scaled: Int, places: Size) -> Text {
  one = 10.pow(places)
  if scaled % one == 0 { return (scaled / one).with_commas() }
  if scaled % 10 == 0 { return decimal(scaled / 10, places - 1) }
  "{(scaled / one).with_commas()}.{(scaled % one).zero_pad(places)}"
}

pub fn length(millimeters: Int) -> Text { "{decimal(millimeters, 1)} cm" }

pub fn sides(size: Dimensions) -> Text {
  "{decimal(size.length, 1)} × {decimal(size.width, 1)} × {length(size.height)}"
}

pub fn weight(grams: Int) -> Text {
  if grams < 1000 { "{grams} g" } else { "{decimal(grams, 3)} kg" }
}

// Volumes are in cubic millimeters, and are written to a tenth of a liter.
pub fn liters(volume: Int) -> Text { "{decimal((volume + liter / 20) / (liter / 10), 1)} L" }

pub fn money(cents: Int) -> Text { "${(cents / 100).with_commas()}.{(cents % 100).zero_pad(2)}" }

pub fn percent(part: Int, whole: Int) -> Int { (200 * part + whole) / (2 * whole) }

expect sides(Dimensions(300, 105, 7)) == "30 × 10.5 × 0.7 cm"
expect [999, 1000, 1050, 2001].map(weight) == ["999 g", "1 kg", "1.05 kg", "2.001 kg"]
expect [0, 1_249_999, 1_250_000].map(liters) == ["0 L", "1.2 L", "1.3 L"]
expect [5, 350, 123_400].map(money) == ["$0.05", "$3.50", "$1,234.00"]
expect percent(1, 3) == 33 and percent(2, 3) == 67
