// Fields for three sides, which people give in centimeters.
import ../rules/geometry { Dimensions, Side }

type Tenths = Decimal(1)
pub type Centimeters = Tenths where 0.1 <= it <= 200.0, "Enter a length from 0.1 to 200 cm."

// A field that's blank, or holds something that isn't a length, is none.
pub data SizeEntry {
  length: Centimeters? = none,
  width: Centimeters? = none,
  height: Centimeters? = none,
}

pub fn SizeEntry.of(size: Dimensions) -> SizeEntry {
  SizeEntry {
    length: to_entry(size.length),
    width: to_entry(size.width),
    height: to_entry(size.height),
  }
}

fn to_entry(side: Side) -> Centimeters { Centimeters(Tenths.units(side)) }

pub fn SizeEntry.dimensions(self) -> Dimensions? {
  Dimensions(Side((try @length).units), Side((try @width).units), Side((try @height).units))
}

pub view SizeFields(edit size: SizeEntry) {
  <div class="fields">
    <label>"Length (cm)" <input inputmode="decimal" required value={edit @size.length}/></label>
    <label>"Width (cm)" <input inputmode="decimal" required value={edit @size.width}/></label>
    <label>"Height (cm)" <input inputmode="decimal" required value={edit @size.height}/></label>
  </div>
}
