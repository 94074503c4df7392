// Fields for three sides, which people give in centimeters.
import ../rules/geometry { Dimensions, Side }
import ./centimeters { Centimeters }
import ./limits { NumberInput }

pub type SideEntry = Centimeters where Side.of(it.millimeters) is not none

// A field that's blank, or holds something that isn't a length, is none.
pub data SizeEntry {
  length: SideEntry? = none,
  width: SideEntry? = none,
  height: SideEntry? = none,
}

pub fn SizeEntry.of(size: Dimensions) -> SizeEntry {
  SizeEntry {
    length: to_entry(size.length),
    width: to_entry(size.width),
    height: to_entry(size.height),
  }
}

fn to_entry(side: Side) -> SideEntry { Centimeters { millimeters: side } }

pub fn SizeEntry.dimensions(self) -> Dimensions? {
  Dimensions(
    Side((try @length).millimeters),
    Side((try @width).millimeters),
    Side((try @height).millimeters),
  )
}

pub view SizeFields(edit size: SizeEntry) {
  <div class="fields">
    <NumberInput field={:length} required value={edit @size.length}/>
    <NumberInput field={:width} required value={edit @size.width}/>
    <NumberInput field={:height} required value={edit @size.height}/>
  </div>
}
