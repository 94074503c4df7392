// The letter, the color and the handling marks by which an item is known all over the page.
import icons { Icon }
import ../rules/item { Item }
import ./wording

// Each line's hue is a golden angle on from the last, so that neighbors never look alike.
pub fn hue_of(position: Size) -> Int { (position * 137 + 25) % 360 }

pub view Tag(position: Size) {
  <span class="tag" style.--hue={hue_of(position)}>{wording.letter(position)}</span>
}

pub view Marks(item: Item) {
  if item.is_upright {
    <span class="mark upright"><Icon name={icons.arrow_up_from_line}/>"Upright"</span>
  }
  if item.is_fragile { <FragileMark/> }
}

pub view FragileMark() {
  <span class="mark fragile"><Icon name={icons.wine}/>"Fragile"</span>
}
