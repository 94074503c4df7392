// The room that's left for paper round the sides of a fragile item.
import ./geometry { Block, Dimensions }
import ./item { Item }

// In millimeters.
pub const min_padding = 0
pub const max_padding = 50

pub type Padding = Int where min_padding <= it <= max_padding

// The rule, for `blocks[i]` as the place of `items[i]`.
pub spec fn is_padded(items: [Item], room: Dimensions, padding: Padding, blocks: [Block]) -> Bool {
  every i in 0..items.size {
    if items[i].is_fragile {
      is_off_the_walls(blocks[i], room, padding)
        and (every j in 0..blocks.size {
          if j != i and are_level(blocks[i], blocks[j]) { gap(blocks[i], blocks[j]) >= padding }
        })
    }
  }
}

spec fn is_off_the_walls(block: Block, room: Dimensions, padding: Padding) -> Bool {
  padding <= block.x <= room.length - block.size.length - padding
    and padding <= block.y <= room.width - block.size.width - padding
}

spec fn are_level(a: Block, b: Block) -> Bool { max(a.z, b.z) < min(a.top(), b.top()) }

// Along the carton's length or its width, whichever is more.
spec fn gap(a: Block, b: Block) -> Int {
  max(max(a.x, b.x) - min(a.right(), b.right()), max(a.y, b.y) - min(a.front(), b.front()))
}

pub fn keeps_padding(items: [Item], room: Dimensions, padding: Padding, blocks: [Block]) -> Bool {
  require items.size == blocks.size
  claim result == is_padded(items, room, padding, blocks)

  for i, block in blocks {
    if not items[i].is_fragile { continue }
    (left, right) = (block.x - padding, block.right() + padding)
    (back, front) = (block.y - padding, block.front() + padding)
    if left < 0 or right > room.length or back < 0 or front > room.width { return false }
    for j, other in blocks {
      is_near =
        other.x < right and left < other.right() and other.y < front and back < other.front()
      if j != i and is_near and other.z < block.top() and block.z < other.top() { return false }
    }
  }

  true
}

// How far the item has to be from the walls.
pub fn margin_of(single: Item, padding: Padding) -> Padding {
  if single.is_fragile { padding } else { 0 }
}

// The padding that these items call for. With nothing fragile, the setting makes no difference.
pub fn padding_for(items: [Item], setting: Padding) -> Padding {
  claim every each in items {
    if each.is_fragile { result == setting }
  }

  claim if items.all(each => not each.is_fragile) { result == 0 }

  if items.any(each => each.is_fragile) { setting } else { 0 }
}
