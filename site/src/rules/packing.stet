// The rules that every packing keeps. Only `Packing.checked` can make a Packing, so whatever the
// search proposes, the page can't show one that breaks them.
import ./balance { is_balanced, keeps_balance }
import ./geometry { Block, Dimensions, fills }
import ./item { Item }
import ./padding { Padding, is_padded, keeps_padding }
import ./volume { are_apart }

// How much of an item's base has to lie on other items, unless it's on the floor. With more than
// half, the middle of the base is always between its supports.
pub const min_support_percent = 75

// The rules, for `blocks[i]` as the place of `items[i]`.
pub spec fn keeps_rules(
  items: [Item],
  room: Dimensions,
  padding: Padding,
  blocks: [Block],
) -> Bool {
  is_arrangement(items, room, padding, blocks)
    and (every block in blocks {
      block.z == 0
        or 4 * blocks.sum(other => block.contact_area(other))
          >= 3 * block.size.length * block.size.width
    })
    and (every block in blocks { is_balanced(block, blocks) })
    and (every i in 0..items.size {
      if items[i].is_fragile {
        every other in blocks { not other.is_over(blocks[i]) }
      }
    })
}

// The part of the rules that's only about room: each item has one place inside the carton, is
// turned as its marks allow, overlaps no other, and has room for its padding if it's fragile.
pub spec fn is_arrangement(
  items: [Item],
  room: Dimensions,
  padding: Padding,
  blocks: [Block],
) -> Bool {
  blocks.size == items.size
    and (every i in 0..items.size {
      items[i].may_lie_as(blocks[i].size) and blocks[i].is_inside(room)
    })
    and (every i in 0..blocks.size {
      every j in 0..i { not blocks[i].overlaps(blocks[j]) }
    })
    and is_padded(items, room, padding, blocks)
}

pub type Packing {
  pub readonly items: List<Item>,
  pub readonly room: Dimensions,
  pub readonly padding: Padding,
  pub readonly blocks: List<Block>,
}
  claim keeps_rules(@items, @room, @padding, @blocks)

pub fn Packing.checked(
  items: [Item],
  room: Dimensions,
  padding: Padding,
  blocks: [Block],
) -> Packing? {
  claim (result is not none) == keeps_rules(items, room, padding, blocks)
  claim if result is some(packing) {
    packing.items == items
      and packing.room == room
      and packing.padding == padding
      and packing.blocks == blocks
  }

  if blocks.size != items.size { return none }
  for i, block in blocks {
    if not items[i].may_lie_as(block.size) or not block.is_inside(room) { return none }
    if blocks[..i].any(other => block.overlaps(other)) { return none }
    if not is_supported(block, blocks) { return none }
    if items[i].is_fragile and blocks.any(other => other.is_over(block)) { return none }
  }

  if not keeps_padding(items, room, padding, blocks) { return none }
  if not blocks.all(block => keeps_balance(block, blocks)) { return none }
  Packing { items, room, padding, blocks }
}

pub fn is_supported(block: Block, others: [Block]) -> Bool {
  if block.z == 0 { return true }
  100 * others.sum(other => block.contact_area(other))
    >= min_support_percent * block.size.base_area()
}

// What a customer would complain of, said without the words of the rules above.
pub proof fn nothing_arrives_spoiled(packing: Packing, i: Int) {
  require 0 <= i < packing.items.size

  spec item = packing.items[i]
  spec block = packing.blocks[i]

  // Nothing is squeezed to fit, nothing that might spill is tipped over, and nothing floats.
  claim block.size.volume() == item.size.volume()
  claim if item.is_upright { block.size.height == item.size.height }
  claim block.z == 0 or any other in packing.blocks { block.rests_on(other) }

  // A fragile item bears no weight.
  claim if item.is_fragile {
    every other in packing.blocks { other.contact_area(block) == 0 }
  }
}

// Nor would it if the load sagged, since there's only air between it and the lid.
pub proof fn nothing_can_sink_onto_fragile(packing: Packing, i: Int, x: Int, y: Int, z: Int) {
  require 0 <= i < packing.items.size and packing.items[i].is_fragile

  spec block = packing.blocks[i]
  claim if fills(block, x, y, block.z) and z >= block.z + block.size.height {
    every other in packing.blocks { not fills(other, x, y, z) }
  }
}

// The paper has somewhere to go. From any part of a fragile item, there's neither a wall nor
// another item within the padding's reach, in any level direction.
pub proof fn nothing_hard_is_near_fragile(
  packing: Packing,
  i: Int,
  x: Int,
  y: Int,
  z: Int,
  dx: Int,
  dy: Int,
) {
  require 0 <= i < packing.items.size and packing.items[i].is_fragile
  require fills(packing.blocks[i], x, y, z)
  require dx.abs() <= packing.padding and dy.abs() <= packing.padding
  claim 0 <= x + dx < packing.room.length and 0 <= y + dy < packing.room.width
  claim every j, other in packing.blocks { j == i or not fills(other, x + dx, y + dy, z) }
}

// At 0, or with nothing fragile, the rule for padding asks only that the items are inside the
// carton and don't overlap.
pub proof fn padding_asks_nothing_more(
  items: [Item],
  room: Dimensions,
  setting: Padding,
  blocks: [Block],
) {
  require blocks.size == items.size and are_apart(blocks)
  require every block in blocks { block.is_inside(room) }
  claim if setting == 0 or items.all(each => not each.is_fragile) {
    is_padded(items, room, setting, blocks)
  }
}
