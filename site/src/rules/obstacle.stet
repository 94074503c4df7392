// Reasons why a carton is certainly too small. Each is proved to leave no packing at all, which is
// what sets them apart from a search that came up empty.
import ./geometry { Block, Dimensions }
import ./item { Item, total_volume }
import ./packing { is_arrangement }
import ./volume

pub type Obstacle =
  | too_long(Item)     // It doesn't go in, whichever way it's turned.
  | too_tall(Item)     // It would go in if it were tipped over, but it has to stay upright.
  | too_much           // The items have more volume than the carton.
  | clash(Item, Item)  // Each goes in alone, but there's no room for both.

// Whether the obstacle is really there.
pub spec fn blocks_the_way(obstacle: Obstacle, items: [Item], room: Dimensions) -> Bool {
  match obstacle {
    :too_long(long) =>
      items.has(long) and not goes_in(long, room) and not goes_in_tipped(long, room)
    :too_tall(tall) => items.has(tall) and not goes_in(tall, room) and goes_in_tipped(tall, room)
    :too_much => total_volume(items) > room.volume()
    :clash(a, b) => not go_in_together(a, b, room)
      and (any i in 0..items.size {
        any j in 0..i { items[j] == a and items[i] == b }
      })
  }
}

pub spec fn is_unobstructed(items: [Item], room: Dimensions) -> Bool {
  every obstacle: Obstacle { not blocks_the_way(obstacle, items, room) }
}

pub fn find_obstacle(items: [Item], room: Dimensions) -> Obstacle? {
  claim if result is some(obstacle) { blocks_the_way(obstacle, items, room) }
  claim if result is none {
    total_volume(items) <= room.volume() and items.all(each => goes_in(each, room))
  }

  claim (result is none) == is_unobstructed(items, room)

  if items.first_where(each => not goes_in(each, room)) is some(large) {
    return if goes_in_tipped(large, room) { :too_tall(large) } else { :too_long(large) }
  }

  if total_volume(items) > room.volume() { return :too_much }

  for i, later in items {
    for j in 0..i {
      if not go_in_together(items[j], later, room) { return :clash(items[j], later) }
    }
  }

  none
}

pub fn goes_in(single: Item, room: Dimensions) -> Bool {
  single.turns().any(turned => turned.fits_in(room))
}

fn goes_in_tipped(single: Item, room: Dimensions) -> Bool {
  goes_in(Item { ..single, is_upright: false }, room)
}

fn go_in_together(a: Item, b: Item, room: Dimensions) -> Bool {
  a.turns().any(first => b.turns().any(second => share_room(first, second, room)))
}

// Two boxes that don't overlap are side by side, one behind the other, or one above the other.
fn share_room(a: Dimensions, b: Dimensions, room: Dimensions) -> Bool {
  are_in_line = a.length + b.length <= room.length
    or a.width + b.width <= room.width
    or a.height + b.height <= room.height
  a.fits_in(room) and b.fits_in(room) and are_in_line
}

// With an obstacle, the items can't be arranged at all, even if they could float or be crushed.
pub proof fn obstacle_leaves_no_packing(
  obstacle: Obstacle,
  items: [Item],
  room: Dimensions,
  blocks: [Block],
) {
  require blocks_the_way(obstacle, items, room)
  claim not is_arrangement(items, room, 0, blocks)

  if is_arrangement(items, room, 0, blocks) {
    volumes_agree(items, blocks)
    volume.room_is_not_overfilled(blocks, room)

    // The arrangement itself shows a way for each item to go in, and for each two.
    prove every i in 0..items.size {
      goes_in(items[i], room) and (every j in 0..i { go_in_together(items[j], items[i], room) })
    }
  }
}

// No clash is overlooked: any two items that aren't said to clash can really be placed together.
pub proof fn any_two_have_room(items: [Item], room: Dimensions, i: Int, j: Int) {
  require is_unobstructed(items, room) and 0 <= j < i < items.size
  claim any a in items[j].turns() {
    any b in items[i].turns() {
      is_arrangement([items[j], items[i]], room, 0, in_line(a, b, room))
    }
  }

  prove not blocks_the_way(:clash(items[j], items[i]), items, room)
  prove every a in items[j].turns() {
    every b in items[i].turns() {
      if share_room(a, b, room) {
        is_arrangement([items[j], items[i]], room, 0, in_line(a, b, room))
      }
    }
  }
}

// `a` in the corner, and `b` beside it, in front of it or on top of it.
spec fn in_line(a: Dimensions, b: Dimensions, room: Dimensions) -> [Block] {
  corner = Block { x: 0, y: 0, z: 0, size: a }
  if a.length + b.length <= room.length {
    return [corner, Block { x: a.length, y: 0, z: 0, size: b }]
  }

  if a.width + b.width <= room.width { return [corner, Block { x: 0, y: a.width, z: 0, size: b }] }
  [corner, Block { x: 0, y: 0, z: a.height, size: b }]
}

proof fn volumes_agree(items: [Item], blocks: [Block]) {
  require items.size == blocks.size
  require every i in 0..items.size { items[i].may_lie_as(blocks[i].size) }
  claim total_volume(items) == blocks.sum(block => block.size.volume())

  if items.size > 0 {
    volumes_agree(items[..items.size - 1], blocks[..items.size - 1])
  }
}
