// Reasons why a carton is certainly too small. Each is proved to leave no packing at all, which is
// what sets them apart from a search that came up empty.
import ./geometry { Block, Dimensions }
import ./item { Item, total_volume }
import ./packing { is_arrangement }
import ./padding { Padding, margin_of }
import ./volume

pub type Obstacle =
  | too_long(Item)       // It doesn't go in, whichever way it's turned.
  | too_tall(Item)       // It would go in if it were tipped over, but it has to stay upright.
  | too_much             // The items have more volume than the carton.
  | clash(Item, Item)    // Each goes in alone, but there's no room for both.
  | cramped(Item)        // It goes in, but not with its padding.
  | crowded(Item, Item)  // There's room for both, but not with the padding.

// Whether the obstacle is really there.
pub spec fn blocks_the_way(
  obstacle: Obstacle,
  items: [Item],
  room: Dimensions,
  padding: Padding,
) -> Bool {
  match obstacle {
    :too_long(long) =>
      items.has(long) and not goes_in(long, room, 0) and not goes_in_tipped(long, room)
    :too_tall(tall) => items.has(tall) and not goes_in(tall, room, 0) and goes_in_tipped(tall, room)
    :too_much => total_volume(items) > room.volume()
    :clash(a, b) => has_both(items, a, b) and not go_in_together(a, b, room, 0)
    :cramped(fragile) =>
      items.has(fragile) and goes_in(fragile, room, 0) and not goes_in(fragile, room, padding)
    :crowded(a, b) => has_both(items, a, b)
      and go_in_together(a, b, room, 0)
      and not go_in_together(a, b, room, padding)
  }
}

spec fn has_both(items: [Item], a: Item, b: Item) -> Bool {
  any i in 0..items.size {
    any j in 0..i { items[j] == a and items[i] == b }
  }
}

pub spec fn is_unobstructed(items: [Item], room: Dimensions, padding: Padding) -> Bool {
  every obstacle: Obstacle { not blocks_the_way(obstacle, items, room, padding) }
}

pub fn find_obstacle(items: [Item], room: Dimensions, padding: Padding) -> Obstacle? {
  claim if result is some(obstacle) { blocks_the_way(obstacle, items, room, padding) }
  claim (result is none) == is_unobstructed(items, room, padding)

  // The padding is blamed exactly when there would be no obstacle without it.
  claim if result is some(obstacle) {
    (obstacle is :cramped(_) | :crowded(_, _)) == is_unobstructed(items, room, 0)
  }

  if items.first_where(each => not goes_in(each, room, 0)) is some(large) {
    return if goes_in_tipped(large, room) { :too_tall(large) } else { :too_long(large) }
  }

  if total_volume(items) > room.volume() { return :too_much }
  if find_clash(items, room, 0) is some((a, b)) { return :clash(a, b) }

  if padding == 0 { return none }
  if items.first_where(each => not goes_in(each, room, padding)) is some(fragile) {
    return :cramped(fragile)
  }

  if find_clash(items, room, padding) is some((a, b)) { return :crowded(a, b) }
  none
}

fn find_clash(items: [Item], room: Dimensions, padding: Padding) -> (Item, Item)? {
  claim if result is some((a, b)) {
    has_both(items, a, b) and not go_in_together(a, b, room, padding)
  }

  claim if result is none {
    every i in 0..items.size {
      every j in 0..i { go_in_together(items[j], items[i], room, padding) }
    }
  }

  for i, later in items {
    for j in 0..i {
      if not go_in_together(items[j], later, room, padding) { return (items[j], later) }
    }
  }

  none
}

pub fn goes_in(single: Item, room: Dimensions, padding: Padding) -> Bool {
  single.turns().any(turned => has_room(turned, margin_of(single, padding), room))
}

fn has_room(size: Dimensions, margin: Padding, room: Dimensions) -> Bool {
  size.length + 2 * margin <= room.length
    and size.width + 2 * margin <= room.width
    and size.height <= room.height
}

fn goes_in_tipped(single: Item, room: Dimensions) -> Bool {
  goes_in(Item { ..single, is_upright: false }, room, 0)
}

fn go_in_together(a: Item, b: Item, room: Dimensions, padding: Padding) -> Bool {
  (a_margin, b_margin) = (margin_of(a, padding), margin_of(b, padding))
  a.turns()
    .any(first => b.turns().any(second => share_room(first, a_margin, second, b_margin, room)))
}

// Two boxes that don't overlap are side by side, one behind the other, or one above the other.
fn share_room(
  a: Dimensions,
  a_margin: Padding,
  b: Dimensions,
  b_margin: Padding,
  room: Dimensions,
) -> Bool {
  // Each has its own margin from a wall, and they share the one between them.
  gaps = a_margin + max(a_margin, b_margin) + b_margin
  are_in_line = a.length + b.length + gaps <= room.length
    or a.width + b.width + gaps <= room.width
    or a.height + b.height <= room.height
  has_room(a, a_margin, room) and has_room(b, b_margin, room) and are_in_line
}

// With an obstacle, the items can't be arranged at all, even if they could float or be crushed.
pub proof fn obstacle_leaves_no_packing(
  obstacle: Obstacle,
  items: [Item],
  room: Dimensions,
  padding: Padding,
  blocks: [Block],
) {
  require blocks_the_way(obstacle, items, room, padding)
  claim not is_arrangement(items, room, padding, blocks)

  if is_arrangement(items, room, padding, blocks) {
    volumes_agree(items, blocks)
    volume.room_is_not_overfilled(blocks, room)

    // The arrangement itself shows a way for each item to go in, and for each two.
    prove every i in 0..items.size {
      goes_in(items[i], room, padding)
        and (every j in 0..i { go_in_together(items[j], items[i], room, padding) })
    }
  }
}

// No clash is overlooked: any two items that aren't said to clash can really be placed together.
pub proof fn any_two_have_room(items: [Item], room: Dimensions, padding: Padding, i: Int, j: Int) {
  require is_unobstructed(items, room, padding) and 0 <= j < i < items.size

  spec a_margin = margin_of(items[j], padding)
  spec b_margin = margin_of(items[i], padding)
  claim any a in items[j].turns() {
    any b in items[i].turns() {
      is_arrangement([items[j], items[i]], room, padding, in_line(a, a_margin, b, b_margin, room))
    }
  }

  prove not blocks_the_way(:clash(items[j], items[i]), items, room, padding)
  prove not blocks_the_way(:crowded(items[j], items[i]), items, room, padding)
  prove every a in items[j].turns() {
    every b in items[i].turns() {
      if share_room(a, a_margin, b, b_margin, room) {
        is_arrangement([items[j], items[i]], room, padding, in_line(a, a_margin, b, b_margin, room))
      }
    }
  }
}

// `a` as near the corner as it may be, and `b` beside it, in front of it or above it.
spec fn in_line(
  a: Dimensions,
  a_margin: Padding,
  b: Dimensions,
  b_margin: Padding,
  room: Dimensions,
) -> [Block] {
  first = Block { x: a_margin, y: a_margin, z: 0, size: a }
  second = Block { x: b_margin, y: b_margin, z: 0, size: b }
  (x, y) = (first.right() + max(a_margin, b_margin), first.front() + max(a_margin, b_margin))
  if x + b.length + b_margin <= room.length { return [first, Block { ..second, x }] }
  if y + b.width + b_margin <= room.width { return [first, Block { ..second, y }] }
  [first, Block { ..second, z: a.height }]
}

proof fn volumes_agree(items: [Item], blocks: [Block]) {
  require items.size == blocks.size
  require every i in 0..items.size { items[i].may_lie_as(blocks[i].size) }
  claim total_volume(items) == blocks.sum(block => block.size.volume())

  if items.size > 0 {
    volumes_agree(items[..items.size - 1], blocks[..items.size - 1])
  }
}
