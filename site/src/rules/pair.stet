// Two items have so few ways to go in a carton that all of those which matter can be tried.
import ./balance { floor_is_firm, is_balanced, middle_is_firm }
import ./geometry { Block, Dimensions, Offset }
import ./item { Item }
import ./packing { Packing, keeps_rules }
import ./padding { Padding, margin_of }

type Layout = apart | first_on_top | second_on_top

// Whether there are two items, and some places for them keep the rules.
pub spec fn is_packable_pair(items: [Item], room: Dimensions, padding: Padding) -> Bool {
  items.size == 2 and any first: Block {
    any second: Block { keeps_rules(items, room, padding, [first, second]) }
  }
}

// The lowest packing of two items, or none if there's no packing or there aren't two.
pub fn pack_pair(items: [Item], room: Dimensions, padding: Padding) -> Packing? {
  claim if result is some(found) {
    items.size == 2 and found.items == items and found.room == room and found.padding == padding
  }

  claim (result is not none) == is_packable_pair(items, room, padding)

  if items.size != 2 { return none }
  var packings = List<Packing>()
  (firsts, seconds) = (items[0].turns(), items[1].turns())
  for i, a in firsts {
    invariant if packings.is_empty() {
      every done in firsts[..i] {
        every b in seconds { all_layouts_fail(items, done, b, room, padding) }
      }
    }

    for j, b in seconds {
      invariant if packings.is_empty() {
        every done in seconds[..j] { all_layouts_fail(items, a, done, room, padding) }
      }

      if pack_as(items, a, b, room, padding) is some(found) { packings.push(found) }
    }
  }

  prove every first: Block {
    every second: Block {
      not packings.is_empty() or not keeps_rules(items, room, padding, [first, second])
    }
  } by {
    layouts_miss_nothing(items, room, padding, first, second)
  }

  packings.min_by(found => found.blocks.sum(block => block.top()))
}

// `a` and `b` are the two items as they lie.
fn pack_as(
  items: [Item],
  a: Dimensions,
  b: Dimensions,
  room: Dimensions,
  padding: Padding,
) -> Packing? {
  require items.size == 2
  claim if result is some(found) {
    found.items == items and found.room == room and found.padding == padding
  }

  claim (result is none) == all_layouts_fail(items, a, b, room, padding)

  for layout in Layout.all {
    (first, second) = lay(items, a, b, layout, room, padding) else continue
    if Packing.checked(items, room, padding, [first, second]) is some(found) { return found }
  }

  none
}

spec fn all_layouts_fail(
  items: [Item],
  a: Dimensions,
  b: Dimensions,
  room: Dimensions,
  padding: Padding,
) -> Bool {
  require items.size == 2

  every layout in Layout.all {
    if lay(items, a, b, layout, room, padding) is some((first, second)) {
      not keeps_rules(items, room, padding, [first, second])
    }
  }
}

// In opposite corners the two are as far apart as they can be, and in the middle one has as much of
// its base on the other as it can.
fn lay(
  items: [Item],
  a: Dimensions,
  b: Dimensions,
  layout: Layout,
  room: Dimensions,
  padding: Padding,
) -> (Block, Block)? {
  require items.size == 2

  (near, far) = (margin_of(items[0], padding), margin_of(items[1], padding))
  match layout {
    :apart => (Block { x: near, y: near, z: 0, size: a }, try in_far_corner(b, far, room))
    :first_on_top => (try in_middle(a, b.height, room), try in_middle(b, 0, room))
    :second_on_top => (try in_middle(a, 0, room), try in_middle(b, a.height, room))
  }
}

fn in_far_corner(size: Dimensions, margin: Padding, room: Dimensions) -> Block? {
  x = try Offset.of(room.length - size.length - margin)
  y = try Offset.of(room.width - size.width - margin)
  Block { x, y, z: 0, size }
}

fn in_middle(size: Dimensions, z: Offset, room: Dimensions) -> Block? {
  if not size.fits_in(room) { return none }
  (x, y) = (Offset((room.length - size.length) / 2), Offset((room.width - size.width) / 2))
  Block { x, y, z, size }
}

// Wherever two items could be put, one of the layouts does as well.
proof fn layouts_miss_nothing(
  items: [Item],
  room: Dimensions,
  padding: Padding,
  a: Block,
  b: Block,
) {
  require items.size == 2
  claim not keeps_rules(items, room, padding, [a, b])
    or not all_layouts_fail(items, a.size, b.size, room, padding)

  if not keeps_rules(items, room, padding, [a, b]) { return }
  if a.z > 0 { stack_stands_in_the_middle(a, b, room) }
  if b.z > 0 { stack_stands_in_the_middle(b, a, room) }
  spec layout: Layout = if a.z > 0 {
    :first_on_top
  } else if b.z > 0 {
    :second_on_top
  } else {
    :apart
  }

  if lay(items, a.size, b.size, layout, room, padding) is some((first, second)) {
    if layout == :apart {
      floor_is_firm(first, [first, second])
      floor_is_firm(second, [first, second])
    }

    prove keeps_rules(items, room, padding, [first, second])
  }
}

spec fn is_held_up(upper: Block, lower: Block) -> Bool {
  4 * upper.contact_area(lower) >= 3 * upper.size.length * upper.size.width
}

proof fn stack_stands_in_the_middle(upper: Block, lower: Block, room: Dimensions) {
  require upper.is_inside(room) and lower.is_inside(room) and is_held_up(upper, lower)
  claim in_middle(upper.size, lower.size.height, room) is some(top)
    and in_middle(lower.size, 0, room) is some(bottom)
    and is_held_up(top, bottom)
    and [[top, bottom], [bottom, top]].all(
      both => is_balanced(top, both) and is_balanced(bottom, both)
    )

  spec along = min(upper.size.length, lower.size.length)
  spec across = min(upper.size.width, lower.size.width)
  prove upper.contact_area(lower) <= along * across
  if in_middle(upper.size, lower.size.height, room) is some(top)
      and in_middle(lower.size, 0, room) is some(bottom) {
    prove min(top.right(), bottom.right()) - max(top.x, bottom.x) == along
    prove min(top.front(), bottom.front()) - max(top.y, bottom.y) == across
    prove top.contact_area(bottom) == along * across
    prove 4 * along >= 3 * upper.size.length and 4 * across >= 3 * upper.size.width
    middle_is_firm(top, bottom, [top, bottom])
    middle_is_firm(top, bottom, [bottom, top])
    floor_is_firm(bottom, [top, bottom])
    floor_is_firm(bottom, [bottom, top])
  }
}
