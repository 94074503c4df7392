// Orders that are known to fit, for measuring how often the search finds a packing that exists.
import random { Rng }
import ./fixtures { box }
import ./geometry { Block, Dimensions, Offset, Side }
import ./item { Grams, Item }
import ./packing { Packing }

const room = Dimensions(400, 300, 270)

// Cuts a full carton into `count` items, and then leaves `slack` millimeters more along each side.
// The result is the packing that the cuts make, which shows that there is one.
pub fn puzzle(seed: Int, count: Size, slack: Size) -> Packing {
  var rng = random.new(seed)
  var blocks: List<Block> = [Block { x: 0, y: 0, z: 0, size: room }]
  while blocks.size < count {
    blocks.sort_by(block => block.size.volume())
    blocks.extend(cut_in_two(blocks.pop() else panic("no block to cut"), edit rng))
  }

  rng.shuffle(edit blocks)
  var items = List<Item>()
  for block in blocks { items.push(item_for(block, edit rng)) }
  roomier =
    Dimensions(Side(room.length + slack), Side(room.width + slack), Side(room.height + slack))
  Packing.checked(items, roomier, 0, blocks) else panic("a puzzle has no solution")
}

// The cut goes across the longest side, somewhere in its middle half.
fn cut_in_two(whole: Block, edit rng: Rng) -> List<Block> {
  (length, width, height) = (whole.size.length, whole.size.width, whole.size.height)
  longest = max(length, max(width, height))
  first = Side(rng.between(longest / 4, longest * 3 / 4))
  rest = Side(longest - first)
  if longest == length {
    [
      Block { ..whole, size: Dimensions(first, width, height) },
      Block { ..whole, x: Offset(whole.x + first), size: Dimensions(rest, width, height) },
    ]
  } else if longest == width {
    [
      Block { ..whole, size: Dimensions(length, first, height) },
      Block { ..whole, y: Offset(whole.y + first), size: Dimensions(length, rest, height) },
    ]
  } else {
    [
      Block { ..whole, size: Dimensions(length, width, first) },
      Block { ..whole, z: Offset(whole.z + first), size: Dimensions(length, width, rest) },
    ]
  }
}

// It's measured in any way that it may lie, and may be fragile if it reaches the lid.
fn item_for(block: Block, edit rng: Rng) -> Item {
  as_packed = box(
    block.size.length,
    block.size.width,
    block.size.height,
    grams: Grams(rng.between(50, 2000)),
    is_upright: rng.chance(0.3),
    is_fragile: block.top() == room.height and rng.chance(0.3),
  )
  Item { ..as_packed, size: rng.choice(as_packed.turns()) else panic("no way to lie") }
}
