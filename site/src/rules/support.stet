// A proof that "supported" means what a packer would take it to. The rule and its check both add up
// `contact_area`, so here that's held to a count of millimeter squares. None of this is ever run.
import ./geometry { Block, fills }
import ./packing { Packing }
import ./volume { are_apart }

// Whether the millimeter square at (x, y, z) is part of the block's top.
spec fn has_top_at(block: Block, x: Int, y: Int, z: Int) -> Bool {
  fills(block, x, y, z - 1) and not fills(block, x, y, z)
}

// How many squares of the block's base lie on the top of something.
pub spec fn held_squares(block: Block, others: [Block]) -> Int {
  held_in_rows(block, others, block.x + block.size.length)
}

spec fn held_in_rows(block: Block, others: [Block], to_x: Int) -> Int {
  range_list(block.x, to_x).sum(x => held_in_row(block, others, x, block.y + block.size.width))
}

spec fn held_in_row(block: Block, others: [Block], x: Int, to_y: Int) -> Int {
  range_list(block.y, to_y).count(y => others.any(other => has_top_at(other, x, y, block.z)))
}

// In every packing, an item that's off the floor has three quarters of its base held up.
pub proof fn three_quarters_are_held(packing: Packing, block: Block) {
  require packing.blocks.has(block) and block.z > 0
  claim 4 * held_squares(block, packing.blocks) >= 3 * block.size.length * block.size.width

  contacts_add_up(block, packing.blocks)
}

// Whichever way its base is halved, an item rests on something in each half.
pub proof fn each_half_is_held(packing: Packing, block: Block) {
  require packing.blocks.has(block) and block.z > 0

  spec twice_mid_x = 2 * block.x + block.size.length
  spec twice_mid_y = 2 * block.y + block.size.width
  claim any other in packing.blocks { block.rests_on(other) and 2 * other.x < twice_mid_x }
  claim any other in packing.blocks { block.rests_on(other) and 2 * other.right() > twice_mid_x }
  claim any other in packing.blocks { block.rests_on(other) and 2 * other.y < twice_mid_y }
  claim any other in packing.blocks { block.rests_on(other) and 2 * other.front() > twice_mid_y }

  // If one half rested on nothing, the other would have to hold three quarters of the base.
  spec whole = Patch { x0: block.x, x1: block.right(), y0: block.y, y1: block.front() }
  half_is_too_little(packing, block, Patch { ..whole, x0: (twice_mid_x + 1) / 2 })
  half_is_too_little(packing, block, Patch { ..whole, x1: twice_mid_x / 2 })
  half_is_too_little(packing, block, Patch { ..whole, y0: (twice_mid_y + 1) / 2 })
  half_is_too_little(packing, block, Patch { ..whole, y1: twice_mid_y / 2 })
}

// No square is missed or counted twice, however many items there are underneath.
pub proof fn contacts_add_up(block: Block, others: [Block]) {
  require are_apart(others)
  claim others.sum(other => block.contact_area(other)) == held_squares(block, others)

  if others.size > 0 {
    contacts_add_up(block, others[..others.size - 1])
    rows_split(block, others, block.right())
    contact_is_the_squares_that_touch(block, others[others.size - 1])
  }
}

pub proof fn contact_is_the_squares_that_touch(block: Block, other: Block) {
  claim block.contact_area(other) == held_squares(block, [other])
  claim block.rests_on(other) == (held_squares(block, [other]) > 0)

  rows_on_one(block, other, block.right())
}

// How much of the stretch from `start` to `end` is between `from` and `to`.
spec fn shared(start: Int, end: Int, from: Int, to: Int) -> Int {
  max(0, min(end, to) - max(start, from))
}

proof fn row_on_one(block: Block, other: Block, x: Int, to_y: Int) {
  decreases max(0, to_y - block.y)
  claim held_in_row(block, [other], x, to_y)
    == if block.z == other.top() and other.x <= x < other.right() {
      shared(other.y, other.front(), block.y, to_y)
    } else {
      0
    }

  if to_y > block.y { row_on_one(block, other, x, to_y - 1) }
}

proof fn rows_on_one(block: Block, other: Block, to_x: Int) {
  decreases max(0, to_x - block.x)
  claim held_in_rows(block, [other], to_x)
    == if block.z == other.top() {
      shared(other.x, other.right(), block.x, to_x)
        * shared(other.y, other.front(), block.y, block.front())
    } else {
      0
    }

  if to_x > block.x {
    rows_on_one(block, other, to_x - 1)
    row_on_one(block, other, to_x - 1, block.front())
  }
}

proof fn row_splits(block: Block, others: [Block], x: Int, to_y: Int) {
  require are_apart(others) and others.size > 0
  decreases max(0, to_y - block.y)

  spec last = others.size - 1
  claim held_in_row(block, others, x, to_y)
    == held_in_row(block, others[..last], x, to_y) + held_in_row(block, [others[last]], x, to_y)

  if to_y > block.y { row_splits(block, others, x, to_y - 1) }
}

proof fn rows_split(block: Block, others: [Block], to_x: Int) {
  require are_apart(others) and others.size > 0
  decreases max(0, to_x - block.x)

  spec last = others.size - 1
  claim held_in_rows(block, others, to_x)
    == held_in_rows(block, others[..last], to_x) + held_in_rows(block, [others[last]], to_x)

  if to_x > block.x {
    rows_split(block, others, to_x - 1)
    row_splits(block, others, to_x - 1, block.front())
  }
}

// The part of a base from (x0, y0) up to (x1, y1).
spec data Patch { x0: Int, x1: Int, y0: Int, y1: Int }

spec fn is_held_only_in(block: Block, others: [Block], patch: Patch) -> Bool {
  every other in others {
    if block.rests_on(other) {
      patch.x0 <= max(block.x, other.x)
        and min(block.right(), other.right()) <= patch.x1
        and patch.y0 <= max(block.y, other.y)
        and min(block.front(), other.front()) <= patch.y1
    }
  }
}

proof fn half_is_too_little(packing: Packing, block: Block, patch: Patch) {
  require packing.blocks.has(block) and block.z > 0
  require 2 * (patch.x1 - patch.x0) <= block.size.length
    or 2 * (patch.y1 - patch.y0) <= block.size.width
  claim not is_held_only_in(block, packing.blocks, patch)

  three_quarters_are_held(packing, block)
  rows_within(block, packing.blocks, patch, block.right())
}

proof fn row_within(block: Block, others: [Block], patch: Patch, x: Int, to_y: Int) {
  require is_held_only_in(block, others, patch)
  require block.x <= x < block.right() and to_y <= block.front()
  decreases max(0, to_y - block.y)
  claim held_in_row(block, others, x, to_y)
    <= if patch.x0 <= x < patch.x1 { shared(patch.y0, patch.y1, block.y, to_y) } else { 0 }

  if to_y > block.y { row_within(block, others, patch, x, to_y - 1) }
}

proof fn rows_within(block: Block, others: [Block], patch: Patch, to_x: Int) {
  require to_x <= block.right()
  decreases max(0, to_x - block.x)
  claim if is_held_only_in(block, others, patch) {
    held_in_rows(block, others, to_x)
      <= shared(patch.x0, patch.x1, block.x, to_x)
        * shared(patch.y0, patch.y1, block.y, block.front())
  }

  if to_x > block.x and is_held_only_in(block, others, patch) {
    rows_within(block, others, patch, to_x - 1)
    row_within(block, others, patch, to_x - 1, block.front())
  }
}
