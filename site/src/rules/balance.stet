// Why a stack stays standing. An item that's well supported can still lever the one under it off
// its own supports, so each item's weight needs a way straight down to the floor.
import ./geometry { Block, Dimensions, Side }

// Whether the millimeter square at (x, y, z) is on the floor, or on a pile that reaches the floor
// with no gap in it.
spec fn is_firm(blocks: [Block], x: Int, y: Int, z: Int) -> Bool {
  decreases max(0, z)

  z == 0 or any other in blocks {
    other.top() == z and covers(other, x, y) and is_firm(blocks, x, y, other.z)
  }
}

spec fn covers(block: Block, x: Int, y: Int) -> Bool {
  block.x <= x < block.right() and block.y <= y < block.front()
}

// Whether the block stands on two firm squares with its middle halfway between them. Each can then
// take half of its weight to the floor, without tilting anything on the way.
pub spec fn is_balanced(block: Block, blocks: [Block]) -> Bool {
  any x: Int {
    any y: Int { is_balanced_on(block, blocks, x, y) }
  }
}

spec fn is_balanced_on(block: Block, blocks: [Block], x: Int, y: Int) -> Bool {
  (far_x, far_y) = (block.x + block.right() - 1 - x, block.y + block.front() - 1 - y)
  stands_firm_at(block, blocks, x, y) and stands_firm_at(block, blocks, far_x, far_y)
}

spec fn stands_firm_at(block: Block, blocks: [Block], x: Int, y: Int) -> Bool {
  covers(block, x, y) and is_firm(blocks, x, y, block.z)
}

pub fn keeps_balance(block: Block, blocks: [Block]) -> Bool {
  claim result == is_balanced(block, blocks)

  feet = footings(block, blocks)
  prove every a in feet {
    every b in feet { not are_opposite(a, b, block) or is_balanced(block, blocks) }
  } by {
    opposite_feet_give_squares(block, blocks, feet, a, b)
  }

  has_opposite_pair(feet, block)
}

fn has_opposite_pair(feet: [Block], block: Block) -> Bool {
  feet.any(a => feet.any(b => are_opposite(a, b, block)))
}

// Whether `a` would cross `b`, if that were turned halfway round the block's middle.
fn are_opposite(a: Block, b: Block, block: Block) -> Bool {
  a.x + b.x < block.x + block.right() < a.right() + b.right()
    and a.y + b.y < block.y + block.front() < a.front() + b.front()
}

// The patches of the floor from which there's no gap all the way up to the block's base.
fn footings(block: Block, blocks: [Block]) -> List<Block> {
  decreases block.z
  claim are_footings(result, block, blocks)

  if block.z == 0 { return [block] }
  var feet = List<Block>()
  for at, other in blocks {
    invariant every x: Int {
      every y: Int {
        feet.any(foot => covers(foot, x, y)) == any done in blocks[..at] {
          done.top() == block.z and covers(block, x, y) and stands_firm_at(done, blocks, x, y)
        }
      }
    }

    if block.rests_on(other) { feet.extend(footings(part_under(block, other), blocks)) }
  }

  feet
}

// The part of `support` that's directly under the block.
fn part_under(block: Block, support: Block) -> Block {
  require block.crosses(support)

  (x, y) = (max(block.x, support.x), max(block.y, support.y))
  length = Side(min(block.right(), support.right()) - x)
  width = Side(min(block.front(), support.front()) - y)
  Block { x, y, z: support.z, size: Dimensions(length, width, support.size.height) }
}

// Whether the patches cover just the squares on which the block stands firm.
spec fn are_footings(feet: [Block], block: Block, blocks: [Block]) -> Bool {
  every x: Int {
    every y: Int {
      feet.any(foot => covers(foot, x, y)) == stands_firm_at(block, blocks, x, y)
    }
  }
}

proof fn opposite_feet_give_squares(
  block: Block,
  blocks: [Block],
  feet: [Block],
  a: Block,
  b: Block,
) {
  require are_footings(feet, block, blocks) and feet.has(a) and feet.has(b)
  claim not are_opposite(a, b, block) or is_balanced(block, blocks)

  if are_opposite(a, b, block) {
    // This square is on `a`, and the one across the middle from it is on `b`.
    spec x = max(a.x, block.x + block.right() - b.right())
    spec y = max(a.y, block.y + block.front() - b.front())
    prove feet.any(foot => covers(foot, x, y))
  }
}

pub proof fn floor_is_firm(block: Block, blocks: [Block]) {
  require block.z == 0
  claim is_balanced(block, blocks)

  prove is_balanced_on(block, blocks, block.x, block.y)
}

// A block is balanced if its middle is on one that stands on the floor.
pub proof fn middle_is_firm(block: Block, lower: Block, blocks: [Block]) {
  require blocks.has(lower) and lower.z == 0 and block.z == lower.top()
  require 2 * lower.x < block.x + block.right() < 2 * lower.right()
  require 2 * lower.y < block.y + block.front() < 2 * lower.front()
  claim is_balanced(block, blocks)

  spec (x, y) = ((block.x + block.right()) / 2, (block.y + block.front()) / 2)
  prove is_balanced_on(block, blocks, x, y)
}
