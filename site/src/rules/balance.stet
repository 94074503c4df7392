// Why a stack stays standing. An item that's well supported can still lever the one under it off
// its own supports, so each item's weight needs a way straight down to the floor.
import ./geometry { Block }

// Whether the millimeter square at (x, y, z) is on the floor, or on a pile that reaches the floor
// with no gap in it.
pub spec fn is_firm(blocks: [Block], x: Int, y: Int, z: Int) -> Bool {
  decreases max(0, z)

  z == 0 or any other in blocks {
    other.top() == z and covers(other, x, y) and is_firm(blocks, x, y, other.z)
  }
}

spec fn covers(block: Block, x: Int, y: Int) -> Bool {
  block.x <= x < block.right() and block.y <= y < block.front()
}

// Whether the block stands on two firm squares with its middle halfway between them. Each can then
// take half of its weight to the floor, without tilting anything on the way.
pub spec fn is_balanced(block: Block, blocks: [Block]) -> Bool {
  any x in block.x..block.right() {
    any y in block.y..block.front() {
      is_firm(blocks, x, y, block.z)
        and is_firm(
          blocks,
          block.x + block.right() - 1 - x,
          block.y + block.front() - 1 - y,
          block.z,
        )
    }
  }
}
