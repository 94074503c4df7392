// Boxes and where they are. Every length is a whole number of millimeters, so nothing is rounded.
import fields
import json { Json }

pub const min_side = 1
pub const max_side = 2000

pub type Side = Int where min_side <= it <= max_side
pub type Offset = Int where 0 <= it <= max_side

pub data Dimensions { length: Side, width: Side, height: Side }
pub Dimensions is Json
pub Dimensions is fields.Fields

pub fn Dimensions.new(length: Side, width: Side, height: Side) -> Dimensions {
  Dimensions { length, width, height }
}

pub fn Dimensions.base_area(self) -> Int { @length * @width }
pub fn Dimensions.shortest_side(self) -> Side { min(@length, min(@width, @height)) }
pub fn Dimensions.volume(self) -> Int { @length * @width * @height }

// Whether this goes into `room` as it stands, without being turned.
pub fn Dimensions.fits_in(self, room: Dimensions) -> Bool {
  @length <= room.length and @width <= room.width and @height <= room.height
}

// A box at a place in a carton. x runs along the carton's length from its left wall, y along its
// width from the back wall, and z up from the floor.
pub data Block { x: Offset, y: Offset, z: Offset, size: Dimensions }

pub fn Block.right(self) -> Int { @x + @size.length }
pub fn Block.front(self) -> Int { @y + @size.width }
pub fn Block.top(self) -> Int { @z + @size.height }

pub fn Block.is_inside(self, room: Dimensions) -> Bool {
  @right() <= room.length and @front() <= room.width and @top() <= room.height
}

// Whether the two overlap when they're seen from above. Sharing an edge isn't overlapping.
pub fn Block.crosses(self, other: Block) -> Bool {
  @x < other.right() and other.x < @right() and @y < other.front() and other.y < @front()
}

pub fn Block.overlaps(self, other: Block) -> Bool {
  @crosses(other) and @z < other.top() and other.z < @top()
}

pub fn Block.rests_on(self, other: Block) -> Bool { @z == other.top() and @crosses(other) }

// Whether some of this block is above the other, with or without a gap between them.
pub fn Block.is_over(self, other: Block) -> Bool { @z >= other.top() and @crosses(other) }

// How much of this block's base lies on the other's top, in square millimeters.
pub fn Block.contact_area(self, other: Block) -> Int {
  if not @rests_on(other) { return 0 }
  along = min(@right(), other.right()) - max(@x, other.x)
  across = min(@front(), other.front()) - max(@y, other.y)
  along * across
}

// Whether the millimeter cube whose lowest corner is at (x, y, z) is part of the block.
pub spec fn fills(block: Block, x: Int, y: Int, z: Int) -> Bool {
  block.x <= x < block.x + block.size.length
    and block.y <= y < block.y + block.size.width
    and block.z <= z < block.z + block.size.height
}

// The packing rules lean on these helpers, so each is held to what it means, cube by cube.
pub proof fn helpers_mean_what_they_say(
  a: Block,
  b: Block,
  room: Dimensions,
  x: Int,
  y: Int,
  z: Int,
) {
  claim if fills(a, x, y, z) and fills(b, x, y, z) { a.overlaps(b) }
  claim if a.overlaps(b) {
    [a, b].all(block => fills(block, max(a.x, b.x), max(a.y, b.y), max(a.z, b.z)))
  }

  claim if fills(a, x, y, z) and fills(b, x, y, z - 1) and not a.overlaps(b) { a.rests_on(b) }
  claim if fills(a, x, y, z) and a.is_inside(room) {
    0 <= x < room.length and 0 <= y < room.width and 0 <= z < room.height
  }

  claim a.is_inside(room)
    or (fills(a, a.right() - 1, a.front() - 1, a.top() - 1)
      and not fills(
        Block { x: 0, y: 0, z: 0, size: room },
        a.right() - 1,
        a.front() - 1,
        a.top() - 1,
      ))
}
