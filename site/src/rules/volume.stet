// A proof that boxes which don't overlap take up no more than the room that holds them. The room is
// sliced down to millimeter cubes, and each cube is in one box at most. None of this is ever run.
import ./geometry { Block, Dimensions }

// The part of the room from (x0, y0, z0) up to (x1, y1, z1).
spec data Region { x0: Int, x1: Int, y0: Int, y1: Int, z0: Int, z1: Int }

spec fn shared_length(start: Int, length: Int, from: Int, to: Int) -> Int {
  max(0, min(start + length, to) - max(start, from))
}

spec fn volume_in(block: Block, region: Region) -> Int {
  shared_length(block.x, block.size.length, region.x0, region.x1)
    * shared_length(block.y, block.size.width, region.y0, region.y1)
    * shared_length(block.z, block.size.height, region.z0, region.z1)
}

spec fn filled(blocks: [Block], region: Region) -> Int {
  blocks.sum(block => volume_in(block, region))
}

spec fn capacity(region: Region) -> Int {
  (region.x1 - region.x0) * (region.y1 - region.y0) * (region.z1 - region.z0)
}

pub spec fn are_apart(blocks: [Block]) -> Bool {
  every i in 0..blocks.size {
    every j in 0..i { not blocks[i].overlaps(blocks[j]) }
  }
}

proof fn cube_is_filled_once(blocks: [Block], cube: Region) {
  require are_apart(blocks)
  require cube.x1 == cube.x0 + 1 and cube.y1 == cube.y0 + 1 and cube.z1 == cube.z0 + 1
  claim filled(blocks, cube) == 0
    or (filled(blocks, cube) == 1
      and (any block in blocks { geometry.fills(block, cube.x0, cube.y0, cube.z0) }))

  if blocks.size > 0 { cube_is_filled_once(blocks[..blocks.size - 1], cube) }
}

proof fn parts_add_up(blocks: [Block], whole: Region, first: Region, second: Region) {
  require every block in blocks {
    volume_in(block, whole) == volume_in(block, first) + volume_in(block, second)
  }

  claim filled(blocks, whole) == filled(blocks, first) + filled(blocks, second)

  if blocks.size > 0 {
    parts_add_up(blocks[..blocks.size - 1], whole, first, second)
  }
}

proof fn region_is_not_overfilled(blocks: [Block], whole: Region) {
  require are_apart(blocks)
  require whole.x0 < whole.x1 and whole.y0 < whole.y1 and whole.z0 < whole.z1
  decreases (whole.x1 - whole.x0) + (whole.y1 - whole.y0) + (whole.z1 - whole.z0)
  claim filled(blocks, whole) <= capacity(whole)

  if whole.x1 > whole.x0 + 1 {
    spec slice = Region { ..whole, x1: whole.x0 + 1 }
    spec rest = Region { ..whole, x0: whole.x0 + 1 }
    region_is_not_overfilled(blocks, slice)
    region_is_not_overfilled(blocks, rest)
    parts_add_up(blocks, whole, slice, rest)
  } else if whole.y1 > whole.y0 + 1 {
    spec slice = Region { ..whole, y1: whole.y0 + 1 }
    spec rest = Region { ..whole, y0: whole.y0 + 1 }
    region_is_not_overfilled(blocks, slice)
    region_is_not_overfilled(blocks, rest)
    parts_add_up(blocks, whole, slice, rest)
  } else if whole.z1 > whole.z0 + 1 {
    spec slice = Region { ..whole, z1: whole.z0 + 1 }
    spec rest = Region { ..whole, z0: whole.z0 + 1 }
    region_is_not_overfilled(blocks, slice)
    region_is_not_overfilled(blocks, rest)
    parts_add_up(blocks, whole, slice, rest)
  } else {
    cube_is_filled_once(blocks, whole)
  }
}

pub proof fn room_is_not_overfilled(blocks: [Block], room: Dimensions) {
  require are_apart(blocks) and (every block in blocks { block.is_inside(room) })
  claim blocks.sum(block => block.size.volume()) <= room.volume()

  spec whole = Region { x0: 0, x1: room.length, y0: 0, y1: room.width, z0: 0, z1: room.height }
  region_is_not_overfilled(blocks, whole)
}
