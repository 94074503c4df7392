// A carton that's being filled, one item at a time. Each item goes to the best place that's left
// and stays there. Nothing here is trusted: `Packing.checked` has the last word.
import ./balance { keeps_balance }
import ./geometry { Block, Dimensions, Offset, Side }
import ./item { Item }
import ./packing { is_supported }
import ./padding { Padding }

// What makes one place better than another.
pub type Style =
  | flat     // It keeps the load as low as it can.
  | compact  // It takes the lowest spot, and covers as little of that as it can.
  | wall     // It builds from the left wall toward the right.
  | snug     // It leaves the narrowest gaps.
  | tower    // It stacks whatever it can, to keep the floor free.

pub type Loading {
  placed: List<Block>,
  // The largest empty boxes that are left. They all reach the lid, and may overlap each other.
  spaces: List<Block>,
  // The same for a fragile item, so these stop short of the walls and the other items. They're kept
  // only if there's padding.
  padded_spaces: List<Block>,
  padding: Padding,
  // The shortest side of any item. A narrower space isn't worth keeping.
  thinnest: Side,
}

pub fn Loading.new(room: Dimensions, padding: Padding, thinnest: Side = 1) -> Loading {
  whole = Block { x: 0, y: 0, z: 0, size: room }
  along = (padding, room.length - padding)
  across = (padding, room.width - padding)
  padded_spaces = [between(along, across, (0, room.height))].filter_map(space => space)
  Loading { placed: [], spaces: [whole], padded_spaces, padding, thinnest }
}

// A fragile item can't rest squarely on one of its own size that's in the corner. So this keeps all
// that's still to come as far from the left and back walls as a fragile item would be.
pub fn Loading.inset(edit self) {
  @spaces = @spaces.filter_map(space => {
    along = (max(space.x, @padding), space.right())
    across = (max(space.y, @padding), space.front())
    between(along, across, (space.z, space.top()))
  })
}

// Returns where the item went, or none if there's no place for it.
pub fn Loading.add(edit self, next: Item, turns: [Dimensions], style: Style) -> Block? {
  needs_padding = next.is_fragile and @padding > 0
  block = try @best_place(if needs_padding { @padded_spaces } else { @spaces }, turns, style)
  @placed.push(block)

  // All the way up to the lid is kept clear over a fragile item.
  height = if next.is_fragile { geometry.max_side } else { block.size.height }
  column = Block { ..block, size: Dimensions { ..block.size, height } }
  take_up(edit @spaces, column, @thinnest)

  // A fragile item keeps its distance from every other, and every other keeps its distance from it.
  if @padding > 0 {
    take_up(edit @padded_spaces, widened(block, @padding), @thinnest)
  }

  if needs_padding {
    take_up(edit @padded_spaces, column, @thinnest)
    take_up(edit @spaces, widened(block, @padding), @thinnest)
  }

  block
}

// The block and the padding round it, as far as that could be inside a carton.
fn widened(block: Block, padding: Padding) -> Block {
  along = (max(0, block.x - padding), min(block.right() + padding, geometry.max_side))
  across = (max(0, block.y - padding), min(block.front() + padding, geometry.max_side))
  between(along, across, (block.z, block.top())) else panic("a block has no thickness")
}

fn Loading.best_place(self, spaces: [Block], turns: [Dimensions], style: Style) -> Block? {
  var best: Block? = none
  var best_cost = (Int.max_value(), 0, 0, 0)
  for space in spaces {
    var supports: List<Block>? = none
    for size in turns {
      if not size.fits_in(space.size) { continue }

      // No place in a space costs less than its corner.
      if cost_of(Block { ..space, size }, space, style) >= best_cost { continue }
      if supports is none { supports = @placed.filter(other => space.rests_on(other)) }
      under = supports else panic("the supports were just found")
      for block in places_in(space, size, under) {
        cost = cost_of(block, space, style)
        if cost < best_cost and is_supported(block, under) and keeps_balance(block, @placed) {
          (best, best_cost) = (block, cost)
        }
      }
    }
  }

  best
}

// On the floor, an item goes in the corner of the space. Higher up, it goes as near as it can to
// the corner of something that might hold it.
fn places_in(space: Block, size: Dimensions, supports: [Block]) -> List<Block> {
  if space.z == 0 { return [Block { ..space, size }] }
  supports.map(support => Block {
    x: Offset(support.x.clamp(space.x, space.right() - size.length)),
    y: Offset(support.y.clamp(space.y, space.front() - size.width)),
    z: space.z,
    size,
  })
}

fn cost_of(block: Block, space: Block, style: Style) -> (Int, Int, Int, Int) {
  match style {
    :flat => (block.top(), block.z, block.front(), block.x)
    :compact => (block.z, block.size.base_area(), block.front(), block.x)
    :wall => (block.right(), block.z, block.front(), block.top())
    :tower => (-block.z, block.top(), block.front(), block.x)
    :snug => {
      gap_along = space.size.length - block.size.length
      gap_across = space.size.width - block.size.width
      (block.z, min(gap_along, gap_across), max(gap_along, gap_across), block.x + block.y)
    }
  }
}

// Each space that the block cuts into is replaced by what's left of it on each side. Most of a
// search's time goes here, and plain loops take half as long as closures and a sort.
fn take_up(edit spaces: List<Block>, block: Block, thinnest: Side) {
  var kept = List<Block>(), remains = List<Block>()
  for space in spaces {
    if space.overlaps(block) {
      add_remains(edit remains, block, space, thinnest)
    } else {
      kept.push(space)
    }
  }

  var largest_first = List<Block>()
  for space in remains {
    if is_held(space, kept) { continue }
    var at = largest_first.size
    while at > 0 and largest_first[at - 1].size.volume() < space.size.volume() { at -= 1 }
    largest_first.insert(at, space)
  }

  for i, space in largest_first {
    if not is_held(space, largest_first[..i]) { kept.push(space) }
  }

  spaces = kept
}

// The space under an overhang is left out, since an item couldn't be lowered into it.
fn add_remains(edit remains: List<Block>, block: Block, space: Block, thinnest: Side) {
  if space.size.shortest_side() < thinnest { return }
  (length, width, height) = (space.size.length, space.size.width, space.size.height)
  (left, right) = (block.x - space.x, space.right() - block.right())
  (back, front) = (block.y - space.y, space.front() - block.front())
  above = space.top() - block.top()
  if left >= thinnest {
    remains.push(Block { ..space, size: Dimensions(Side(left), width, height) })
  }

  if right >= thinnest {
    size = Dimensions(Side(right), width, height)
    remains.push(Block { ..space, x: Offset(block.right()), size })
  }

  if back >= thinnest {
    remains.push(Block { ..space, size: Dimensions(length, Side(back), height) })
  }

  if front >= thinnest {
    size = Dimensions(length, Side(front), height)
    remains.push(Block { ..space, y: Offset(block.front()), size })
  }

  if above >= thinnest {
    size = Dimensions(length, width, Side(above))
    remains.push(Block { ..space, z: Offset(block.top()), size })
  }
}

// The box that runs between each pair of ends, or none if it has no thickness.
fn between(x: (Int, Int), y: (Int, Int), z: (Int, Int)) -> Block? {
  size = Dimensions(try Side.of(x.1 - x.0), try Side.of(y.1 - y.0), try Side.of(z.1 - z.0))
  Block { x: Offset(x.0), y: Offset(y.0), z: Offset(z.0), size }
}

fn is_held(space: Block, others: [Block]) -> Bool {
  for other in others {
    if holds(other, space) { return true }
  }

  false
}

fn holds(outer: Block, inner: Block) -> Bool {
  outer.z <= inner.z
    and outer.x <= inner.x
    and inner.right() <= outer.right()
    and outer.y <= inner.y
    and inner.front() <= outer.front()
}
