// A thing to be packed, and the ways that it may be turned.
import json { Json }
import ./geometry { Dimensions }

pub const min_grams = 1
pub const max_grams = 50_000

pub type Grams = Int where min_grams <= it <= max_grams

pub data Item {
  name: Text,
  size: Dimensions,
  grams: Grams,
  is_upright: Bool = false,
  is_fragile: Bool = false,
}

pub Item is Json

// Whether `turned` is this item standing on its base, facing either way.
pub fn Item.stands_as(self, turned: Dimensions) -> Bool {
  has_base(turned, @size.length, @size.width) and turned.height == @size.height
}

// Whether `turned` is this item after some quarter turns that its marks allow.
pub fn Item.may_lie_as(self, turned: Dimensions) -> Bool {
  is_on_side = has_base(turned, @size.length, @size.height) and turned.height == @size.width
  is_on_end = has_base(turned, @size.width, @size.height) and turned.height == @size.length
  @stands_as(turned) or (not @is_upright and (is_on_side or is_on_end))
}

fn has_base(size: Dimensions, a: Int, b: Int) -> Bool {
  (size.length == a and size.width == b) or (size.length == b and size.width == a)
}

// Every way that the item may lie, beginning with the way that it was measured. Some are repeated
// if two of its sides are equal.
pub fn Item.turns(self) -> List<Dimensions> {
  claim every turned: Dimensions { result.has(turned) == @may_lie_as(turned) }

  (a, b, c) = (@size.length, @size.width, @size.height)
  standing: List<Dimensions> = [Dimensions(a, b, c), Dimensions(b, a, c)]
  if @is_upright { return standing }
  standing + [Dimensions(a, c, b), Dimensions(c, a, b), Dimensions(b, c, a), Dimensions(c, b, a)]
}

// The turns are exactly those that keep the three sides, and an upright item's height.
pub proof fn turning_keeps_the_sides(item: Item, turned: Dimensions) {
  claim item.may_lie_as(turned)
    == (ranked_sides(turned) == ranked_sides(item.size)
      and (not item.is_upright or turned.height == item.size.height))
}

spec fn ranked_sides(size: Dimensions) -> (Int, Int, Int) {
  shortest = min(size.length, min(size.width, size.height))
  longest = max(size.length, max(size.width, size.height))
  (shortest, size.length + size.width + size.height - shortest - longest, longest)
}

pub fn total_grams(items: [Item]) -> Int { items.sum(item => item.grams) }
pub fn total_volume(items: [Item]) -> Int { items.sum(item => item.size.volume()) }
