// Short ways to write items and places in tests.
import ./geometry { Block, Dimensions, Offset, Side }
import ./item { Grams, Item }

pub fn box(
  length: Side,
  width: Side,
  height: Side,
  grams: Grams = 100,
  is_upright: Bool = false,
  is_fragile: Bool = false,
) -> Item {
  size = Dimensions(length, width, height)
  Item { name: "{length} by {width} by {height}", size, grams, is_upright, is_fragile }
}

pub fn at(x: Offset, y: Offset, z: Offset, item: Item) -> Block {
  Block { x, y, z, size: item.size }
}

// Small whole numbers of centimeters, so that generated items often line up and stack.
pub type Centimeters = Int where 1 <= it <= 6

pub data Sketch {
  length: Centimeters,
  width: Centimeters,
  height: Centimeters,
  is_upright: Bool,
  is_fragile: Bool,
}

pub fn Sketch.item(self) -> Item {
  box(10 * @length, 10 * @width, 10 * @height, is_upright: @is_upright, is_fragile: @is_fragile)
}
