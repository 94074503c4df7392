// Short ways to write items, cartons, places and jobs in tests.
import ./carton { Carton, standard_cartons }
import ./geometry { Block, Dimensions, Offset, Side }
import ./item { Grams, Item }
import ./job { Job }
import ./settings { Settings }

pub fn box(
  length: Side,
  width: Side,
  height: Side,
  grams: Grams = 100,
  is_upright: Bool = false,
  is_fragile: Bool = false,
) -> Item {
  size = Dimensions(length, width, height)
  Item { name: "{length} by {width} by {height}", size, grams, is_upright, is_fragile }
}

pub fn carton_of(name: Str, length: Side, width: Side, height: Side) -> Carton {
  Carton { name, inside: Dimensions(length, width, height), grams: 100, max_load: 5000 }
}

pub const standard_tariff = Settings {}.tariff()

pub fn job_of(
  items: [Item],
  cartons: [Carton] = standard_cartons,
  settings: Settings = Settings {},
) -> Job {
  Job {
    items,
    cartons,
    padding: settings.padding,
    tariff: settings.tariff(),
    most_parcels: settings.most_parcels,
    extra_parcel: settings.extra_parcel,
  }
}

pub fn at(x: Offset, y: Offset, z: Offset, item: Item) -> Block {
  Block { x, y, z, size: item.size }
}

// Small whole numbers of centimeters, so that generated items often line up and stack.
pub type Centimeters = Int where 1 <= it <= 6

pub data Sketch {
  length: Centimeters,
  width: Centimeters,
  height: Centimeters,
  is_upright: Bool,
  is_fragile: Bool,
}

pub fn Sketch.item(self) -> Item {
  box(10 * @length, 10 * @width, 10 * @height, is_upright: @is_upright, is_fragile: @is_fragile)
}

// Whether some item is levered off its supports by the weight of those that it carries alone.
pub fn tips_over(items: [Item], blocks: [Block]) -> Bool {
  blocks.any(lever => {
    supports = blocks.filter(other => lever.rests_on(other))
    if supports.is_empty() { return false }

    var load: List<Block> = [lever]
    for block in blocks.sorted_by(each => each.z) {
      under = blocks.filter(other => block.rests_on(other))
      if not under.is_empty() and under.all(other => load.has(other)) { load.push(block) }
    }

    // The load's center of gravity is at (x, y) / (2 * grams).
    var grams = 0, x = 0, y = 0
    for i, block in blocks {
      if not load.has(block) { continue }
      grams += items[i].grams
      x += items[i].grams * (block.x + block.right())
      y += items[i].grams * (block.y + block.front())
    }

    supports.all(other => x < 2 * grams * other.x)
      or supports.all(other => x > 2 * grams * other.right())
      or supports.all(other => y < 2 * grams * other.y)
      or supports.all(other => y > 2 * grams * other.front())
  })
}
