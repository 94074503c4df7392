// The cartons that a distribution center keeps.
import json { Json }
import ./geometry { Dimensions, Side }
import ./item { Grams }

// The thickness of the board, in millimeters. A carrier measures a carton on the outside.
pub const wall = 4

pub data Carton {
  key name: Text,
  inside: Dimensions,
  // What it weighs when it's empty, and the most that its contents may weigh.
  grams: Grams,
  max_load: Grams,
  is_stocked: Bool = true,
}

pub Carton is Json

pub fn Carton.outside_volume(self) -> Int {
  (@inside.length + 2 * wall) * (@inside.width + 2 * wall) * (@inside.height + 2 * wall)
}

fn carton(
  name: Str,
  length: Side,
  width: Side,
  height: Side,
  grams: Grams,
  max_load: Grams,
) -> Carton {
  Carton { name, inside: Dimensions(length, width, height), grams, max_load }
}

pub const standard_cartons: List<Carton> = [
  carton("Mini", 200, 150, 100, 90, 5000),
  carton("Shoebox", 320, 200, 120, 160, 8000),
  carton("Small cube", 220, 220, 220, 190, 10_000),
  carton("Flat", 400, 300, 100, 260, 8000),
  carton("Bottle", 250, 180, 350, 240, 12_000),
  carton("Pantry", 350, 250, 200, 270, 15_000),
  carton("Long", 650, 200, 160, 330, 10_000),
  carton("Big cube", 300, 300, 300, 350, 18_000),
  carton("Grocer", 400, 300, 270, 420, 20_000),
  carton("Tall", 350, 300, 380, 470, 20_000),
  carton("Family", 500, 350, 300, 590, 25_000),
  carton("Jumbo", 600, 400, 400, 830, 30_000),
]
