// The model of a packed carton, which can be turned and unpacked.
import test_tabs { BoundingBox, css }
import ./pages { cake_on_books, open_with, three_layers, variables }

with test_tabs

test "the model has each item at its place and size" {
  tab = open_with(cake_on_books())
  place = ["x", "y", "z", "length", "width", "height"]
  expect variables(tab, ".stage .carton", place[3..]) == "200 150 100"
  expect variables(tab, ":nth-child(1 of .solid)", place) == "0 0 0 100 150 40"
  expect variables(tab, ":nth-child(2 of .solid)", place) == "100 0 0 100 150 40"
  expect variables(tab, ".solid.fragile", place) == "0 0 40 200 140 50"
  expect variables(open_with(three_layers()), ":nth-child(2 of .solid)", place)
    == "0 75 0 200 75 30"
}

test "the slider takes layers off, and another carton or order starts whole" {
  tab = open_with(cake_on_books())
  expect tab.is_visible("2 of 2 layers")
  tab.type("Layers shown", "1")
  expect tab.is_visible("1 of 2 layers") and tab.count(css(".solid")) == 2
  tab.type("Layers shown", "0")
  expect tab.count(css(".solid")) == 0
  tab.click("Show the packing in Jumbo")
  expect tab.count(css(".solid")) == 3
  tab.type("Layers shown", "0")
  tab.click("Big shop")
  expect tab.count(css(".solid")) == 25
}

test "the carton turns by buttons and by dragging, and stops when it's let go" {
  tab = open_with(cake_on_books())
  tab.click("Turn left")
  expect variables(tab, ".stage .carton", ["turn", "tilt"]) == "62deg 56deg"
  tab.point_at(css(".stage"), 100.0, 100.0)
  tab.pointer_down()
  tab.point_at(css(".stage"), 140.0, 120.0)
  tab.pointer_up()
  tab.point_at(css(".stage"), 10.0, 10.0)
  expect variables(tab, ".stage .carton", ["turn", "tilt"]) == "42deg 46deg"
}

test "the keyboard tilts the carton as far each way as dragging does" {
  (control, dragged_to) = each(("Look more from above", 300.0), ("Look more from the side", 0.0))
  dragged = open_with(cake_on_books())
  dragged.point_at(css(".stage"), 100.0, 150.0)
  dragged.pointer_down()
  dragged.point_at(css(".stage"), 100.0, dragged_to)
  dragged.pointer_up()

  tab = open_with(cake_on_books())
  for _ in 0..4 { tab.press_in(control, "enter") }
  expect variables(tab, ".stage .carton", ["tilt"])
    == variables(dragged, ".stage .carton", ["tilt"])
}

test "the style sheet puts each item where its numbers say" {
  tab = open_with(three_layers())
  tab.set_reduced_motion(true)

  // This turns the carton square, and looks straight down into it.
  tab.point_at(css(".stage"), 100.0, 50.0)
  tab.pointer_down()
  tab.point_at(css(".stage"), 44.0, 162.0)
  tab.pointer_up()
  expect variables(tab, ".stage .carton", ["turn", "tilt"]) == "0deg 0deg"

  // The planks are on the floor, so they're drawn to its scale.
  floor = tab.bounding_box(css(".stage .carton"))
  solids = tab.bounding_boxes(css(".solid"))
  planks = solids[..2].map(
    plank => [plank.x - floor.x, plank.y - floor.y, plank.width, plank.height].map(
      pixels => (pixels * 200.0 / floor.width).round()
    )
  )
  expect planks == [[0.0, 0.0, 200.0, 75.0], [0.0, 75.0, 200.0, 75.0]]

  // All four are 200 mm long, so the higher a face is, the longer it looks.
  lids = tab.bounding_boxes(css(".solid .lid"))
  expect solids[0].width < lids[0].width < lids[2].width < lids[3].width
  expect (lids[0].width - solids[2].width).abs() < 0.1
  expect (lids[2].width - solids[3].width).abs() < 0.1
}

// The left, top, right and bottom of the part of the window that the boxes cover.
fn outline(boxes: [BoundingBox]) -> List<F64> {
  [
    boxes.map(each => each.x).min(),
    boxes.map(each => each.y).min(),
    boxes.map(each => each.x + each.width).max(),
    boxes.map(each => each.y + each.height).max(),
  ].map(edge => edge else panic("there are no boxes"))
}

test "seen from the side, each item's four faces run from its base to its lid" {
  tab = open_with(three_layers())
  tab.set_reduced_motion(true)
  tab.click("Look more from the side")
  for _ in 0..4 {
    (bases, lids) = (tab.bounding_boxes(css(".solid")), tab.bounding_boxes(css(".solid .lid")))
    faces = tab.bounding_boxes(css(".solid .side"))
    expect bases.size == 4 and faces.size == 16
    for i, base in bases {
      (ends, sides) = (outline([base, lids[i]]), outline(faces[4 * i..4 * i + 4]))
      for edge in 0..4 { expect (ends[edge] - sides[edge]).abs() < 1.0 }
    }

    tab.click("Turn left")
  }
}
