// The brief's rules are about the packing that's shown. These tests read it off the page, and judge
// it with arithmetic of their own, so that they share no mistake with the rules or the views.
import json
import test_tabs { BrowserTab, becomes_true, css }
import ./pages { charge_shown, grocery, line, open_with, split_total, variables, verdict }
import ./rules/carton { standard_cartons }
import ./rules/fixtures { box }
import ./rules/geometry { Dimensions, Side }
import ./rules/item { Item }
import ./rules/order { Line }
import ./rules/padding { Padding }
import ./rules/puzzles { puzzle }
import ./rules/samples { Sample, surprise }
import ./rules/settings { Settings }
import ./rules/stock { Stock }

with test_tabs

// One item of the model. `at` and `sides` go along the length, the width and the height.
data Solid { letter: Text, at: List<Int>, sides: List<Int> }

fn Solid.end(self, axis: Size) -> Int { @at[axis] + @sides[axis] }
fn Solid.footprint(self) -> List<Int> { [@at[0], @at[1], @sides[0], @sides[1]] }

fn Solid.outline(self) -> Text { "M {@at[0]} {@at[1]} H {@end(0)} V {@end(1)} H {@at[0]} Z" }

fn shared(a: Solid, b: Solid, axis: Size) -> Int {
  max(0, min(a.end(axis), b.end(axis)) - max(a.at[axis], b.at[axis]))
}

fn shadow(a: Solid, b: Solid) -> Int { shared(a, b, 0) * shared(a, b, 1) }

fn under(solid: Solid, solids: [Solid]) -> List<Solid> {
  solids.filter(other => other.end(2) == solid.at[2] and shadow(solid, other) > 0)
}

fn numbers(text: Str) -> List<Int> {
  text.words().list().map(word => word.to_int() else panic("not a whole number"))
}

fn sides_of(size: Dimensions) -> List<Int> { [size.length, size.width, size.height] }

// `sheet` selects the part of the page that shows one carton.
fn read_model(tab: BrowserTab, sheet: Str) -> List<Solid> {
  letters = tab.texts(css("{sheet} .solid .lid"))
  List.filled_by(letters.size, i => {
    names = ["x", "y", "z", "length", "width", "height"]
    place = numbers(variables(tab, "{sheet} .solid:nth-child({i + 1} of .solid)", names))
    Solid { letter: letters[i], at: place[..3], sides: place[3..] }
  })
}

// The left, back, length and width of each rectangle of one class in a picture.
fn read_rectangles(tab: BrowserTab, plan: Str, class: Str) -> List<List<Int>> {
  List.filled_by(tab.count(css("{plan} .{class}")), i => {
    rect = css("{plan} .{class}:nth-child({i + 1} of .{class})")
    numbers(["x", "y", "width", "height"].map(name => tab.attribute(rect, name) else "0").join(" "))
  })
}

fn read_bands(tab: BrowserTab, plan: Str) -> List<Text> {
  List.filled_by(tab.count(css("{plan} .band")), i => {
    tab.attribute(css("{plan} .band:nth-child({i + 1} of .band)"), "d") else ""
  })
}

// The order's lines, by the letters that the page lists them under.
type Legend = Map<Text, Line>

fn read_legend(tab: BrowserTab, lines: [Line]) -> Legend {
  expect tab.texts(css(".line .name")) == lines.map(each => each.item.name)
  var legend = Legend()
  for i, letter in tab.texts(css(".line .tag")) { legend[letter] = lines[i] }
  expect legend.size == lines.size
  legend
}

fn expect_each_item_once(solids: [Solid], legend: Legend) {
  for letter, each in legend {
    expect solids.count(solid => solid.letter == letter) == each.quantity
  }
}

fn expect_rules_kept(solids: [Solid], legend: Legend, room: [Int]) {
  for i, solid in solids {
    item = legend[solid.letter].item
    expect solid.sides.sorted() == sides_of(item.size).sorted()
    if item.is_upright { expect solid.sides[2] == item.size.height }
    for axis in 0..3 { expect solid.at[axis] >= 0 and solid.end(axis) <= room[axis] }
    for other in solids[..i] { expect shadow(solid, other) * shared(solid, other, 2) == 0 }

    held = under(solid, solids).sum(other => shadow(solid, other))
    expect solid.at[2] == 0 or 4 * held >= 3 * solid.sides[0] * solid.sides[1]
    if item.is_fragile {
      expect solids.all(other => other.at[2] <= solid.at[2] or shadow(solid, other) == 0)
    }
  }
}

// It's judged by the setting as it was saved, and not by what the page says of it.
fn padding_saved(tab: BrowserTab) -> Int {
  saved = tab.stored(:local, "stock") else return 0
  json.decode<Stock>(saved).settings.padding
}

fn with_band(solid: Solid, padding: Int) -> Solid {
  at = [solid.at[0] - padding, solid.at[1] - padding, solid.at[2]]
  sides = [solid.sides[0] + 2 * padding, solid.sides[1] + 2 * padding, solid.sides[2]]
  Solid { ..solid, at, sides }
}

fn expect_room_for_padding(solids: [Solid], legend: Legend, room: [Int], padding: Int) {
  for solid in solids {
    if not legend[solid.letter].item.is_fragile { continue }
    padded = with_band(solid, padding)
    for axis in 0..2 {
      expect padded.at[axis] >= 0 and padded.end(axis) <= room[axis]
    }

    expect solids.filter(other => shadow(padded, other) * shared(padded, other, 2) > 0) == [solid]
  }
}

// The layers' pictures, in the sheet and on a single carton's card, have to show the model's items.
fn expect_layers_match(tab: BrowserTab, sheet: Str, solids: [Solid], legend: Legend, room: [Int]) {
  var done = 0
  layer_count = tab.count(css("{sheet} .layer"))
  is_single = tab.count(css(".parcel")) == 0
  if is_single {
    expect tab.count(css("[aria-selected=true] .plan")) == layer_count
  }

  for number in 1..=layer_count {
    card = "{sheet} .layer:nth-child({number})"
    layer = solids[done..done + tab.count(css("{card} .piece"))]
    var plans: List<Text> = ["{card} .plan"]
    if is_single { plans.push("[aria-selected=true] .plan:nth-child({number})") }
    padding = padding_saved(tab)
    padded = layer.filter(solid => padding > 0 and legend[solid.letter].item.is_fragile)
    for plan in plans {
      expect read_bands(tab, plan)
        == padded.map(solid => "{with_band(solid, padding).outline()} {solid.outline()}")
      expect read_rectangles(tab, plan, "piece") == layer.map(solid => solid.footprint())
      expect tab.count(css("{plan} .earlier")) == done
    }

    // Reading the page is slow, so what's under the pieces is read only where there's most of it.
    if number == layer_count {
      expect read_rectangles(tab, card, "floor") == [[0, 0, room[0], room[1]]]
      seen = numbers(tab.attribute(css("{card} .plan"), "viewBox") else "")
      for axis in 0..2 {
        expect seen[axis] < 0 and seen[axis] + seen[axis + 2] > room[axis]
      }

      expect read_rectangles(tab, card, "earlier") == solids[..done].map(solid => solid.footprint())
    }

    // Each item can be lowered straight into its place, and no other is drawn over it.
    for i, solid in layer {
      expect (solid.at[2] == 0) == (number == 1)
      expect layer[..i].all(other => shadow(solid, other) == 0)
      expect solids[..done].all(other => other.end(2) <= solid.at[2] or shadow(solid, other) == 0)
    }

    expect_letters_on_items(tab, card, layer)
    expect_instructions(tab, card, layer, solids, legend)
    done += layer.size
  }

  expect done == solids.size
}

fn expect_letters_on_items(tab: BrowserTab, card: Str, layer: [Solid]) {
  expect tab.texts(css("{card} text")) == layer.map(solid => solid.letter)
  for i, solid in layer {
    for axis, name in ["x", "y"] {
      written = tab.attribute(css("{card} text:nth-of-type({i + 1})"), name) else ""
      middle = written.to_float() else panic("a letter has no place")
      expect F64(solid.at[axis]) < middle < F64(solid.end(axis))
    }
  }
}

fn centimeters(millimeters: Int) -> Text {
  tenths = if millimeters % 10 == 0 { "" } else { ".{millimeters % 10}" }
  "{millimeters / 10}{tenths} cm"
}

fn expect_instructions(tab: BrowserTab, card: Str, layer: [Solid], all: [Solid], legend: Legend) {
  var counts = Map<(Text, Text), Int>()
  for solid in layer {
    height = solid.sides[2]
    is_tipped = height != legend[solid.letter].item.size.height
    pose = if is_tipped { "Tipped to {centimeters(height)} high" } else { "Right way up" }
    below = legend.keys().filter(letter => under(solid, all).any(other => other.letter == letter))
    how = if below.is_empty() { pose } else { "{pose}, on {below.join(" + ")}" }
    counts.get_or_insert((solid.letter, how), 0) += 1
  }

  var expected = List<List<Text>>()
  for (letter, how), count in counts {
    name = legend[letter].item.name
    expected.push([letter, if count == 1 { name } else { "{count} × {name}" }, how])
  }

  for column, part in [".tag", "b", "small"] {
    expect tab.texts(css("{card} .instructions {part}")) == expected.map(row => row[column])
  }

  fragile = expected.map(row => row[0]).filter(letter => legend[letter].item.is_fragile)
  expect tab.texts(css("{card} .instructions li:has(.fragile) .tag")) == fragile

  padding = padding_saved(tab)
  padded = fragile.filter(_ => padding > 0)
  expect tab.texts(css("{card} .instructions li:has(.padding) .tag")) == padded
  expect tab.texts(css("{card} .padding"))
    == padded.map(_ => "Pad its sides with {centimeters(padding)}")
}

fn offered(tab: BrowserTab) -> List<Text> { tab.texts(css("tr:has(.link) .carton b")) }

fn inspect(tab: BrowserTab, lines: [Line], name: Str) {
  tab.click("Show the packing in {name}")
  expect tab.is_visible("Packing the {name} carton")
  chosen = standard_cartons.first_where(each => each.name == name) else panic("no such carton")
  room = sides_of(chosen.inside)
  expect numbers(variables(tab, ".stage .carton", ["length", "width", "height"])) == room

  (solids, legend) = (read_model(tab, ".sheet"), read_legend(tab, lines))
  expect_each_item_once(solids, legend)
  expect_rules_kept(solids, legend, room)
  expect_room_for_padding(solids, legend, room, padding_saved(tab))
  expect_layers_match(tab, ".sheet", solids, legend, room)
}

// The charges are worked out at the standard rates.
fn inspect_split(lines: [Line], padding: Padding = 0) {
  tab = open_with(lines, settings: Settings { padding })
  heading = verdict(tab)
  (legend, names) = (read_legend(tab, lines), tab.texts(css(".shipment .identity b")))
  expect heading.starts_with("Use {names.size} cartons") and tab.count(css(".parcel")) == names.size

  var all = List<Solid>(), charges = List<Int>()
  for i, name in names {
    sheet = ".parcel:nth-child({i + 1})"
    chosen = standard_cartons.first_where(each => each.name == name) else panic("no such carton")
    (room, solids) = (sides_of(chosen.inside), read_model(tab, sheet))
    expect numbers(variables(tab, "{sheet} .carton", ["length", "width", "height"])) == room
    expect_rules_kept(solids, legend, room)
    expect_room_for_padding(solids, legend, room, padding_saved(tab))
    expect_layers_match(tab, sheet, solids, legend, room)

    var picks = List<Text>()
    for letter, each in legend {
      count = solids.count(solid => solid.letter == letter)
      if count > 0 { picks.push("{letter} {count} × {each.item.name}") }
    }

    expect tab.texts(css("{sheet} .picks li")) == picks

    grams = solids.sum(solid => legend[solid.letter].item.grams)
    expect grams <= chosen.max_load
    bulk = (room[0] + 8) * (room[1] + 8) * (room[2] + 8)
    charges.push(350 + 45 * max((grams + chosen.grams).ceil_div(500), bulk.ceil_div(2_500_000)))
    expect charge_shown(tab, of: "{sheet} .figures b").units == charges[i]
    all.extend(solids)
  }

  expect_each_item_once(all, legend)
  expect charges == charges.sorted().reversed()
  expect charge_shown(tab, of: split_total).units == charges.sum()
}

fn inspect_best(lines: [Line]) {
  tab = open_with(lines)
  inspect(tab, lines, offered(tab).first() else panic("nothing is offered"))
}

test "every carton that's offered for a made-up order shows a sound packing" {
  set_time_limit(120s)
  lines = each(Sample.all).order().lines
  tab = open_with(lines)
  expect not offered(tab).is_empty()
  for name in offered(tab) { inspect(tab, lines, name) }
}

test "a packing that only a harder search found is sound" {
  lines = Sample.top_up.order().lines
  tab = open_with(lines)
  tab.click("Search harder")
  expect becomes_true(10s, () => tab.is_visible("Use the Mini carton"))
  inspect(tab, lines, "Mini")
}

test "the best carton for a random order of groceries shows a sound packing" {
  set_time_limit(120s)
  seed = each(0..12)
  if seed == 7 {
    // This one has three cakes, and even the Jumbo has floor for only two.
    expect offered(open_with(surprise(seed).lines)).is_empty()
    inspect_split(surprise(seed).lines)
  } else {
    inspect_best(surprise(seed).lines)
  }
}

test "the best carton for a tight order of odd sizes shows a sound packing" {
  set_time_limit(120s)
  items = puzzle(each(0..6), 14, 0).items
  inspect_best(List.filled_by(items.size, i => line("Part {i}", 1, Item {
    ..items[i],
    grams: 500,
  })))
}

test "the best carton for sixty different items shows a sound packing" {
  set_time_limit(120s)
  inspect_best(List.filled_by(60, i => {
    (length, width, height) = (Side(40 + i * 7 % 50), Side(30 + i * 13 % 70), Side(20 + i % 3 * 20))
    line("Item {i}", 1, box(length, width, height, is_upright: i % 4 == 0, is_fragile: i % 15 == 7))
  }))
}

test "a split of a random order of groceries shows each item once, in a sound packing" {
  set_time_limit(120s)
  inspect_split(surprise(each(18, 22, 34)).lines)
}

test "a split of sixty groceries shows each item once, in a sound packing" {
  set_time_limit(120s)
  inspect_split([
    grocery(:cola, 14), grocery(:beans, 20), grocery(:wine, 6), grocery(:cereal, 8),
    grocery(:eggs, 4), grocery(:flour, 7), grocery(:baguette, 1),
  ])
}

test "every carton that's offered for a made-up order shows room for the padding" {
  set_time_limit(120s)
  (sample, padding) =
    each((Sample.breakfast, 5), (:pasta_night, 50), (:party, 13), (:cleaning, 20), (:big_shop, 10))
  lines = sample.order().lines
  tab = open_with(lines, settings: Settings { padding })
  expect not offered(tab).is_empty()
  for name in offered(tab) { inspect(tab, lines, name) }
}

test "every parcel of a split shows room for the padding" {
  set_time_limit(120s)
  inspect_split(surprise(each(7, 18, 22)).lines, padding: 15)
}
