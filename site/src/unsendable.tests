// What the page says when it has nothing to offer.
import test_tabs { BrowserTab, css }
import ./pages { doubt, grocery, line, open_with, set_padding, change_setting, summary, verdict }
import ./rules/carton { Carton }
import ./rules/fixtures { box }
import ./rules/geometry { Dimensions }
import ./rules/order { Line }
import ./rules/settings { Settings }

with test_tabs

fn expect_unsendable(tab: BrowserTab, reason: Str) {
  expect tab.is_visible("This order can't be sent") and summary(tab) == reason
  expect tab.count(css(".sheet, [role=tab], .doubts")) == 0
}

test "an item that no carton takes is named, and nothing is offered for the rest" {
  (name, item, reason) = each(
    (
      "Broom",
      box(1200, 100, 50, grams: 600),
      "Broom won't go in any stocked carton, square to the walls.",
    ),
    (
      "Lamp",
      box(100, 100, 401, is_upright: true),
      "Lamp won't go in any stocked carton, upright and square to the walls.",
    ),
    (
      "Anvil",
      box(100, 100, 100, grams: 31_000),
      "Anvil weighs 31 kg, and no stocked carton that holds it can carry that.",
    ),
    // Only the Long holds this, and only others can carry it.
    (
      "Crowbar",
      box(620, 40, 40, grams: 10_001),
      "Crowbar weighs 10.001 kg, and no stocked carton that holds it can carry that.",
    ),
  )
  tab = open_with([grocery(:milk, 1), line(name, 1, item)])
  expect_unsendable(tab, reason)

  change_setting(tab, "Most parcels", "1")
  expect tab.is_visible("No carton to offer")
  expect tab.has_text(css(".saving"), "Every stocked carton is too small or too weak")
}

test "sixty six-packs weigh more than four of the strongest carton carry" {
  expect_unsendable(
    open_with([grocery(:cola, 60)]),
    "The items weigh 129 kg, and 4 of the Jumbo, the strongest carton, carry 120 kg.",
  )
}

// The strongest carton here isn't the largest.
fn open_with_sack_and_safe(lines: [Line]) -> BrowserTab {
  sack = Carton { name: "Sack", inside: Dimensions(400, 200, 100), grams: 50, max_load: 1000 }
  safe = Carton { name: "Safe", inside: Dimensions(100, 100, 100), grams: 50, max_load: 9000 }
  open_with(lines, cartons: [sack, safe], settings: Settings { most_parcels: 2 })
}

test "an order can't be sent if it's over the weight or the volume by the least amount" {
  (full, reason) = each(
    (
      line("Ingot", 2, box(50, 50, 50, grams: 9000)),
      "The items weigh 18.001 kg, and 2 of the Safe, the strongest carton, carry 18 kg.",
    ),
    (
      line("Foam", 2, box(400, 200, 100)),
      "The items need a little more than the 16 L that 2 of the Sack, the largest carton, hold.",
    ),
  )
  expect verdict(open_with_sack_and_safe([full])).starts_with("Use 2 cartons")
  expect_unsendable(
    open_with_sack_and_safe([full, line("Speck", 1, box(1, 1, 1, grams: 1))]),
    reason,
  )
}

test "a shortage of volume is given in liters" {
  expect_unsendable(
    open_with_sack_and_safe([line("Foam", 3, box(400, 200, 100))]),
    "The items need 24 L, and 2 of the Sack, the largest carton, hold 16 L.",
  )
}

test "where a split may exist, the page doesn't say that the order can't be sent" {
  tab = open_with([grocery(:cake, 9)])
  expect verdict(tab) == "No split found"
  expect summary(tab) == "One may exist, but the search hasn't met one of 4 parcels or fewer."
  expect tab.count(css(".sheet, [role=tab]")) == 0
}

test "an order can't be sent if no carton that's strong enough has room for the padding" {
  snug = Carton { name: "Snug", inside: Dimensions(220, 150, 200), grams: 100, max_load: 5000 }
  sack = Carton { name: "Sack", inside: Dimensions(400, 400, 400), grams: 50, max_load: 499 }
  vase = line("Vase", 1, box(100, 100, 200, grams: 500, is_upright: true, is_fragile: true))
  tab = open_with([vase], cartons: [snug, sack])
  set_padding(tab, "2.5")
  expect verdict(tab) == "Use the Snug carton"
  set_padding(tab, "2.6")
  expect verdict(tab) == "This order can't be sent"
  expect summary(tab)
    == "No stocked carton that can carry Vase has room for it with 2.6 cm of padding, square to the walls."
}

test "with nothing to offer and no splits allowed, the page says whether that's certain" {
  tab = open_with([line("Broom", 1, box(1200, 50, 50))], settings: Settings { most_parcels: 1 })
  expect tab.is_visible("No carton to offer") and tab.texts(doubt).is_empty()
  expect tab.has_text(css(".saving"), "Every stocked carton is too small or too weak")

  cakes = line("Cake", 2, box(450, 380, 100, is_upright: true, is_fragile: true))
  other = open_with([cakes], settings: Settings { most_parcels: 1 })
  expect other.has_text(css(".saving"), "No packing was found in any stocked carton.")
  expect other.texts(doubt) == ["The Jumbo may be big enough, but 25 tries found no packing."]
}
