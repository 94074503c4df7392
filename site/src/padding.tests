// What the page offers and says once there's padding.
import test_tabs { BrowserTab, becomes_true, css }
import ./pages {
  charge_shown, grocery, line, open_with, outcome, reason, search_to_the_end, set_padding, summary,
  variables, verdict,
}
import ./rules/carton { Carton }
import ./rules/fixtures { box }
import ./rules/geometry { Dimensions }
import ./rules/samples { Sample }
import ./rules/tariff { Dollars }

with test_tabs

fn place_of(tab: BrowserTab, solid: Str) -> Text {
  variables(tab, solid, ["x", "y", "length", "width", "height"])
}

test "padding that fits changes none of a carton's figures" {
  tab = open_with([grocery(:cake, 1)])
  (padding, place) = each(("0", "0 0 240 240 110"), ("0.5", "5 5 240 240 110"))
  set_padding(tab, padding)
  expect verdict(tab) == "Use the Pantry carton" and charge_shown(tab) == 7.10
  expect tab.texts(css(".emptiness"))[0] == "64% empty"
  expect tab.texts(css(".gauge b")) == ["1.47 kg", "3.843 kg"]
  expect tab.texts(css(".line small")) == ["24 × 24 × 11 cm · 1.2 kg"]
  expect place_of(tab, ".solid") == place
}

test "a fragile item has a band and words for its padding, in print too, unless that's 0" {
  tab = open_with([grocery(:cake, 1)])
  expect tab.count(css(".band")) == 0 and not tab.screen().contains("Pad its")
  set_padding(tab, "0.5")
  tab.set_printing(true)
  expect tab.is_visible(css(".layer .band")) and tab.is_visible("Pad its sides with 0.5 cm")
  expect tab.attribute(css(".layer .band"), "d")
    == "M 0 0 H 250 V 250 H 0 Z M 5 5 H 245 V 245 H 5 Z"
}

test "more padding takes a larger carton, and the smaller one's row says why" {
  tab = open_with([grocery(:cake, 1)])
  for (padding, name, charge) in [
    ("0.6", "Big cube", Dollars(8.90)),
    ("3", "Big cube", 8.90),
    ("3.1", "Family", 13.85),
    ("5", "Family", 13.85),
  ] {
    set_padding(tab, padding)
    expect verdict(tab) == "Use the {name} carton" and charge_shown(tab) == charge
    expect outcome(tab, "Pantry") == "Certainly too small"
    expect reason(tab, "Pantry")
      == "Birthday cake won't go in with {padding} cm of padding, square to the walls."
    expect reason(tab, "Mini") == "Birthday cake won't go in square to the walls."
  }
}

test "the padding goes round an item as it lies, and not as it was measured" {
  tab = open_with([grocery(:light_bulbs, 1)])
  set_padding(tab, "1.7")
  expect verdict(tab) == "Use the Mini carton" and charge_shown(tab) == 4.40
  expect place_of(tab, ".solid") == "17 17 125 115 62" and tab.is_visible("Tipped to 6.2 cm high")
  set_padding(tab, "1.8")
  expect verdict(tab) == "Use the Shoebox carton" and charge_shown(tab) == 5.30
}

test "a tin may touch the wall, but not the vase's padding" {
  snug = Carton { name: "Snug", inside: Dimensions(220, 150, 200), grams: 100, max_load: 5000 }
  vase = line("Vase", 1, box(100, 100, 200, grams: 500, is_upright: true, is_fragile: true))
  tin = line("Tin", 1, box(100, 100, 200, grams: 500, is_upright: true))
  tab = open_with([vase, tin], cartons: [snug])
  set_padding(tab, "1")
  expect verdict(tab) == "Use the Snug carton" and charge_shown(tab) == 4.85
  expect place_of(tab, ".solid.fragile") == "110 10 100 100 200"
  expect place_of(tab, ".solid:not(.fragile)") == "0 0 100 100 200"

  set_padding(tab, "1.1")
  expect verdict(tab) == "Use 2 cartons: Snug and Snug" and charge_shown(tab) == 9.70
  expect reason(tab, "Snug")
    == "There's no room for both Vase and Tin with 1.1 cm of padding, square to the walls."
}

test "a parcel is padded too, and a split for the earlier padding goes at once" {
  tab = open_with([grocery(:baguette, 1), grocery(:milk, 1)])
  set_padding(tab, "2")
  expect verdict(tab) == "Use 2 cartons: Long and Bottle"
  expect summary(tab) == "It costs $14.65 in all, which is $7.30 less than the Jumbo."

  saved = tab.stored(:local, "stock") else panic("nothing was saved")
  tab.store(:local, "stock", saved.replace(`"padding":20`, `"padding":45`))
  expect tab.count(css(".parcel, .shipment")) == 0
  expect verdict(tab) == "Use 2 cartons: Long and Bottle"
  expect summary(tab) == "It costs $14.65 in all. No single carton is offered."
  expect place_of(tab, ".solid.fragile") == "45 45 560 70 55"
  expect [1, 2].map(n => tab.count(css(".parcel:nth-child({n}) .band"))) == [1, 0]
}

// All the words on the page, and where each item is drawn.
fn all_shown(tab: BrowserTab) -> List<Text> {
  _ = verdict(tab)
  solids = tab.count(css(".solid"))
  List.filled_by(solids, i => place_of(tab, ".solid:nth-child({i + 1} of .solid)"))
    + tab.texts(css("main"))
}

test "an order with nothing fragile is shown the same, even after a harder search" {
  tab = open_with(Sample.top_up.order().lines)
  is_searched = each(false, true)
  if is_searched { search_to_the_end(tab) }
  before = all_shown(tab)
  set_padding(tab, "5")
  expect all_shown(tab) == before and tab.count(css(".band")) == 0
  expect verdict(tab) == "Use the {if is_searched { "Mini" } else { "Shoebox" }} carton"
}

test "the split of an order with nothing fragile stays when the padding changes" {
  tab = open_with([grocery(:cola, 15)])
  _ = verdict(tab)
  tab.click("Cartons and rates")
  tab.type("Padding (cm)", "5")
  tab.press("enter")
  expect tab.count(css(".parcel")) == 2
}

test "what a harder search found, or is finding, isn't used for another padding" {
  set_time_limit(120s)
  tab = open_with([grocery(:cake, 3)])
  if each(true, false) { search_to_the_end(tab) } else { tab.click("Search harder") }
  set_padding(tab, "0.1")
  expect becomes_true(30s, () => not tab.is_visible("Stop"))
  expect reason(tab, "Jumbo") == "None of 25 tries worked, but it may still fit."
}
