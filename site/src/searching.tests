// Search harder, for single cartons and for a split.
import json
import test_tabs { BrowserTab, becomes_true, css, open_tab, wait }
import ./pages {
  charge_shown, doubt, grocery, looking, open_with, outcome, reason, search_to_the_end,
  change_setting, split_total, stock_of, trays, verdict,
}
import ./rules/carton { Carton, standard_cartons }
import ./rules/geometry { Dimensions }
import ./rules/order { Line }

with test_tabs

test "a harder search finds a cheaper carton, which then ranks first" {
  tab = open_tab("/")
  tab.click("Top-up")
  expect tab.is_visible("Use the Shoebox carton")
  expect tab.texts(doubt) == ["The Mini would cost $0.45 less, but 25 tries found no packing."]
  tab.click("Search harder")
  expect becomes_true(10s, () => tab.is_visible("Use the Mini carton"))
  expect tab.is_visible("Packing the Mini carton") and tab.texts(doubt).is_empty()
}

test "a search that finds nothing counts its tries, and still doesn't say too small" {
  set_time_limit(120s)
  tab = open_with([trays()])
  expect tab.texts(doubt)
    == ["No packing was found for 2 cartons that may fit, but couldn't rank first."]
  tab.click("Search harder")
  expect becomes_true(10s, () => tab.is_visible("Search harder"))
  expect tab.texts(css(".reason"))[..2]
    == List<Text>.filled(2, "None of 525 tries worked, but it may still fit.")
  expect tab.texts(css(".outcome"))[4..6] == ["No packing found", "No packing found"]
}

test "a search can be stopped" {
  tab = open_with([trays()])
  tab.click("Search harder")
  wait(20ms)
  tab.click("Stop")
  reasons = tab.texts(css(".reason"))
  wait(5s)
  expect tab.texts(css(".reason")) == reasons and tab.is_visible("Search harder")
  expect reasons[0] != "None of 525 tries worked, but it may still fit."
}

test "a search that's overtaken by a change leaves no trace on the new order" {
  tab = open_with([trays()])
  tab.click("Search harder")
  wait(20ms)
  tab.click("Top-up")
  wait(5s)
  expect tab.is_visible("Use the Shoebox carton") and tab.is_visible("Search harder")
  expect tab.texts(doubt) == ["The Mini would cost $0.45 less, but 25 tries found no packing."]
}

// Only a harder search gets the Top-up order into the Mini.
fn open_with_mini_found() -> BrowserTab {
  tab = open_tab("/")
  tab.click("Top-up")
  tab.click("Search harder")
  expect becomes_true(10s, () => tab.is_visible("Use the Mini carton"))
  tab
}

test "a packing that a harder search found is kept at new rates, but not after a reload" {
  tab = open_with_mini_found()
  expect verdict(tab) == "Use the Mini carton" and charge_shown(tab) == 4.85
  change_setting(tab, "Per parcel ($)", "4")
  expect tab.is_visible("Use the Mini carton") and charge_shown(tab) == 5.35
  expect not tab.is_visible("Stop") and not tab.is_visible(looking)
  tab.reload()
  expect verdict(tab) == "Use the Shoebox carton" and charge_shown(tab) == 5.80
  expect tab.texts(doubt) == ["The Mini would cost $0.45 less, but 25 tries found no packing."]
}

// How long that takes in a real browser is tested by test/hidden.mjs.
test "a search goes on while the page is hidden, and after it's shown again" {
  set_time_limit(120s)
  tab = open_tab("/")
  tab.click("Top-up")
  tab.click("Search harder")
  tab.hide()
  if each(true, false) { tab.show() }
  expect becomes_true(10s, () => tab.is_visible("Use the Mini carton"))
}

test "an item that's made larger or heavier after a search loses its packing" {
  set_time_limit(120s)
  for (field, text, expected) in [
    ("Length (cm)", "20.1", "Certainly too small"),
    ("Width (cm)", "15.1", "Certainly too small"),
    ("Height (cm)", "15.1", "Certainly too small"),
    ("Weight of one (g)", "5000", "Too heavy for it"),
    ("Quantity", "5", "Certainly too small"),
  ] {
    tab = open_with_mini_found()
    tab.click("Change Toothpaste")
    tab.type(field, text)
    tab.click("Save")
    expect outcome(tab, "Mini") == expected and not tab.is_visible("Use the Mini carton")
    tab.close()
  }
}

test "items that are marked upright or fragile after a search lose their packing" {
  set_time_limit(120s)
  for mark in ["Upright", "Fragile"] {
    tab = open_with_mini_found()
    for name in ["Toothpaste", "Chocolate bar", "Tea bags", "Canned tuna"] {
      tab.click("Change {name}")
      tab.click(mark)
      tab.click("Save")
      expect outcome(tab, "Mini") == "No packing found"
    }

    tab.close()
  }
}

test "a carton that's replaced by a smaller one of the same name loses its packing" {
  tab = open_with_mini_found()
  smaller = Carton { ..standard_cartons[0], inside: Dimensions(180, 150, 100) }
  tab.store(:local, "stock", json.encode(stock_of([smaller] + standard_cartons[1..])))
  expect becomes_true(1s, () => outcome(tab, "Mini") == "Certainly too small")
}

test "two tabs search at once, and a change in one overtakes both searches" {
  (first, second) = (open_with([trays()]), open_tab("/"))
  first.click("Search harder")
  second.click("Search harder")
  wait(20ms)
  second.click("Change Tray")
  second.type("Height (cm)", "14.9")
  second.click("Save")
  wait(5s)
  for tab in [first, second] {
    expect reason(tab, "Big cube") == "None of 25 tries worked, but it may still fit."
  }
}

test "a carton that goes out of stock after a search isn't offered" {
  tab = open_with_mini_found()
  tab.click("Cartons and rates")
  tab.click("Mini is in stock")
  tab.click("Done")
  expect tab.is_visible("Use the Shoebox carton")
}

// Only a harder search finds the best split of these.
fn party_food() -> List<Line> {
  [
    grocery(:bananas, 2), grocery(:cake, 1), grocery(:eggs, 1), grocery(:flour, 1),
    grocery(:wine, 1),
  ]
}

test "a harder search finds a cheaper split, and another keeps it" {
  set_time_limit(120s)
  tab = open_with(party_food())
  expect verdict(tab).starts_with("Use 2 cartons") and charge_shown(tab, of: split_total) == 17.80
  search_to_the_end(tab)
  expect charge_shown(tab, of: split_total) == 17.35
  always(() => charge_shown(tab, of: split_total) == 17.35, () => search_to_the_end(tab))
}

test "a new Most parcels loses the split that a harder search found, but not the cartons' tries" {
  set_time_limit(120s)
  tab = open_with(party_food())
  expect verdict(tab) == "Use 2 cartons: Tall and Flat" and charge_shown(tab) == 17.80
  search_to_the_end(tab)
  expect verdict(tab) == "Use 2 cartons: Grocer and Bottle" and charge_shown(tab) == 17.35
  change_setting(tab, "Most parcels", "3")
  expect verdict(tab) == "Use 2 cartons: Tall and Flat" and charge_shown(tab) == 17.80
  expect tab.texts(doubt)
    == ["The Tall would cost $6.20 less than the split, but 525 tries found no packing."]
}

test "a harder search for a split is offered though no single carton is in doubt" {
  tab = open_with([grocery(:cola, 15)])
  expect tab.texts(doubt).is_empty() and verdict(tab) == "Use 2 cartons: Grocer and Grocer"
  expect tab.texts(doubt) == ["A harder search may find a better split."]
  tab.click("Search harder")
  wait(20ms)
  tab.click("Stop")
  expect tab.is_visible("Search harder") and charge_shown(tab, of: split_total) == 37.15

  cakes = open_with([grocery(:cake, 9), grocery(:cola, 15)])
  expect verdict(cakes) == "No split found"
  expect cakes.texts(doubt) == ["A harder search may find a split."]

  // Every way of sharing these two has been settled.
  lunch = open_with([grocery(:baguette, 1), grocery(:milk, 1)])
  expect verdict(lunch) == "Use 2 cartons: Long and Bottle" and lunch.texts(doubt).is_empty()
}

test "a harder search that's asked for at once still finds the split" {
  set_time_limit(120s)
  tab = open_with([grocery(:eggs, 6)])
  expect tab.is_visible(looking)
  search_to_the_end(tab)
  expect charge_shown(tab, of: split_total) == 12.40
}

test "two tabs search for a split at once, and new rates in one overtake both searches" {
  (first, second) = (open_with([grocery(:cola, 15)]), open_tab("/"))
  for tab in [first, second] {
    _ = verdict(tab)
    tab.click("Search harder")
  }

  wait(5ms)
  change_setting(second, "Per parcel ($)", "4")
  wait(1s)
  for tab in [first, second] {
    expect charge_shown(tab, of: split_total) == 38.15 and tab.is_visible("Search harder")
  }
}
