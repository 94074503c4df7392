import json
import test_tabs { BrowserTab, becomes_true, css, in_row, open_tab, wait }
import ./pages {
  charge_shown, grocery, line, looking, open_with, outcome, reason, search_to_the_end, set_rate,
  split_total, stock_of, trays, verdict,
}
import ./rules/carton { Carton, standard_cartons }
import ./rules/fixtures { box }
import ./rules/geometry { Dimensions }
import ./rules/tariff { Tariff }

with test_tabs

const doubt = css(".doubts p")

test "a harder search finds a cheaper carton, which then ranks first" {
  tab = open_tab("/")
  tab.click("Top-up")
  expect tab.is_visible("Use the Shoebox carton")
  expect tab.texts(doubt) == ["The Mini would cost $0.45 less, but 25 tries found no packing."]
  tab.click("Search harder")
  expect becomes_true(10s, () => tab.is_visible("Use the Mini carton"))
  expect tab.is_visible("Packing the Mini carton") and tab.texts(doubt).is_empty()
}

test "a search that finds nothing counts its tries, and still doesn't say too small" {
  set_time_limit(120s)
  tab = open_with([trays()])
  expect tab.texts(doubt)
    == ["No packing was found for 2 cartons that may fit, but couldn't rank first."]
  tab.click("Search harder")
  expect becomes_true(10s, () => tab.is_visible("Search harder"))
  expect tab.texts(css(".reason"))[..2]
    == List<Text>.filled(2, "None of 525 tries worked, but it may still fit.")
  expect tab.texts(css(".outcome"))[4..6] == ["No packing found", "No packing found"]
}

test "a search can be stopped" {
  tab = open_with([trays()])
  tab.click("Search harder")
  wait(20ms)
  tab.click("Stop")
  reasons = tab.texts(css(".reason"))
  wait(5s)
  expect tab.texts(css(".reason")) == reasons and tab.is_visible("Search harder")
  expect reasons[0] != "None of 525 tries worked, but it may still fit."
}

test "a search that's overtaken by a change leaves no trace on the new order" {
  tab = open_with([trays()])
  tab.click("Search harder")
  wait(20ms)
  tab.click("Top-up")
  wait(5s)
  expect tab.is_visible("Use the Shoebox carton") and tab.is_visible("Search harder")
  expect tab.texts(doubt) == ["The Mini would cost $0.45 less, but 25 tries found no packing."]
}

// Only a harder search gets the Top-up order into the Mini.
fn open_with_mini_found() -> BrowserTab {
  tab = open_tab("/")
  tab.click("Top-up")
  tab.click("Search harder")
  expect becomes_true(10s, () => tab.is_visible("Use the Mini carton"))
  tab
}

// How long that takes in a real browser is tested by test/hidden.mjs.
test "a search goes on while the page is hidden, and after it's shown again" {
  set_time_limit(120s)
  tab = open_tab("/")
  tab.click("Top-up")
  tab.click("Search harder")
  tab.hide()
  if each(true, false) { tab.show() }
  expect becomes_true(10s, () => tab.is_visible("Use the Mini carton"))
}

test "an item that's made larger or heavier after a search loses its packing" {
  set_time_limit(120s)
  for (field, text, expected) in [
    ("Length (cm)", "20.1", "Certainly too small"),
    ("Width (cm)", "15.1", "Certainly too small"),
    ("Height (cm)", "15.1", "Certainly too small"),
    ("Weight of one (g)", "5000", "Too heavy for it"),
    ("Quantity", "5", "Certainly too small"),
  ] {
    tab = open_with_mini_found()
    tab.click("Change Toothpaste")
    tab.type(field, text)
    tab.click("Save")
    expect outcome(tab, "Mini") == expected and not tab.is_visible("Use the Mini carton")
    tab.close()
  }
}

test "items that are marked upright or fragile after a search lose their packing" {
  set_time_limit(120s)
  for mark in ["Upright", "Fragile"] {
    tab = open_with_mini_found()
    for name in ["Toothpaste", "Chocolate bar", "Tea bags", "Canned tuna"] {
      tab.click("Change {name}")
      tab.click(mark)
      tab.click("Save")
      expect outcome(tab, "Mini") == "No packing found"
    }

    tab.close()
  }
}

test "a carton that's replaced by a smaller one of the same name loses its packing" {
  tab = open_with_mini_found()
  smaller = Carton { ..standard_cartons[0], inside: Dimensions(180, 150, 100) }
  tab.store(:local, "stock", json.encode(stock_of([smaller] + standard_cartons[1..])))
  expect becomes_true(1s, () => outcome(tab, "Mini") == "Certainly too small")
}

test "two tabs search at once, and a change in one overtakes both searches" {
  (first, second) = (open_with([trays()]), open_tab("/"))
  first.click("Search harder")
  second.click("Search harder")
  wait(20ms)
  second.click("Change Tray")
  second.type("Height (cm)", "14.9")
  second.click("Save")
  wait(5s)
  for tab in [first, second] {
    expect reason(tab, "Big cube") == "None of 25 tries worked, but it may still fit."
  }
}

test "a carton that goes out of stock after a search isn't offered" {
  tab = open_with_mini_found()
  tab.click("Cartons and rates")
  tab.click("Mini is in stock")
  tab.click("Done")
  expect tab.is_visible("Use the Shoebox carton")
}

test "of the cartons in doubt, the page names the one that would rank highest" {
  // These can't be stacked. Only the Jumbo has floor enough, but three others are tall enough.
  cakes = line("Cake", 2, box(260, 260, 140, is_upright: true, is_fragile: true))
  tab = open_with([cakes], rates: Tariff { most_parcels: 1 })
  expect tab.is_visible("Use the Jumbo carton")
  expect tab.texts(doubt) == ["The Big cube would cost $13.05 less, but 25 tries found no packing."]

  // By weight, the Big cube and the Grocer both come to $10.25.
  tab.click("Breakfast")
  expect tab.texts(doubt) == ["The Big cube would be a closer fit, but 25 tries found no packing."]
}

test "with nothing to offer and no splits allowed, the page says whether that's certain" {
  tab = open_with([line("Broom", 1, box(1200, 50, 50))], rates: Tariff { most_parcels: 1 })
  expect tab.is_visible("No carton to offer") and tab.texts(doubt).is_empty()
  expect tab.has_text(css(".saving"), "Every stocked carton is too small or too weak")

  cakes = line("Cake", 2, box(450, 380, 100, is_upright: true, is_fragile: true))
  other = open_with([cakes], rates: Tariff { most_parcels: 1 })
  expect other.has_text(css(".saving"), "No packing was found in any stocked carton.")
  expect other.texts(doubt) == ["The Jumbo may be big enough, but 25 tries found no packing."]
}

test "the carton in doubt is weighed against the offers at the center's own rates" {
  tab = open_tab("/")
  tab.click("Top-up")
  tab.click("Cartons and rates")
  tab.type("Per 0.5 kg ($)", "2")
  tab.press("enter")
  expect tab.texts(doubt) == ["The Mini would cost $2.00 less, but 25 tries found no packing."]
}

test "a carton in doubt that would beat the split is named" {
  tab = open_with([grocery(:eggs, 6)])
  expect verdict(tab) == "Use 2 cartons: Flat and Flat"
  expect tab.texts(doubt)
    == ["The Pantry would cost $4.40 less than the split, but 25 tries found no packing."]
  expect tab.texts(in_row("Pantry", css(".charge"))) == ["$8.00 if it fits"]
}

test "a carton in doubt is named only if it would be recommended, with the cost of extra parcels" {
  left_out = ["Big cube", "Grocer", "Tall", "Family"]
  cartons = standard_cartons.filter(each => not left_out.has(each.name))
  rates = Tariff { per_step: 0.50, extra_parcel: 0.74 }

  // The Jumbo is in doubt at $24.00, and three of the Pantry come to $22.50.
  tab = open_with([grocery(:cake, 3)], cartons: cartons, rates: rates)
  expect tab.texts(doubt) == ["No packing was found for 1 carton that may fit."]
  expect verdict(tab) == "Use 3 cartons: Pantry, Pantry and Pantry"
  expect tab.texts(doubt)
    == ["No packing was found for 1 carton that may fit, but couldn't rank first."]

  for (field, text, price) in [
    ("Cost of an extra parcel ($)", "0.75", "$1.50 more than"),
    ("Per parcel ($)", "4.25", "the same charge as"),
  ] {
    set_rate(tab, field, text)
    expect verdict(tab) == "Use 3 cartons: Pantry, Pantry and Pantry"
    expect tab.texts(doubt) == [
      "The Jumbo would take it all in one parcel, for {price} the split, but 25 tries found no packing.",
    ]
  }
}

test "a harder search finds a cheaper split, and another keeps it" {
  set_time_limit(120s)
  tab = open_with([
    grocery(:bananas, 2), grocery(:cake, 1), grocery(:eggs, 1), grocery(:flour, 1),
    grocery(:wine, 1),
  ])
  expect verdict(tab).starts_with("Use 2 cartons") and charge_shown(tab, of: split_total) == 17.80
  search_to_the_end(tab)
  expect charge_shown(tab, of: split_total) == 17.35
  always(() => charge_shown(tab, of: split_total) == 17.35, () => search_to_the_end(tab))
}

test "a harder search for a split is offered though no single carton is in doubt" {
  tab = open_with([grocery(:cola, 15)])
  expect tab.texts(doubt).is_empty() and verdict(tab) == "Use 2 cartons: Grocer and Grocer"
  expect tab.texts(doubt) == ["A harder search may find a better split."]
  tab.click("Search harder")
  wait(20ms)
  tab.click("Stop")
  expect tab.is_visible("Search harder") and charge_shown(tab, of: split_total) == 37.15

  cakes = open_with([grocery(:cake, 9), grocery(:cola, 15)])
  expect verdict(cakes) == "No split found"
  expect cakes.texts(doubt) == ["A harder search may find a split."]

  // Every way of sharing these two has been settled.
  lunch = open_with([grocery(:baguette, 1), grocery(:milk, 1)])
  expect verdict(lunch) == "Use 2 cartons: Long and Bottle" and lunch.texts(doubt).is_empty()
}

test "a harder search that's asked for at once still finds the split" {
  set_time_limit(120s)
  tab = open_with([grocery(:eggs, 6)])
  expect tab.is_visible(looking)
  search_to_the_end(tab)
  expect charge_shown(tab, of: split_total) == 12.40
}

test "two tabs search for a split at once, and new rates in one overtake both searches" {
  (first, second) = (open_with([grocery(:cola, 15)]), open_tab("/"))
  for tab in [first, second] {
    _ = verdict(tab)
    tab.click("Search harder")
  }

  wait(5ms)
  set_rate(second, "Per parcel ($)", "4")
  wait(1s)
  for tab in [first, second] {
    expect charge_shown(tab, of: split_total) == 38.15 and tab.is_visible("Search harder")
  }
}
