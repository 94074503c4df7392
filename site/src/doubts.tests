// Which carton in doubt the notice names, and what it says that carton would gain.
import test_tabs { css, in_row, open_tab }
import ./pages { doubt, grocery, line, open_with, change_setting, verdict }
import ./rules/carton { standard_cartons }
import ./rules/fixtures { box }
import ./rules/settings { Settings }

with test_tabs

test "of the cartons in doubt, the page names the one that would rank highest" {
  // These can't be stacked. Only the Jumbo has floor enough, but three others are tall enough.
  cakes = line("Cake", 2, box(260, 260, 140, is_upright: true, is_fragile: true))
  tab = open_with([cakes], settings: Settings { most_parcels: 1 })
  expect tab.is_visible("Use the Jumbo carton")
  expect tab.texts(doubt) == ["The Big cube would cost $13.05 less, but 25 tries found no packing."]

  // By weight, the Big cube and the Grocer both come to $10.25.
  tab.click("Breakfast")
  expect tab.texts(doubt) == ["The Big cube would be a closer fit, but 25 tries found no packing."]
}

test "the carton in doubt is weighed against the offers at the center's own rates" {
  tab = open_tab("/")
  tab.click("Top-up")
  tab.click("Cartons and rates")
  tab.type("Per 0.5 kg ($)", "2")
  tab.press("enter")
  expect tab.texts(doubt) == ["The Mini would cost $2.00 less, but 25 tries found no packing."]
}

test "a carton in doubt that would beat the split is named" {
  tab = open_with([grocery(:eggs, 6)])
  expect verdict(tab) == "Use 2 cartons: Flat and Flat"
  expect tab.texts(doubt)
    == ["The Pantry would cost $4.40 less than the split, but 25 tries found no packing."]
  expect tab.texts(in_row("Pantry", css(".charge"))) == ["$8.00 if it fits"]
}

test "a carton in doubt is named only if it would be recommended, with the cost of extra parcels" {
  left_out = ["Big cube", "Grocer", "Tall", "Family"]
  cartons = standard_cartons.filter(each => not left_out.has(each.name))
  settings = Settings { per_step: 0.50, extra_parcel: 0.74 }

  // The Jumbo is in doubt at $24.00, and three of the Pantry come to $22.50.
  tab = open_with([grocery(:cake, 3)], cartons: cartons, settings: settings)
  expect tab.texts(doubt) == ["No packing was found for 1 carton that may fit."]
  expect verdict(tab) == "Use 3 cartons: Pantry, Pantry and Pantry"
  expect tab.texts(doubt)
    == ["No packing was found for 1 carton that may fit, but couldn't rank first."]

  for (field, text, price) in [
    ("Cost of an extra parcel ($)", "0.75", "$1.50 more than"),
    ("Per parcel ($)", "4.25", "the same charge as"),
  ] {
    change_setting(tab, field, text)
    expect verdict(tab) == "Use 3 cartons: Pantry, Pantry and Pantry"
    expect tab.texts(doubt) == [
      "The Jumbo would take it all in one parcel, for {price} the split, but 25 tries found no packing.",
    ]
  }
}
