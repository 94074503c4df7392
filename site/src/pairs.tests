// Two items are packed in every carton that can take them.
import test_tabs { css }
import ./pages { charge_shown, grocery, line, open_with, outcome, set_padding, verdict }
import ./rules/carton { Carton, standard_cartons }
import ./rules/fixtures { box }
import ./rules/geometry { Dimensions }
import ./rules/samples { Product }
import ./rules/tariff { Dollars }

with test_tabs

test "two items get the cheapest carton that takes them, without a harder search" {
  (first, second, padding, name, charge) = each(
    (Product.cake, Product.cereal, "2", "Big cube", Dollars(8.90)),
    (:berries, :paper_towels, "3", "Bottle", 6.65),
    (:light_bulbs, :crackers, "5", "Small cube", 5.75),
  )
  tab = open_with([grocery(first, 1), grocery(second, 1)])
  set_padding(tab, padding)
  expect verdict(tab) == "Use the {name} carton" and charge_shown(tab) == charge
}

test "a parcel of two items gets the cheapest carton that takes them, without a harder search" {
  set_time_limit(120s)
  cartons = standard_cartons.map(each => Carton { ..each, is_stocked: each.name == "Big cube" })
  tab = open_with([grocery(:cake, 1), grocery(:cereal, 1)], cartons: cartons)
  set_padding(tab, "2")
  expect verdict(tab) == "Use the Big cube carton" and charge_shown(tab) == 8.90

  tab.click("One more Birthday cake")
  tab.click("One more Corn flakes")
  expect verdict(tab) == "Use 2 cartons: Big cube and Big cube" and charge_shown(tab) == 17.80
  expect tab.texts(css(".picks")) == List<Text>.filled(2, "A 1 × Birthday cake B 1 × Corn flakes")
}

test "a pie goes on a board that holds just three quarters of it, but not on a narrower one" {
  low = Carton { name: "Snug", inside: Dimensions(300, 200, 150), grams: 100, max_load: 5000 }
  pie = line("Pie", 1, box(200, 100, 100, grams: 500, is_upright: true, is_fragile: true))
  board = line("Board", 1, box(300, 75, 50, grams: 500, is_upright: true))
  tab = open_with([pie, board], cartons: [low])
  set_padding(tab, "5")
  expect verdict(tab) == "Use the Snug carton" and charge_shown(tab) == 5.75

  tab.click("Change Board")
  tab.type("Width (cm)", "7.4")
  tab.click("Save")
  expect verdict(tab) == "Use 2 cartons: Snug and Snug" and charge_shown(tab) == 11.50
  expect outcome(tab, "Snug") == "No packing found"
}
