import test_tabs { css }
import ./pages { cake_on_books, open_with, three_layers, variables }

with test_tabs

test "the model has each item at its place and size" {
  tab = open_with(cake_on_books())
  place = ["x", "y", "z", "length", "width", "height"]
  expect variables(tab, ".stage .carton", place[3..]) == "200 150 100"
  expect variables(tab, ":nth-child(1 of .solid)", place) == "0 0 0 100 150 40"
  expect variables(tab, ":nth-child(2 of .solid)", place) == "100 0 0 100 150 40"
  expect variables(tab, ".solid.fragile", place) == "0 0 40 200 140 50"
  expect variables(open_with(three_layers()), ":nth-child(2 of .solid)", place)
    == "0 75 0 200 75 30"
}

test "the slider takes layers off, and another carton or order starts whole" {
  tab = open_with(cake_on_books())
  expect tab.is_visible("2 of 2 layers")
  tab.type("Layers shown", "1")
  expect tab.is_visible("1 of 2 layers") and tab.count(css(".solid")) == 2
  tab.type("Layers shown", "0")
  expect tab.count(css(".solid")) == 0
  tab.click("Show the packing in Jumbo")
  expect tab.count(css(".solid")) == 3
  tab.type("Layers shown", "0")
  tab.click("Big shop")
  expect tab.count(css(".solid")) == 25
}

test "the carton turns by buttons and by dragging, and stops when it's let go" {
  tab = open_with(cake_on_books())
  tab.click("Turn left")
  expect variables(tab, ".stage .carton", ["turn", "tilt"]) == "62deg 56deg"
  tab.point_at(css(".stage"), 100.0, 100.0)
  tab.pointer_down()
  tab.point_at(css(".stage"), 140.0, 120.0)
  tab.pointer_up()
  tab.point_at(css(".stage"), 10.0, 10.0)
  expect variables(tab, ".stage .carton", ["turn", "tilt"]) == "42deg 46deg"
}
