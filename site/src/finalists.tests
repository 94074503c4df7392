// The best single cartons: their cards, their bills and their layers.
import test_tabs { BrowserTab, css, open_tab, role }
import ./pages { cake_on_books, line, open_with, summary, three_layers, trays }
import ./rules/carton { Carton }
import ./rules/fixtures { box }
import ./rules/geometry { Dimensions }

with test_tabs

test "the three cheapest cartons are the finalists, with their charges and empty space" {
  tab = open_with([trays()])
  expect tab.is_visible("Use the Long carton")
  expect summary(tab)
    == "It costs $13.95 less and ships 75.2 L less air than the Jumbo, the largest that fits."
  expect tab.texts(css(".identity b")) == ["Long", "Grocer", "Family"]
  expect tab.texts(css(".price b")) == ["$8.00", "$9.80", "$13.85"]
  expect tab.texts(css(".price small")) == ["Cheapest", "+$1.80", "+$5.85"]
  expect tab.texts(css(".emptiness")) == ["19% empty", "48% empty", "68% empty"]
}

test "of two cartons with one charge, the fuller comes first" {
  // With the carton, this is between 3.5 and 4 kg in each of the five smallest.
  tab = open_with([line("Salt", 1, box(100, 100, 100, grams: 3600))])
  expect tab.texts(css(".identity b")) == ["Mini", "Shoebox", "Small cube"]
  expect tab.texts(css(".price small")) == ["Cheapest", "Same charge", "Same charge"]
}

test "a saving of air that would show as 0 L isn't mentioned" {
  // Each millimeter of height is 0.01 L.
  (height, grams, expected) = each(
    (100, 50, "None of the others that fit is cheaper."),
    (104, 50, "None of the others that fit is cheaper."),
    (105, 50, "It ships 0.1 L less air than the B, the largest that fits."),
    (104, 500, "It costs $0.45 less than the B, the largest that fits."),
    (105, 500, "It costs $0.45 less and ships 0.1 L less air than the B, the largest that fits."),
  )
  a = Carton { name: "A", inside: Dimensions(100, 100, 100), grams: 50, max_load: 5000 }
  b = Carton { name: "B", inside: Dimensions(100, 100, height), grams, max_load: 5000 }
  tab = open_with([line("Cube", 1, box(100, 100, 100))], cartons: [a, b])
  expect summary(tab) == expected
}

test "the bill says whether weight or bulk set the charge" {
  tab = open_with(cake_on_books())
  expect tab.texts(css(".gauge b")) == ["2.09 kg", "710 g"]
  expect tab.texts(css(".bill p")) == ["Billed by weight as 2.5 kg, for $5.75."]
  expect (tab.attribute(css(".counts .bar"), "style") else "").contains("84%")
  tab.click("Show the packing in Jumbo")
  expect tab.texts(css(".gauge b")) == ["2.83 kg", "20.243 kg"]
  expect tab.texts(css(".gauge.counts b")) == ["20.243 kg"]
  expect tab.texts(css(".bill p")) == ["Billed by bulk as 20.5 kg, for $21.95."]
}

// The left, back, length and width of each rectangle of one class in a layer's picture.
fn drawn(tab: BrowserTab, layer: Int, class: Str) -> List<Text> {
  plan = ".layer:nth-child({layer}) .plan"
  List.filled_by(tab.count(css("{plan} .{class}")), i => {
    rect = css("{plan} :nth-child({i + 1} of .{class})")
    ["x", "y", "width", "height"].map(name => tab.attribute(rect, name) else "").join(" ")
  })
}

test "each layer is drawn over the ones below it, with its instructions" {
  tab = open_with(cake_on_books())
  expect tab.is_visible("Packing the Mini carton")
  expect drawn(tab, 1, "piece") == ["0 0 100 150", "100 0 100 150"]
  expect drawn(tab, 1, "earlier").is_empty()
  expect drawn(tab, 2, "piece") == ["0 0 200 140"]
  expect drawn(tab, 2, "earlier") == drawn(tab, 1, "piece")
  expect tab.texts(css(".layer text")) == ["B", "B", "A"]
  expect tab.texts(css(".instructions b")) == ["2 × Book", "Cake"]
  expect tab.texts(css(".instructions small")) == ["Tipped to 4 cm high", "Right way up, on B"]
}

test "letters are drawn on their items, and each item names only what it lies on" {
  tab = open_with(three_layers())
  expect drawn(tab, 1, "piece") == ["0 0 200 75", "0 75 200 75"]
  front_letter = css(".layer:nth-child(1) text:nth-of-type(2)")
  expect ["x", "y"].map(name => tab.attribute(front_letter, name) else "") == ["100", "112.5"]
  expect tab.texts(css(".instructions .tag")) == ["C", "B", "A"]
  expect tab.texts(css(".instructions small"))
    == ["Right way up", "Right way up, on C", "Right way up, on B"]

  // The finalist's own card has the same three layers, in small.
  pieces = [1, 2, 3].map(n => tab.count(css("[aria-selected=true] .plan:nth-child({n}) .piece")))
  expect pieces == [2, 1, 1]
}

test "an item that bridges several names each kind under it, once" {
  tab = open_with([
    line("Cake", 1, box(200, 150, 70, is_upright: true, is_fragile: true)),
    line("Plank", 2, box(200, 40, 30, is_upright: true)),
    line("Board", 1, box(200, 70, 30, is_upright: true)),
  ])
  expect tab.is_visible("Packing the Mini carton")
  expect tab.texts(css(".instructions b")) == ["2 × Plank", "Board", "Cake"]
  expect tab.texts(css(".instructions small"))[2] == "Right way up, on B + C"
}

test "every carton that's offered shows each item once" {
  tab = open_tab("/")
  tab.click("Top-up")
  for name in tab.texts(css("tr:has(.link) .carton b")) {
    tab.click("Show the packing in {name}")
    expect tab.is_visible("Packing the {name} carton")
    expect tab.texts(css(".layer text")).sorted() == ["A", "B", "B", "B", "C", "D", "D"]
  }
}

test "a carton further down joins the finalists while it's open, until the order changes" {
  tab = open_with([trays()])
  tab.click("Show the packing in Jumbo")
  expect tab.texts(css(".rank")) == ["1", "2", "3", "4"]
  expect tab.is_visible("Use the Long carton") and tab.is_visible("Packing the Jumbo carton")
  tab.click(css(".identity b", text: "Grocer"))
  expect tab.count(role(:tab)) == 3 and tab.is_visible("Packing the Grocer carton")
  tab.click("Top-up")
  expect tab.texts(css("[aria-selected=true] .rank")) == ["1"]
}
