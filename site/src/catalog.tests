// The table of every stocked carton.
import test_tabs { css, open_tab }
import ./pages { line, open_with, reason, trays }
import ./rules/fixtures { box }
import ./rules/samples { Sample }

with test_tabs

test "the catalog tells cartons that are too small from those where nothing was found" {
  tab = open_with([trays()])
  (names, outcomes) = (tab.texts(css(".carton b")), tab.texts(css(".outcome")))
  expect names[..6] == ["Long", "Grocer", "Family", "Jumbo", "Big cube", "Tall"]
  expect outcomes[..6] == ["Fits", "Fits", "Fits", "Fits", "No packing found", "No packing found"]
  expect outcomes[6..] == List<Text>.filled(6, "Certainly too small")

  // The Grocer is 408 × 308 × 278 mm outside, which counts as 6.987 kg, or 14 steps of $0.45.
  expect tab.texts(css(".charge"))[..7]
    == ["$8.00", "$9.80", "$13.85", "$21.95", "$8.90 if it fits", "$11.60 if it fits", "–"]
  expect tab.texts(css(".air"))[..5]
    == ["4 L (19%)", "15.6 L (48%)", "35.7 L (68%)", "79.2 L (83%)", "–"]
}

test "each carton that isn't offered says why" {
  expect reason(open_with([trays()]), "Big cube")
    == "None of 25 tries worked, but it may still fit."
  expect reason(open_with([trays()]), "Pantry")
    == "There's no room for two of Tray, square to the walls."
  expect reason(open_with([trays()]), "Mini") == "Tray won't go in square to the walls."
  expect reason(open_with([trays()]), "Bottle")
    == "Tray won't go in upright and square to the walls."
  expect reason(open_with([line("Can", 7, box(75, 75, 80))]), "Mini")
    == "The items need 3.2 L, and it holds 3 L."
  expect reason(open_with([line("Can", 7, box(75, 75, 77))]), "Mini")
    == "The items need a little more than the 3 L that it holds."
  expect reason(open_with([line("Can", 2, box(75, 75, 80, grams: 2501))]), "Mini")
    == "The items weigh 5.002 kg, and it carries 5 kg."
  expect reason(
    open_with([line("Pie", 1, box(140, 140, 60)), line("Flan", 1, box(130, 130, 70))]),
    "Mini",
  ) == "There's no room for both Pie and Flan, square to the walls."
}

test "a carton that would take an item on a slant isn't said to refuse it every way" {
  // Across the Big cube's floor from corner to corner, this needs only 25.1 cm each way.
  expect reason(open_with([line("Foil", 1, box(310, 45, 45))]), "Big cube")
    == "Foil won't go in square to the walls."
}

test "the first screen gives one volume for the order" {
  tab = open_tab("/")
  expect tab.texts(css(".totals span"))[2] == "17.7 L"
  expect reason(tab, "Pantry") == "The items need 17.7 L, and it holds 17.5 L."
}

test "sorting by charge puts the cheapest carton first, and not one that's ruled out" {
  tab = open_with([trays()])
  tab.click("Charge")
  expect tab.texts(css(".charge"))[..3] == ["$8.00", "$8.90 if it fits", "$9.80"]
}

test "a column of figures is sorted by those that show, with its dashes last" {
  tab = open_with(each(Sample.all).order().lines)
  for (header, cell) in [("Charge", ".charge"), ("Empty space", ".air")] {
    tab.click(header)
    figures = tab.texts(css(cell)).map(text => text.replace("$", "").cut(' ').0.to_float())
    for i in 1..figures.size {
      if figures[i] is some(later) { expect figures[i - 1] is some(earlier) and earlier <= later }
    }
  }
}
