import test_tabs { becomes_true, css, open_tab, wait }
import ./pages { line, open_with, trays }
import ./rules/fixtures { box }

with test_tabs

const doubt = css(".doubts p")

test "a harder search finds a cheaper carton, which then ranks first" {
  tab = open_tab("/")
  tab.click("Top-up")
  expect tab.is_visible("Use the Shoebox carton")
  expect tab.texts(doubt) == ["The Mini would cost $0.45 less, but 25 tries found no packing."]
  tab.click("Search harder")
  expect becomes_true(10s, () => tab.is_visible("Use the Mini carton"))
  expect tab.is_visible("Packing the Mini carton") and tab.texts(doubt).is_empty()
}

test "a search that finds nothing counts its tries, and still doesn't say too small" {
  tab = open_with([trays()])
  expect tab.texts(doubt)
    == ["No packing was found for 2 cartons that may fit, but couldn't rank first."]
  tab.click("Search harder")
  expect becomes_true(10s, () => tab.is_visible("Search harder"))
  expect tab.texts(css(".reason"))[..2]
    == List<Text>.filled(2, "None of 525 tries worked, but it may still fit.")
  expect tab.texts(css(".outcome"))[4..6] == ["No packing found", "No packing found"]
}

test "a search can be stopped" {
  tab = open_with([trays()])
  tab.click("Search harder")
  wait(20ms)
  tab.click("Stop")
  reasons = tab.texts(css(".reason"))
  wait(5s)
  expect tab.texts(css(".reason")) == reasons and tab.is_visible("Search harder")
  expect reasons[0] != "None of 525 tries worked, but it may still fit."
}

test "a search that's overtaken by a change leaves no trace on the new order" {
  tab = open_with([trays()])
  tab.click("Search harder")
  wait(20ms)
  tab.click("Top-up")
  wait(5s)
  expect tab.is_visible("Use the Shoebox carton") and tab.is_visible("Search harder")
  expect tab.texts(doubt) == ["The Mini would cost $0.45 less, but 25 tries found no packing."]
}

test "a carton that goes out of stock after a search isn't offered" {
  tab = open_tab("/")
  tab.click("Top-up")
  tab.click("Search harder")
  expect becomes_true(10s, () => tab.is_visible("Use the Mini carton"))
  tab.click("Cartons and rates")
  tab.click("Mini is in stock")
  tab.click("Done")
  expect tab.is_visible("Use the Shoebox carton")
}

test "of the cartons in doubt, the page names the one that would rank highest" {
  // These can't be stacked. Only the Jumbo has floor enough, but three others are tall enough.
  tab = open_with([line("Cake", 2, box(260, 260, 140, is_upright: true, is_fragile: true))])
  expect tab.is_visible("Use the Jumbo carton")
  expect tab.texts(doubt) == ["The Big cube would cost $13.05 less, but 25 tries found no packing."]

  // By weight, the Big cube and the Grocer both come to $10.25.
  tab.click("Breakfast")
  expect tab.texts(doubt) == ["The Big cube would be a closer fit, but 25 tries found no packing."]
}

test "with nothing to offer, the page says whether that's certain" {
  tab = open_with([line("Broom", 1, box(1200, 50, 50))])
  expect tab.is_visible("No carton to offer") and tab.texts(doubt).is_empty()
  expect tab.has_text(css(".saving"), "Every stocked carton is too small or too weak")

  other = open_with([line("Cake", 2, box(450, 380, 100, is_upright: true, is_fragile: true))])
  expect other.has_text(css(".saving"), "No packing was found in any stocked carton.")
  expect other.texts(doubt) == ["The Jumbo may be big enough, but 25 tries found no packing."]
}
