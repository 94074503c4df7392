// What the page makes of a number that's typed, in the rates or in a form.
import test_tabs { BrowserTab, css, role }
import ./pages { cake_on_books, open_with }

with test_tabs

fn told(tab: BrowserTab) -> Text { tab.texts(role(:alert)).join(" ") }

test "a padding with two decimals is saved, if it's a whole number of millimeters" {
  (typed, kept) = each(("1.50", "1.5"), ("2.00", "2.0"))
  tab = open_with([])
  tab.click("Cartons and rates")
  tab.type("Padding (cm)", typed)
  tab.press("enter")
  expect told(tab) == ""
  tab.reload()
  tab.click("Cartons and rates")
  expect tab.value("Padding (cm)") == kept
}

test "so is a side of an item, or of a carton" {
  tab = open_with(cake_on_books())
  tab.click("Change Book")
  tab.type("Length (cm)", "10.50")
  tab.click("Save")
  expect tab.texts(css(".line small"))[1] == "10.5 × 4 × 10 cm · 700 g"

  tab.click("Cartons and rates")
  tab.click("Add a carton")
  tab.type("Name", "Cube")
  for side in ["Length (cm)", "Width (cm)", "Height (cm)"] { tab.type(side, "10.50") }
  for weight in ["Weight when empty (g)", "Most it carries (g)"] { tab.type(weight, "90") }
  tab.click("Add to the catalog")
  expect tab.is_visible("10.5 × 10.5 × 10.5 cm · 90 g · carries 90 g")
}

test "a rate that's refused is told its limits, however the field is left" {
  (field, typed, limits) = each(
    ("Padding (cm)", "0.25", "0 to 5 cm, to the millimeter"),
    ("Padding (cm)", "5.1", "0 to 5 cm, to the millimeter"),
    ("Most parcels", "7", "a whole number from 1 to 6"),
  )
  tab = open_with([])
  tab.click("Cartons and rates")
  tab.type(field, typed)
  if each("enter", "tab", none) is some(key) { tab.press(key) } else { tab.click("Done") }
  expect told(tab).contains("It takes {limits}.") and tab.stored(:local, "stock") is none
}

test "so is a side" {
  tab = open_with(cake_on_books())
  tab.click("Change Book")
  tab.type("Length (cm)", each("10.55", "300"))
  tab.click("Save")
  expect told(tab).contains("It takes 0.1 to 200 cm, to the millimeter.")
  expect tab.texts(css(".line small"))[1] == "15 × 4 × 10 cm · 700 g"
}
