// The form in which an item is entered or changed.
import test_tabs { css, role }
import ./pages { cake_on_books, click_outside_dialog, enter_vase, grocery, open_with }

with test_tabs

test "an item is entered with its size, weight and marks, and is packed by them" {
  tab = open_with([])
  enter_vase(tab)
  tab.type("Quantity", "2")
  tab.click("Upright")
  tab.click("Add to the order")
  expect tab.count(role(:dialog)) == 0
  expect tab.texts(css(".line .name")) == ["Vase"] and tab.texts(css(".line .mark")) == ["Upright"]
  expect tab.texts(css(".line small")) == ["12.5 × 10 × 31.2 cm · 850 g"]
  expect tab.is_visible("Use the Bottle carton")

  // Once they may lie down, they go into the Shoebox.
  tab.click("Change Vase")
  expect tab.value("Height (cm)") == "31.2" and tab.value("Quantity") == "2"
  tab.click("Upright")
  tab.click("Fragile")
  tab.type("Width (cm)", "9")
  tab.type("Length (cm)", "12")
  tab.click("Save")
  expect tab.texts(css(".line .mark")) == ["Fragile"] and tab.is_visible("Use the Shoebox carton")
}

test "a name that's only spaces keeps the item out of the order" {
  tab = open_with([])
  enter_vase(tab)
  tab.type("Name", "   ")
  tab.click("Add to the order")
  expect tab.count(role(:dialog)) == 1 and tab.count(css(".line")) == 0
}

test "a form that's left half filled changes nothing, and the next one starts afresh" {
  tab = open_with(cake_on_books())
  tab.click("Change Book")
  tab.type("Weight of one (g)", "1")
  tab.press("escape")
  expect tab.texts(css(".line small"))[1] == "15 × 4 × 10 cm · 700 g" and tab.is_disabled("Undo")
  tab.click("Enter an item")
  expect tab.value("Name") == "" and tab.value("Weight of one (g)") == ""
}

test "a name that's taken or too many items is explained, and can be put right" {
  tab = open_with(cake_on_books())
  enter_vase(tab)
  tab.type("Name", "Book")
  tab.click("Add to the order")
  expect tab.is_visible("The order already has a different item with that name.")
  tab.type("Name", "Vase")
  tab.type("Quantity", "58")
  tab.click("Add to the order")
  expect tab.is_visible("An order can have 60 items at most.")
  tab.type("Quantity", "1")
  tab.click("Add to the order")
  expect tab.texts(css(".line .name")) == ["Cake", "Book", "Vase"]
}

test "a name in another case gets its own line, which outlasts a reload though Undo doesn't" {
  tab = open_with([grocery(:milk, 1)])
  tab.click("Enter an item")
  tab.type("Name", "milk")
  for side in ["Length (cm)", "Width (cm)", "Height (cm)"] { tab.type(side, "10") }
  tab.type("Weight of one (g)", "500")
  tab.click("Add to the order")
  expect tab.texts(css(".line .name")) == ["Milk", "milk"] and tab.is_enabled("Undo")
  tab.reload()
  expect tab.texts(css(".line .name")) == ["Milk", "milk"] and tab.is_disabled("Undo")
}

test "a stray click outside the form doesn't throw away what's been typed" {
  tab = open_with([])
  enter_vase(tab)
  click_outside_dialog(tab)
  expect tab.count(css("dialog form")) == 1
  tab.click("Add to the order")
  expect tab.texts(css(".line small")) == ["12.5 × 10 × 31.2 cm · 850 g"]
}
