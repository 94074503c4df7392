// The order's lines, and Undo.
import test_tabs { css, open_tab }
import ./pages { add_grocery, cake_on_books, line, open_with }
import ./rules/fixtures { box }
import ./rules/samples { Product }

with test_tabs

test "a made-up order is listed with its sizes, marks and totals" {
  tab = open_tab("/")
  tab.click("Pasta night")
  expect tab.texts(css(".line .name"))
    == ["Spaghetti", "Canned tomatoes", "Olive oil", "Red wine", "Cheddar", "Crackers"]
  expect tab.texts(css(".line .quantity")) == ["3", "4", "1", "1", "2", "1"]
  expect tab.texts(css(".line small"))[3] == "7.8 × 7.8 × 30.5 cm · 1.25 kg"
  expect tab.texts(css(".line .mark")) == ["Upright", "Fragile", "Upright", "Fragile"]
  expect tab.texts(css(".totals span")) == ["12 items", "6.74 kg", "9.1 L"]
  tab.reload()
  expect tab.texts(css(".samples [aria-pressed=true]")) == ["Pasta night"]
}

test "an order is built from nothing, and the carton follows it" {
  tab = open_tab("/")
  tab.click("Clear")
  expect tab.is_visible("Nothing to pack yet") and tab.is_disabled("Clear")
  add_grocery(tab, "BUTT")
  expect tab.is_visible("Use the Mini carton") and tab.value("Add a grocery") == ""
  add_grocery(tab, "baguette")
  add_grocery(tab, "butter")
  expect tab.texts(css(".line .name")) == ["Butter", "Baguette"]
  expect tab.texts(css(".quantity")) == ["2", "1"]
  expect tab.is_visible("Use the Long carton")
  tab.type("Add a grocery", "unicorn")
  expect tab.is_visible("Nothing on the shelves has that name.")
  tab.press("enter")
  expect tab.count(css(".line")) == 2
}

test "quantities go up and down, but not to zero" {
  tab = open_with(cake_on_books())
  tab.click("One more Cake")
  tab.click("One less Book")
  expect tab.texts(css(".quantity")) == ["2", "1"] and tab.is_disabled("One less Book")
  expect tab.texts(css(".totals span")) == ["3 items", "1.9 kg", "3.4 L"]
}

test "the sixty-first item is refused, with the reason" {
  tab = open_with([line("Die", 60, box(10, 10, 10))])
  tab.click("One more Die")
  expect tab.is_visible("An order can have 60 items at most.")
  add_grocery(tab, "butter")
  expect tab.texts(css(".quantity")) == ["60"] and tab.is_disabled("Undo")
}

test "Undo takes back one change at a time, even a whole new order" {
  tab = open_with(cake_on_books())
  tab.click("One more Book")
  tab.click("Remove Cake")
  tab.double_click("Party")
  tab.click("Undo")
  expect tab.texts(css(".line .name")) == ["Book"]
  tab.click("Undo")
  expect tab.texts(css(".quantity")) == ["1", "3"]
  tab.click("Undo")
  expect tab.texts(css(".quantity")) == ["1", "2"] and tab.is_disabled("Undo")
}

test "Undo takes back the last hundred changes, and no more" {
  set_time_limit(120s)
  (later_changes, lines_left) = each((99, 8), (100, 0))
  tab = open_tab("/")
  tab.click("Clear")
  for i in 0..later_changes {
    tab.click(if i % 2 == 0 { "Top-up" } else { "Clear" })
  }

  for _ in 0..100 {
    expect tab.is_enabled("Undo")
    tab.click("Undo")
  }

  expect tab.is_disabled("Undo") and tab.count(css(".line")) == lines_left
  expect tab.texts(css(".samples [aria-pressed=true]")).has("Breakfast") == (lines_left > 0)
}

test "a double click on Remove takes out one line" {
  tab = open_with(cake_on_books())
  tab.double_click("Remove Cake")
  expect tab.texts(css(".line .name")) == ["Book"]
}

test "typing cola adds the cola" {
  tab = open_with([])
  add_grocery(tab, "cola")
  expect tab.texts(css(".line .name")) == ["Cola six-pack"]
}

fn words_of(name: Str) -> List<Text> { name.lower_ascii().words().list().map(word => copy word) }

test "any word of a grocery's name brings up first one that has that word" {
  set_time_limit(120s)
  tab = open_with([])
  for word in Product.all.flat_map(product => words_of(product.label)) {
    tab.type("Add a grocery", word)
    expect words_of(tab.texts(css(".product"))[0]).has(word)
  }
}
