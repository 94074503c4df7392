// The drawer of cartons and rates, and the form for a new carton.
import test_tabs { BrowserTab, css, role }
import ./pages { click_outside_dialog, fill_in_carton, open_stockroom, open_with }
import ./rules/carton { Carton, standard_cartons }
import ./rules/fixtures { box }

with test_tabs

fn add_carton(tab: BrowserTab, name: Str) {
  tab.click("Add a carton")
  fill_in_carton(tab, name, ["40", "28", "15", "2100", "9000"])
  tab.click("Add to the catalog")
}

test "a carton that's out of stock isn't offered, even if it was open" {
  tab = open_stockroom()
  tab.click("Long is in stock")
  tab.click("Done")
  tab.reload()
  expect tab.is_visible("Use the Grocer carton") and tab.count(css(".outcome")) == 11
  tab.click("Show the packing in Jumbo")
  tab.click("Cartons and rates")
  tab.click("Jumbo is in stock")
  tab.click("Done")
  expect tab.is_visible("Packing the Grocer carton")
}

test "with nothing in stock, the page says so" {
  tab = open_stockroom()
  for each in standard_cartons { tab.click("{each.name} is in stock") }
  tab.click("Done")
  expect tab.is_visible("No cartons are in stock")
}

test "new rates change the charges" {
  tab = open_stockroom()
  for (field, text) in [
    ("Per parcel ($)", "2"), ("Per 0.5 kg ($)", "1.10"), ("cm³ per kg", "10000"),
  ] {
    tab.type(field, text)
    tab.press("enter")
  }

  tab.reload()

  // The Long is billed by its weight of 2.33 kg, and the others by their bulk of 3.494 and 5.602.
  expect tab.texts(css(".price b")) == ["$7.50", "$9.70", "$15.20"]
  expect tab.texts(css(".charge"))[..3] == ["$7.50", "$9.70", "$15.20"]
}

const most_parcels = "Most parcels"
const extra_parcel = "Cost of an extra parcel ($)"
const padding = "Padding (cm)"

test "a setting is saved, and Reset takes it back" {
  (field, typed, kept) = each(
    (most_parcels, "1", "1"),
    (most_parcels, "6", "6"),
    (extra_parcel, "0", "0.00"),
    (extra_parcel, "99.99", "99.99"),
    (padding, "1.5", "1.5"),
    (padding, "0.1", "0.1"),
    (padding, "5", "5.0"),
  )
  tab = open_stockroom()
  at_first = tab.value(field)
  tab.type(field, typed)
  tab.press("enter")
  tab.reload()
  tab.click("Cartons and rates")
  expect tab.value(field) == kept and kept != at_first and tab.is_enabled("Reset")
  tab.click("Reset")
  tab.click("Go back")
  expect tab.value(field) == at_first
}

test "a carton of one's own is ranked with the rest, and can be removed" {
  tab = open_stockroom()
  add_carton(tab, "Long")
  expect tab.is_visible("There's already a carton with that name.")
  tab.click("Cancel")
  add_carton(tab, "Tray box")
  tab.click("Done")
  expect tab.is_visible("Use the Tray box carton")
  expect tab.texts(css(".price b"))[0] == "$7.55" and tab.texts(css(".emptiness"))[0] == "0% empty"

  tab.click("Cartons and rates")
  tab.click("Remove the Tray box carton")
  tab.click("Remove")
  tab.click("Done")
  expect tab.is_visible("Use the Long carton")
}

test "a carton that's refused is told why, and its form stays open" {
  more = standard_cartons.map(each => Carton { ..each, name: "{each.name} 2" })
  tab = open_with([], cartons: standard_cartons + more)
  saved = tab.stored(:local, "stock")
  tab.click("Cartons and rates")
  tab.click("Add a carton")
  for (name, problem) in [
    ("   ", "A carton needs a name, three sides and both weights."),
    ("Mini", "There's already a carton with that name."),
    ("Extra", "The catalog can have 24 cartons at most."),
  ] {
    fill_in_carton(tab, name, ["10", "10", "10", "10", "10"])
    tab.click("Add to the catalog")
    expect tab.texts(role(:alert)) == [problem] and tab.count(css("dialog form")) == 1
    expect tab.stored(:local, "stock") == saved
  }
}

test "Reset asks first" {
  tab = open_stockroom()
  expect tab.is_disabled("Reset")
  tab.click("Long is in stock")
  tab.click("Reset")
  tab.click("Cancel")
  expect not tab.is_checked("Long is in stock")
  tab.click("Reset")
  tab.click("Go back")
  expect tab.is_checked("Long is in stock")
}

test "a stray click outside the form for a carton doesn't throw away what's been typed" {
  tab = open_stockroom()
  tab.click("Add a carton")
  tab.type("Name", "Tray box")
  click_outside_dialog(tab)
  expect tab.count(css("dialog form")) == 1 and tab.value("Name") == "Tray box"
  tab.press("escape")
  expect tab.count(css("dialog form")) == 0
}
