// What the page makes of an order or a catalog that was saved, in an older layout or damaged.
import json
import test_tabs { becomes_true, css, role }
import ./pages {
  cake_on_books, change_setting, charge_shown, line, open_stockroom, open_with, summary, verdict,
}
import ./rules/fixtures { box }
import ./rules/stock { Stock }

with test_tabs

// As the page saved it before it could split an order.
const catalog_before_splits = `{"cartons":[`
  + `{"name":"A","inside":{"length":100,"width":100,"height":100},`
  + `"grams":50,"max_load":5000,"is_stocked":true},`
  + `{"name":"B","inside":{"length":100,"width":100,"height":101},`
  + `"grams":50,"max_load":5000,"is_stocked":true}],`
  + `"rates":{"per_parcel":3.50,"per_step":0.45,"divisor":5000}}`

test "a catalog that was saved before there were splits loads, with their defaults" {
  tab = open_with([line("Cube", 1, box(100, 100, 100))])
  tab.store(:local, "stock", catalog_before_splits)
  tab.reload()
  expect tab.count(role(:alert)) == 0 and tab.is_visible("Use the A carton")
  expect tab.texts(css(".price b")) == ["$3.95", "$3.95"]
  expect not tab.screen().contains("0 L less air")
  tab.click("Cartons and rates")
  expect tab.value("Most parcels") == "4" and tab.value("Cost of an extra parcel ($)") == "1.00"
}

test "a catalog that was saved before there were splits is used for them" {
  tab = open_with([line("Cube", 2, box(100, 100, 100))])
  tab.store(:local, "stock", catalog_before_splits)
  tab.reload()
  expect verdict(tab) == "Use 2 cartons: A and A"
  expect summary(tab).starts_with("It costs $7.90 in all")
}

test "a catalog that was saved before there was padding loads, with none" {
  tab = open_with([line("Cube", 1, box(100, 100, 100, is_fragile: true))])
  splits = `5000,"most_parcels":2,"extra_parcel":0.25}}`
  tab.store(:local, "stock", catalog_before_splits.replace("5000}}", splits))
  tab.reload()
  expect tab.count(role(:alert)) == 0 and tab.is_visible("Use the A carton")
  tab.click("Cartons and rates")
  expect tab.value("Most parcels") == "2" and tab.value("Padding (cm)") == "0.0"
}

test "a catalog with all six settings loads, and is saved again in the same layout" {
  rates = `2.50,"per_step":0.40,"divisor":6000,"most_parcels":2,"extra_parcel":0.25,"padding":15}}`
  saved = catalog_before_splits.replace(`3.50,"per_step":0.45,"divisor":5000}}`, rates)
  tab = open_with([line("Cube", 1, box(100, 100, 100))])
  tab.store(:local, "stock", saved)
  tab.reload()
  expect verdict(tab) == "Use the A carton" and charge_shown(tab) == 2.90
  change_setting(tab, "Per parcel ($)", "2.75")
  expect tab.stored(:local, "stock") == saved.replace("2.50", "2.75")
}

test "a saved order that breaks the rules is set aside" {
  tab = open_with(cake_on_books())
  saved = tab.stored(:local, "order") else panic("nothing was saved")
  tab.store(:local, "order", saved.replace("Cake", "Book"))
  tab.reload()
  expect tab.texts(css(".samples [aria-pressed=true]")) == ["Breakfast"]
}

test "a saved catalog that breaks the rules is set aside" {
  tab = open_stockroom()
  tab.click("Long is in stock")
  saved = tab.stored(:local, "stock") else panic("nothing was saved")
  for (sound, broken) in [
    ("Jumbo", "Mini"),
    ("650", "0"),
    (`"divisor":5000`, `"divisor":0`),
    (`"most_parcels":4`, `"most_parcels":7`),
    (`"padding":0`, `"padding":51`),
  ] {
    tab.store(:local, "stock", saved)
    tab.reload()
    expect tab.is_visible("Use the Grocer carton")
    tab.store(:local, "stock", saved.replace(sound, broken))
    tab.reload()
    expect tab.is_visible("Use the Long carton")
  }
}

test "the page says when made-up cartons and rates stand in for a catalog that can't be read" {
  tab = open_stockroom()
  tab.click("Long is in stock")
  saved = tab.stored(:local, "stock") else panic("nothing was saved")
  tab.store(:local, "stock", saved.replace("650", "0"))
  tab.reload()
  expect tab.texts(role(:alert))
    == ["The saved cartons and rates couldn't be read, so these are the made-up ones."]
}

test "there's a warning for as long as anything saved is set aside, and only then" {
  tab = open_with(cake_on_books())
  tab.store(:local, "stock", json.encode(Stock.standard()))
  expect tab.count(role(:alert)) == 0

  key = each(tab.stored_keys(:local))
  saved = tab.stored(:local, key) else panic("nothing was saved")
  damaged = each(saved[..saved.size / 2], "[]", saved.replace("150", "-150"))
  tab.store(:local, key, damaged)
  expect becomes_true(1s, () => tab.count(role(:alert)) == 1)
  tab.reload()
  expect tab.count(role(:alert)) == 1

  // The next change saves what's on the page, and keeps the damaged text beside it.
  tab.click("Top-up")
  change_setting(tab, "Per parcel ($)", "2")
  expect tab.count(role(:alert)) == 0 and tab.stored(:local, "{key}.unread") == damaged
}

test "changes that couldn't be saved aren't dropped when the saved order is read again" {
  tab = open_with(cake_on_books())
  tab.set_storage_full(true)
  for control in ["One more Book", "One more Cake", "One more Book", "Undo"] { tab.click(control) }
  expect tab.texts(css(".quantity")) == ["2", "3"]
  expect tab.is_visible("Your changes couldn't be saved on this device.")
}
