// Tabs share the order and the catalog. A tab can be behind, because a form was opened before
// another tab's change, or because it was frozen and never heard of it.
import json
import test_tabs { BrowserTab, becomes_true, css, role }
import ./pages { cake_on_books, open_with }
import ./rules/stock { Stock }

with test_tabs

type Place = order | book_form | stockroom

// It types in the control, or with nothing to type, clicks it.
data Change { place: Place, control: Text, typed: Text? = none }

const order_changes: List<Change> = [
  Change { place: :book_form, control: "Length (cm)", typed: "14" },
  Change { place: :book_form, control: "Width (cm)", typed: "3" },
  Change { place: :book_form, control: "Height (cm)", typed: "9" },
  Change { place: :book_form, control: "Weight of one (g)", typed: "650" },
  Change { place: :book_form, control: "Quantity", typed: "4" },
  Change { place: :book_form, control: "Upright" },
  Change { place: :book_form, control: "Fragile" },
  Change { place: :order, control: "One more Book" },
  Change { place: :order, control: "One less Book" },
  Change { place: :order, control: "Remove Cake" },
]

const stock_changes: List<Change> = [
  Change { place: :stockroom, control: "Per parcel ($)", typed: "2" },
  Change { place: :stockroom, control: "Per 0.5 kg ($)", typed: "1.10" },
  Change { place: :stockroom, control: "cm³ per kg", typed: "6000" },
  Change { place: :stockroom, control: "Most parcels", typed: "2" },
  Change { place: :stockroom, control: "Cost of an extra parcel ($)", typed: "0.25" },
  Change { place: :stockroom, control: "Padding (cm)", typed: "1.5" },
  Change { place: :stockroom, control: "Long is in stock" },
]

fn make(tab: BrowserTab, change: Change, meanwhile: fn()) {
  match change.place {
    :order => {}
    :book_form => tab.click("Change Book")
    :stockroom => tab.click("Cartons and rates")
  }

  meanwhile()
  if change.typed is some(text) {
    tab.type(change.control, text)
  } else {
    tab.click(change.control)
  }

  match change.place {
    :order => {}
    :book_form => tab.click("Save")
    :stockroom => tab.click("Done")
  }
}

// The two changes have to come out as they do when one tab makes them in turn.
fn expect_both_kept(tab: BrowserTab, key: Str, theirs: Change, mine: Change, is_heard: Bool) {
  at_first = tab.stored(:local, key)
  make(tab, theirs, () => {})
  after_theirs = tab.stored(:local, key)
  make(tab, mine, () => {})
  after_both = tab.stored(:local, key)
  expect at_first != after_theirs and after_theirs != after_both

  tab.store(:local, key, at_first)
  make(tab, mine, () => tab.store(:local, key, after_theirs, is_heard: is_heard))
  expect tab.stored(:local, key) == after_both
}

test "no change to the order wipes out another tab's" {
  set_time_limit(120s)
  (theirs, mine) = (each(order_changes), each(order_changes))
  if theirs == mine { return }

  // With no cartons there's no packing to draw, which is much quicker.
  expect_both_kept(
    open_with(cake_on_books(), cartons: []),
    "order",
    theirs,
    mine,
    each(true, false),
  )
}

test "no change to the cartons or rates wipes out another tab's" {
  (theirs, mine) = (each(stock_changes), each(stock_changes))
  if theirs != mine {
    expect_both_kept(open_with([]), "stock", theirs, mine, each(true, false))
  }
}

// As another tab would, without this one hearing of it.
fn make_cake_heavier(tab: BrowserTab) {
  saved = tab.stored(:local, "order") else panic("nothing was saved")
  tab.store(:local, "order", saved.replace("600", "999"), is_heard: false)
}

test "Undo goes back to the order that was really replaced" {
  tab = open_with(cake_on_books())
  make_cake_heavier(tab)
  tab.click(each("One more Book", "Remove Book", "Party", "Clear"))
  tab.click("Undo")
  expect tab.texts(css(".line small")) == ["20 × 14 × 5 cm · 999 g", "15 × 4 × 10 cm · 700 g"]
}

test "Undo doesn't take back a later change that this tab hadn't heard of" {
  tab = open_with(cake_on_books())
  tab.click("One more Book")
  make_cake_heavier(tab)
  tab.click("Undo")
  expect tab.texts(css(".line small"))[0] == "20 × 14 × 5 cm · 999 g"
}

test "One less leaves the last of an item, if another tab has taken the rest" {
  tab = open_with(cake_on_books())
  saved = tab.stored(:local, "order") else panic("nothing was saved")
  tab.store(:local, "order", saved.replace(`"quantity":2`, `"quantity":1`), is_heard: false)
  tab.click("One less Book")
  expect tab.texts(css(".quantity")) == ["1", "1"] and tab.texts(role(:alert)).is_empty()
}

test "changes that couldn't be saved aren't dropped when the saved order is read again" {
  tab = open_with(cake_on_books())
  tab.set_storage_full(true)
  for control in ["One more Book", "One more Cake", "One more Book", "Undo"] { tab.click(control) }
  expect tab.texts(css(".quantity")) == ["2", "3"]
  expect tab.is_visible("Your changes couldn't be saved on this device.")
}

test "there's a warning for as long as anything saved is set aside, and only then" {
  tab = open_with(cake_on_books())
  tab.store(:local, "stock", json.encode(Stock.standard()))
  expect tab.count(role(:alert)) == 0

  key = each(tab.stored_keys(:local))
  saved = tab.stored(:local, key) else panic("nothing was saved")
  damaged = each(saved[..saved.size / 2], "[]", saved.replace("150", "-150"))
  tab.store(:local, key, damaged)
  expect becomes_true(1s, () => tab.count(role(:alert)) == 1)
  tab.reload()
  expect tab.count(role(:alert)) == 1

  // The next change saves what's on the page, and keeps the damaged text beside it.
  tab.click("Top-up")
  make(tab, stock_changes[0], () => {})
  expect tab.count(role(:alert)) == 0 and tab.stored(:local, "{key}.unread") == damaged
}
