// Tabs share the order and the catalog. A tab can be behind, because a form was opened before
// another tab's change, or because it was frozen and never heard of it.
import test_tabs { BrowserTab, becomes_true, css, open_tab, role }
import ./pages { cake_on_books, open_stockroom, open_with }

with test_tabs

test "two tabs share the order, and neither undoes the other's work" {
  first = open_with(cake_on_books())
  second = open_tab("/")
  first.click("One more Book")
  second.click("One more Book")
  expect first.texts(css(".quantity")) == ["1", "4"] and first.is_disabled("Undo")
}

test "the padding shows in a second tab, and changes what it offers" {
  (first, second) = (open_stockroom(), open_tab("/"))
  first.type("Padding (cm)", "1.5")
  first.press("enter")
  expect becomes_true(1s, () => second.is_visible("Use the Family carton"))
  second.click("Cartons and rates")
  expect second.value("Padding (cm)") == "1.5"
}

test "an item that another tab removes while it's being changed isn't brought back" {
  tab = open_with(cake_on_books())
  tab.click("Change Book")
  open_tab("/").click("Remove Book")
  tab.click("Save")
  expect tab.is_visible("That item has been taken out of the order.")
}

test "saving an item keeps the mark that another tab gave it meanwhile" {
  tab = open_with(cake_on_books())
  tab.click("Change Book")
  other = open_tab("/")
  other.click("Change Book")
  other.click("Fragile")
  other.click("Save")
  tab.type("Weight of one (g)", "650")
  tab.click("Save")
  expect tab.texts(css(".line .about"))[1] == "Book Fragile 15 × 4 × 10 cm · 650 g"
}

type Place = order | book_form | stockroom

// It types in the control, or with nothing to type, clicks it.
data Change { place: Place, control: Text, typed: Text? = none }

const order_changes: List<Change> = [
  Change { place: :book_form, control: "Length (cm)", typed: "14" },
  Change { place: :book_form, control: "Width (cm)", typed: "3" },
  Change { place: :book_form, control: "Height (cm)", typed: "9" },
  Change { place: :book_form, control: "Weight of one (g)", typed: "650" },
  Change { place: :book_form, control: "Quantity", typed: "4" },
  Change { place: :book_form, control: "Upright" },
  Change { place: :book_form, control: "Fragile" },
  Change { place: :order, control: "One more Book" },
  Change { place: :order, control: "One less Book" },
  Change { place: :order, control: "Remove Cake" },
]

const stock_changes: List<Change> = [
  Change { place: :stockroom, control: "Per parcel ($)", typed: "2" },
  Change { place: :stockroom, control: "Per 0.5 kg ($)", typed: "1.10" },
  Change { place: :stockroom, control: "cm³ per kg", typed: "6000" },
  Change { place: :stockroom, control: "Most parcels", typed: "2" },
  Change { place: :stockroom, control: "Cost of an extra parcel ($)", typed: "0.25" },
  Change { place: :stockroom, control: "Padding (cm)", typed: "1.5" },
  Change { place: :stockroom, control: "Long is in stock" },
]

fn make(tab: BrowserTab, change: Change, meanwhile: fn()) {
  match change.place {
    :order => {}
    :book_form => tab.click("Change Book")
    :stockroom => tab.click("Cartons and rates")
  }

  meanwhile()
  if change.typed is some(text) {
    tab.type(change.control, text)
  } else {
    tab.click(change.control)
  }

  match change.place {
    :order => {}
    :book_form => tab.click("Save")
    :stockroom => tab.click("Done")
  }
}

// The two changes have to come out as they do when one tab makes them in turn.
fn expect_both_kept(tab: BrowserTab, key: Str, theirs: Change, mine: Change, is_heard: Bool) {
  at_first = tab.stored(:local, key)
  make(tab, theirs, () => {})
  after_theirs = tab.stored(:local, key)
  make(tab, mine, () => {})
  after_both = tab.stored(:local, key)
  expect at_first != after_theirs and after_theirs != after_both

  tab.store(:local, key, at_first)
  make(tab, mine, () => tab.store(:local, key, after_theirs, is_heard: is_heard))
  expect tab.stored(:local, key) == after_both
}

test "no change to the order wipes out another tab's" {
  set_time_limit(120s)
  (theirs, mine) = (each(order_changes), each(order_changes))
  if theirs == mine { return }

  // With no cartons there's no packing to draw, which is much quicker.
  expect_both_kept(
    open_with(cake_on_books(), cartons: []),
    "order",
    theirs,
    mine,
    each(true, false),
  )
}

test "no change to the cartons or rates wipes out another tab's" {
  (theirs, mine) = (each(stock_changes), each(stock_changes))
  if theirs != mine {
    expect_both_kept(open_with([]), "stock", theirs, mine, each(true, false))
  }
}

// As another tab would, without this one hearing of it.
fn make_cake_heavier(tab: BrowserTab) {
  saved = tab.stored(:local, "order") else panic("nothing was saved")
  tab.store(:local, "order", saved.replace("600", "999"), is_heard: false)
}

test "Undo goes back to the order that was really replaced" {
  tab = open_with(cake_on_books())
  make_cake_heavier(tab)
  tab.click(each("One more Book", "Remove Book", "Party", "Clear"))
  tab.click("Undo")
  expect tab.texts(css(".line small")) == ["20 × 14 × 5 cm · 999 g", "15 × 4 × 10 cm · 700 g"]
}

test "Undo doesn't take back a later change that this tab hadn't heard of" {
  tab = open_with(cake_on_books())
  tab.click("One more Book")
  make_cake_heavier(tab)
  tab.click("Undo")
  expect tab.texts(css(".line small"))[0] == "20 × 14 × 5 cm · 999 g"
}

test "One less leaves the last of an item, if another tab has taken the rest" {
  tab = open_with(cake_on_books())
  saved = tab.stored(:local, "order") else panic("nothing was saved")
  tab.store(:local, "order", saved.replace(`"quantity":2`, `"quantity":1`), is_heard: false)
  tab.click("One less Book")
  expect tab.texts(css(".quantity")) == ["1", "1"] and tab.texts(role(:alert)).is_empty()
}
