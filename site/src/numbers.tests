// What the page makes of a number that's typed, in the settings or in a form.
import test_tabs { BrowserTab, css, role }
import ./pages {
  cake_on_books, charge_shown, enter_vase, fill_in_carton, grocery, open_stockroom, open_with,
  set_padding, summary, verdict,
}

with test_tabs

fn told(tab: BrowserTab) -> Text { tab.texts(role(:alert)).join(" ") }

test "a padding with two decimals is saved, if it's a whole number of millimeters" {
  (typed, kept) = each(("1.50", "1.5"), ("2.00", "2.0"))
  tab = open_with([])
  tab.click("Cartons and rates")
  tab.type("Padding (cm)", typed)
  tab.press("enter")
  expect told(tab) == ""
  tab.reload()
  tab.click("Cartons and rates")
  expect tab.value("Padding (cm)") == kept
}

test "a padding may have a decimal comma, but not three decimals" {
  tab = open_with([grocery(:baguette, 1)])
  set_padding(tab, "4.5")
  expect verdict(tab) == "Use the Long carton" and charge_shown(tab) == 8.00
  expect summary(tab) == "It's the only one that this order was packed into."

  for (typed, is_refused) in [("4,6", false), ("1.500", true)] {
    set_padding(tab, typed)
    expect told(tab).contains("It takes 0 to 5 cm, to the millimeter.") == is_refused
    expect verdict(tab) == "This order can't be sent"
    expect summary(tab)
      == "No stocked carton that can carry Baguette has room for it with 4.6 cm of padding, square to the walls."
  }

  tab.click("Cartons and rates")
  expect tab.value("Padding (cm)") == "4.6"
}

test "a side of an item or a carton may have two decimals, if it's a whole number of millimeters" {
  tab = open_with(cake_on_books())
  tab.click("Change Book")
  tab.type("Length (cm)", "10.50")
  tab.click("Save")
  expect tab.texts(css(".line small"))[1] == "10.5 × 4 × 10 cm · 700 g"

  tab.click("Cartons and rates")
  tab.click("Add a carton")
  fill_in_carton(tab, "Cube", ["10.50", "10.50", "10.50", "90", "90"])
  tab.click("Add to the catalog")
  expect tab.is_visible("10.5 × 10.5 × 10.5 cm · 90 g · carries 90 g")
}

test "a rate that's refused is told its limits, however the field is left" {
  (field, typed, limits) = each(
    ("Padding (cm)", "0.25", "0 to 5 cm, to the millimeter"),
    ("Padding (cm)", "5.1", "0 to 5 cm, to the millimeter"),
    ("Most parcels", "7", "a whole number from 1 to 6"),
  )
  tab = open_with([])
  tab.click("Cartons and rates")
  tab.type(field, typed)
  if each("enter", "tab", none) is some(key) { tab.press(key) } else { tab.click("Done") }
  expect told(tab).contains("It takes {limits}.") and tab.stored(:local, "stock") is none
}

test "a side that's refused is told its limits, and the item stays as it was" {
  tab = open_with(cake_on_books())
  tab.click("Change Book")
  tab.type("Length (cm)", each("10.55", "300"))
  tab.click("Save")
  expect told(tab).contains("It takes 0.1 to 200 cm, to the millimeter.")
  expect tab.texts(css(".line small"))[1] == "15 × 4 × 10 cm · 700 g"
}

test "a number that's blank or makes no sense keeps the item out of the order" {
  tab = open_with([])
  mistakes = [
    ("Length (cm)", ""), ("Length (cm)", "0"), ("Width (cm)", "-3"),
    ("Width (cm)", "1.25"), ("Height (cm)", "200.1"), ("Height (cm)", "tall"),
    ("Weight of one (g)", "0.5"), ("Weight of one (g)", "50001"), ("Quantity", "0"),
    ("Quantity", "61"),
  ]
  for (field, text) in mistakes {
    enter_vase(tab)
    tab.type(field, text)
    tab.click("Add to the order")
    expect tab.count(role(:dialog)) == 1 and tab.count(css(".line")) == 0
    tab.click("Cancel")
  }
}

test "a setting that's refused keeps its default" {
  (field, typed, kept) = each(
    ("Most parcels", "0", "4"),
    ("Most parcels", "7", "4"),
    ("Most parcels", "2.5", "4"),
    ("Cost of an extra parcel ($)", "100", "1.00"),
    ("Cost of an extra parcel ($)", "-0.01", "1.00"),
    ("Padding (cm)", "5.1", "0.0"),
    ("Padding (cm)", "-1", "0.0"),
    ("Padding (cm)", "1.55", "0.0"),
  )
  tab = open_stockroom()
  tab.type(field, typed)
  tab.press("enter")
  tab.reload()
  tab.click("Cartons and rates")
  expect tab.value(field) == kept and tab.is_disabled("Reset")
}

test "a rate that's refused leaves the charges at the one that was saved before it" {
  tab = open_stockroom()
  for typed in ["10000", "0"] {
    tab.type("cm³ per kg", typed)
    tab.press("enter")
  }

  tab.reload()

  // The Long is billed for 5 steps, the Grocer for 7 and the Family for 12.
  expect tab.texts(css(".price b")) == ["$5.75", "$6.65", "$8.90"]
}

test "a rate that's left empty stays as it was, with no refusal" {
  tab = open_with([grocery(:milk, 1)])
  tab.click("Cartons and rates")
  tab.type("Per parcel ($)", "")
  tab.press("enter")
  expect told(tab) == ""
  tab.click("Done")
  expect told(tab) == "" and verdict(tab) == "Use the Bottle carton" and charge_shown(tab) == 6.65
  tab.click("Cartons and rates")
  expect tab.value("Per parcel ($)") == "3.50"
}

// A place that has fields, and what's pressed to finish with it.
table Place   | button: Str {
  rates       | "Done"
  item_form   | "Add to the order"
  carton_form | "Add to the catalog"
}

// Each field of a form is given something that it takes.
fn open_filled(place: Place) -> BrowserTab {
  tab = open_with([], cartons: [])
  tab.click(if place == :item_form { "Enter an item" } else { "Cartons and rates" })
  if place == :rates { return tab }
  if place == :carton_form { tab.click("Add a carton") }
  tab.type("Name", "New")
  for field in number_fields(tab, place) { tab.type(field, "7") }
  tab
}

fn number_fields(tab: BrowserTab, place: Place) -> List<Text> {
  tab.texts(css("dialog {if place == :rates { "" } else { "form" }} label:has(input[inputmode])"))
}

// What the page says when this is entered, which is nothing if it's accepted.
fn answer_to(place: Place, field: Str, typed: Str) -> Text {
  tab = open_filled(place)
  tab.type(field, typed)
  tab.click(place.button)
  answer = told(tab)
  expect tab.is_visible(place.button) == (place != :rates and answer != "")
  tab.close()
  answer
}

type Thousandths = Decimal(3)

// With as few decimals as it needs.
fn written(thousandths: Int) -> Text {
  var text = "{Thousandths.units(thousandths)}"
  while text.ends_with("0") { text.truncate(text.size - 1) }
  copy (text.strip_suffix(".") else text)
}

// The fields are found on the page, and their limits in its words, so a new field is covered too.
test "every number field says what it takes when it refuses, and takes just that" {
  set_time_limit(120s)
  place = each(Place.all)
  fields = number_fields(open_filled(place), place)
  expect fields.size == if place == :rates { 6 } else { 5 }

  field = each(fields)
  refusal = answer_to(place, field, "many")
  expect refusal.starts_with("{field}: ") and refusal.contains("It takes ")
  limits = refusal.cut_text("It takes ").1 else ""
  words = limits.replace("$", "").replace(",", "").replace(". ", " ").words().list()
  [low, high] = words.filter_map(word => Thousandths.read(word.strip_suffix(".") else word)?.units)
    else panic("it doesn't give two limits")
  steps = [("a whole number", 1000), ("to the millimeter", 100), ("to the cent", 10)]
  (_, step) = steps.first_where(((name, _)) => limits.contains(name)) else panic("no fineness")

  for good in [low, low + step, high] { expect answer_to(place, field, written(good)) == "" }
  for bad in [low - step, low + step / 10, high + step] {
    expect answer_to(place, field, written(bad)) == refusal
  }

  if step == 100 {
    expect answer_to(place, field, "{written(low + step)}0") == ""
  }
}

// The page's words and its types share their limits, so these are written out to hold both.
test "each field's refusal gives the limits that README.md does" {
  (place, field, limits) = each(
    (Place.item_form, "Height (cm)", "0.1 to 200 cm, to the millimeter"),
    (:item_form, "Weight of one (g)", "a whole number from 1 to 50000"),
    (:item_form, "Quantity", "a whole number from 1 to 60"),
    (:carton_form, "Most it carries (g)", "a whole number from 1 to 50000"),
    (:rates, "Per parcel ($)", "$0 to $999.99, to the cent"),
    (:rates, "Per 0.5 kg ($)", "$0 to $999.99, to the cent"),
    (:rates, "cm³ per kg", "a whole number from 1000 to 20000"),
    (:rates, "Most parcels", "a whole number from 1 to 6"),
    (:rates, "Cost of an extra parcel ($)", "$0 to $99.99, to the cent"),
    (:rates, "Padding (cm)", "0 to 5 cm, to the millimeter"),
  )
  expect answer_to(place, field, "many")
    .starts_with("{field}: This isn't valid. It takes {limits}.")
}

test "a number that's refused can be put right, and nothing else that was typed is lost" {
  tab = open_with(cake_on_books())
  tab.click("Change Book")
  tab.type("Name", "Atlas")
  tab.type("Weight of one (g)", "0")
  tab.click("Save")
  expect told(tab)
    == "Weight of one (g): This isn't valid. It takes a whole number from 1 to 50000."
  tab.type("Weight of one (g)", "5,000")
  tab.click("Save")
  expect tab.texts(css(".line .about"))[1] == "Atlas 15 × 4 × 10 cm · 5 kg" and told(tab) == ""
}

test "a form shows all its refusals at once, in the order of its fields" {
  tab = open_stockroom()
  tab.click("Add a carton")
  fill_in_carton(tab, "X", ["300", "10.55", "10,50", "0", "900"])
  tab.click("Add to the catalog")
  expect tab.texts(css("form .refusals span")) == [
    "Length (cm): This isn't valid. It takes 0.1 to 200 cm, to the millimeter.",
    "Width (cm): This isn't valid. It takes 0.1 to 200 cm, to the millimeter.",
    "Weight when empty (g): This isn't valid. It takes a whole number from 1 to 50000.",
  ]

  tab.type("Length (cm)", "30")
  tab.type("Width (cm)", "10.5")
  tab.type("Weight when empty (g)", "100")
  tab.click("Add to the catalog")
  expect tab.is_visible("30 × 10.5 × 10.5 cm · 100 g · carries 900 g") and told(tab) == ""
}

test "a rate's refusal doesn't take the click that left its field, and can be dismissed" {
  tab = open_with([])
  tab.resize(each(360, 1280), 740)
  tab.click("Cartons and rates")
  tab.type("Padding (cm)", "5.1")
  tab.click("Add a carton")
  tab.click("Cancel")
  tab.type("Padding (cm)", "5.1")
  tab.press("enter")
  expect not tab.overflows_horizontally(css(".refusals")) and told(tab).contains("0 to 5 cm")
  tab.click("Dismiss")
  expect tab.count(css("dialog")) == 1 and not told(tab).contains("0 to 5 cm")
}
