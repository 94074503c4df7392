// What the page tests share: ways to open the page, to use it and to read it, and a few orders.
import json
import test_tabs { BrowserTab, becomes_true, css, in_row, open_blank_tab }
import ./rules/carton { Carton, standard_cartons }
import ./rules/fixtures { box }
import ./rules/item { Item }
import ./rules/order { Line, Order, Quantity }
import ./rules/samples { Product }
import ./rules/settings { Settings }
import ./rules/stock { Stock }
import ./rules/tariff { Dollars }

// Opens a tab on just this order and stock, whatever an earlier tab has saved. The standard stock
// isn't saved, as at a first visit.
pub fn open_with(
  lines: [Line],
  cartons: [Carton] = standard_cartons,
  settings: Settings = Settings {},
) -> BrowserTab {
  var made = Order()
  for each in lines { made.add(each) }
  stock = stock_of(cartons, settings)
  tab = open_blank_tab()
  tab.store(:local, "order", json.encode(made))
  tab.store(:local, "stock", if stock == Stock.standard() { none } else { json.encode(stock) })
  tab.visit("/")
  tab
}

pub fn open_stockroom() -> BrowserTab {
  tab = open_with([trays()])
  tab.click("Cartons and rates")
  tab
}

pub fn stock_of(cartons: [Carton], settings: Settings = Settings {}) -> Stock {
  var stock = Stock.empty()
  for each in cartons { stock.add(each) }
  stock.settings = settings
  stock
}

pub fn add_grocery(tab: BrowserTab, typed: Str) {
  tab.type("Add a grocery", typed)
  tab.press("enter")
}

pub fn change_setting(tab: BrowserTab, field: Str, text: Str) {
  tab.click("Cartons and rates")
  tab.type(field, text)
  tab.click("Done")
}

pub fn set_padding(tab: BrowserTab, centimeters: Str) {
  change_setting(tab, "Padding (cm)", centimeters)
}

// Fills in the form for an item, and leaves it open.
pub fn enter_vase(tab: BrowserTab) {
  tab.click("Enter an item")
  tab.type("Name", " Vase ")
  tab.type("Length (cm)", "12.5")
  tab.type("Width (cm)", "10")
  tab.type("Height (cm)", "31.2")
  tab.type("Weight of one (g)", "850")
}

// `numbers` are the three sides and the two weights.
pub fn fill_in_carton(tab: BrowserTab, name: Str, numbers: [Str]) {
  tab.type("Name", name)
  fields = [
    "Length (cm)",
    "Width (cm)",
    "Height (cm)",
    "Weight when empty (g)",
    "Most it carries (g)",
  ]
  for i, field in fields { tab.type(field, numbers[i]) }
}

pub fn search_to_the_end(tab: BrowserTab) {
  tab.click("Search harder")
  expect becomes_true(30s, () => not tab.is_visible("Stop"))
}

pub fn click_outside_dialog(tab: BrowserTab) {
  tab.point_at(css("dialog:has(> form)"), -40.0, 20.0)
  tab.pointer_down()
  tab.pointer_up()
}

pub const looking = "Still looking for a split…"

// The heading, once the page has stopped looking for a split.
pub fn verdict(tab: BrowserTab) -> Text {
  expect becomes_true(5s, () => not tab.is_visible(looking))
  tab.texts(css("#finalists h2")).join("")
}

// The line under the heading.
pub fn summary(tab: BrowserTab) -> Text { only_text(tab, css(".saving")) }

// The notice about what's in doubt, which has Search harder.
pub const doubt = css(".doubts p")

// What a carton's row of the table says.
pub fn outcome(tab: BrowserTab, name: Str) -> Text { only_text(tab, in_row(name, css(".outcome"))) }
pub fn reason(tab: BrowserTab, name: Str) -> Text { only_text(tab, in_row(name, css(".reason"))) }

const first_finalist = "[role=tab]:first-child .price b"
pub const split_total = ".shipment .price b"

pub fn charge_shown(tab: BrowserTab, of: Str = first_finalist) -> Dollars {
  text = only_text(tab, css(of))
  charge = Dollars.read(text.replace("$", "")) else panic("it isn't a charge")
  expect text == "${charge}"
  charge
}

fn only_text(tab: BrowserTab, target: Str) -> Text {
  texts = tab.texts(target)
  expect texts.size == 1
  texts[0]
}

// The values of some of an element's CSS variables.
pub fn variables(tab: BrowserTab, selector: Str, names: [Str]) -> Text {
  style = tab.attribute(css(selector), "style") else panic("it has no style")
  names
    .map(name => {
      (_, some(rest)) = style.cut_text("--{name}:") else panic("a variable is missing")
      copy rest.cut(';').0.trim()
    })
    .join(" ")
}

pub fn line(name: Str, quantity: Quantity, item: Item) -> Line {
  Line { item: Item { ..item, name }, quantity }
}

pub fn grocery(product: Product, quantity: Quantity) -> Line {
  Line { item: product.item(), quantity }
}

// Two trays of 8.4 L and 1 kg each, which can't be stacked or tipped.
pub fn trays() -> Line {
  line("Tray", 2, box(280, 200, 150, grams: 1000, is_upright: true, is_fragile: true))
}

// These fill the Mini's floor, so the only way to pack it is to put the cake on top.
pub fn cake_on_books() -> List<Line> {
  [
    line("Cake", 1, box(200, 140, 50, grams: 600, is_upright: true, is_fragile: true)),
    line("Book", 2, box(150, 40, 100, grams: 700)),
  ]
}

// These fill the Mini. The heavy planks go on the floor, one in front of the other.
pub fn three_layers() -> List<Line> {
  [
    line("Cake", 1, box(200, 140, 50, is_upright: true, is_fragile: true)),
    line("Board", 1, box(200, 150, 20, is_upright: true)),
    line("Plank", 2, box(200, 75, 30, grams: 400, is_upright: true)),
  ]
}
