// Opens the page with an order of the test's own choosing, and reads it back.
import json
import test_tabs { BrowserTab, becomes_true, css, open_blank_tab }
import ./rules/fixtures { box }
import ./rules/item { Item }
import ./rules/order { Line, Order, Quantity }
import ./rules/samples { Product }
import ./rules/stock { Stock }

pub fn line(name: Str, quantity: Quantity, item: Item) -> Line {
  Line { item: Item { ..item, name }, quantity }
}

pub fn grocery(product: Product, quantity: Quantity) -> Line {
  Line { item: product.item(), quantity }
}

pub fn open_with(lines: [Line], stock: Stock? = none) -> BrowserTab {
  var made = Order()
  for each in lines { made.add(each) }
  tab = open_blank_tab()
  tab.store(:local, "order", json.encode(made))
  if stock is some(own) { tab.store(:local, "stock", json.encode(own)) }
  tab.visit("/")
  tab
}

// The heading, once the page has stopped looking for a split.
pub fn verdict(tab: BrowserTab) -> Text {
  expect becomes_true(5s, () => not tab.is_visible("Still looking for a split…"))
  tab.texts(css("#finalists h2")).join("")
}

pub fn set_rate(tab: BrowserTab, field: Str, text: Str) {
  tab.click("Cartons and rates")
  tab.type(field, text)
  tab.click("Done")
}

pub fn click_outside_dialog(tab: BrowserTab) {
  tab.point_at(css("dialog:has(> form)"), -40.0, 20.0)
  tab.pointer_down()
  tab.pointer_up()
}

// The values of some of an element's CSS variables.
pub fn variables(tab: BrowserTab, selector: Str, names: [Str]) -> Text {
  style = tab.attribute(css(selector), "style") else panic("it has no style")
  names
    .map(name => {
      (_, some(rest)) = style.cut_text("--{name}:") else panic("a variable is missing")
      copy rest.cut(';').0.trim()
    })
    .join(" ")
}

// Two trays of 8.4 L and 1 kg each, which can't be stacked or tipped.
pub fn trays() -> Line {
  line("Tray", 2, box(280, 200, 150, grams: 1000, is_upright: true, is_fragile: true))
}

// These fill the Mini's floor, so the only way to pack it is to put the cake on top.
pub fn cake_on_books() -> List<Line> {
  [
    line("Cake", 1, box(200, 140, 50, grams: 600, is_upright: true, is_fragile: true)),
    line("Book", 2, box(150, 40, 100, grams: 700)),
  ]
}

// These fill the Mini. The heavy planks go on the floor, one in front of the other.
pub fn three_layers() -> List<Line> {
  [
    line("Cake", 1, box(200, 140, 50, is_upright: true, is_fragile: true)),
    line("Board", 1, box(200, 150, 20, is_upright: true)),
    line("Plank", 2, box(200, 75, 30, grams: 400, is_upright: true)),
  ]
}

// As the page saved it before it could split an order.
pub const catalog_before_splits = `{"cartons":[`
  + `{"name":"A","inside":{"length":100,"width":100,"height":100},`
  + `"grams":50,"max_load":5000,"is_stocked":true},`
  + `{"name":"B","inside":{"length":100,"width":100,"height":101},`
  + `"grams":50,"max_load":5000,"is_stocked":true}],`
  + `"rates":{"per_parcel":3.50,"per_step":0.45,"divisor":5000}}`
