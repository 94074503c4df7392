// Adds a made-up grocery to the order, by typing a part of its name.
import text_search
import widgets/combobox
import widgets/toasts
import ../rules/order { Line }
import ../rules/samples { Product }
import ../state/desk
import ./units
import ./wording

pub view ProductPicker() {
  var typed = ""
  live matches = Product.all
    .filter(product => text_search.contains(product.label, @typed.trim()))
    .sorted_by(product => (not begins_a_word(@typed.trim(), product.label), product.label))

  fn pick(product: Product) {
    @typed = ""
    desk.add(Line { item: product.item(), quantity: 1 }) catch refusal {
      toasts.show(wording.explain(refusal), kind: :warning)
    }
  }

  <combobox.Combobox
    aria-label="Add a grocery"
    placeholder="Add a grocery…"
    text={@typed}
    options={@matches}
    mode={:auto_highlight}
    no_options="Nothing on the shelves has that name."
    on.input={@typed = value}
    on.pick={pick(value)}
  >
    view row(product) {
      <span class="product">{product.label}</span>
      <small>{units.sides(product.item().size)}</small>
    }
  </combobox.Combobox>
}

// Such matches come first, since Enter picks the first and "cola" is also in "chocolate".
fn begins_a_word(typed: Str, name: Str) -> Bool { text_search.contains(" {name}", " {typed}") }
