// The dialog in which an item is measured, whether it's new or already in the order.
import unicode
import widgets/dialog
import ../rules/item { Grams, Item }
import ../rules/order { Line, Quantity }
import ../state/desk
import ./size_fields { SizeEntry, SizeFields }
import ./wording

// `original` is the line that's being changed, or none for a new one.
pub view ItemForm(original: Line?, on.close) {
  var name: Text = original?.item.name else ""
  var size = original.map(line => SizeEntry.of(line.item.size)) else SizeEntry {}
  var grams: Grams? = original?.item.grams
  var quantity: Quantity? = original?.quantity else 1
  var is_upright = original?.item.is_upright else false
  var is_fragile = original?.item.is_fragile else false
  var problem: Text? = none
  live title = if original is none { "Enter an item" } else { "Change an item" }

  fn entered_line() -> Line? {
    item = Item {
      name: unicode.trim(@name),
      size: try @size.dimensions(),
      grams: try @grams,
      is_upright: @is_upright,
      is_fragile: @is_fragile,
    }

    if item.name.is_empty() { return none }
    Line { item, quantity: try @quantity }
  }

  fn save() {
    line = entered_line() else {
      @problem = "An item needs a name, three sides, a weight and a quantity."
      return
    }

    {
      if original is some(before) { desk.amend(before, line) } else { desk.add(line) }
      on.close()
    } catch refusal {
      @problem = wording.explain(refusal)
    }
  }

  <dialog.AlertDialog role="dialog" aria-label={@title} on.close={on.close()}>
    <form on.submit={save()} on.input={@problem = none}>
      <h2>{@title}</h2>
      <label>
        "Name" <input autofocus required maxlength="40" autocomplete="off" value={edit @name}/>
      </label>
      <SizeFields size={edit @size}/>
      <div class="fields">
        <label>"Weight of one (g)" <input inputmode="numeric" required value={edit @grams}/></label>
        <label>"Quantity" <input inputmode="numeric" required value={edit @quantity}/></label>
      </div>
      <label>
        <input type="checkbox" aria-label="Upright" checked={edit @is_upright}/>
        <span><b>"Upright."</b>" It may be turned round, but its height stays vertical."</span>
      </label>
      <label>
        <input type="checkbox" aria-label="Fragile" checked={edit @is_fragile}/>
        <span><b>"Fragile."</b>" Nothing may rest on it."</span>
      </label>
      if @problem is some(message) { <p class="alert danger" role="alert">{message}</p> }
      <footer>
        <button type="button" on.click={on.close()}>"Cancel"</button>
        <button class="primary">
          if original is none { "Add to the order" } else { "Save" }
        </button>
      </footer>
    </form>
  </dialog.AlertDialog>
}
