// The dialog in which an item is measured, whether it's new or already in the order.
import unicode
import widgets/dialog
import ../rules/item { Grams, Item }
import ../rules/order { Line, Quantity }
import ../state/desk
import ./limits { NumberInput, Refusals }
import ./size_fields { SizeEntry, SizeFields }
import ./wording

// `original` is the line that's being changed, or none for a new one.
pub view ItemForm(original: Line?, on.close) {
  var size = original.map(line => SizeEntry.of(line.item.size)) else SizeEntry {}
  var grams: Grams? = original?.item.grams
  var quantity: Quantity? = original?.quantity else 1
  var is_upright = original?.item.is_upright else false
  var is_fragile = original?.item.is_fragile else false
  var problem: Text? = none
  live title = if original is none { "Enter an item" } else { "Change an item" }

  fn entered_line(name: Str) -> Line? {
    item = Item {
      name: unicode.trim(name),
      size: try @size.dimensions(),
      grams: try @grams,
      is_upright: @is_upright,
      is_fragile: @is_fragile,
    }

    if item.name.is_empty() { return none }
    Line { item, quantity: try @quantity }
  }

  fn save(name: Text) {
    line = entered_line(name) else {
      @problem = "An item needs a name, three sides, a weight and a quantity."
      return
    }

    {
      if original is some(before) { desk.amend(before, line) } else { desk.add(line) }
      on.close()
    } catch refusal {
      @problem = wording.explain(refusal)
    }
  }

  <dialog.AlertDialog role="dialog" aria-label={@title} on.close={on.close()}>
    // allow(unchecked-edit): desk.amend saves only the fields that differ from `original`.
    <form on.submit={save(form)} on.input={@problem = none}>
      <h2>{@title}</h2>
      <label>
        "Name"
        <input
          name="name"
          autofocus
          required
          maxlength="40"
          autocomplete="off"
          value={original?.item.name else ""}
        />
      </label>
      <SizeFields size={edit @size}/>
      <div class="fields">
        <NumberInput field={:item_grams} required value={edit @grams}/>
        <NumberInput field={:quantity} required value={edit @quantity}/>
      </div>
      <label>
        <input type="checkbox" aria-label="Upright" checked={edit @is_upright}/>
        <span><b>"Upright."</b>" It may be turned round, but its height stays vertical."</span>
      </label>
      <label>
        <input type="checkbox" aria-label="Fragile" checked={edit @is_fragile}/>
        <span><b>"Fragile."</b>" Nothing may rest on it."</span>
      </label>
      <Refusals/>
      if @problem is some(message) { <p class="alert danger" role="alert">{message}</p> }
      <footer>
        <button type="button" on.click={on.close()}>"Cancel"</button>
        <button class="primary">
          if original is none { "Add to the order" } else { "Save" }
        </button>
      </footer>
    </form>
  </dialog.AlertDialog>
}
