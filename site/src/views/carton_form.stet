// The dialog in which a carton of the center's own is added to the catalog.
import unicode
import widgets/dialog
import ../rules/carton { Carton }
import ../rules/item { Grams }
import ../rules/stock { max_cartons }
import ../state/depot
import ./limits { NumberInput, Refusals }
import ./size_fields { SizeEntry, SizeFields }

pub view CartonForm(on.close) {
  var inside = SizeEntry {}
  var grams: Grams? = none
  var max_load: Grams? = none
  var problem: Text? = none

  fn entered_carton(name: Str) -> Carton? {
    if unicode.trim(name).is_empty() { return none }
    Carton {
      name: unicode.trim(name),
      inside: try @inside.dimensions(),
      grams: try @grams,
      max_load: try @max_load,
    }
  }

  fn save(name: Text) {
    added = entered_carton(name) else {
      @problem = "A carton needs a name, three sides and both weights."
      return
    }

    depot.add(added) catch refusal {
      @problem = match refusal {
        :name_taken => "There's already a carton with that name."
        :too_many => "The catalog can have {max_cartons} cartons at most."
      }

      return
    }

    on.close()
  }

  <dialog.AlertDialog role="dialog" aria-label="A new carton" on.close={on.close()}>
    <form on.submit={save(form)} on.input={@problem = none}>
      <h2>"A new carton"</h2>
      <label>
        "Name" <input name="name" autofocus required maxlength="24" autocomplete="off"/>
      </label>
      <p class="muted">"Measure it on the inside, with the lid at the top."</p>
      <SizeFields size={edit @inside}/>
      <div class="fields">
        <NumberInput field={:carton_grams} required value={edit @grams}/>
        <NumberInput field={:max_load} required value={edit @max_load}/>
      </div>
      <Refusals/>
      if @problem is some(message) { <p class="alert danger" role="alert">{message}</p> }
      <footer>
        <button type="button" on.click={on.close()}>"Cancel"</button>
        <button class="primary">"Add to the catalog"</button>
      </footer>
    </form>
  </dialog.AlertDialog>
}
