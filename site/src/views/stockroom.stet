// The drawer in which the carrier's rates are set, and cartons are stocked, added and removed.
import icons { Icon }
import widgets/dialog
import ../rules/carton { Carton }
import ../rules/padding { Padding }
import ../state/depot
import ./carton_form { CartonForm }
import ./centimeters { Centimeters }
import ./glyph { CartonGlyph }
import ./limits { NumberInput, Refusals }
import ./units

pub view Stockroom(on.close) {
  var is_adding = false

  <dialog.Sheet
    side={:right}
    class="stockroom"
    aria-label="Cartons and rates"
    on.close={on.close()}
  >
    <header>
      <h2>"Cartons and rates"</h2>
      <button class="primary small" on.click={on.close()}>"Done"</button>
    </header>
    <Rates/>
    <Splitting/>
    <Fragile/>
    <section>
      <h3>"Cartons in stock"</h3>
      <ul tabindex="-1">
        for each in depot.cartons { <StockLine carton={each}/> }
      </ul>
      <div class="row">
        <button on.click={@is_adding = true}><Icon name={icons.plus}/>"Add a carton"</button>
        <button class="ghost" disabled={depot.is_standard} on.click={reset()}>"Reset"</button>
      </div>
    </section>
    <Refusals is_floating/>
    if @is_adding { <CartonForm on.close={@is_adding = false}/> }
  </dialog.Sheet>
}

action reset() {
  skip if running

  question = "Go back to the standard cartons and rates?"
  detail = "Your own cartons and rates will be lost."
  if await dialog.confirm(question, detail, accept: "Go back", is_destructive: true) {
    depot.reset()
  }
}

action remove(name: Text) {
  skip if running

  if await dialog.confirm("Remove the {name} carton?", accept: "Remove", is_destructive: true) {
    depot.remove(name)
  }
}

view Rates() {
  <section>
    <h3>"The carrier's rates"</h3>
    <div class="fields">
      <NumberInput
        field={:per_parcel}
        value={depot.settings.per_parcel}
        on.change={depot.set_per_parcel(value)}
      />
      <NumberInput
        field={:per_step}
        value={depot.settings.per_step}
        on.change={depot.set_per_step(value)}
      />
      <NumberInput
        field={:divisor}
        value={depot.settings.divisor}
        on.change={depot.set_divisor(value)}
      />
    </div>
    <p class="muted">
      "A parcel is billed for its weight or its bulk, whichever is more. Every "
      "{depot.settings.divisor.with_commas()} cm³ of the carton's outside counts as a kilogram."
    </p>
  </section>
}

view Splitting() {
  <section>
    <h3>"Splitting an order"</h3>
    <div class="fields">
      <NumberInput
        field={:most_parcels}
        value={depot.settings.most_parcels}
        on.change={depot.set_most_parcels(value)}
      />
      <NumberInput
        field={:extra_parcel}
        value={depot.settings.extra_parcel}
        on.change={depot.set_extra_parcel(value)}
      />
    </div>
    <p class="muted">
      "The cost stands for the packer's time. It counts in choosing, but is in no charge or saving."
    </p>
  </section>
}

type PaddingEntry = Centimeters where Padding.of(it.millimeters) is not none

view Fragile() {
  <section>
    <h3>"Fragile items"</h3>
    <div class="fields">
      <NumberInput
        field={:padding}
        value={PaddingEntry(Centimeters { millimeters: depot.settings.padding })}
        on.change={depot.set_padding(Padding(value.millimeters))}
      />
    </div>
    <p class="muted">
      "A fragile item is kept this far from the walls, and from the items beside it."
    </p>
  </section>
}

view StockLine(carton: Carton) {
  <li class.unstocked={not carton.is_stocked}>
    <CartonGlyph size={carton.inside}/>
    <div>
      <b>{carton.name}</b>
      <small>
        "{units.sides(carton.inside)} · {units.weight(carton.grams)} · carries {units.weight(carton.max_load)}"
      </small>
    </div>
    <input
      type="checkbox"
      role="switch"
      aria-label="{carton.name} is in stock"
      checked={carton.is_stocked}
      on.change={depot.set_stocked(carton.name, checked)}
    />
    <button
      class="icon ghost small"
      aria-label="Remove the {carton.name} carton"
      on.click={remove(carton.name)}
    >
      <Icon name={icons.trash_2}/>
    </button>
  </li>
}
