// How to pack one carton, and how its charge comes about.
import icons { Icon }
import ../rules/pricing { Offer }
import ../state/desk
import ./guide { Layer, guide_to }
import ./model { Model }
import ./plan { Plan }
import ./tags { FragileMark, Tag }
import ./units

pub view PackingSheet(offer: Offer, has_print_button: Bool = true) {
  live layers = guide_to(offer.packing, desk.order)

  <div class="sheet">
    <div class="overview">
      <header>
        <hgroup>
          <h3>"Packing the {offer.carton.name} carton"</h3>
          <p class="size">{units.sides(offer.carton.inside)}</p>
        </hgroup>
        if has_print_button {
          <button class="ghost small" on.click={Window.print()}>
            <Icon name={icons.printer}/>"Print"
          </button>
        }
      </header>
      <Model key={offer.carton.name} room={offer.carton.inside} layers={@layers}/>
      <Bill offer={offer}/>
    </div>
    <ol class="layers">
      for number in 0..@layers.size {
        <LayerCard offer={offer} layers={@layers} number={number}/>
      }
    </ol>
  </div>
}

view LayerCard(offer: Offer, layers: [Layer], number: Size) {
  layer = layers.get(number) else return

  <li class="layer">
    <div class="picture">
      <h4>
        "Layer {number + 1} "
        <small>
          if number == 0 { "on the floor" } else { "on top" }
        </small>
      </h4>
      <Plan room={offer.carton.inside} layers={layers} number={number}/>
    </div>
    <ul class="instructions">
      for i, instruction in layer.instructions key i {
        <li>
          <Tag position={instruction.line}/>
          <div>
            <b>
              if instruction.count > 1 { "{instruction.count} × " }
              {instruction.item.name}
            </b>
            " "
            if instruction.item.is_fragile { <FragileMark/> }
            <small>{instruction.how}</small>
            if instruction.padding > 0 {
              <p class="padding">"Pad its sides with {units.length(instruction.padding)}"</p>
            }
          </div>
        </li>
      }
    </ul>
  </li>
}

view Bill(offer: Offer) {
  quote = offer.figures.quote
  billed = quote.billed_grams()
  basis = if quote.is_for_bulk() { "bulk" } else { "weight" }

  <div class="bill">
    <Gauge
      label="Weight, with carton"
      grams={quote.actual_grams}
      billed={billed}
      counts={not quote.is_for_bulk()}
    />
    <Gauge
      label="Bulk, as a weight"
      grams={quote.bulk_grams}
      billed={billed}
      counts={quote.is_for_bulk()}
    />
    <p>"Billed by {basis} as {units.weight(billed)}, for {units.money(quote.cents)}."</p>
  </div>
}

view Gauge(label: Str, grams: Int, billed: Int, counts: Bool) {
  <div class="gauge" class.counts={counts}>
    <span>{label}</span>
    <span class="track">
      <span class="bar" style.width="{units.percent(grams, billed)}%"></span>
    </span>
    <b>{units.weight(grams)}</b>
  </div>
}
