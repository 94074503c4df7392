// The split or the carton that's recommended, the next best, and the packing of whichever is open.
import widgets/tabs
import ../rules/pricing { Offer }
import ../rules/split { Split }
import ../state/depot
import ../state/desk
import ../state/singles
import ../state/splits
import ../state/viewing
import ./doubts { Doubts }
import ./glyph { CartonGlyph }
import ./guide { guide_to }
import ./packing_sheet { PackingSheet }
import ./parcels { Parcels }
import ./plan { Plan }
import ./units
import ./wording

pub view Finalists() {
  live has_offer = splits.recommended is not none or not singles.offers.is_empty()

  <section
    id="finalists"
    class="finalists panel"
    class.has-split={splits.recommended is not none}
    aria-label="Best cartons"
  >
    <header>
      <hgroup aria-live="polite">
        (title, detail) = headline()
        <h2>{title}</h2>
        <p class="saving">{detail}</p>
      </hgroup>
      <p class="looking" class.shown={splits.is_looking} role="status">
        if splits.is_looking { <span class="spinner"></span>"Still looking for a split…" }
      </p>
    </header>
    if doubts.come_first { <Doubts/> }
    if @has_offer {
      <tabs.Tabs
        id="finalist"
        class="cards"
        aria-label="Finalists"
        items={viewing.finalists}
        selected={viewing.open_finalist}
        on.select={viewing.open_tab(value)}
      >
        view label(finalist) {
          if finalist is :single(rank) { <Card rank={rank}/> } else { <SplitCard/> }
        }
      </tabs.Tabs>
      <tabs.Panel id="finalist">
        if viewing.open_finalist is :single(rank) {
          if singles.offers.get(rank) is some(open) { <PackingSheet offer={open}/> }
        } else if splits.recommended is some(split) {
          <Parcels split={split}/>
        }
      </tabs.Panel>
    }
  </section>
}

// A heading, and the line under it.
fn headline() -> (Text, Text) {
  if splits.recommended is some(split) {
    title = "Use {split.parcels.size} cartons: {wording.cartons_of(split)}"
    return (title, total_and_saving(split, singles.offers))
  }

  if singles.offers.first() is some(best) {
    return ("Use the {best.carton.name} carton", saving(singles.offers))
  }

  if splits.impasse is some(reason) {
    return ("This order can't be sent", wording.why_unsendable(reason, splits.job))
  }

  if depot.settings.most_parcels == 1 { return ("No carton to offer", advice()) }
  if splits.is_looking {
    return ("No single carton to offer", "A split may take this order.")
  }

  (
    "No split found",
    "One may exist, but the search hasn't met one of {depot.settings.most_parcels} parcels or fewer.",
  )
}

fn total_and_saving(split: Split, offers: [Offer]) -> Text {
  total = "It costs {units.money(split.cents())} in all"
  best = offers.first() else return "{total}. No single carton is offered."
  saved = best.figures.cents() - split.cents()
  "{total}, which is {units.money(saved)} less than the {best.carton.name}."
}

fn advice() -> Str {
  if singles.prospects.is_empty() {
    "Every stocked carton is too small or too weak for this order. Split it, or stock a bigger one."
  } else {
    "No packing was found in any stocked carton. Search harder, or split the order."
  }
}

// Sets the best carton against the one that a packer in a hurry would grab.
fn saving(offers: [Offer]) -> Text {
  best = offers.first() else return ""
  if offers.size == 1 { return "It's the only one that this order was packed into." }
  largest = offers.max_by(offer => offer.figures.empty) else best
  cents = largest.figures.cents() - best.figures.cents()
  air = largest.figures.empty - best.figures.empty
  against = "than the {largest.carton.name}, the largest that fits."
  ships = "ships {units.liters(air)} less air"

  // Air that's too little to show in liters isn't mentioned.
  has_less_air = units.liters(air) != units.liters(0)
  match (cents > 0, has_less_air) {
    (true, true) => "It costs {units.money(cents)} less and {ships} {against}"
    (true, false) => "It costs {units.money(cents)} less {against}"
    (false, true) => "It {ships} {against}"
    (false, false) => "None of the others that fit is cheaper."
  }
}

view SplitCard() {
  split = splits.recommended else return

  <span class="shipment">
    for i, parcel in split.parcels key i {
      <span class="member">
        <CartonGlyph size={parcel.carton.inside}/>
        <span class="identity">
          <b>{parcel.carton.name}</b>
          <small>"Parcel {i + 1} · {units.money(parcel.figures.cents())}"</small>
        </span>
      </span>
    }
    <span class="price"><b>{units.money(split.cents())}</b><small>"In all"</small></span>
  </span>
}

view Card(rank: Size) {
  offer = singles.offers.get(rank) else return
  extra = offer.figures.cents() - singles.offers[0].figures.cents()
  room = offer.carton.inside
  layers = guide_to(offer.packing, desk.order)

  <span class="finalist">
    <span class="rank" class.first={rank == 0 and splits.recommended is none}>"{rank + 1}"</span>
    <CartonGlyph size={room}/>
    <span class="identity"><b>{offer.carton.name}</b><small>{units.sides(room)}</small></span>
    <span class="price">
      <b>{units.money(offer.figures.cents())}</b>
      <small>
        if rank == 0 {
          if splits.recommended is none { "Cheapest" } else { "Best single" }
        } else if extra == 0 {
          "Same charge"
        } else {
          "+{units.money(extra)}"
        }
      </small>
    </span>
    <span class="thumbnails" aria-hidden="true">
      for number in 0..layers.size {
        <Plan room={room} layers={layers} number={number} has_labels={false}/>
      }
    </span>
    <span class="emptiness">"{units.percent(offer.figures.empty, room.volume())}% empty"</span>
  </span>
}
