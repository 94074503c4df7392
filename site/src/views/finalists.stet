// The best cartons for the order, and the packing of whichever is open.
import widgets/tabs
import ../rules/survey { Offer }
import ../state/desk
import ../state/results
import ./doubts { Doubts }
import ./glyph { CartonGlyph }
import ./guide { guide_to }
import ./packing_sheet { PackingSheet }
import ./plan { Plan }
import ./units
import ./wording

pub view Finalists() {
  <section id="finalists" class="finalists panel" aria-label="Best cartons">
    if results.offers.first() is some(best)
        and results.offers.get(results.open_rank) is some(open) {
      <hgroup aria-live="polite">
        <h2>"Use the {best.carton.name} carton"</h2>
        <p class="saving">{saving(results.offers)}</p>
      </hgroup>
      if results.contender is not none { <Doubts/> }
      <tabs.Tabs
        id="finalist"
        class="cards"
        aria-label="Finalists"
        items={results.finalist_ranks}
        selected={results.open_rank}
        on.select={results.open(results.offers[value].carton.name)}
      >
        view label(rank) { <Card rank={rank}/> }
      </tabs.Tabs>
      <tabs.Panel id="finalist"><PackingSheet offer={open}/></tabs.Panel>
    } else if results.impasse is some(reason) {
      <hgroup aria-live="polite">
        <h2>"This order can't be sent"</h2>
        <p class="saving">{wording.why_unsendable(reason, results.job)}</p>
      </hgroup>
    } else {
      <hgroup aria-live="polite">
        <h2>"No carton to offer"</h2>
        <p class="saving">{advice()}</p>
      </hgroup>
      <Doubts/>
    }
  </section>
}

fn advice() -> Str {
  if results.prospects.is_empty() {
    "Every stocked carton is too small or too weak for this order. Split it, or stock a bigger one."
  } else {
    "No packing was found in any stocked carton. Search harder, or split the order."
  }
}

// Sets the best carton against the one that a packer in a hurry would grab.
fn saving(offers: [Offer]) -> Text {
  best = offers.first() else return ""
  if offers.size == 1 { return "It's the only one that this order was packed into." }
  largest = offers.max_by(offer => offer.empty) else best
  (cents, air) = (largest.quote.cents - best.quote.cents, largest.empty - best.empty)
  against = "than the {largest.carton.name}, the largest that fits."
  ships = "ships {units.liters(air)} less air"

  // Air that's too little to show in liters isn't mentioned.
  has_less_air = units.liters(air) != units.liters(0)
  match (cents > 0, has_less_air) {
    (true, true) => "It costs {units.money(cents)} less and {ships} {against}"
    (true, false) => "It costs {units.money(cents)} less {against}"
    (false, true) => "It {ships} {against}"
    (false, false) => "None of the others that fit is cheaper."
  }
}

view Card(rank: Size) {
  offer = results.offers.get(rank) else return
  extra = offer.quote.cents - results.offers[0].quote.cents
  room = offer.carton.inside
  layers = guide_to(offer.packing, desk.order)

  <span class="finalist">
    <span class="rank" class.first={rank == 0}>"{rank + 1}"</span>
    <CartonGlyph size={room}/>
    <span class="identity"><b>{offer.carton.name}</b><small>{units.sides(room)}</small></span>
    <span class="price">
      <b>{units.money(offer.quote.cents)}</b>
      <small>
        if rank == 0 {
          "Cheapest"
        } else if extra == 0 {
          "Same charge"
        } else {
          "+{units.money(extra)}"
        }
      </small>
    </span>
    <span class="thumbnails" aria-hidden="true">
      for number in 0..layers.size {
        <Plan room={room} layers={layers} number={number} has_labels={false}/>
      }
    </span>
    <span class="emptiness">"{units.percent(offer.empty, room.volume())}% empty"</span>
  </span>
}
