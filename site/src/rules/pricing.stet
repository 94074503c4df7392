// What some items come to in a carton: the charge, and the empty space. Neither depends on how
// they're packed, so both are known for any carton.
import ./carton { Carton }
import ./item { Item, total_grams, total_volume }
import ./packing { Packing }
import ./rank { Rank }
import ./tariff { Quote, Tariff, covers }
import ./volume

// The carrier weighs the carton too, and measures it outside its two 4 mm walls.
spec fn parcel_grams(items: [Item], candidate: Carton) -> Int {
  candidate.grams + items.sum(each => each.grams)
}

spec fn parcel_bulk(candidate: Carton) -> Int {
  (candidate.inside.length + 8) * (candidate.inside.width + 8) * (candidate.inside.height + 8)
}

// In cents. The half kilograms are counted by weight and by bulk, and the greater count is billed.
pub spec fn charge(items: [Item], candidate: Carton, tariff: Tariff) -> Int {
  by_weight = (parcel_grams(items, candidate) + 499) / 500
  by_bulk = (parcel_bulk(candidate) + 500 * tariff.divisor - 1) / (500 * tariff.divisor)
  tariff.per_parcel.units + max(by_weight, by_bulk) * tariff.per_step.units
}

pub spec fn air_left(items: [Item], candidate: Carton) -> Int {
  candidate.inside.length * candidate.inside.width * candidate.inside.height
    - items.sum(each => each.size.length * each.size.width * each.size.height)
}

// The empty space is in cubic millimeters.
pub data Figures { quote: Quote, empty: Int }

pub fn Figures.cents(self) -> Int { @quote.cents }

// That of sending the whole order in this one carton.
pub fn Figures.rank(self) -> Rank { Rank { cost: @quote.cents, parcels: 1, empty: @empty } }

pub fn figures_for(items: [Item], candidate: Carton, tariff: Tariff) -> Figures {
  spec grams = parcel_grams(items, candidate)
  spec bulk = parcel_bulk(candidate)
  claim result.quote.actual_grams == grams
  claim (result.quote.bulk_grams - 1) * tariff.divisor
    < bulk
    <= result.quote.bulk_grams * tariff.divisor
  claim covers(tariff, result.quote.steps, grams, bulk)
    and not covers(tariff, result.quote.steps - 1, grams, bulk)
  claim result.cents() == tariff.per_parcel.units + result.quote.steps * tariff.per_step.units
  claim result.cents() == charge(items, candidate, tariff)
  claim result.empty == air_left(items, candidate)

  Totals.of(items).figures_in(candidate, tariff)
}

// All that the figures need of the items, so that they can be added up once for many cartons.
pub data Totals { grams: Int, volume: Int }

pub fn Totals.of(items: [Item]) -> Totals {
  Totals { grams: total_grams(items), volume: total_volume(items) }
}

pub fn Totals.figures_in(self, candidate: Carton, tariff: Tariff) -> Figures {
  Figures {
    quote: tariff.quote(@grams + candidate.grams, candidate.outside_volume()),
    empty: candidate.inside.volume() - @volume,
  }
}

// A packed carton, with the whole order or as a parcel of a split.
pub data Offer { carton: Carton, packing: Packing, figures: Figures }

pub fn Offer.new(carton: Carton, packing: Packing, tariff: Tariff) -> Offer {
  Offer { carton, packing, figures: figures_for(packing.items, carton, tariff) }
}

// The empty space that's reported is what the packing itself leaves, and is never negative.
pub proof fn empty_space_is_what_is_left(found: Packing, candidate: Carton, tariff: Tariff) {
  require found.room == candidate.inside

  spec empty = figures_for(found.items, candidate, tariff).empty
  claim empty == found.room.volume() - found.blocks.sum(block => block.size.volume())
  claim 0 <= empty <= found.room.volume()

  volume.room_is_not_overfilled(found.blocks, found.room)
}

// A carton that's no larger along any side, and no heavier, never costs more to send.
pub proof fn smaller_never_costs_more(items: [Item], small: Carton, large: Carton, tariff: Tariff) {
  require small.inside.fits_in(large.inside) and small.grams <= large.grams
  claim figures_for(items, small, tariff).cents() <= figures_for(items, large, tariff).cents()

  prove parcel_bulk(small) <= parcel_bulk(large)
  prove figures_for(items, small, tariff).quote.steps
    <= figures_for(items, large, tariff).quote.steps
}
