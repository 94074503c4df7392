// What a carrier charges. It bills for a parcel's weight or for its bulk, whichever comes to more,
// in whole steps of half a kilogram.
import json { Json }
import ./padding { Padding }

pub const step_grams = 500

pub type Dollars = Decimal(2)
pub type Price = Dollars where 0.00 <= it <= 999.99, "Enter a price from 0 to 999.99."
pub type Divisor = Int where 1000 <= it <= 20_000, "Enter a whole number from 1000 to 20000."
pub type ParcelLimit = Int where 1 <= it <= 6, "Enter a whole number from 1 to 6."
pub type ParcelCost = Dollars where 0.00 <= it <= 99.99, "Enter a cost from 0 to 99.99."

pub data Tariff {
  per_parcel: Price = 3.50,
  per_step: Price = 0.45,
  // The cubic centimeters that count as one kilogram, which is also the cubic millimeters to a
  // gram.
  divisor: Divisor = 5000,
  // The center's own terms for splitting an order. The cost stands for the packer's time, so it
  // counts in choosing, but is in no charge.
  most_parcels: ParcelLimit = 4,
  extra_parcel: ParcelCost = 1.00,
  // The room that the center leaves round a fragile item. It's in no charge either.
  padding: Padding = 0,
}

pub Tariff is Json

pub data Quote { actual_grams: Int, bulk_grams: Int, steps: Int, cents: Int }

pub fn Quote.billed_grams(self) -> Int { @steps * step_grams }
pub fn Quote.is_for_bulk(self) -> Bool { @bulk_grams > @actual_grams }

// `volume` is the parcel's, in cubic millimeters.
pub fn Tariff.quote(self, grams: Int, volume: Int) -> Quote {
  require grams >= 0 and volume >= 0
  claim result.actual_grams == grams
  claim (result.bulk_grams - 1) * @divisor < volume <= result.bulk_grams * @divisor
  claim covers(self, result.steps, grams, volume)
    and not covers(self, result.steps - 1, grams, volume)
  claim result.cents == @per_parcel.units + result.steps * @per_step.units

  bulk_grams = volume.ceil_div(@divisor)
  steps = max(grams, bulk_grams).ceil_div(step_grams)
  Quote {
    actual_grams: grams,
    bulk_grams,
    steps,
    cents: @per_parcel.units + steps * @per_step.units,
  }
}

// Whether this many half kilograms pay for both the weight and the bulk.
pub spec fn covers(tariff: Tariff, steps: Int, grams: Int, volume: Int) -> Bool {
  grams <= steps * 500 and volume <= steps * 500 * tariff.divisor
}

// Nobody saves money by sending something heavier or in a bigger box.
pub proof fn more_never_costs_less(
  tariff: Tariff,
  grams: Size,
  volume: Size,
  more_grams: Size,
  more_volume: Size,
) {
  require grams <= more_grams and volume <= more_volume
  claim 0 <= tariff.quote(grams, volume).cents <= tariff.quote(more_grams, more_volume).cents
}
