// What a carrier charges. It bills for a parcel's weight or for its bulk, whichever comes to more,
// in whole steps of half a kilogram.

pub const step_grams = 500

pub type Dollars = Decimal(2)

pub const min_price: Dollars = 0.00
pub const max_price: Dollars = 999.99
pub const min_divisor = 1000
pub const max_divisor = 20_000

pub type Price = Dollars where min_price <= it <= max_price
pub type Divisor = Int where min_divisor <= it <= max_divisor

// `divisor` is the cubic centimeters that count as one kilogram, which is also the cubic
// millimeters to a gram.
pub data Tariff { per_parcel: Price, per_step: Price, divisor: Divisor }

pub data Quote { actual_grams: Int, bulk_grams: Int, steps: Int, cents: Int }

pub fn Quote.billed_grams(self) -> Int { @steps * step_grams }
pub fn Quote.is_for_bulk(self) -> Bool { @bulk_grams > @actual_grams }

// `volume` is the parcel's, in cubic millimeters.
pub fn Tariff.quote(self, grams: Int, volume: Int) -> Quote {
  require grams >= 0 and volume >= 0
  claim result.actual_grams == grams
  claim (result.bulk_grams - 1) * @divisor < volume <= result.bulk_grams * @divisor
  claim covers(self, result.steps, grams, volume)
    and not covers(self, result.steps - 1, grams, volume)
  claim result.cents == @per_parcel.units + result.steps * @per_step.units

  bulk_grams = volume.ceil_div(@divisor)
  steps = max(grams, bulk_grams).ceil_div(step_grams)
  Quote {
    actual_grams: grams,
    bulk_grams,
    steps,
    cents: @per_parcel.units + steps * @per_step.units,
  }
}

// Whether this many half kilograms pay for both the weight and the bulk.
pub spec fn covers(tariff: Tariff, steps: Int, grams: Int, volume: Int) -> Bool {
  grams <= steps * 500 and volume <= steps * 500 * tariff.divisor
}

// Nobody saves money by sending something heavier or in a bigger box.
pub proof fn more_never_costs_less(
  tariff: Tariff,
  grams: Size,
  volume: Size,
  more_grams: Size,
  more_volume: Size,
) {
  require grams <= more_grams and volume <= more_volume
  claim 0 <= tariff.quote(grams, volume).cents <= tariff.quote(more_grams, more_volume).cents
}
