// The six numbers that are set under "Cartons and rates", as they're saved.
import json { Json }
import ./padding { Padding }
import ./tariff { Divisor, Dollars, Price, Tariff }

pub const max_parcels = 6

pub type ParcelLimit = Int where 1 <= it <= max_parcels, "Enter a whole number from 1 to 6."
pub type ParcelCost = Dollars where 0.00 <= it <= 99.99, "Enter a cost from 0 to 99.99."

pub data Settings {
  // The carrier's rates, which alone decide a charge.
  per_parcel: Price = 3.50,
  per_step: Price = 0.45,
  divisor: Divisor = 5000,
  // The center's own terms for splitting an order. The cost stands for the packer's time, so it
  // counts in choosing.
  most_parcels: ParcelLimit = 4,
  extra_parcel: ParcelCost = 1.00,
  // The room that the center leaves round a fragile item.
  padding: Padding = 0,
}

pub Settings is Json

pub fn Settings.tariff(self) -> Tariff {
  Tariff { per_parcel: @per_parcel, per_step: @per_step, divisor: @divisor }
}
