// The six numbers that are set under "Cartons and rates", as they're saved.
import json { Json }
import ./padding { Padding }
import ./tariff { Divisor, Dollars, Price, Tariff, min_price }

pub const min_parcels = 1
pub const max_parcels = 6
pub const max_parcel_cost: Dollars = 99.99

pub type ParcelLimit = Int where min_parcels <= it <= max_parcels
pub type ParcelCost = Dollars where min_price <= it <= max_parcel_cost

pub data Settings {
  // The carrier's rates, which alone decide a charge.
  per_parcel: Price = 3.50,
  per_step: Price = 0.45,
  divisor: Divisor = 5000,
  // The center's own terms for splitting an order. The cost stands for the packer's time, so it
  // counts in choosing.
  most_parcels: ParcelLimit = 4,
  extra_parcel: ParcelCost = 1.00,
  // The room that the center leaves round a fragile item.
  padding: Padding = 0,
}

pub Settings is Json

pub fn Settings.tariff(self) -> Tariff {
  Tariff { per_parcel: @per_parcel, per_step: @per_step, divisor: @divisor }
}
