// An order to be split, with all that a split of it depends on.
import ./carton { Carton }
import ./item { Item }
import ./padding { Padding }
import ./rank { Rank }
import ./settings { ParcelCost, ParcelLimit }
import ./tariff { Tariff }

pub data Job {
  items: List<Item>,
  // Only the stocked ones.
  cartons: List<Carton>,
  padding: Padding,
  tariff: Tariff,
  most_parcels: ParcelLimit,
  extra_parcel: ParcelCost,
}

pub fn Job.limited_to(self, most_parcels: ParcelLimit) -> Job { Job { ..self, most_parcels } }

// That of so many parcels, with this charge and empty space in all.
pub fn Job.rank_of(self, cents: Int, parcels: Int, empty: Int) -> Rank {
  Rank { cost: cents + (parcels - 1) * @extra_parcel.units, parcels, empty }
}
