// The cartons and the settings, which are saved in the browser.
import storage
import ../rules/carton { Carton }
import ../rules/padding { Padding }
import ../rules/settings { ParcelCost, ParcelLimit }
import ../rules/stock { Stock }
import ../rules/tariff { Divisor, Price }

live store = storage.slot("stock", Stock.standard())

pub live cartons = @store.value.cartons
pub live settings = @store.value.settings
pub live tariff = @settings.tariff()
pub live is_unreadable = @store.is_unreadable
pub live is_standard = @store.value == Stock.standard()

pub fn add(added: Carton) { @store.change(it => it.add(added)) }
pub fn remove(name: Str) { @store.change(it => it.remove(name)) }

pub fn set_stocked(name: Str, is_stocked: Bool) {
  @store.change(it => it.set_stocked(name, is_stocked))
}

// Each setting is saved by itself, since another tab may have changed the others.
pub fn set_per_parcel(price: Price) { @store.change(it => it.settings.per_parcel = price) }
pub fn set_per_step(price: Price) { @store.change(it => it.settings.per_step = price) }
pub fn set_divisor(divisor: Divisor) { @store.change(it => it.settings.divisor = divisor) }

pub fn set_most_parcels(limit: ParcelLimit) {
  @store.change(it => it.settings.most_parcels = limit)
}

pub fn set_extra_parcel(cost: ParcelCost) { @store.change(it => it.settings.extra_parcel = cost) }
pub fn set_padding(padding: Padding) { @store.change(it => it.settings.padding = padding) }

pub fn reset() { @store.set(Stock.standard()) }
