// The cartons and the rates, which are saved in the browser.
import storage
import ../rules/carton { Carton }
import ../rules/stock { Stock }
import ../rules/tariff { Tariff }

live store = storage.slot("stock", Stock.standard())

pub live cartons = @store.value.cartons
pub live rates = @store.value.rates
pub live is_standard = @store.value == Stock.standard()

pub fn add(added: Carton) { @store.change(it => it.add(added)) }
pub fn remove(name: Str) { @store.change(it => it.remove(name)) }

pub fn set_stocked(name: Str, is_stocked: Bool) {
  @store.change(it => it.set_stocked(name, is_stocked))
}

pub fn set_rates(next: Tariff) { @store.change(it => it.rates = next) }
pub fn reset() { @store.set(Stock.standard()) }
