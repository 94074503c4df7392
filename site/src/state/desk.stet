// The order that's on the packer's desk. It's saved in the browser.
import storage
import ../rules/order { Order }
import ../rules/samples { Sample }

live store = storage.slot("order", Sample.breakfast.order())

pub live order = @store.value

pub fn replace_order(next: Order) { @store.set(next) }
