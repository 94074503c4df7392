// The order that's on the packer's desk. It's saved in the browser, and its latest changes can be
// undone.
import storage
import extra/undo
import ../rules/order { Line, Order }
import ../rules/samples { Sample }

var history = undo.History<Order>.new(max_steps: 100)

// Undo mustn't wipe out what was done in another tab.
live store = storage.slot("order", Sample.breakfast.order(), on.outside_change: @history.clear())

pub live order = @store.value
pub live is_unreadable = @store.is_unreadable
pub live can_undo = @history.can_undo()

fn change<E>(make_change: pure fn(edit Order) fails E) fails E {
  // A tab that was frozen hasn't heard what the others did.
  @store.read_again()
  before = copy @order
  @store.change(make_change)
  if @order != before { @history.record(before) }
}

pub fn add(line: Line) { change(it => it.add(line)) }
pub fn amend(before: Line, after: Line) { change(it => it.amend(before, after)) }
pub fn step(name: Str, by: Int) { change(it => it.step(name, by)) }
pub fn remove(name: Str) { change(it => it.remove(name)) }
pub fn replace_order(next: Order) { change(it => it = copy next) }

pub fn undo_change() {
  @store.read_again()
  var restored = copy @order
  if @history.undo(edit restored) { @store.set(restored) }
}
