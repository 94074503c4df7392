// The order that's on the packer's desk. It's saved in the browser, and each change can be undone.
import storage
import extra/undo
import ../rules/order { Line, Order, Refusal }
import ../rules/samples { Sample }

var history = undo.History<Order>.new(max_steps: 100)

// Undo mustn't wipe out what was done in another tab.
live store = storage.slot("order", Sample.breakfast.order(), on.outside_change: @history.clear())

pub live order = @store.value
pub live can_undo = @history.can_undo()

fn change(make_change: pure fn(edit Order) fails Refusal) {
  before = copy @order
  @store.change(make_change)
  if @order != before { @history.record(before) }
}

pub fn add(line: Line) { change(it => it.add(line)) }
pub fn revise(name: Str, line: Line) { change(it => it.revise(name, line)) }

pub fn remove(name: Str) {
  var rest = copy @order
  rest.remove(name)
  replace_order(rest)
}

pub fn replace_order(next: Order) {
  if next == @order { return }
  @history.record(@order)
  @store.set(next)
}

pub fn undo_change() {
  var restored = copy @order
  if @history.undo(edit restored) { @store.set(restored) }
}
