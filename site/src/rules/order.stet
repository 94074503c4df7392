// An order, as the packer enters it: one line for each kind of item.
import json { Json }
import ./geometry { Dimensions }
import ./item { Item }

// The search runs at every change, and has to keep up.
pub const max_items = 60

pub const min_quantity = 1

pub type Quantity = Int where min_quantity <= it <= max_items

pub data Line { item: Item, quantity: Quantity }
pub Line is Json

pub type Refusal = too_many | name_taken | no_such_line

// A line is known by its item's name.
pub type Order { pub readonly lines: List<Line> = [] }
  claim @lines.sum(line => line.quantity) <= max_items
  // allow(slow-guard): There are sixty lines at most.
  claim every i in 0..@lines.size {
    every j in 0..i { @lines[i].item.name != @lines[j].item.name }
  }

pub Order is Json

pub fn Order.new() -> Order { Order {} }

pub fn Order.count(self) -> Int { @lines.sum(line => line.quantity) }

pub fn Order.position_of(self, name: Str) -> Size? {
  @lines.find_where(line => line.item.name == name)
}

// Each single thing that has to be packed.
pub fn Order.items(self) -> List<Item> {
  claim result.size == @count()
  claim every line in @lines { result.count(each => each == line.item) == line.quantity }

  var items = List<Item>()
  for at, line in @lines {
    invariant items.size == @lines[..at].sum(done => done.quantity)
    invariant every i, other in @lines {
      items.count(each => each == other.item) == if i < at { other.quantity } else { 0 }
    }

    items.extend(List.filled(line.quantity, line.item))
  }

  items
}

// More of an item that's already in the order goes on its line.
pub fn Order.add(edit self, line: Line) {
  claim if succeeds { @count() == old @count() + line.quantity } else { identical(self, old self) }
  claim succeeds
    == (old @count() + line.quantity <= max_items
      and (every other in old @lines {
        other.item.name != line.item.name or other.item == line.item
      }))

  // The other lines stay as they were, and where they were, so that they keep their letters.
  claim if succeeds {
    if (old @lines).all(other => other.item.name != line.item.name) {
      @lines == old @lines + [line]
    } else {
      @lines.size == old @lines.size
        and (every i, before in old @lines {
          @lines[i].item == before.item
            and @lines[i].quantity
              == before.quantity + if before.item == line.item { line.quantity } else { 0 }
        })
    }
  }

  if @count() + line.quantity > max_items { fail Refusal.too_many }
  if @position_of(line.item.name) is some(position) {
    if @lines[position].item != line.item { fail Refusal.name_taken }
    @lines[position].quantity += line.quantity
  } else {
    @lines.push(line)
  }
}

fn Order.revise(edit self, name: Str, line: Line) {
  claim if succeeds { @lines.has(line) } else { identical(self, old self) }
  claim if succeeds {
    @lines.size == old @lines.size
      and (every i, before in old @lines {
        @lines[i] == if before.item.name == name { line } else { before }
      })
  }

  claim succeeds == any before in old @lines {
    before.item.name == name and may_replace(old self, before, line)
  }

  position = @position_of(name) else fail Refusal.no_such_line
  if @count() - @lines[position].quantity + line.quantity > max_items { fail Refusal.too_many }
  if line.item.name != name and @position_of(line.item.name) is not none { fail Refusal.name_taken }
  @lines[position] = line
}

spec fn may_replace(order: Order, before: Line, after: Line) -> Bool {
  order.count() - before.quantity + after.quantity <= max_items
    and (after.item.name == before.item.name
      or order.lines.all(other => other.item.name != after.item.name))
}

// Makes the edit that turned `before` into `after`, in a line that may have changed since.
pub fn Order.amend(edit self, before: Line, after: Line) {
  claim if fails { identical(self, old self) }
  claim if succeeds {
    @lines.size == old @lines.size
      and (every i, line in old @lines {
        @lines[i]
          == if line.item.name == before.item.name { line.amended(before, after) } else { line }
      })
  }

  claim succeeds == any line in old @lines {
    line.item.name == before.item.name and may_replace(old self, line, line.amended(before, after))
  }

  position = @position_of(before.item.name) else fail Refusal.no_such_line
  @revise(before.item.name, @lines[position].amended(before, after))
}

fn Line.amended(self, before: Line, after: Line) -> Line {
  claim if self == before { result == after }
  claim if after == before { result == self }

  (now, from, to) = (@item, before.item, after.item)
  Line {
    item: Item {
      name: latest(now.name, from.name, to.name),
      size: Dimensions {
        length: latest(now.size.length, from.size.length, to.size.length),
        width: latest(now.size.width, from.size.width, to.size.width),
        height: latest(now.size.height, from.size.height, to.size.height),
      },
      grams: latest(now.grams, from.grams, to.grams),
      is_upright: latest(now.is_upright, from.is_upright, to.is_upright),
      is_fragile: latest(now.is_fragile, from.is_fragile, to.is_fragile),
    },
    quantity: latest(@quantity, before.quantity, after.quantity),
  }
}

// A field that the edit didn't touch keeps the value that it has now.
fn latest<T: Equal + Copy>(now: T, before: T, after: T) -> T {
  if after == before { now } else { after }
}

// A line's last item isn't taken this way, but by removing the line.
pub fn Order.step(edit self, name: Str, by: Int) {
  claim if fails { identical(self, old self) }
  claim if succeeds {
    @lines.size == old @lines.size
      and (every i, line in old @lines {
        @lines[i].item == line.item
          and @lines[i].quantity
            == if line.item.name == name { max(1, line.quantity + by) } else { line.quantity }
      })
  }

  claim succeeds
    == (old @count() + by <= max_items and (old @lines).any(line => line.item.name == name))

  line = @lines[@position_of(name) else fail Refusal.no_such_line]
  quantity = Quantity.of(max(1, line.quantity + by)) else fail Refusal.too_many
  @revise(name, Line { ..line, quantity })
}

pub fn Order.remove(edit self, name: Str) {
  claim @lines == old @lines.filter(line => line.item.name != name)

  @lines.retain(line => line.item.name != name)
}
