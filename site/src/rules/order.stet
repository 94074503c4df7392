// An order, as the packer enters it: one line for each kind of item.
import json { Json }
import ./item { Item }

// The search runs at every change, and has to keep up.
pub const max_items = 60

pub type Quantity = Int where 1 <= it <= max_items, "Enter a whole number from 1 to 60."

pub data Line { item: Item, quantity: Quantity }
pub Line is Json

pub type Refusal = too_many | name_taken | no_such_line

// A line is known by its item's name.
pub type Order { pub readonly lines: List<Line> = [] }
  claim @lines.sum(line => line.quantity) <= max_items
  // allow(slow-guard): There are sixty lines at most.
  claim every i in 0..@lines.size {
    every j in 0..i { @lines[i].item.name != @lines[j].item.name }
  }

pub Order is Json

pub fn Order.new() -> Order { Order {} }

pub fn Order.count(self) -> Int { @lines.sum(line => line.quantity) }

pub fn Order.position_of(self, name: Str) -> Size? {
  @lines.find_where(line => line.item.name == name)
}

// Each single thing that has to be packed.
pub fn Order.items(self) -> List<Item> {
  claim result.size == @count()
  claim every line in @lines { result.count(each => each == line.item) == line.quantity }

  var items = List<Item>()
  for at, line in @lines {
    invariant items.size == @lines[..at].sum(done => done.quantity)
    invariant every i, other in @lines {
      items.count(each => each == other.item) == if i < at { other.quantity } else { 0 }
    }

    items.extend(List.filled(line.quantity, line.item))
  }

  items
}

// More of an item that's already in the order goes on its line.
pub fn Order.add(edit self, line: Line) {
  claim if succeeds { @count() == old @count() + line.quantity } else { identical(self, old self) }
  claim succeeds
    == (old @count() + line.quantity <= max_items
      and (every other in old @lines {
        other.item.name != line.item.name or other.item == line.item
      }))

  // The other lines stay as they were, and where they were, so that they keep their letters.
  claim if succeeds {
    if (old @lines).all(other => other.item.name != line.item.name) {
      @lines == old @lines + [line]
    } else {
      @lines.size == old @lines.size
        and (every i, before in old @lines {
          @lines[i].item == before.item
            and @lines[i].quantity
              == before.quantity + if before.item == line.item { line.quantity } else { 0 }
        })
    }
  }

  if @count() + line.quantity > max_items { fail Refusal.too_many }
  if @position_of(line.item.name) is some(position) {
    if @lines[position].item != line.item { fail Refusal.name_taken }
    @lines[position].quantity += line.quantity
  } else {
    @lines.push(line)
  }
}

pub fn Order.revise(edit self, name: Str, line: Line) {
  claim if succeeds { @lines.has(line) } else { identical(self, old self) }
  claim every other in old @lines { other.item.name == name or @lines.has(other) }
  claim if succeeds {
    @lines.size == old @lines.size
      and (every i, before in old @lines {
        @lines[i] == if before.item.name == name { line } else { before }
      })
  }

  claim succeeds == any before in old @lines {
    before.item.name == name
      and old @count() - before.quantity + line.quantity <= max_items
      and (line.item.name == name or (old @lines).all(other => other.item.name != line.item.name))
  }

  position = @position_of(name) else fail Refusal.no_such_line
  if @count() - @lines[position].quantity + line.quantity > max_items { fail Refusal.too_many }
  if line.item.name != name and @position_of(line.item.name) is not none { fail Refusal.name_taken }
  @lines[position] = line
}

pub fn Order.remove(edit self, name: Str) {
  claim @lines == old @lines.filter(line => line.item.name != name)

  @lines.retain(line => line.item.name != name)
}
