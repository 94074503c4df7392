// Ways to share an order's items among parcels, before any carton is chosen.
import ./item { Item, total_volume }

// Some of an order's items. Each is given by the position of the first of its kind, in rising
// order, so two parts that hold the same things are equal.
pub type Part = List<Size>

pub type Sharing = List<Part>

pub fn part_of(chosen: [Item], all: [Item]) -> Part {
  chosen.map(each => Size(all.find(each) else panic("it isn't in the order"))).sorted()
}

pub fn items_in(part: Part, all: [Item]) -> List<Item> { part.map(kind => all[kind]) }

// Every way to share the items among two or more parts, each way once.
pub fn all_sharings(whole: Part, most_parts: Int) -> List<Sharing> {
  var sharings: List<Sharing> = [[]]
  for kind in whole {
    var longer = Set<Sharing>()
    for sharing in sharings {
      for place in 0..min(sharing.size + 1, most_parts) {
        var grown = copy sharing
        if place == grown.size { grown.push([]) }
        grown[place].push(kind)
        longer.add(grown.sorted())
      }
    }

    sharings = longer.keys()
  }

  sharings.filter(sharing => sharing.size > 1)
}

expect all_sharings([0, 0, 2], 3) == [[[0, 0], [2]], [[0], [0, 2]], [[0], [0], [2]]]
expect [1, 2, 6].map(most => all_sharings([0, 1, 2, 3, 4, 5], most).size) == [0, 31, 202]

// Two parts are shared out afresh in every way, if there are no more ways than this.
const few_ways = 128

// The ways to move one whole line to a second part. The last frees the most room.
pub fn line_moves(whole: Part, all: [Item]) -> List<Sharing> {
  var sharings = List<Sharing>()
  for kind in Set.of(whole) {
    (line, others) = (whole.filter(each => each == kind), whole.filter(each => each != kind))
    if not others.is_empty() { sharings.push([line, others]) }
  }

  sharings.sorted_by(moved => total_volume(items_in(moved[0], all)))
}

// The sharings that differ from this one in two parts. One of the two may be new, or be emptied.
pub fn neighbors(shared: Sharing, most_parts: Int) -> List<Sharing> {
  var parts = copy shared
  if parts.size < most_parts { parts.push([]) }
  var found = Set<Sharing>()
  for i in 0..parts.size {
    for j in 0..i {
      for (first, second) in exchanges(parts[i], parts[j]) {
        var changed = copy parts
        (changed[i], changed[j]) = (first, second)
        found.add(changed.filter(part => not part.is_empty()).sorted())
      }
    }
  }

  found.keys().filter(each => each.size > 1)
}

fn exchanges(a: Part, b: Part) -> List<(Part, Part)> {
  divisions((a + b).sorted()) else moves(a, b) + moves(b, a)
}

// Every way to divide the items in two, or none if there are too many.
fn divisions(whole: Part) -> List<(Part, Part)>? {
  var ways: List<(Part, Part)> = [([], [])]
  for kind in Set.of(whole) {
    line = whole.filter(each => each == kind)
    if ways.size * (line.size + 1) > few_ways { return none }
    ways =
      ways.flat_map(((a, b)) => List.filled_by(line.size + 1, n => (a + line[..n], b + line[n..])))
  }

  ways
}

// Each way to move one item of a kind, or all of them.
fn moves(from: Part, to: Part) -> List<(Part, Part)> {
  Set.of(from).keys().flat_map(kind => {
    (line, others) = (from.filter(each => each == kind), from.filter(each => each != kind))
    [1, line.size].map(n => ((others + line[n..]).sorted(), (to + line[..n]).sorted()))
  })
}
