// Ways to share an order's items among parcels, before any carton is chosen.
import ./item { Item }

// Some of an order's items. Each is given by the position of the first of its kind, in rising
// order, so two parts that hold the same things are equal.
pub type Part = List<Size>

pub type Sharing = List<Part>

pub fn part_of(chosen: [Item], all: [Item]) -> Part {
  chosen.map(each => Size(all.find(each) else panic("it isn't in the order"))).sorted()
}

pub fn items_in(part: Part, all: [Item]) -> List<Item> { part.map(kind => all[kind]) }

// Every way to share the items among two or more parts, each way once.
pub fn all_sharings(whole: Part, most_parts: Int) -> List<Sharing> {
  var sharings: List<Sharing> = [[]]
  for kind in whole {
    var longer = Set<Sharing>()
    for sharing in sharings {
      for place in 0..min(sharing.size + 1, most_parts) {
        var grown = copy sharing
        if place == grown.size { grown.push([]) }
        grown[place].push(kind)
        longer.add(grown.sorted())
      }
    }

    sharings = longer.keys()
  }

  sharings.filter(sharing => sharing.size > 1)
}

expect all_sharings([0, 0, 2], 3) == [[[0, 0], [2]], [[0], [0, 2]], [[0], [0], [2]]]
expect [1, 2, 6].map(most => all_sharings([0, 1, 2, 3, 4, 5], most).size) == [0, 31, 202]
