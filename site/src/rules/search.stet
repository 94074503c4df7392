// Looks for a packing by trying one packing order after another. The tries are numbered, and a
// number always means the same try, so an order gets the same answer on every device.
import random
import ./geometry { Block, Dimensions }
import ./item { Item }
import ./loading { Loading, Style }
import ./packing { Packing }
import ./padding { Padding, padding_for }
import ./pair { is_packable_pair, pack_pair }

// Which items go in first.
type Priority = heaviest | bulkiest | widest | tallest | longest

// The first tries are each priority in each style. The rest are shuffled.
pub const planned_tries = Priority.all.size * Style.all.size

const starts_per_try = 3
const tries_per_inset = 4
const enough_to_choose_from = 10

// One item's turn to go in, and the ways to lay it that will be tried first.
data Step { index: Size, preferred: List<Dimensions> }
data Plan { steps: List<Step>, style: Style, is_inset: Bool = false }

// Makes the tries numbered from `from` up to `to`. Of the first packings that they find, it returns
// the one whose items lie lowest, so that nothing is stacked or stood on end without need. If they
// all miss, two items are still packed if they can be.
pub fn find_packing(
  items: [Item],
  room: Dimensions,
  padding: Padding,
  from: Size,
  to: Size,
) -> Packing? {
  claim if result is some(found) {
    found.items == items and found.room == room and found.padding == padding
  }

  claim (result is none)
    == (all_miss(items, room, padding, from, to) and not is_packable_pair(items, room, padding))
  claim terminates

  var packings = List<Packing>()
  for number in from..to {
    invariant packings.is_empty() == all_miss(items, room, padding, from, number)

    if make_try(items, room, padding, number) is some(found) { packings.push(found) }
    if packings.size == enough_to_choose_from { break }
  }

  packings.min_by(found => found.blocks.sum(block => block.top()))
    else pack_pair(items, room, padding)
}

// Whether each of these tries comes up empty.
pub spec fn all_miss(
  items: [Item],
  room: Dimensions,
  padding: Padding,
  from: Int,
  to: Int,
) -> Bool {
  every number: Size {
    if from <= number < to { make_try(items, room, padding, number) is none }
  }
}

fn make_try(items: [Item], room: Dimensions, padding: Padding, number: Size) -> Packing? {
  Packing.checked(items, room, padding, try propose(items, room, padding, number))
}

// A place for each item, or none if this try leaves one out. An item that finds no place is moved
// to the front, as a packer would start again with the awkward thing first.
fn propose(items: [Item], room: Dimensions, padding: Padding, number: Size) -> List<Block>? {
  var plan = plan_for(items, number)
  for _ in 0..starts_per_try {
    places = follow(plan, items, room, padding)
    if places.size == items.size {
      return places.sorted_by(place => place.0).map(place => place.1)
    }

    awkward = plan.steps.remove(places.size)
    plan.steps.insert(0, awkward)
  }

  none
}

// Returns each item's index and place, for as many steps as work out.
fn follow(plan: Plan, items: [Item], room: Dimensions, padding: Padding) -> List<(Size, Block)> {
  var carton = empty_carton(plan, items, room, padding)
  var places = List<(Size, Block)>()
  for step in plan.steps {
    block = put_in(edit carton, items[step.index], step, plan.style) else break
    places.push((step.index, block))
  }

  places
}

// Packs as much as one try can, passing over each item that finds no place or would weigh too much.
// It returns those too, or none if nothing goes in.
pub fn fill(
  items: [Item],
  room: Dimensions,
  padding: Padding,
  max_load: Int,
  number: Size,
) -> (Packing, List<Item>)? {
  plan = plan_for(items, number)
  var carton = empty_carton(plan, items, room, padding)
  var places = List<Block?>.filled(items.size, none)
  var grams = 0
  for step in plan.steps {
    next = items[step.index]
    if grams + next.grams > max_load { continue }
    places[step.index] = put_in(edit carton, next, step, plan.style) else continue
    grams += next.grams
  }

  var packed = List<Item>(), rest = List<Item>()
  for i, each in items {
    if places[i] is none { rest.push(each) } else { packed.push(each) }
  }

  if packed.is_empty() { return none }
  (try Packing.checked(packed, room, padding, places.filter_map(place => place)), rest)
}

fn empty_carton(plan: Plan, items: [Item], room: Dimensions, padding: Padding) -> Loading {
  thinnest = items.map(each => each.size.shortest_side()).min() else 1
  var carton = Loading(room, padding_for(items, padding), thinnest: thinnest)
  if plan.is_inset { carton.inset() }
  carton
}

fn put_in(edit carton: Loading, next: Item, step: Step, style: Style) -> Block? {
  carton.add(next, step.preferred, style) else carton.add(next, next.turns(), style)
}

fn plan_for(items: [Item], number: Size) -> Plan {
  plan = if number < planned_tries { planned(items, number) } else { shuffled(items, number) }
  Plan { ..plan, is_inset: (number + 1) % tries_per_inset == 0 }
}

// Fragile items go last, so that they end up on top.
fn planned(items: [Item], number: Size) -> Plan {
  priority = Priority.all[number / Style.all.size]
  var steps = List.filled_by(items.size, index => Step { index, preferred: items[index].turns() })
  steps.sort_by(step => (items[step.index].is_fragile, -urgency(items[step.index], priority)))
  Plan { steps, style: Style.all[number % Style.all.size] }
}

fn urgency(next: Item, priority: Priority) -> Int {
  sides = [next.size.length, next.size.width, next.size.height].sorted()
  match priority {
    :heaviest => next.grams
    :bulkiest => next.size.volume()
    :widest => if next.is_upright { next.size.base_area() } else { sides[1] * sides[2] }
    :tallest => if next.is_upright { next.size.height } else { sides[0] }
    :longest => sides[2]
  }
}

// Larger items still tend to go first. Items of one kind go in together and lie the same way,
// which makes level surfaces for the rest to stand on.
fn shuffled(items: [Item], number: Size) -> Plan {
  var rng = random.new(number)
  var ranked = List<(Int, Step)>()
  var rank = 0
  var preferred = List<Dimensions>()
  for index, next in items {
    if index == 0 or next != items[index - 1] {
      boost = if next.is_fragile and rng.chance(0.7) { 1 } else { rng.between(10, 100) }
      rank = -urgency(next, :widest) * boost
      turns = next.turns()
      preferred = if rng.chance(0.5) { turns } else { [turns[rng.below(turns.size)]] }
    }

    ranked.push((rank, Step { index, preferred }))
  }

  steps = ranked.sorted_by(entry => entry.0).map(entry => entry.1)
  Plan { steps, style: Style.all[number % Style.all.size] }
}
