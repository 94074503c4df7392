import random
import ./carton { Carton, standard_cartons }
import ./fixtures { Centimeters, Sketch, box, job_of }
import ./geometry { Dimensions, Side }
import ./item { Grams, Item }
import ./padding { Padding }
import ./samples { Product, surprise }
import ./settings { Settings }
import ./standings { offers_in }
import ./survey { Survey }

// These three are a slow model, from the words of the rules.
fn rank_alone(items: [Item], job: Job) -> Rank? {
  offer = try offers_in(Survey(items, job.cartons, job.padding), job.tariff).first()
  Rank { cost: offer.figures.cents(), parcels: 1, empty: offer.figures.empty }
}

fn rank_together(a: Rank?, b: Rank?, job: Job) -> Rank? {
  (first, second) = (try a, try b)
  Rank {
    cost: first.cost + second.cost + job.extra_parcel.units,
    parcels: first.parcels + second.parcels,
    empty: first.empty + second.empty,
  }
}

// The best of all the ways to send these items in so many parcels or fewer.
fn best_of_all(items: [Item], parcels: Int, job: Job) -> Rank? {
  var ranks: List<Rank?> = [rank_alone(items, job)]
  if parcels == 1 { return ranks[0] }

  // The first item stays, and each of the others stays with it or leaves.
  for choice in 1..(1 << (items.size - 1)) {
    var staying = List<Item>(), leaving = List<Item>()
    for i, each in items {
      if ((2 * choice) >> i) % 2 == 1 { leaving.push(each) } else { staying.push(each) }
    }

    ranks.push(rank_together(rank_alone(staying, job), best_of_all(leaving, parcels - 1, job), job))
  }

  ranks.filter_map(rank => rank).min()
}

fn finish(edit look: Look) {
  while not look.is_done() { look.step() }
}

fn finished_look(job: Job) -> Look {
  var look = Look(job, rank_alone(job.items, job))
  finish(edit look)
  look
}

fn split_found(job: Job) -> Split? { finished_look(job).best_within(job.most_parcels) }

fn rank_found(job: Job) -> Rank? {
  if split_found(job) is some(best) { best.rank() } else { rank_alone(job.items, job) }
}

// Items of one kind come together, as they do in an order.
fn some_groceries(seed: Int, count: Size) -> List<Item> {
  var rng = random.new(seed)
  kinds = rng.sample(Product.all, Size(rng.between(1, 4))) + [Product.cake, :baguette, :wine, :eggs]
  List
    .filled_by(count, _ => kinds[rng.below(kinds.size)])
    .sorted_by(kind => Int(kind))
    .map(kind => kind.item())
}

test "no way of sharing six groceries or fewer does better" {
  set_time_limit(120s)
  var splits = 0
  for seed in 0..90 {
    settings = Settings {
      per_parcel: if seed % 4 == 0 { 0.00 } else { 3.50 },
      most_parcels: ParcelLimit(6 - seed / 6 % 5),
      extra_parcel: if seed % 7 < 3 { 0.00 } else { 1.00 },
    }

    job = job_of(some_groceries(seed, Size(seed % 5 + 2)), settings: settings)
    found = rank_found(job)
    expect found == best_of_all(job.items, settings.most_parcels, job)
    if found is some(rank) and rank.parcels > 1 { splits += 1 }
  }

  // The orders are awkward enough that many are split.
  expect splits >= 30
}

test "no way of sharing six groceries or fewer does better, with padding" {
  set_time_limit(120s)
  seed = each(0..40)
  settings = Settings { padding: Padding(50 - seed) }
  job = job_of(some_groceries(seed, Size(seed % 5 + 2)), settings: settings)
  expect rank_found(job) == best_of_all(job.items, settings.most_parcels, job)
}

type Few<T> = List<T> where 1 <= it.size <= 3
type Hundreds = Int where 1 <= it <= 12
data SmallCarton { length: Centimeters, width: Centimeters, height: Centimeters, load: Hundreds }

test "no way of sharing any few items among any few cartons does better" (
  kinds: Few<(Sketch, Hundreds, Bool)>,
  sizes: Few<SmallCarton>,
  most_parcels: ParcelLimit,
  is_free: Bool,
  padding: Padding,
) {
  var items = List<Item>(), cartons = List<Carton>()
  for i, (sketch, hundreds, is_twice) in kinds {
    each = Item { ..sketch.item(), name: "{i}", grams: Grams(50 * hundreds) }
    items.extend(List.filled(if is_twice { 2 } else { 1 }, each))
  }

  for i, size in sizes {
    inside = Dimensions(20 + 10 * size.length, 20 + 10 * size.width, 20 + 10 * size.height)
    cartons.push(Carton { name: "{i}", inside, grams: 30, max_load: Grams(300 + 100 * size.load) })
  }

  // When parcels are free, there are many ties.
  settings = if is_free { Settings { per_parcel: 0.00, extra_parcel: 0.00 } } else { Settings {} }

  // These cartons are 8 cm long at most, so they get a fifth of the padding.
  for scaled in [0, padding / 5] {
    job = Job {
      ..job_of(items, cartons: cartons, settings: settings),
      most_parcels,
      padding: scaled,
    }

    expect rank_found(job) == best_of_all(items, most_parcels, job)
  }
}

// The best of the single cartons, and of moving any one line to a second parcel.
fn best_line_move(job: Job) -> Rank? {
  ranks = Set.of(job.items).map(moved => {
    (line, rest) =
      (job.items.filter(each => each == moved), job.items.filter(each => each != moved))
    if rest.is_empty() {
      none
    } else {
      rank_together(rank_alone(rest, job), rank_alone(line, job), job)
    }
  })

  (ranks + [rank_alone(job.items, job)]).filter_map(rank => rank).min()
}

fn is_as_good(found: Rank?, other: Rank?) -> Bool {
  bar = other else return true
  found is some(rank) and rank <= bar
}

test "a larger order of groceries does at least as well as moving any one line" {
  job = job_of(surprise(each(0..100)).items())
  expect is_as_good(rank_found(job), best_line_move(job))
}

test "a larger order with padding does at least as well as moving any one line" {
  seed = each(0..30)
  job = job_of(surprise(seed).items(), settings: Settings { padding: Padding(5 + seed) })
  expect is_as_good(rank_found(job), best_line_move(job))
}

// With parcels this cheap, most orders are split, and many into three or more.
test "no other Most parcels gets a better recommendation that this one would allow" {
  set_time_limit(120s)
  seed = each(0..24)
  items = some_groceries(seed, Size(7 + seed % 10))
  settings = Settings { per_parcel: 0.50, extra_parcel: 0.00, padding: Padding(seed % 3 * 10) }
  ranks = List.filled_by(6, i => {
    rank_found(job_of(items, settings: settings).limited_to(ParcelLimit(i + 1)))
  })

  for i, own in ranks {
    expect (own?.parcels else 1) <= i + 1
    for other in ranks {
      if other is some(rank) and rank.parcels <= i + 1 { expect is_as_good(own, rank) }
    }
  }
}

// This hunt shares its tries with no other, and remembers none from one move to the next.
fn hunted_alone(job: Job) -> Hunt {
  var alone = Hunt(job, rank_alone(job.items, job))
  while not alone.is_done() {
    var nothing = Memo()
    alone.advance(edit nothing)
  }

  alone
}

test "each hunt of a look finds just what it would by itself" {
  set_time_limit(120s)
  seed = each(0..12)
  settings = Settings { per_parcel: 0.50, extra_parcel: 0.00, padding: Padding(seed % 3 * 10) }
  look = finished_look(job_of(some_groceries(seed, Size(5 + seed)), settings: settings))

  expect not look.hunts.is_empty()
  for shared in look.hunts { expect shared == hunted_alone(shared.referee.job) }
}

fn parcels_found(job: Job) -> List<(Text, Int, Int)> {
  best = split_found(job) else return []
  best.parcels.map(
    parcel => (parcel.carton.name, Int(parcel.packing.items.size), parcel.figures.cents())
  )
}

test "a line is divided, and of the ways that cost the same the fullest is chosen" {
  expect parcels_found(job_of(List.filled(15, Product.cola.item())))
    == [("Grocer", 8, 1970), ("Grocer", 7, 1745)]
}

test "an order that needs every parcel allowed gets them, and with one fewer gets nothing" {
  cakes = List.filled(9, Product.cake.item())
  expect parcels_found(job_of(cakes)).is_empty()
  expect parcels_found(job_of(cakes).limited_to(5))
    == List.filled(4, (Text("Family"), 2, 1385)) + [("Pantry", 1, 710)]
  expect parcels_found(job_of(List.filled(60, Product.cola.item())).limited_to(5)).size == 5
}

fn ranks_by_round(job: Job, rounds: Size) -> List<Rank?> {
  var look = finished_look(job)
  var ranks: List<Rank?> = [look.best_within(job.most_parcels)?.rank()]
  for _ in 0..rounds {
    look.go_further(job.most_parcels)
    finish(edit look)
    ranks.push(look.best_within(job.most_parcels)?.rank())
  }

  ranks
}

test "further rounds find better splits of some orders, and never a worse one" {
  set_time_limit(120s)
  var improved = 0
  for seed in 15..35 {
    ranks = ranks_by_round(job_of(surprise(seed).items()), 3)
    for i in 1..ranks.size { expect is_as_good(ranks[i], ranks[i - 1]) }
    if ranks[3] != ranks[0] { improved += 1 }
  }

  expect improved >= 3
}

test "a harder search goes on from the split that's shown, though another limit's hunt found it" {
  set_time_limit(120s)
  lines: List<(Product, Size)> = [
    (:paper_towels, 7), (:spaghetti, 5), (:baguette, 8), (:candles, 7), (:milk, 6),
  ]
  items = lines.flat_map(((product, count)) => List.filled(count, product.item()))
  var look = finished_look(job_of(items).limited_to(2))
  expect look.hunts[0].referee.best?.cents() == 4390 and look.best_within(2)?.cents() == 2995
  look.go_further(2)
  expect look.hunts[0].referee.best?.cents() == 2995
  expect look.hunts.map(each => each.is_done()) == [false, true, true, true, true]
}

test "a parcel is packed as it would be by itself, and not as the search first packed it" {
  lines: List<(Product, Size)> = [(:baguette, 1), (:cake, 3), (:milk, 2), (:beans, 5)]
  items = lines.flat_map(((product, count)) => List.filled(count, product.item()))
  job = job_of(items, settings: Settings { extra_parcel: 0.00 })
  best = split_found(job) else panic("it isn't split")
  for parcel in best.parcels {
    expect offers_in(Survey(parcel.packing.items, [parcel.carton], 0), job.tariff) == [parcel]
  }
}

test "a parcel of two items is in the best carton that takes them, in an order of any size" {
  set_time_limit(120s)
  var pairs = 0
  for seed in 0..40 {
    settings = Settings { most_parcels: 6, padding: Padding(50 - seed) }
    job = job_of(some_groceries(seed, Size(7 + seed % 9)), settings: settings)
    for parcel in split_found(job)?.parcels else [] {
      if parcel.packing.items.size != 2 { continue }
      expect rank_alone(parcel.packing.items, job) == parcel.figures.rank()
      pairs += 1
    }
  }

  expect pairs >= 15
}

// The poles go only in the tube, and nothing else does. So a deal leaves the pair for a last
// parcel.
test "a pair gets its best carton beside a parcel with too many ways to be shared afresh" {
  (fragile, other, padding, name) = each(
    (Product.cake, Product.cereal, 20, "Big cube"),
    (:berries, :paper_towels, 30, "Bottle"),
    (:light_bulbs, :crackers, 50, "Small cube"),
  )
  tube = Carton { name: "Tube", inside: Dimensions(900, 50, 50), grams: 100, max_load: 5000 }
  poles = List.filled_by(7, i => box(Side(800 + i), 10, 10))
  job = job_of(
    poles + [fragile.item(), other.item()],
    cartons: standard_cartons + [tube],
    settings: Settings { most_parcels: 2, padding: Padding(padding) },
  )
  expect parcels_found(job).map(parcel => parcel.0) == [name, "Tube"]
}

// Two to four "Surprise me" orders are put together, each of which goes in one carton.
test "an order that's known to go in the parcels allowed is sent" {
  set_time_limit(120s)
  seed = each(0..12)
  var items = List<Item>(), parcels = 0
  for next in 10 * seed..10 * seed + 10 {
    part = surprise(next).items().map(each => Item { ..each, name: "{each.name} {next}" })
    if parcels == 2 + seed % 3 or items.size + part.size > 60 { break }
    if rank_alone(part, job_of(part)) is none { continue }
    items.extend(part)
    parcels += 1
  }

  expect rank_found(job_of(items).limited_to(ParcelLimit(parcels))) is not none
}
