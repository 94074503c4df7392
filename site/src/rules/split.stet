// An order that's shared among several parcels. Only `Split.checked` can make a Split, so whatever
// the search proposes, the page can't show one that loses an item or overloads a carton.
import ./carton { Carton }
import ./item { Item, total_grams }
import ./job { Job }
import ./packing { Packing, keeps_rules }
import ./pricing { Offer, air_left, charge, figures_for }
import ./rank { Rank }
import ./settings { ParcelLimit }
import ./tariff { Tariff }

// A parcel before it's priced.
pub data Load { carton: Carton, packing: Packing }

pub type Split { pub readonly job: Job, pub readonly parcels: List<Offer> }
  claim 2 <= @parcels.size <= @job.most_parcels

  // Every item of the order is in exactly one parcel, and nothing else is in any.
  claim every each: Item {
    @parcels.sum(parcel => parcel.packing.items.count(other => other == each))
      == @job.items.count(other => other == each)
  }

  claim every parcel in @parcels { is_sound(parcel.carton, parcel.packing, @job) }

  // Each parcel is charged as an order by itself, and the dearest comes first.
  claim every parcel in @parcels {
    parcel.figures == figures_for(parcel.packing.items, parcel.carton, @job.tariff)
      and parcel.figures.cents() == charge(parcel.packing.items, parcel.carton, @job.tariff)
      and parcel.figures.empty == air_left(parcel.packing.items, parcel.carton)
  }

  claim every i in 1..@parcels.size {
    @parcels[i - 1].figures.cents() >= @parcels[i].figures.cents()
  }

spec fn is_sound(used: Carton, found: Packing, job: Job) -> Bool {
  job.cartons.has(used)
    and found.items.size > 0
    and found.room == used.inside
    and found.padding == job.padding
    and keeps_rules(found.items, used.inside, job.padding, found.blocks)
    and found.items.sum(each => each.grams) <= used.max_load
}

// Whether these parcels are a way to send the order. There may be just one.
pub spec fn sends(loads: [Load], job: Job) -> Bool {
  loads.size <= job.most_parcels
    and (every load in loads { is_sound(load.carton, load.packing, job) })
    and is_permutation(loads.flat_map(load => load.packing.items), job.items)
}

pub fn Split.checked(job: Job, loads: [Load]) -> Split? {
  claim (result is not none) == (loads.size >= 2 and sends(loads, job))
  claim if result is some(made) {
    made.job == job and is_permutation(made.parcels, loads.map(load => load.priced(job.tariff)))
  }

  if loads.size < 2 or loads.size > job.most_parcels { return none }
  if not loads.all(load => load.suits(job)) { return none }
  if not have_same_items(loads.flat_map(load => load.packing.items), job.items) { return none }
  parcels = loads.map(load => load.priced(job.tariff))
  prove every each: Item {
    parcels.sum(parcel => parcel.packing.items.count(other => other == each))
      == job.items.count(other => other == each)
  } by {
    counts_add_up(loads, each)
    permutation_count_of(loads.flat_map(load => load.packing.items), job.items, each)
  }

  Split { job, parcels: parcels.sorted_by(parcel => -parcel.figures.cents()) }
}

fn Load.suits(self, job: Job) -> Bool {
  job.cartons.has(@carton)
    and not @packing.items.is_empty()
    and @packing.room == @carton.inside
    and @packing.padding == job.padding
    and total_grams(@packing.items) <= @carton.max_load
}

fn Load.priced(self, tariff: Tariff) -> Offer { Offer(@carton, @packing, tariff) }

fn have_same_items(a: [Item], b: [Item]) -> Bool {
  claim result == is_permutation(a, b)

  (a + b).all(each => a.count(other => other == each) == b.count(other => other == each))
}

// The same parcels under another limit, if it allows so many.
pub fn Split.limited_to(self, most_parcels: ParcelLimit) -> Split? {
  claim (result is not none) == (@parcels.size <= most_parcels)
  claim if result is some(same) {
    same.job == @job.limited_to(most_parcels)
      and same.parcels == @parcels
      and same.rank() == @rank()
  }

  if @parcels.size > most_parcels { return none }
  Split { job: @job.limited_to(most_parcels), parcels: @parcels }
}

// The total charge. The cost of the extra parcels isn't in it.
pub fn Split.cents(self) -> Int {
  claim result == @parcels.sum(parcel => charge(parcel.packing.items, parcel.carton, @job.tariff))

  @parcels.sum(parcel => parcel.figures.cents())
}

pub fn Split.empty(self) -> Int { @parcels.sum(parcel => parcel.figures.empty) }

pub fn Split.rank(self) -> Rank { @job.rank_of(@cents(), @parcels.size, @empty()) }

pub spec fn Load.grams(self) -> Int { @packing.items.sum(each => each.grams) }
pub spec fn Load.volume(self) -> Int { @packing.items.sum(each => each.size.volume()) }

// Nothing is gained or lost by sharing.
pub proof fn parcels_add_up(loads: [Load], job: Job) {
  require sends(loads, job)
  claim loads.sum(load => load.grams()) == job.items.sum(each => each.grams)
  claim loads.sum(load => load.volume()) == job.items.sum(each => each.size.volume())

  totals_add_up(loads)
}

proof fn totals_add_up(loads: [Load]) {
  spec all = loads.flat_map(load => load.packing.items)
  claim loads.sum(load => load.grams()) == all.sum(each => each.grams)
  claim loads.sum(load => load.volume()) == all.sum(each => each.size.volume())

  if loads.size > 0 { totals_add_up(loads[..loads.size - 1]) }
}

proof fn counts_add_up(loads: [Load], each: Item) {
  claim loads.sum(load => load.packing.items.count(other => other == each))
    == loads.flat_map(load => load.packing.items).count_of(each)

  if loads.size > 0 { counts_add_up(loads[..loads.size - 1], each) }
}
