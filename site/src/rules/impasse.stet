// Reasons why an order certainly can't be sent, however it's shared among the parcels allowed.
import ./carton { Carton }
import ./item { Item, total_grams, total_volume }
import ./job { Job }
import ./obstacle { goes_in }
import ./padding { Padding }
import ./split { Load, parcels_add_up, sends }
import ./volume

pub type Impasse =
  | too_large(Item)  // It goes in no stocked carton.
  | too_dense(Item)  // Those that it goes in can't carry it.
  | overweight(strongest: Carton)
  | oversize(largest: Carton)
  | cramped(Item)  // Some carton takes it, but none that has room for its padding.

// Whether the reason is true.
spec fn stands(reason: Impasse, job: Job) -> Bool {
  (cartons, parcels) = (job.cartons, job.most_parcels)
  match reason {
    :too_large(large) =>
      job.items.has(large) and cartons.all(each => not goes_in(large, each.inside, 0))
    :too_dense(heavy) => job.items.has(heavy)
      and cartons.any(each => goes_in(heavy, each.inside, 0))
      and cartons.all(each => not goes_in(heavy, each.inside, 0) or heavy.grams > each.max_load)
    :overweight(strongest) => cartons.has(strongest)
      and cartons.all(each => each.max_load <= strongest.max_load)
      and job.items.sum(each => each.grams) > parcels * strongest.max_load
    :oversize(largest) => cartons.has(largest)
      and cartons.all(each => each.inside.volume() <= largest.inside.volume())
      and job.items.sum(each => each.size.volume()) > parcels * largest.inside.volume()
    :cramped(fragile) => job.items.has(fragile)
      and cartons.any(each => goes_in(fragile, each.inside, 0) and fragile.grams <= each.max_load)
      and cartons.all(
        each => not goes_in(fragile, each.inside, job.padding) or fragile.grams > each.max_load
      )
  }
}

// With nothing stocked there's no impasse to tell of, since the page says that instead.
pub fn find_impasse(job: Job) -> Impasse? {
  claim if result is some(reason) { stands(reason, job) }
  claim if result is none and job.cartons.size > 0 {
    every reason: Impasse { not stands(reason, job) }
  }

  // The padding is blamed only if there's no other reason.
  claim if result is :cramped(_) {
    every reason: Impasse { reason is :cramped(_) or not stands(reason, job) }
  }

  (cartons, parcels) = (job.cartons, job.most_parcels)
  strongest = try cartons.max_by(each => each.max_load)
  largest = try cartons.max_by(each => each.inside.volume())
  if find_untaken(job, 0) is some(awkward) {
    is_held = cartons.any(each => goes_in(awkward, each.inside, 0))
    return if is_held { :too_dense(awkward) } else { :too_large(awkward) }
  }

  if total_grams(job.items) > parcels * strongest.max_load { return :overweight(strongest) }
  if total_volume(job.items) > parcels * largest.inside.volume() { return :oversize(largest) }
  :cramped(try find_untaken(job, job.padding))
}

fn find_untaken(job: Job, padding: Padding) -> Item? {
  job.items.first_where(single => not job.cartons.any(each => takes(each, single, padding)))
}

fn takes(candidate: Carton, single: Item, padding: Padding) -> Bool {
  goes_in(single, candidate.inside, padding) and single.grams <= candidate.max_load
}

// A packer is never told that an order can't be sent when it could be, whole or split.
pub proof fn impasse_is_certain(job: Job, loads: [Load]) {
  require sends(loads, job)
  claim find_impasse(job) is none

  parcels_add_up(loads, job)
  prove every load in loads { load.volume() <= load.carton.inside.volume() } by {
    volume.room_is_not_overfilled(load.packing.blocks, load.carton.inside)
    prove load.volume() == load.packing.blocks.sum(block => block.size.volume())
  }

  prove every load in loads {
    every single in load.packing.items { takes(load.carton, single, job.padding) }
  }

  prove every single in job.items { job.cartons.any(each => takes(each, single, job.padding)) }

  if find_impasse(job) is :overweight(strongest) {
    prove loads.sum(load => load.grams()) <= loads.size * strongest.max_load
  }

  if find_impasse(job) is :oversize(largest) {
    prove loads.sum(load => load.volume()) <= loads.size * largest.inside.volume()
  }
}
