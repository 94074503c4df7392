// Reasons why an order certainly can't be sent, however it's shared among the parcels allowed.
import ./carton { Carton }
import ./item { Item, total_grams, total_volume }
import ./obstacle { goes_in }
import ./split { Job }

pub type Impasse =
  | too_large(Item)  // It goes in no stocked carton.
  | too_dense(Item)  // Those that it goes in can't carry it.
  | overweight(strongest: Carton)
  | oversize(largest: Carton)

// With nothing stocked there's no impasse to tell of, since the page says that instead.
pub fn find_impasse(job: Job) -> Impasse? {
  (cartons, parcels) = (job.cartons, job.rates.most_parcels)
  strongest = try cartons.max_by(each => each.max_load)
  largest = try cartons.max_by(each => each.inside.volume())
  if job.items.first_where(single => not cartons.any(each => takes(each, single)))
      is some(awkward) {
    is_held = cartons.any(each => goes_in(awkward, each.inside))
    return if is_held { :too_dense(awkward) } else { :too_large(awkward) }
  }

  if total_grams(job.items) > parcels * strongest.max_load { return :overweight(strongest) }
  if total_volume(job.items) > parcels * largest.inside.volume() { return :oversize(largest) }
  none
}

fn takes(candidate: Carton, single: Item) -> Bool {
  goes_in(single, candidate.inside) and single.grams <= candidate.max_load
}
