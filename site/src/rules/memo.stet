// The hunts for one order mostly make the same tries. This makes each just once, and answers as if
// it were made again. So it's only for jobs that differ in nothing but their most parcels.
import ./item { Item }
import ./obstacle { find_obstacle }
import ./packing { Packing }
import ./search { planned_tries }
import ./sharing { Part, items_in }
import ./split { Job, Load }

pub const tries_at_once = 5
expect planned_tries % tries_at_once == 0

// A few tries at packing a part. `carton` is its place in the job, and `from` is the first try.
pub data Batch { part: Part, carton: Size, from: Size }
pub type Outcome = packed(Packing) | missed | too_small

// One try at filling each carton with as many of the items as will go in.
pub data Filling { items: List<Item>, number: Size }

// A parcel, and the items that are still to be packed after it.
pub data Filled { load: Load, rest: List<Item> }

pub type Memo {
  outcomes: Map<Batch, Outcome> = Map(),
  fills: Map<Filling, List<Filled>> = Map(),
  // What has really been done, and not just looked up.
  pub readonly work: Int = 0,
}

pub fn Memo.new() -> Memo { Memo {} }

pub fn Memo.try_batch(edit self, take batch: Batch, job: Job) -> Outcome {
  if @outcomes.get(batch) is some(known) { return known }
  @work += batch_work(batch.part.size)
  outcome = outcome_of(batch, job)
  @outcomes[batch] = outcome
  outcome
}

fn outcome_of(batch: Batch, job: Job) -> Outcome {
  (items, room) = (items_in(batch.part, job.items), job.cartons[batch.carton].inside)
  if batch.from == 0 and find_obstacle(items, room, job.rates.padding) is not none {
    return :too_small
  }

  to = batch.from + tries_at_once
  :packed(search.find_packing(items, room, job.rates.padding, batch.from, to) else return :missed)
}

pub fn Memo.fill_each(edit self, take filling: Filling, job: Job) -> List<Filled> {
  if @fills.get(filling) is some(known) { return known }
  @work += filling_work(filling.items.size, job)
  fills = job.cartons.filter_map(each => {
    (found, rest) = try search.fill(filling.items, each.inside, job.rates.padding, each.max_load, filling.number)
    Filled { load: Load { carton: each, packing: found }, rest }
  })

  @fills[filling] = fills
  fills
}

// A try takes about as much work as the square of the number of items.
pub fn batch_work(count: Size) -> Int { tries_at_once * count * count }
pub fn filling_work(count: Size, job: Job) -> Int { job.cartons.size * count * count / 4 }
