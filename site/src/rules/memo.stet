// The hunts for one order mostly make the same tries. This makes each just once, and answers as if
// it were made again. So it's only for jobs that differ in nothing but their most parcels.
import ./geometry { Dimensions }
import ./item { Item }
import ./job { Job }
import ./obstacle { find_obstacle }
import ./packing { Packing }
import ./padding { Padding }
import ./search
import ./sharing { Part, items_in }
import ./split { Load }

// The tries at packing a part from `from` up to `to`. `carton` is its place in the job.
pub data Batch { part: Part, carton: Size, from: Size, to: Size }
pub type Outcome = packed(Packing) | missed | too_small

// One try at filling each carton with as many of the items as will go in.
pub data Filling { items: List<Item>, number: Size }

// A parcel, and the items that are still to be packed after it.
pub data Filled { load: Load, rest: List<Item> }

pub type Memo {
  outcomes: Map<Batch, Outcome> = Map(),
  fills: Map<Filling, List<Filled>> = Map(),
  // What has really been done, and not just looked up.
  pub readonly work: Int = 0,
}

pub fn Memo.new() -> Memo { Memo {} }

pub fn Memo.try_batch(edit self, take batch: Batch, job: Job) -> Outcome {
  if @outcomes.get(batch) is some(known) { return known }
  outcome = @outcome_of(batch, job)
  @outcomes[batch] = outcome
  outcome
}

fn Memo.outcome_of(edit self, batch: Batch, job: Job) -> Outcome {
  (items, room) = (items_in(batch.part, job.items), job.cartons[batch.carton].inside)
  if batch.from == 0 and find_obstacle(items, room, job.padding) is not none { return :too_small }

  if lacks_floor(items, room, job.padding) { return :missed }
  @work += batch.work()
  :packed(search.find_packing(items, room, job.padding, batch.from, batch.to) else return :missed)
}

// No fragile item may be over another, so each needs its own share of the floor, clear of the
// walls.
fn lacks_floor(items: [Item], room: Dimensions, padding: Padding) -> Bool {
  needed = items.filter(each => each.is_fragile).sum(each => {
    each.turns().filter(size => size.fits_in(room)).map(size => size.base_area()).min() else 0
  })

  needed > max(0, room.length - 2 * padding) * max(0, room.width - 2 * padding)
}

pub fn Memo.fill_each(edit self, take filling: Filling, job: Job) -> List<Filled> {
  if @fills.get(filling) is some(known) { return known }
  @work += filling_work(filling.items.size, job)
  fills = job.cartons.filter_map(each => {
    (found, rest) =
      try search.fill(filling.items, each.inside, job.padding, each.max_load, filling.number)
    Filled { load: Load { carton: each, packing: found }, rest }
  })

  @fills[filling] = fills
  fills
}

// A try takes about as much work as the square of the number of items.
pub fn Batch.work(self) -> Int { (@to - @from) * @part.size * @part.size }
pub fn filling_work(count: Size, job: Job) -> Int { job.cartons.size * count * count / 4 }
