// The two ways in which a hunt tries to pack something, and how much work each is. A try takes
// about as much as the square of the number of items.
import ./geometry { Dimensions }
import ./item { Item }
import ./job { Job }
import ./obstacle { find_obstacle }
import ./packing { Packing }
import ./padding { Padding }
import ./search
import ./sharing { Part, items_in }
import ./split { Load }

// The tries at packing a part from `from` up to `to`. `carton` is its place in the job.
pub data Batch { part: Part, carton: Size, from: Size, to: Size }

pub type Attempt =
  | packed(Packing)
  | missed
  | skipped    // No try could work, for lack of floor. By the rules, the carton is still in doubt.
  | too_small  // The carton is ruled out.

pub fn Batch.attempt(self, job: Job) -> Attempt {
  (items, room) = (items_in(@part, job.items), job.cartons[@carton].inside)

  // Looking for an obstacle is slow, and a carton that has one never gets a second batch.
  is_first = @from == 0
  if is_first and find_obstacle(items, room, job.padding) is not none { return :too_small }
  if lacks_floor(items, room, job.padding) { return :skipped }
  :packed(search.find_packing(items, room, job.padding, @from, @to) else return :missed)
}

pub fn Batch.work(self) -> Int { (@to - @from) * @part.size * @part.size }

// No fragile item may be over another, so each needs its own share of the floor, clear of the
// walls.
fn lacks_floor(items: [Item], room: Dimensions, padding: Padding) -> Bool {
  needed = items.filter(each => each.is_fragile).sum(each => {
    each.turns().filter(size => size.fits_in(room)).map(size => size.base_area()).min() else 0
  })

  needed > max(0, room.length - 2 * padding) * max(0, room.width - 2 * padding)
}

// One try at filling each carton with as many of the items as will go in.
pub data Filling { items: List<Item>, number: Size }

// A parcel, and the items that are still to be packed after it.
pub data Filled { load: Load, rest: List<Item> }

pub fn Filling.attempt(self, job: Job) -> List<Filled> {
  job.cartons.filter_map(each => {
    (found, rest) = try search.fill(@items, each.inside, job.padding, each.max_load, @number)
    Filled { load: Load { carton: each, packing: found }, rest }
  })
}

pub fn filling_work(count: Size, job: Job) -> Int { job.cartons.size * count * count / 4 }
