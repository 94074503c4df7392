// A deal splits an order as a packer would: fill a carton with all that will go in, and start
// another with the rest. That reaches splits which no small change would.
import random
import ./attempts { Filling }
import ./item { Item }
import ./job { Job }
import ./memo { Memo }
import ./pricing { figures_for }
import ./split { Load }

// Each split that this deal comes to. As with tries, a number always means the same one.
pub fn deal(job: Job, number: Size, edit memo: Memo) -> List<List<Load>> {
  var rng = random.new(number)
  var splits = List<List<Load>>(), loads = List<Load>(), rest = copy job.items
  for parcels_left in reverse 1..=job.most_parcels {
    fills = memo.fill_each(Filling { items: copy rest, number }, job)
    for last in fills {
      if last.rest.is_empty() { splits.push(loads + [last.load]) }
    }

    partial = fills.filter(each => not each.rest.is_empty())
    var next = partial.max_by(each => worth(each.load.packing.items, job)) else break

    // One deal in three takes the most that it can each time. The others go by cost, among the
    // parcels that take their share of what's left.
    var best_thrift = 0
    for each in partial {
      is_ample = worth(each.load.packing.items, job) * parcels_left >= worth(rest, job)
      guess = thrift(each.load, job) * rng.between(70, 100)
      if number % 3 != 0 and is_ample and guess > best_thrift {
        (next, best_thrift) = (each, guess)
      }
    }

    loads.push(next.load)
    rest = next.rest
  }

  splits
}

// The grams that the items would be billed as, each without a carton.
fn worth(items: [Item], job: Job) -> Int {
  items.sum(each => max(each.grams, each.size.volume() / job.tariff.divisor))
}

// How much a parcel sends for its cost. A cent is added since it may be free.
fn thrift(load: Load, job: Job) -> Int {
  cents = figures_for(load.packing.items, load.carton, job.tariff).cents()
  1000 * worth(load.packing.items, job) / (cents + job.extra_parcel.units + 1)
}
