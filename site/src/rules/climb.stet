// The hunt for a larger order, which has too many sharings to judge them all. It makes some deals,
// moves each line, and then shares two parcels of the best split afresh while that helps.
import ./attempts { filling_work }
import ./dealing { deal }
import ./job { Job }
import ./memo { Memo }
import ./referee { Referee }
import ./sharing { Sharing, line_moves, neighbors, part_of }

const deals_per_round = 50

// Work is counted and not timed, so that an order gets the same answer on every device.
const budget_per_round = 2_000_000

pub type Climb {
  // The sharings that are still to be judged.
  agenda: List<Sharing>,
  // The sharing whose neighbors were last put on the agenda.
  explored: Sharing = [],
  deals: Size = 0,
}

pub fn Climb.new(job: Job) -> Climb {
  Climb { agenda: line_moves(part_of(job.items, job.items), job.items) }
}

// It starts again, but with deals that it hasn't made yet.
pub fn Climb.next_round(self, job: Job) -> Climb { Climb { ..Climb(job), deals: @deals } }

pub fn Climb.is_done(self, referee: Referee) -> Bool {
  referee.spent >= budget_per_round
    or (not @is_dealing(referee) and @agenda.is_empty() and @explored == leader(referee))
}

pub fn Climb.advance(edit self, edit referee: Referee, edit memo: Memo) {
  claim referee.is_no_worse_than(old referee)

  if @is_dealing(referee) {
    for loads in deal(referee.job, @deals, edit memo) { referee.consider(loads) }
    referee.spend(filling_work(referee.job.items.size, referee.job))
    @deals += 1
  } else if @agenda.is_empty() {
    @explored = leader(referee)
    @agenda = neighbors(@explored, referee.job.most_parcels)
  } else {
    referee.judge_next(edit @agenda, edit memo)
  }
}

// Deals come first, since they quickly raise the bar for all that follows.
fn Climb.is_dealing(self, referee: Referee) -> Bool {
  @deals < deals_per_round * (referee.round + 1) and referee.spent < budget_per_round / 2
}

// How the best split shares the items. Until there is one, they're all in one part.
fn leader(referee: Referee) -> Sharing {
  items = referee.job.items
  best = referee.best else return [part_of(items, items)]
  best.parcels.map(parcel => part_of(parcel.packing.items, items))
}
