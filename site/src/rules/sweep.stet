// The hunt for a small order, which judges every way of sharing it.
import ./job { Job }
import ./memo { Memo }
import ./referee { Referee }
import ./sharing { Sharing, all_sharings, part_of }

// The agenda is the sharings that are still to be judged.
pub type Sweep { agenda: List<Sharing> }

pub fn Sweep.new(job: Job) -> Sweep {
  Sweep { agenda: all_sharings(part_of(job.items, job.items), job.most_parcels) }
}

pub fn Sweep.is_done(self) -> Bool { @agenda.is_empty() }

pub fn Sweep.advance(edit self, edit referee: Referee, edit memo: Memo) {
  claim referee.is_no_worse_than(old referee)

  referee.judge_next(edit @agenda, edit memo)
}
