// The hunt for the best split within one limit on the parcels. A sweep or a climb comes up with
// splits, and a referee judges them. It goes in rounds, and only Search harder asks for a second.
import ./climb { Climb }
import ./job { Job }
import ./memo { Memo }
import ./rank { Rank }
import ./referee { Referee }
import ./split { Split }
import ./sweep { Sweep }

// An order of up to this many items is shared in every way.
const few_items = 6

type Method = sweep(Sweep) | climb(Climb)

pub type Hunt { pub readonly referee: Referee, method: Method }

pub fn Hunt.new(job: Job, bar: Rank?) -> Hunt {
  method: Method = if job.items.size <= few_items { :sweep(Sweep(job)) } else { :climb(Climb(job)) }
  Hunt { referee: Referee(job, bar), method }
}

pub spec fn Hunt.is_no_worse_than(self, before: Hunt) -> Bool {
  @referee.is_no_worse_than(before.referee)
}

// Whether the round has ended.
pub fn Hunt.is_done(self) -> Bool {
  match @method {
    :sweep(sweep) => sweep.is_done()
    :climb(climb) => climb.is_done(@referee)
  }
}

// Makes one small move, in a round that hasn't ended.
pub fn Hunt.advance(edit self, edit memo: Memo) {
  claim @is_no_worse_than(old self)

  match edit @method {
    :sweep(sweep) => sweep.advance(edit @referee, edit memo)
    :climb(climb) => climb.advance(edit @referee, edit memo)
  }

  if @is_done() { @referee.tidy(edit memo) }
}

// Whether another round could find more. A climb always has new deals to make.
pub fn Hunt.has_doubts(self) -> Bool { @method is :climb(_) or @referee.has_doubts() }

// Once a round is done, this begins another. It goes on from `lead`, if that's better than its own
// best.
pub fn Hunt.go_further(edit self, lead: Split?) {
  claim @is_no_worse_than(old self)

  if not @is_done() { return }
  @referee.begin_round(lead)
  @method = match @method {
    :sweep(_) => :sweep(Sweep(@referee.job))
    :climb(climb) => :climb(climb.next_round(@referee.job))
  }
}
