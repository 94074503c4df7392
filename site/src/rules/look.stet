// The look for a split. A hunt's luck depends on how many parcels it may use, so the look makes one
// for each limit, whatever the center has set. That setting only chooses among what they find.
import ./hunt { Hunt }
import ./impasse { find_impasse }
import ./job { Job }
import ./memo { Memo }
import ./rank { Rank }
import ./settings { ParcelLimit, max_parcels }
import ./split { Split }

// Every limit that allows a split.
const limits = List.filled_by(max_parcels - 1, i => ParcelLimit(i + 2))

// This only paces the look. A hunt makes the same moves however they're divided among steps.
const work_per_step = 20_000

pub type Look { hunts: List<Hunt>, memo: Memo = Memo() }

pub fn Look.new(job: Job, bar: Rank?) -> Look {
  jobs = limits.map(limit => job.limited_to(limit)).filter(each => find_impasse(each) is none)
  Look { hunts: jobs.map(each => Hunt(each, bar)) }
}

pub fn Look.is_for(self, job: Job) -> Bool { @hunts.any(each => each.referee.job == job) }
pub fn Look.is_done(self) -> Bool { @hunts.all(each => each.is_done()) }

spec fn Look.is_no_worse_than(self, before: Look) -> Bool {
  @hunts.size == before.hunts.size
    and (every i in 0..@hunts.size { @hunts[i].is_no_worse_than(before.hunts[i]) })
}

// Makes a few moves of one hunt, so that the page can be used between steps.
pub fn Look.step(edit self) {
  claim @is_no_worse_than(old self)

  edit current = @hunts[@hunts.find_where(each => not each.is_done()) else return]
  work_before = @memo.fresh_work
  var overhead = 0
  while @memo.fresh_work - work_before + overhead < work_per_step and not current.is_done() {
    current.advance(edit @memo)

    // Even a move whose tries are all remembered takes a little.
    overhead += current.referee.job.items.size
  }

  // The memo is large, and a harder search makes other tries.
  if @is_done() { @memo = Memo() }
}

// The best that any hunt has found, of the splits that have this many parcels or fewer.
pub fn Look.best_within(self, limit: ParcelLimit) -> Split? {
  claim if result is some(chosen) {
    any each in @hunts {
      each.referee.best is some(found) and found.limited_to(limit) == chosen
    }
  }

  claim every each in @hunts {
    if each.referee.best is some(found) and found.parcels.size <= limit {
      result is some(chosen) and chosen.rank() <= found.rank()
    }
  }

  @hunts.filter_map(each => each.referee.best?.limited_to(limit)).min_by(found => found.rank())
}

// A harder search is only for the center's own limit, and goes on from the split that's shown.
pub fn Look.go_further(edit self, limit: ParcelLimit) {
  claim @is_no_worse_than(old self)

  if not @is_done() { return }
  at = @hunts.find_where(each => each.referee.job.most_parcels == limit) else return
  shown = @best_within(limit)
  @hunts[at].go_further(shown)
}

// Whether a harder search could find more.
pub fn Look.has_doubts(self, limit: ParcelLimit) -> Bool {
  @hunts.any(each => each.referee.job.most_parcels == limit and each.has_doubts())
}

// The look begins the same at any setting, and a step is told nothing else. So it ends the same.
pub proof fn the_setting_steers_nothing(job: Job, bar: Rank?, limit: ParcelLimit) {
  claim Look(job.limited_to(limit), bar) == Look(job, bar)
}

// Nobody has to try each setting. If another gets a split that theirs allows, they get one as good.
pub proof fn no_other_setting_does_better(look: Look, own: ParcelLimit, other: ParcelLimit) {
  claim if look.best_within(other) is some(theirs) and theirs.parcels.size <= own {
    look.best_within(own) is some(mine)
      and mine.parcels.size <= own
      and mine.rank() <= theirs.rank()
  }
}
