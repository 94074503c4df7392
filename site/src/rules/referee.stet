// Judges the splits that a hunt comes up with, and keeps the best. Nothing here is trusted:
// `Split.checked` has the last word.
import ./attempts { Batch }
import ./carton { Carton }
import ./job { Job }
import ./memo { Memo }
import ./packing { Packing }
import ./pricing { Figures, Offer, Totals, figures_for }
import ./rank { Rank }
import ./search { planned_tries }
import ./sharing { Part, Sharing, items_in, part_of }
import ./split { Load, Split }

const tries_at_once = 5
expect planned_tries % tries_at_once == 0

// A carton that may take a part, and what that would come to. `carton` is its place in the job.
data Chance {
  carton: Size,
  figures: Figures,
  packing: Packing? = none,
  tries: Size = 0,
  // It has had its tries for the rounds before this one.
  next_round: Size = 0,
}

pub type Referee {
  pub readonly job: Job,
  pub readonly best: Split? = none,
  // What a split has to beat: at first the best single carton, and then the best split.
  bar: Rank?,
  // For each part that has been met, the cartons that aren't ruled out, as the page ranks them.
  chances: Map<Part, List<Chance>> = Map(),
  pub readonly round: Size = 0,
  // The work of this round, which decides when a climb ends, and so can change its answer. A try
  // counts even if the memo had it, so that a hunt finds the same whatever the others have tried.
  pub readonly spent: Int = 0,
}
  claim if @best is some(found) { found.job == @job and @bar == found.rank() }

pub fn Referee.new(job: Job, bar: Rank?) -> Referee { Referee { job, bar } }

// The best split is never lost, or replaced by a worse one.
pub spec fn Referee.is_no_worse_than(self, before: Referee) -> Bool {
  @job == before.job
    and (before.best is none or @best is not none)
    and (if before.bar is some(earlier) { @bar is some(later) and later <= earlier })
}

// Each carton that's in doubt may now have more tries. `lead` is a split from another hunt, which
// is taken if it's better.
pub fn Referee.begin_round(edit self, lead: Split?) {
  claim @is_no_worse_than(old self)

  if lead is some(found) {
    @consider(found.parcels.map(parcel => Load { carton: parcel.carton, packing: parcel.packing }))
  }

  @round += 1
  @spent = 0
}

pub fn Referee.spend(edit self, work: Int) { @spent += work }

// Whether some carton has been tried for a part, and neither packed nor ruled out.
pub fn Referee.has_doubts(self) -> Bool {
  @chances.any((_, chances) => chances.any(each => each.tries > 0 and each.packing is none))
}

// Takes the last sharing off the agenda, and gives each part the best carton that may still take
// it. If that would beat the bar, the first part without a packing gets some tries, and the sharing
// goes back to be judged again.
pub fn Referee.judge_next(edit self, edit agenda: List<Sharing>, edit memo: Memo) {
  claim @is_no_worse_than(old self)

  shared = agenda.pop() else panic("there's nothing to judge")
  var hopes = List<Chance>()
  for part in shared { hopes.push(@hope_for(part) else return) }
  (cents, empty) = (hopes.sum(hope => hope.figures.cents()), hopes.sum(hope => hope.figures.empty))
  if not @is_beaten_by(@job.rank_of(cents, hopes.size, empty)) { return }

  var loads = List<Load>()
  for i, hope in hopes {
    found = hope.packing else {
      @try_packing(shared[i], hope, edit memo)
      agenda.push(shared)
      return
    }

    loads.push(Load { carton: @job.cartons[hope.carton], packing: found })
  }

  @consider(loads)
}

// These parcels become the best split, if they're a split and beat the bar.
pub fn Referee.consider(edit self, loads: [Load]) {
  claim @is_no_worse_than(old self)

  // Pricing is much quicker than checking, and most deals cost too much even with no empty space.
  cents = loads.sum(load => figures_for(load.packing.items, load.carton, @job.tariff).cents())
  if not @is_beaten_by(@job.rank_of(cents, loads.size, 0)) { return }

  proposed = Split.checked(@job, loads) else return
  if not @is_beaten_by(proposed.rank()) { return }

  // Its neighbors share some of its parcels, which the planned tries might not pack.
  for load in loads { @remember(load) }
  @bar = proposed.rank()
  @best = proposed
}

fn Referee.is_beaten_by(self, rank: Rank) -> Bool {
  if @bar is some(bar) { rank < bar } else { true }
}

fn Referee.remember(edit self, load: Load) {
  part = part_of(load.packing.items, @job.items)
  @meet(part)
  for edit chance in @chances[part] {
    if @job.cartons[chance.carton] == load.carton { chance.packing = load.packing }
  }
}

fn Referee.meet(edit self, part: Part) {
  if @chances.has(part) { return }
  @chances[part] = chances_for(part, @job)
  @spent += part.size + @job.cartons.size
}

fn Referee.hope_for(edit self, part: Part) -> Chance? {
  @meet(part)
  @spent += 1
  @chances[part].first_where(chance => chance.packing is not none or chance.next_round <= @round)
}

fn chances_for(part: Part, job: Job) -> List<Chance> {
  totals = Totals.of(items_in(part, job.items))
  var chances = List<Chance>()
  for position, each in job.cartons {
    if totals.grams > each.max_load or totals.volume > each.inside.volume() { continue }
    chances.push(Chance { carton: position, figures: totals.figures_in(each, job.tariff) })
  }

  chances.sorted_by(chance => chance.figures.rank())
}

// The first round's are the tries that the part would get as an order by itself.
fn Referee.try_packing(edit self, part: Part, hope: Chance, edit memo: Memo) {
  to = hope.tries + tries_at_once
  batch = Batch { part: copy part, carton: hope.carton, from: hope.tries, to }
  @spent += batch.work()
  edit chances = @chances[part]
  at = chances.find_where(chance => chance.carton == hope.carton)
    else panic("it has no such chance")
  attempt = memo.try_batch(batch, @job)
  if attempt is :too_small {
    chances.remove(at)
    return
  }

  chances[at].tries = to
  if attempt is :packed(found) { chances[at].packing = found }
  if chances[at].tries % planned_tries == 0 { chances[at].next_round = @round + 1 }
}

// The first packing that turns up may stack things without need. So each parcel is packed as it
// would be by itself, if the planned tries can do that.
pub fn Referee.tidy(edit self, edit memo: Memo) {
  claim @is_no_worse_than(old self)

  best = @best else return
  var loads = List<Load>()
  for parcel in best.parcels { loads.push(packed_alone(parcel, @job, edit memo)) }
  if Split.checked(@job, loads) is some(tidied) and tidied.rank() <= best.rank() {
    @bar = tidied.rank()
    @best = tidied
  }
}

fn packed_alone(parcel: Offer, job: Job, edit memo: Memo) -> Load {
  part = part_of(parcel.packing.items, job.items)
  for carton in cartons_to_repack(part, parcel.carton, job) {
    batch = Batch { part: copy part, carton, from: 0, to: planned_tries }
    if memo.try_batch(batch, job) is :packed(alone) {
      return Load { carton: job.cartons[carton], packing: alone }
    }
  }

  Load { carton: parcel.carton, packing: parcel.packing }
}

// Their places in the job, best first. A parcel keeps its carton, except that two items are
// promised their best one, which a deal's one try may have missed.
fn cartons_to_repack(part: Part, used: Carton, job: Job) -> List<Size> {
  if part.size == 2 { return chances_for(part, job).map(chance => chance.carton) }
  [Size(job.cartons.find(used) else panic("it isn't stocked"))]
}
