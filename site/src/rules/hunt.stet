// Hunts for the best split within one limit on the parcels, a little at a time, so that the page
// can be used meanwhile. It counts its work and doesn't time it, so an order gets the same answer
// on every device. Nothing here is trusted: `Split.checked` has the last word.
import ./attempts { Batch, filling_work }
import ./carton { Carton }
import ./dealing { deal }
import ./job { Job }
import ./memo { Memo }
import ./packing { Packing }
import ./pricing { Figures, Offer, Totals, figures_for }
import ./rank { Rank }
import ./search { planned_tries }
import ./sharing { Part, Sharing, all_sharings, items_in, line_moves, neighbors, part_of }
import ./split { Load, Split }

// An order of up to this many items is shared in every way.
const few_items = 6

const deals_per_round = 50
const tries_at_once = 5
expect planned_tries % tries_at_once == 0

// A step counts only the work that's really done. A round counts what was looked up too, so that a
// hunt finds the same whatever the others have tried.
const work_per_step = 20_000
const work_per_round = 2_000_000

// A carton that may take a part, and what that would come to. `carton` is its place in the job.
data Chance {
  carton: Size,
  figures: Figures,
  packing: Packing? = none,
  tries: Size = 0,
  // It has had its tries for the rounds before this one.
  next_round: Size = 0,
}

pub type Hunt {
  pub readonly job: Job,
  pub readonly best: Split? = none,
  // What a split has to beat: at first the best single carton, and then the best split.
  bar: Rank?,
  // The sharings that are still to be judged. The last is next.
  agenda: List<Sharing>,
  // For each part that has been met, the cartons that aren't ruled out, as the page ranks them.
  chances: Map<Part, List<Chance>> = Map(),
  // The sharing whose neighbors were last put on the agenda.
  explored: Sharing = [],
  deals: Size = 0,
  round: Size = 0,
  // What has been done in this round.
  work: Int = 0,
}
  claim if @best is some(found) { found.job == @job and @bar == found.rank() }

pub fn Hunt.new(job: Job, bar: Rank?) -> Hunt { Hunt { job, bar, agenda: first_sharings(job) } }

fn first_sharings(job: Job) -> List<Sharing> {
  whole = part_of(job.items, job.items)
  if whole.size <= few_items { return all_sharings(whole, job.most_parcels) }
  line_moves(whole, job.items)
}

// Once a round is done, this begins another, with new deals and new tries for what's in doubt. It
// goes on from `lead`, if that's better than its own best.
pub fn Hunt.go_further(edit self, lead: Split?) {
  claim @is_no_worse_than(old self)

  if not @is_done() { return }
  if lead is some(found) {
    @consider(found.parcels.map(parcel => Load { carton: parcel.carton, packing: parcel.packing }))
  }

  @round += 1
  @agenda = first_sharings(@job)
  @explored = []
  @work = 0
}

// Whether another round could find more.
pub fn Hunt.has_doubts(self) -> Bool {
  @job.items.size > few_items
    or @chances.any((_, chances) => chances.any(each => each.tries > 0 and each.packing is none))
}

pub fn Hunt.is_done(self) -> Bool {
  if @job.items.size <= few_items { return @agenda.is_empty() }
  @work >= work_per_round or (not @is_dealing() and @agenda.is_empty() and @explored == @leader())
}

// A larger order begins with deals, which quickly raise the bar for all that follows.
fn Hunt.is_dealing(self) -> Bool {
  @job.items.size > few_items
    and @deals < deals_per_round * (@round + 1)
    and @work < work_per_round / 2
}

// How the best split shares the items. Until there is one, they're all in one part.
fn Hunt.leader(self) -> Sharing {
  best = @best else return [part_of(@job.items, @job.items)]
  best.parcels.map(parcel => part_of(parcel.packing.items, @job.items))
}

// The best split is never lost, or replaced by a worse one.
pub spec fn Hunt.is_no_worse_than(self, before: Hunt) -> Bool {
  @job == before.job
    and (before.best is none or @best is not none)
    and (if before.bar is some(earlier) { @bar is some(later) and later <= earlier })
}

pub fn Hunt.step(edit self, edit memo: Memo) {
  claim @is_no_worse_than(old self)

  var until = memo.fresh_work + work_per_step
  while memo.fresh_work < until and not @is_done() {
    // Even looking up takes a little.
    until -= @job.items.size
    if @is_dealing() {
      @make_deal(edit memo)
    } else if @agenda.pop() is some(next) {
      @judge(next, edit memo)
    } else {
      @explored = @leader()
      @agenda = neighbors(@explored, @job.most_parcels)
    }
  }

  if @is_done() { @tidy(edit memo) }
}

// The first packing that turns up may stack things without need. So each parcel is packed as it
// would be by itself, if the planned tries can do that.
fn Hunt.tidy(edit self, edit memo: Memo) {
  claim @is_no_worse_than(old self)

  best = @best else return
  var loads = List<Load>()
  for parcel in best.parcels { loads.push(packed_alone(parcel, @job, edit memo)) }
  if Split.checked(@job, loads) is some(tidied) and tidied.rank() <= best.rank() {
    @bar = tidied.rank()
    @best = tidied
  }
}

fn packed_alone(parcel: Offer, job: Job, edit memo: Memo) -> Load {
  part = part_of(parcel.packing.items, job.items)
  for carton in cartons_to_repack(part, parcel.carton, job) {
    batch = Batch { part: copy part, carton, from: 0, to: planned_tries }
    if memo.try_batch(batch, job) is :packed(alone) {
      return Load { carton: job.cartons[carton], packing: alone }
    }
  }

  Load { carton: parcel.carton, packing: parcel.packing }
}

// Their places in the job, best first. A parcel keeps its carton, except that two items are
// promised their best one, which a deal's one try may have missed.
fn cartons_to_repack(part: Part, used: Carton, job: Job) -> List<Size> {
  if part.size == 2 { return chances_for(part, job).map(chance => chance.carton) }
  [Size(job.cartons.find(used) else panic("it isn't stocked"))]
}

fn Hunt.make_deal(edit self, edit memo: Memo) {
  claim @is_no_worse_than(old self)

  for loads in deal(@job, @deals, edit memo) { @consider(loads) }
  @deals += 1
  @work += filling_work(@job.items.size, @job)
}

// Each part is given the best carton that may still take it. If that would beat the bar, the first
// part without a packing gets some tries, and the sharing is judged again.
fn Hunt.judge(edit self, shared: Sharing, edit memo: Memo) {
  claim @is_no_worse_than(old self)

  var hopes = List<Chance>()
  for part in shared { hopes.push(@hope_for(part) else return) }
  (cents, empty) = (hopes.sum(hope => hope.figures.cents()), hopes.sum(hope => hope.figures.empty))
  if not @is_beaten_by(@job.rank_of(cents, hopes.size, empty)) { return }

  var loads = List<Load>()
  for i, hope in hopes {
    found = hope.packing else {
      @try_packing(shared[i], hope, edit memo)
      @agenda.push(shared)
      return
    }

    loads.push(Load { carton: @job.cartons[hope.carton], packing: found })
  }

  @consider(loads)
}

fn Hunt.is_beaten_by(self, rank: Rank) -> Bool {
  if @bar is some(bar) { rank < bar } else { true }
}

fn Hunt.consider(edit self, loads: [Load]) {
  claim @is_no_worse_than(old self)

  // Pricing is much quicker than checking, and most deals cost too much even with no empty space.
  cents = loads.sum(load => figures_for(load.packing.items, load.carton, @job.tariff).cents())
  if not @is_beaten_by(@job.rank_of(cents, loads.size, 0)) { return }

  proposed = Split.checked(@job, loads) else return
  if not @is_beaten_by(proposed.rank()) { return }

  // Its neighbors share some of its parcels, which the usual tries might not pack.
  for load in loads { @remember(load) }
  @bar = proposed.rank()
  @best = proposed
}

fn Hunt.remember(edit self, load: Load) {
  part = part_of(load.packing.items, @job.items)
  @meet(part)
  for edit chance in @chances[part] {
    if @job.cartons[chance.carton] == load.carton { chance.packing = load.packing }
  }
}

fn Hunt.meet(edit self, part: Part) {
  if @chances.has(part) { return }
  @chances[part] = chances_for(part, @job)
  @work += part.size + @job.cartons.size
}

fn Hunt.hope_for(edit self, part: Part) -> Chance? {
  @meet(part)
  @work += 1
  @chances[part].first_where(chance => chance.packing is not none or chance.next_round <= @round)
}

fn chances_for(part: Part, job: Job) -> List<Chance> {
  totals = Totals.of(items_in(part, job.items))
  var chances = List<Chance>()
  for position, each in job.cartons {
    if totals.grams > each.max_load or totals.volume > each.inside.volume() { continue }
    chances.push(Chance { carton: position, figures: totals.figures_in(each, job.tariff) })
  }

  chances.sorted_by(chance => chance.figures.rank())
}

// The first round's are the tries that the part would get as an order by itself.
fn Hunt.try_packing(edit self, part: Part, hope: Chance, edit memo: Memo) {
  to = hope.tries + tries_at_once
  batch = Batch { part: copy part, carton: hope.carton, from: hope.tries, to }
  @work += batch.work()
  edit chances = @chances[part]
  at = chances.find_where(chance => chance.carton == hope.carton)
    else panic("it has no such chance")
  attempt = memo.try_batch(batch, @job)
  if attempt is :too_small {
    chances.remove(at)
    return
  }

  chances[at].tries = to
  if attempt is :packed(found) { chances[at].packing = found }
  if chances[at].tries % planned_tries == 0 { chances[at].next_round = @round + 1 }
}
