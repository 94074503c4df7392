// The hunts for one order mostly make the same tries. This makes each just once, and answers as if
// it were made again. So it's only for jobs that differ in nothing but their most parcels.
import ./attempts { Attempt, Batch, Filled, Filling, filling_work }
import ./job { Job }

pub type Memo {
  batches: Map<Batch, Attempt> = Map(),
  fillings: Map<Filling, List<Filled>> = Map(),
  // The work of the tries that were really made. It's only for pacing, and no answer may depend on
  // it, since it depends on what the other hunts have tried.
  pub readonly fresh_work: Int = 0,
}

pub fn Memo.new() -> Memo { Memo {} }

pub fn Memo.try_batch(edit self, take batch: Batch, job: Job) -> Attempt {
  if @batches.get(batch) is some(remembered) { return remembered }
  attempt = batch.attempt(job)
  if attempt is :packed(_) | :missed { @fresh_work += batch.work() }
  @batches[batch] = attempt
  attempt
}

pub fn Memo.fill_each(edit self, take filling: Filling, job: Job) -> List<Filled> {
  if @fillings.get(filling) is some(remembered) { return remembered }
  fills = filling.attempt(job)
  @fresh_work += filling_work(filling.items.size, job)
  @fillings[filling] = fills
  fills
}
