// Whether to recommend a split or a single carton.
import ./geometry { Block }
import ./item { total_grams }
import ./packing { is_arrangement }
import ./pricing { charge }
import ./rank { Rank }
import ./split { Job, Load, Split, parcels_add_up, sends }
import ./standings {
  Prospect, contender_in, is_better, no_better_carton_goes_unmentioned, offers_in,
}
import ./survey { Finding, Survey }
import ./tariff { Tariff, step_grams }

pub fn job_for(known: Survey, rates: Tariff) -> Job {
  Job { items: known.items, cartons: known.cartons(), rates }
}

// That of the best single carton, if any is offered.
pub fn rank_to_beat(known: Survey, rates: Tariff) -> Rank? {
  offers_in(known, rates).first()?.figures.rank()
}

// What a split comes to in choosing: its parcels' charges, and the cost of each after the first.
spec fn cost_of(found: Split) -> Int {
  rates = found.job.rates
  found.parcels.sum(parcel => charge(parcel.packing.items, parcel.carton, rates))
    + (found.parcels.size - 1) * rates.extra_parcel.units
}

// A tie goes to the single carton, which is fewer parcels.
spec fn deserves_first_place(found: Split, known: Survey, rates: Tariff) -> Bool {
  found.job.items == known.items
    and found.job.cartons == known.cartons()
    and found.job.rates == rates
    and (every finding in known.findings {
      if finding.verdict is :packed(_) {
        cost_of(found) < charge(known.items, finding.carton, rates)
      }
    })
}

// `found` may have been found for an earlier order, catalog or rates.
pub fn recommended_split(known: Survey, rates: Tariff, found: Split?) -> Split? {
  claim result is none or result == found
  claim if found is some(candidate) {
    (result is not none) == deserves_first_place(candidate, known, rates)
  }

  candidate = try found
  if candidate.job != job_for(known, rates) { return none }
  if rank_to_beat(known, rates) is some(bar) and candidate.rank() >= bar { return none }
  candidate
}

// No split costs less than two parcels that are billed for the items' weight alone.
fn least_cost(job: Job) -> Int {
  steps = total_grams(job.items).ceil_div(step_grams)
  2 * job.rates.per_parcel.units + steps * job.rates.per_step.units + job.rates.extra_parcel.units
}

// Most small orders go for less than any two parcels would, and then there's nothing to wait for.
pub fn may_split(known: Survey, rates: Tariff) -> Bool {
  if rates.most_parcels == 1 or known.items.size < 2 or known.findings.is_empty() { return false }
  bar = rank_to_beat(known, rates) else return true
  least_cost(job_for(known, rates)) < bar.cost
}

// The carton in doubt that would be recommended, if only it were packed. While a split is still
// being looked for, that's known only of a carton that no split could beat.
pub fn doubt_to_name(known: Survey, rates: Tariff, found: Split?, is_looking: Bool) -> Prospect? {
  claim result is none or result == contender_in(known, rates)
  claim if not is_looking and contender_in(known, rates) is some(hope) {
    (result is none)
      == (recommended_split(known, rates, found) is some(best)
        and cost_of(best) < hope.figures.cents())
  }

  hope = try contender_in(known, rates)
  if is_looking and least_cost(job_for(known, rates)) < hope.figures.cents() { return none }
  if recommended_split(known, rates, found) is some(best)
      and best.rank().cost < hope.figures.cents() {
    return none
  }

  hope
}

spec fn cost_of_loads(loads: [Load], rates: Tariff) -> Int {
  loads.sum(load => charge(load.packing.items, load.carton, rates))
    + (loads.size - 1) * rates.extra_parcel.units
}

proof fn no_split_costs_less(loads: [Load], job: Job) {
  require sends(loads, job) and loads.size >= 2
  claim cost_of_loads(loads, job.rates) >= least_cost(job)

  parcels_add_up(loads, job)
  weight_is_paid_for(loads, job.rates)
}

proof fn weight_is_paid_for(loads: [Load], rates: Tariff) {
  claim loads.sum(load => charge(load.packing.items, load.carton, rates))
    >= loads.size * rates.per_parcel.units
      + (loads.sum(load => load.grams()) + 499) / 500 * rates.per_step.units

  if loads.size > 0 { weight_is_paid_for(loads[..loads.size - 1], rates) }
}

// Where the page doesn't look for a split, there's none that would be recommended. And a carton
// that it names while it's looking would beat any split.
pub proof fn haste_loses_nothing(known: Survey, rates: Tariff, loads: [Load]) {
  require sends(loads, job_for(known, rates)) and loads.size >= 2
  claim may_split(known, rates)
    or (offers_in(known, rates).first() is some(best)
      and best.figures.cents() <= cost_of_loads(loads, rates))
  claim if doubt_to_name(known, rates, none, true) is some(hope) {
    hope.figures.cents() <= cost_of_loads(loads, rates)
  }

  no_split_costs_less(loads, job_for(known, rates))
}

// The carrier charges less for a recommended split than for any offer, so its saving is a real one.
pub proof fn a_split_always_saves(known: Survey, rates: Tariff, found: Split?) {
  claim if recommended_split(known, rates, found) is some(best) {
    every offer in offers_in(known, rates) { best.cents() < offer.figures.cents() }
  }
}

// A split doesn't hide a better carton. If the order could be packed in one, then the first offer
// or the carton that's named is at least as good, or the split beats it.
pub proof fn no_split_hides_a_better_carton(
  known: Survey,
  rates: Tariff,
  found: Split?,
  finding: Finding,
  blocks: [Block],
) {
  require known.findings.has(finding)
    and is_arrangement(known.items, finding.carton.inside, known.padding, blocks)
  require known.items.sum(each => each.grams) <= finding.carton.max_load
  claim (offers_in(known, rates).first() is some(best)
      and not is_better(finding.carton, best.carton, known.items, rates))
    or (doubt_to_name(known, rates, found, false) is some(named)
      and not is_better(finding.carton, named.carton, known.items, rates))
    or (recommended_split(known, rates, found) is some(chosen)
      and cost_of(chosen) < charge(known.items, finding.carton, rates))

  no_better_carton_goes_unmentioned(known, rates, finding, blocks)
}
