// Whether to recommend a split or a single carton.
import ./geometry { Block }
import ./item { total_grams }
import ./job { Job }
import ./packing { is_arrangement }
import ./pricing { charge }
import ./rank { Rank }
import ./settings { Settings }
import ./split { Load, Split, parcels_add_up, sends }
import ./standings {
  Prospect, contender_in, is_better, no_better_carton_goes_unmentioned, offers_in,
}
import ./survey { Finding, Survey }
import ./tariff { Tariff, step_grams }

// The padding is the survey's, which is 0 if nothing is fragile. So then the setting for it doesn't
// change the job.
pub fn job_for(survey: Survey, settings: Settings) -> Job {
  Job {
    items: survey.items,
    cartons: survey.cartons(),
    padding: survey.padding,
    tariff: settings.tariff(),
    most_parcels: settings.most_parcels,
    extra_parcel: settings.extra_parcel,
  }
}

// That of the best single carton, if any is offered.
pub fn rank_to_beat(survey: Survey, tariff: Tariff) -> Rank? {
  offers_in(survey, tariff).first()?.figures.rank()
}

// What a split comes to in choosing: its parcels' charges, and the cost of each after the first.
spec fn cost_of(found: Split) -> Int {
  found.parcels.sum(parcel => charge(parcel.packing.items, parcel.carton, found.job.tariff))
    + (found.parcels.size - 1) * found.job.extra_parcel.units
}

// A tie goes to the single carton, which is fewer parcels.
spec fn deserves_first_place(found: Split, survey: Survey, settings: Settings) -> Bool {
  found.job.items == survey.items
    and found.job.cartons == survey.cartons()
    and found.job.padding == survey.padding
    and found.job.tariff == settings.tariff()
    and found.job.most_parcels == settings.most_parcels
    and found.job.extra_parcel == settings.extra_parcel
    and (every finding in survey.findings {
      if finding.verdict is :packed(_) {
        cost_of(found) < charge(survey.items, finding.carton, settings.tariff())
      }
    })
}

// `found` may have been found for an earlier order, catalog or settings.
pub fn recommended_split(survey: Survey, settings: Settings, found: Split?) -> Split? {
  claim result is none or result == found
  claim if found is some(candidate) {
    (result is not none) == deserves_first_place(candidate, survey, settings)
  }

  candidate = try found
  if candidate.job != job_for(survey, settings) { return none }
  if rank_to_beat(survey, settings.tariff()) is some(bar) and candidate.rank() >= bar {
    return none
  }

  candidate
}

// No split costs less than two parcels that are billed for the items' weight alone.
fn least_cost(job: Job) -> Int {
  steps = total_grams(job.items).ceil_div(step_grams)
  2 * job.tariff.per_parcel.units + steps * job.tariff.per_step.units + job.extra_parcel.units
}

// Most small orders go for less than any two parcels would, and then there's nothing to wait for.
pub fn may_split(survey: Survey, settings: Settings) -> Bool {
  if settings.most_parcels == 1 or survey.items.size < 2 or survey.findings.is_empty() {
    return false
  }

  bar = rank_to_beat(survey, settings.tariff()) else return true
  least_cost(job_for(survey, settings)) < bar.cost
}

// The carton in doubt that would be recommended, if only it were packed. While a split is still
// being looked for, that's known only of a carton that no split could beat.
pub fn doubt_to_name(
  survey: Survey,
  settings: Settings,
  found: Split?,
  is_looking: Bool,
) -> Prospect? {
  claim result is none or result == contender_in(survey, settings.tariff())
  claim if not is_looking and contender_in(survey, settings.tariff()) is some(hope) {
    (result is none)
      == (recommended_split(survey, settings, found) is some(best)
        and cost_of(best) < hope.figures.cents())
  }

  hope = try contender_in(survey, settings.tariff())
  if is_looking and least_cost(job_for(survey, settings)) < hope.figures.cents() { return none }
  if recommended_split(survey, settings, found) is some(best)
      and best.rank().cost < hope.figures.cents() {
    return none
  }

  hope
}

spec fn cost_of_loads(loads: [Load], job: Job) -> Int {
  loads.sum(load => charge(load.packing.items, load.carton, job.tariff))
    + (loads.size - 1) * job.extra_parcel.units
}

proof fn no_split_costs_less(loads: [Load], job: Job) {
  require sends(loads, job) and loads.size >= 2
  claim cost_of_loads(loads, job) >= least_cost(job)

  parcels_add_up(loads, job)
  weight_is_paid_for(loads, job.tariff)
}

proof fn weight_is_paid_for(loads: [Load], tariff: Tariff) {
  claim loads.sum(load => charge(load.packing.items, load.carton, tariff))
    >= loads.size * tariff.per_parcel.units
      + (loads.sum(load => load.grams()) + 499) / 500 * tariff.per_step.units

  if loads.size > 0 { weight_is_paid_for(loads[..loads.size - 1], tariff) }
}

// Where the page doesn't look for a split, there's none that would be recommended. And a carton
// that it names while it's looking would beat any split.
pub proof fn haste_loses_nothing(survey: Survey, settings: Settings, loads: [Load]) {
  require sends(loads, job_for(survey, settings)) and loads.size >= 2
  claim may_split(survey, settings)
    or (offers_in(survey, settings.tariff()).first() is some(best)
      and best.figures.cents() <= cost_of_loads(loads, job_for(survey, settings)))
  claim if doubt_to_name(survey, settings, none, true) is some(hope) {
    hope.figures.cents() <= cost_of_loads(loads, job_for(survey, settings))
  }

  no_split_costs_less(loads, job_for(survey, settings))
}

// The carrier charges less for a recommended split than for any offer, so its saving is a real one.
pub proof fn a_split_always_saves(survey: Survey, settings: Settings, found: Split?) {
  claim if recommended_split(survey, settings, found) is some(best) {
    every offer in offers_in(survey, settings.tariff()) { best.cents() < offer.figures.cents() }
  }
}

// A split doesn't hide a better carton. If the order could be packed in one, then the first offer
// or the carton that's named is at least as good, or the split beats it.
pub proof fn no_split_hides_a_better_carton(
  survey: Survey,
  settings: Settings,
  found: Split?,
  finding: Finding,
  blocks: [Block],
) {
  require survey.findings.has(finding)
    and is_arrangement(survey.items, finding.carton.inside, survey.padding, blocks)
  require survey.items.sum(each => each.grams) <= finding.carton.max_load
  claim (offers_in(survey, settings.tariff()).first() is some(best)
      and not is_better(finding.carton, best.carton, survey.items, settings.tariff()))
    or (doubt_to_name(survey, settings, found, false) is some(named)
      and not is_better(finding.carton, named.carton, survey.items, settings.tariff()))
    or (recommended_split(survey, settings, found) is some(chosen)
      and cost_of(chosen) < charge(survey.items, finding.carton, settings.tariff()))

  no_better_carton_goes_unmentioned(survey, settings.tariff(), finding, blocks)
}
