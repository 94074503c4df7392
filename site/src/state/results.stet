// What the search has found for the order on the desk.
import ../rules/choice { doubt_to_name, job_for, may_split, rank_to_beat, recommended_split }
import ../rules/impasse { find_impasse }
import ../rules/job { Job }
import ../rules/look { Look }
import ../rules/padding { padding_for }
import ../rules/split { Split }
import ../rules/standings { offers_in, prospects_in }
import ../rules/survey { Survey, best_known }
import ./depot
import ./desk
import ./pacing { give_way }

const finalist_count = 3

// A harder search gives each carton this many more tries. It makes them a few at a time, so that
// the page can be used meanwhile.
const rounds = 100
const tries_per_round = 5

// Each of these is as much work as one hunt of the first look for a split.
const hunt_rounds = 20

// With nothing fragile this is 0, so a change of the setting loses nothing that has been found.
live padding = padding_for(desk.order.items(), depot.settings.padding)

live first_look = Survey(desk.order.items(), depot.cartons, @padding)

// What a harder search has found, perhaps for an earlier order.
var closer_look: Survey? = none

pub live survey = best_known(@first_look, @closer_look)

// After every event, the page's verdicts are about the order and the stock as they now are.
tested claim @survey.items == desk.order.items()
tested claim @survey.cartons() == depot.cartons.filter(carton => carton.is_stocked)

pub live offers = offers_in(@survey, depot.tariff)
pub live prospects = prospects_in(@survey, depot.tariff)

pub live job = job_for(@survey, depot.settings)

// Where nothing may be split, the table's reasons say all that there is to say.
pub live impasse = if @job.most_parcels > 1 { find_impasse(@job) } else { none }

live is_worth_hunting = @impasse is none and may_split(@survey, depot.settings)

// The search for a split, and what it had found when it last came to an end. For a moment after a
// change, both are still about the earlier job.
var look: Look? = none
data Outcome { job: Job, best: Split?, has_doubts: Bool }
var outcome: Outcome? = none

pub live is_looking = @is_worth_hunting and @outcome?.job != @job
pub live split = recommended_split(@survey, depot.settings, @outcome?.best)
pub live is_split_in_doubt = @is_worth_hunting and not @is_looking and @outcome?.has_doubts == true
pub live contender = doubt_to_name(@survey, depot.settings, @split, @is_looking)

// After every event, all that's offered has the padding that the setting now asks for.
tested claim (@offers + (@split?.parcels else [])).all(offer => {
  offer.packing.padding == depot.settings.padding
    or not offer.packing.items.any(each => each.is_fragile)
})

// The notice goes with the finalists, unless a single carton leads and none in doubt could beat it.
pub live are_doubts_first = @contender is not none or @split is not none or @offers.is_empty()

task look_for_split {
  run while @is_worth_hunting
  restart on @job

  @outcome = none
  @look = Look(@job, rank_to_beat(@survey, depot.tariff))
  await finish_round()
}

// Takes the look to the end of its round, unless the job changes.
fn finish_round() {
  loop {
    await give_way()
    if edit @look is some(current) and current.is_for(@job) {
      current.step()
      if not current.is_done() { continue }
      limit = @job.most_parcels
      @outcome = Outcome {
        job: @job,
        best: current.best_within(limit),
        has_doubts: current.has_doubts(limit),
      }
    }

    return
  }
}

// How far the harder search has got, from 0 to 1.
pub var progress = 0.0

// It looks at the single cartons first, and then for a split.
pub action search_harder() {
  skip if running

  singles_share = if @prospects.is_empty() { 0.0 } else if @is_worth_hunting { 0.5 } else { 1.0 }
  var closer = copy @survey
  for round in 0..rounds {
    @progress = singles_share * F64(round) / F64(rounds)
    for position in @prospects.map(prospect => prospect.position) {
      await give_way()
      if not closer.has_subject_of(@first_look) { return }
      closer.search_further(position, tries_per_round)
    }

    @closer_look = closer
  }

  asked_for = copy @job
  for round in 0..hunt_rounds {
    if @job != asked_for or not (@is_looking or @is_split_in_doubt) { return }
    @progress = singles_share + (1.0 - singles_share) * F64(round) / F64(hunt_rounds)
    if edit @look is some(current) { current.go_further(@job.most_parcels) }
    await finish_round()
  }
}

pub fn stop_search() { search_harder.stop() }

// The carton that the packer has opened in place of what's recommended.
var picked: Text? = none

pub type Finalist = split | single(rank: Size)

live recommended: Finalist = if @split is none { :single(0) } else { :split }

pub live open_finalist: Finalist = @offers
    .find_where(offer => offer.carton.name == @picked)
    .map(rank => Finalist.single(rank))
  else @recommended

// Any split, the best few cartons, and the open one if it's further down.
pub live finalists = Set.of(
  [@recommended]
    + List.filled_by(min(finalist_count, @offers.size), rank => Finalist.single(rank))
    + [@open_finalist]
).keys()

pub fn open(carton_name: Text) { @picked = carton_name }

pub fn open_tab(finalist: Finalist) {
  @picked = if finalist is :single(rank) { @offers[rank].carton.name } else { none }
}

// A choice that was made for one order mustn't hide the best carton for the next.
task forget_choice {
  restart on desk.order

  @picked = none
}
