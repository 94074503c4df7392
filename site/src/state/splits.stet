// The look for a split of the order on the desk, which starts by itself, and what it has found.
import ../rules/choice { job_for, may_split, rank_to_beat, recommended_split }
import ../rules/impasse { find_impasse }
import ../rules/job { Job }
import ../rules/look { Look }
import ../rules/split { Split }
import ./depot
import ./pacing { give_way }
import ./singles

pub live job = job_for(singles.survey, depot.settings)

// Where nothing may be split, the table's reasons say all that there is to say.
pub live impasse = if @job.most_parcels > 1 { find_impasse(@job) } else { none }

pub live is_worth_looking = @impasse is none and may_split(singles.survey, depot.settings)

// What the look had found when it last ended a round.
data Report { job: Job, best: Split?, has_doubts: Bool }

// For a moment after a change, both of these are still about the earlier job.
var look: Look? = none
var report: Report? = none

pub live is_looking = @is_worth_looking and @report?.job != @job
pub live recommended = recommended_split(singles.survey, depot.settings, @report?.best)
pub live is_in_doubt = @is_worth_looking and not @is_looking and @report?.has_doubts == true

// After every event, all that's offered has the padding that the setting now asks for.
tested claim (singles.offers + (@recommended?.parcels else [])).all(offer => {
  offer.packing.padding == depot.settings.padding
    or not offer.packing.items.any(each => each.is_fragile)
})

task look_for_split {
  run while @is_worth_looking
  restart on @job

  @report = none
  @look = Look(@job, rank_to_beat(singles.survey, depot.tariff))
  await finish_round()
}

// Makes another round, or finishes the one that's under way.
pub fn look_further() {
  if edit @look is some(current) { current.go_further(@job.most_parcels) }
  await finish_round()
}

// Takes the look to the end of its round, unless the job changes.
fn finish_round() {
  loop {
    await give_way()
    if edit @look is some(current) and current.is_for(@job) {
      current.step()
      if not current.is_done() { continue }
      @report = Report {
        job: @job,
        best: current.best_within(@job.most_parcels),
        has_doubts: current.has_doubts(@job.most_parcels),
      }
    }

    return
  }
}
