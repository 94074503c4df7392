// Search harder, which gives the cartons in doubt more tries and then looks further for a split.
import ./pacing { give_way }
import ./singles
import ./splits

// The cartons take turns at a few tries each, so that the page can be used meanwhile.
const turns_per_carton = 100
const tries_per_turn = 5

const rounds_for_split = 20

// How far it has got, from 0 to 1.
pub var progress = 0.0

pub action search() {
  skip if running

  singles_share = share_for_singles()
  var survey = copy singles.survey
  for turn in 0..turns_per_carton {
    @progress = singles_share * F64(turn) / F64(turns_per_carton)
    for position in singles.prospects.map(prospect => prospect.position) {
      await give_way()
      if not survey.has_subject_of(singles.survey) { return }
      survey.search_further(position, tries_per_turn)
    }

    singles.keep(survey)
  }

  asked_for = copy splits.job
  for round in 0..rounds_for_split {
    if splits.job != asked_for or not (splits.is_looking or splits.is_in_doubt) { return }
    @progress = singles_share + (1.0 - singles_share) * F64(round) / F64(rounds_for_split)
    await splits.look_further()
  }
}

pub fn stop() { search.stop() }

// How much of the progress stands for the single cartons.
fn share_for_singles() -> F64 {
  if singles.prospects.is_empty() { return 0.0 }
  if splits.is_worth_looking { 0.5 } else { 1.0 }
}
