// The cartons that are neither offered nor ruled out, and the way to look further, for a split too.
import icons { Icon }
import ../rules/choice { doubt_to_name }
import ../rules/split { Split }
import ../rules/standings { Prospect }
import ../state/depot
import ../state/harder
import ../state/singles
import ../state/splits
import ./units

live contender =
  doubt_to_name(singles.survey, depot.settings, splits.recommended, splits.is_looking)

// They go with the finalists, unless a single carton leads and none in doubt could beat it.
pub live come_first =
  @contender is not none or splits.recommended is not none or singles.offers.is_empty()

pub view Doubts() {
  if singles.prospects.is_empty() and not splits.is_in_doubt { return }

  <div class="doubts" class.promising={@contender is not none}>
    <p role="status" aria-busy={harder.search.running}>{message(singles.prospects)}</p>
    if harder.search.running {
      <progress aria-label="Searching" value={harder.progress}></progress>
    }
    <button
      class="small"
      on.click={if harder.search.running { harder.stop() } else { harder.search() }}
    >
      if harder.search.running {
        "Stop"
      } else {
        <Icon name={icons.search}/>"Search harder"
      }
    </button>
  </div>
}

fn message(prospects: [Prospect]) -> Text {
  if prospects.is_empty() {
    sought = if splits.recommended is none { "a split" } else { "a better split" }
    return "A harder search may find {sought}."
  }

  hope = @contender else {
    count = prospects.size.with_noun("carton", "cartons")
    if splits.is_looking { return "No packing was found for {count} that may fit." }
    return "No packing was found for {count} that may fit, but couldn't rank first."
  }

  failure = "{hope.tries.with_commas()} tries found no packing"
  if splits.recommended is some(split) {
    return "The {hope.carton.name} would {gain_on(split, hope)}, but {failure}."
  }

  best =
    singles.offers.first() else return "The {hope.carton.name} may be big enough, but {failure}."
  saved = best.figures.cents() - hope.figures.cents()
  gain = if saved > 0 { "cost {units.money(saved)} less" } else { "be a closer fit" }
  "The {hope.carton.name} would {gain}, but {failure}."
}

// One parcel may be recommended though it's dearer, since it saves the packer's time.
fn gain_on(split: Split, hope: Prospect) -> Text {
  saved = split.cents() - hope.figures.cents()
  if saved > 0 { return "cost {units.money(saved)} less than the split" }
  price = if saved == 0 { "the same charge as" } else { "{units.money(-saved)} more than" }
  "take it all in one parcel, for {price} the split"
}
