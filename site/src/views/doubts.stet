// The cartons that are neither offered nor ruled out, and the way to look further, for a split too.
import icons { Icon }
import ../rules/split { Split }
import ../rules/standings { Prospect }
import ../state/results
import ./units

pub view Doubts() {
  if results.prospects.is_empty() and not results.is_split_in_doubt { return }

  <div class="doubts" class.promising={results.contender is not none}>
    <p role="status" aria-busy={results.search_harder.running}>{message(results.prospects)}</p>
    if results.search_harder.running {
      <progress aria-label="Searching" value={results.progress}></progress>
    }
    <button
      class="small"
      on.click={
        if results.search_harder.running { results.stop_search() } else { results.search_harder() }
      }
    >
      if results.search_harder.running {
        "Stop"
      } else {
        <Icon name={icons.search}/>"Search harder"
      }
    </button>
  </div>
}

fn message(prospects: [Prospect]) -> Text {
  if prospects.is_empty() {
    return "A harder search may find a {if results.split is none { "" } else { "better " }}split."
  }

  hope = results.contender else {
    count = prospects.size.with_noun("carton", "cartons")
    if results.is_looking { return "No packing was found for {count} that may fit." }
    return "No packing was found for {count} that may fit, but couldn't rank first."
  }

  failure = "{hope.tries.with_commas()} tries found no packing"
  if results.split is some(split) {
    return "The {hope.carton.name} would {gain_on(split, hope)}, but {failure}."
  }

  best =
    results.offers.first() else return "The {hope.carton.name} may be big enough, but {failure}."
  saved = best.figures.cents() - hope.figures.cents()
  gain = if saved > 0 { "cost {units.money(saved)} less" } else { "be a closer fit" }
  "The {hope.carton.name} would {gain}, but {failure}."
}

// One parcel may be recommended though it's dearer, since it saves the packer's time.
fn gain_on(split: Split, hope: Prospect) -> Text {
  saved = split.cents() - hope.figures.cents()
  if saved > 0 { return "cost {units.money(saved)} less than the split" }
  price = if saved == 0 { "the same charge as" } else { "{units.money(-saved)} more than" }
  "take it all in one parcel, for {price} the split"
}
