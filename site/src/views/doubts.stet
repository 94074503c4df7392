// The cartons that are neither offered nor ruled out, and the way to look further into them.
import icons { Icon }
import ../rules/survey { Prospect }
import ../state/results
import ./units

pub view Doubts() {
  if results.prospects.is_empty() { return }

  <div class="doubts" class.promising={results.contender is not none}>
    <p role="status" aria-busy={results.search_harder.running}>{message(results.prospects)}</p>
    if results.search_harder.running {
      <progress aria-label="Searching" value={results.progress}></progress>
    }
    <button
      class="small"
      on.click={
        if results.search_harder.running { results.stop_search() } else { results.search_harder() }
      }
    >
      if results.search_harder.running {
        "Stop"
      } else {
        <Icon name={icons.search}/>"Search harder"
      }
    </button>
  </div>
}

fn message(prospects: [Prospect]) -> Text {
  hope = results.contender else {
    count = prospects.size.with_noun("carton", "cartons")
    return "No packing was found for {count} that may fit, but couldn't rank first."
  }

  failure = "{hope.tries.with_commas()} tries found no packing"
  best =
    results.offers.first() else return "The {hope.carton.name} may be big enough, but {failure}."
  saved = best.quote.cents - hope.cents
  gain = if saved > 0 { "cost {units.money(saved)} less" } else { "be a closer fit" }
  "The {hope.carton.name} would {gain}, but {failure}."
}
