// What the search has found for the order on the desk.
import ../rules/impasse { find_impasse }
import ../rules/split { Job }
import ../rules/survey { Survey, best_known }
import ./depot
import ./desk

const finalist_count = 3

// A harder search gives each carton this many more tries. It makes them a few at a time, so that
// the page can be used meanwhile.
const rounds = 100
const tries_per_round = 5

live first_look = Survey(desk.order.items(), depot.cartons)

// What a harder search has found, perhaps for an earlier order.
var closer_look: Survey? = none

pub live survey = best_known(@first_look, @closer_look)

// After every event, the page's verdicts are about the order and the stock as they now are.
tested claim @survey.items == desk.order.items()
tested claim @survey.cartons() == depot.cartons.filter(carton => carton.is_stocked)

pub live offers = @survey.offers(depot.rates)
pub live prospects = @survey.prospects(depot.rates)
pub live contender = @survey.contender(depot.rates)

pub live job = Job { items: @survey.items, cartons: @survey.cartons(), rates: depot.rates }

// Where nothing may be split, the table's reasons say all that there is to say.
pub live impasse = if depot.rates.most_parcels > 1 { find_impasse(@job) } else { none }

// How far the harder search has got, from 0 to 1.
pub var progress = 0.0

pub action search_harder() {
  skip if running

  var closer = copy @survey
  for round in 0..rounds {
    @progress = F64(round) / F64(rounds)
    for position in @prospects.map(prospect => prospect.position) {
      await sleep(1ms)
      if not closer.has_subject_of(@first_look) { return }
      closer.search_further(position, tries_per_round)
    }

    @closer_look = closer
  }
}

pub fn stop_search() { search_harder.stop() }

// The carton that the packer has opened in place of the best one.
var picked: Text? = none

pub live open_rank: Size = @offers.find_where(offer => offer.carton.name == @picked) else 0

// The best few, and the open one if it's further down.
pub live finalist_ranks = List
  .filled_by(@offers.size, rank => Size(rank))
  .filter(rank => rank < finalist_count or rank == @open_rank)

pub fn open(carton_name: Text) { @picked = carton_name }

// A choice that was made for one order mustn't hide the best carton for the next.
task forget_choice {
  restart on desk.order

  @picked = none
}
