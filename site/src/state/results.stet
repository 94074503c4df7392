// What the search has found for the order on the desk.
import ../rules/carton { standard_cartons }
import ../rules/survey { Survey }
import ../rules/tariff { Tariff }
import ./desk

const finalist_count = 3

pub live survey = Survey(desk.order.items(), standard_cartons)
pub live offers = @survey.offers(Tariff {})

// The carton that the packer has opened in place of the best one.
var picked: Text? = none

pub live open_rank: Size = @offers.find_where(offer => offer.carton.name == @picked) else 0

// The best few, and the open one if it's further down.
pub live finalist_ranks = List
  .filled_by(@offers.size, rank => Size(rank))
  .filter(rank => rank < finalist_count or rank == @open_rank)

pub fn open(carton_name: Text) { @picked = carton_name }

// A choice that was made for one order mustn't hide the best carton for the next.
task forget_choice {
  restart on desk.order

  @picked = none
}
