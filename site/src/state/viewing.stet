// The finalists, and which of them is open.
import ./desk
import ./singles
import ./splits

const finalist_count = 3

pub type Finalist = split | single(rank: Size)

// The carton that the packer has opened in place of what's recommended.
var picked: Text? = none

live recommended: Finalist = if splits.recommended is none { :single(0) } else { :split }

pub live open_finalist: Finalist = singles.offers
    .find_where(offer => offer.carton.name == @picked)
    .map(rank => Finalist.single(rank))
  else @recommended

// Any split, the best few cartons, and the open one if it's further down.
pub live finalists = Set.of(
  [@recommended]
    + List.filled_by(min(finalist_count, singles.offers.size), rank => Finalist.single(rank))
    + [@open_finalist]
).keys()

pub fn open(carton_name: Text) { @picked = carton_name }

pub fn open_tab(finalist: Finalist) {
  @picked = if finalist is :single(rank) { singles.offers[rank].carton.name } else { none }
}

// A choice that was made for one order mustn't hide the best carton for the next.
task forget_choice {
  restart on desk.order

  @picked = none
}
