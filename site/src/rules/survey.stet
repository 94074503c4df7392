// What is known about each stocked carton for one order, and the ranking of those that take it.
import ./carton { Carton }
import ./geometry { Block }
import ./item { Item, total_grams, total_volume }
import ./obstacle { Obstacle, blocks_the_way, find_obstacle, is_unobstructed }
import ./packing { Packing, is_arrangement, keeps_rules }
import ./padding { Padding }
import ./pair { is_packable_pair }
import ./search
import ./tariff { Quote, Tariff, covers }
import ./volume

pub type Verdict =
  | packed(Packing)
  | not_found(tries: Size)  // A packing may exist, but none of these tries found it.
  | too_small(Obstacle)
  | too_heavy

pub data Finding { carton: Carton, verdict: Verdict }

pub spec fn is_true_of(finding: Finding, items: [Item], padding: Padding) -> Bool {
  carton = finding.carton
  is_light_enough = items.sum(each => each.grams) <= carton.max_load
  may_have_room = is_unobstructed(items, carton.inside, padding)
  match finding.verdict {
    :packed(found) => found.items == items
      and found.room == carton.inside
      and found.padding == padding
      and is_light_enough
    :not_found(tries) => is_light_enough
      and may_have_room
      and not is_packable_pair(items, carton.inside, padding)
      and tries >= search.planned_tries
      and search.all_miss(items, carton.inside, padding, 0, tries)
    :too_small(reason) => blocks_the_way(reason, items, carton.inside, padding)
    :too_heavy => may_have_room and not is_light_enough
  }
}

pub type Survey {
  pub readonly items: List<Item>,
  pub readonly padding: Padding,
  pub readonly findings: List<Finding>,
}
  claim every finding in @findings {
    finding.carton.is_stocked and is_true_of(finding, @items, @padding)
  }

pub fn Survey.new(items: [Item], cartons: [Carton], padding: Padding) -> Survey {
  claim result.items == items and result.padding == padding
  claim result.cartons() == cartons.filter(each => each.is_stocked)

  stocked = cartons.filter(each => each.is_stocked)
  Survey {
    items,
    padding,
    findings: stocked.map(each => Finding { carton: each, verdict: judge(items, each, padding) }),
  }
}

pub fn Survey.cartons(self) -> List<Carton> { @findings.map(finding => finding.carton) }

fn judge(items: [Item], candidate: Carton, padding: Padding) -> Verdict {
  claim is_true_of(Finding { carton: candidate, verdict: result }, items, padding)

  if find_obstacle(items, candidate.inside, padding) is some(reason) { return :too_small(reason) }
  if total_grams(items) > candidate.max_load { return :too_heavy }
  search_in(items, candidate, padding, 0, search.planned_tries)
}

fn search_in(items: [Item], candidate: Carton, padding: Padding, from: Size, to: Size) -> Verdict {
  found = search.find_packing(items, candidate.inside, padding, from, to) else return :not_found(to)
  :packed(found)
}

// Makes more tries in one carton, if it's still in doubt.
pub fn Survey.search_further(edit self, position: Size, more_tries: Size) {
  require position < @findings.size
  claim @items == old @items and @padding == old @padding and @cartons() == old @cartons()
  claim every i, before in old @findings {
    if i != position or before.verdict is not :not_found(_) { @findings[i] == before }
  }

  // The carton is packed if any of the next tries works, and otherwise they're all counted.
  claim if old @findings[position].verdict is :not_found(made) {
    after = @findings[position]
    if search.all_miss(@items, after.carton.inside, @padding, made, made + more_tries) {
      after.verdict is :not_found(counted) and counted == made + more_tries
    } else {
      after.verdict is :packed(_)
    }
  }

  :not_found(tries) = @findings[position].verdict else return
  verdict = search_in(@items, @findings[position].carton, @padding, tries, tries + more_tries)
  @findings[position].verdict = verdict
}

// Whether the two are about the very same items, cartons and padding, down to each size and mark.
pub fn Survey.has_subject_of(self, other: Survey) -> Bool {
  @items == other.items and @padding == other.padding and @cartons() == other.cartons()
}

// What a harder search has found counts only while the items, cartons and padding are the same.
pub fn best_known(first_look: Survey, closer_look: Survey?) -> Survey {
  claim result.items == first_look.items and result.cartons() == first_look.cartons()
  claim result.padding == first_look.padding
  claim result == first_look or closer_look == result
  claim if closer_look is some(closer) {
    if closer.items == first_look.items
        and closer.padding == first_look.padding
        and closer.cartons() == first_look.cartons() {
      result == closer
    }
  }

  // A packing that was found for an earlier order is never shown, unless it suits this one too.
  claim every finding in result.findings {
    if finding.verdict is :packed(found) {
      keeps_rules(first_look.items, finding.carton.inside, first_look.padding, found.blocks)
    }
  }

  if closer_look is some(closer) and closer.has_subject_of(first_look) { return closer }
  first_look
}

// The carrier weighs the carton too, and measures it outside its two 4 mm walls.
spec fn parcel_grams(items: [Item], candidate: Carton) -> Int {
  candidate.grams + items.sum(each => each.grams)
}

spec fn parcel_bulk(candidate: Carton) -> Int {
  (candidate.inside.length + 8) * (candidate.inside.width + 8) * (candidate.inside.height + 8)
}

// In cents. The half kilograms are counted by weight and by bulk, and the greater count is billed.
pub spec fn charge(items: [Item], candidate: Carton, rates: Tariff) -> Int {
  by_weight = (parcel_grams(items, candidate) + 499) / 500
  by_bulk = (parcel_bulk(candidate) + 500 * rates.divisor - 1) / (500 * rates.divisor)
  rates.per_parcel.units + max(by_weight, by_bulk) * rates.per_step.units
}

// The charge doesn't depend on the packing, so it's known for any carton.
pub fn quote_for(items: [Item], candidate: Carton, rates: Tariff) -> Quote {
  spec grams = parcel_grams(items, candidate)
  spec bulk = parcel_bulk(candidate)
  claim result.actual_grams == grams
  claim (result.bulk_grams - 1) * rates.divisor < bulk <= result.bulk_grams * rates.divisor
  claim covers(rates, result.steps, grams, bulk)
    and not covers(rates, result.steps - 1, grams, bulk)
  claim result.cents == rates.per_parcel.units + result.steps * rates.per_step.units
  claim result.cents == charge(items, candidate, rates)

  rates.quote(total_grams(items) + candidate.grams, candidate.outside_volume())
}

pub spec fn air_left(items: [Item], candidate: Carton) -> Int {
  candidate.inside.length * candidate.inside.width * candidate.inside.height
    - items.sum(each => each.size.length * each.size.width * each.size.height)
}

// In cubic millimeters.
pub fn empty_space(items: [Item], candidate: Carton) -> Int {
  claim result == air_left(items, candidate)

  candidate.inside.volume() - total_volume(items)
}

pub data Offer { carton: Carton, packing: Packing, quote: Quote, empty: Int }

// The cartons that take the order: the cheapest first, and at the same charge the fullest.
pub fn Survey.offers(self, rates: Tariff) -> List<Offer> {
  claim is_permutation(
    result.map(offer => offer.carton),
    @findings.filter(finding => finding.verdict is :packed(_)).map(finding => finding.carton),
  )
  claim every offer in result {
    keeps_rules(@items, offer.carton.inside, @padding, offer.packing.blocks)
      and offer.packing.items == @items
      and offer.packing.padding == @padding
      and offer.carton.is_stocked
      and @items.sum(each => each.grams) <= offer.carton.max_load
      and offer.quote == quote_for(@items, offer.carton, rates)
      and offer.empty == empty_space(@items, offer.carton)
  }

  claim every offer in result {
    offer.quote.cents == charge(@items, offer.carton, rates)
      and offer.empty == air_left(@items, offer.carton)
  }

  claim every later in 0..result.size {
    every earlier in 0..later {
      (a, b) = (result[earlier], result[later])
      a.quote.cents < b.quote.cents or (a.quote.cents == b.quote.cents and a.empty <= b.empty)
    }
  }

  var offers = List<Offer>()
  for finding in @findings {
    :packed(found) = finding.verdict else continue
    offers.push(Offer {
      carton: finding.carton,
      packing: found,
      quote: quote_for(@items, finding.carton, rates),
      empty: empty_space(@items, finding.carton),
    })
  }

  offers.sort_by(offer => (offer.quote.cents, offer.empty))
  offers
}

// A carton that may fit, and what it would come to if it did.
pub data Prospect { position: Size, carton: Carton, tries: Size, cents: Int, empty: Int }

// The cartons where no packing was found, in the order that they would rank.
pub fn Survey.prospects(self, rates: Tariff) -> List<Prospect> {
  claim result.size == @findings.count(finding => finding.verdict is :not_found(_))
  claim every position, finding in @findings {
    if finding.verdict is :not_found(_) {
      any prospect in result { prospect.position == position }
    }
  }

  claim every prospect in result { describes(prospect, self, rates) }
  claim every later in 0..result.size {
    every earlier in 0..later {
      not is_better(result[later].carton, result[earlier].carton, @items, rates)
    }
  }

  var prospects = List<Prospect>()
  for position, finding in @findings {
    invariant every done in 0..position {
      if @findings[done].verdict is :not_found(_) {
        any prospect in prospects { prospect.position == done }
      }
    }

    :not_found(tries) = finding.verdict else continue
    cents = quote_for(@items, finding.carton, rates).cents
    empty = empty_space(@items, finding.carton)
    prospects.push(Prospect { position, carton: finding.carton, tries, cents, empty })
  }

  prospects.sorted_by(prospect => (prospect.cents, prospect.empty))
}

spec fn describes(prospect: Prospect, survey: Survey, rates: Tariff) -> Bool {
  prospect.position < survey.findings.size
    and survey.findings[prospect.position].carton == prospect.carton
    and survey.findings[prospect.position].verdict == :not_found(prospect.tries)
    and prospect.cents == charge(survey.items, prospect.carton, rates)
    and prospect.empty == air_left(survey.items, prospect.carton)
}

// Whether `a` is cheaper than `b`, or costs the same and is fuller.
pub spec fn is_better(a: Carton, b: Carton, items: [Item], rates: Tariff) -> Bool {
  saving = charge(items, b, rates) - charge(items, a, rates)
  saving > 0 or (saving == 0 and air_left(items, a) < air_left(items, b))
}

spec fn beats_every_offer(candidate: Carton, survey: Survey, rates: Tariff) -> Bool {
  every other in survey.findings {
    if other.verdict is :packed(_) { is_better(candidate, other.carton, survey.items, rates) }
  }
}

// The best of the cartons that would rank first, if only a packing were found.
pub fn Survey.contender(self, rates: Tariff) -> Prospect? {
  claim if result is some(named) {
    describes(named, self, rates) and beats_every_offer(named.carton, self, rates)
  }

  claim every finding in @findings {
    if finding.verdict is :not_found(_) and beats_every_offer(finding.carton, self, rates) {
      result is some(named) and not is_better(finding.carton, named.carton, @items, rates)
    }
  }

  offers = @offers(rates)
  prove every offer in offers {
    any finding in @findings {
      finding.verdict is :packed(_) and finding.carton == offer.carton
    }
  }

  @prospects(rates).first_where(prospect => offers.all(offer => prospect.would_beat(offer)))
}

fn Prospect.would_beat(self, offer: Offer) -> Bool {
  (@cents, @empty) < (offer.quote.cents, offer.empty)
}

// A packer is never told that a carton is too small when the order could be packed in it.
pub proof fn too_small_is_certain(survey: Survey, finding: Finding, blocks: [Block]) {
  require survey.findings.has(finding) and finding.verdict is :too_small(_)
  claim not is_arrangement(survey.items, finding.carton.inside, survey.padding, blocks)

  if finding.verdict is :too_small(reason) {
    obstacle.obstacle_leaves_no_packing(
      reason, survey.items, finding.carton.inside, survey.padding, blocks,
    )
  }
}

// Two items are packed in every stocked carton that can carry them and has a packing for them.
pub proof fn two_items_are_never_missed(survey: Survey, finding: Finding, blocks: [Block]) {
  require survey.findings.has(finding) and survey.items.size == 2
  require keeps_rules(survey.items, finding.carton.inside, survey.padding, blocks)
  require survey.items.sum(each => each.grams) <= finding.carton.max_load
  claim finding.verdict is :packed(_)

  prove blocks == [blocks[0], blocks[1]]

  if finding.verdict is :too_small(_) { too_small_is_certain(survey, finding, blocks) }
}

// The empty space that's reported is what the packing itself leaves, and is never negative.
pub proof fn empty_space_is_what_is_left(found: Packing, candidate: Carton) {
  require found.room == candidate.inside
  claim empty_space(found.items, candidate)
    == found.room.volume() - found.blocks.sum(block => block.size.volume())
  claim 0 <= empty_space(found.items, candidate) <= found.room.volume()

  volume.room_is_not_overfilled(found.blocks, found.room)
}

// A carton that's no larger along any side, and no heavier, never costs more to send.
pub proof fn smaller_never_costs_more(items: [Item], small: Carton, large: Carton, rates: Tariff) {
  require small.inside.fits_in(large.inside) and small.grams <= large.grams
  claim quote_for(items, small, rates).cents <= quote_for(items, large, rates).cents

  prove parcel_bulk(small) <= parcel_bulk(large)
  prove quote_for(items, small, rates).steps <= quote_for(items, large, rates).steps
}

// A packer never overpays unawares. If the order could be packed in a stocked carton that can carry
// it, then an offer is at least as good, or the page names a carton in doubt that's at least as
// good.
pub proof fn no_better_carton_goes_unmentioned(
  survey: Survey,
  rates: Tariff,
  finding: Finding,
  blocks: [Block],
) {
  require survey.findings.has(finding)
  require is_arrangement(survey.items, finding.carton.inside, survey.padding, blocks)
  require survey.items.sum(each => each.grams) <= finding.carton.max_load
  claim (survey.offers(rates).first() is some(best)
      and not is_better(finding.carton, best.carton, survey.items, rates))
    or (survey.contender(rates) is some(named)
      and not is_better(finding.carton, named.carton, survey.items, rates))

  if finding.verdict is :too_small(_) { too_small_is_certain(survey, finding, blocks) }
}
