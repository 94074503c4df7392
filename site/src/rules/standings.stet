// How the cartons of a survey rank: those that were packed, and those that are still in doubt.
import ./carton { Carton }
import ./geometry { Block }
import ./item { Item }
import ./packing { is_arrangement, keeps_rules }
import ./pricing { Figures, Offer, air_left, charge, figures_for }
import ./survey { Finding, Survey, too_small_is_certain }
import ./tariff { Tariff }

// The cartons that take the order: the cheapest first, and at the same charge the fullest.
pub fn offers_in(survey: Survey, tariff: Tariff) -> List<Offer> {
  claim is_permutation(
    result.map(offer => offer.carton),
    survey.findings.filter(finding => finding.verdict is :packed(_)).map(finding => finding.carton),
  )
  claim every offer in result {
    keeps_rules(survey.items, offer.carton.inside, survey.padding, offer.packing.blocks)
      and offer.packing.items == survey.items
      and offer.packing.padding == survey.padding
      and offer.carton.is_stocked
      and survey.items.sum(each => each.grams) <= offer.carton.max_load
      and offer.figures == figures_for(survey.items, offer.carton, tariff)
  }

  claim every offer in result {
    offer.figures.cents() == charge(survey.items, offer.carton, tariff)
      and offer.figures.empty == air_left(survey.items, offer.carton)
  }

  claim every later in 0..result.size {
    every earlier in 0..later {
      (a, b) = (result[earlier].figures, result[later].figures)
      a.cents() < b.cents() or (a.cents() == b.cents() and a.empty <= b.empty)
    }
  }

  var offers = List<Offer>()
  for finding in survey.findings {
    if finding.verdict is :packed(found) { offers.push(Offer(finding.carton, found, tariff)) }
  }

  offers.sort_by(offer => offer.figures.rank())
  offers
}

// A carton that may fit, and what it would come to if it did.
pub data Prospect { position: Size, carton: Carton, tries: Size, figures: Figures }

// The cartons where no packing was found, in the order that they would rank.
pub fn prospects_in(survey: Survey, tariff: Tariff) -> List<Prospect> {
  claim result.size == survey.findings.count(finding => finding.verdict is :not_found(_))
  claim every position, finding in survey.findings {
    if finding.verdict is :not_found(_) {
      any prospect in result { prospect.position == position }
    }
  }

  claim every prospect in result { describes(prospect, survey, tariff) }
  claim every later in 0..result.size {
    every earlier in 0..later {
      not is_better(result[later].carton, result[earlier].carton, survey.items, tariff)
    }
  }

  var prospects = List<Prospect>()
  for position, finding in survey.findings {
    invariant every done in 0..position {
      if survey.findings[done].verdict is :not_found(_) {
        any prospect in prospects { prospect.position == done }
      }
    }

    :not_found(tries) = finding.verdict else continue
    figures = figures_for(survey.items, finding.carton, tariff)
    prospects.push(Prospect { position, carton: finding.carton, tries, figures })
  }

  prospects.sorted_by(prospect => prospect.figures.rank())
}

spec fn describes(prospect: Prospect, survey: Survey, tariff: Tariff) -> Bool {
  prospect.position < survey.findings.size
    and survey.findings[prospect.position].carton == prospect.carton
    and survey.findings[prospect.position].verdict == :not_found(prospect.tries)
    and prospect.figures.cents() == charge(survey.items, prospect.carton, tariff)
    and prospect.figures.empty == air_left(survey.items, prospect.carton)
}

// Whether `a` is cheaper than `b`, or costs the same and is fuller.
pub spec fn is_better(a: Carton, b: Carton, items: [Item], tariff: Tariff) -> Bool {
  saving = charge(items, b, tariff) - charge(items, a, tariff)
  saving > 0 or (saving == 0 and air_left(items, a) < air_left(items, b))
}

spec fn beats_every_offer(candidate: Carton, survey: Survey, tariff: Tariff) -> Bool {
  every other in survey.findings {
    if other.verdict is :packed(_) { is_better(candidate, other.carton, survey.items, tariff) }
  }
}

// The best of the cartons that would rank first, if only a packing were found.
pub fn contender_in(survey: Survey, tariff: Tariff) -> Prospect? {
  claim if result is some(named) {
    describes(named, survey, tariff) and beats_every_offer(named.carton, survey, tariff)
  }

  claim every finding in survey.findings {
    if finding.verdict is :not_found(_) and beats_every_offer(finding.carton, survey, tariff) {
      result is some(named) and not is_better(finding.carton, named.carton, survey.items, tariff)
    }
  }

  offers = offers_in(survey, tariff)
  prove every offer in offers {
    any finding in survey.findings {
      finding.verdict is :packed(_) and finding.carton == offer.carton
    }
  }

  prospects_in(survey, tariff)
    .first_where(prospect => offers.all(offer => prospect.figures.rank() < offer.figures.rank()))
}

// A packer never overpays unawares. If the order could be packed in a stocked carton that can carry
// it, then an offer is at least as good, or the page names a carton in doubt that's at least as
// good.
pub proof fn no_better_carton_goes_unmentioned(
  survey: Survey,
  tariff: Tariff,
  finding: Finding,
  blocks: [Block],
) {
  require survey.findings.has(finding)
  require is_arrangement(survey.items, finding.carton.inside, survey.padding, blocks)
  require survey.items.sum(each => each.grams) <= finding.carton.max_load
  claim (offers_in(survey, tariff).first() is some(best)
      and not is_better(finding.carton, best.carton, survey.items, tariff))
    or (contender_in(survey, tariff) is some(named)
      and not is_better(finding.carton, named.carton, survey.items, tariff))

  if finding.verdict is :too_small(_) { too_small_is_certain(survey, finding, blocks) }
}
