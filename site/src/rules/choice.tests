import ./carton { standard_cartons }
import ./item { Item }
import ./look { Look }
import ./samples { Product, Sample }

const lunch: List<Item> = [Product.baguette.item(), Product.milk.item()]

// The best split, whether or not a single carton is better.
fn best_split(known: Survey, rates: Tariff) -> Split? {
  var looking = Look(job_for(known, rates), none)
  while not looking.is_done() { looking.step() }
  looking.best_within(rates.most_parcels)
}

test "a split has to beat the best single carton, with the cost of its extra parcel" {
  // The Long and the Bottle come to $7.30 less than the Jumbo.
  known = Survey(lunch, standard_cartons, 0)
  for (rates, is_split) in [
    (Tariff { extra_parcel: 7.29 }, true),
    (Tariff { extra_parcel: 7.30 }, false),
  ] {
    found = best_split(known, rates)
    expect found?.cents() == 1465
    expect (recommended_split(known, rates, found) is not none) == is_split
  }
}

test "a split for other items, cartons or rates isn't recommended" {
  (known, rates) = (Survey(lunch, standard_cartons, 0), Tariff {})
  found = best_split(known, rates)
  expect recommended_split(known, rates, found) is not none
  heavier = [lunch[0], Item { ..lunch[1], grams: 1061 }]
  expect recommended_split(Survey(heavier, standard_cartons, 0), rates, found) is none
  expect recommended_split(Survey(lunch, standard_cartons[1..], 0), rates, found) is none
  expect recommended_split(known, Tariff { most_parcels: 3 }, found) is none
}

test "no split is looked for where none is allowed, or none could be cheap enough" {
  known = Survey(lunch, standard_cartons, 0)
  expect may_split(known, Tariff {})
  expect not may_split(known, Tariff { most_parcels: 1 })
  expect not may_split(known, Tariff { extra_parcel: 99.99 })
  expect not may_split(Survey(lunch[..1], standard_cartons, 0), Tariff {})
  expect not may_split(Survey(Sample.top_up.order().items(), standard_cartons, 0), Tariff {})
}
