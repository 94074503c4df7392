import ./carton { standard_cartons }
import ./item { Item }
import ./look { Look }
import ./samples { Product, Sample }

const lunch: List<Item> = [Product.baguette.item(), Product.milk.item()]

// The best split, whether or not a single carton is better.
fn best_split(survey: Survey, settings: Settings) -> Split? {
  var look = Look(job_for(survey, settings), none)
  while not look.is_done() { look.step() }
  look.best_within(settings.most_parcels)
}

test "a split has to beat the best single carton, with the cost of its extra parcel" {
  // The Long and the Bottle come to $7.30 less than the Jumbo.
  survey = Survey(lunch, standard_cartons, 0)
  for (settings, is_split) in [
    (Settings { extra_parcel: 7.29 }, true),
    (Settings { extra_parcel: 7.30 }, false),
  ] {
    found = best_split(survey, settings)
    expect found?.cents() == 1465
    expect (recommended_split(survey, settings, found) is not none) == is_split
  }
}

test "a split for other items, cartons, padding or settings isn't recommended" {
  (survey, settings) = (Survey(lunch, standard_cartons, 0), Settings {})
  found = best_split(survey, settings)
  expect recommended_split(survey, settings, found) is not none
  heavier = [lunch[0], Item { ..lunch[1], grams: 1061 }]
  expect recommended_split(Survey(heavier, standard_cartons, 0), settings, found) is none
  expect recommended_split(Survey(lunch, standard_cartons[1..], 0), settings, found) is none
  expect recommended_split(survey, Settings { most_parcels: 3 }, found) is none
  expect recommended_split(Survey(lunch, standard_cartons, 5), settings, found) is none
}

test "no split is looked for where none is allowed, or none could be cheap enough" {
  survey = Survey(lunch, standard_cartons, 0)
  expect may_split(survey, Settings {})
  expect not may_split(survey, Settings { most_parcels: 1 })
  expect not may_split(survey, Settings { extra_parcel: 99.99 })
  expect not may_split(Survey(lunch[..1], standard_cartons, 0), Settings {})
  expect not may_split(Survey(Sample.top_up.order().items(), standard_cartons, 0), Settings {})
}
