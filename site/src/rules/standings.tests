import ./fixtures { box, carton_of, standard_tariff }

fn names_offered(items: [Item], cartons: [Carton]) -> List<Text> {
  offers_in(Survey(items, cartons, 0), standard_tariff).map(offer => offer.carton.name)
}

test "the charge ranks first, and the empty space breaks ties" {
  cartons = [
    carton_of("huge", 400, 400, 400),
    carton_of("roomy", 150, 150, 150),
    Carton { ..carton_of("snug but heavy", 100, 100, 100), grams: 700 },
    carton_of("fair", 120, 120, 120),
  ]
  expect names_offered([box(100, 100, 100, grams: 1800)], cartons)
    == ["fair", "roomy", "snug but heavy", "huge"]
}

test "a carton takes its full load, and not a gram more" {
  cartons = [carton_of("A", 100, 100, 100)]
  expect names_offered([box(50, 50, 50, grams: 5000)], cartons) == ["A"]
  expect Survey([box(50, 50, 50, grams: 5001)], cartons, 0).findings[0].verdict == :too_heavy
}

test "of two cartons in doubt at one charge the fuller is named, unless an offer is as good" {
  eggs = box(100, 100, 50, is_upright: true, is_fragile: true)
  doubtful = [carton_of("roomy", 110, 110, 110), carton_of("snug", 100, 100, 100)]
  survey = Survey([eggs, eggs], doubtful + [carton_of("wide", 200, 100, 51)], 0)
  expect prospects_in(survey, standard_tariff).map(each => (each.carton.name, each.figures.cents()))
    == [("snug", 395), ("roomy", 395)]
  expect contender_in(survey, standard_tariff)?.carton.name == "snug"

  // This one has just the charge and the volume of the snug one.
  tied = Survey([eggs, eggs], doubtful + [carton_of("wide", 200, 100, 50)], 0)
  expect contender_in(tied, standard_tariff) is none
}
