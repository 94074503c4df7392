import ./fixtures { box }
import ./geometry { Dimensions, Side }
import ./samples

fn carton_of(name: Str, length: Side, width: Side, height: Side) -> Carton {
  Carton { name, inside: Dimensions(length, width, height), grams: 100, max_load: 5000 }
}

fn names_offered(items: [Item], cartons: [Carton]) -> List<Text> {
  Survey(items, cartons, 0).offers(Tariff {}).map(offer => offer.carton.name)
}

test "a quote counts the carton's own weight and the thickness of its walls" {
  quote = quote_for([box(50, 50, 50, grams: 950)], carton_of("A", 192, 92, 92), Tariff {})
  expect quote == Quote { actual_grams: 1050, bulk_grams: 400, steps: 3, cents: 485 }
}

test "the charge ranks first, and the empty space breaks ties" {
  cartons = [
    carton_of("huge", 400, 400, 400),
    carton_of("roomy", 150, 150, 150),
    Carton { ..carton_of("snug but heavy", 100, 100, 100), grams: 700 },
    carton_of("fair", 120, 120, 120),
  ]
  expect names_offered([box(100, 100, 100, grams: 1800)], cartons)
    == ["fair", "roomy", "snug but heavy", "huge"]
}

test "a carton that's out of stock isn't tried" {
  cartons = [Carton { ..carton_of("A", 100, 100, 100), is_stocked: false }]
  expect Survey([box(50, 50, 50)], cartons, 0).findings.is_empty()
}

test "a carton takes its full load, and not a gram more" {
  cartons = [carton_of("A", 100, 100, 100)]
  expect names_offered([box(50, 50, 50, grams: 5000)], cartons) == ["A"]
  expect Survey([box(50, 50, 50, grams: 5001)], cartons, 0).findings[0].verdict == :too_heavy
}

test "a carton that only the search gave up on isn't called too small" {
  eggs = box(100, 100, 50, is_upright: true, is_fragile: true)
  var survey =
    Survey([eggs, eggs], [carton_of("A", 100, 100, 100), carton_of("B", 100, 100, 99)], 0)
  survey.search_further(0, 30)
  survey.search_further(1, 30)
  expect survey.findings.map(finding => finding.verdict)
    == [:not_found(search.planned_tries + 30), :too_small(:too_much)]
}

test "of two cartons in doubt at one charge the fuller is named, unless an offer is as good" {
  eggs = box(100, 100, 50, is_upright: true, is_fragile: true)
  doubtful = [carton_of("roomy", 110, 110, 110), carton_of("snug", 100, 100, 100)]
  survey = Survey([eggs, eggs], doubtful + [carton_of("wide", 200, 100, 51)], 0)
  expect survey.prospects(Tariff {}).map(each => (each.carton.name, each.cents))
    == [("snug", 395), ("roomy", 395)]
  expect survey.contender(Tariff {})?.carton.name == "snug"

  // This one has just the charge and the volume of the snug one.
  tied = Survey([eggs, eggs], doubtful + [carton_of("wide", 200, 100, 50)], 0)
  expect tied.contender(Tariff {}) is none
}

test "a search that's made a few tries at a time skips none of them" {
  step = each(1, 2, 5)
  items = samples.Sample.top_up.order().items()
  mini = carton.standard_cartons[0]
  var first_hit = 0
  while search.find_packing(items, mini.inside, 0, first_hit, first_hit + 1) is none {
    first_hit += 1
  }

  expect first_hit >= search.planned_tries

  var survey = Survey(items, [mini], 0)
  var made = search.planned_tries
  while made <= first_hit {
    expect survey.findings[0].verdict == :not_found(made)
    survey.search_further(0, step)
    made += step
  }

  expect survey.findings[0].verdict is :packed(_)
}

test "the standard cartons have different names, and go from small to large" {
  volumes = carton.standard_cartons.map(each => each.inside.volume())
  expect volumes == volumes.sorted()
  expect Set.of(carton.standard_cartons.map(each => each.name)).size == volumes.size
}
