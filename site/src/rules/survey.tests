import ./fixtures { box, carton_of }
import ./samples

test "a carton that's out of stock isn't tried" {
  cartons = [Carton { ..carton_of("A", 100, 100, 100), is_stocked: false }]
  expect Survey([box(50, 50, 50)], cartons, 0).findings.is_empty()
}

test "a carton that only the search gave up on isn't called too small" {
  eggs = box(100, 100, 50, is_upright: true, is_fragile: true)
  var survey =
    Survey([eggs, eggs], [carton_of("A", 100, 100, 100), carton_of("B", 100, 100, 99)], 0)
  survey.search_further(0, 30)
  survey.search_further(1, 30)
  expect survey.findings.map(finding => finding.verdict)
    == [:not_found(search.planned_tries + 30), :too_small(:too_much)]
}

test "a search that's made a few tries at a time skips none of them" {
  step = each(1, 2, 5)
  items = samples.Sample.top_up.order().items()
  mini = carton.standard_cartons[0]
  var first_hit = 0
  while search.find_packing(items, mini.inside, 0, first_hit, first_hit + 1) is none {
    first_hit += 1
  }

  expect first_hit >= search.planned_tries

  var survey = Survey(items, [mini], 0)
  var made = search.planned_tries
  while made <= first_hit {
    expect survey.findings[0].verdict == :not_found(made)
    survey.search_further(0, step)
    made += step
  }

  expect survey.findings[0].verdict is :packed(_)
}
