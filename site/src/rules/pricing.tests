import ./fixtures { box, carton_of, standard_tariff }

test "a quote counts the carton's own weight and the thickness of its walls" {
  figures = figures_for([box(50, 50, 50, grams: 950)], carton_of("A", 192, 92, 92), standard_tariff)
  expect figures.quote == Quote { actual_grams: 1050, bulk_grams: 400, steps: 3, cents: 485 }
  expect figures.empty == 192 * 92 * 92 - 50 * 50 * 50
}
