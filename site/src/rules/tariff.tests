import ./fixtures { standard_tariff }

const liter = 1_000_000

test "a dense parcel is billed by weight, rounded up to half a kilogram" {
  expect standard_tariff.quote(2000, 5 * liter).cents == 350 + 4 * 45
  quote = standard_tariff.quote(2001, 5 * liter)
  expect quote == Quote { actual_grams: 2001, bulk_grams: 1000, steps: 5, cents: 575 }
  expect quote.billed_grams() == 2500 and not quote.is_for_bulk()
}

test "a light parcel is billed by bulk" {
  expect standard_tariff.quote(300, 30 * liter).cents == 350 + 12 * 45
  quote = standard_tariff.quote(300, 30 * liter + 1)
  expect quote.billed_grams() == 6500 and quote.is_for_bulk()
}

test "a parcel whose bulk and weight are the same is billed by weight" {
  expect not standard_tariff.quote(1000, 5 * liter).is_for_bulk()
  expect standard_tariff.quote(999, 5 * liter).is_for_bulk()
}

test "the carrier's rates can be changed" {
  tariff = Tariff { per_parcel: 1.00, per_step: 0.10, divisor: 6000 }
  expect tariff.quote(300, 30 * liter).cents == 200
}
