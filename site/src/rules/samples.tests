import ./carton { standard_cartons }
import ./fixtures { standard_tariff }
import ./standings { offers_in }
import ./survey { Survey }

test "every made-up order goes into some standard carton" {
  for sample in Sample.all {
    expect not offers_in(Survey(sample.order().items(), standard_cartons, 0), standard_tariff)
      .is_empty()
  }
}

test "a surprise order has from four to eight lines" (seed: Int) {
  expect 4 <= surprise(seed).lines.size <= 8
}
