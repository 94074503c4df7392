import ./carton { standard_cartons }
import ./standings { offers_in }
import ./survey { Survey }
import ./tariff { Tariff }

test "every made-up order goes into some standard carton" {
  for sample in Sample.all {
    expect not offers_in(Survey(sample.order().items(), standard_cartons, 0), Tariff {}).is_empty()
  }
}

test "a surprise order has from four to eight lines" (seed: Int) {
  expect 4 <= surprise(seed).lines.size <= 8
}
