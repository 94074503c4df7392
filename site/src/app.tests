// The page as a whole: at a first visit, on a phone, in print and under random use.
import test_tabs { css, open_tab }
import ./pages { add_grocery, charge_shown, line, open_with, summary, trays, verdict }
import ./rules/fixtures { box }

with test_tabs

test "README.md's example runs as it's shown" {
  tab = open_tab("/")
  tab.click("Clear")
  add_grocery(tab, "baguette")
  expect verdict(tab) == "Use the Long carton" and charge_shown(tab) == 8.00
  add_grocery(tab, "milk")
  expect verdict(tab) == "Use 2 cartons: Long and Bottle"
  expect summary(tab) == "It costs $14.65 in all, which is $7.30 less than the Jumbo."
  expect tab.texts(css(".finalist .identity b, .finalist .price b")) == ["Jumbo", "$21.95"]
  expect [".picks", ".layer", ".stage"].all(part => tab.count(css(".parcel {part}")) == 2)
}

test "the page fits a phone, even with the longest name" {
  tab = open_with([line("W".repeat(40), 2, box(100, 100, 100)), trays()])
  tab.resize(360, 740)
  expect not tab.overflows_horizontally(css("html"))
}

test "a printout has the open carton's size and layers, and none of the controls" {
  tab = open_with([trays()])
  tab.click("Show the packing in Jumbo")
  tab.set_printing(true)
  expect tab.is_visible("Packing the Jumbo carton")
    and tab.texts(css(".instructions b")) == ["2 × Tray"]
  expect tab.texts(css(".sheet .size")) == ["60 × 40 × 40 cm"]
  expect not tab.is_visible("Use the Long carton") and not tab.is_visible("Print")
  tab.set_printing(false)
  expect tab.is_visible("Use the Long carton") and tab.is_visible("Print")
}

test "random clicking and typing never breaks the page" {
  set_time_limit(120s)
  open_with([trays()]).run_random_steps(150)
}
