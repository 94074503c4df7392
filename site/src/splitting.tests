// Which split the page recommends, and how it shows it.
import test_tabs { BrowserTab, css, role, wait }
import ./pages {
  charge_shown, grocery, line, looking, open_with, change_setting, split_total, summary, variables,
  verdict,
}
import ./rules/fixtures { box }
import ./rules/order { Line }
import ./rules/settings { ParcelLimit, Settings }

with test_tabs

const extra_parcel = "Cost of an extra parcel ($)"

fn open_lunch() -> BrowserTab { open_with([grocery(:baguette, 1), grocery(:milk, 1)]) }

// What to pick for each parcel, and its charge.
fn parcels(tab: BrowserTab) -> List<Text> {
  List.filled_by(tab.count(css(".parcel")), i => {
    parcel = ".parcel:nth-child({i + 1})"
    tab.texts(css("{parcel} .figures b, {parcel} .picks li")).join(", ")
  })
}

test "a baguette and a milk go in two cartons, each with its own figures and pictures" {
  tab = open_lunch()
  expect verdict(tab) == "Use 2 cartons: Long and Bottle"
  expect summary(tab) == "It costs $14.65 in all, which is $7.30 less than the Jumbo."
  expect parcels(tab) == ["$8.00, A 1 × Baguette", "$6.65, B 1 × Milk"]
  expect tab.texts(css(".parcel h3"))
    == ["Parcel 1 of 2", "Packing the Long carton", "Parcel 2 of 2", "Packing the Bottle carton"]
  expect tab.texts(css(".figures span"))
    == ["580 g with carton", "18.6 L empty (90%)", "1.3 kg with carton", "14.5 L empty (92%)"]
  expect tab.texts(css(".identity small"))
    == ["Parcel 1 · $8.00", "Parcel 2 · $6.65", "60 × 40 × 40 cm"]
  expect tab.texts(css(".price b")) == ["$14.65", "$21.95"]
  expect tab.texts(css(".price small")) == ["In all", "Best single"]

  // The milk is alone in its parcel, but has the letter and the color of the order's second line.
  expect tab.texts(css(".layer text")) == ["A", "B"] and tab.texts(css(".solid .lid")) == ["A", "B"]
  for drawn in [".picks .tag", ".piece", ".solid"] {
    expect variables(tab, ".parcel:nth-child(2) {drawn}", ["hue"])
      == variables(tab, ".line:nth-child(2) .tag", ["hue"])
  }
}

test "a single carton still opens, from its card or the table, and the split opens again" {
  tab = open_lunch()
  _ = verdict(tab)
  tab.click(each(css(".identity b", text: "Jumbo"), "Show the packing in Jumbo"))
  expect tab.is_visible("Packing the Jumbo carton") and parcels(tab).is_empty()
  expect tab.texts(css(".bill p")) == ["Billed by bulk as 20.5 kg, for $21.95."]
  expect verdict(tab) == "Use 2 cartons: Long and Bottle"
  tab.click(css(".shipment"))
  expect parcels(tab).size == 2
}

test "a split's printout has every parcel, with its carton's size" {
  tab = open_lunch()
  _ = verdict(tab)
  expect tab.count("Print") == 1
  tab.set_printing(true)
  expect tab.texts(css(".parcel > header h3")) == ["Parcel 1 of 2", "Parcel 2 of 2"]
  expect tab.texts(css(".size")) == ["65 × 20 × 16 cm", "25 × 18 × 35 cm"]
  expect parcels(tab) == ["$8.00, A 1 × Baguette", "$6.65, B 1 × Milk"]
  expect tab.texts(css("h2, button")).is_empty()
}

test "a split uses only what's in stock" {
  tab = open_lunch()
  _ = verdict(tab)
  tab.click("Cartons and rates")
  tab.click("Bottle is in stock")
  tab.click("Done")
  expect verdict(tab) == "Use 2 cartons: Big cube and Long"
  expect parcels(tab) == ["$8.90, B 1 × Milk", "$8.00, A 1 × Baguette"]
  expect summary(tab) == "It costs $16.90 in all, which is $5.05 less than the Jumbo."
}

test "the cost of an extra parcel counts in choosing, but in no figure" {
  tab = open_lunch()
  change_setting(tab, extra_parcel, "7.30")
  expect verdict(tab) == "Use the Jumbo carton"
  change_setting(tab, extra_parcel, "7.29")
  expect verdict(tab) == "Use 2 cartons: Long and Bottle"
  expect summary(tab) == "It costs $14.65 in all, which is $7.30 less than the Jumbo."
  change_setting(tab, "Most parcels", "1")
  expect verdict(tab) == "Use the Jumbo carton" and parcels(tab).is_empty()
}

test "a line is divided between two cartons of one size" {
  tab = open_with([grocery(:eggs, 6)])
  expect verdict(tab) == "Use 2 cartons: Flat and Flat"
  expect parcels(tab) == ["$6.20, A 3 × Dozen eggs", "$6.20, A 3 × Dozen eggs"]
  expect summary(tab) == "It costs $12.40 in all, which is $9.55 less than the Jumbo."
}

test "an order that no single carton takes is split, and a tie goes to fewer parcels" {
  tab = open_with([grocery(:baguette, 1), grocery(:cake, 3)])
  for cost in ["1.00", "0.10"] {
    change_setting(tab, extra_parcel, cost)
    expect verdict(tab) == "Use 2 cartons: Jumbo and Pantry" and tab.count(role(:tab)) == 1
    expect summary(tab) == "It costs $29.05 in all. No single carton is offered."
    expect parcels(tab)
      == ["$21.95, A 1 × Baguette, B 2 × Birthday cake", "$7.10, B 1 × Birthday cake"]
  }

  change_setting(tab, extra_parcel, "0.09")
  expect verdict(tab) == "Use 3 cartons: Family, Long and Pantry"
  expect summary(tab) == "It costs $28.95 in all. No single carton is offered."
  expect parcels(tab)
    == ["$13.85, B 2 × Birthday cake", "$8.00, A 1 × Baguette", "$7.10, B 1 × Birthday cake"]
}

test "heavy orders are split, up to the most parcels allowed" {
  set_time_limit(120s)
  tab = open_with([grocery(:cola, 15)])
  expect verdict(tab) == "Use 2 cartons: Grocer and Grocer"
  expect parcels(tab) == ["$19.70, A 8 × Cola six-pack", "$17.45, A 7 × Cola six-pack"]
  expect summary(tab).starts_with("It costs $37.15 in all")

  sixty = open_with([grocery(:cola, 60)])
  change_setting(sixty, "Most parcels", "5")
  expect verdict(sixty).starts_with("Use 5 cartons") and sixty.count(css(".solid")) == 60
}

// How many parcels are recommended at this setting, and their charge with $1 for each extra one.
fn recommended_at(most_parcels: ParcelLimit, lines: [Line]) -> (Int, Int) {
  tab = open_with(lines, settings: Settings { most_parcels })
  expect verdict(tab).starts_with("Use ")
  count = tab.count(css(".parcel"))
  (count, charge_shown(tab, of: split_total).units + 100 * (count - 1))
}

test "two parcels that are found with room for three are found with room for two" {
  set_time_limit(120s)
  most_parcels = ParcelLimit(each(2..=6))
  (count, cents) = recommended_at(most_parcels, [
    grocery(:paper_towels, 7), grocery(:spaghetti, 5), grocery(:baguette, 8), grocery(:candles, 7),
    grocery(:milk, 6),
  ])
  expect count <= most_parcels and cents <= 2995 + 100
}

test "four parcels that are found with room for six are found with room for four, but not for three" {
  set_time_limit(120s)
  most_parcels = ParcelLimit(each(3..=6))
  (count, cents) = recommended_at(most_parcels, [
    grocery(:yogurt, 1), grocery(:baguette, 8), grocery(:eggs, 8), grocery(:flour, 7),
    grocery(:sponges, 6), grocery(:tuna, 1),
  ])
  expect count <= most_parcels and cents <= if most_parcels == 3 { 5775 + 200 } else { 5000 + 300 }
}

test "nine cakes go in five parcels" {
  tab = open_with([grocery(:cake, 9)])
  change_setting(tab, "Most parcels", "5")
  expect verdict(tab) == "Use 5 cartons: Family, Family, Family, Family and Pantry"
  expect summary(tab).starts_with("It costs $62.50 in all")
}

test "single cartons come first, and one that's opened meanwhile stays open" {
  tab = open_lunch()
  expect tab.is_visible(looking) and tab.is_visible("Use the Jumbo carton")
  tab.click("Show the packing in Jumbo")
  expect verdict(tab) == "Use 2 cartons: Long and Bottle"
  expect tab.is_visible("Packing the Jumbo carton")
}

test "the page doesn't say that no split was found while it's still looking" {
  tab = open_with([grocery(:cola, 15)])
  expect tab.is_visible(looking)
    and tab.texts(css("#finalists h2")) == ["No single carton to offer"]
}

test "a split goes as soon as the order, the catalog or the rates change" {
  tab = open_lunch()
  tab.click("Cartons and rates")
  tab.click("Mini is in stock")
  tab.click("Done")
  expect verdict(tab) == "Use 2 cartons: Long and Bottle"

  (key, before, after, heading) = each(
    ("order", "1060", "9000", "Use 2 cartons: Bottle and Long"),
    ("order", "Milk", "Kefir", "Use 2 cartons: Long and Bottle"),
    ("stock", `"height":350`, `"height":200`, "Use 2 cartons: Big cube and Long"),
    ("stock", "3.50", "3.60", "Use 2 cartons: Long and Bottle"),
  )
  saved = tab.stored(:local, key) else panic("nothing was saved")
  tab.store(:local, key, saved.replace(before, after))
  expect tab.is_visible(looking) and tab.count(css(".parcel, .shipment")) == 0
  expect verdict(tab) == heading
}

test "a look for a split that's overtaken by a change leaves no trace" {
  tab = open_with([grocery(:cola, 15), grocery(:beans, 9), grocery(:wine, 3)])
  wait(3ms)
  expect tab.is_visible(looking)
  tab.click("Top-up")
  always(
    () => tab.is_visible("Use the Shoebox carton") and not tab.is_visible(looking),
    () => wait(1s),
  )
  tab.click("Undo")
  expect verdict(tab).starts_with("Use 2 cartons")
}

test "a split of six parcels fits a phone, even with the longest name" {
  tab = open_with([line("W".repeat(40), 6, box(500, 350, 350))])
  change_setting(tab, "Most parcels", "6")
  expect verdict(tab).starts_with("Use 6 cartons")
  tab.resize(360, 740)
  expect not tab.overflows_horizontally(css("html"))
}

test "random clicking and typing never breaks a page that has a split" {
  set_time_limit(120s)
  tab = open_lunch()
  _ = verdict(tab)
  tab.run_random_steps(100)
}
