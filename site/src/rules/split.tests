import ./carton { standard_cartons }
import ./fixtures { box, job_of }
import ./search

const mini = standard_cartons[0]
const shoebox = standard_cartons[1]
const can = box(75, 75, 80, grams: 2500)
const bar = box(300, 50, 50, grams: 3600)

fn load(used: Carton, items: [Item]) -> Load {
  found = search.find_packing(items, used.inside, 0, 0, search.planned_tries)
  Load { carton: used, packing: found else panic("it doesn't fit") }
}

fn small_job(items: [Item]) -> Job { job_of(items, cartons: [mini, shoebox]) }

test "a split's parcels are charged one by one, and the dearest comes first" {
  loads = [load(mini, [can]), load(shoebox, [bar]), load(mini, [can, can])]
  made = Split.checked(small_job([can, can, can, bar]), loads) else panic("it's refused")
  expect made.parcels.map(parcel => parcel.figures.cents()) == [845, 710, 620]
  expect made.cents() == 2175 and made.rank().cost == 2375
}

test "a split ranks by its cost, then by fewer parcels, and then by less empty space" {
  job = small_job([])
  ranks = [
    job.rank_of(799, 3, 90), job.rank_of(1000, 1, 80), job.rank_of(900, 2, 60),
    job.rank_of(900, 2, 70),
  ]
  expect ranks.map(rank => rank.cost) == [999, 1000, 1000, 1000]
  for i in 1..ranks.size { expect ranks[i - 1] < ranks[i] }
}

test "a split that leaves out, repeats or swaps an item is refused" {
  loads = [load(mini, [can, can]), load(shoebox, [bar])]
  expect Split.checked(small_job([can, bar, can]), loads) is not none
  other_orders: List<List<Item>> = [
    [can, can, can, bar],
    [can, bar],
    [can, bar, bar],
    [can, can, bar, box(9, 9, 9)],
  ]
  for items in other_orders { expect Split.checked(small_job(items), loads) is none }
}

test "a parcel that's empty, overloaded, or in the wrong carton is refused" {
  wrong = each(
    load(mini, []),
    load(mini, [can, can, box(9, 9, 9, grams: 1)]),
    load(standard_cartons[2], [can]),
    Load { ..load(shoebox, [can]), carton: mini },
  )
  expect Split.checked(small_job(wrong.packing.items + [bar]), [wrong, load(shoebox, [bar])])
    is none
}

test "a split has from two parcels up to the most that are allowed" {
  count = each(1..=5)
  made = Split.checked(small_job(List.filled(count, can)), List.filled(count, load(mini, [can])))
  expect (made is not none) == (2 <= count <= 4)
}

test "a parcel that was packed for another padding is refused" {
  job = Job { ..small_job([can, bar]), padding: 5 }
  expect Split.checked(job, [load(mini, [can]), load(shoebox, [bar])]) is none
}
