// A distribution center's catalog of cartons, and its settings.
import json { Json }
import ./carton { Carton, standard_cartons }
import ./settings { Settings }

// Every stocked carton is searched at every change, so there's a limit.
pub const max_cartons = 24

pub type Refusal = too_many | name_taken

// A carton is known by its name.
pub type Stock { pub readonly cartons: List<Carton>, pub settings: Settings }
  claim @cartons.size <= max_cartons
  // allow(slow-guard): There are two dozen cartons at most.
  claim every i in 0..@cartons.size {
    every j in 0..i { @cartons[i].name != @cartons[j].name }
  }

// The catalogs that are in people's browsers have the settings under "rates".
pub Stock is Json { settings as "rates" }

pub fn Stock.empty() -> Stock { Stock { cartons: [], settings: Settings {} } }

pub fn Stock.standard() -> Stock {
  var stock = Stock.empty()
  for each in standard_cartons {
    stock.add(each) catch _ { panic("a standard carton is refused") }
  }

  stock
}

// The catalog goes from small to large.
pub fn Stock.add(edit self, added: Carton) {
  claim if succeeds { @cartons.has(added) } else { identical(self, old self) }
  claim succeeds
    == (old @cartons.size < max_cartons and (old @cartons).all(other => other.name != added.name))

  // The other cartons stay as they were, in their order, and so do the settings.
  claim if succeeds {
    @cartons.filter(other => other.name != added.name) == old @cartons
  }

  claim @settings == old @settings
  claim if goes_from_small_to_large(old @cartons) { goes_from_small_to_large(@cartons) }

  if @cartons.any(other => other.name == added.name) { fail Refusal.name_taken }
  if @cartons.size == max_cartons { fail Refusal.too_many }
  larger = @cartons.find_where(other => other.inside.volume() > added.inside.volume())
  @cartons.insert(larger else @cartons.size, added)
}

spec fn goes_from_small_to_large(cartons: [Carton]) -> Bool {
  every i in 1..cartons.size { cartons[i - 1].inside.volume() <= cartons[i].inside.volume() }
}

pub fn Stock.remove(edit self, name: Str) {
  claim @cartons == old @cartons.filter(each => each.name != name) and @settings == old @settings

  @cartons.retain(each => each.name != name)
}

pub fn Stock.set_stocked(edit self, name: Str, is_stocked: Bool) {
  claim @cartons.size == old @cartons.size and @settings == old @settings
  claim every i, before in old @cartons {
    @cartons[i] == if before.name == name { Carton { ..before, is_stocked } } else { before }
  }

  position = @cartons.find_where(each => each.name == name) else return
  @cartons[position].is_stocked = is_stocked
}
