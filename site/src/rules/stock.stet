// A distribution center's catalog of cartons, and its carrier's rates.
import json { Json }
import ./carton { Carton, standard_cartons }
import ./tariff { Tariff }

// Every stocked carton is searched at every change, so there's a limit.
pub const max_cartons = 24

pub type Refusal = too_many | name_taken

// A carton is known by its name.
pub type Stock { pub readonly cartons: List<Carton>, pub rates: Tariff }
  claim @cartons.size <= max_cartons
  // allow(slow-guard): There are two dozen cartons at most.
  claim every i in 0..@cartons.size {
    every j in 0..i { @cartons[i].name != @cartons[j].name }
  }

pub Stock is Json

pub fn Stock.empty() -> Stock { Stock { cartons: [], rates: Tariff {} } }

pub fn Stock.standard() -> Stock {
  var stock = Stock.empty()
  for each in standard_cartons {
    stock.add(each) catch _ { panic("a standard carton is refused") }
  }

  stock
}

// The catalog goes from small to large.
pub fn Stock.add(edit self, added: Carton) {
  claim if succeeds { @cartons.has(added) } else { identical(self, old self) }

  if @cartons.any(other => other.name == added.name) { fail Refusal.name_taken }
  if @cartons.size == max_cartons { fail Refusal.too_many }
  larger = @cartons.find_where(other => other.inside.volume() > added.inside.volume())
  @cartons.insert(larger else @cartons.size, added)
}

pub fn Stock.remove(edit self, name: Str) { @cartons.retain(each => each.name != name) }

pub fn Stock.set_stocked(edit self, name: Str, is_stocked: Bool) {
  position = @cartons.find_where(each => each.name == name) else return
  @cartons[position].is_stocked = is_stocked
}
