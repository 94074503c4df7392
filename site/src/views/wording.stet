// What the page says about a carton or a change, and why.
import ../rules/impasse { Impasse }
import ../rules/item { Item, total_grams, total_volume }
import ../rules/job { Job }
import ../rules/obstacle { Obstacle }
import ../rules/order { Refusal, max_items }
import ../rules/padding { Padding }
import ../rules/split { Split }
import ../rules/survey { Finding, Verdict }
import ./units

pub table Outcome | label: Str            | tone: Literal {
  fits            | "Fits"                | "success"
  not_found       | "No packing found"    | "warning"
  too_heavy       | "Too heavy for it"    | "danger"
  too_small       | "Certainly too small" | "danger"
}

pub fn outcome_of(verdict: Verdict) -> Outcome {
  match verdict {
    :packed(_) => :fits
    :not_found(_) => :not_found
    :too_heavy => :too_heavy
    :too_small(_) => :too_small
  }
}

// Why a carton isn't offered.
pub fn reason_for(finding: Finding, items: [Item], padding: Padding) -> Text {
  match finding.verdict {
    :packed(_) => ""
    :not_found(tries) => "None of {tries.with_commas()} tries worked, but it may still fit."
    :too_heavy => {
      (load, limit) = (units.weight(total_grams(items)), units.weight(finding.carton.max_load))
      "The items weigh {load}, and it carries {limit}."
    }
    :too_small(reason) => describe(reason, items, finding.carton.inside.volume(), padding)
  }
}

fn describe(reason: Obstacle, items: [Item], capacity: Int, padding: Padding) -> Text {
  padded = "with {units.length(padding)} of padding"
  match reason {
    :too_long(long) => "{long.name} won't go in square to the walls."
    :too_tall(tall) => "{tall.name} won't go in upright and square to the walls."
    :clash(a, b) => "There's no room for {pair_of(a, b)}, square to the walls."
    :cramped(fragile) => "{fragile.name} won't go in {padded}, square to the walls."
    :crowded(a, b) => "There's no room for {pair_of(a, b)} {padded}, square to the walls."
    :too_much => {
      (needed, held) = (units.liters(total_volume(items)), units.liters(capacity))
      if needed == held {
        return "The items need a little more than the {held} that it holds."
      }

      "The items need {needed}, and it holds {held}."
    }
  }
}

fn pair_of(a: Item, b: Item) -> Text {
  if a == b { "two of {a.name}" } else { "both {a.name} and {b.name}" }
}

pub fn why_unsendable(reason: Impasse, job: Job) -> Text {
  parcels = job.most_parcels
  match reason {
    :too_large(large) => {
      how = if large.is_upright { "upright and square" } else { "square" }
      "{large.name} won't go in any stocked carton, {how} to the walls."
    }
    :too_dense(heavy) => "{heavy.name} weighs {units.weight(heavy.grams)}, and no stocked carton that holds it can carry that."
    :cramped(fragile) => {
      room = "room for it with {units.length(job.padding)} of padding"
      "No stocked carton that can carry {fragile.name} has {room}, square to the walls."
    }
    :overweight(strongest) => {
      load = units.weight(total_grams(job.items))
      limit = units.weight(parcels * strongest.max_load)
      "The items weigh {load}, and {parcels} of the {strongest.name}, the strongest carton, carry {limit}."
    }
    :oversize(largest) => {
      needed = units.liters(total_volume(job.items))
      held = units.liters(parcels * largest.inside.volume())
      cartons = "{parcels} of the {largest.name}, the largest carton,"
      if needed == held {
        return "The items need a little more than the {held} that {cartons} hold."
      }

      "The items need {needed}, and {cartons} hold {held}."
    }
  }
}

pub fn explain(refusal: Refusal) -> Text {
  match refusal {
    :too_many => "An order can have {max_items} items at most."
    :name_taken => "The order already has a different item with that name."
    :no_such_line => "That item has been taken out of the order."
  }
}

// As in "Family, Long and Pantry".
pub fn cartons_of(split: Split) -> Text {
  names = split.parcels.map(parcel => parcel.carton.name)
  "{names[..names.size - 1].join(", ")} and {names[names.size - 1]}"
}

// The letter that stands for an order's line in the pictures: A to Z, and then AA.
pub fn letter(position: Size) -> Text {
  last = "{Char(u8('A' + position % 26))}"
  if position < 26 { last } else { letter(position / 26 - 1) + last }
}

expect [0, 25, 26, 59].map(n => letter(Size(n))) == ["A", "Z", "AA", "BH"]
