// What is known about each stocked carton for one order: it's packed, in doubt or ruled out.
import ./carton { Carton }
import ./geometry { Block }
import ./item { Item, total_grams }
import ./obstacle { Obstacle, blocks_the_way, find_obstacle, is_unobstructed }
import ./packing { Packing, is_arrangement, keeps_rules }
import ./padding { Padding }
import ./pair { is_packable_pair }
import ./search

pub type Verdict =
  | packed(Packing)
  | not_found(tries: Size)  // A packing may exist, but none of these tries found it.
  | too_small(Obstacle)
  | too_heavy

pub data Finding { carton: Carton, verdict: Verdict }

pub spec fn is_true_of(finding: Finding, items: [Item], padding: Padding) -> Bool {
  carton = finding.carton
  is_light_enough = items.sum(each => each.grams) <= carton.max_load
  may_have_room = is_unobstructed(items, carton.inside, padding)
  match finding.verdict {
    :packed(found) => found.items == items
      and found.room == carton.inside
      and found.padding == padding
      and is_light_enough
    :not_found(tries) => is_light_enough
      and may_have_room
      and not is_packable_pair(items, carton.inside, padding)
      and tries >= search.planned_tries
      and search.all_miss(items, carton.inside, padding, 0, tries)
    :too_small(reason) => blocks_the_way(reason, items, carton.inside, padding)
    :too_heavy => may_have_room and not is_light_enough
  }
}

pub type Survey {
  pub readonly items: List<Item>,
  pub readonly padding: Padding,
  pub readonly findings: List<Finding>,
}
  claim every finding in @findings {
    finding.carton.is_stocked and is_true_of(finding, @items, @padding)
  }

pub fn Survey.new(items: [Item], cartons: [Carton], padding: Padding) -> Survey {
  claim result.items == items and result.padding == padding
  claim result.cartons() == cartons.filter(each => each.is_stocked)

  stocked = cartons.filter(each => each.is_stocked)
  Survey {
    items,
    padding,
    findings: stocked.map(each => Finding { carton: each, verdict: judge(items, each, padding) }),
  }
}

pub fn Survey.cartons(self) -> List<Carton> { @findings.map(finding => finding.carton) }

fn judge(items: [Item], candidate: Carton, padding: Padding) -> Verdict {
  claim is_true_of(Finding { carton: candidate, verdict: result }, items, padding)

  if find_obstacle(items, candidate.inside, padding) is some(reason) { return :too_small(reason) }
  if total_grams(items) > candidate.max_load { return :too_heavy }
  search_in(items, candidate, padding, 0, search.planned_tries)
}

fn search_in(items: [Item], candidate: Carton, padding: Padding, from: Size, to: Size) -> Verdict {
  found = search.find_packing(items, candidate.inside, padding, from, to) else return :not_found(to)
  :packed(found)
}

// Makes more tries in one carton, if it's still in doubt.
pub fn Survey.search_further(edit self, position: Size, more_tries: Size) {
  require position < @findings.size
  claim @items == old @items and @padding == old @padding and @cartons() == old @cartons()
  claim every i, before in old @findings {
    if i != position or before.verdict is not :not_found(_) { @findings[i] == before }
  }

  // The carton is packed if any of the next tries works, and otherwise they're all counted.
  claim if old @findings[position].verdict is :not_found(made) {
    after = @findings[position]
    if search.all_miss(@items, after.carton.inside, @padding, made, made + more_tries) {
      after.verdict is :not_found(counted) and counted == made + more_tries
    } else {
      after.verdict is :packed(_)
    }
  }

  :not_found(tries) = @findings[position].verdict else return
  verdict = search_in(@items, @findings[position].carton, @padding, tries, tries + more_tries)
  @findings[position].verdict = verdict
}

// Whether the two are about the very same items, cartons and padding, down to each size and mark.
pub fn Survey.has_subject_of(self, other: Survey) -> Bool {
  @items == other.items and @padding == other.padding and @cartons() == other.cartons()
}

// What a harder search has found counts only while the items, cartons and padding are the same.
pub fn best_known(first: Survey, harder: Survey?) -> Survey {
  claim result.items == first.items and result.cartons() == first.cartons()
  claim result.padding == first.padding
  claim result == first or harder == result
  claim if harder is some(other) {
    if other.items == first.items
        and other.padding == first.padding
        and other.cartons() == first.cartons() {
      result == other
    }
  }

  // A packing that was found for an earlier order is never shown, unless it suits this one too.
  claim every finding in result.findings {
    if finding.verdict is :packed(found) {
      keeps_rules(first.items, finding.carton.inside, first.padding, found.blocks)
    }
  }

  if harder is some(other) and other.has_subject_of(first) { return other }
  first
}

// A packer is never told that a carton is too small when the order could be packed in it.
pub proof fn too_small_is_certain(survey: Survey, finding: Finding, blocks: [Block]) {
  require survey.findings.has(finding) and finding.verdict is :too_small(_)
  claim not is_arrangement(survey.items, finding.carton.inside, survey.padding, blocks)

  if finding.verdict is :too_small(reason) {
    obstacle.obstacle_leaves_no_packing(
      reason, survey.items, finding.carton.inside, survey.padding, blocks,
    )
  }
}

// Two items are packed in every stocked carton that can carry them and has a packing for them.
pub proof fn two_items_are_never_missed(survey: Survey, finding: Finding, blocks: [Block]) {
  require survey.findings.has(finding) and survey.items.size == 2
  require keeps_rules(survey.items, finding.carton.inside, survey.padding, blocks)
  require survey.items.sum(each => each.grams) <= finding.carton.max_load
  claim finding.verdict is :packed(_)

  prove blocks == [blocks[0], blocks[1]]

  if finding.verdict is :too_small(_) { too_small_is_certain(survey, finding, blocks) }
}
