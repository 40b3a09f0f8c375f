// Who draws each panel of a new wall. The artists take turns, and then trade to even their shares.
import ./dealing { Panel }
import ./geometry { Slot }

pub fn has_panel_beside(panels: [Panel], artist: Str, slot: Slot) -> Bool {
  panels.any(panel => panel.slot.touches(slot) and panel.artist == artist)
}

spec fn keeps_artists_apart(panels: [Panel]) -> Bool {
  every a in panels {
    every b in panels {
      if a.slot.touches(b.slot) { a.artist != b.artist }
    }
  }
}

// Gives each slot to the least busy artist who has none of its neighbors, taking turns in a tie.
// The slots come in reading order, so at most two of a slot's neighbors are taken before it. Gaps
// in the wall can leave the shares uneven, so the artists then trade.
pub fn assign(slots: [Slot], artists: [Text]) -> List<Panel> {
  require artists.size >= 2
  claim result.size == slots.size
  claim every at, panel in result { panel.slot == slots[at] and panel.status is :waiting }
  claim keeps_artists_apart(result)

  var panels = List<Panel>(), loads = List.filled(artists.size, 0), next_in_turn = 0
  for slot in slots {
    var chosen: Int? = none
    for step in 0..artists.size {
      at = (next_in_turn + step) % artists.size

      // Two artists have to keep to a checkerboard, or they could be out of step where they meet
      // again beyond a window.
      if artists.size == 2 and at != (slot.column + slot.row) % 2 { continue }
      if chosen is some(best) and loads[best] <= loads[at] { continue }
      if not has_panel_beside(panels, artists[at], slot) { chosen = at }
    }

    least_busy = chosen else panic("every artist has a neighboring panel")
    loads[least_busy] += 1
    next_in_turn = least_busy + 1
    panels.push(Panel { slot, artist: artists[least_busy] })
  }

  even_out(edit panels, artists)
  panels
}

// Trades until no two artists could bring their shares any closer. That has to come, since each
// trade lowers the sum of the shares' squares.
fn even_out(edit panels: [Panel], artists: [Text]) {
  proved require keeps_artists_apart(panels)
  claim keeps_artists_apart(panels) and differ_only_in_artists(old panels, panels)

  while trade_once(edit panels, artists) {}
}

fn trade_once(edit panels: [Panel], artists: [Text]) -> Bool {
  proved require keeps_artists_apart(panels)
  claim keeps_artists_apart(panels) and differ_only_in_artists(old panels, panels)

  shares = artists.map(artist => panels.count(panel => panel.artist == artist))
  for first, larger in shares {
    for second, smaller in shares {
      if larger - smaller >= 2 and trade(edit panels, artists[first], artists[second]) {
        return true
      }
    }
  }

  false
}

// Brings two artists' shares as close as they can be. Returns false if they already were.
//
// Their panels fall into patches, within which each is joined to the next by an edge. The two
// alternate across a patch, so they can only trade by swapping all of it.
fn trade(edit panels: [Panel], first: Str, second: Str) -> Bool {
  proved require keeps_artists_apart(panels)
  claim keeps_artists_apart(panels) and differ_only_in_artists(old panels, panels)

  patches = patches_of(panels, first, second)
  var leads = List.filled(panels.size, 0)
  for at, panel in panels {
    if panel.artist == first { leads[patches[at]] += 1 }
    if panel.artist == second { leads[patches[at]] -= 1 }
  }

  swapped = Set.of(best_swaps(leads))
  for at in 0..panels.size {
    if is_either(panels[at], first, second) and swapped.has(patches[at]) {
      panels[at].artist = if panels[at].artist == first { second } else { first }
    }
  }

  not swapped.is_empty()
}

fn is_either(panel: Panel, first: Str, second: Str) -> Bool {
  panel.artist == first or panel.artist == second
}

// Each panel's patch, which goes by the number of one of its panels.
fn patches_of(panels: [Panel], first: Str, second: Str) -> List<Int> {
  claim result.size == panels.size and every at, a in panels {
    every other, b in panels {
      if a.slot.touches(b.slot) and is_either(a, first, second) and is_either(b, first, second) {
        result[at] == result[other]
      }
    }
  }

  var patches = List.filled_by(panels.size, at => Int(at))
  for at, panel in panels {
    if not is_either(panel, first, second) { continue }
    for earlier, other in panels[..at] {
      if panel.slot.touches(other.slot) and is_either(other, first, second) {
        (absorbed, kept) = (patches[at], patches[earlier])
        for edit patch in patches {
          if patch == absorbed { patch = kept }
        }
      }
    }
  }

  patches
}

// `leads` has how many more panels the first artist has than the second in each patch. Returns the
// patches to swap so that the total comes nearest to 0, which is none if it can't come any nearer.
fn best_swaps(leads: [Int]) -> List<Int> {
  var nearest = leads.sum(), swaps_for = Map<Int, List<Int>>()
  swaps_for[nearest] = []
  for patch, lead in leads {
    if nearest.abs() <= 1 { break }
    if lead == 0 { continue }
    for total in swaps_for.keys() {
      after_swap = total - 2 * lead
      if not swaps_for.has(after_swap) { swaps_for[after_swap] = swaps_for[total] + [patch] }
      if after_swap.abs() < nearest.abs() { nearest = after_swap }
    }
  }

  swaps_for[nearest]
}

spec fn differ_only_in_artists(before: [Panel], after: [Panel]) -> Bool {
  after.size == before.size and every at, panel in after {
    panel.slot == before[at].slot and panel.status == before[at].status
  }
}
