// Who draws each panel, and when.
import ./geometry { Slot }
import ./trading

pub type Status = waiting | open | finished
pub data Panel { slot: Slot, artist: Text, status: Status = :waiting }

pub fn has_panel_beside(panels: [Panel], artist: Str, slot: Slot) -> Bool {
  panels.any(panel => panel.slot.touches(slot) and panel.artist == artist)
}

pub spec fn keeps_artists_apart(panels: [Panel]) -> Bool {
  every a in panels {
    every b in panels {
      if a.slot.touches(b.slot) { a.artist != b.artist }
    }
  }
}

// Gives each slot to the least busy artist who has none of its neighbors, taking turns in a tie.
// The slots come in reading order, so at most two of a slot's neighbors are taken before it. Gaps
// in the wall can leave the shares uneven, so the artists then trade.
pub fn assign(slots: [Slot], artists: [Text]) -> List<Panel> {
  require artists.size >= 2
  claim result.size == slots.size
  claim every at, panel in result { panel.slot == slots[at] and panel.status is :waiting }
  claim keeps_artists_apart(result)

  var panels = List<Panel>(), loads = List.filled(artists.size, 0), next_in_turn = 0
  for slot in slots {
    var chosen: Int? = none
    for step in 0..artists.size {
      at = (next_in_turn + step) % artists.size

      // Two artists have to keep to a checkerboard, or they could be out of step where they meet
      // again beyond a window.
      if artists.size == 2 and at != (slot.column + slot.row) % 2 { continue }
      if chosen is some(best) and loads[best] <= loads[at] { continue }
      if not has_panel_beside(panels, artists[at], slot) { chosen = at }
    }

    least_busy = chosen else panic("every artist has a neighboring panel")
    loads[least_busy] += 1
    next_in_turn = least_busy + 1
    panels.push(Panel { slot, artist: artists[least_busy] })
  }

  trading.even_out(edit panels, artists)
  panels
}

// Opens each waiting panel in turn, unless its artist or one of its neighbors is already busy.
pub fn deal_wave(edit panels: [Panel]) {
  proved require every panel in panels { panel.status is not :open }
  claim has_no_open_neighbors(panels)
  claim every at, panel in panels { is_same_or_dealt((old panels)[at], panel) }
  claim panels.any(panel => panel.status is :open) or panels.all(panel => panel.status is :finished)

  for at in 0..panels.size {
    if can_open(panels, panels[at]) { panels[at].status = :open }
  }
}

fn can_open(panels: [Panel], panel: Panel) -> Bool {
  panel.status is :waiting and not panels.any(other => {
    other.status is :open and (other.slot.touches(panel.slot) or other.artist == panel.artist)
  })
}

spec fn has_no_open_neighbors(panels: [Panel]) -> Bool {
  every a in panels {
    every b in panels {
      if a.status is :open and b.status is :open { not a.slot.touches(b.slot) }
    }
  }
}

spec fn is_same_or_dealt(before: Panel, after: Panel) -> Bool {
  after == before or (before.status is :waiting and after == Panel { ..before, status: :open })
}
