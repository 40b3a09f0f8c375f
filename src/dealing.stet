// When each panel is drawn: the waves that open them.
import ./geometry { Slot }

pub type Status = waiting | open | finished
pub data Panel { slot: Slot, artist: Text, status: Status = :waiting }

// Opens each waiting panel in turn, unless its artist or one of its neighbors is already busy.
pub fn deal_wave(edit panels: [Panel]) {
  proved require every panel in panels { panel.status is not :open }
  claim has_no_open_neighbors(panels)
  claim every at, panel in panels { is_same_or_dealt((old panels)[at], panel) }
  claim panels.any(panel => panel.status is :open) or panels.all(panel => panel.status is :finished)

  for at in 0..panels.size {
    if can_open(panels, panels[at]) { panels[at].status = :open }
  }
}

fn can_open(panels: [Panel], panel: Panel) -> Bool {
  panel.status is :waiting and not panels.any(other => {
    other.status is :open and (other.slot.touches(panel.slot) or other.artist == panel.artist)
  })
}

spec fn has_no_open_neighbors(panels: [Panel]) -> Bool {
  every a in panels {
    every b in panels {
      if a.status is :open and b.status is :open { not a.slot.touches(b.slot) }
    }
  }
}

spec fn is_same_or_dealt(before: Panel, after: Panel) -> Bool {
  after == before or (before.status is :waiting and after == Panel { ..before, status: :open })
}
