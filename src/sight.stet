// The part of a mural's wall that a member of its crew may see. Before the unveiling, that's the
// panels that have been dealt to them, and the strips around those.
import ./geometry { Slot, is_along_edge }
import ./mural { Mural }
import ./wall { Wall }

pub type Sight { wall: Wall, is_unveiled: Bool, dealt: Set<Slot> }

// The cell is in a panel that has been dealt to the viewer, or in a strip along one of its edges.
pub spec fn is_near_own_panel(mural: Mural, viewer: Str, x: Int, y: Int) -> Bool {
  wall = mural.plan.wall
  any panel in mural.panels {
    panel.artist == viewer
      and panel.status is not :waiting
      and is_along_edge(x, y, wall.area_of(panel.slot), wall.strip_depth)
  }
}

pub fn Sight.of(mural: Mural, viewer: Str) -> Sight {
  claim if mural.tiles_its_wall() {
    every x: Int, y: Int {
      if mural.plan.wall.area().has(x, y) {
        result.has(x, y) == (mural.is_unveiled or is_near_own_panel(mural, viewer, x, y))
      }
    }
  }

  var dealt = Set<Slot>()
  for number, panel in mural.panels {
    invariant every slot: Slot { dealt.has(slot) == was_dealt(mural, viewer, slot, number) }

    if panel.artist == viewer and panel.status is not :waiting { dealt.add(panel.slot) }
  }

  sight = Sight { wall: mural.plan.wall, is_unveiled: mural.is_unveiled, dealt }
  prove if mural.tiles_its_wall() {
    every x: Int, y: Int { sight.is_dealt(x, y) == is_in_own_panel(mural, viewer, x, y) }
  }

  sight
}

// The viewer has been dealt this slot's panel, which is one of the first `count`.
spec fn was_dealt(mural: Mural, viewer: Str, slot: Slot, count: Int) -> Bool {
  any panel in mural.panels[..count] {
    panel.artist == viewer and panel.status is not :waiting and panel.slot == slot
  }
}

spec fn is_in_own_panel(mural: Mural, viewer: Str, x: Int, y: Int) -> Bool {
  any panel in mural.panels {
    panel.artist == viewer
      and panel.status is not :waiting
      and mural.plan.wall.area_of(panel.slot).has(x, y)
  }
}

// From any cell of a panel or of its strips, a straight step of a strip's depth ends in the panel.
pub fn Sight.has(self, x: Int, y: Int) -> Bool {
  depth = @wall.strip_depth
  @is_unveiled
    or @is_dealt(x - depth, y)
    or @is_dealt(x + depth, y)
    or @is_dealt(x, y - depth)
    or @is_dealt(x, y + depth)
}

fn Sight.is_dealt(self, x: Int, y: Int) -> Bool {
  @wall.area().has(x, y) and @dealt.has(@wall.slot_at(x, y))
}
