// A mural, from its plan to its unveiling. It holds no drawings, so its artists may see all of it.
import server/store
import ./dealing { Panel }
import ./palette { Palette }
import ./refusal { Refusal }
import ./wall { Wall }

pub type Title = Text where 1 <= it.char_count() <= 200, "must have 1 to 200 characters"

pub data Plan { title: Title, organizer: Text, wall: Wall, palette: Palette }

pub type Mural {
  pub readonly plan: Plan,
  pub readonly panels: List<Panel>,  // A panel's number is its position here.
  pub readonly wave: Int,
}
  // Two panels that share an edge are never open at once.
  // allow(slow-guard): a wall has at most 1,024 panels.
  claim every a in @panels {
    every b in @panels {
      if a.status is :open and b.status is :open { not a.slot.touches(b.slot) }
    }
  }
  // Nor do they have the same artist, who would know them both.
  // allow(slow-guard): a wall has at most 1,024 panels.
  claim every a in @panels {
    every b in @panels {
      if a.slot.touches(b.slot) { a.artist != b.artist }
    }
  }
  // Until every panel is finished, there's one to draw.
  claim @panels.any(panel => panel.status is :open)
    or @panels.all(panel => panel.status is :finished)

pub Mural is store.Row

// Shares out the wall's panels, and deals the first wave.
pub fn Mural.new(take plan: Plan, artists: [Text]) -> Mural {
  if artists.size < 2 { fail Refusal.too_few_artists.error() }
  if Set.of(artists).size < artists.size { fail Refusal.repeated_artist.error() }
  slots = plan.wall.paintable_slots()
  if not slots.any(a => slots.any(b => a.touches(b))) { fail Refusal.no_neighbors.error() }
  if artists.size > slots.size { fail Refusal.too_many_artists.error() }

  var panels = dealing.assign(slots, artists)
  dealing.deal_wave(edit panels)
  Mural { plan, panels, wave: 1 }
}

// The organizer, and everyone who has a panel.
pub fn Mural.crew(self) -> Set<Text> {
  var crew = Set.of(@panels.map(panel => panel.artist))
  crew.add(@plan.organizer)
  crew
}

pub fn Mural.open_panels_of(self, artist: Str) -> List<Int> {
  var numbers = List<Int>()
  for number, panel in @panels {
    if panel.artist == artist and panel.status is :open { numbers.push(number) }
  }

  numbers
}
