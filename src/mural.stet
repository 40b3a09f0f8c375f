// A mural, from its plan to its unveiling. It holds no drawings, so its artists may see all of it.
import error
import server/store
import ./dealing { Panel }
import ./geometry { Side, Slot }
import ./palette { Palette }
import ./refusal { Refusal }
import ./sharing
import ./wall { Wall }

pub type Title = Text where 1 <= it.char_count() <= 200, "must have 1 to 200 characters"

pub data Plan { title: Title, organizer: Text, wall: Wall, palette: Palette }

// Only a new plan's names have to meet this. It isn't in their types, since saved ones may not.
pub fn is_legible(name: Str) -> Bool {
  name.chars.any(char => not char.is_space())
    and not name.chars.any(char => Int(char) is 0x00..=0x1f | 0x7f..=0x9f)
}

pub type Mural {
  pub readonly plan: Plan,
  pub readonly panels: List<Panel>,  // A panel's number is its position here.
  pub readonly wave: Int,
  pub readonly is_unveiled: Bool = false,
  pub readonly asked_to_unveil: List<Text> = [],  // The artists who asked, and then had to wait.
}
  // Two panels that share an edge are never open at once.
  // allow(slow-guard): a wall has at most 1,024 panels.
  claim every a in @panels {
    every b in @panels {
      if a.status is :open and b.status is :open { not a.slot.touches(b.slot) }
    }
  }
  // Nor do they have the same artist, who would know them both.
  // allow(slow-guard): a wall has at most 1,024 panels.
  claim every a in @panels {
    every b in @panels {
      if a.slot.touches(b.slot) { a.artist != b.artist }
    }
  }
  // Until every panel is finished, there's one to draw.
  claim @panels.any(panel => panel.status is :open)
    or @panels.all(panel => panel.status is :finished)
  claim if @is_unveiled { @panels.all(panel => panel.status is :finished) }

pub Mural is store.Row

pub spec fn Mural.slots(self) -> [Slot] { @panels.map(panel => panel.slot) }

// This isn't a claim on the type, since those are tested on each row that's read from the disk.
pub spec fn Mural.tiles_its_wall(self) -> Bool { @plan.wall.is_tiled_by(@slots()) }

pub proof fn each_paintable_cell_is_in_one_panel(mural: Mural, x: Int, y: Int) {
  spec wall = mural.plan.wall

  require mural.tiles_its_wall(), wall.area().has(x, y), wall.is_paintable(x, y)

  claim mural.panels.count(panel => wall.area_of(panel.slot).has(x, y)) == 1
}

// Shares out the panels, and deals the first wave. `slots` are the wall's paintable ones, which
// planning.stet has already found for its checks.
pub fn Mural.new(take plan: Plan, slots: [Slot], artists: [Text]) -> Mural {
  require artists.size >= 2
  proved require plan.wall.is_tiled_by(slots)
  claim result.plan == old plan and result.tiles_its_wall()

  var panels = sharing.assign(slots, artists)
  dealing.deal_wave(edit panels)
  Mural { plan, panels, wave: 1 }
}

// Finishes an open panel. If it's the last of its wave, this deals the next one.
pub fn Mural.finish(edit self, number: Int) {
  claim succeeds == ((old @panels).get(number)?.status == :open)
  claim @plan == old @plan and @slots() == (old self).slots() and @is_unveiled == old @is_unveiled
  claim if succeeds {
    every at, panel in @panels {
      was = (old @panels)[at]
      panel.slot == was.slot
        and panel.artist == was.artist
        and (panel.status is :finished) == (at == number or was.status is :finished)
    }
  }

  match @panel(number).status {
    :waiting => fail Refusal.not_dealt.error()
    :finished => fail Refusal.already_finished.error()
    :open => @panels[number].status = :finished
  }

  is_wave_over = not @panels.any(panel => panel.status is :open)
  if is_wave_over and @panels.any(panel => panel.status is :waiting) {
    dealing.deal_wave(edit @panels)
    @wave += 1
  }
}

// Gives an unfinished panel to another artist, so that one who drops out can't hold up the wall.
pub fn Mural.hand_over(edit self, number: Int, artist: Str) {
  panel = @panel(number)
  if panel.status is :finished { fail Refusal.already_finished.error() }
  if sharing.has_panel_beside(@panels, artist, panel.slot) { fail Refusal.has_neighbor.error() }
  @panels[number].artist = artist
}

pub fn Mural.is_finished(self) -> Bool { @panels.all(panel => panel.status is :finished) }

pub fn Mural.record_ask(edit self, artist: Str) { @asked_to_unveil.push_unique(artist) }

pub fn Mural.unveil(edit self) {
  claim succeeds == (old @panels).all(panel => panel.status is :finished)
  claim if succeeds { @is_unveiled }
  claim @plan == old @plan and @panels == old @panels

  if not @is_finished() { fail Refusal.not_finished.error() }
  @is_unveiled = true
}

pub fn Mural.panel(self, number: Int) -> Panel { error.found(@panels.get(number)) }

pub fn Mural.neighbor_of(self, number: Int, side: Side) -> Int? {
  slot = @panels[number].slot
  @panels.find_where(other => {
    other.slot.column == slot.column + side.step_x and other.slot.row == slot.row + side.step_y
  })
}

// The organizer, and everyone who has a panel.
pub fn Mural.crew(self) -> Set<Text> {
  claim result.has(@plan.organizer) and every panel in @panels { result.has(panel.artist) }
  claim every id in result {
    id == @plan.organizer or @panels.any(panel => panel.artist == id)
  }

  var crew = Set.of(@panels.map(panel => panel.artist))
  crew.add(@plan.organizer)
  crew
}

pub fn Mural.open_panels_of(self, artist: Str) -> List<Int> {
  @panels_of(artist).filter(number => @panels[number].status is :open)
}

// The numbers are those of all the artist's panels and no others, in ascending order.
pub spec fn Mural.are_panels_of(self, numbers: [Int], artist: Str) -> Bool {
  every number in numbers {
    0 <= number < @panels.size and @panels[number].artist == artist
  }
    and every number, panel in @panels {
      if panel.artist == artist { numbers.has(number) }
    }
    and every at in 1..numbers.size { numbers[at - 1] < numbers[at] }
}

pub fn Mural.panels_of(self, artist: Str) -> List<Int> {
  claim @are_panels_of(result, artist)

  var numbers = List<Int>()
  for number, panel in @panels {
    if panel.artist == artist { numbers.push(number) }
  }

  numbers
}
