// The slots of a wall that's drawn with an "o" for each panel and a space for each gap.
fn slots_of(rows: [Str]) -> List<Slot> {
  var slots = List<Slot>()
  for row, marks in rows {
    for column, mark in marks.bytes {
      if mark == 'o' { slots.push(Slot { column, row }) }
    }
  }

  slots
}

fn artists(count: Size) -> List<Text> { List.filled_by(count, at => "{at}") }

// Deals and finishes waves until none is left, and returns the panels of each.
fn waves_of(take panels: List<Panel>) -> List<List<Int>> {
  var waves = List<List<Int>>()
  while panels.any(panel => panel.status is :waiting) {
    deal_wave(edit panels)
    wave = List.filled_by(panels.size, at => Int(at)).filter(at => panels[at].status is :open)
    for at in wave { panels[at].status = :finished }
    waves.push(wave)
  }

  waves
}

test "three artists take turns at six panels" {
  panels = assign(slots_of(["ooo", "ooo"]), artists(3))
  expect panels.map(panel => panel.artist).join("") == "012120"
  expect waves_of(panels) == [[0, 2], [1, 5], [3], [4]]
}

test "two artists stay in step around a window" {
  panels = assign(slots_of(["o o", "ooo"]), artists(2))
  expect panels.map(panel => panel.artist).join("") == "00101"
}

test "a whole wall is shared almost evenly" {
  (columns, rows, count) = (each(1..=7), each(1..=5), each(2..=6))
  row = "o".repeat(columns)
  panels = assign(slots_of(List.filled(rows, row[..])), artists(count))
  loads = artists(count).map(artist => panels.count(panel => panel.artist == artist)).sorted()
  expect loads[count - 1] - loads[0] <= 1
}

type ArtistCount = Int where 2 <= it <= 6

test "whatever the gaps, everyone draws, and at most one panel in a wave" (
  gaps: [Bool; 20],
  count: ArtistCount,
) {
  var slots = List<Slot>()
  for at, is_gap in gaps {
    if not is_gap { slots.push(Slot { column: at % 5, row: at / 5 }) }
  }

  panels = assign(slots, artists(count))
  if slots.size >= count and slots.any(a => slots.any(b => a.touches(b))) {
    expect Set.of(panels.map(panel => panel.artist)).size == count
  }

  for wave in waves_of(panels) {
    expect Set.of(wave.map(at => panels[at].artist)).size == wave.size
  }
}
