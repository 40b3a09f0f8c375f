import ./samples { ArtistCount, numbered_artists, slots_around, slots_of }
import ./sharing

// Deals and finishes waves until none is left, and returns the panels of each.
fn waves_of(take panels: List<Panel>) -> List<List<Int>> {
  var waves = List<List<Int>>()
  while panels.any(panel => panel.status is :waiting) {
    deal_wave(edit panels)
    wave = List.filled_by(panels.size, at => Int(at)).filter(at => panels[at].status is :open)
    for at in wave { panels[at].status = :finished }
    waves.push(wave)
  }

  waves
}

test "three artists take turns at six panels" {
  panels = sharing.assign(slots_of(["ooo", "ooo"]), numbered_artists(3))
  expect panels.map(panel => panel.artist).join("") == "012120"
  expect waves_of(panels) == [[0, 2], [1, 5], [3], [4]]
}

test "whatever the gaps, everyone draws, and at most one panel in a wave" (
  gaps: [Bool; 20],
  count: ArtistCount,
) {
  slots = slots_around(gaps, columns: 5)
  panels = sharing.assign(slots, numbered_artists(count))
  if slots.size >= count and slots.any(a => slots.any(b => a.touches(b))) {
    expect Set.of(panels.map(panel => panel.artist)).size == count
  }

  for wave in waves_of(panels) {
    expect Set.of(wave.map(at => panels[at].artist)).size == wave.size
  }
}
