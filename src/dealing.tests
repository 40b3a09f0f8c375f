import random

// The slots of a wall that's drawn with an "o" for each panel and a space for each gap.
fn slots_of(rows: [Str]) -> List<Slot> {
  var slots = List<Slot>()
  for row, marks in rows {
    for column, mark in marks.bytes {
      if mark == 'o' { slots.push(Slot { column, row }) }
    }
  }

  slots
}

fn artists(count: Size) -> List<Text> { List.filled_by(count, at => "{at}") }

// Deals and finishes waves until none is left, and returns the panels of each.
fn waves_of(take panels: List<Panel>) -> List<List<Int>> {
  var waves = List<List<Int>>()
  while panels.any(panel => panel.status is :waiting) {
    deal_wave(edit panels)
    wave = List.filled_by(panels.size, at => Int(at)).filter(at => panels[at].status is :open)
    for at in wave { panels[at].status = :finished }
    waves.push(wave)
  }

  waves
}

test "three artists take turns at six panels" {
  panels = assign(slots_of(["ooo", "ooo"]), artists(3))
  expect panels.map(panel => panel.artist).join("") == "012120"
  expect waves_of(panels) == [[0, 2], [1, 5], [3], [4]]
}

test "two artists stay in step around a window" {
  panels = assign(slots_of(["o o", "ooo"]), artists(2))
  expect panels.map(panel => panel.artist).join("") == "00101"
}

test "a whole wall is shared almost evenly" {
  (columns, rows, count) = (each(1..=7), each(1..=5), each(2..=6))
  row = "o".repeat(columns)
  panels = assign(slots_of(List.filled(rows, row[..])), artists(count))
  loads = artists(count).map(artist => panels.count(panel => panel.artist == artist)).sorted()
  expect loads[count - 1] - loads[0] <= 1
}

// The least that two artists' shares of these slots can differ by. It tries every way to share
// them, given the artists of the first few.
fn least_difference(slots: [Slot], is_firsts: [Bool] = []) -> Int? {
  slot = slots.get(is_firsts.size) else return (2 * is_firsts.count(it => it) - slots.size).abs()
  var differences = List<Int>()
  for is_first in [true, false] {
    if any at, earlier in is_firsts { earlier == is_first and slots[at].touches(slot) } { continue }
    if least_difference(slots, is_firsts + [is_first]) is some(found) { differences.push(found) }
  }

  differences.min()
}

fn expect_fair_shares(slots: [Slot], count: Size) {
  panels = assign(slots, artists(count))
  shares = artists(count).map(artist => panels.filter(panel => panel.artist == artist))
  expect shares.sum(share => share.size) == slots.size
  if count == 2 {
    expect least_difference(slots) == (shares[0].size - shares[1].size).abs()
  }

  for more in shares {
    for fewer in shares.filter(share => share.size + 2 <= more.size) {
      // None of the busier artist's panels could be handed to the other.
      expect more.all(panel => fewer.any(other => other.slot.touches(panel.slot)))

      // Nor could the two do better by trading several.
      theirs = (more + fewer).map(panel => panel.slot).sorted_by(slot => (slot.row, slot.column))
      expect least_difference(theirs) == more.size - fewer.size
    }
  }
}

fn slots_around(gaps: [Bool], columns: Int) -> List<Slot> {
  var slots = List<Slot>()
  for at, is_gap in gaps {
    if not is_gap { slots.push(Slot { column: at % columns, row: at / columns }) }
  }

  slots
}

test "every wall of twelve places is shared fairly, wherever its gaps are" {
  (columns, count) = (each(3, 4, 6, 12), each(2..=4))
  for pattern in 0..(1 << 12) {
    expect_fair_shares(
      slots_around(List.filled_by(12, at => (pattern >> at) % 2 == 1), columns),
      count,
    )
  }
}

type ArtistCount = Int where 2 <= it <= 6

test "larger walls are shared fairly too" (seed: u64, count: ArtistCount) {
  var rng = random.new(seed)
  (columns, rows, one_gap_in) = (1 + rng.below(10), 1 + rng.below(6), 2 + rng.below(8))
  gaps = List.filled_by(columns * rows, _ => rng.below(one_gap_in) == 0)
  expect_fair_shares(slots_around(gaps, columns), count)
}

test "whatever the gaps, everyone draws, and at most one panel in a wave" (
  gaps: [Bool; 20],
  count: ArtistCount,
) {
  slots = slots_around(gaps, columns: 5)
  panels = assign(slots, artists(count))
  if slots.size >= count and slots.any(a => slots.any(b => a.touches(b))) {
    expect Set.of(panels.map(panel => panel.artist)).size == count
  }

  for wave in waves_of(panels) {
    expect Set.of(wave.map(at => panels[at].artist)).size == wave.size
  }
}
