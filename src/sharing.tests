import random
import ./samples { ArtistCount, numbered_artists, slots_around, slots_of }

test "two artists stay in step around a window" {
  panels = assign(slots_of(["o o", "ooo"]), numbered_artists(2))
  expect panels.map(panel => panel.artist).join("") == "00101"
}

test "a whole wall is shared almost evenly" {
  (columns, rows, count) = (each(1..=7), each(1..=5), each(2..=6))
  row = "o".repeat(columns)
  panels = assign(slots_of(List.filled(rows, row[..])), numbered_artists(count))
  loads =
    numbered_artists(count).map(artist => panels.count(panel => panel.artist == artist)).sorted()
  expect loads[count - 1] - loads[0] <= 1
}

// The least that two artists' shares of these slots can differ by. It tries every way to share
// them, given the artists of the first few.
fn least_difference(slots: [Slot], is_firsts: [Bool] = []) -> Int? {
  slot = slots.get(is_firsts.size) else return (2 * is_firsts.count(it => it) - slots.size).abs()
  var differences = List<Int>()
  for is_first in [true, false] {
    if any at, earlier in is_firsts { earlier == is_first and slots[at].touches(slot) } { continue }
    if least_difference(slots, is_firsts + [is_first]) is some(found) { differences.push(found) }
  }

  differences.min()
}

fn expect_fair_shares(slots: [Slot], count: Size) {
  panels = assign(slots, numbered_artists(count))
  shares = numbered_artists(count).map(artist => panels.filter(panel => panel.artist == artist))
  expect shares.sum(share => share.size) == slots.size
  if count == 2 {
    expect least_difference(slots) == (shares[0].size - shares[1].size).abs()
  }

  for more in shares {
    for fewer in shares.filter(share => share.size + 2 <= more.size) {
      // None of the busier artist's panels could be handed to the other.
      expect more.all(panel => fewer.any(other => other.slot.touches(panel.slot)))

      // Nor could the two do better by trading several.
      theirs = (more + fewer).map(panel => panel.slot).sorted_by(slot => (slot.row, slot.column))
      expect least_difference(theirs) == more.size - fewer.size
    }
  }
}

test "every wall of twelve places is shared fairly, wherever its gaps are" {
  (columns, count) = (each(3, 4, 6, 12), each(2..=4))
  for pattern in 0..(1 << 12) {
    expect_fair_shares(
      slots_around(List.filled_by(12, at => (pattern >> at) % 2 == 1), columns),
      count,
    )
  }
}

test "larger walls are shared fairly too" (seed: u64, count: ArtistCount) {
  var rng = random.new(seed)
  (columns, rows, one_gap_in) = (1 + rng.below(10), 1 + rng.below(6), 2 + rng.below(8))
  gaps = List.filled_by(columns * rows, _ => rng.below(one_gap_in) == 0)
  expect_fair_shares(slots_around(gaps, columns), count)
}
