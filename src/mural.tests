import ./samples

test "a new mural has its first wave open" {
  mural = samples.mural_of(samples.plan(3, 1), ["ann", "bo", "cy"])
  expect mural.wave == 1
  expect mural.panels.map(panel => panel.status) == [:open, :waiting, :open]
}

// How many panels each artist gets, from the fewest to the most.
fn shares(columns: Int, rows: Int, windows: [(Int, Int)], artists: [Text]) -> List<Int> {
  mural = samples.mural_of(samples.wide_plan(columns, rows, windows), artists)
  artists.map(artist => Int(mural.panels_of(artist).size)).sorted()
}

test "two artists share a wall with windows as evenly as they can" {
  artists: List<Text> = ["ann", "bo"]
  expect shares(9, 1, [(3, 0), (5, 0), (7, 0)], artists) == [3, 3]
  expect shares(7, 1, [(3, 0)], artists) == [3, 3]
  expect shares(3, 3, [(0, 0), (2, 0), (0, 2), (2, 2)], artists) == [1, 4]
}

test "three artists share these walls with windows to within one panel" {
  artists: List<Text> = ["ann", "bo", "cy"]
  expect shares(3, 5, [(1, 0), (2, 4)], artists) == [4, 4, 5]
  expect shares(11, 5, [(3, 0), (2, 2), (7, 3), (0, 4)], artists) == [17, 17, 17]
}

test "a legible name has something other than white space, and no control character" {
  // Unicode's White_Space, less its control characters.
  spaces = " \u{a0}\u{1680}\u{2000}\u{2001}\u{2002}\u{2003}\u{2004}\u{2005}\u{2006}\u{2007}\u{2008}"
    + "\u{2009}\u{200a}\u{2028}\u{2029}\u{202f}\u{205f}\u{3000}"
  expect not is_legible(spaces)
  for code in 0..=0x10ffff {
    char = Char.of(u32(code)) else continue
    is_control = code < 32 or 127 <= code < 160
    expect is_legible("a{char}") == not is_control and is_legible("{char}a") == not is_control
    expect is_legible("{char}") == not (is_control or spaces.contains("{char}"))
  }
}
