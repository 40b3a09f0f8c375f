data Plan is Json { palette: Palette }

fn is_accepted(paints: [(Str, Str)]) -> Bool {
  items = paints.map(((symbol, hex)) => {
    json.object().put("symbol", symbol).put("name", "paint").put("hex", hex).finish()
  })

  json.try_decode<Plan>("\{\"palette\":[{items.join(",")}]}") is not none
}

test "a palette has a background and at least one other color" {
  expect is_accepted([(".", "#ffffff"), ("r", "#C0ffee")])
  expect not is_accepted([(".", "#ffffff")])
}

test "each color has a symbol of its own" {
  expect not is_accepted([(".", "#ffffff"), (each(".", "#", "", "rr", "é", " "), "#ff0000")])
}

test "a color is six hex digits" {
  expect not is_accepted([
    (".", "#ffffff"),
    ("r", each("", "red", "#f00", "#ff000g", "0ff0000", "#+f0000")),
  ])
}
