import ./geometry { Rect }
import ./samples

test "a new mural has its first wave open" {
  mural = Mural(samples.plan(3, 1), ["ann", "bo", "cy"])
  expect mural.wave == 1
  expect mural.panels.map(panel => panel.status) == [:open, :waiting, :open]
}

test "a mural needs two artists or more, and a panel for each" {
  expect Mural(samples.plan(2, 1), []) fails e and e.code == "too_few_artists"
  expect Mural(samples.plan(2, 1), ["ann"]) fails e and e.code == "too_few_artists"
  expect Mural(samples.plan(2, 1), ["ann", "ann"]) fails e and e.code == "repeated_artist"
  expect Mural(samples.plan(2, 1), ["ann", "bo", "cy"]) fails e and e.code == "too_many_artists"
}

test "a mural needs panels that share an edge" {
  door = Rect { x: 3, y: 0, width: 3, height: 3 }
  glass = Rect { x: 0, y: 0, width: 9, height: 3 }
  plan = each(samples.plan(1, 1), samples.plan(3, 1, [door]), samples.plan(3, 1, [glass]))
  expect Mural(plan, ["ann", "bo"]) fails e and e.code == "no_neighbors"
}
