// These tests break each rule in `State.rules` on purpose. The routes never do, so nothing else
// would notice if a rule were weakened or removed.
import ./access
import ./mural { Plan }
import ./samples
import ./wall { Wall }

// Returns whether the rules let `user_id` make this edit. Ann organizes the mural "0", and has
// finished its first panel. The second is open for Bo.
fn is_allowed<E>(user_id: Str, make_edit: fn(edit State) fails E) -> Bool {
  var before = State {}
  add_mural(edit before, "ann", 0)
  finish(edit before, "ann", 0)
  var after = copy before
  make_edit(edit after)
  allows(before, after, user_id)
}

fn new_tx() -> Tx { saved_state.fake_tx("", Moment.epoch()) }

fn add_member(edit tx: Tx, name: Str) -> Text {
  members.add_account(edit tx, name, members.no_password(), database).id
}

// Returns whether the rules let `user_id` make this change. Nobody has an account, unless they
// were added to `with_members`.
fn allows(before: State, after: State, user_id: Str, take with_members: Tx? = none) -> Bool {
  var tx = with_members else new_tx()
  saved_state.act_as(edit tx, user_id)
  saved_state.run_rules(before, after, edit tx)
  tx.broken_rule is none
}

fn add_mural(edit state: State, organizer: Str, id: Int) {
  state.murals.put("{id}", samples.mural_of(Plan { ..samples.plan(2, 1), organizer }, [
    "ann", "bo",
  ]))
}

fn add_drawing(edit state: State, artist: Str, number: Int, middle: Str = "...") {
  own = access.visit(state, artist, "0").own_panel(number)
  state.drawings.add(own, samples.drawn(3 * number, 0, ["...", middle, "..."]))
}

fn finish(edit state: State, artist: Str, number: Int) {
  add_drawing(edit state, artist, number)
  state.edit_mural("0", mural => mural.finish(number))
}

test "only its artist can finish a panel" {
  expect is_allowed("bo", state => finish(edit state, "bo", 1))
  expect not is_allowed("ann", state => finish(edit state, "bo", 1))
}

test "a panel is finished when its drawing is saved, and only then" {
  expect not is_allowed("bo", state => add_drawing(edit state, "bo", 1))
  expect not is_allowed("bo", state => state.edit_mural("0", mural => mural.finish(1)))
}

test "a finished panel can't be drawn again" {
  expect not is_allowed("ann", state => {
    state.drawings.remove_mural("0")
    add_drawing(edit state, "ann", 0, ".r.")
  })
}

test "the plan and a finished panel's artist can't change" {
  (title, artist) = (each("River", "Sea"), each("ann", "cy"))
  var remade = samples.mural_of(Plan { ..samples.plan(2, 1), title }, [artist, "bo"])
  remade.finish(0)
  expect is_allowed("ann", state => state.murals.put("0", remade))
    == (title == "River" and artist == "ann")
}

test "drawings are removed with their mural, and only then" {
  expect is_allowed("ann", state => state.remove_mural("0"))
  expect not is_allowed("ann", state => state.murals.remove("0"))
  expect not is_allowed("ann", state => state.drawings.remove_mural("0"))
}

test "supplies need a mural, and are removed with it and only then" {
  expect not is_allowed("ann", state => state.supplies.put("1", samples.supplies()))

  var before = State {}
  add_mural(edit before, "ann", 0)
  before.supplies.put("0", samples.supplies())
  var both_gone = copy before, mural_gone = copy before, supplies_gone = copy before
  both_gone.remove_mural("0")
  mural_gone.murals.remove("0")
  supplies_gone.supplies.remove("0")
  expect allows(before, both_gone, "ann")
  expect not allows(before, mural_gone, "ann") and not allows(before, supplies_gone, "ann")
}

test "a mural's organizer is the member who planned it" {
  expect is_allowed("bo", state => add_mural(edit state, "bo", 1))
  expect not is_allowed("bo", state => add_mural(edit state, "ann", 1))
}

fn mural_with_strips(length: Int, strip_depth: Int) -> Mural {
  wall = Wall { columns: 2, rows: 1, panel_width: length, panel_height: length, strip_depth }
  samples.mural_of(samples.plan_on(wall), ["ann", "bo"])
}

test "a new mural's strips are 1 deep, or leave more than half of each panel hidden" {
  expect is_allowed("ann", state => state.murals.put("1", mural_with_strips(3, 1)))
  expect is_allowed("ann", state => state.murals.put("1", mural_with_strips(14, 2)))
  expect not is_allowed("ann", state => state.murals.put("1", mural_with_strips(13, 2)))
  expect not is_allowed("ann", state => state.murals.put("1", mural_with_strips(54, 8)))
}

test "a saved mural with deep strips can still be handed over and deleted" {
  var before = State {}
  before.murals.put("0", mural_with_strips(17, 8))
  var handed_over = copy before
  handed_over.edit_mural("0", mural => mural.hand_over(1, "cy"))
  var deleted = copy before
  deleted.remove_mural("0")
  expect allows(before, handed_over, "ann") and allows(before, deleted, "ann")
}

test "a new mural's names can be read, though a saved one's needn't be" {
  (title, color) = (each("River", " "), each("blue", "a\nb"))
  var plan = Plan { ..samples.plan(2, 1), title }
  plan.palette[2].name = color
  var planned = State {}
  planned.murals.put("0", samples.mural_of(plan, ["ann", "bo"]))
  expect allows(State {}, planned, "ann") == (title == "River" and color == "blue")

  var drawn = copy planned
  finish(edit drawn, "ann", 0)
  expect allows(planned, drawn, "ann")
}

test "a member organizes at most 100 murals" {
  expect is_allowed("ann", state => for id in 1..100 { add_mural(edit state, "ann", id) })
  expect not is_allowed("ann", state => for id in 1..101 { add_mural(edit state, "ann", id) })
}

type Caller = organizer | artist | stranger
type Deed = unveil | hand_over | set_supplies | delete

// Bo and Cy share a wall for Ann. Returns whether the rules let the caller do this to it.
fn is_organizing_allowed(caller: Caller, deed: Deed, has_ann_left: Bool) -> Bool {
  var tx = new_tx()
  ann: Text = if has_ann_left { "ann" } else { add_member(edit tx, "ann") }
  (bo, cy) = (add_member(edit tx, "bo"), add_member(edit tx, "cy"))
  var mural = samples.mural_of(Plan { ..samples.plan(2, 1), organizer: ann }, [bo, cy])
  var before = State {}
  before.murals.put("0", mural)
  finish(edit before, bo, 0)
  if deed is :unveil { finish(edit before, cy, 1) }

  var after = copy before
  match deed {
    :unveil => after.edit_mural("0", edited => edited.unveil())
    :hand_over => after.edit_mural("0", edited => edited.hand_over(1, "dee"))
    :set_supplies => after.supplies.put("0", samples.supplies())
    :delete => after.remove_mural("0")
  }

  user_id: Str = match caller {
    :organizer => ann
    :artist => bo
    :stranger => "dee"
  }

  allows(before, after, user_id, tx)
}

test "only its organizer unveils a mural alone, hands over a panel, sets its supplies or deletes it" {
  (caller, deed) = (each(Caller.all), each(Deed.all))
  expect is_organizing_allowed(caller, deed, has_ann_left: false) == (caller is :organizer)
}

test "only an artist stands in for an organizer who has left" {
  (caller, deed) = (each(Caller.artist, :stranger), each(Deed.all))
  expect is_organizing_allowed(caller, deed, has_ann_left: true) == (caller is :artist)
}

test "only the organizer deletes the finished panel of another member who has an account" {
  (is_organizer, is_drawn, has_cy_left) = (each(true, false), each(true, false), each(true, false))
  var tx = new_tx()
  bo = add_member(edit tx, "bo")
  cy: Text = if has_cy_left { "cy" } else { add_member(edit tx, "cy") }
  organizer: Text = if is_organizer { bo } else { "ann" }
  var before = State {}
  before.murals.put("0", samples.mural_of(Plan { ..samples.plan(2, 1), organizer }, [bo, cy]))
  finish(edit before, bo, 0)
  if is_drawn { finish(edit before, cy, 1) }

  var after = copy before
  after.remove_mural("0")
  expect allows(before, after, bo, tx) == (is_organizer or not is_drawn or has_cy_left)
}

test "an artist only unveils a wall once the others who have accounts have asked" {
  (has_cy_asked, has_cy_left, is_artist) = (each(true, false), each(true, false), each(true, false))
  var tx = new_tx()
  (ann, bo) = (add_member(edit tx, "ann"), add_member(edit tx, "bo"))
  cy: Text = if has_cy_left { "cy" } else { add_member(edit tx, "cy") }
  var before = State {}
  before.murals.put("0", samples.mural_of(Plan { ..samples.plan(3, 1), organizer: ann }, [
    ann,
    bo,
    cy,
  ]))
  for (artist, number) in [(ann, 0), (cy, 2), (bo, 1)] { finish(edit before, artist, number) }
  if has_cy_asked { before.edit_mural("0", mural => mural.record_ask(cy)) }
  if not is_artist { before.edit_mural("0", mural => mural.record_ask(bo)) }

  var after = copy before
  after.edit_mural("0", mural => mural.unveil())
  user_id: Str = if is_artist { bo } else { "dee" }
  expect allows(before, after, user_id, tx) == (is_artist and (has_cy_asked or has_cy_left))
}

test "an artist only asks for themselves, to unveil a finished wall, and no ask is lost" {
  expect not is_allowed("bo", state => state.edit_mural("0", mural => mural.record_ask("bo")))
  expect not is_allowed("ann", state => {
    add_mural(edit state, "ann", 1)
    state.edit_mural("1", mural => mural.record_ask("bo"))
  })

  var finished = State {}
  add_mural(edit finished, "ann", 0)
  finish(edit finished, "ann", 0)
  finish(edit finished, "bo", 1)
  var asked = copy finished
  asked.edit_mural("0", mural => mural.record_ask("bo"))
  expect allows(finished, asked, "bo") and not allows(finished, asked, "ann")
  expect not allows(asked, finished, "bo")
}

test "an unveiled mural stays unveiled" {
  var veiled = State {}
  add_mural(edit veiled, "ann", 0)
  finish(edit veiled, "ann", 0)
  finish(edit veiled, "bo", 1)
  var unveiled = copy veiled
  unveiled.edit_mural("0", mural => mural.unveil())
  expect allows(veiled, unveiled, "ann") and not allows(unveiled, veiled, "ann")
}

// Ann and Bo have finished this wall of 110 panels.
fn add_painted_mural(edit state: State, id: Str) {
  var mural = samples.mural_of(samples.plan(11, 10), ["ann", "bo"])
  while mural.panels.find_where(panel => panel.status is :open) is some(number) {
    mural.finish(number)
  }

  state.murals.insert(id, mural)
  for number, panel in mural.panels {
    own = access.visit(state, panel.artist, id).own_panel(number)
    state.drawings.add(own, state.drawings.easel(own).canvas)
  }
}

// Other writers wait for a change, so the store asks that one keep to 10,000 rows.
test "a member's many murals aren't deleted in one long change" {
  var state = State {}, tx = new_tx()
  ids = List.filled_by(100, at => "{at}")
  for id in ids { add_painted_mural(edit state, id) }

  before = ids.sum(id => state.drawings.count(id))
  expect state.remove_member(edit tx, "ann")
  expect 0 < before - ids.sum(id => state.drawings.count(id)) <= 10_000
}
