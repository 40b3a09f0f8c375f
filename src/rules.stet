// The rules that every change to the stored data follows, by subject. A rule only applies once it's
// listed in `State.rules`. All are checked as the server runs, and those with a `proved require`
// are also proved for every route and job.
//
// These don't call access.stet or `Mural.crew`, or a slip there would change the rules too.
part of state

// Planning. These leave a saved mural alone, so that it goes on as it was planned.

fn organizer_is_the_planner(before: State, after: State, edit tx: Tx) {
  holds = after.murals.all_new_values(
    before.murals,
    mural => mural.plan.organizer,
    id => id == tx.user_id,
  )
  kept = tx.keeps_rule("a mural's organizer is the member who planned it", holds)
  proved require kept
}

fn new_names_are_legible(before: State, after: State, edit tx: Tx) {
  holds = after.murals.all_changes(before.murals, (_, was, now) => match (was, now) {
    (none, some(mural)) =>
      is_legible(mural.plan.title) and mural.plan.palette.all(paint => is_legible(paint.name))
    else => true
  })

  kept = tx.keeps_rule("a new mural's title and colors' names can be read", holds)
  proved require kept
}

fn new_strips_are_thin(before: State, after: State, edit tx: Tx) {
  holds = after.murals.all_changes(before.murals, (_, was, now) => match (was, now) {
    (none, some(mural)) =>
      mural.plan.wall.strip_depth == 1 or hiding.hides_most_of_each_panel(mural.plan.wall)
    else => true
  })

  kept = tx.keeps_rule(
    "a new mural's strips are 1 deep, or leave more than half of each panel hidden",
    holds,
  )
  proved require kept
}

fn organizes_at_most_100_murals(after: State, edit tx: Tx) {
  holds = after.murals.count_by(it => it.organizer, tx.user_id) <= max_murals_each
  tx.guard_rule("a member organizes at most 100 murals", holds)
}

// Drawing

fn plan_and_finished_panels_never_change(before: State, after: State, edit tx: Tx) {
  holds = after.murals.all_changes(before.murals, (_, was, now) => match (was, now) {
    (some(mural), some(edited)) => keeps_finished_work(mural, edited)
    else => true
  })

  kept = tx.keeps_rule("a mural's plan, its layout and its finished panels never change", holds)
  proved require kept
}

fn keeps_finished_work(before: Mural, after: Mural) -> Bool {
  before.plan == after.plan
    and before.panels.size == after.panels.size
    and every number, panel in before.panels {
      now = after.panels[number]
      now.slot == panel.slot and (panel.status is not :finished or now == panel)
    }
}

fn drawing_is_saved_once_by_its_artist(before: State, after: State, edit tx: Tx) {
  holds = after.drawings.all_changes(before.drawings, (id, number, change) => match change {
    :added => before.murals.get(id)?.panels.get(number) is some(panel)
      and panel.status is :open
      and panel.artist == tx.user_id
      and after.murals.get(id)?.panels.get(number)?.status == :finished
    :edited => false
    :removed => not after.murals.has(id)
  })

  kept = tx.keeps_rule("a drawing is saved once, by its artist, as they finish", holds)
  proved require kept
}

fn each_finished_panel_has_one_drawing(before: State, after: State, edit tx: Tx) {
  holds = after.murals.all_changes(before.murals, (id, _, now) => {
    after.drawings.count(id) == (now?.panels.count(panel => panel.status is :finished) else 0)
  })

  tx.guard_rule("there's one drawing for each finished panel", holds)
}

// Handing over and deleting

// The server itself may also delete a mural, once the whole crew's accounts are gone.
fn only_organizer_or_stand_in_hands_over_or_deletes(before: State, after: State, edit tx: Tx) {
  holds = after.murals.all_changes(before.murals, (_, was, now) => match (was, now) {
    (none, _) => true
    (some(mural), some(edited)) =>
      keeps_artists(mural, edited) or may_organize(mural, tx.user_id, tx.members)
    (some(mural), none) =>
      may_organize(mural, tx.user_id, tx.members) or is_abandoned(mural, tx.members)
  })

  kept = tx.keeps_rule(
    "only its organizer or a stand-in hands over a mural's panels or deletes it",
    holds,
  )
  proved require kept
}

fn keeps_artists(before: Mural, after: Mural) -> Bool {
  every number, panel in before.panels {
    after.panels.get(number) is some(now) and now.artist == panel.artist
  }
}

fn may_organize(mural: Mural, user_id: Str, people: Members) -> Bool {
  organizer = mural.plan.organizer
  user_id == organizer
    or (people.get(organizer) is none and mural.panels.any(panel => panel.artist == user_id))
}

fn is_abandoned(mural: Mural, people: Members) -> Bool {
  people.get(mural.plan.organizer) is none
    and mural.panels.all(panel => people.get(panel.artist) is none)
}

// The only way to delete a finished panel is to delete its whole mural.
fn only_organizer_deletes_others_work(before: State, after: State, edit tx: Tx) {
  holds = after.murals.all_changes(before.murals, (_, was, now) => match (was, now) {
    (some(mural), none) => may_destroy_work(mural, tx.user_id, tx.members)
    else => true
  })

  kept = tx.keeps_rule(
    "only the organizer deletes the finished panel of another member who still has an account",
    holds,
  )
  proved require kept
}

fn may_destroy_work(mural: Mural, user_id: Str, people: Members) -> Bool {
  user_id == mural.plan.organizer or mural.panels.all(panel => {
    panel.status is not :finished or panel.artist == user_id or people.get(panel.artist) is none
  })
}

// Unveiling

fn artists_only_ask_for_themselves(before: State, after: State, edit tx: Tx) {
  holds = after.murals.all_changes(before.murals, (_, was, now) => match (was, now) {
    (none, some(mural)) => mural.asked_to_unveil.is_empty()
    (some(mural), some(edited)) => adds_only_own_ask(mural, edited, tx.user_id)
    else => true
  })

  kept = tx.keeps_rule(
    "an artist only asks for themselves, to unveil a finished wall, and no ask is lost",
    holds,
  )
  proved require kept
}

fn adds_only_own_ask(before: Mural, after: Mural, user_id: Str) -> Bool {
  after.asked_to_unveil == before.asked_to_unveil
    or (before.panels.all(panel => panel.status is :finished)
      and before.asked_to_unveil.all(id => after.asked_to_unveil.has(id))
      and after.asked_to_unveil.all(id => id == user_id or before.asked_to_unveil.has(id)))
}

fn only_organizer_stand_in_or_all_artists_unveil(before: State, after: State, edit tx: Tx) {
  holds = after.murals.all_changes(before.murals, (_, was, now) => match (was, now) {
    (some(mural), some(edited)) => mural.is_unveiled == edited.is_unveiled
      or may_organize(mural, tx.user_id, tx.members)
      or is_last_to_ask(mural, tx.user_id, tx.members)
    else => true
  })

  kept = tx.keeps_rule(
    "only its organizer, a stand-in or all of its other artists unveil a mural",
    holds,
  )
  proved require kept
}

fn is_last_to_ask(mural: Mural, user_id: Str, people: Members) -> Bool {
  mural.panels.any(panel => panel.artist == user_id) and mural.panels.all(panel => {
    panel.artist == user_id
      or panel.artist == mural.plan.organizer
      or people.get(panel.artist) is none
      or mural.asked_to_unveil.has(panel.artist)
  })
}

fn unveiled_mural_stays_unveiled(before: State, after: State, edit tx: Tx) {
  holds = after.murals.all_changes(before.murals, (_, was, now) => {
    not (was?.is_unveiled == true and now?.is_unveiled == false)
  })

  kept = tx.keeps_rule("an unveiled mural stays unveiled", holds)
  proved require kept
}

// Supplies

fn only_organizer_or_stand_in_sets_supplies(before: State, after: State, edit tx: Tx) {
  holds = after.supplies.all_changes(before.supplies, (id, _, now) => match after.murals.get(id) {
    some(mural) => now is not none and may_organize(mural, tx.user_id, tx.members)
    none => now is none
  })

  kept = tx.keeps_rule(
    "only its organizer or a stand-in sets a mural's supplies, which last as long as it does",
    holds,
  )
  proved require kept
}

fn supplies_are_deleted_with_their_mural(before: State, after: State, edit tx: Tx) {
  holds = after.murals.all_changes(before.murals, (id, _, now) => {
    now is not none or not after.supplies.has(id)
  })

  kept = tx.keeps_rule("supplies are deleted with their mural", holds)
  proved require kept
}
