// The stored data, and the rules that every change to it follows.
import server/members { Members }
import server/saved_state { Tx }
import server/store
import ./drawings { Drawings }
import ./hiding
import ./mural { Mural, is_legible }
import ./supplies { Supplies }

pub data MuralIndexes { organizer: store.Index<Text>, crew: store.Index<Text> }

pub MuralIndexes is store.Indexes<Text, Mural> {
  fn add_keys(edit self, _id: Text, mural: Mural) {
    @organizer.add(mural.plan.organizer)
    for member_id in mural.crew() { @crew.add(member_id) }
  }
}

pub type State {
  pub murals: store.Table<Text, Mural, store.InMemory, MuralIndexes> = store.Table(),
  pub drawings: Drawings = Drawings(),
  pub supplies: store.Table<Text, Supplies> = store.Table(),  // by their mural's id
}

pub State is store.Tables

pub const max_murals_each = 100
pub const database = saved_state.Database<State>.new()

// The claims about strips, lines and the design are for murals like these. A new server starts
// out with no others, and `rules` proves that no change makes one.
pub spec fn State.is_valid(self) -> Bool {
  every id: Text {
    match @murals.row(id) {
      some(mural) => @drawings.agree_with(id, mural)
      none => @drawings.has_none_for(id)
    }
  }
}

pub proof fn new_state_is_valid() { claim State {}.is_valid() }

pub fn State.edit_mural<E>(edit self, id: Str, change: fn(edit Mural) fails E) {
  if not @murals.update(id, change) { panic("the mural that was just visited is gone") }
}

pub fn State.remove_mural(edit self, id: Str) {
  @murals.remove(id)
  @drawings.remove_mural(id)
  @supplies.remove(id)
}

const murals_per_batch = 4

// A mural is shared work, so it's kept until the last of its crew has deleted their account. This
// deletes one batch of those, and returns whether there may be more.
pub fn State.remove_member(edit self, edit tx: Tx, member_id: Str) -> Bool {
  // Other writers wait for a change, so it keeps to 10,000 rows. A mural has up to 1,026.
  claim State.remove_mural.calls.size * 1_026 <= 10_000
  claim if (old self).is_valid() { @is_valid() }

  var abandoned = List<Text>()
  for row in @murals.all_with_key(it => it.crew, member_id) {
    invariant abandoned.size < murals_per_batch
    invariant every id in abandoned {
      @murals.row(id) is some(mural) and is_abandoned(mural, tx.members)
    }

    if row.value().crew().all(id => tx.members.get(id) is none) { abandoned.push(row.key()) }
    if abandoned.size == murals_per_batch { break }
  }

  for id in abandoned {
    invariant if (old self).is_valid() { @is_valid() }

    @remove_mural(id)
  }

  abandoned.size == murals_per_batch
}

pub State is saved_state.Stored {
  keeps_members = true

  fn rules(before: State, after: State, edit tx: Tx) {
    // A new table won't compile until it's listed here.
    State { murals, drawings, supplies } = after

    work_is_kept = murals.all_changes(before.murals, (_, was, now) => match (was, now) {
      (some(old_mural), some(new_mural)) => keeps_finished_work(old_mural, new_mural)
      else => true
    })

    kept_work_is_kept =
      tx.keeps_rule("a mural's plan, its layout and its finished panels never change", work_is_kept)
    proved require kept_work_is_kept

    stays_unveiled = murals.all_changes(before.murals, (_, was, now) => {
      not (was?.is_unveiled == true and now?.is_unveiled == false)
    })

    kept_stays_unveiled = tx.keeps_rule("an unveiled mural stays unveiled", stays_unveiled)
    proved require kept_stays_unveiled

    unveiling_is_agreed = murals.all_changes(before.murals, (_, was, now) => match (was, now) {
      (some(mural), some(edited)) => mural.is_unveiled == edited.is_unveiled
        or may_organize(mural, tx.user_id, tx.members)
        or is_last_to_ask(mural, tx.user_id, tx.members)
      else => true
    })

    kept_unveiling_is_agreed = tx.keeps_rule(
      "only its organizer, a stand-in or all of its other artists unveil a mural",
      unveiling_is_agreed,
    )
    proved require kept_unveiling_is_agreed

    asks_are_true = murals.all_changes(before.murals, (_, was, now) => match (was, now) {
      (none, some(mural)) => mural.asked_to_unveil.is_empty()
      (some(mural), some(edited)) => adds_only_own_ask(mural, edited, tx.user_id)
      else => true
    })

    kept_asks_are_true = tx.keeps_rule(
      "an artist only asks for themselves, to unveil a finished wall, and no ask is lost",
      asks_are_true,
    )
    proved require kept_asks_are_true

    is_organized = murals.all_changes(before.murals, (_, was, now) => match (was, now) {
      (none, _) => true
      (some(mural), some(edited)) =>
        keeps_artists(mural, edited) or may_organize(mural, tx.user_id, tx.members)
      (some(mural), none) =>
        may_organize(mural, tx.user_id, tx.members) or is_abandoned(mural, tx.members)
    })

    kept_is_organized = tx.keeps_rule(
      "only its organizer or a stand-in hands over a mural's panels or deletes it",
      is_organized,
    )
    proved require kept_is_organized

    // By the rules above and below, a finished panel and its drawing only go with their mural.
    work_is_spared = murals.all_changes(before.murals, (_, was, now) => match (was, now) {
      (some(mural), none) => may_destroy_work(mural, tx.user_id, tx.members)
      else => true
    })

    kept_work_is_spared = tx.keeps_rule(
      "only the organizer deletes the finished panel of another member who still has an account",
      work_is_spared,
    )
    proved require kept_work_is_spared

    drawings_are_fair = drawings.all_changes(before.drawings, (id, number, change) => match change {
      :added => before.murals.get(id)?.panels.get(number) is some(panel)
        and panel.status is :open
        and panel.artist == tx.user_id
        and murals.get(id)?.panels.get(number)?.status == :finished
      :edited => false
      :removed => not murals.has(id)
    })

    kept_drawings_are_fair =
      tx.keeps_rule("a drawing is saved once, by its artist, as they finish", drawings_are_fair)
    proved require kept_drawings_are_fair

    counts_match = murals.all_changes(before.murals, (id, _, now) => {
      drawings.count(id) == (now?.panels.count(panel => panel.status is :finished) else 0)
    })

    tx.guard_rule("there's one drawing for each finished panel", counts_match)

    supplies_are_organized = supplies.all_changes(before.supplies, (id, _, now) => {
      match murals.get(id) {
        some(mural) => now is not none and may_organize(mural, tx.user_id, tx.members)
        none => now is none
      }
    })

    kept_supplies_are_organized = tx.keeps_rule(
      "only its organizer or a stand-in sets a mural's supplies, which last as long as it does",
      supplies_are_organized,
    )
    proved require kept_supplies_are_organized

    no_supplies_left =
      murals.all_changes(before.murals, (id, _, now) => now is not none or not supplies.has(id))
    kept_no_supplies_left = tx.keeps_rule("supplies are deleted with their mural", no_supplies_left)
    proved require kept_no_supplies_left

    true_organizer =
      murals.all_new_values(before.murals, mural => mural.plan.organizer, id => id == tx.user_id)
    kept_true_organizer =
      tx.keeps_rule("a mural's organizer is the member who planned it", true_organizer)
    proved require kept_true_organizer

    // A mural that was saved before this rule goes on as it was planned.
    strips_are_thin = murals.all_changes(before.murals, (_, was, now) => match (was, now) {
      (none, some(mural)) =>
        mural.plan.wall.strip_depth == 1 or hiding.hides_most_of_each_panel(mural.plan.wall)
      else => true
    })

    kept_strips_are_thin = tx.keeps_rule(
      "a new mural's strips are 1 deep, or leave more than half of each panel hidden",
      strips_are_thin,
    )
    proved require kept_strips_are_thin

    names_are_legible = murals.all_changes(before.murals, (_, was, now) => match (was, now) {
      (none, some(mural)) =>
        is_legible(mural.plan.title) and mural.plan.palette.all(paint => is_legible(paint.name))
      else => true
    })

    kept_names_are_legible =
      tx.keeps_rule("a new mural's title and colors' names can be read", names_are_legible)
    proved require kept_names_are_legible

    tx.guard_rule(
      "a member organizes at most 100 murals",
      murals.count_by(it => it.organizer, tx.user_id) <= max_murals_each,
    )

    // A test skips this, since it breaks the rules on purpose. No route may (see package.stet).
    if not tx.skips_proof {
      proved require if before.is_valid() { after.is_valid() }
    }
  }
}

fn keeps_finished_work(before: Mural, after: Mural) -> Bool {
  before.plan == after.plan
    and before.panels.size == after.panels.size
    and every number, panel in before.panels {
      now = after.panels[number]
      now.slot == panel.slot and (panel.status is not :finished or now == panel)
    }
}

fn adds_only_own_ask(before: Mural, after: Mural, user_id: Str) -> Bool {
  after.asked_to_unveil == before.asked_to_unveil
    or (before.panels.all(panel => panel.status is :finished)
      and before.asked_to_unveil.all(id => after.asked_to_unveil.has(id))
      and after.asked_to_unveil.all(id => id == user_id or before.asked_to_unveil.has(id)))
}

fn keeps_artists(before: Mural, after: Mural) -> Bool {
  every number, panel in before.panels {
    after.panels.get(number) is some(now) and now.artist == panel.artist
  }
}

// These don't call access.stet or `Mural.crew`, or a slip there would change the rule too.
fn may_organize(mural: Mural, user_id: Str, people: Members) -> Bool {
  organizer = mural.plan.organizer
  user_id == organizer
    or (people.get(organizer) is none and mural.panels.any(panel => panel.artist == user_id))
}

fn is_last_to_ask(mural: Mural, user_id: Str, people: Members) -> Bool {
  mural.panels.any(panel => panel.artist == user_id) and mural.panels.all(panel => {
    panel.artist == user_id
      or panel.artist == mural.plan.organizer
      or people.get(panel.artist) is none
      or mural.asked_to_unveil.has(panel.artist)
  })
}

fn may_destroy_work(mural: Mural, user_id: Str, people: Members) -> Bool {
  user_id == mural.plan.organizer or mural.panels.all(panel => {
    panel.status is not :finished or panel.artist == user_id or people.get(panel.artist) is none
  })
}

fn is_abandoned(mural: Mural, people: Members) -> Bool {
  people.get(mural.plan.organizer) is none
    and mural.panels.all(panel => people.get(panel.artist) is none)
}
