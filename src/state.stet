// The stored data, and the list of rules that every change to it follows.
part rules

import server/members { Members }
import server/saved_state { Tx }
import server/store
import ./drawings { Drawings }
import ./hiding
import ./mural { Mural, is_legible }
import ./supplies { Supplies }

pub data MuralIndexes { organizer: store.Index<Text>, crew: store.Index<Text> }

pub MuralIndexes is store.Indexes<Text, Mural> {
  fn add_keys(edit self, _id: Text, mural: Mural) {
    @organizer.add(mural.plan.organizer)
    for member_id in mural.crew() { @crew.add(member_id) }
  }
}

pub type State {
  pub murals: store.Table<Text, Mural, store.InMemory, MuralIndexes> = store.Table(),
  pub drawings: Drawings = Drawings(),
  pub supplies: store.Table<Text, Supplies> = store.Table(),  // by their mural's id
}

pub State is store.Tables

pub const max_murals_each = 100
pub const database = saved_state.Database<State>.new()

// The claims about strips, lines and the design are for murals like these. A new server starts
// out with no others, and `rules` proves that no change makes one.
pub spec fn State.is_valid(self) -> Bool {
  every id: Text {
    match @murals.row(id) {
      some(mural) => @drawings.agree_with(id, mural)
      none => @drawings.has_none_for(id)
    }
  }
}

pub proof fn new_state_is_valid() { claim State {}.is_valid() }

pub fn State.edit_mural<E>(edit self, id: Str, change: fn(edit Mural) fails E) {
  if not @murals.update(id, change) { panic("the mural that was just visited is gone") }
}

pub fn State.remove_mural(edit self, id: Str) {
  @murals.remove(id)
  @drawings.remove_mural(id)
  @supplies.remove(id)
}

const murals_per_batch = 4

// A mural is shared work, so it's kept until the last of its crew has deleted their account. This
// deletes one batch of those, and returns whether there may be more.
pub fn State.remove_member(edit self, edit tx: Tx, member_id: Str) -> Bool {
  // Other writers wait for a change, so it keeps to 10,000 rows. A mural has up to 1,026.
  claim State.remove_mural.calls.size * 1_026 <= 10_000
  claim if (old self).is_valid() { @is_valid() }

  var abandoned = List<Text>()
  for row in @murals.all_with_key(it => it.crew, member_id) {
    invariant abandoned.size < murals_per_batch
    invariant every id in abandoned {
      @murals.row(id) is some(mural) and is_abandoned(mural, tx.members)
    }

    if row.value().crew().all(id => tx.members.get(id) is none) { abandoned.push(row.key()) }
    if abandoned.size == murals_per_batch { break }
  }

  for id in abandoned {
    invariant if (old self).is_valid() { @is_valid() }

    @remove_mural(id)
  }

  abandoned.size == murals_per_batch
}

pub State is saved_state.Stored {
  keeps_members = true

  // Each of these is in rules.stet, in the same order.
  fn rules(before: State, after: State, edit tx: Tx) {
    // A new table won't compile until it's listed here.
    State { murals: _, drawings: _, supplies: _ } = after

    // Planning
    organizer_is_the_planner(before, after, edit tx)
    new_names_are_legible(before, after, edit tx)
    new_strips_are_thin(before, after, edit tx)
    organizes_at_most_100_murals(after, edit tx)

    // Drawing
    plan_and_finished_panels_never_change(before, after, edit tx)
    drawing_is_saved_once_by_its_artist(before, after, edit tx)
    each_finished_panel_has_one_drawing(before, after, edit tx)

    // Handing over and deleting
    only_organizer_or_stand_in_hands_over_or_deletes(before, after, edit tx)
    only_organizer_deletes_others_work(before, after, edit tx)

    // Unveiling
    artists_only_ask_for_themselves(before, after, edit tx)
    only_organizer_stand_in_or_all_artists_unveil(before, after, edit tx)
    unveiled_mural_stays_unveiled(before, after, edit tx)

    // Supplies
    only_organizer_or_stand_in_sets_supplies(before, after, edit tx)
    supplies_are_deleted_with_their_mural(before, after, edit tx)

    // A test skips this, since it breaks the rules on purpose. No route may (see package.stet).
    if not tx.skips_proof {
      proved require if before.is_valid() { after.is_valid() }
    }
  }
}
