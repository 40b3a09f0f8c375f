// The stored data, and the rules that every change to it follows.
import server/saved_state { Tx }
import server/store
import ./drawings { Drawings }
import ./mural { Mural }

pub data MuralIndexes { organizer: store.Index<Text>, crew: store.Index<Text> }

pub MuralIndexes is store.Indexes<Text, Mural> {
  fn add_keys(edit self, _id: Text, mural: Mural) {
    @organizer.add(mural.plan.organizer)
    for member_id in mural.crew() { @crew.add(member_id) }
  }
}

pub type State {
  pub murals: store.Table<Text, Mural, store.InMemory, MuralIndexes> = store.Table(),
  pub drawings: Drawings = Drawings(),
}

pub State is store.Tables

pub const database = saved_state.Database<State>.new()

pub fn State.edit_mural<E>(edit self, id: Str, change: fn(edit Mural) fails E) {
  if not @murals.update(id, change) { panic("the mural that was just visited is gone") }
}

pub fn State.remove_mural(edit self, id: Str) {
  @murals.remove(id)
  @drawings.remove_mural(id)
}

pub fn State.remove_member(edit self, edit _tx: Tx, member_id: Str) {
  for id in @murals.all_with_key(it => it.organizer, member_id).keys() { @remove_mural(id) }
}

pub State is saved_state.Stored {
  keeps_members = true

  fn rules(before: State, after: State, edit tx: Tx) {
    State { murals, drawings: _ } = after  // A new table won't compile until it's listed here.

    true_organizer =
      murals.all_new_values(before.murals, mural => mural.plan.organizer, id => id == tx.user_id)
    tx.guard_rule("a mural's organizer is the member who planned it", true_organizer)

    tx.guard_rule(
      "a member organizes at most 100 murals",
      murals.count_by(it => it.organizer, tx.user_id) <= 100,
      message: "You organize too many murals.",
    )
  }
}
