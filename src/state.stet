// The stored data, and the rules that every change to it has to pass.
import server/private_rows { Private }
import server/saved_state { Tx }
import server/store
import ./patch { Patch }

const max_patches_per_tutor = 100

pub data PatchIndexes { tutor: store.Index<Text> }

pub PatchIndexes is store.Indexes<Text, Private<Patch>> {
  fn add_keys(edit self, _id: Text, row: Private<Patch>) { @tutor.add(row.owner) }
}

pub type State {
  // By id. A row's owner is the patch's tutor.
  pub patches: store.Table<Text, Private<Patch>, store.InMemory, PatchIndexes> = store.Table(),
}

pub State is store.Tables

pub const database = saved_state.Database<State>.new()

// Deletes the patches that a removed member tutored. The library calls it as that member.
pub fn State.remove_member(edit self, edit tx: Tx, _member_id: Str) {
  State { patches: _ } = self  // A new table won't compile until it's listed here.
  for id in @patches.all_with_key(it => it.tutor, tx.user_id).keys() { @patches.remove(id) }
}

pub State is saved_state.Stored {
  keeps_members = true

  fn rules(before: State, after: State, edit tx: Tx) {
    State { patches } = after  // A new table won't compile until it's listed here.

    only_tutor = patches.all_old_rows(before.patches, row => row.owner == tx.user_id)
    tx.guard_rule("only its tutor changes a patch", only_tutor)

    true_tutor = patches.all_new_values(before.patches, row => row.owner, id => id == tx.user_id)
    tx.guard_rule("a patch's tutor is the member who created it", true_tutor)

    tx.guard_rule(
      "a tutor's patches are within the quota",
      patches.count_by(it => it.tutor, tx.user_id) <= max_patches_per_tutor,
      message: "You have too many patches.",
    )
  }
}
