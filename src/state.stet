// The stored data, and the rules that every change to it has to pass.
import server/members { Members }
import server/private_rows { Private }
import server/saved_state { Tx }
import server/store
import ./patch { Patch }

const max_patches_per_tutor = 100
const max_members_per_patch = 200

pub data PatchIndexes { tutor: store.Index<Text> }

pub PatchIndexes is store.Indexes<Text, Private<Patch>> {
  fn add_keys(edit self, _id: Text, row: Private<Patch>) { @tutor.add(row.owner) }
}

// A member's place in a patch. The tutor has one too.
pub data Seat {}
pub data SeatIndexes { member: store.Index<Text> }

pub SeatIndexes is store.Indexes<(Text, Text), Seat> {
  fn add_keys(edit self, key: (Text, Text), _seat: Seat) { @member.add(key.1) }
}

pub type State {
  // By id. A row's owner is the patch's tutor.
  pub patches: store.Table<Text, Private<Patch>, store.InMemory, PatchIndexes> = store.Table(),
  // By patch and member.
  pub seats: store.Table<(Text, Text), Seat, store.InMemory, SeatIndexes> = store.Table(),
}

pub State is store.Tables

pub const database = saved_state.Database<State>.new()

pub fn State.remove_patch(edit self, id: Str) {
  @patches.remove(id)
  _ = @seats.remove_range(:under(id))
}

// Deletes a removed member's seats, and the patches that they tutored alone. The library calls it
// as that member. They only have others if an older build let them go, and stopped before it got
// here.
pub fn State.remove_member(edit self, edit tx: Tx, _member_id: Str) {
  State { patches: _, seats: _ } = self  // A new table won't compile until it's listed here.
  for id in @patches.all_with_key(it => it.tutor, tx.user_id).keys() {
    if not @has_students(id, tx.members) { @remove_patch(id) }
  }

  for key in @seats.all_with_key(it => it.member, tx.user_id).keys() { @seats.remove(key) }
}

fn State.is_tutor(self, patch_id: Str, member_id: Str) -> Bool {
  @patches.read(patch_id, row => row.owner == member_id) == true
}

// Whether a patch has a member other than its tutor. A seat outlasts a deleted account for a
// moment, and doesn't count then.
pub fn State.has_students(self, patch_id: Str, accounts: Members) -> Bool {
  @seats.all().under(patch_id).keys().any(((_, member)) => {
    not @is_tutor(patch_id, member) and accounts.get(member) is not none
  })
}

pub State is saved_state.Stored {
  keeps_members = true

  fn rules(before: State, after: State, edit tx: Tx) {
    State { patches, seats } = after  // A new table won't compile until it's listed here.

    only_members = patches.all_changes(before.patches, (id, was, now) => match (was, now) {
      (some(old_row), some(row)) =>
        before.seats.has((id, tx.user_id)) and row.owner == old_row.owner
      _ => (was?.owner else now?.owner) == tx.user_id
    })

    kept_only_members =
      tx.keeps_rule("members edit a patch, and only its tutor creates or deletes it", only_members)
    proved require kept_only_members

    only_tutor = seats.all_changes(before.seats, ((id, member), _, now) => {
      is_leaving = now is none and member == tx.user_id
      is_leaving or before.is_tutor(id, tx.user_id) or after.is_tutor(id, tx.user_id)
    })

    kept_only_tutor = tx.keeps_rule("only the tutor seats or removes someone else", only_tutor)
    proved require kept_only_tutor

    has_account = tx.members.get(tx.user_id) is not none
    spares_students = has_account or patches.all_changes(before.patches, (id, _, now) => {
      now is not none or not before.has_students(id, tx.members)
    })

    tx.guard_rule("deleting an account deletes no patch that has another member", spares_students)

    tx.guard_rule(
      "a tutor's patches are within the quota",
      patches.count_by(it => it.tutor, tx.user_id) <= max_patches_per_tutor,
      message: "You have too many patches.",
    )

    tx.guard_rule(
      "a patch's members are within the quota",
      seats.all_changes(before.seats, ((id, _), _, _) => {
        seats.count_under(id) <= max_members_per_patch
      }),
      message: "The patch has too many members.",
    )
  }
}
