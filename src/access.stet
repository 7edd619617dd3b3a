// Who may see a patch, and in which role. Handlers get a patch only from here.
import error
import server/private_rows { Private }
import ./patch { Patch, Role }
import ./state { State }

// A patch, as opened by one of its members.
pub check Opened { pub patch: Patch, pub tutor: Text, pub role: Role }

// Anyone without a seat gets 404, as if the patch didn't exist.
pub fn open(state: State, member_id: Str, patch_id: Str) -> Opened {
  claim succeeds == state.seats.has((patch_id, member_id))
  claim if succeeds {
    (result.role is :tutor) == (state.patches.get(patch_id)?.owner == member_id)
  }

  if not state.seats.has((patch_id, member_id)) { fail error.not_found() }
  row = state.patches.get(patch_id) else panic("a patch's seats are removed with it")
  patch = row.read(private_rows.read_as(row.owner)) else panic("a row can be read as its owner")
  Opened { patch, tutor: row.owner, role: if row.owner == member_id { :tutor } else { :student } }
}

type Outcome = opened(Opened) | refused(error.Error)

fn outcome_of(state: State, member_id: Str, patch_id: Str) -> Outcome {
  :opened(open(state, member_id, patch_id) catch refusal { return :refused(refusal) })
}

// Whatever a member tries to open, they get the same patch or the same refusal if a patch where
// they have no seat is created, changed or deleted. Nothing calls this, since it's only for its
// proof.
pub fn keeps_secret(
  edit state: State,
  member_id: Str,
  asked_id: Str,
  secret_id: Str,
  take secret: Private<Patch>?,
) -> ProofOnly<Bool> fails nothing {
  claim result

  if state.seats.has((secret_id, member_id)) { return proof_only(true) }
  before = outcome_of(state, member_id, asked_id)
  match take secret {
    some(row) => state.patches.put(secret_id, row)
    none => state.patches.remove(secret_id)
  }

  after = outcome_of(state, member_id, asked_id)
  proof_only(identical(before, after))
}

pub fn Opened.role_of(self, member_id: Str) -> Role {
  if member_id == @tutor { :tutor } else { :student }
}

pub fn Opened.require_tutor(self) {
  if @role is not :tutor {
    fail error.forbidden("only the tutor may do that", code: "not_tutor")
  }
}
