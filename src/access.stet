// Who may see a patch, and in which role. Handlers get a patch only from here.
import error
import server/private_rows { Private }
import ./patch { Patch, Role }
import ./state { State }

// A patch, as opened by one of its members.
pub check Opened { pub patch: Patch, pub tutor: Text, pub role: Role }

// Anyone without a seat gets 404, as if the patch didn't exist.
pub fn open(state: State, member_id: Str, patch_id: Str) -> Opened {
  claim if succeeds { state.seats.has((patch_id, member_id)) }
  claim if succeeds {
    (result.role is :tutor) == (state.patches.get(patch_id)?.owner == member_id)
  }

  if not state.seats.has((patch_id, member_id)) { fail error.not_found() }
  row = state.patches.get(patch_id) else panic("a patch's seats are removed with it")
  patch = row.read(private_rows.read_as(row.owner)) else panic("a row can be read as its owner")
  Opened { patch, tutor: row.owner, role: if row.owner == member_id { :tutor } else { :student } }
}

pub fn Opened.role_of(self, member_id: Str) -> Role {
  if member_id == @tutor { :tutor } else { :student }
}

pub fn Opened.require_tutor(self) {
  if @role is not :tutor {
    fail error.forbidden("only the tutor may do that", code: "not_tutor")
  }
}
