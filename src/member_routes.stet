// The routes that say who takes part in a patch.
import error
import json { Json }
import server/http { Request, Response, SignedIn }
import server/verbs { Verbs }
import ./access
import ./patch { Role }
import ./state { database, Seat }

pub fn add_routes(edit router: http.Router<Text>) {
  router.read("GET /patches/:id/members", list)
  router.write("POST /patches/:id/members", add)
  router.write("DELETE /patches/:id/members/:member", remove)
}

data MemberView is Json { id: Text, name: Text, role: Role }
data MembersView is Json { members: List<MemberView> }

fn list(caller: SignedIn<Text>, id: Str) -> MembersView {
  (state, accounts) = (database.state(), database.members())
  opened = access.open(state, caller.id, id)
  members = state.seats.all().under(id).keys().filter_map(((_, member)) => {
    account = try accounts.get(member)  // A seat outlasts a deleted account for a moment.
    MemberView { id: member, name: account.name, role: opened.role_of(member) }
  })

  MembersView { members }
}

data NewMember is Json { name: Text }

fn add(caller: SignedIn<Text>, request: Request, id: Str, new: NewMember) -> Response {
  database.write(request, caller, (state, tx) => {
    opened = access.open(state, tx.user_id, id)
    opened.require_tutor()
    account = tx.members.by_name(new.name)
      else fail error.new(404, "nobody has that name", code: "no_such_member")

    state.seats.put((id, account.id), Seat {})
    role = opened.role_of(account.id)
    http.json_of(200, MemberView { id: account.id, name: account.name, role })
  })
}

fn remove(caller: SignedIn<Text>, request: Request, id: Str, member: Str) -> Response {
  database.write(request, caller, (state, tx) => {
    opened = access.open(state, tx.user_id, id)
    if member != tx.user_id { opened.require_tutor() }
    if member == opened.tutor {
      fail error.conflict("a patch can't be left without its tutor", code: "is_tutor")
    }

    if not state.seats.has((id, member)) { fail error.not_found() }
    state.seats.remove((id, member))
    http.empty(204)
  })
}
