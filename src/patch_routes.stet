// The routes for patches.
import json { Json }
import server/http { Created, Reply, Request, Response, SignedIn }
import server/private_rows { Private }
import server/verbs { Verbs }
import ./patch { Patch, Title }
import ./state { database }

pub fn add_routes(edit router: http.Router<Text>) { router.write("POST /patches", create) }

data NewPatch is Json { title: Title }
data Summary is Json { id: Text, title: Text }

fn create(caller: SignedIn<Text>, request: Request, new: NewPatch) -> Response {
  database.write(request, caller, (state, tx) => {
    id = tx.new_id()
    state.patches.insert(id, Private(tx.user_id, Patch(new.title)))
    Created(Summary { id, title: new.title }).respond()
  })
}
