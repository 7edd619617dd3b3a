// The routes for patches.
import error
import json { Json }
import server/http { Created, Reply, Request, Response, SignedIn }
import server/private_rows { Private }
import server/saved_state
import server/verbs { Verbs }
import ./access
import ./drawing
import ./svg
import ./edits { Edit, Receipt, Refusal }
import ./view { PatchView }
import ./patch { Editor, Patch, Role, Title }
import ./state { database, Seat }

pub fn add_routes(edit router: http.Router<Text>) {
  router.write("POST /patches", create)
  router.read("GET /patches", list)
  router.read("GET /patches/:id", show)
  router.read("GET /patches/:id/drawing.svg", show_picture)
  router.write("POST /patches/:id/edits", apply_edit)
  router.write("DELETE /patches/:id", delete)
}

data NewPatch is Json { title: Title }
data Summary is Json { id: Text, title: Text, role: Role }

fn create(caller: SignedIn<Text>, request: Request, new: NewPatch) -> Response {
  database.write(request, caller, (state, tx) => {
    id = tx.new_id()
    state.patches.insert(id, Private(tx.user_id, Patch(new.title)))
    state.seats.insert((id, tx.user_id), Seat {})
    Created(Summary { id, title: new.title, role: :tutor }).respond()
  })
}

data Page is http.Query { from: Text = "" }
data Summaries { patches: List<Summary>, next: Text? }
Summaries is Json { writes_null = true }

const page_size = 50

fn list(caller: SignedIn<Text>, request: Request, wanted: Page) -> Summaries {
  database.read(request, state => {
    seats = state.seats.all_with_key(it => it.member, caller.id)
    page = seats.page(wanted.from, page_size, ((id, _), _) => {
      opened = access.open(state, caller.id, id)
      Summary { id, title: opened.patch.title, role: opened.role }
    })

    Summaries { patches: page.items, next: page.next }
  })
}

fn show(caller: SignedIn<Text>, request: Request, id: Str) -> Response {
  database.read(
    request,
    state => http.json_of(200, view.of(access.open(state, caller.id, id).patch)),
  )
}

fn show_picture(caller: SignedIn<Text>, request: Request, id: Str) -> Response {
  picture = database.read(request, state => {
    svg.render(drawing.draw(access.open(state, caller.id, id).patch.circuit).shapes)
  })

  http.bytes(200, "image/svg+xml", picture.into_bytes())
}

data EditReply is Json { result: Receipt, patch: PatchView? = none }

// The shapes are computed after the change, so that other writers don't wait for them. That also
// leaves only the receipt to store for a repeat, which then gets the patch as it is by then.
fn apply_edit(caller: SignedIn<Text>, request: Request, id: Str, change: Edit) -> Response {
  // An edit that has been saved is never reported as refused.
  claim every saved_state.Database.write returned saved {
    succeeds and result.status == saved.status
  }

  saved = database.write(request, caller, (state, tx) => {
    opened = access.open(state, tx.user_id, id)
    var patch = copy opened.patch
    receipt = patch.apply(
      Editor { id: tx.user_id, role: opened.role },
      change,
    ) catch Refusal(refusal) {
      fail error.new(refusal.status, "{refusal.message}", code: "{refusal.code()}")
    }

    state.patches.put(id, Private(opened.tutor, patch))
    http.json_of(200, receipt)
  })

  if saved.status != 200 { return saved }
  body = saved.bytes()?.utf8() else panic("a receipt is text")
  result = json.try_decode<Receipt>(body) else panic("an edit responds with its receipt")

  // The edit is saved, so its result is sent even if the editor has since lost their seat, or too
  // many drawings are waiting.
  latest = database.state()
  reply = request.compute(() => {
    patch = view.of(access.open(latest, caller.id, id).patch)
    json.encode(EditReply { result, patch })
  }) catch _ {
    json.encode(EditReply { result })
  }

  http.json(200, reply)
}

fn delete(caller: SignedIn<Text>, request: Request, id: Str) -> Response {
  database.write(request, caller, (state, tx) => {
    access.open(state, tx.user_id, id).require_tutor()
    state.remove_patch(id)
    http.empty(204)
  })
}
