// These tests break each rule in `State.rules` on purpose. The routes never do, so nothing else
// would notice if a rule were weakened or removed.

// Returns whether the rules let `user_id` make this edit, starting from a State in which Tess
// tutors the patch "p", and Ann and Bo are its students.
fn is_allowed(user_id: Str, make_edit: fn(edit State)) -> Bool {
  var before = State {}
  put_patch(edit before, "p", "tess", "Rings")
  for member in ["tess", "ann", "bo"] { before.seats.put(("p", member), Seat {}) }
  var after = copy before, tx = saved_state.fake_tx(user_id, Moment.epoch())
  make_edit(edit after)
  saved_state.run_rules(before, after, edit tx)
  tx.broken_rule is none
}

fn put_patch(edit state: State, id: Str, tutor: Str, title: patch.Title) {
  state.patches.put(id, Private(tutor, Patch(title)))
}

test "only its tutor deletes a patch" {
  expect is_allowed("tess", state => state.patches.remove("p"))
  expect not is_allowed("eve", state => state.patches.remove("p"))
  expect not is_allowed("ann", state => state.patches.remove("p"))
}

test "only its members edit a patch, and its tutor stays the same" {
  expect is_allowed("ann", state => put_patch(edit state, "p", "tess", "Edited"))
  expect not is_allowed("eve", state => put_patch(edit state, "p", "tess", "Edited"))
  expect not is_allowed("ann", state => put_patch(edit state, "p", "ann", "Rings"))
}

test "only the tutor seats or removes someone else" {
  expect is_allowed("tess", state => state.seats.put(("p", "eve"), Seat {}))
  expect is_allowed("tess", state => state.seats.remove(("p", "bo")))
  expect is_allowed("bo", state => state.seats.remove(("p", "bo")))
  expect not is_allowed("ann", state => state.seats.remove(("p", "bo")))
  expect not is_allowed("eve", state => state.seats.put(("p", "eve"), Seat {}))
}

test "a patch has at most 200 members" {
  expect is_allowed("tess", state => for i in 3..200 { state.seats.put(("p", "{i}"), Seat {}) })
  expect not is_allowed("tess", state => for i in 3..201 { state.seats.put(("p", "{i}"), Seat {}) })
}

test "a patch's tutor is the member who created it" {
  expect is_allowed("eve", state => put_patch(edit state, "q", "eve", "Mine"))
  expect not is_allowed("eve", state => put_patch(edit state, "q", "tess", "Forged"))
  expect not is_allowed("eve", state => put_patch(edit state, "p", "eve", "Rings"))
}

test "a tutor has at most 100 patches" {
  expect is_allowed("tess", state => for i in 1..100 { put_patch(edit state, "{i}", "tess", "A") })
  expect not is_allowed("tess", state => {
    for i in 1..101 { put_patch(edit state, "{i}", "tess", "A") }
  })
}

test "a removed member's patches and seats are deleted, and nobody else's are" {
  var state = State {}, tx = saved_state.fake_tx("tess", Moment.epoch())
  for tutor in ["tess", "eve"] {
    put_patch(edit state, tutor, tutor, "A")
    for member in ["tess", "eve"] { state.seats.put((tutor, member), Seat {}) }
  }

  state.remove_member(edit tx, "tess")
  expect state.patches.all().keys() == ["eve"]
  expect state.seats.all().keys() == [("eve", "eve")]
}

fn add_account(edit tx: Tx, name: Str) -> Text {
  members.add_account(edit tx, name, members.no_password(), database).id
}

// Tess, whose account has been deleted, tutors the patch "shared" with Ann in it, and the patch
// "alone" with a seat that has outlasted its account.
fn after_tess_has_left(edit tx: Tx) -> State {
  var state = State {}
  for (id, student) in [("shared", add_account(edit tx, "ann")), ("alone", Text("gone"))] {
    put_patch(edit state, id, "tess", "A")
    for member in [Text("tess"), student] { state.seats.put((id, member), Seat {}) }
  }

  state
}

test "a patch only goes with its tutor's account if it has no other member" {
  var tx = saved_state.fake_tx("tess", Moment.epoch())
  (before, id) = (after_tess_has_left(edit tx), each("shared", "alone"))
  var after = copy before
  after.remove_patch(id)
  saved_state.run_rules(before, after, edit tx)
  expect (tx.broken_rule is none) == (id == "alone")
}

test "clearing up after a tutor spares a patch that has another member" {
  var tx = saved_state.fake_tx("tess", Moment.epoch())
  var state = after_tess_has_left(edit tx)
  state.remove_member(edit tx, "tess")
  expect state.patches.all().keys() == ["shared"]
  expect state.seats.all().keys() is [("shared", student)] and student != "tess"
}
