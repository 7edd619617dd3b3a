// These tests break each rule in `State.rules` on purpose. The routes never do, so nothing else
// would notice if a rule were weakened or removed.

// Returns whether the rules let `user_id` make this edit, starting from a State in which Tess
// tutors the patch "p".
fn is_allowed(user_id: Str, make_edit: fn(edit State)) -> Bool {
  var before = State {}
  put_patch(edit before, "p", "tess", "Rings")
  var after = copy before, tx = saved_state.fake_tx(user_id, Moment.epoch())
  make_edit(edit after)
  saved_state.run_rules(before, after, edit tx)
  tx.broken_rule is none
}

fn put_patch(edit state: State, id: Str, tutor: Str, title: patch.Title) {
  state.patches.put(id, Private(tutor, Patch(title)))
}

test "only its tutor deletes a patch" {
  expect is_allowed("tess", state => state.patches.remove("p"))
  expect not is_allowed("eve", state => state.patches.remove("p"))
}

test "a patch's tutor is the member who created it" {
  expect is_allowed("eve", state => put_patch(edit state, "q", "eve", "Mine"))
  expect not is_allowed("eve", state => put_patch(edit state, "q", "tess", "Forged"))
  expect not is_allowed("eve", state => put_patch(edit state, "p", "eve", "Rings"))
}

test "a tutor has at most 100 patches" {
  expect is_allowed("tess", state => for i in 1..100 { put_patch(edit state, "{i}", "tess", "A") })
  expect not is_allowed("tess", state => {
    for i in 1..101 { put_patch(edit state, "{i}", "tess", "A") }
  })
}

test "a removed member's patches are deleted, and nobody else's are" {
  var state = State {}, tx = saved_state.fake_tx("tess", Moment.epoch())
  for tutor in ["tess", "eve"] { put_patch(edit state, tutor, tutor, "A") }
  state.remove_member(edit tx, "tess")
  expect state.patches.all().keys() == ["eve"]
}
