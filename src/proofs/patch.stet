// Lemmas that join the steps of one edit.
part of patch

// What late edits can rely on after each step of an edit, they can rely on after both.
proof fn steps_add_up(first: Patch, second: Patch, third: Patch) {
  claim if second.follows(first) and third.follows(second) { third.follows(first) }
  claim if second.groups.keeps_all(first.groups) and third.groups.keeps_all(second.groups) {
    third.groups.keeps_all(first.groups)
  }

  claim if second.groups.keeps_places(first.groups) and third.groups.keeps_places(second.groups) {
    third.groups.keeps_places(first.groups)
  }

  groups.changes_add_up(first.groups, second.groups, third.groups)
}

proof fn additions_add_up(first: Patch, second: Patch, third: Patch, editor: Editor) {
  claim if second.follows(first) and third.follows(second) { third.follows(first) }
  claim if second.has_only_added(first, editor) and third.has_only_added(second, editor) {
    third.has_only_added(first, editor)
  }

  steps_add_up(first, second, third)
}
