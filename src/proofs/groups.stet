// Lemmas about the tree of groups, and what each change does to its paths.
part of groups

proof fn climb_ends(all: Map<GroupId, Group>, place: GroupId?, steps: Int, more: Int) {
  require reaches_top(all, place, steps), 0 <= steps <= more
  claim reaches_top(all, place, more) and climb(all, place, more) == climb(all, place, steps)
  claim climb(all, place, steps).size <= steps
  decreases steps

  if place is some(id) { climb_ends(all, all[id].parent, steps - 1, more - 1) }
}

proof fn top_has_no_path(all: Map<GroupId, Group>) { claim path_in(all, none).is_empty() }

// In a tree, a group's path is its parent's and then itself.
proof fn path_step(all: Map<GroupId, Group>, id: GroupId) {
  require is_tree(all), all.has(id)
  claim is_place(all, all[id].parent)
  claim path_in(all, id) == path_in(all, all[id].parent) + [id]
  claim 1 <= path_in(all, id).size <= max_depth_of_groups

  climb_ends(all, all[id].parent, max_depth_of_groups - 1, max_depth_of_groups)
}

// Each group on a path has the path up to there as its own.
proof fn path_item(all: Map<GroupId, Group>, place: GroupId?, at: Int) {
  require is_tree(all), is_place(all, place), 0 <= at < path_in(all, place).size
  claim all.has(path_in(all, place)[at])
  claim path_in(all, path_in(all, place)[at]) == path_in(all, place)[..at + 1]
  decreases path_in(all, place).size

  if place is some(id) {
    path_step(all, id)
    if at < path_in(all, id).size - 1 { path_item(all, all[id].parent, at) }
  }
}

proof fn path_items(all: Map<GroupId, Group>, place: GroupId?) {
  require is_tree(all), is_place(all, place)
  claim is_path(all, path_in(all, place))

  prove every at, id in path_in(all, place) { all.has(id) and path_in(all, id).size == at + 1 } by {
    path_item(all, place, at)
  }
}

// Once two paths have parted, they never meet again.
proof fn paths_part(all: Map<GroupId, Group>, one: GroupId?, other: GroupId?, shared: Int) {
  require is_tree(all), is_place(all, one), is_place(all, other)

  spec a = path_in(all, one)
  spec b = path_in(all, other)

  require 0 <= shared <= min(a.size, b.size), a[..shared] == b[..shared]
  require shared == min(a.size, b.size) or a[shared] != b[shared]

  claim every id: GroupId { a[shared..].has(id) == (a.has(id) and not b.has(id)) }
  claim a.size <= max_depth_of_groups

  path_items(all, one)
  prove every at in shared..min(a.size, b.size) { a[at] != b[at] } by {
    path_item(all, one, at)
    path_item(all, other, at)
  }
}

proof fn graded_reaches_top(
  all: Map<GroupId, Group>,
  depth: fn(GroupId) -> Int,
  id: GroupId,
  steps: Int,
) {
  require is_graded(all, depth), all.has(id), depth(id) <= steps
  claim reaches_top(all, id, steps)
  decreases max(steps, 0)

  if all[id].parent is some(parent) { graded_reaches_top(all, depth, parent, steps - 1) }
}

proof fn graded_is_tree(all: Map<GroupId, Group>, depth: fn(GroupId) -> Int) {
  require is_graded(all, depth)
  claim is_tree(all)

  prove every id, _ in all { reaches_top(all, id, max_depth_of_groups) } by {
    graded_reaches_top(all, depth, id, max_depth_of_groups)
  }
}

proof fn tree_is_graded(all: Map<GroupId, Group>) {
  require is_tree(all)
  claim every id, group in all {
    1 <= path_in(all, id).size <= max_depth_of_groups
      and is_place(all, group.parent)
      and path_in(all, id).size == path_in(all, group.parent).size + 1
  }
}

proof fn climbs_alike(
  small: Map<GroupId, Group>,
  whole: Map<GroupId, Group>,
  place: GroupId?,
  steps: Int,
) {
  require is_part(small, whole), reaches_top(small, place, steps)
  claim reaches_top(whole, place, steps)
    and climb(whole, place, steps) == climb(small, place, steps)
  decreases max(steps, 0)

  if place is some(id) { climbs_alike(small, whole, small[id].parent, steps - 1) }
}

// Other groups, and anything about a group but its parent, make no difference to a tree's paths.
proof fn paths_are_kept(small: Map<GroupId, Group>, whole: Map<GroupId, Group>) {
  require is_tree(small), is_part(small, whole)
  claim if every id, _ in whole { small.has(id) } { is_tree(whole) }
  claim every place: GroupId? {
    if is_place(small, place) { path_in(whole, place) == path_in(small, place) }
  }

  prove every place: GroupId? {
    if is_place(small, place) {
      reaches_top(whole, place, max_depth_of_groups)
        and path_in(whole, place) == path_in(small, place)
    }
  } by {
    climbs_alike(small, whole, place, max_depth_of_groups)
  }
}

// A new group in `parent` takes in the `inner` ones, which were there.
proof fn folding_keeps_tree(
  before: Map<GroupId, Group>,
  after: Map<GroupId, Group>,
  new: GroupId,
  parent: GroupId?,
  inner: Set<GroupId>,
  depth: Int,
) {
  require is_tree(before), not before.has(new), is_place(before, parent)
  require path_in(before, parent).size == depth, depth < max_depth_of_groups
  require every id in inner { before.has(id) and path_in(before, id).size == depth + 1 }
  require every id, _ in before {
    not sinks(before, id, inner, depth) or path_in(before, id).size < max_depth_of_groups
  }

  require after.has(new), every id, _ in before { after.has(id) }
  require every id, group in after {
    if id == new {
      group.parent == parent
    } else {
      before.get(id) is some(was)
        and group.parent == if inner.has(id) { some(new) } else { was.parent }
    }
  }

  claim is_tree(after)

  tree_is_graded(before)
  prove every id, group in before {
    (if inner.has(id) { sinks(before, id, inner, depth) })
      and (if sinks(before, group.parent, inner, depth) { sinks(before, id, inner, depth) })
  } by {
    path_step(before, id)
  }

  graded_is_tree(after, id => if id == new {
    depth + 1
  } else {
    path_in(before, id).size + if sinks(before, id, inner, depth) { 1 } else { 0 }
  })
}

proof fn unfolding_keeps_tree(
  before: Map<GroupId, Group>,
  after: Map<GroupId, Group>,
  gone: GroupId,
) {
  require is_tree(before), is_unfolded(before, after, gone)
  claim is_tree(after) and is_place(after, before[gone].parent)

  tree_is_graded(before)
  graded_is_tree(after, id => path_in(before, id).size)
}

proof fn unfolded_path(
  before: Map<GroupId, Group>,
  after: Map<GroupId, Group>,
  gone: GroupId,
  place: GroupId?,
  id: GroupId,
) {
  require is_tree(before), is_tree(after), is_unfolded(before, after, gone), is_place(before, place)
  claim path_in(after, if place == gone { before[gone].parent } else { place }).has(id)
    == (id != gone and path_in(before, place).has(id))
  decreases path_in(before, place).size

  if place is some(inner) {
    path_step(before, inner)
    unfolded_path(before, after, gone, before[inner].parent, id)
    if inner != gone { path_step(after, inner) }
  }
}

proof fn unfolding_keeps_paths(
  before: Map<GroupId, Group>,
  after: Map<GroupId, Group>,
  gone: GroupId,
) {
  require is_tree(before), is_tree(after), is_unfolded(before, after, gone)
  claim every inner, _ in before {
    every id: GroupId {
      path_in(after, if inner == gone { before[gone].parent } else { some(inner) }).has(id)
        == (id != gone and path_in(before, inner).has(id))
    }
  }

  prove every inner, _ in before {
    every id: GroupId {
      path_in(after, if inner == gone { before[gone].parent } else { some(inner) }).has(id)
        == (id != gone and path_in(before, inner).has(id))
    }
  } by {
    unfolded_path(before, after, gone, inner, id)
  }
}

// The group `gone` is taken out with all that are inside it.
proof fn removing_keeps_tree(
  before: Map<GroupId, Group>,
  after: Map<GroupId, Group>,
  gone: GroupId,
) {
  require is_tree(before), is_part(after, before)
  require every id, group in before {
    after.has(id) == (id != gone and not path_in(before, group.parent).has(gone))
  }

  claim is_tree(after)
  claim every id, _ in before { after.has(id) == not path_in(before, id).has(gone) }

  prove every id, _ in before { after.has(id) == not path_in(before, id).has(gone) } by {
    path_step(before, id)
  }

  graded_is_tree(after, id => path_in(before, id).size)
}

// The `originals` are copied under the ids that follow `last`. The first one's copy, `top`, goes in
// `parent`.
proof fn copying_keeps_tree(
  before: Map<GroupId, Group>,
  after: Map<GroupId, Group>,
  last: GroupId,
  originals: [GroupId],
  new_ids: Map<GroupId?, GroupId>,
  top: GroupId,
  parent: GroupId?,
) {
  require is_tree(before), is_part(before, after), every id, _ in before { id <= last }
  require is_place(before, parent), path_in(before, parent).size < max_depth_of_groups
  require originals.size > 0, new_ids.get(originals[0]) == top
  require if before.get(originals[0]) is some(was) { was.parent == parent }
  require after.get(top) is some(group) and group.parent == parent
  require every key, id in new_ids {
    after.has(id) and original_of(id, last, originals) is some(original) and key == original
  }

  require every id, group in after {
    before.has(id)
      or id == top
      or (original_of(id, last, originals) is some(original)
        and is_copy_of(original, group, before, new_ids))
  }

  claim is_tree(after)

  tree_is_graded(before)
  graded_is_tree(after, id => if before.has(id) {
    path_in(before, id).size
  } else if id == top {
    path_in(before, parent).size + 1
  } else {
    path_in(before, original_of(id, last, originals)).size
  })
}

// What late edits can rely on after each of two changes, they can rely on after both.
pub proof fn changes_add_up(first: Groups, second: Groups, third: Groups) {
  claim if second.follows(first) and third.follows(second) { third.follows(first) }
  claim if second.keeps_all(first) and third.keeps_all(second) { third.keeps_all(first) }
  claim if second.keeps_places(first) and third.keeps_places(second) { third.keeps_places(first) }
}

pub proof fn backed_means_fits(groups: Groups, circuit: Circuit) {
  about groups.is_backed_by(circuit)
  claim groups.is_backed_by(circuit) == groups.fits(circuit)
}

proof fn path_is_branch(all: Map<GroupId, Group>, place: GroupId?) {
  require is_tree(all), is_place(all, place)
  claim is_branch(all, path_in(all, place)) and path_in(all, place).last() == place
  decreases path_in(all, place).size

  if place is some(id) {
    path_step(all, id)
    path_is_branch(all, all[id].parent)
  }
}

proof fn branches_off(all: Map<GroupId, Group>, trunk: [GroupId], path: [GroupId]) {
  require is_branch(all, path), trunk.is_prefix_of(path)
  claim if path.get(trunk.size) is some(id) {
    all.get(id) is some(group) and group.parent == trunk.last()
  }
}

proof fn path_is_chain(groups: Groups, place: GroupId?) {
  require is_place(groups.all, place)
  claim groups.is_chain(path_in(groups.all, place))

  spec path = path_in(groups.all, place)
  prove every i, a in path {
    every j, b in path {
      if i <= j { groups.is_within(a, b) }
    }
  } by {
    path_item(groups.all, place, j)
  }
}

// Of two groups that hold the same node, one is inside the other.
pub proof fn holders_nest(groups: Groups, node: NodeId) {
  claim every a: GroupId {
    every b: GroupId {
      if groups.holds(a, node) and groups.holds(b, node) {
        groups.is_within(a, b) or groups.is_within(b, a)
      }
    }
  }

  path_is_chain(groups, groups.homes.get(node))
}

// A group is within itself, and those around its place.
pub proof fn within_by_place(groups: Groups, id: GroupId) {
  claim if groups.all.get(id) is some(group) {
    is_place(groups.all, group.parent)
      and groups.is_chain(groups.path_to(id))
      and not groups.path_to(group.parent).has(id)
      and every outer: GroupId {
        groups.is_within(outer, id) == (outer == id or groups.path_to(group.parent).has(outer))
      }
  }

  if groups.all.get(id) is some(group) {
    path_step(groups.all, id)
    path_items(groups.all, group.parent)
    path_is_chain(groups, id)
  }
}

proof fn folded_path(
  before: Map<GroupId, Group>,
  after: Map<GroupId, Group>,
  new: GroupId,
  parent: GroupId?,
  inner: Set<GroupId>,
  place: GroupId?,
  id: GroupId,
) {
  require is_tree(before), is_tree(after), is_folded(before, after, new, parent, inner)
  require is_place(before, place), id != new
  claim path_in(after, place).has(id) == path_in(before, place).has(id)
  decreases path_in(before, place).size

  if place is some(group) {
    path_step(before, group)
    path_step(after, group)
    path_step(after, new)
    folded_path(before, after, new, parent, inner, before[group].parent, id)
  }
}

proof fn folding_keeps_layout(
  before: Groups,
  after: Groups,
  new: GroupId,
  parent: GroupId?,
  inner: Set<GroupId>,
) {
  require is_folded(before.all, after.all, new, parent, inner)
  require every node: NodeId {
    after.homes.get(node) == before.homes.get(node)
      or (after.homes.get(node) == new and before.homes.get(node) == parent)
  }

  claim after.keeps_layout(before)

  prove every outer, _ in before.all {
    every id, _ in before.all { after.is_within(outer, id) == before.is_within(outer, id) }
  } by {
    folded_path(before.all, after.all, new, parent, inner, id, outer)
  }

  prove every id, _ in before.all {
    every node: NodeId { after.holds(id, node) == before.holds(id, node) }
  } by {
    path_step(after.all, new)
    folded_path(before.all, after.all, new, parent, inner, before.homes.get(node), id)
  }
}

proof fn grafted_path(
  before: Map<GroupId, Group>,
  after: Map<GroupId, Group>,
  top: GroupId,
  parent: GroupId?,
  new: GroupId,
) {
  require is_tree(after),
    is_grafted(before, after, top, parent),
    after.has(new),
    not before.has(new)
  claim path_in(after, new).has(top)
  claim every id, _ in before {
    path_in(after, new).has(id) == path_in(after, parent).has(id)
  }

  decreases path_in(after, new).size

  path_step(after, new)
  if new != top and after[new].parent is some(outer) {
    grafted_path(before, after, top, parent, outer)
  }
}

proof fn copying_puts_nodes(
  before: Groups,
  after: Groups,
  top: GroupId,
  parent: GroupId?,
  new_nodes: Map<NodeId, NodeId>,
) {
  require is_grafted(before.all, after.all, top, parent)
  require every _, made in new_nodes {
    after.homes.get(made) is some(home) and not before.all.has(home)
  }

  require every node: NodeId {
    after.homes.get(node) == before.homes.get(node) or new_nodes.any((_, made) => made == node)
  }

  spec nodes = new_nodes.values()
  spec around = path_in(before.all, parent)
  claim after.has_put(before, nodes, around) and after.has_new_group(before, top, nodes, around)

  paths_are_kept(before.all, after.all)
  grafted_path(before.all, after.all, top, parent, top)
  prove every node in nodes {
    after.holds(top, node) and every id, _ in before.all { after.holds(id, node) == around.has(id) }
  } by {
    if after.homes.get(node) is some(home) {
      grafted_path(before.all, after.all, top, parent, home)
    }
  }

  prove every node: NodeId {
    nodes.has(node) or after.homes.get(node) == before.homes.get(node)
  }

  prove every node: NodeId { nodes.has(node) or not after.holds(top, node) } by {
    path_items(before.all, before.homes.get(node))
  }

  prove every id, _ in before.all { not after.is_within(top, id) } by { path_items(before.all, id) }
}

// A new node that isn't put in a group is in none.
pub proof fn homeless_is_put(groups: Groups, node: NodeId) {
  claim groups.homes.has(node) or groups.has_put(groups, [node], [])
}

// Some ports are taken out, and then the names of the `kept` ones are kept. The others' are
// retired.
proof fn closing_keeps_names(
  before: Group,
  emptied: Group,
  after: Group,
  kept: Map<Terminal, Text>,
) {
  require before.is_well_named()
  require identical(emptied, Group { ..before, ports: emptied.ports })
  require identical(after, Group { ..emptied, kept_names: after.kept_names })
  require every terminal, name in emptied.ports { before.ports.get(terminal) == name }
  require every terminal, name in kept {
    before.ports.get(terminal) == name and after.kept_names.has(name)
  }

  require every terminal, name in before.ports {
    emptied.ports.has(terminal) or kept.has(terminal) or emptied.has_retired_name(name)
  }

  require (every _, name in kept { not emptied.has_retired_name(name) })
    or every terminal, _ in before.ports { emptied.ports.has(terminal) or kept.has(terminal) }
  require every name, _ in before.kept_names { after.kept_names.has(name) }
  require every name, terminal in after.kept_names {
    kept.get(terminal) == name or before.kept_names.get(name) == terminal
  }

  claim after.is_well_named() and after.follows(before)

  prove every name, terminal in before.kept_names { after.kept_names.get(name) == terminal }
  prove every terminal, name in kept { after.kept_names.get(name) == terminal }
  prove every number: Int {
    if after.knows_number(number) { before.knows_number(number) }
  }

  prove every terminal, name in before.ports {
    after.has_named(terminal, name) or after.has_retired_name(name)
  }
}
