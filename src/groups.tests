// Grouping, ungrouping and removing groups, and the late edits that cross their boundaries.
import ./helpers {
  ann, at, bo, chain, choose, connect, disconnect, fold, make, node_removed, on, patch_of, placed,
  radii, remove_group, remove_node, reuse, send, tess, ungroup, unlink, unplaced, via,
}

test "a group gets a port for each wire that crosses its boundary" {
  var patch = chain()
  expect send(edit patch, ann, fold([2, 3])) == `{"group":1}`
  expect [via(patch, 1), via(patch, 2), via(patch, 3)] == ["1.a_1", "", "1.out_2"]
  expect radii(patch) == [5]
  _ = send(edit patch, ann, ungroup(1))
  expect [via(patch, 1), via(patch, 2), via(patch, 3)] == ["", "", ""]
  expect radii(patch) == [5]
}

test "a late wire passes through each new boundary, if its types agree" {
  var patch = chain()
  _ = send(edit patch, ann, fold([1]))
  _ = send(edit patch, ann, fold([3]))
  _ = send(edit patch, ann, fold([4], [2]))
  expect send(edit patch, bo, connect(at(1), at(4, "color"))).contains("wrong_type")
  expect send(edit patch, bo, connect(at(1), at(3, "b"))) == `{"wire":5}`
  expect via(patch, 5) == "1.out_1 3.b_2 2.b_3" and radii(patch) == [10]

  _ = send(edit patch, ann, ungroup(2))
  expect via(patch, 5) == "1.out_1 3.b_2" and patch.groups.homes.get(3) == 3
}

test "a wire may leave a group and come back, but a loop is found through any boundary" {
  var patch = chain()
  _ = send(edit patch, ann, fold([1, 3]))
  expect [via(patch, 1), via(patch, 2)] == ["1.out_1", "1.a_2"]
  expect send(edit patch, bo, connect(at(3), at(2, "b")))
    == `{"wire":4,"problem":{"reason":"makes_loop"}}`
}

test "a late group that overlaps another takes in all of it" {
  var patch = chain()
  _ = send(edit patch, ann, fold([1, 2]))
  expect send(edit patch, ann, fold([2, 3])) == `{"group":2}`
  expect patch.groups.all[1].parent == 2
  expect patch.groups.homes == Map.of_pairs([(1, 1), (2, 1), (3, 2)])
}

test "a group needs contents that exist, and is at most 8 deep" {
  var patch = chain()
  expect send(edit patch, ann, fold([])) fails :empty_group
  expect send(edit patch, ann, fold([1, 9])) fails :no_such_node
  expect send(edit patch, ann, fold([1], [9])) fails :no_such_group
  for _ in 0..8 { _ = send(edit patch, ann, fold([1])) }
  expect send(edit patch, ann, fold([1])) fails :too_deep
  expect send(edit patch, ann, fold([2], [each(GroupId(1), GroupId(8))])) fails :too_deep
  expect send(edit patch, ann, fold([2])) == `{"group":9}`
}

test "a wire to a group's port reaches the node behind it, even once that's been ungrouped" {
  var patch = chain()
  _ = send(edit patch, ann, fold([2]))
  _ = send(edit patch, ann, disconnect(1))
  if each(false, true) { _ = send(edit patch, ann, ungroup(1)) }
  if each(false, true) { _ = send(edit patch, ann, fold([2, 3])) }

  expect send(edit patch, bo, connect(at(1), on(1, "a_1"))) == `{"wire":4}`
  expect send(edit patch, bo, connect(on(1, "out_2"), at(3, "b"))) == `{"wire":5}`
  expect patch.wires[4].to == at(2, "a") and patch.wires[5].from == at(2)
  expect radii(patch) == [10]
}

test "a group's port is checked like the node's own" {
  var patch = chain()
  _ = send(edit patch, ann, fold([2, 3]))
  expect send(edit patch, bo, connect(at(1), on(1, "a_1")))
    == `{"wire":4,"problem":{"reason":"duplicate","rival":1}}`
  expect send(edit patch, bo, connect(on(1, "out_2"), on(1, "a_1")))
    == `{"wire":5,"problem":{"reason":"makes_loop"}}`
  expect send(edit patch, bo, connect(on(1, "a_1"), at(3, "b")))
    == `{"wire":6,"problem":{"reason":"no_such_output"}}`
  expect send(edit patch, bo, connect(at(1), on(1, "out_2")))
    == `{"wire":7,"problem":{"reason":"no_such_input"}}`
  expect send(edit patch, bo, connect(at(1), on(1, "a_9")))
    == `{"wire":8,"problem":{"reason":"no_such_port"}}`
  expect send(edit patch, bo, connect(at(1), on(9, "a_1")))
    == `{"wire":9,"problem":{"reason":"no_such_group"}}`
  expect send(edit patch, tess, choose(9)) == `{"wire":9,"problem":{"reason":"no_such_group"}}`
    and patch.wires[9].to == on(9, "a_1")
}

test "a removed node's port isn't given to another node" {
  var patch = chain()
  _ = send(edit patch, ann, fold([2, 3]))
  _ = send(edit patch, ann, remove_node(2))
  expect send(edit patch, ann, connect(at(1), at(3, "a"))) == `{"wire":4}`
  expect send(edit patch, bo, connect(at(1), on(1, "a_1")))
    == `{"wire":5,"problem":{"reason":"no_such_port"}}`
}

test "a late node goes where its group's contents went" {
  var patch = chain()
  _ = send(edit patch, ann, fold([1, 2, 3]))
  _ = send(edit patch, ann, fold([1, 2]))
  _ = send(edit patch, ann, fold([1]))
  _ = send(edit patch, ann, ungroup(3))
  _ = send(edit patch, ann, ungroup(2))
  _ = send(edit patch, ann, ungroup(2))  // Someone else did it too.
  _ = send(edit patch, bo, `{"op":"add_node","kind":"add","group":3}`)
  expect patch.groups.homes.get(5) == 1
}

test "an ungrouped group whose place has been removed takes no node or copy, but can be unlinked" {
  var patch = patch_of(["circle"])
  for change in [fold([1]), fold([], [1]), ungroup(1), remove_group(2)] {
    _ = send(edit patch, ann, change)
  }

  expect send(edit patch, bo, `{"op":"add_node","kind":"add","group":1}`) fails :no_such_group
  expect send(edit patch, bo, reuse(1)) fails :no_such_group
  expect send(edit patch, bo, unlink(1)) == "\{}"
}

test "a late group takes the nodes that an ungrouped one had" {
  var patch = chain()
  _ = send(edit patch, ann, fold([1, 2]))
  _ = send(edit patch, ann, ungroup(1))
  _ = send(edit patch, ann, remove_node(1))
  expect send(edit patch, ann, fold([3], [1])) == `{"group":2}`
  expect patch.groups.homes == Map.of_pairs([(2, 2), (3, 2)])
}

test "only the oldest ungrouped groups are forgotten" {
  var patch = patch_of(List.filled(499, "add"))
  for _ in 0..21 {
    group = make(edit patch, fold(patch.circuit.nodes.keys())).group else panic("it's a group")
    _ = make(edit patch, ungroup(group))
  }

  expect patch.groups.find(1) is none and patch.groups.find(2) is not none
}

test "a patch has at most 500 groups, counting inner ones but not ungrouped ones" {
  var patch = patch_of(List.filled(250, "add"))
  for node in patch.circuit.nodes.keys() + patch.circuit.nodes.keys() {
    _ = make(edit patch, fold([node]))
  }

  expect patch.groups.all.size == 500
  expect send(edit patch, ann, fold([1])) fails :too_many_groups

  // Group 1 holds group 251, so its copy needs room for two.
  _ = send(edit patch, ann, ungroup(500))
  expect send(edit patch, bo, reuse(1)) fails :too_many_groups

  _ = send(edit patch, ann, ungroup(499))
  expect send(edit patch, bo, reuse(1)) == `{"group":501}` and patch.groups.all.size == 500
  expect send(edit patch, bo, reuse(500)) fails :too_many_groups
}

test "removing a group takes its nodes and inner groups, and keeps their wires" {
  var patch = chain()
  _ = send(edit patch, ann, fold([2, 3]))
  _ = send(edit patch, ann, fold([3]))
  expect send(edit patch, bo, remove_group(1)) fails :not_author
  _ = send(edit patch, ann, remove_group(1))
  expect patch.groups.all.is_empty() and patch.circuit.nodes.keys() == [1, 4]
  expect placed(patch) == [] and unplaced(patch) == [1, 2, 3].map(id => node_removed(id))
}

test "a late removal leaves an ungrouped group's nodes alone" {
  var patch = chain()
  _ = send(edit patch, ann, fold([2, 3]))
  _ = send(edit patch, ann, ungroup(1))
  expect send(edit patch, ann, remove_group(1)) fails :ungrouped
}
