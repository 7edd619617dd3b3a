// Nodes, wires, the tutor's choices and plain copies. Grouping is tested in groups.tests, renaming
// in port_names.tests and linked groups in families.tests.
import ./helpers {
  add_node, ann, at, bo, chain, choose, clear_unplaced, connect, disconnect, fold,
  leave_room_for_wires, make, node_removed, on, overruled, patch_of, placed, radii, remove_group,
  remove_node, reuse, send, set_number, tess, ungroup, unplaced, via,
}

test "a value has to suit its input, and leaves the node's others alone" {
  var patch = patch_of(["add", "circle"])
  expect send(edit patch, bo, set_number(2, "center", 1)) fails :wrong_type
  expect send(edit patch, bo, set_number(2, "size", 1)) fails :no_such_input
  expect send(edit patch, bo, set_number(3, "radius", 1)) fails :no_such_node

  _ = send(edit patch, bo, set_number(1, "a", 3))
  _ = send(edit patch, bo, set_number(1, "b", 4))
  _ = send(edit patch, bo, set_number(2, "radius", 5))
  expect radii(patch) == [5]
  expect send(edit patch, ann, connect(at(1), at(2, "radius"))) == `{"wire":1}`
  expect radii(patch) == [7]
}

test "a wire that can't be placed is kept with its reason, and doesn't change the drawing" {
  var patch = patch_of(["number", "number", "circle"])
  _ = send(edit patch, bo, set_number(1, "value", 4))
  expect send(edit patch, ann, connect(at(1), at(3, "radius"))) == `{"wire":1}`
  expect send(edit patch, bo, connect(at(2), at(3, "radius")))
    == `{"wire":2,"problem":{"reason":"competing","rival":1}}`
  _ = send(edit patch, bo, connect(at(2), at(3, "color")))
  _ = send(edit patch, bo, connect(at(2), at(2, "value")))
  _ = send(edit patch, bo, connect(at(9), at(2, "value")))
  expect placed(patch) == ["1 ann 1>3.radius"]
  expect unplaced(patch) == [
    `2 {"reason":"competing","rival":1}`,
    `3 {"reason":"wrong_type","gives":"number","takes":"color"}`,
    `4 {"reason":"makes_loop"}`,
    `5 {"reason":"no_such_node"}`,
  ]

  expect radii(patch) == [4]
}

test "a patch has at most 500 nodes and 2,000 wires" {
  var patch = patch_of(List.filled(500, "add"))
  expect send(edit patch, ann, add_node("add")) fails :too_many_nodes
  for _ in 0..2_000 { _ = make(edit patch, connect(at(1), at(2, "a"))) }
  expect send(edit patch, ann, connect(at(1), at(2, "b"))) fails :too_many_wires
}

// Wires 1, 2 and 3 offer a circle those radii. The first is Ann's, and the others are Bo's.
fn contested() -> Patch {
  var patch = patch_of(["number", "number", "number", "circle"])
  for n in 1..=3 {
    _ = send(edit patch, bo, set_number(NodeId(n), "value", F64(n)))
    _ = send(edit patch, if n == 1 { ann } else { bo }, connect(at(NodeId(n)), at(4, "radius")))
  }

  patch
}

test "only the tutor chooses between competing wires, and may choose again" {
  var patch = contested()
  expect send(edit patch, bo, choose(2)) fails :not_tutor
  expect send(edit patch, tess, choose(4)) fails :no_such_wire
  expect radii(patch) == [1]

  expect send(edit patch, tess, choose(2)) == `{"wire":2}`
  expect radii(patch) == [2] and placed(patch) == ["2 bo 2>4.radius"]
  expect unplaced(patch) == [overruled(1, 2), overruled(3, 2)]
  expect send(edit patch, tess, choose(1)) == `{"wire":1}`
  expect radii(patch) == [1] and placed(patch) == ["1 ann 1>4.radius"]
  expect unplaced(patch) == [overruled(2, 1), overruled(3, 2)]
}

test "the tutor may choose the wire that's already placed" {
  var patch = contested()
  expect send(edit patch, tess, choose(1)) == `{"wire":1}`
  expect placed(patch) == ["1 ann 1>4.radius"]
  expect unplaced(patch) == [overruled(2, 1), overruled(3, 1)]
}

test "a chosen wire that would now make a loop leaves its rival in place" {
  var patch = patch_of(["number", "add", "add"])
  _ = send(edit patch, ann, connect(at(1), at(3, "a")))
  _ = send(edit patch, bo, connect(at(2), at(3, "a")))
  _ = send(edit patch, ann, connect(at(3), at(2, "a")))
  expect send(edit patch, tess, choose(2)) == `{"wire":2,"problem":{"reason":"makes_loop"}}`
  expect placed(patch) == ["1 ann 1>3.a", "3 ann 3>2.a"]
  expect unplaced(patch) == [`2 {"reason":"makes_loop"}`]
}

test "a student can't win an input by removing someone else's wire or node" {
  var patch = contested()
  expect send(edit patch, bo, disconnect(1)) fails :not_author
  expect send(edit patch, bo, remove_node(1)) fails :not_author
  expect radii(patch) == [1]
}

test "a waiting wire still needs the tutor once its rival has gone" {
  var patch = contested()
  _ = send(edit patch, each(ann, tess), disconnect(1))
  expect radii(patch) == [10] and patch.wires.keys() == [2, 3]
  expect send(edit patch, tess, choose(3)) == `{"wire":3}` and radii(patch) == [3]
}

test "a wire from a node that didn't exist yet waits until the tutor chooses it" {
  var patch = patch_of(["circle"])
  expect send(edit patch, ann, connect(at(2), at(1, "radius")))
    == `{"wire":1,"problem":{"reason":"no_such_node"}}`
  seven = `{"op":"add_node","kind":"number","values":{"value":{"number":7}}}`
  expect send(edit patch, bo, seven) == `{"node":2}`
  expect unplaced(patch) == [`1 {"reason":"no_such_node"}`] and radii(patch) == [10]
  expect send(edit patch, tess, choose(1)) == `{"wire":1}` and radii(patch) == [7]
}

test "a removed node's wires are kept, and its id isn't used again" {
  var patch = contested()
  _ = send(edit patch, each(ann, tess), remove_node(4))
  expect placed(patch) == [] and unplaced(patch) == [1, 2, 3].map(id => node_removed(id))
  expect send(edit patch, ann, add_node("circle")) == `{"node":5}`
  expect send(edit patch, tess, choose(1)) == `{"wire":1,"problem":{"reason":"no_such_node"}}`
}

test "a reused group has the same ports, and works on its own inputs" {
  var patch = chain()
  _ = send(edit patch, bo, set_number(2, "b", 100))
  _ = send(edit patch, ann, fold([2, 3, 4]))
  _ = send(edit patch, ann, fold([3]))
  expect send(edit patch, bo, reuse(1)) == `{"group":3}`
  expect radii(patch) == [105, 100] and patch.groups.all[4].parent == 3
  expect [via(patch, 4), via(patch, 5)] == ["4.a_1", "4.out_2"]

  expect send(edit patch, bo, connect(at(1), on(3, "a_1"))) == `{"wire":6}`
  _ = send(edit patch, bo, set_number(5, "b", 200))
  expect radii(patch) == [105, 205]
}

test "a late reuse copies the nodes that the group had" {
  var patch = chain()
  _ = send(edit patch, ann, fold([2, 3, 4]))
  _ = send(edit patch, ann, ungroup(1))
  _ = send(edit patch, ann, fold([1, 2]))
  expect send(edit patch, bo, reuse(1)) == `{"group":3}`
  expect send(edit patch, bo, connect(at(1), on(3, "a_1"))) == `{"wire":6}`
    and radii(patch) == [5, 5]
}

test "a reuse that doesn't fit adds nothing" {
  var patch = patch_of(List.filled(251, "add"))
  _ = send(edit patch, ann, fold(patch.circuit.nodes.keys()))
  expect send(edit patch, bo, reuse(1)) fails :too_many_nodes
}

test "a reuse may add the 500th node" {
  var patch = patch_of(List.filled(250, "add"))
  _ = send(edit patch, ann, fold(patch.circuit.nodes.keys()))
  expect send(edit patch, bo, reuse(1)) == `{"group":2}` and patch.circuit.nodes.size == 500
}

test "a reuse may add the 2,000th wire, counting unplaced ones, and no more" {
  var patch = chain()
  _ = send(edit patch, ann, fold([2, 3, 4]))  // Two of the three wires are inside it.
  leave_room_for_wires(edit patch, 1)
  expect send(edit patch, bo, reuse(1)) fails :too_many_wires

  _ = send(edit patch, ann, disconnect(4))
  expect send(edit patch, bo, reuse(1)) == `{"group":2}` and patch.wires.size == 2_000
}

test "a late reuse is refused if its place has since sunk to the greatest depth" {
  var patch = chain()
  for _ in 0..8 { _ = send(edit patch, ann, fold([1])) }
  _ = send(edit patch, ann, ungroup(8))  // It was in 7, which now goes one deeper.
  expect send(edit patch, ann, fold([], [1])) == `{"group":9}`
  expect send(edit patch, bo, reuse(8)) fails :too_deep

  // The copy of a group that's 8 deep goes beside it.
  expect send(edit patch, bo, reuse(7)) == `{"group":10}`
  _ = send(edit patch, ann, ungroup(9))
  expect send(edit patch, bo, reuse(8)) == `{"group":11}` and patch.groups.all[11].parent == 7
}

test "one edit makes room in a patch that removed copies have filled with dead wires" {
  var patch = patch_of(List.filled(21, "add"))
  for n in 1..=20 {
    _ = send(edit patch, ann, connect(at(NodeId(n)), at(NodeId(n + 1), "a")))
  }

  _ = send(edit patch, ann, fold(patch.circuit.nodes.keys()))
  for _ in 0..99 {
    group = make(edit patch, reuse(1), bo).group else panic("it's a group")
    _ = make(edit patch, remove_group(group), bo)
  }

  expect send(edit patch, tess, connect(at(1), at(2, "b"))) fails :too_many_wires
  expect send(edit patch, tess, clear_unplaced()) == `{"cleared":1980}`
  expect patch.wires.size == 20 and patch.circuit.links.size == 20
  expect send(edit patch, tess, connect(at(1), at(2, "b"))) == `{"wire":2001}`
}

expect "{Refusal.too_many_wires.message}".contains("clear_unplaced")
