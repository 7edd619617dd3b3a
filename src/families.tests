// Linked groups, through the edits that clients send and the view that they get back.
import colors { Color }
import json
import ./helpers {
  add_node, ann, at, bo, choose, circles, clear_unplaced, connect, disconnect, flower, fold,
  leave_room_for_wires, linked_reuse, node_removed, overruled, placed, radii, remove_group,
  remove_node, reuse, send, shown, tess, ungroup, unlink, unplaced,
}
import ./patch { Patch }
import ./view { PatchView }

const red = colors.rgb(255, 0, 0)
const blue = colors.rgb(0, 0, 255)
const teal = colors.rgb(0, 128, 128)

fn paint(node: Int, color: Str, own: Bool = false) -> Text {
  values = json.object().object("color", json.object().put("color", color))
  json.object().put("op", "set").put("node", node).put("own", own).object("values", values).finish()
}

// Each linked group's id and `family`.
fn Patch.shown_families(self) -> List<(GroupId, GroupId)> {
  shown(self).groups.filter_map(group => (group.id, try group.family))
}

// Each linked node's id and `twin`.
fn Patch.shown_twins(self) -> List<(NodeId, NodeId)> {
  shown(self).nodes.filter_map(node => (node.id, try node.twin))
}

fn Patch.colors(self) -> List<Color> { circles(self).map(it => it.color) }

// How far each circle is from the origin.
fn Patch.distances(self) -> List<F64> {
  circles(self).map(it => it.center.x.hypot(it.center.y).round())
}

// Bo's linked copy is group 2, with the ring 4 and the circle 5.
fn flowers() -> Patch {
  var patch = flower()
  expect send(edit patch, bo, linked_reuse(1)) == `{"group":2}`
  patch
}

test "a linked copy joins its original's family, and gets the wires that enter it" {
  patch = flowers()
  expect patch.distances() == List.filled(8, 30.0)
  expect patch.shown_families() == [(1, 1), (2, 1)]
  expect patch.shown_twins() == [(2, 2), (3, 3), (4, 2), (5, 3)]
  expect placed(patch)[2..] == ["3 bo 4>5.center", "4 bo 1>4.radius"]
}

test "a linked copy gets no wire that leaves its original, or that isn't placed" {
  var patch = flower()
  _ = send(edit patch, ann, add_node("square"))
  _ = send(edit patch, ann, connect(at(2), at(4, "center")))
  _ = send(edit patch, ann, connect(at(1), at(3, "color")))
  _ = send(edit patch, bo, linked_reuse(1))
  expect placed(patch)[3..] == ["5 bo 5>6.center", "6 bo 1>5.radius"] and patch.wires.size == 6
}

test "a plain reuse makes no linked group, even of those that it holds" {
  var patch = flowers()
  _ = send(edit patch, bo, each(reuse(1), `{"op":"reuse","group":1,"linked":false}`))
  expect patch.distances()[8..] == List.filled(4, 100.0)
  _ = send(edit patch, ann, fold([], [1, 2]))
  expect send(edit patch, bo, reuse(4)) == `{"group":5}`
  expect patch.shown_families() == [(1, 1), (2, 1)] and patch.shown_twins().size == 4
}

test "a node has twins at any depth of a linked group" {
  var patch = flower()
  _ = send(edit patch, ann, fold([3]))
  expect send(edit patch, bo, linked_reuse(1)) == `{"group":3}`
  expect patch.shown_families() == [(1, 1), (3, 1)]
  expect patch.shown_twins() == [(2, 2), (3, 3), (4, 2), (5, 3)]
}

test "linked groups don't nest, even by a late reuse" {
  var patch = flowers()
  expect send(edit patch, ann, fold([3])) == `{"group":3}`
  expect send(edit patch, ann, fold([], [1])) == `{"group":4}`
  group: GroupId = each(3, 4)
  if each(false, true) { _ = send(edit patch, ann, ungroup(group)) }
  expect send(edit patch, bo, linked_reuse(group)) fails :nested_link
}

test "a late linked reuse makes an unlinked copy, with the wires that enter it" {
  var patch = flower()
  _ = send(edit patch, ann, ungroup(1))
  expect send(edit patch, bo, linked_reuse(1)) == `{"group":2}`
  expect patch.shown_families() == [] and patch.shown_twins() == []
  expect patch.distances() == List.filled(8, 30.0)
  expect send(edit patch, bo, linked_reuse(3)) fails :no_such_group
}

test "a linked reuse needs room for the wires that enter it" {
  var patch = flower()
  leave_room_for_wires(edit patch, 1)
  expect send(edit patch, bo, linked_reuse(1)) fails :too_many_wires
  _ = send(edit patch, ann, disconnect(3))
  expect send(edit patch, bo, linked_reuse(1)) == `{"group":2}` and patch.wires.size == 2_000
}

test "an unlinked group keeps all that it has, and so does the last of a family" {
  var patch = flowers()
  _ = send(edit patch, bo, linked_reuse(2))
  before = copy patch
  expect send(edit patch, bo, unlink(1)) == "\{}"
  expect patch.shown_families() == [(2, 2), (3, 2)]
  expect patch.shown_twins() == [(4, 4), (5, 5), (6, 4), (7, 5)]

  _ = send(edit patch, ann, unlink(3))
  expect patch.shown_families() == [] and patch.shown_twins() == []
  expect patch.circuit == before.circuit and placed(patch) == placed(before)
}

test "a group that has left starts a new family, apart from its old one" {
  var patch = flowers()
  _ = send(edit patch, bo, linked_reuse(1))
  _ = send(edit patch, bo, unlink(1))
  _ = send(edit patch, bo, linked_reuse(1))
  expect patch.shown_families() == [(1, 1), (2, 2), (3, 2), (4, 1)]
  expect patch.shown_twins() == [(2, 2), (3, 3), (4, 4), (5, 5), (6, 4), (7, 5), (8, 2), (9, 3)]
}

test "unlinking an unlinked or ungrouped group only changes the revision" {
  var patch = flowers()
  _ = send(edit patch, ann, each(fold([3]), fold([], [1])))
  if each(false, true) { _ = send(edit patch, ann, ungroup(3)) }
  before = shown(patch)
  expect send(edit patch, bo, unlink(3)) == "\{}"
  expect shown(patch) == PatchView { ..before, revision: before.revision + 1 }
  expect send(edit patch, bo, unlink(4)) fails :no_such_group
}

test "ungrouping or removing a linked group takes it out of its family" {
  var patch = flowers()
  expect send(edit patch, bo, linked_reuse(2)) == `{"group":3}`
  before = circles(patch)
  _ = send(edit patch, ann, ungroup(1))
  expect circles(patch) == before and patch.shown_families() == [(2, 2), (3, 2)]
  expect patch.shown_twins() == [(4, 4), (5, 5), (6, 4), (7, 5)]

  _ = send(edit patch, ann, paint(3, "red"))
  expect patch.colors() == List.filled(4, red) + List.filled(8, teal)

  _ = send(edit patch, bo, remove_group(3))
  expect patch.circuit.nodes.keys() == [1, 2, 3, 4, 5] and patch.shown_families() == []
  expect placed(patch)[2..] == ["3 bo 4>5.center", "4 bo 1>4.radius"]

  expect send(edit patch, bo, linked_reuse(1)) == `{"group":4}` and patch.shown_families() == []
  expect patch.colors()[8..] == List.filled(4, red) and patch.distances() == List.filled(12, 30.0)
}

test "removing a group that holds a linked one leaves the rest of that family alone" {
  var patch = flowers()
  _ = send(edit patch, bo, linked_reuse(2))
  _ = send(edit patch, ann, fold([], [1]))
  _ = send(edit patch, ann, remove_group(4))
  expect patch.shown_families() == [(2, 2), (3, 2)] and patch.distances() == List.filled(8, 30.0)
}

test "a set reaches a node's twins, and not a plain copy" {
  var patch = flowers()
  _ = send(edit patch, ann, paint(3, "red"))
  expect patch.colors() == List.filled(8, red)
  _ = send(edit patch, bo, reuse(1))
  _ = send(edit patch, bo, paint(5, "blue"))
  expect patch.colors() == List.filled(8, blue) + List.filled(4, red)
}

// Each node that shows `own`, as in "4 center count".
fn Patch.shown_own(self) -> List<Text> {
  shown(self).nodes.filter_map(node => "{node.id} {(try node.own).join(" ")}")
}

fn Patch.centers(self) -> List<(F64, F64)> {
  circles(self).map(it => (it.center.x.round(), it.center.y.round()))
}

test "an own input ignores its twins' sets, until a plain set of its node names it" {
  var patch = flowers()
  _ = send(
    edit patch,
    bo,
    `{"op":"set","node":4,"values":{"center":{"point":{"x":200,"y":0}}},"own":true}`,
  )
  expect patch.shown_own() == ["4 center"]
  _ = send(
    edit patch,
    ann,
    `{"op":"set","node":2,"values":{"center":{"point":{"x":-200,"y":0}},"count":{"number":2}}}`,
  )
  expect patch.centers() == [(-170, 0), (-230, 0), (230, 0), (170, 0)]

  _ = send(edit patch, bo, `{"op":"set","node":4,"values":{"count":{"number":2}}}`)
  expect patch.shown_own() == ["4 center"]
  _ = send(edit patch, bo, `{"op":"set","node":4,"values":{"center":{"point":{"x":0,"y":0}}}}`)
  expect patch.shown_own() == [] and patch.centers() == [(30, 0), (-30, 0), (30, 0), (-30, 0)]
}

test "own inputs are listed in order, and only a linked copy inherits them" {
  var patch = flowers()
  _ = send(edit patch, bo, `{"op":"set","node":5,"values":{"radius":{"number":2}},"own":true}`)
  _ = send(edit patch, bo, paint(5, "red", own: true))
  _ = send(edit patch, bo, linked_reuse(2))
  _ = send(edit patch, bo, reuse(2))
  expect patch.shown_own() == ["5 color radius", "7 color radius"]
  _ = send(edit patch, ann, paint(3, "blue"))
  expect patch.colors() == List.filled(4, blue) + List.filled(12, red)
}

test "a node without twins has no own inputs, but keeps the values of those that it had" {
  var patch = flowers()
  _ = send(edit patch, bo, paint(5, "red", own: true))
  group: GroupId = each(1, 2)
  _ = send(edit patch, bo, each(unlink(group), ungroup(group)))
  expect patch.shown_own() == [] and patch.colors() == List.filled(4, teal) + List.filled(4, red)
  _ = send(edit patch, bo, paint(5, "blue", own: true))
  expect patch.shown_own() == [] and patch.colors() == List.filled(4, teal) + List.filled(4, blue)
}

// A family of this many groups, each of two sums. Group 1 has nodes 1 and 2, group 2 has 3 and 4,
// and so on.
fn sums(groups: Int) -> Patch {
  var patch = Patch("Sums")
  for _ in 0..2 { _ = send(edit patch, ann, add_node("add")) }
  _ = send(edit patch, ann, fold([1, 2]))
  for _ in 1..groups { _ = send(edit patch, ann, linked_reuse(1)) }
  patch
}

test "an inner wire is placed throughout its family, in the order of the groups, and no other is" {
  var patch = sums(3)
  _ = send(edit patch, ann, fold([6]))
  expect send(edit patch, bo, connect(at(3), at(4, "a"))) == `{"wire":1}`
  expect send(edit patch, bo, connect(at(2), at(3, "b"))) == `{"wire":4}`
  expect placed(patch) == ["1 bo 3>4.a", "2 bo 1>2.a", "3 bo 5>6.a", "4 bo 2>3.b"]
  expect shown(patch).wires[2].via == [view.GroupPort { group: 4, port: "a_1" }]
  expect send(edit patch, bo, connect(at(1), at(2, "a")))
    == `{"wire":5,"problem":{"reason":"duplicate","rival":2}}`
  expect send(edit patch, bo, connect(at(1), at(2, "c")))
    == `{"wire":6,"problem":{"reason":"no_such_input"}}`
  expect patch.wires.size == 6
}

test "an inner wire makes a loop if it does so with its twins, until they're unlinked" {
  var patch = sums(2)
  expect send(edit patch, ann, connect(at(2), at(3, "a"))) == `{"wire":1}`
  expect send(edit patch, ann, connect(at(4), at(1, "a"))) == `{"wire":2}`
  expect send(edit patch, ann, connect(at(1), at(2, "a")))
    == `{"wire":3,"problem":{"reason":"makes_loop"}}`
  expect unplaced(patch) == [`3 {"reason":"makes_loop"}`]

  _ = send(edit patch, bo, unlink(2))
  expect send(edit patch, tess, choose(3)) == `{"wire":3}` and patch.wires.size == 3
}

test "an inner wire's rival holds its input, or else is the lowest to hold a twin of that" {
  var patch = sums(3)
  _ = send(edit patch, ann, connect(at(1), at(6, "a")))
  _ = send(edit patch, ann, connect(at(1), at(4, "a")))
  expect send(edit patch, bo, connect(at(1), at(2, "a")))
    == `{"wire":3,"problem":{"reason":"competing","rival":1}}`
  expect send(edit patch, ann, connect(at(3), at(2, "a"))) == `{"wire":4}`
  for (gone, rival) in [(WireId(4), 4), (1, 1), (2, 2)] {
    expect unplaced(patch) == ["3 \{\"reason\":\"competing\",\"rival\":{rival}}"]
    _ = send(edit patch, ann, disconnect(gone))
  }

  expect unplaced(patch) == [`3 {"reason":"competing"}`]
}

test "disconnecting an inner wire deletes its twins, if its editor may delete each" {
  var patch = flowers()
  (editor, own, others) = each((ann, WireId(1), WireId(3)), (bo, WireId(3), WireId(1)))
  expect send(edit patch, editor, disconnect(own)) fails :not_twin_author
  expect send(edit patch, editor, disconnect(others)) fails :not_author
  _ = send(edit patch, tess, disconnect(3))
  expect placed(patch) == ["2 ann 1>2.radius", "4 bo 1>4.radius"] and unplaced(patch) == []
  _ = send(edit patch, ann, disconnect(2))
  expect placed(patch) == ["4 bo 1>4.radius"]
}

test "an inner wire needs room for its twins, unless it isn't placed" {
  var patch = sums(3)
  leave_room_for_wires(edit patch, 2)
  expect send(edit patch, ann, connect(at(1), at(2, "a"))) fails :too_many_wires
  expect send(edit patch, ann, connect(at(1), at(1, "a"))).contains("makes_loop")
  for wire in [WireId(1), 2] { _ = send(edit patch, ann, disconnect(wire)) }
  expect send(edit patch, ann, connect(at(1), at(2, "a"))) == `{"wire":2000}`
    and patch.wires.size == 2_000
}

test "choosing an inner wire overrules the rivals for each twin of its input, and no others" {
  var patch = sums(3)
  _ = send(edit patch, ann, connect(at(1), at(4, "a")))
  _ = send(edit patch, ann, connect(at(5), at(4, "a")))
  _ = send(edit patch, ann, connect(at(5), at(6, "a")))
  _ = send(edit patch, ann, connect(at(1), at(6, "b")))
  _ = send(edit patch, bo, connect(at(1), at(2, "a")))
  expect send(edit patch, tess, choose(5)) == `{"wire":5}`
  expect placed(patch) == ["4 ann 1>6.b", "5 bo 1>2.a", "6 bo 3>4.a", "7 bo 5>6.a"]
  expect unplaced(patch) == [overruled(1, 5), overruled(2, 5), overruled(3, 5)]
}

test "choosing a placed inner wire spares its twins, and overrules those waiting for them" {
  var patch = sums(2)
  _ = send(edit patch, ann, connect(at(1), at(2, "a")))
  _ = send(edit patch, bo, connect(at(1), at(4, "a")))
  expect send(edit patch, tess, choose(1)) == `{"wire":1}`
  expect placed(patch) == ["1 ann 1>2.a", "2 ann 3>4.a"] and unplaced(patch) == [overruled(3, 1)]
}

test "overruling an inner wire overrules its twins, which then have none" {
  var patch = sums(2)
  _ = send(edit patch, ann, connect(at(1), at(2, "a")))
  _ = send(edit patch, bo, connect(at(1), at(4, "a")))
  _ = send(edit patch, bo, connect(at(3), at(2, "a")))
  _ = send(edit patch, tess, choose(3))
  expect placed(patch) == ["3 bo 1>4.a"]
  expect unplaced(patch) == [overruled(1, 3), overruled(2, 3), `4 {"reason":"competing"}`]

  _ = send(edit patch, tess, choose(2))
  expect placed(patch) == ["2 ann 3>4.a", "5 ann 1>2.a"]
  _ = send(edit patch, ann, disconnect(1))
  expect placed(patch).size == 2 and unplaced(patch) == [overruled(3, 2), overruled(4, 2)]
}

test "a chosen inner wire's loop is judged with its rivals in place" {
  var patch = sums(2)
  _ = send(edit patch, ann, connect(at(2), at(4, "a")))
  _ = send(edit patch, bo, connect(at(1), at(2, "a")))
  _ = send(edit patch, ann, connect(at(4), at(1, "a")))
  expect send(edit patch, tess, choose(2)) == `{"wire":2,"problem":{"reason":"makes_loop"}}`
  expect placed(patch) == ["1 ann 2>4.a", "3 ann 4>1.a"]
}

test "a choice is refused whole if the wire's twins don't fit" {
  var patch = sums(3)
  _ = send(edit patch, ann, connect(at(1), at(4, "a")))
  _ = send(edit patch, bo, connect(at(1), at(2, "a")))
  leave_room_for_wires(edit patch, 1)
  expect send(edit patch, tess, choose(2)) fails :too_many_wires
  _ = send(edit patch, ann, disconnect(3))
  expect send(edit patch, tess, choose(2)) == `{"wire":2}` and patch.wires.size == 2_000
  expect send(edit patch, tess, choose(2)) == `{"wire":2}`
}

// Each node from this id on, as in "6 ann in 1".
fn Patch.nodes_from(self, first: NodeId) -> List<Text> {
  shown(self).nodes
    .filter(it => it.id >= first)
    .map(it => "{it.id} {it.author} in {it.group else 0}")
}

const add_green = `{"op":"add_node","kind":"color","group":1,"values":{"hue":{"number":120},"saturation":{"number":1}}}`

test "a node that's added to a linked group has twins, and so does a wire from it" {
  var patch = flowers()
  expect send(edit patch, ann, add_green) == `{"node":6}`
  expect patch.nodes_from(6) == ["6 ann in 1", "7 ann in 2"]
  expect send(edit patch, ann, connect(at(6), at(3, "color"))) == `{"wire":5}`
  expect placed(patch)[4..] == ["5 ann 6>3.color", "6 ann 7>5.color"]
  expect patch.colors() == List.filled(8, colors.rgb(0, 255, 0))

  _ = send(edit patch, ann, disconnect(6))
  expect patch.wires.size == 4 and patch.colors() == List.filled(8, teal)
}

test "the tutor chooses between an inner wire and one that enters a twin of its input" {
  var patch = flowers()
  apart = List.filled(4, 10.0) + List.filled(4, 30.0)
  expect send(edit patch, bo, connect(at(1), at(5, "radius"))) == `{"wire":5}`
    and radii(patch) == apart
  _ = send(
    edit patch,
    ann,
    `{"op":"add_node","kind":"number","group":1,"values":{"value":{"number":5}}}`,
  )
  waiting = send(edit patch, ann, connect(at(6), at(3, "radius")))
  expect waiting == `{"wire":6,"problem":{"reason":"competing","rival":5}}`
  expect radii(patch) == apart

  _ = send(edit patch, tess, choose(6))
  expect placed(patch)[4..] == ["6 ann 6>3.radius", "7 ann 7>5.radius"]
  expect unplaced(patch) == [overruled(5, 6)] and radii(patch) == List.filled(8, 5.0)

  _ = send(edit patch, tess, choose(5))
  expect unplaced(patch) == [overruled(6, 5), overruled(7, 5)] and radii(patch) == apart
}

test "a reuse inside a linked group has twins directly in each other group, late or not" {
  var patch = flowers()
  _ = send(edit patch, bo, linked_reuse(1))
  expect send(edit patch, ann, fold([4, 5])) == `{"group":4}`
  if each(false, true) { _ = send(edit patch, ann, ungroup(4)) }
  expect send(edit patch, tess, reuse(4)) == `{"group":5}`
  expect patch.nodes_from(8) == [
    "8 tess in 5", "9 tess in 5", "10 tess in 1", "11 tess in 1", "12 tess in 3", "13 tess in 3",
  ]
  expect patch.shown_twins()[6..] == [(8, 8), (9, 9), (10, 8), (11, 9), (12, 8), (13, 9)]
  expect placed(patch)[6..] == ["7 tess 8>9.center", "8 tess 10>11.center", "9 tess 12>13.center"]
}

test "a late node has twins if it ends up in a linked group" {
  var patch = flowers()
  _ = send(edit patch, ann, fold([3]))
  _ = send(edit patch, ann, ungroup(3))
  _ = send(edit patch, bo, `{"op":"add_node","kind":"add","group":3}`)
  _ = send(edit patch, ann, ungroup(1))
  _ = send(edit patch, bo, `{"op":"add_node","kind":"add","group":3}`)
  expect patch.nodes_from(6) == ["6 bo in 0", "7 bo in 2", "8 bo in 0"]
}

test "empty groups can be linked, and don't nest either" {
  var patch = sums(1)
  for node in [NodeId(1), 2] { _ = send(edit patch, ann, remove_node(node)) }
  _ = send(edit patch, ann, linked_reuse(1))
  _ = send(edit patch, ann, fold([], [2]))
  expect send(edit patch, ann, linked_reuse(3)) fails :nested_link
  _ = send(edit patch, ann, add_green)
  expect patch.shown_twins() == [(3, 3), (4, 3)]
}

test "a node or a copy is refused whole if its twins don't fit" {
  var patch = sums(3)
  _ = send(edit patch, ann, connect(at(1), at(2, "a")))
  _ = send(edit patch, ann, fold([1, 2]))
  leave_room_for_wires(edit patch, 2)
  expect send(edit patch, ann, reuse(4)) fails :too_many_wires
  _ = send(edit patch, ann, disconnect(4))
  expect send(edit patch, ann, reuse(4)) == `{"group":5}` and patch.wires.size == 2_000

  _ = send(edit patch, ann, clear_unplaced())
  while patch.circuit.nodes.size < 495 { _ = send(edit patch, ann, add_node("add")) }
  expect send(edit patch, ann, reuse(4)) fails :too_many_nodes
  for _ in 0..2 { _ = send(edit patch, ann, add_node("add")) }
  expect send(edit patch, ann, add_green) == `{"node":498}` and patch.circuit.nodes.size == 500
  _ = send(edit patch, ann, remove_node(497))
  expect send(edit patch, ann, add_green) fails :too_many_nodes
}

test "removing a node removes its twins, if its editor may remove each" {
  var patch = flowers()
  expect send(edit patch, ann, remove_node(3)) fails :not_twin_author
  expect send(edit patch, bo, remove_node(3)) fails :not_author
  _ = send(edit patch, tess, remove_node(3))
  expect patch.circuit.nodes.keys() == [1, 2, 4] and patch.shown_twins() == [(2, 2), (4, 2)]
  expect unplaced(patch) == [node_removed(1), node_removed(3)]
}

test "grouping inside a linked group isn't repeated, but removing that group's nodes is" {
  var patch = flowers()
  before = shown(patch).groups[1]
  expect send(edit patch, ann, fold([3])) == `{"group":3}` and shown(patch).groups[1] == before
  expect send(edit patch, ann, reuse(3)) == `{"group":4}`
  expect patch.nodes_from(6) == ["6 ann in 4", "7 ann in 2"]
  _ = send(edit patch, ann, remove_group(4))
  expect patch.nodes_from(6) == [] and patch.shown_families() == [(1, 1), (2, 1)]
  expect send(edit patch, ann, remove_group(3)) fails :not_twin_author

  // Unlinking wouldn't help once it holds a node of Bo's.
  _ = send(edit patch, bo, `{"op":"add_node","kind":"add","group":3}`)
  expect send(edit patch, ann, remove_group(3)) fails :not_author
}
