// Linked groups, through the edits that clients send and the view that they get back.
import colors { Color }
import json
import ./drawing { Circle }
import ./edits { Edit }
import ./patch { Editor, Patch }
import ./view { PatchView }

const tess = Editor { id: "tess", role: :tutor }
const ann = Editor { id: "ann", role: :student }
const bo = Editor { id: "bo", role: :student }

const red = colors.rgb(255, 0, 0)
const blue = colors.rgb(0, 0, 255)
const teal = colors.rgb(0, 128, 128)

// Returns the edit's result. An edit is one revision, and one that's refused changes nothing.
fn Patch.send(edit self, editor: Editor, change: Str) -> Text {
  before = copy self
  receipt = @apply(editor, json.decode<Edit>(change)) catch refusal {
    expect self == before
    fail refusal
  }

  expect @revision == before.revision + 1
  json.encode(receipt)
}

fn on_group(op: Str, group: Int) -> Text {
  json.object().put("op", op).put("group", group).finish()
}

fn on_wire(op: Str, wire: Int) -> Text { json.object().put("op", op).put("wire", wire).finish() }

fn remove_node(node: Int) -> Text {
  json.object().put("op", "remove_node").put("node", node).finish()
}

fn linked_reuse(group: Int) -> Text {
  json.object().put("op", "reuse").put("group", group).put("linked", true).finish()
}

fn fold(nodes: List<Int>, groups: List<Int> = []) -> Text {
  json.object()
    .put("op", "group")
    .put("name", "g")
    .put("nodes", nodes)
    .put("groups", groups)
    .finish()
}

fn connect(from: Int, to: Int, input: Str) -> Text {
  json.object()
    .put("op", "connect")
    .object("from", json.object().put("node", from).put("port", "out"))
    .object("to", json.object().put("node", to).put("port", input))
    .finish()
}

fn paint(node: Int, color: Str, own: Bool = false) -> Text {
  values = json.object().object("color", json.object().put("color", color))
  json.object().put("op", "set").put("node", node).put("own", own).object("values", values).finish()
}

fn Patch.shown(self) -> PatchView { view.of(self) }

// Each linked group's id and `family`.
fn Patch.shown_families(self) -> List<(GroupId, GroupId)> {
  @shown().groups.filter_map(group => (group.id, try group.family))
}

// Each linked node's id and `twin`.
fn Patch.shown_twins(self) -> List<(NodeId, NodeId)> {
  @shown().nodes.filter_map(node => (node.id, try node.twin))
}

// Each placed wire, as in "1 ann 2>3.center".
fn Patch.placed(self) -> List<Text> {
  @shown().wires.map(wire => {
    "{wire.id} {wire.author} {wire.from.node else 0}>{wire.to.node else 0}.{wire.to.port}"
  })
}

// Each unplaced wire's id and problem.
fn Patch.unplaced(self) -> List<Text> {
  @shown().unplaced.map(wire => "{wire.id} {json.encode(wire.problem)}")
}

fn Patch.circles(self) -> List<Circle> {
  @shown().shapes.filter_map(shape => if shape is :circle(circle) { circle } else { none })
}

fn Patch.colors(self) -> List<Color> { @circles().map(it => it.color) }

// How far each circle is from the origin.
fn Patch.distances(self) -> List<F64> {
  @circles().map(it => it.center.x.hypot(it.center.y).round())
}

// The number 1 is the radius of the ring 2, which places four of the teal circle 3. Ann has made
// group 1 of the ring and the circle.
fn flower() -> Patch {
  var patch = Patch("Flowers")
  for change in [
    `{"op":"add_node","kind":"number","values":{"value":{"number":30}}}`,
    `{"op":"add_node","kind":"ring","values":{"count":{"number":4}}}`,
    `{"op":"add_node","kind":"circle","values":{"color":{"color":"teal"}}}`,
    connect(2, 3, "center"),
    connect(1, 2, "radius"),
    fold([2, 3]),
  ] {
    _ = patch.send(ann, change)
  }

  patch
}

// Bo's linked copy is group 2, with the ring 4 and the circle 5.
fn flowers() -> Patch {
  var patch = flower()
  expect patch.send(bo, linked_reuse(1)) == `{"group":2}`
  patch
}

test "a linked copy joins its original's family, and gets the wires that enter it" {
  patch = flowers()
  expect patch.distances() == List.filled(8, 30.0)
  expect patch.shown_families() == [(1, 1), (2, 1)]
  expect patch.shown_twins() == [(2, 2), (3, 3), (4, 2), (5, 3)]
  expect patch.placed()[2..] == ["3 bo 4>5.center", "4 bo 1>4.radius"]
}

test "a linked copy gets no wire that leaves its original, or that isn't placed" {
  var patch = flower()
  _ = patch.send(ann, `{"op":"add_node","kind":"square"}`)
  _ = patch.send(ann, connect(2, 4, "center"))
  _ = patch.send(ann, connect(1, 3, "color"))
  _ = patch.send(bo, linked_reuse(1))
  expect patch.placed()[3..] == ["5 bo 5>6.center", "6 bo 1>5.radius"] and patch.wires.size == 6
}

test "a plain reuse makes no linked group, even of those that it holds" {
  var patch = flowers()
  _ = patch.send(bo, each(on_group("reuse", 1), `{"op":"reuse","group":1,"linked":false}`))
  expect patch.distances()[8..] == List.filled(4, 100.0)
  _ = patch.send(ann, fold([], [1, 2]))
  expect patch.send(bo, on_group("reuse", 4)) == `{"group":5}`
  expect patch.shown_families() == [(1, 1), (2, 1)] and patch.shown_twins().size == 4
}

test "a node has twins at any depth of a linked group" {
  var patch = flower()
  _ = patch.send(ann, fold([3]))
  expect patch.send(bo, linked_reuse(1)) == `{"group":3}`
  expect patch.shown_families() == [(1, 1), (3, 1)]
  expect patch.shown_twins() == [(2, 2), (3, 3), (4, 2), (5, 3)]
}

test "linked groups don't nest, even by a late reuse" {
  var patch = flowers()
  expect patch.send(ann, fold([3])) == `{"group":3}`
  expect patch.send(ann, fold([], [1])) == `{"group":4}`
  group = each(3, 4)
  if each(false, true) { _ = patch.send(ann, on_group("ungroup", group)) }
  expect patch.send(bo, linked_reuse(group)) fails :nested_link
}

test "a late linked reuse makes an unlinked copy, with the wires that enter it" {
  var patch = flower()
  _ = patch.send(ann, on_group("ungroup", 1))
  expect patch.send(bo, linked_reuse(1)) == `{"group":2}`
  expect patch.shown_families() == [] and patch.shown_twins() == []
  expect patch.distances() == List.filled(8, 30.0)
  expect patch.send(bo, linked_reuse(3)) fails :no_such_group
}

// Fills the patch with dead wires, until it has room for this many more.
fn Patch.leave_room(edit self, wires: Int) {
  dead = json.decode<Edit>(connect(999, 999, "a"))
  while @wires.size < 2_000 - wires { _ = @apply(ann, dead) }
}

test "a linked reuse needs room for the wires that enter it" {
  var patch = flower()
  patch.leave_room(1)
  expect patch.send(bo, linked_reuse(1)) fails :too_many_wires
  _ = patch.send(ann, on_wire("disconnect", 3))
  expect patch.send(bo, linked_reuse(1)) == `{"group":2}` and patch.wires.size == 2_000
}

test "an unlinked group keeps all that it has, and so does the last of a family" {
  var patch = flowers()
  _ = patch.send(bo, linked_reuse(2))
  before = copy patch
  expect patch.send(bo, on_group("unlink", 1)) == "\{}"
  expect patch.shown_families() == [(2, 2), (3, 2)]
  expect patch.shown_twins() == [(4, 4), (5, 5), (6, 4), (7, 5)]

  _ = patch.send(ann, on_group("unlink", 3))
  expect patch.shown_families() == [] and patch.shown_twins() == []
  expect patch.circuit == before.circuit and patch.placed() == before.placed()
}

test "a group that has left starts a new family, apart from its old one" {
  var patch = flowers()
  _ = patch.send(bo, linked_reuse(1))
  _ = patch.send(bo, on_group("unlink", 1))
  _ = patch.send(bo, linked_reuse(1))
  expect patch.shown_families() == [(1, 1), (2, 2), (3, 2), (4, 1)]
  expect patch.shown_twins() == [(2, 2), (3, 3), (4, 4), (5, 5), (6, 4), (7, 5), (8, 2), (9, 3)]
}

test "unlinking an unlinked or ungrouped group only changes the revision" {
  var patch = flowers()
  _ = patch.send(ann, each(fold([3]), fold([], [1])))
  if each(false, true) { _ = patch.send(ann, on_group("ungroup", 3)) }
  before = patch.shown()
  expect patch.send(bo, on_group("unlink", 3)) == "\{}"
  expect patch.shown() == PatchView { ..before, revision: before.revision + 1 }
  expect patch.send(bo, on_group("unlink", 4)) fails :no_such_group
}

test "ungrouping or removing a linked group takes it out of its family" {
  var patch = flowers()
  expect patch.send(bo, linked_reuse(2)) == `{"group":3}`
  before = patch.circles()
  _ = patch.send(ann, on_group("ungroup", 1))
  expect patch.circles() == before and patch.shown_families() == [(2, 2), (3, 2)]
  expect patch.shown_twins() == [(4, 4), (5, 5), (6, 4), (7, 5)]

  _ = patch.send(ann, paint(3, "red"))
  expect patch.colors() == List.filled(4, red) + List.filled(8, teal)

  _ = patch.send(bo, on_group("remove_group", 3))
  expect patch.circuit.nodes.keys() == [1, 2, 3, 4, 5] and patch.shown_families() == []
  expect patch.placed()[2..] == ["3 bo 4>5.center", "4 bo 1>4.radius"]

  expect patch.send(bo, linked_reuse(1)) == `{"group":4}` and patch.shown_families() == []
  expect patch.colors()[8..] == List.filled(4, red) and patch.distances() == List.filled(12, 30.0)
}

test "removing a group that holds a linked one leaves the rest of that family alone" {
  var patch = flowers()
  _ = patch.send(bo, linked_reuse(2))
  _ = patch.send(ann, fold([], [1]))
  _ = patch.send(ann, on_group("remove_group", 4))
  expect patch.shown_families() == [(2, 2), (3, 2)] and patch.distances() == List.filled(8, 30.0)
}

test "a set reaches a node's twins, and not a plain copy" {
  var patch = flowers()
  _ = patch.send(ann, paint(3, "red"))
  expect patch.colors() == List.filled(8, red)
  _ = patch.send(bo, on_group("reuse", 1))
  _ = patch.send(bo, paint(5, "blue"))
  expect patch.colors() == List.filled(8, blue) + List.filled(4, red)
}

// Each node that shows `own`, as in "4 center count".
fn Patch.shown_own(self) -> List<Text> {
  @shown().nodes.filter_map(node => "{node.id} {(try node.own).join(" ")}")
}

fn Patch.centers(self) -> List<(F64, F64)> {
  @circles().map(it => (it.center.x.round(), it.center.y.round()))
}

test "an own input ignores its twins' sets, until a plain set of its node names it" {
  var patch = flowers()
  _ = patch.send(
    bo,
    `{"op":"set","node":4,"values":{"center":{"point":{"x":200,"y":0}}},"own":true}`,
  )
  expect patch.shown_own() == ["4 center"]
  _ = patch.send(
    ann,
    `{"op":"set","node":2,"values":{"center":{"point":{"x":-200,"y":0}},"count":{"number":2}}}`,
  )
  expect patch.centers() == [(-170, 0), (-230, 0), (230, 0), (170, 0)]

  _ = patch.send(bo, `{"op":"set","node":4,"values":{"count":{"number":2}}}`)
  expect patch.shown_own() == ["4 center"]
  _ = patch.send(bo, `{"op":"set","node":4,"values":{"center":{"point":{"x":0,"y":0}}}}`)
  expect patch.shown_own() == [] and patch.centers() == [(30, 0), (-30, 0), (30, 0), (-30, 0)]
}

test "own inputs are listed in order, and only a linked copy inherits them" {
  var patch = flowers()
  _ = patch.send(bo, `{"op":"set","node":5,"values":{"radius":{"number":2}},"own":true}`)
  _ = patch.send(bo, paint(5, "red", own: true))
  _ = patch.send(bo, linked_reuse(2))
  _ = patch.send(bo, on_group("reuse", 2))
  expect patch.shown_own() == ["5 color radius", "7 color radius"]
  _ = patch.send(ann, paint(3, "blue"))
  expect patch.colors() == List.filled(4, blue) + List.filled(12, red)
}

test "a node without twins has no own inputs, but keeps the values of those that it had" {
  var patch = flowers()
  _ = patch.send(bo, paint(5, "red", own: true))
  _ = patch.send(bo, on_group(each("unlink", "ungroup"), each(1, 2)))
  expect patch.shown_own() == [] and patch.colors() == List.filled(4, teal) + List.filled(4, red)
  _ = patch.send(bo, paint(5, "blue", own: true))
  expect patch.shown_own() == [] and patch.colors() == List.filled(4, teal) + List.filled(4, blue)
}

// A family of this many groups, each of two sums. Group 1 has nodes 1 and 2, group 2 has 3 and 4,
// and so on.
fn sums(groups: Int) -> Patch {
  var patch = Patch("Sums")
  for _ in 0..2 { _ = patch.send(ann, `{"op":"add_node","kind":"add"}`) }
  _ = patch.send(ann, fold([1, 2]))
  for _ in 1..groups { _ = patch.send(ann, linked_reuse(1)) }
  patch
}

test "an inner wire is placed throughout its family, in the order of the groups, and no other is" {
  var patch = sums(3)
  _ = patch.send(ann, fold([6]))
  expect patch.send(bo, connect(3, 4, "a")) == `{"wire":1}`
  expect patch.send(bo, connect(2, 3, "b")) == `{"wire":4}`
  expect patch.placed() == ["1 bo 3>4.a", "2 bo 1>2.a", "3 bo 5>6.a", "4 bo 2>3.b"]
  expect patch.shown().wires[2].via == [view.GroupPort { group: 4, port: "a_1" }]
  expect patch.send(bo, connect(1, 2, "a"))
    == `{"wire":5,"problem":{"reason":"duplicate","rival":2}}`
  expect patch.send(bo, connect(1, 2, "c")) == `{"wire":6,"problem":{"reason":"no_such_input"}}`
  expect patch.wires.size == 6
}

test "an inner wire makes a loop if it does so with its twins, until they're unlinked" {
  var patch = sums(2)
  expect patch.send(ann, connect(2, 3, "a")) == `{"wire":1}`
  expect patch.send(ann, connect(4, 1, "a")) == `{"wire":2}`
  expect patch.send(ann, connect(1, 2, "a")) == `{"wire":3,"problem":{"reason":"makes_loop"}}`
  expect patch.unplaced() == [`3 {"reason":"makes_loop"}`]

  _ = patch.send(bo, on_group("unlink", 2))
  expect patch.send(tess, on_wire("choose", 3)) == `{"wire":3}` and patch.wires.size == 3
}

test "an inner wire's rival holds its input, or else is the lowest to hold a twin of that" {
  var patch = sums(3)
  _ = patch.send(ann, connect(1, 6, "a"))
  _ = patch.send(ann, connect(1, 4, "a"))
  expect patch.send(bo, connect(1, 2, "a"))
    == `{"wire":3,"problem":{"reason":"competing","rival":1}}`
  expect patch.send(ann, connect(3, 2, "a")) == `{"wire":4}`
  for (gone, rival) in [(4, 4), (1, 1), (2, 2)] {
    expect patch.unplaced() == ["3 \{\"reason\":\"competing\",\"rival\":{rival}}"]
    _ = patch.send(ann, on_wire("disconnect", gone))
  }

  expect patch.unplaced() == [`3 {"reason":"competing"}`]
}

test "disconnecting an inner wire deletes its twins, if its editor may delete each" {
  var patch = flowers()
  (editor, own, others) = each((ann, 1, 3), (bo, 3, 1))
  expect patch.send(editor, on_wire("disconnect", own)) fails :not_twin_author
  expect patch.send(editor, on_wire("disconnect", others)) fails :not_author
  _ = patch.send(tess, on_wire("disconnect", 3))
  expect patch.placed() == ["2 ann 1>2.radius", "4 bo 1>4.radius"] and patch.unplaced() == []
  _ = patch.send(ann, on_wire("disconnect", 2))
  expect patch.placed() == ["4 bo 1>4.radius"]
}

test "an inner wire needs room for its twins, unless it isn't placed" {
  var patch = sums(3)
  patch.leave_room(2)
  expect patch.send(ann, connect(1, 2, "a")) fails :too_many_wires
  expect patch.send(ann, connect(1, 1, "a")).contains("makes_loop")
  for wire in 1..=2 { _ = patch.send(ann, on_wire("disconnect", wire)) }
  expect patch.send(ann, connect(1, 2, "a")) == `{"wire":2000}` and patch.wires.size == 2_000
}

fn overruled(wire: Int, rival: Int) -> Text {
  "{wire} {json.object().put("reason", "overruled").put("rival", rival).finish()}"
}

test "choosing an inner wire overrules the rivals for each twin of its input, and no others" {
  var patch = sums(3)
  _ = patch.send(ann, connect(1, 4, "a"))
  _ = patch.send(ann, connect(5, 4, "a"))
  _ = patch.send(ann, connect(5, 6, "a"))
  _ = patch.send(ann, connect(1, 6, "b"))
  _ = patch.send(bo, connect(1, 2, "a"))
  expect patch.send(tess, on_wire("choose", 5)) == `{"wire":5}`
  expect patch.placed() == ["4 ann 1>6.b", "5 bo 1>2.a", "6 bo 3>4.a", "7 bo 5>6.a"]
  expect patch.unplaced() == [overruled(1, 5), overruled(2, 5), overruled(3, 5)]
}

test "choosing a placed inner wire spares its twins, and overrules those waiting for them" {
  var patch = sums(2)
  _ = patch.send(ann, connect(1, 2, "a"))
  _ = patch.send(bo, connect(1, 4, "a"))
  expect patch.send(tess, on_wire("choose", 1)) == `{"wire":1}`
  expect patch.placed() == ["1 ann 1>2.a", "2 ann 3>4.a"] and patch.unplaced() == [overruled(3, 1)]
}

test "overruling an inner wire overrules its twins, which then have none" {
  var patch = sums(2)
  _ = patch.send(ann, connect(1, 2, "a"))
  _ = patch.send(bo, connect(1, 4, "a"))
  _ = patch.send(bo, connect(3, 2, "a"))
  _ = patch.send(tess, on_wire("choose", 3))
  expect patch.placed() == ["3 bo 1>4.a"]
  expect patch.unplaced() == [overruled(1, 3), overruled(2, 3), `4 {"reason":"competing"}`]

  _ = patch.send(tess, on_wire("choose", 2))
  expect patch.placed() == ["2 ann 3>4.a", "5 ann 1>2.a"]
  _ = patch.send(ann, on_wire("disconnect", 1))
  expect patch.placed().size == 2 and patch.unplaced() == [overruled(3, 2), overruled(4, 2)]
}

test "a chosen inner wire's loop is judged with its rivals in place" {
  var patch = sums(2)
  _ = patch.send(ann, connect(2, 4, "a"))
  _ = patch.send(bo, connect(1, 2, "a"))
  _ = patch.send(ann, connect(4, 1, "a"))
  expect patch.send(tess, on_wire("choose", 2)) == `{"wire":2,"problem":{"reason":"makes_loop"}}`
  expect patch.placed() == ["1 ann 2>4.a", "3 ann 4>1.a"]
}

test "a choice is refused whole if the wire's twins don't fit" {
  var patch = sums(3)
  _ = patch.send(ann, connect(1, 4, "a"))
  _ = patch.send(bo, connect(1, 2, "a"))
  patch.leave_room(1)
  expect patch.send(tess, on_wire("choose", 2)) fails :too_many_wires
  _ = patch.send(ann, on_wire("disconnect", 3))
  expect patch.send(tess, on_wire("choose", 2)) == `{"wire":2}` and patch.wires.size == 2_000
  expect patch.send(tess, on_wire("choose", 2)) == `{"wire":2}`
}

// Each node from this id on, as in "6 ann in 1".
fn Patch.nodes_from(self, first: NodeId) -> List<Text> {
  @shown().nodes.filter(it => it.id >= first).map(it => "{it.id} {it.author} in {it.group else 0}")
}

const add_green = `{"op":"add_node","kind":"color","group":1,"values":{"hue":{"number":120},"saturation":{"number":1}}}`

test "a node that's added to a linked group has twins, and so does a wire from it" {
  var patch = flowers()
  expect patch.send(ann, add_green) == `{"node":6}`
  expect patch.nodes_from(6) == ["6 ann in 1", "7 ann in 2"]
  expect patch.send(ann, connect(6, 3, "color")) == `{"wire":5}`
  expect patch.placed()[4..] == ["5 ann 6>3.color", "6 ann 7>5.color"]
  expect patch.colors() == List.filled(8, colors.rgb(0, 255, 0))

  _ = patch.send(ann, on_wire("disconnect", 6))
  expect patch.wires.size == 4 and patch.colors() == List.filled(8, teal)
}

fn Patch.radii(self) -> List<F64> { @circles().map(it => F64(it.radius)) }

test "the tutor chooses between an inner wire and one that enters a twin of its input" {
  var patch = flowers()
  apart = List.filled(4, 10.0) + List.filled(4, 30.0)
  expect patch.send(bo, connect(1, 5, "radius")) == `{"wire":5}` and patch.radii() == apart
  _ = patch.send(ann, `{"op":"add_node","kind":"number","group":1,"values":{"value":{"number":5}}}`)
  waiting = patch.send(ann, connect(6, 3, "radius"))
  expect waiting == `{"wire":6,"problem":{"reason":"competing","rival":5}}`
  expect patch.radii() == apart

  _ = patch.send(tess, on_wire("choose", 6))
  expect patch.placed()[4..] == ["6 ann 6>3.radius", "7 ann 7>5.radius"]
  expect patch.unplaced() == [overruled(5, 6)] and patch.radii() == List.filled(8, 5.0)

  _ = patch.send(tess, on_wire("choose", 5))
  expect patch.unplaced() == [overruled(6, 5), overruled(7, 5)] and patch.radii() == apart
}

test "a reuse inside a linked group has twins directly in each other group, late or not" {
  var patch = flowers()
  _ = patch.send(bo, linked_reuse(1))
  expect patch.send(ann, fold([4, 5])) == `{"group":4}`
  if each(false, true) { _ = patch.send(ann, on_group("ungroup", 4)) }
  expect patch.send(tess, on_group("reuse", 4)) == `{"group":5}`
  expect patch.nodes_from(8) == [
    "8 tess in 5", "9 tess in 5", "10 tess in 1", "11 tess in 1", "12 tess in 3", "13 tess in 3",
  ]
  expect patch.shown_twins()[6..] == [(8, 8), (9, 9), (10, 8), (11, 9), (12, 8), (13, 9)]
  expect patch.placed()[6..] == ["7 tess 8>9.center", "8 tess 10>11.center", "9 tess 12>13.center"]
}

test "a late node has twins if it ends up in a linked group" {
  var patch = flowers()
  _ = patch.send(ann, fold([3]))
  _ = patch.send(ann, on_group("ungroup", 3))
  _ = patch.send(bo, `{"op":"add_node","kind":"add","group":3}`)
  _ = patch.send(ann, on_group("ungroup", 1))
  _ = patch.send(bo, `{"op":"add_node","kind":"add","group":3}`)
  expect patch.nodes_from(6) == ["6 bo in 0", "7 bo in 2", "8 bo in 0"]
}

test "empty groups can be linked, and don't nest either" {
  var patch = sums(1)
  for node in 1..=2 { _ = patch.send(ann, remove_node(node)) }
  _ = patch.send(ann, linked_reuse(1))
  _ = patch.send(ann, fold([], [2]))
  expect patch.send(ann, linked_reuse(3)) fails :nested_link
  _ = patch.send(ann, add_green)
  expect patch.shown_twins() == [(3, 3), (4, 3)]
}

test "a node or a copy is refused whole if its twins don't fit" {
  var patch = sums(3)
  _ = patch.send(ann, connect(1, 2, "a"))
  _ = patch.send(ann, fold([1, 2]))
  patch.leave_room(2)
  expect patch.send(ann, on_group("reuse", 4)) fails :too_many_wires
  _ = patch.send(ann, on_wire("disconnect", 4))
  expect patch.send(ann, on_group("reuse", 4)) == `{"group":5}` and patch.wires.size == 2_000

  _ = patch.send(ann, `{"op":"clear_unplaced"}`)
  while patch.circuit.nodes.size < 495 { _ = patch.send(ann, `{"op":"add_node","kind":"add"}`) }
  expect patch.send(ann, on_group("reuse", 4)) fails :too_many_nodes
  for _ in 0..2 { _ = patch.send(ann, `{"op":"add_node","kind":"add"}`) }
  expect patch.send(ann, add_green) == `{"node":498}` and patch.circuit.nodes.size == 500
  _ = patch.send(ann, remove_node(497))
  expect patch.send(ann, add_green) fails :too_many_nodes
}

test "removing a node removes its twins, if its editor may remove each" {
  var patch = flowers()
  expect patch.send(ann, remove_node(3)) fails :not_twin_author
  expect patch.send(bo, remove_node(3)) fails :not_author
  _ = patch.send(tess, remove_node(3))
  expect patch.circuit.nodes.keys() == [1, 2, 4] and patch.shown_twins() == [(2, 2), (4, 2)]
  expect patch.unplaced() == [`1 {"reason":"node_removed"}`, `3 {"reason":"node_removed"}`]
}

test "grouping inside a linked group isn't repeated, but removing that group's nodes is" {
  var patch = flowers()
  before = patch.shown().groups[1]
  expect patch.send(ann, fold([3])) == `{"group":3}` and patch.shown().groups[1] == before
  expect patch.send(ann, on_group("reuse", 3)) == `{"group":4}`
  expect patch.nodes_from(6) == ["6 ann in 4", "7 ann in 2"]
  _ = patch.send(ann, on_group("remove_group", 4))
  expect patch.nodes_from(6) == [] and patch.shown_families() == [(1, 1), (2, 1)]
  expect patch.send(ann, on_group("remove_group", 3)) fails :not_twin_author

  // Unlinking wouldn't help once it holds a node of Bo's.
  _ = patch.send(bo, `{"op":"add_node","kind":"add","group":3}`)
  expect patch.send(ann, on_group("remove_group", 3)) fails :not_author
}
