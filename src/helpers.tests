// What the tests share. An edit is the JSON that a client would write, so it can be sent to a patch
// or to the server.
import json
import ./drawing { Circle }
import ./edits { Edit, End, Name, Receipt }
import ./ids { GroupId, NodeId, WireId }
import ./patch { Editor, Patch }
import ./view { PatchView }

pub const tess = Editor { id: "tess", role: :tutor }
pub const ann = Editor { id: "ann", role: :student }
pub const bo = Editor { id: "bo", role: :student }

// Edits

// A wire's end is at a node, or on a group.
pub fn at(node: NodeId, port: Name = "out") -> End { End { node, port } }
pub fn on(group: GroupId, port: Name) -> End { End { group, port } }

pub fn add_node(kind: Str) -> Text {
  json.object().put("op", "add_node").put("kind", kind).finish()
}

pub fn set_number(node: NodeId, input: Str, number: F64) -> Text {
  values = json.object().object(input, json.object().put("number", number))
  json.object().put("op", "set").put("node", node).object("values", values).finish()
}

pub fn remove_node(node: NodeId) -> Text {
  json.object().put("op", "remove_node").put("node", node).finish()
}

pub fn connect(from: End, to: End) -> Text {
  json.object().put("op", "connect").put("from", from).put("to", to).finish()
}

pub fn disconnect(wire: WireId) -> Text { naming_wire("disconnect", wire) }
pub fn choose(wire: WireId) -> Text { naming_wire("choose", wire) }

fn naming_wire(op: Str, wire: WireId) -> Text {
  json.object().put("op", op).put("wire", wire).finish()
}

pub fn clear_unplaced() -> Text { `{"op":"clear_unplaced"}` }

// A `group` edit.
pub fn fold(nodes: List<NodeId>, groups: List<GroupId> = []) -> Text {
  grouping = json.object().put("op", "group").put("name", "g").put("nodes", nodes)
  grouping.put("groups", groups).finish()
}

pub fn ungroup(group: GroupId) -> Text { naming_group("ungroup", group) }
pub fn reuse(group: GroupId) -> Text { naming_group("reuse", group) }
pub fn unlink(group: GroupId) -> Text { naming_group("unlink", group) }
pub fn remove_group(group: GroupId) -> Text { naming_group("remove_group", group) }

fn naming_group(op: Str, group: GroupId) -> Text {
  json.object().put("op", op).put("group", group).finish()
}

pub fn linked_reuse(group: GroupId) -> Text {
  json.object().put("op", "reuse").put("group", group).put("linked", true).finish()
}

pub fn rename_port(group: GroupId, port: Str, name: Str) -> Text {
  renaming = json.object().put("op", "rename_port").put("group", group).put("port", port)
  renaming.put("name", name).finish()
}

// Sending them

// Returns the edit's result. An edit is one revision, and one that's refused changes nothing.
pub fn send(edit patch: Patch, editor: Editor, change: Str) -> Text {
  before = copy patch
  receipt = make(edit patch, change, editor) catch refusal {
    expect patch == before
    fail refusal
  }

  expect patch.revision == before.revision + 1
  json.encode(receipt)
}

// Like `send`, but it checks nothing, so it's quick enough for thousands of edits.
pub fn make(edit patch: Patch, change: Str, editor: Editor = ann) -> Receipt {
  patch.apply(editor, json.decode<Edit>(change))
}

// Fills the patch with Ann's dead wires, until it has room for this many more.
pub fn leave_room_for_wires(edit patch: Patch, room: Int) {
  dead = connect(at(999), at(999, "a"))
  while patch.wires.size < 2_000 - room { _ = make(edit patch, dead) }
}

// What members are shown

pub fn shown(patch: Patch) -> PatchView { view.of(patch) }

// Each placed wire, as in "1 ann 2>3.center".
pub fn placed(patch: Patch) -> List<Text> {
  shown(patch).wires.map(wire => {
    "{wire.id} {wire.author} {wire.from.node else 0}>{wire.to.node else 0}.{wire.to.port}"
  })
}

// Each unplaced wire's id and problem, as in `2 {"reason":"makes_loop"}`.
pub fn unplaced(patch: Patch) -> List<Text> {
  shown(patch).unplaced.map(wire => "{wire.id} {json.encode(wire.problem)}")
}

// These two are items of that list.
pub fn overruled(wire: Int, rival: Int) -> Text {
  "{wire} {json.object().put("reason", "overruled").put("rival", rival).finish()}"
}

pub fn node_removed(wire: Int) -> Text { "{wire} " + `{"reason":"node_removed"}` }

// The ports that a wire passes through, as in "2.size 1.radius_1".
pub fn via(patch: Patch, id: WireId) -> Text {
  wire = shown(patch).wires.first_where(it => it.id == id) else panic("the wire isn't placed")
  wire.via.map(step => "{step.group}.{step.port}").join(" ")
}

pub fn circles(patch: Patch) -> List<Circle> {
  shown(patch).shapes.filter_map(shape => if shape is :circle(circle) { circle } else { none })
}

pub fn radii(patch: Patch) -> List<F64> { circles(patch).map(it => F64(it.radius)) }

// Patches to start from

// A patch in which Ann has added nodes of these kinds, numbered from 1.
pub fn patch_of(nodes: [Str]) -> Patch {
  var patch = Patch("Test")
  for kind in nodes { _ = make(edit patch, add_node(kind)) }
  patch
}

// The number 1 is the radius of the ring 2, which places four of the teal circle 3. Group 1 holds
// the ring and the circle, and its one input is `radius_1`.
pub fn flower_edits() -> List<Text> {
  [
    `{"op":"add_node","kind":"number","values":{"value":{"number":30}}}`,
    `{"op":"add_node","kind":"ring","values":{"count":{"number":4}}}`,
    `{"op":"add_node","kind":"circle","values":{"color":{"color":"teal"}}}`,
    connect(at(2), at(3, "center")),
    connect(at(1), at(2, "radius")),
    fold([2, 3]),
  ]
}

// After those, this makes the number the circle's radius too, through the input `radius_2`.
pub fn size_petals() -> Text { connect(at(1), at(3, "radius")) }

// A patch in which Ann has sent `flower_edits`.
pub fn flower() -> Patch {
  var patch = Patch("Flower")
  for change in flower_edits() { _ = send(edit patch, ann, change) }
  patch
}

// A number, 1, feeds the sum 2, which feeds the sum 3, which is the radius of the circle 4.
pub fn chain() -> Patch {
  var patch = patch_of(["number", "add", "add", "circle"])
  _ = send(edit patch, bo, set_number(1, "value", 5))
  _ = send(edit patch, ann, connect(at(1), at(2, "a")))
  _ = send(edit patch, ann, connect(at(2), at(3, "a")))
  _ = send(edit patch, ann, connect(at(3), at(4, "radius")))
  patch
}
