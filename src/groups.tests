// Renaming ports, through the edits that clients send and the view that they get back.
import json
import ./edits { Edit, NewGroup, OneGroup, RenamePort, Reuse }
import ./ids { WireId }
import ./patch { Editor, Patch }
import ./view { GroupView, PatchView }

const tess = Editor { id: "tess", role: :tutor }
const ann = Editor { id: "ann", role: :student }
const bo = Editor { id: "bo", role: :student }

// Returns the edit's result. An edit is one revision, and one that's refused changes nothing.
fn Patch.send(edit self, editor: Editor, change: Str) -> Text {
  before = copy self
  receipt = @apply(editor, json.decode<Edit>(change)) catch refusal {
    expect self == before
    fail refusal
  }

  expect @revision == before.revision + 1
  json.encode(receipt)
}

// Bo renames a port, which changes no wire and no shape.
fn Patch.rename(edit self, group: Int, port: Str, name: Str) {
  before = copy self
  change = json.object().put("op", "rename_port").put("group", group).put("port", port)
  receipt = @send(bo, change.put("name", name).finish())
  expect receipt == "\{}"
  expect @wires == before.wires and @shown().shapes == before.shown().shapes
}

fn node(id: NodeId, port: Name = "out") -> End { End { node: id, port } }

fn on(group: GroupId, port: Name) -> End { End { group, port } }

fn connect(from: End, to: End) -> Text {
  json.object().put("op", "connect").put("from", from).put("to", to).finish()
}

fn add_node(kind: Str) -> Text {
  json.object().put("op", "add_node").put("kind", kind).finish()
}

fn Patch.shown(self) -> PatchView { view.of(self) }

fn Patch.shown_group(self, id: GroupId) -> GroupView {
  @shown().groups.first_where(it => it.id == id) else panic("the group isn't shown")
}

fn Patch.inputs(self, group: GroupId) -> List<Text> {
  @shown_group(group).inputs.map(it => copy it.name)
}

// The ports that a wire passes through, as in "2.size 1.radius_1".
fn Patch.via(self, id: WireId) -> Text {
  wire = @shown().wires.first_where(it => it.id == id) else panic("the wire isn't placed")
  wire.via.map(step => "{step.group}.{step.port}").join(" ")
}

// Each circle's radius, and how far it is from the origin.
fn Patch.petals(self) -> List<(F64, F64)> {
  @shown().shapes.filter_map(shape => {
    :circle(circle) = shape else return none
    (F64(circle.radius), circle.center.x.hypot(circle.center.y).round())
  })
}

// The number 1 is the radius of the ring 2 and of the circle 3. Those two are in group 1, whose
// inputs are `radius_1` and `radius_2`.
fn flower() -> Patch {
  var patch = Patch("Flower")
  for change in [
    `{"op":"add_node","kind":"number","values":{"value":{"number":30}}}`,
    `{"op":"add_node","kind":"ring","values":{"count":{"number":4}}}`,
    add_node("circle"),
    connect(node(2), node(3, "center")),
    connect(node(1), node(2, "radius")),
    connect(node(1), node(3, "radius")),
    `{"op":"group","name":"flower","nodes":[2,3]}`,
  ] {
    _ = patch.send(ann, change)
  }

  patch
}

test "a renamed port keeps its place, its type, its wire and its node" {
  var patch = flower()
  patch.rename(1, "radius_1", "spread")
  expect patch.revision == 8 and patch.inputs(1) == ["spread", "radius_2"]
  expect json.encode(patch.shown_group(1).inputs[0])
    == `{"name":"spread","type":"number","inner":{"node":2,"port":"radius"}}`
  expect patch.via(2) == "1.spread"
  expect patch.petals() == List.filled(4, (30.0, 30.0))
}

test "a wire reaches a renamed port by its new name, or late by an earlier one" {
  var patch = flower()
  patch.rename(1, "radius_1", "wide")
  patch.rename(1, "wide", "spread")
  _ = patch.send(ann, `{"op":"disconnect","wire":2}`)
  _ = patch.send(bo, `{"op":"add_node","kind":"number","values":{"value":{"number":80}}}`)
  port = on(1, each("spread", "wide", "radius_1"))
  expect patch.send(bo, connect(node(4), port)) == `{"wire":4}`
  expect patch.via(4) == "1.spread"
  expect patch.petals() == List.filled(4, (30.0, 80.0))

  _ = patch.send(bo, add_node("color"))
  expect patch.send(bo, connect(node(5), port)).contains(`"reason":"wrong_type"`)
}

test "a name is taken only if it's exactly another port's" {
  var patch = flower()
  patch.rename(1, "radius_1", "spread")
  expect patch.rename(1, "radius_2", "spread") fails :name_taken
  patch.rename(1, "radius_2", "Spread")
  patch.rename(1, "spread", "spread")
  expect patch.revision == 10 and patch.inputs(1) == ["spread", "Spread"]
}

test "renaming a port to the name that it has only changes the revision" {
  var patch = flower()
  before = copy patch
  patch.rename(1, "radius_1", "radius_1")
  expect patch.groups == before.groups
}

test "an output can be renamed, but not to an input's name" {
  var patch = flower()
  _ = patch.send(ann, add_node("square"))
  _ = patch.send(ann, connect(node(2), node(4, "center")))
  expect patch.rename(1, "out_3", "radius_2") fails :name_taken
  patch.rename(1, "out_3", "petal tips")
  expect patch.shown_group(1).outputs.map(it => copy it.name) == ["petal tips"]

  _ = patch.send(ann, add_node("line"))
  expect patch.send(ann, connect(on(1, "petal tips"), node(5, "to"))) == `{"wire":5}`
  shapes = patch.shown().shapes
  lines = shapes.filter_map(it => if it is :line(line) { line } else { none })
  expect lines.size == 4 and lines.all(line => line.from.x == 0 and line.from.y == 0)
  expect lines.map(line => line.to)
    == shapes.filter_map(it => if it is :circle(circle) { circle.center } else { none })
}

test "only later copies have a port's new name" {
  var patch = flower()
  _ = patch.send(bo, `{"op":"reuse","group":1,"linked":true}`)
  patch.rename(1, "radius_1", "spread")
  _ = patch.send(bo, `{"op":"reuse","group":1}`)
  _ = patch.send(bo, `{"op":"reuse","group":1,"linked":true}`)
  expect patch.inputs(2) == ["radius_1", "radius_2"]
  expect patch.inputs(3) == ["spread", "radius_2"] and patch.inputs(4) == ["spread", "radius_2"]
}

test "the groups inside and around a group keep their own names" {
  var patch = flower()
  _ = patch.send(ann, `{"op":"group","name":"bed","groups":[1]}`)
  patch.rename(2, "radius_1", "size")
  expect patch.via(2) == "2.size 1.radius_1"
  patch.rename(1, "radius_2", "size")
  expect patch.inputs(1) == ["radius_1", "size"] and patch.inputs(2) == ["size", "radius_2"]

  _ = patch.send(bo, `{"op":"reuse","group":2}`)
  expect patch.inputs(4) == ["radius_1", "size"] and patch.inputs(3) == ["size", "radius_2"]
}

test "a port of an ungrouped group can be renamed" {
  var patch = flower()
  _ = patch.send(ann, `{"op":"ungroup","group":1}`)
  patch.rename(1, "radius_2", "petal")
  expect patch.send(bo, connect(node(1), on(1, each("petal", "radius_2"))))
    == `{"wire":4,"problem":{"reason":"duplicate","rival":3}}`
  expect patch.rename(1, "radius_1", each("petal", "radius_2")) fails :name_taken

  _ = patch.send(bo, `{"op":"reuse","group":1}`)
  expect patch.inputs(2) == ["radius_1", "petal"]
}

test "a renaming is refused for its group first, and then for its port" {
  var patch = flower()
  expect patch.rename(9, "width", "radius_2") fails :no_such_group
  expect patch.rename(1, "width", "radius_2") fails :no_such_port

  if each(false, true) { _ = patch.send(ann, `{"op":"ungroup","group":1}`) }
  _ = patch.send(ann, `{"op":"remove_node","node":2}`)
  expect patch.rename(1, "radius_1", each("spread", "radius_2")) fails :no_such_port
}

test "a port's earlier name stays its own, and a late renaming reaches it" {
  var patch = flower()
  patch.rename(1, "radius_1", "wide")
  patch.rename(1, "radius_1", "spread")
  expect patch.inputs(1) == ["spread", "radius_2"]

  earlier = each("radius_1", "wide")
  expect patch.rename(1, "radius_2", earlier) fails :name_taken
  patch.rename(1, "spread", earlier)
  expect patch.inputs(1) == [earlier, "radius_2"]
}

test "a copy has none of its original's earlier names" {
  var patch = flower()
  patch.rename(1, "radius_1", "spread")
  _ = patch.send(bo, `{"op":"reuse","group":1}`)
  expect patch.send(bo, connect(node(1), on(2, "radius_1"))).contains("no_such_port")
  patch.rename(2, "radius_2", "radius_1")
  expect patch.inputs(2) == ["spread", "radius_1"]
}

test "a new port skips the names that members have used" {
  var patch = flower()
  patch.rename(1, "radius_1", "count_3")
  patch.rename(1, "count_3", "count_4")
  patch.rename(1, "radius_2", "count_{Int.max_value()}")
  _ = patch.send(bo, connect(node(1), node(2, "count")))
  expect patch.inputs(1) == ["count_4", "count_{Int.max_value()}", "count_5"]
}

test "a copy's new port skips a name that came from its original" {
  var patch = flower()
  patch.rename(1, "radius_1", "count_3")
  _ = patch.send(bo, `{"op":"reuse","group":1}`)
  _ = patch.send(bo, connect(node(1), node(4, "count")))
  expect patch.inputs(2) == ["count_3", "radius_2", "count_4"]
}

test "a wire that was sent to a name before any port had it is never placed" {
  var patch = flower()
  _ = patch.send(ann, `{"op":"disconnect","wire":2}`)
  unplaced = `{"wire":4,"problem":{"reason":"no_such_port"}}`
  expect patch.send(bo, connect(node(1), on(1, "spread"))) == unplaced
  patch.rename(1, "radius_1", "spread")
  expect patch.send(tess, `{"op":"choose","wire":4}`) == unplaced
}

test "the names of a removed node's port stay taken, and reach nothing" {
  var patch = flower()
  name: Name = each("radius_1", "spread")
  patch.rename(1, "radius_1", name)
  _ = patch.send(ann, `{"op":"remove_node","node":2}`)
  expect patch.rename(1, "radius_2", each(name, "radius_1")) fails :name_taken
  expect patch.rename(1, name, "petal") fails :no_such_port
  expect patch.send(bo, connect(node(1), on(1, name))).contains("no_such_port")

  // No port has had this one, though it has the same number.
  patch.rename(1, "radius_2", "center_1")
}

test "a group from before names were kept gives out none that a lost port could have had" {
  ring = Terminal { node: 2, port: "radius" }
  circle = Terminal { node: 3, port: "radius" }
  ports = Map.of_pairs([(ring, Text("radius_2")), (circle, Text("radius_3"))])
  var group = Group { name: "flower", parent: none, ports, last_port: 3 }
  for name in ["petal_1", "radius_01", "radius_0", "radius_4", "size_2", "size_3", "radius_2"] {
    group.rename_port(ring, name)
  }

  group.close_ports(Set.of([circle.node]))
  group.rename_port(ring, "center_3")
  expect group.rename_port(
    ring,
    each("radius_1", "center_1", "out_1", "radius_3"),
  ) fails :name_taken
}

test "copying and removing doesn't grow a group forever, and frees no name" {
  var patch = flower()
  patch.rename(1, "radius_1", "spread")
  _ = patch.send(ann, `{"op":"group","name":"petal","nodes":[3]}`)
  patch.rename(1, "spread", "center_150")
  var gone = List<Text>()
  for group in 3..163 {
    // The copy's wire from the number needs a port on group 1.
    _ = patch.send(bo, `{"op":"reuse","group":2,"linked":true}`)
    gone.push(patch.inputs(1)[2])
    _ = patch.send(bo, json.object().put("op", "remove_group").put("group", group).finish())
  }

  // The one more is `radius_150`, whose number alone wouldn't show that it's taken.
  expect patch.groups.all[1].kept_names.size == max_names_kept_whole + 1
  for name in gone + ["center_160"] { expect patch.rename(1, "radius_2", name) fails :name_taken }
  patch.rename(1, "radius_2", "center_3")
}

// Like `send`, but quick enough for thousands of edits. Returns any group that it makes.
fn Patch.make(edit self, change: Edit) -> GroupId? { @apply(ann, change).group }

fn renaming(group: GroupId, port: Name, name: Name) -> Edit {
  :rename_port(RenamePort { group, port, name })
}

// Group 2 holds group 1, which holds 200 circles. Each has a port for every input, and those of
// group 2 have been renamed `p1` to `p600`, which makes 1,200 kept names.
fn named_circles() -> Patch {
  var patch = Patch("Circles")
  for kind in ["point", "number", "color"] + List.filled(200, "circle") {
    _ = patch.make(json.decode<Edit>(add_node(kind)))
  }

  circles = List.filled_by(200, i => NodeId(i + 4))
  for circle in circles {
    for at, input in ["center", "radius", "color"] {
      _ = patch.make(json.decode<Edit>(connect(node(NodeId(at + 1)), node(circle, input))))
    }
  }

  _ = patch.make(:group(NewGroup { name: "inner", nodes: circles }))
  _ = patch.make(:group(NewGroup { name: "outer", groups: [1] }))
  for at, port in patch.inputs(2) { _ = patch.make(renaming(2, port, "p{at + 1}")) }
  patch
}

// Reuses a group, and removes the copy's inner group. That leaves the copy with just its names.
fn Patch.add_hollow_copy(edit self, original: GroupId) -> GroupId {
  group = @make(:reuse(Reuse { group: original })) else panic("it's a group")
  _ = @make(:remove_group(OneGroup { group: group + 1 }))
  group
}

test "a reuse or a renaming may add the 20,000th kept name, and no more" {
  var patch = named_circles()
  for _ in 0..31 { _ = patch.add_hollow_copy(2) }
  expect patch.send(ann, `{"op":"reuse","group":2}`) fails :too_many_names

  for n in 0..200 { _ = patch.make(renaming(2, "p1", "q{n}")) }
  expect patch.rename(2, "p1", "one more") fails :too_many_names
  patch.rename(2, "p1", "q7")

  _ = patch.send(ann, `{"op":"remove_group","group":3}`)
  expect patch.send(ann, `{"op":"reuse","group":2}`) == `{"group":65}`
}

test "an ungrouped group's kept names count toward what's remembered" {
  set_time_limit(2m)
  var patch = named_circles(), copies = List<GroupId>()
  for _ in 0..300 {
    group = patch.add_hollow_copy(2)
    _ = patch.make(:ungroup(OneGroup { group }))
    copies.push(group)
  }

  _ = patch.make(:unlink(OneGroup { group: copies[300 - 16] }))
  expect patch.make(:unlink(OneGroup { group: copies[300 - 17] })) fails :no_such_group
}

expect "{Refusal.too_many_names.message}".contains("removing groups makes room")

// Adds names to a port until the patch has this much room for more.
fn Patch.leave_room(edit self, group: GroupId, port: Name, room: Int) {
  while 20_000 - @groups.count_names() > room { _ = @make(renaming(group, port, "r{@revision}")) }
}

// As `named_circles`, with 31 hollow copies, and room for this many more names.
fn crowded_circles(room: Int) -> Patch {
  var patch = named_circles()
  for _ in 0..31 { _ = patch.add_hollow_copy(2) }
  patch.leave_room(2, "p1", room)
  patch
}

test "a port's first renaming needs room for two names, and its other refusals come first" {
  var patch = crowded_circles(1)
  expect patch.rename(1, "center_1", "spread") fails :too_many_names
  patch.rename(1, "center_1", "center_1")
  patch.rename(2, "p2", "last")
  expect patch.rename(2, "p2", "p3") fails :name_taken
  expect patch.rename(2, "p601", "new") fails :no_such_port

  _ = patch.send(ann, `{"op":"reuse","group":1}`)
  expect patch.send(ann, `{"op":"reuse","group":2}`) fails :too_many_nodes
}

test "a reuse needs room for its inner groups' names, and a late one only for those that it copies" {
  var patch = crowded_circles(0)
  _ = patch.send(ann, `{"op":"remove_group","group":3}`)
  _ = patch.send(ann, `{"op":"group","name":"one","nodes":[4]}`)
  patch.rename(65, "center_1", "spread")
  _ = patch.send(ann, `{"op":"remove_group","group":5}`)
  patch.leave_room(2, "p1", 600)
  expect patch.send(ann, `{"op":"reuse","group":2}`) fails :too_many_names

  // Its names still count once it's ungrouped.
  _ = patch.send(ann, `{"op":"ungroup","group":2}`)
  patch.leave_room(2, "p1", 597)
  expect patch.send(ann, `{"op":"reuse","group":2}`) fails :too_many_names
  _ = patch.send(ann, `{"op":"remove_node","node":5}`)
  _ = patch.send(ann, `{"op":"remove_group","group":7}`)
  patch.leave_room(2, "p1", 597)
  _ = patch.send(ann, `{"op":"reuse","group":2}`)
  expect patch.groups.count_names() == 20_000
}

test "a patch that's past the limit on kept names takes any edit that needn't be refused" {
  var patch = crowded_circles(0)

  // This copy has no chosen names, but it keeps those of its removed ports.
  _ = patch.send(ann, `{"op":"reuse","group":1}`)
  _ = patch.send(ann, `{"op":"remove_node","node":6404}`)
  expect patch.groups.all[65].kept_names.size == 3
  _ = patch.send(ann, `{"op":"remove_node","node":4}`)
  _ = patch.send(ann, `{"op":"group","name":"one","nodes":[5]}`)
  _ = patch.send(ann, `{"op":"reuse","group":66,"linked":true}`)
  patch.rename(2, "p4", "center_4")
  expect patch.rename(2, "p4", "new") fails :too_many_names
}

test "a group that's too much to remember is forgotten as it's ungrouped" {
  names = each(9_999, 10_000)
  kept_names = Map.of(List.filled_by(names, n => n), n => ("{n}", Terminal { node: 1, port: "a" }))
  all = Map.of_pairs([(GroupId(1), Group { name: "g", parent: none, kept_names })])
  var groups = Groups { all, last_group: 1 }
  groups.unfold(1)
  expect (groups.find(1) is none) == (names == 10_000)
}
