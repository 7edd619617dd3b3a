// Ports' names, mostly through the edits that clients send and the view that they get back.
import json
import ./helpers {
  add_node, ann, at, bo, choose, circles, connect, disconnect, flower, fold, linked_reuse, make, on,
  remove_group, remove_node, rename_port, reuse, send, shown, size_petals, tess, ungroup, unlink,
  via,
}
import ./patch { Patch }
import ./view { GroupView }

// Bo renames a port, which changes no wire and no shape.
fn Patch.rename(edit self, group: GroupId, port: Str, name: Str) {
  before = copy self
  receipt = send(edit self, bo, rename_port(group, port, name))
  expect receipt == "\{}"
  expect @wires == before.wires and shown(self).shapes == shown(before).shapes
}

fn Patch.shown_group(self, id: GroupId) -> GroupView {
  shown(self).groups.first_where(it => it.id == id) else panic("the group isn't shown")
}

fn Patch.inputs(self, group: GroupId) -> List<Text> {
  @shown_group(group).inputs.map(it => copy it.name)
}

// Each circle's radius, and how far it is from the origin.
fn Patch.petals(self) -> List<(F64, F64)> {
  circles(self).map(it => (F64(it.radius), it.center.x.hypot(it.center.y).round()))
}

// Group 1's inputs are the ring's `radius_1` and the circle's `radius_2`.
fn two_port_flower() -> Patch {
  var patch = flower()
  _ = send(edit patch, ann, size_petals())
  patch
}

test "a renamed port keeps its place, its type, its wire and its node" {
  var patch = two_port_flower()
  patch.rename(1, "radius_1", "spread")
  expect patch.revision == 8 and patch.inputs(1) == ["spread", "radius_2"]
  expect json.encode(patch.shown_group(1).inputs[0])
    == `{"name":"spread","type":"number","inner":{"node":2,"port":"radius"}}`
  expect via(patch, 2) == "1.spread"
  expect patch.petals() == List.filled(4, (30.0, 30.0))
}

test "a wire reaches a renamed port by its new name, or late by an earlier one" {
  var patch = two_port_flower()
  patch.rename(1, "radius_1", "wide")
  patch.rename(1, "wide", "spread")
  _ = send(edit patch, ann, disconnect(2))
  _ = send(edit patch, bo, `{"op":"add_node","kind":"number","values":{"value":{"number":80}}}`)
  port = on(1, each("spread", "wide", "radius_1"))
  expect send(edit patch, bo, connect(at(4), port)) == `{"wire":4}`
  expect via(patch, 4) == "1.spread"
  expect patch.petals() == List.filled(4, (30.0, 80.0))

  _ = send(edit patch, bo, add_node("color"))
  expect send(edit patch, bo, connect(at(5), port)).contains(`"reason":"wrong_type"`)
}

test "a name is taken only if it's exactly another port's" {
  var patch = two_port_flower()
  patch.rename(1, "radius_1", "spread")
  expect patch.rename(1, "radius_2", "spread") fails :name_taken
  patch.rename(1, "radius_2", "Spread")
  patch.rename(1, "spread", "spread")
  expect patch.revision == 10 and patch.inputs(1) == ["spread", "Spread"]
}

test "renaming a port to the name that it has only changes the revision" {
  var patch = two_port_flower()
  before = copy patch
  patch.rename(1, "radius_1", "radius_1")
  expect patch.groups == before.groups
}

test "an output can be renamed, but not to an input's name" {
  var patch = two_port_flower()
  _ = send(edit patch, ann, add_node("square"))
  _ = send(edit patch, ann, connect(at(2), at(4, "center")))
  expect patch.rename(1, "out_3", "radius_2") fails :name_taken
  patch.rename(1, "out_3", "petal tips")
  expect patch.shown_group(1).outputs.map(it => copy it.name) == ["petal tips"]

  _ = send(edit patch, ann, add_node("line"))
  expect send(edit patch, ann, connect(on(1, "petal tips"), at(5, "to"))) == `{"wire":5}`
  shapes = shown(patch).shapes
  lines = shapes.filter_map(it => if it is :line(line) { line } else { none })
  expect lines.size == 4 and lines.all(line => line.from.x == 0 and line.from.y == 0)
  expect lines.map(line => line.to)
    == shapes.filter_map(it => if it is :circle(circle) { circle.center } else { none })
}

test "only later copies have a port's new name" {
  var patch = two_port_flower()
  _ = send(edit patch, bo, linked_reuse(1))
  patch.rename(1, "radius_1", "spread")
  _ = send(edit patch, bo, reuse(1))
  _ = send(edit patch, bo, linked_reuse(1))
  expect patch.inputs(2) == ["radius_1", "radius_2"]
  expect patch.inputs(3) == ["spread", "radius_2"] and patch.inputs(4) == ["spread", "radius_2"]
}

test "the groups inside and around a group keep their own names" {
  var patch = two_port_flower()
  _ = send(edit patch, ann, fold([], [1]))
  patch.rename(2, "radius_1", "size")
  expect via(patch, 2) == "2.size 1.radius_1"
  patch.rename(1, "radius_2", "size")
  expect patch.inputs(1) == ["radius_1", "size"] and patch.inputs(2) == ["size", "radius_2"]

  _ = send(edit patch, bo, reuse(2))
  expect patch.inputs(4) == ["radius_1", "size"] and patch.inputs(3) == ["size", "radius_2"]
}

test "a port of an ungrouped group can be renamed" {
  var patch = two_port_flower()
  _ = send(edit patch, ann, ungroup(1))
  patch.rename(1, "radius_2", "petal")
  expect send(edit patch, bo, connect(at(1), on(1, each("petal", "radius_2"))))
    == `{"wire":4,"problem":{"reason":"duplicate","rival":3}}`
  expect patch.rename(1, "radius_1", each("petal", "radius_2")) fails :name_taken

  _ = send(edit patch, bo, reuse(1))
  expect patch.inputs(2) == ["radius_1", "petal"]
}

test "a renaming is refused for its group first, and then for its port" {
  var patch = two_port_flower()
  expect patch.rename(9, "width", "radius_2") fails :no_such_group
  expect patch.rename(1, "width", "radius_2") fails :no_such_port

  if each(false, true) { _ = send(edit patch, ann, ungroup(1)) }
  _ = send(edit patch, ann, remove_node(2))
  expect patch.rename(1, "radius_1", each("spread", "radius_2")) fails :no_such_port
}

test "a port's earlier name stays its own, and a late renaming reaches it" {
  var patch = two_port_flower()
  patch.rename(1, "radius_1", "wide")
  patch.rename(1, "radius_1", "spread")
  expect patch.inputs(1) == ["spread", "radius_2"]

  earlier = each("radius_1", "wide")
  expect patch.rename(1, "radius_2", earlier) fails :name_taken
  patch.rename(1, "spread", earlier)
  expect patch.inputs(1) == [earlier, "radius_2"]
}

test "a copy has none of its original's earlier names" {
  var patch = two_port_flower()
  patch.rename(1, "radius_1", "spread")
  _ = send(edit patch, bo, reuse(1))
  expect send(edit patch, bo, connect(at(1), on(2, "radius_1"))).contains("no_such_port")
  patch.rename(2, "radius_2", "radius_1")
  expect patch.inputs(2) == ["spread", "radius_1"]
}

test "a new port skips the names that members have used" {
  var patch = two_port_flower()
  patch.rename(1, "radius_1", "count_3")
  patch.rename(1, "count_3", "count_4")
  patch.rename(1, "radius_2", "count_{Int.max_value()}")
  _ = send(edit patch, bo, connect(at(1), at(2, "count")))
  expect patch.inputs(1) == ["count_4", "count_{Int.max_value()}", "count_5"]
}

test "a copy's new port skips a name that came from its original" {
  var patch = two_port_flower()
  patch.rename(1, "radius_1", "count_3")
  _ = send(edit patch, bo, reuse(1))
  _ = send(edit patch, bo, connect(at(1), at(4, "count")))
  expect patch.inputs(2) == ["count_3", "radius_2", "count_4"]
}

test "a wire that was sent to a name before any port had it is never placed" {
  var patch = two_port_flower()
  _ = send(edit patch, ann, disconnect(2))
  unplaced = `{"wire":4,"problem":{"reason":"no_such_port"}}`
  expect send(edit patch, bo, connect(at(1), on(1, "spread"))) == unplaced
  patch.rename(1, "radius_1", "spread")
  expect send(edit patch, tess, choose(4)) == unplaced
}

test "the names of a removed node's port stay taken, and reach nothing" {
  var patch = two_port_flower()
  name: Name = each("radius_1", "spread")
  patch.rename(1, "radius_1", name)
  _ = send(edit patch, ann, remove_node(2))
  expect patch.rename(1, "radius_2", each(name, "radius_1")) fails :name_taken
  expect patch.rename(1, name, "petal") fails :no_such_port
  expect send(edit patch, bo, connect(at(1), on(1, name))).contains("no_such_port")

  // No port has had this one, though it has the same number.
  patch.rename(1, "radius_2", "center_1")
}

test "a group from before names were kept gives out none that a lost port could have had" {
  ring = Terminal { node: 2, port: "radius" }
  circle = Terminal { node: 3, port: "radius" }
  ports = Map.of_pairs([(ring, Text("radius_2")), (circle, Text("radius_3"))])
  var group = Group { name: "flower", parent: none, ports, last_port: 3 }
  for name in ["petal_1", "radius_01", "radius_0", "radius_4", "size_2", "size_3", "radius_2"] {
    group.rename_port(ring, name)
  }

  group.close_ports(Set.of([circle.node]))
  group.rename_port(ring, "center_3")
  expect group.rename_port(
    ring,
    each("radius_1", "center_1", "out_1", "radius_3"),
  ) fails :name_taken
}

test "copying and removing doesn't grow a group forever, and frees no name" {
  var patch = two_port_flower()
  patch.rename(1, "radius_1", "spread")
  _ = send(edit patch, ann, fold([3]))
  patch.rename(1, "spread", "center_150")
  var gone = List<Text>()
  for group in 3..163 {
    // The copy's wire from the number needs a port on group 1.
    _ = send(edit patch, bo, linked_reuse(2))
    gone.push(patch.inputs(1)[2])
    _ = send(edit patch, bo, remove_group(GroupId(group)))
  }

  // The one more is `radius_150`, whose number alone wouldn't show that it's taken.
  expect patch.groups.all[1].kept_names.size == max_names_kept_whole + 1
  for name in gone + ["center_160"] { expect patch.rename(1, "radius_2", name) fails :name_taken }
  patch.rename(1, "radius_2", "center_3")
}

// Group 2 holds group 1, which holds 200 circles. Each has a port for every input, and those of
// group 2 have been renamed `p1` to `p600`, which makes 1,200 kept names.
fn named_circles() -> Patch {
  var patch = Patch("Circles")
  for kind in ["point", "number", "color"] + List.filled(200, "circle") {
    _ = make(edit patch, add_node(kind))
  }

  circles = List.filled_by(200, i => NodeId(i + 4))
  for circle in circles {
    for i, input in ["center", "radius", "color"] {
      _ = make(edit patch, connect(at(NodeId(i + 1)), at(circle, input)))
    }
  }

  _ = make(edit patch, fold(circles))
  _ = make(edit patch, fold([], [1]))
  for i, port in patch.inputs(2) { _ = make(edit patch, rename_port(2, port, "p{i + 1}")) }
  patch
}

// Reuses a group, and removes the copy's inner group. That leaves the copy with just its names.
fn Patch.add_hollow_copy(edit self, original: GroupId) -> GroupId {
  group = make(edit self, reuse(original)).group else panic("it's a group")
  _ = make(edit self, remove_group(group + 1))
  group
}

test "a reuse or a renaming may add the 20,000th kept name, and no more" {
  var patch = named_circles()
  for _ in 0..31 { _ = patch.add_hollow_copy(2) }
  expect send(edit patch, ann, reuse(2)) fails :too_many_names

  for n in 0..200 { _ = make(edit patch, rename_port(2, "p1", "q{n}")) }
  expect patch.rename(2, "p1", "one more") fails :too_many_names
  patch.rename(2, "p1", "q7")

  _ = send(edit patch, ann, remove_group(3))
  expect send(edit patch, ann, reuse(2)) == `{"group":65}`
}

test "an ungrouped group's kept names count toward what's remembered" {
  set_time_limit(2m)
  var patch = named_circles(), copies = List<GroupId>()
  for _ in 0..300 {
    group = patch.add_hollow_copy(2)
    _ = make(edit patch, ungroup(group))
    copies.push(group)
  }

  _ = make(edit patch, unlink(copies[300 - 16]))
  expect make(edit patch, unlink(copies[300 - 17])) fails :no_such_group
}

expect "{Refusal.too_many_names.message}".contains("removing groups makes room")

// Adds names to a port until the patch has this much room for more.
fn Patch.leave_room_for_names(edit self, group: GroupId, port: Name, room: Int) {
  while 20_000 - @groups.count_names() > room {
    _ = make(edit self, rename_port(group, port, "r{@revision}"))
  }
}

// As `named_circles`, with 31 hollow copies, and room for this many more names.
fn crowded_circles(room: Int) -> Patch {
  var patch = named_circles()
  for _ in 0..31 { _ = patch.add_hollow_copy(2) }
  patch.leave_room_for_names(2, "p1", room)
  patch
}

test "a port's first renaming needs room for two names, and its other refusals come first" {
  var patch = crowded_circles(1)
  expect patch.rename(1, "center_1", "spread") fails :too_many_names
  patch.rename(1, "center_1", "center_1")
  patch.rename(2, "p2", "last")
  expect patch.rename(2, "p2", "p3") fails :name_taken
  expect patch.rename(2, "p601", "new") fails :no_such_port

  _ = send(edit patch, ann, reuse(1))
  expect send(edit patch, ann, reuse(2)) fails :too_many_nodes
}

test "a reuse needs room for its inner groups' names, and a late one only for those that it copies" {
  var patch = crowded_circles(0)
  _ = send(edit patch, ann, remove_group(3))
  _ = send(edit patch, ann, fold([4]))
  patch.rename(65, "center_1", "spread")
  _ = send(edit patch, ann, remove_group(5))
  patch.leave_room_for_names(2, "p1", 600)
  expect send(edit patch, ann, reuse(2)) fails :too_many_names

  // Its names still count once it's ungrouped.
  _ = send(edit patch, ann, ungroup(2))
  patch.leave_room_for_names(2, "p1", 597)
  expect send(edit patch, ann, reuse(2)) fails :too_many_names
  _ = send(edit patch, ann, remove_node(5))
  _ = send(edit patch, ann, remove_group(7))
  patch.leave_room_for_names(2, "p1", 597)
  _ = send(edit patch, ann, reuse(2))
  expect patch.groups.count_names() == 20_000
}

test "a patch that's past the limit on kept names takes any edit that needn't be refused" {
  var patch = crowded_circles(0)

  // This copy has no chosen names, but it keeps those of its removed ports.
  _ = send(edit patch, ann, reuse(1))
  _ = send(edit patch, ann, remove_node(6404))
  expect patch.groups.all[65].kept_names.size == 3
  _ = send(edit patch, ann, remove_node(4))
  _ = send(edit patch, ann, fold([5]))
  _ = send(edit patch, ann, linked_reuse(66))
  patch.rename(2, "p4", "center_4")
  expect patch.rename(2, "p4", "new") fails :too_many_names
}

test "a group that's too much to remember is forgotten as it's ungrouped" {
  names = each(9_999, 10_000)
  kept_names = Map.of(List.filled_by(names, n => n), n => ("{n}", Terminal { node: 1, port: "a" }))
  all = Map.of_pairs([(GroupId(1), Group { name: "g", parent: none, kept_names })])
  var groups = Groups { all, last_group: 1 }
  groups.unfold(1)
  expect (groups.find(1) is none) == (names == 10_000)
}
