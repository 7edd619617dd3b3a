import json
import ./drawing
import ./edits { AddNode, Connect, NewGroup, OneGroup, OneNode, OneWire, Reuse, SetValues }
import ./problems { Mismatch, Rival }

const tess = Editor { id: "tess", role: :tutor }
const ann = Editor { id: "ann", role: :student }
const bo = Editor { id: "bo", role: :student }

// A patch in which Ann has added these nodes, numbered from 1.
fn patch_of(nodes: [Kind]) -> Patch {
  var patch = Patch("Test")
  for kind in nodes { _ = patch.apply(ann, :add_node(AddNode { kind })) }
  patch
}

fn at(node: NodeId, port: edits.Name = "out") -> End { End { node, port } }

// Returns the wire's problem.
fn Patch.wire(edit self, editor: Editor, from: End, to: End) -> Problem? {
  @apply(editor, :connect(Connect { from, to })).problem
}

fn Patch.set(edit self, node: NodeId, input: Str, x: F64) {
  _ = @apply(bo, :set(SetValues { node, values: Map.of_pairs([(Text(input), Value.number(x))]) }))
}

fn Patch.radii(self) -> List<F64> {
  drawing.draw(@circuit).shapes
    .filter_map(shape => if shape is :circle(c) { c.radius } else { none })
}

test "a value has to suit its input, and leaves the node's others alone" {
  var patch = patch_of([:add, :circle])
  expect patch.set(2, "center", 1) fails :wrong_type
  expect patch.set(2, "size", 1) fails :no_such_input
  expect patch.set(3, "radius", 1) fails :no_such_node

  patch.set(1, "a", 3)
  patch.set(1, "b", 4)
  patch.set(2, "radius", 5)
  expect patch.radii() == [5]
  expect patch.wire(ann, at(1), at(2, "radius")) is none
  expect patch.radii() == [7]
}

test "a wire that can't be placed is kept with its reason, and doesn't change the drawing" {
  var patch = patch_of([:number, :number, :circle])
  patch.set(1, "value", 4)
  expect patch.wire(ann, at(1), at(3, "radius")) is none
  _ = patch.wire(bo, at(2), at(3, "radius"))
  _ = patch.wire(bo, at(2), at(3, "color"))
  _ = patch.wire(bo, at(2), at(2, "value"))
  _ = patch.wire(bo, at(9), at(2, "value"))
  expect patch.problems() == [
    none,
    :competing(Rival { rival: 1 }),
    :wrong_type(Mismatch { gives: :number, takes: :color }),
    :makes_loop,
    :no_such_node,
  ]

  expect patch.radii() == [4]
}

test "a patch has at most 500 nodes and 2,000 wires" {
  var patch = patch_of(List.filled(500, Kind.add))
  expect patch.apply(ann, :add_node(AddNode { kind: :add })) fails :too_many_nodes
  for _ in 0..2_000 { _ = patch.wire(ann, at(1), at(2, "a")) }
  expect patch.wire(ann, at(1), at(2, "b")) fails :too_many_wires
}

fn Patch.problems(self) -> List<Problem?> { @wires.map((_, wire) => wire.problem) }

fn Patch.pick(edit self, editor: Editor, wire: WireId) -> Problem? {
  @apply(editor, :choose(OneWire { wire })).problem
}

// Wires 1, 2 and 3 offer a circle those radii. The first is Ann's, and the others are Bo's.
fn contested() -> Patch {
  var patch = patch_of([:number, :number, :number, :circle])
  for n in 1..=3 {
    patch.set(NodeId(n), "value", F64(n))
    _ = patch.wire(if n == 1 { ann } else { bo }, at(NodeId(n)), at(4, "radius"))
  }

  patch
}

fn overruled(rival: WireId) -> Problem? { :overruled(Rival { rival }) }

test "only the tutor chooses between competing wires, and may choose again" {
  var patch = contested()
  expect patch.pick(bo, 2) fails :not_tutor
  expect patch.pick(tess, 4) fails :no_such_wire
  expect patch.radii() == [1]

  expect patch.pick(tess, 2) is none
  expect patch.radii() == [2] and patch.problems() == [overruled(2), none, overruled(2)]
  expect patch.pick(tess, 1) is none
  expect patch.radii() == [1] and patch.problems() == [none, overruled(1), overruled(2)]
}

test "the tutor may choose the wire that's already placed" {
  var patch = contested()
  expect patch.pick(tess, 1) is none
  expect patch.problems() == [none, overruled(1), overruled(1)]
}

test "a chosen wire that would now make a loop leaves its rival in place" {
  var patch = patch_of([:number, :add, :add])
  _ = patch.wire(ann, at(1), at(3, "a"))
  _ = patch.wire(bo, at(2), at(3, "a"))
  _ = patch.wire(ann, at(3), at(2, "a"))
  expect patch.pick(tess, 2) == :makes_loop
  expect patch.problems() == [none, :makes_loop, none]
}

test "a student can't win an input by removing someone else's wire or node" {
  var patch = contested()
  expect patch.apply(bo, :disconnect(OneWire { wire: 1 })) fails :not_author
  expect patch.apply(bo, :remove_node(OneNode { node: 1 })) fails :not_author
  expect patch.radii() == [1]
}

test "a waiting wire still needs the tutor once its rival has gone" {
  var patch = contested()
  _ = patch.apply(each(ann, tess), :disconnect(OneWire { wire: 1 }))
  expect patch.radii() == [10] and patch.wires.keys() == [2, 3]
  expect patch.pick(tess, 3) is none and patch.radii() == [3]
}

test "a removed node's wires are kept, and its id isn't used again" {
  var patch = contested()
  _ = patch.apply(each(ann, tess), :remove_node(OneNode { node: 4 }))
  expect patch.problems() == [:node_removed, :node_removed, :node_removed]
  expect patch.apply(ann, :add_node(AddNode { kind: :circle })).node == 5
  expect patch.pick(tess, 1) == :no_such_node
}

fn Patch.fold(edit self, nodes: [NodeId], groups: [GroupId] = []) -> GroupId? {
  @apply(ann, :group(NewGroup { name: "g", nodes: copy nodes, groups: copy groups })).group
}

fn Patch.unfold(edit self, group: GroupId) { _ = @apply(ann, :ungroup(OneGroup { group })) }

// The ports that a wire passes through, as in "1.out_2 2.a_1".
fn Patch.via(self, wire: WireId) -> Text {
  @groups.route(@circuit.links[wire]).map(((group, port)) => "{group}.{port}").join(" ")
}

// A number, 1, feeds the sum 2, which feeds the sum 3, which is the radius of the circle 4.
fn chain() -> Patch {
  var patch = patch_of([:number, :add, :add, :circle])
  patch.set(1, "value", 5)
  _ = patch.wire(ann, at(1), at(2, "a"))
  _ = patch.wire(ann, at(2), at(3, "a"))
  _ = patch.wire(ann, at(3), at(4, "radius"))
  patch
}

test "a group gets a port for each wire that crosses its boundary" {
  var patch = chain()
  expect patch.fold([2, 3]) == 1
  expect [patch.via(1), patch.via(2), patch.via(3)] == ["1.a_1", "", "1.out_2"]
  expect patch.radii() == [5]
  patch.unfold(1)
  expect [patch.via(1), patch.via(2), patch.via(3)] == ["", "", ""]
  expect patch.radii() == [5]
}

test "a late wire passes through each new boundary, if its types agree" {
  var patch = chain()
  _ = patch.fold([1])
  _ = patch.fold([3])
  _ = patch.fold([4], [2])
  expect patch.wire(bo, at(1), at(4, "color")) is some(:wrong_type(_))
  expect patch.wire(bo, at(1), at(3, "b")) is none
  expect patch.via(5) == "1.out_1 3.b_2 2.b_3" and patch.radii() == [10]

  patch.unfold(2)
  expect patch.via(5) == "1.out_1 3.b_2" and patch.groups.homes.get(3) == 3
}

test "a wire may leave a group and come back, but a loop is found through any boundary" {
  var patch = chain()
  _ = patch.fold([1, 3])
  expect [patch.via(1), patch.via(2)] == ["1.out_1", "1.a_2"]
  expect patch.wire(bo, at(3), at(2, "b")) == :makes_loop
}

test "a late group that overlaps another takes in all of it" {
  var patch = chain()
  _ = patch.fold([1, 2])
  expect patch.fold([2, 3]) == 2
  expect patch.groups.all[1].parent == 2
  expect patch.groups.homes == Map.of_pairs([(1, 1), (2, 1), (3, 2)])
}

test "a group needs members that exist, and is at most 8 deep" {
  var patch = chain()
  expect patch.fold([]) fails :empty_group
  expect patch.fold([1, 9]) fails :no_such_node
  expect patch.fold([1], [9]) fails :no_such_group
  for _ in 0..8 { _ = patch.fold([1]) }
  expect patch.fold([1]) fails :too_deep
  expect patch.fold([2], [each(GroupId(1), GroupId(8))]) fails :too_deep
  expect patch.fold([2]) == 9
}

fn on(group: GroupId, port: edits.Name) -> End { End { group, port } }

test "a wire to a group's port reaches the node behind it, even once that's been ungrouped" {
  var patch = chain()
  _ = patch.fold([2])
  _ = patch.apply(ann, :disconnect(OneWire { wire: 1 }))
  if each(false, true) { patch.unfold(1) }
  if each(false, true) { _ = patch.fold([2, 3]) }

  expect patch.wire(bo, at(1), on(1, "a_1")) is none
  expect patch.wire(bo, on(1, "out_2"), at(3, "b")) is none
  expect patch.wires[4].to == at(2, "a") and patch.wires[5].from == at(2)
  expect patch.radii() == [10]
}

test "a group's port is checked like the node's own" {
  var patch = chain()
  _ = patch.fold([2, 3])
  expect patch.wire(bo, at(1), on(1, "a_1")) == :duplicate(Rival { rival: 1 })
  expect patch.wire(bo, on(1, "out_2"), on(1, "a_1")) == :makes_loop
  expect patch.wire(bo, on(1, "a_1"), at(3, "b")) == :no_such_output
  expect patch.wire(bo, at(1), on(1, "out_2")) == :no_such_input
  expect patch.wire(bo, at(1), on(1, "a_9")) == :no_such_port
  expect patch.wire(bo, at(1), on(9, "a_1")) == :no_such_group
  expect patch.pick(tess, 9) == :no_such_group and patch.wires[9].to == on(9, "a_1")
}

test "a removed node's port isn't given to another node" {
  var patch = chain()
  _ = patch.fold([2, 3])
  _ = patch.apply(ann, :remove_node(OneNode { node: 2 }))
  expect patch.wire(ann, at(1), at(3, "a")) is none
  expect patch.wire(bo, at(1), on(1, "a_1")) == :no_such_port
}

test "a late node goes where its group's members went" {
  var patch = chain()
  _ = patch.fold([1, 2, 3])
  _ = patch.fold([1, 2])
  _ = patch.fold([1])
  patch.unfold(3)
  patch.unfold(2)
  patch.unfold(2)  // Someone else did it too.
  _ = patch.apply(bo, :add_node(AddNode { kind: :add, group: 3 }))
  expect patch.groups.homes.get(5) == 1
}

test "a late group takes the nodes that an ungrouped member had" {
  var patch = chain()
  _ = patch.fold([1, 2])
  patch.unfold(1)
  _ = patch.apply(ann, :remove_node(OneNode { node: 1 }))
  expect patch.fold([3], [1]) == 2
  expect patch.groups.homes == Map.of_pairs([(2, 2), (3, 2)])
}

test "only the oldest ungrouped groups are forgotten" {
  var patch = patch_of(List.filled(499, Kind.add))
  for _ in 0..21 {
    patch.unfold(patch.fold(patch.circuit.nodes.keys()) else panic("it's a group"))
  }

  expect patch.groups.find(1) is none and patch.groups.find(2) is not none
}

fn Patch.copy_of(edit self, group: GroupId) -> GroupId? {
  @apply(bo, :reuse(Reuse { group })).group
}

test "a reused group has the same ports, and works on its own inputs" {
  var patch = chain()
  patch.set(2, "b", 100)
  _ = patch.fold([2, 3, 4])
  _ = patch.fold([3])
  expect patch.copy_of(1) == 3
  expect patch.radii() == [105, 100] and patch.groups.all[4].parent == 3
  expect [patch.via(4), patch.via(5)] == ["4.a_1", "4.out_2"]

  expect patch.wire(bo, at(1), on(3, "a_1")) is none
  patch.set(5, "b", 200)
  expect patch.radii() == [105, 205]
}

test "a late reuse copies the nodes that the group had" {
  var patch = chain()
  _ = patch.fold([2, 3, 4])
  patch.unfold(1)
  _ = patch.fold([1, 2])
  expect patch.copy_of(1) == 3
  expect patch.wire(bo, at(1), on(3, "a_1")) is none and patch.radii() == [5, 5]
}

test "a reuse that doesn't fit adds nothing" {
  var patch = patch_of(List.filled(251, Kind.add))
  _ = patch.fold(patch.circuit.nodes.keys())
  before = copy patch
  expect patch.copy_of(1) fails :too_many_nodes
  expect patch == before
}

test "a reuse may add the 500th node" {
  var patch = patch_of(List.filled(250, Kind.add))
  _ = patch.fold(patch.circuit.nodes.keys())
  expect patch.copy_of(1) == 2 and patch.circuit.nodes.size == 500
}

test "a reuse may add the 2,000th wire, counting unplaced ones, and no more" {
  var patch = chain()
  _ = patch.fold([2, 3, 4])  // Two of the three wires are inside it.
  while patch.wires.size < 1_999 { _ = patch.wire(ann, at(1), at(2, "a")) }
  before = copy patch
  expect patch.copy_of(1) fails :too_many_wires
  expect patch == before

  _ = patch.apply(ann, :disconnect(OneWire { wire: 4 }))
  expect patch.copy_of(1) == 2 and patch.wires.size == 2_000
}

test "a late reuse is refused if its place has since sunk to the greatest depth" {
  var patch = chain()
  for _ in 0..8 { _ = patch.fold([1]) }
  patch.unfold(8)  // It was in 7, which now goes one deeper.
  expect patch.fold([], [1]) == 9
  before = copy patch
  expect patch.copy_of(8) fails :too_deep
  expect patch == before

  expect patch.copy_of(7) == 10  // The copy of a group that's 8 deep goes beside it.
  patch.unfold(9)
  expect patch.copy_of(8) == 11 and patch.groups.all[11].parent == 7
}

test "a patch has at most 500 groups, counting inner ones but not ungrouped ones" {
  var patch = patch_of(List.filled(250, Kind.add))
  for node in patch.circuit.nodes.keys() + patch.circuit.nodes.keys() { _ = patch.fold([node]) }
  expect patch.groups.all.size == 500
  expect patch.fold([1]) fails :too_many_groups

  // Group 1 holds group 251, so its copy needs room for two.
  patch.unfold(500)
  before = copy patch
  expect patch.copy_of(1) fails :too_many_groups
  expect patch == before

  patch.unfold(499)
  expect patch.copy_of(1) == 501 and patch.groups.all.size == 500
  expect patch.copy_of(500) fails :too_many_groups
}

test "removing a group takes its nodes and inner groups, and keeps their wires" {
  var patch = chain()
  _ = patch.fold([2, 3])
  _ = patch.fold([3])
  expect patch.apply(bo, :remove_group(OneGroup { group: 1 })) fails :not_author
  _ = patch.apply(ann, :remove_group(OneGroup { group: 1 }))
  expect patch.groups.all.is_empty() and patch.circuit.nodes.keys() == [1, 4]
  expect patch.problems() == [:node_removed, :node_removed, :node_removed]
}

test "a late removal leaves an ungrouped group's nodes alone" {
  var patch = chain()
  _ = patch.fold([2, 3])
  patch.unfold(1)
  expect patch.apply(ann, :remove_group(OneGroup { group: 1 })) fails :ungrouped
}

test "one edit makes room in a patch that removed copies have filled with dead wires" {
  var patch = patch_of(List.filled(21, Kind.add))
  for n in 1..=20 { _ = patch.wire(ann, at(NodeId(n)), at(NodeId(n + 1), "a")) }
  _ = patch.fold(patch.circuit.nodes.keys())
  for _ in 0..99 {
    group = patch.copy_of(1) else panic("it's a group")
    _ = patch.apply(bo, :remove_group(OneGroup { group }))
  }

  expect patch.wire(tess, at(1), at(2, "b")) fails :too_many_wires
  receipt = patch.apply(tess, json.decode<Edit>(`{"op":"clear_unplaced"}`))
  expect json.encode(receipt) == `{"cleared":1980}`
  expect patch.wires.size == 20 and patch.circuit.links.size == 20
  expect patch.apply(tess, :connect(Connect { from: at(1), to: at(2, "b") }))
    == Receipt { wire: 2001 }
}

expect "{Refusal.too_many_wires.message}".contains("clear_unplaced")
