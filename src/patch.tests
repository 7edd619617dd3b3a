import ./drawing
import ./edits { AddNode, Connect, SetValues }
import ./problems { Mismatch, Rival }

const ann = Editor { id: "ann", role: :student }
const bo = Editor { id: "bo", role: :student }

// A patch in which Ann has added these nodes, numbered from 1.
fn patch_of(nodes: [Kind]) -> Patch {
  var patch = Patch("Test")
  for kind in nodes { _ = patch.apply(ann, :add_node(AddNode { kind })) }
  patch
}

fn at(node: NodeId, port: edits.Name = "out") -> End { End { node, port } }

// Returns the wire's problem.
fn Patch.wire(edit self, editor: Editor, from: End, to: End) -> Problem? {
  @apply(editor, :connect(Connect { from, to })).problem
}

fn Patch.set(edit self, node: NodeId, input: Str, x: F64) {
  _ = @apply(bo, :set(SetValues { node, values: Map.of_pairs([(Text(input), Value.number(x))]) }))
}

fn Patch.radii(self) -> List<F64> {
  drawing.draw(@circuit).shapes
    .filter_map(shape => if shape is :circle(c) { c.radius } else { none })
}

test "a value has to suit its input, and leaves the node's others alone" {
  var patch = patch_of([:add, :circle])
  expect patch.set(2, "center", 1) fails :wrong_type
  expect patch.set(2, "size", 1) fails :no_such_input
  expect patch.set(3, "radius", 1) fails :no_such_node

  patch.set(1, "a", 3)
  patch.set(1, "b", 4)
  patch.set(2, "radius", 5)
  expect patch.radii() == [5]
  expect patch.wire(ann, at(1), at(2, "radius")) is none
  expect patch.radii() == [7]
}

test "a wire that can't be placed is kept with its reason, and doesn't change the drawing" {
  var patch = patch_of([:number, :number, :circle])
  patch.set(1, "value", 4)
  expect patch.wire(ann, at(1), at(3, "radius")) is none
  _ = patch.wire(bo, at(2), at(3, "radius"))
  _ = patch.wire(bo, at(2), at(3, "color"))
  _ = patch.wire(bo, at(2), at(2, "value"))
  _ = patch.wire(bo, at(9), at(2, "value"))
  expect patch.wires.map((_, wire) => wire.problem) == [
    none,
    :competing(Rival { rival: 1 }),
    :wrong_type(Mismatch { gives: :number, takes: :color }),
    :makes_loop,
    :no_such_node,
  ]

  expect patch.radii() == [4]
}

test "a patch has at most 500 nodes and 2,000 wires" {
  var patch = patch_of(List.filled(500, Kind.add))
  expect patch.apply(ann, :add_node(AddNode { kind: :add })) fails :too_many_nodes
  for _ in 0..2_000 { _ = patch.wire(ann, at(1), at(2, "a")) }
  expect patch.wire(ann, at(1), at(2, "b")) fails :too_many_wires
}
