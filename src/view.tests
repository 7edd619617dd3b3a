// Compares what members see with a slow model that's written from SPEC.md and NOTES.md. The model
// has no groups, since they mustn't affect what becomes of a wire or what's drawn.
import sim
import ./edits { AddNode, Connect, Edit, NewGroup, OneGroup, OneNode, OneWire, Refusal, SetValues }
import ./patch { Editor }

type ModelNode { kind: Kind, values: Map<Text, F64> = Map() }
type ModelWire { from: NodeId, to: NodeId, input: Text, reason: Text = "" }

type Model { nodes: Map<NodeId, ModelNode> = Map(), wires: Map<WireId, ModelWire> = Map() }

// The test only uses sums, points and circles.
table takes(kind: Kind, input: Str) -> Str? {
  :add    | "a" or "b" => "number"
  :point  | "x"        => "number"
  :circle | "radius"   => "number"
  :circle | "center"   => "point"
  _       | _          => none
}

fn Model.feeds(self, from: NodeId, to: NodeId) -> Bool {
  from == to
    or @wires.any((_, wire) => wire.reason == "" and wire.from == from and @feeds(wire.to, to))
}

fn Model.holder(self, node: NodeId, input: Str) -> WireId? {
  @wires
    .filter((_, wire) => wire.reason == "" and wire.to == node and wire.input == input)
    .keys()
    .first()
}

// Returns "" if the wire can be placed.
fn Model.reason(self, wire: ModelWire) -> Text {
  source = @nodes.get(wire.from) else return "no_such_node"
  target = @nodes.get(wire.to) else return "no_such_node"
  if source.kind is :circle { return "no_such_output" }
  wanted = takes(target.kind, wire.input) else return "no_such_input"
  if (wanted == "point") != (source.kind is :point) { return "wrong_type" }
  if @feeds(wire.to, wire.from) { return "makes_loop" }
  holder = @holder(wire.to, wire.input) else return ""
  if @wires[holder].from == wire.from { "duplicate" } else { "competing" }
}

fn Model.choose(edit self, id: WireId) {
  wire = @wires[id]
  reason = @reason(wire)
  if reason is not "" | "duplicate" | "competing" {
    @wires[id].reason = reason
    return
  }

  for _, edit other in @wires {
    is_rival = other.to == wire.to and other.input == wire.input
    if is_rival and other.reason is "" | "competing" { other.reason = "overruled" }
  }

  @wires[id].reason = ""
}

fn Model.remove_node(edit self, id: NodeId) {
  @nodes.swap_remove(id)
  for _, edit wire in @wires {
    if (wire.from == id or wire.to == id) and wire.reason is "" | "competing" {
      wire.reason = "node_removed"
    }
  }
}

// Copies these nodes, and the placed wires between them.
fn Model.copy_nodes(edit self, copies: Map<NodeId, NodeId>, seen: PatchView) {
  for id, new_id in copies { @nodes[new_id] = @nodes[id] }
  inner = @wires.values()
    .filter(wire => wire.reason == "" and copies.has(wire.from) and copies.has(wire.to))
  for wire in inner {
    (from, to) = (copies[wire.from], copies[wire.to])
    made = seen.wires.first_where(it => it.to.node == to and it.to.port == wire.input)
    @wires[made?.id else panic("a wire wasn't copied")] = ModelWire { from, to, input: wire.input }
  }
}

// The number at an input, or the x of the point there.
fn Model.value(self, node: NodeId, input: Str, default: F64 = 0) -> F64 {
  holder = @holder(node, input) else return @nodes[node].values.get(input) else default
  source = @wires[holder].from
  if @nodes[source].kind is :point {
    @value(source, "x")
  } else {
    @value(source, "a") + @value(source, "b")
  }
}

fn Model.expect_same(self, seen: PatchView) {
  var reasons = Map.of(seen.wires, wire => (wire.id, Text("")))
  for wire in seen.unplaced {
    reasons[wire.id] = json.parse(json.encode(wire.problem)).at("reason").text()
  }

  expect reasons == Map.of_pairs(@wires.map((id, wire) => (id, copy wire.reason)))
  for wire in seen.wires {
    expected = @wires[wire.id]
    expect wire.from.node == expected.from
      and wire.to.node == expected.to
      and wire.to.port == expected.input
  }

  circles = @nodes.filter((_, node) => node.kind is :circle).keys().sorted()
  drawn = seen.shapes.filter_map(shape => if shape is :circle(c) {
    (F64(c.center.x), F64(c.radius))
  } else {
    none
  })

  expect drawn == circles.map(id => (@value(id, "center"), @value(id, "radius", 10)))
}

fn PatchView.group(self, id: GroupId) -> GroupView {
  @groups.first_where(group => group.id == id) else panic("a group is missing")
}

// The groups around a node, from the inside out.
fn PatchView.around(self, node: NodeId?) -> List<GroupId> {
  var found = List<GroupId>(), next = @nodes.first_where(it => it.id == node)?.group
  while next is some(id) {
    found.push(id)
    next = @group(id).group
  }

  found
}

// Each wire passes through a port of its own ends on just the boundaries that are between them.
fn PatchView.expect_routed(self) {
  for wire in @wires {
    (sources, targets) = (@around(wire.from.node), @around(wire.to.node))
    exits = sources.filter(id => not targets.has(id))
    expect wire.via.map(step => step.group)
      == exits + targets.reversed().filter(id => not sources.has(id))
    for at, step in wire.via {
      group = @group(step.group)
      (ports, end) = if at < exits.size {
        (group.outputs, wire.from)
      } else {
        (group.inputs, wire.to)
      }

      expect ports.filter(port => port.name == step.port).map(port => some(port.inner))
        == [end.terminal()]
    }
  }
}

// What the editors remember from earlier revisions, and may still name.
type Memory {
  nodes: List<NodeId> = [],
  // The nodes in each group, when it was last seen.
  groups: Map<GroupId, List<NodeId>> = Map(),
  ports: Map<(GroupId, Text), Terminal> = Map(),
}

fn Memory.learn(edit self, seen: PatchView) {
  for node in seen.nodes { _ = @nodes.push_unique(node.id) }
  for group in seen.groups {
    @groups[group.id] = seen.nodes.map(it => it.id).filter(id => seen.around(id).has(group.id))
    for port in group.inputs + group.outputs { @ports[(group.id, port.name)] = port.inner }
  }
}

// Names a terminal by a port that it has ever had, if there is one.
fn Memory.end(self, model: Model, terminal: Terminal) -> End {
  ports = @ports.filter((_, inner) => inner == terminal).keys()
  if ports.is_empty() or not model.nodes.has(terminal.node) {
    return End { node: terminal.node, port: terminal.port }
  }

  (group, port) = sim.one_of(ports)
  End { group, port }
}

const tutor = Editor { id: "tess", role: :tutor }
const input_names: List<Text> = ["a", "b", "a", "b", "x", "radius", "center"]

// What a step is about. Any of them may be missing from the patch.
data Targets { node: NodeId, other: NodeId, group: GroupId, wire: WireId }

fn take_step(edit patch: Patch, edit model: Model, memory: Memory, targets: Targets) {
  Targets { node, other, group, wire } = targets
  members = (memory.groups.get(group) else []).filter(id => model.nodes.has(id))
  match Sim.below(20) {
    0 => {
      kind = sim.one_of([Kind.add, Kind.point, Kind.circle])
      id = patch.apply(tutor, :add_node(AddNode { kind, group })).node else panic("it's a node")
      model.nodes[id] = ModelNode { kind }
    }
    1 | 2 => {
      (input, x) = (sim.one_of(["a", "b", "x"]), F64(Sim.below(100)))
      values = Map.of_pairs([(Text(input), Value.number(x))])
      _ = patch.apply(tutor, :set(SetValues { node, values }))
      model.nodes[node].values[input] = x
    }
    3 => if Sim.below(3) == 0 {
      _ = patch.apply(tutor, :remove_node(OneNode { node }))
      model.remove_node(node)
    }
    4 => {
      _ = patch.apply(tutor, :disconnect(OneWire { wire }))
      model.wires.swap_remove(wire)
    }
    5 | 6 => {
      _ = patch.apply(tutor, :choose(OneWire { wire }))
      model.choose(wire)
    }
    7 | 8 | 9 => {
      var new = NewGroup { name: "g", nodes: [node, other] }
      if memory.groups.has(group) and Sim.below(2) == 0 { new.groups.push(group) }
      made = patch.apply(tutor, :group(new)).group else panic("it's a group")
      seen = of(patch)
      expect (new.nodes + if new.groups.is_empty() { [] } else { members }).all(
        id => seen.around(id).has(made)
      )
    }
    10 | 11 => _ = patch.apply(tutor, :ungroup(OneGroup { group }))
    12 => if model.nodes.size < 16 {
      _ = patch.apply(tutor, :reuse(OneGroup { group }))
      seen = of(patch)
      added = seen.nodes.map(it => it.id).filter(id => not model.nodes.has(id))
      expect added.size == members.size
      model.copy_nodes(Map.of_pairs(List.filled_by(added.size, i => (members[i], added[i]))), seen)
    }
    else => {
      var new = ModelWire { from: other, to: node, input: sim.one_of(input_names) }
      from = memory.end(model, Terminal { node: new.from, port: "out" })
      to = memory.end(model, Terminal { node, port: new.input })
      id = patch.apply(tutor, :connect(Connect { from, to })).wire else panic("it's a wire")
      new.reason = model.reason(new)
      model.wires[id] = new
    }
  }
}

test "any mix of late edits agrees with the model" (_run: u8) {
  var patch = Patch("Test"), model = Model {}, memory = Memory {}
  for at, kind in [Kind.circle, :add, :add, :add, :add, :point, :add, :circle] {
    _ = patch.apply(tutor, :add_node(AddNode { kind }))
    model.nodes[NodeId(at + 1)] = ModelNode { kind }
  }

  memory.learn(of(patch))
  for _ in 0..100 {
    targets = Targets {
      node: sim.one_of(memory.nodes),
      other: sim.one_of(memory.nodes),
      group: GroupId(1 + Sim.below(memory.groups.size + 1)),
      wire: WireId(1 + Sim.below(model.wires.size + 1)),
    }

    before = copy patch
    take_step(edit patch, edit model, memory, targets) catch Refusal(refusal) {
      expect patch == before
      expect match refusal {
        :no_such_node => not model.nodes.has(targets.node) or not model.nodes.has(targets.other)
        :no_such_wire => not model.wires.has(targets.wire)
        :no_such_group => not memory.groups.has(targets.group)
        :no_such_input => true  // The step set a value that this kind of node doesn't have.
        :too_deep => of(patch).groups.size >= 8
        else => false
      }
    }

    seen = of(patch)
    model.expect_same(seen)
    seen.expect_routed()
    memory.learn(seen)
  }
}
