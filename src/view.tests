// Compares what members see with a slow model that's written from SPEC.md and NOTES.md. The model
// has no groups, since they mustn't affect what becomes of a wire or what's drawn.
import sim
import ./edits {
  AddNode, Connect, Edit, NewGroup, OneGroup, OneNode, OneWire, Receipt, Refusal, Reuse, SetValues,
}
import ./patch { Editor }

type ModelNode { kind: Kind, author: Text, values: Map<Text, F64> = Map() }

type ModelWire {
  author: Text,
  from: NodeId,
  to: NodeId,
  input: Text,
  reason: Text = "",
  lost_to: WireId? = none,
}

type Model { nodes: Map<NodeId, ModelNode> = Map(), wires: Map<WireId, ModelWire> = Map() }

// The test only uses sums, points and circles.
table takes(kind: Kind, input: Str) -> Str? {
  :add    | "a" or "b" => "number"
  :point  | "x"        => "number"
  :circle | "radius"   => "number"
  :circle | "center"   => "point"
  _       | _          => none
}

fn Model.feeds(self, from: NodeId, to: NodeId) -> Bool {
  from == to
    or @wires.any((_, wire) => wire.reason == "" and wire.from == from and @feeds(wire.to, to))
}

fn Model.holder(self, node: NodeId, input: Str) -> WireId? {
  @wires
    .filter((_, wire) => wire.reason == "" and wire.to == node and wire.input == input)
    .keys()
    .first()
}

fn Model.rival(self, wire: ModelWire) -> WireId? {
  match wire.reason {
    "competing" => @holder(wire.to, wire.input)
    "duplicate" | "overruled" => wire.lost_to
    else => none
  }
}

// Returns "" if the wire can be placed.
fn Model.reason(self, wire: ModelWire) -> Text {
  source = @nodes.get(wire.from) else return "no_such_node"
  target = @nodes.get(wire.to) else return "no_such_node"
  if source.kind is :circle { return "no_such_output" }
  wanted = takes(target.kind, wire.input) else return "no_such_input"
  if (wanted == "point") != (source.kind is :point) { return "wrong_type" }
  if @feeds(wire.to, wire.from) { return "makes_loop" }
  holder = @holder(wire.to, wire.input) else return ""
  if @wires[holder].from == wire.from { "duplicate" } else { "competing" }
}

fn Model.choose(edit self, id: WireId) {
  wire = @wires[id]
  if wire.reason is "no_such_group" | "no_such_port" { return }
  reason = @reason(wire)
  if reason is not "" | "duplicate" | "competing" {
    @wires[id].reason = reason
    return
  }

  for _, edit other in @wires {
    is_rival = other.to == wire.to and other.input == wire.input
    if is_rival and other.reason is "" | "competing" {
      other.reason = "overruled"
      other.lost_to = id
    }
  }

  @wires[id].reason = ""
}

fn Model.remove_node(edit self, id: NodeId) {
  @nodes.swap_remove(id)
  for _, edit wire in @wires {
    if (wire.from == id or wire.to == id) and wire.reason is "" | "competing" {
      wire.reason = "node_removed"
    }
  }
}

// Returns how many wires it deleted.
fn Model.clear_unplaced(edit self, caller: Str) -> Int {
  dead = @wires.filter((_, wire) => wire.reason is not "" | "competing")
  ids = dead.filter((_, wire) => caller == "tess" or caller == wire.author).keys()
  for id in ids { @wires.swap_remove(id) }
  ids.size
}

// Copies these nodes, and the placed wires between them.
fn Model.copy_nodes(edit self, author: Str, copies: Map<NodeId, NodeId>, seen: PatchView) {
  for id, new_id in copies { @nodes[new_id] = ModelNode { ..@nodes[id], author } }
  inner = @wires.values()
    .filter(wire => wire.reason == "" and copies.has(wire.from) and copies.has(wire.to))
  for wire in inner {
    (from, to) = (copies[wire.from], copies[wire.to])
    made = seen.wires.first_where(it => it.to.node == to and it.to.port == wire.input)
    @wires[made?.id else panic("a wire wasn't copied")] = ModelWire {
      author,
      from,
      to,
      input: wire.input,
    }
  }
}

// The number at an input, or the x of the point there.
fn Model.value(self, node: NodeId, input: Str, default: F64 = 0) -> F64 {
  holder = @holder(node, input) else return @nodes[node].values.get(input) else default
  source = @wires[holder].from
  if @nodes[source].kind is :point {
    @value(source, "x")
  } else {
    @value(source, "a") + @value(source, "b")
  }
}

fn Model.expect_same(self, seen: PatchView) {
  expect seen.nodes.map(node => (node.id, node.kind, copy node.author))
    == @nodes.map((id, node) => (id, node.kind, copy node.author)).sorted_by(it => it.0)

  var reasons = Map.of(seen.wires, wire => (wire.id, Text("")))
  for wire in seen.unplaced {
    problem = json.parse(json.encode(wire.problem))
    reasons[wire.id] = problem.at("reason").text()
    expect problem.at("rival").opt_int().map(id => WireId(id)) == @rival(@wires[wire.id])
  }

  expect reasons == Map.of_pairs(@wires.map((id, wire) => (id, copy wire.reason)))
  for wire in seen.wires {
    expected = @wires[wire.id]
    expect wire.author == expected.author
      and wire.from.node == expected.from
      and wire.to.node == expected.to
      and wire.to.port == expected.input
  }

  circles = @nodes.filter((_, node) => node.kind is :circle).keys().sorted()
  drawn = seen.shapes.filter_map(shape => if shape is :circle(c) {
    (F64(c.center.x), F64(c.radius))
  } else {
    none
  })

  expect drawn == circles.map(id => (@value(id, "center"), @value(id, "radius", 10)))
}

fn PatchView.group(self, id: GroupId) -> GroupView {
  @groups.first_where(group => group.id == id) else panic("a group is missing")
}

// The groups around a node, from the inside out.
fn PatchView.around(self, node: NodeId?) -> List<GroupId> {
  var found = List<GroupId>(), next = @nodes.first_where(it => it.id == node)?.group
  while next is some(id) {
    found.push(id)
    next = @group(id).group
  }

  found
}

// Each wire passes through a port of its own ends on just the boundaries that are between them.
fn PatchView.expect_routed(self) {
  for wire in @wires {
    (sources, targets) = (@around(wire.from.node), @around(wire.to.node))
    exits = sources.filter(id => not targets.has(id))
    expect wire.via.map(step => step.group)
      == exits + targets.reversed().filter(id => not sources.has(id))
    for at, step in wire.via {
      group = @group(step.group)
      (ports, end) = if at < exits.size {
        (group.outputs, wire.from)
      } else {
        (group.inputs, wire.to)
      }

      expect ports.filter(port => port.name == step.port).map(port => some(port.inner))
        == [end.terminal()]
    }
  }
}

fn PatchView.nodes_in(self, group: GroupId) -> List<NodeId> {
  @nodes.map(it => it.id).filter(id => @around(id).has(group))
}

// No node that's in both views has joined or left a group that's in both.
fn PatchView.expect_groups_kept(self, before: PatchView) {
  for group in @groups.filter(group => before.groups.any(it => it.id == group.id)) {
    expect @nodes_in(group.id).filter(id => before.nodes.any(it => it.id == id))
      == before.nodes_in(group.id).filter(id => @nodes.any(it => it.id == id))
  }
}

type Fate = is_there | ungrouped | removed

// A group as it was last seen.
type SeenGroup { parent: GroupId?, nodes: List<NodeId>, ports: List<Text>, fate: Fate = :is_there }

// What the editors remember from earlier revisions, and may still name.
type Memory {
  nodes: List<NodeId> = [],
  groups: Map<GroupId, SeenGroup> = Map(),
  ports: Map<(GroupId, Text), Terminal> = Map(),
}

fn Memory.learn(edit self, seen: PatchView) {
  expect seen.groups.filter(group => @groups.has(group.id)).map(group => group.id)
    == @groups.filter((_, group) => group.fate is :is_there).keys().sorted()

  for node in seen.nodes { _ = @nodes.push_unique(node.id) }
  for group in seen.groups {
    ports = group.inputs + group.outputs
    names = ports.map(port => copy port.name)
    @groups[group.id] = SeenGroup {
      parent: group.group,
      nodes: seen.nodes_in(group.id),
      ports: names,
    }

    for port in ports {
      expect @ports.get_or_insert((group.id, port.name), port.inner) == port.inner
    }
  }
}

// Whether an edit may still name this group.
fn Memory.knows(self, id: GroupId) -> Bool { @groups.get(id)?.fate is some(:is_there | :ungrouped) }

// Where this group's members are now.
fn Memory.place(self, id: GroupId?) -> GroupId? {
  group = try id
  if not @knows(group) { fail Refusal.no_such_group }
  if @groups[group].fate is :is_there { group } else { @place(@groups[group].parent) }
}

// Names a terminal by a port that it has ever had, if there is one.
fn Memory.end(self, terminal: Terminal) -> End {
  ports = @ports.filter((_, inner) => inner == terminal).keys()
  if ports.is_empty() or Sim.below(4) == 0 {
    return End { node: terminal.node, port: terminal.port }
  }

  (group, port) = sim.one_of(ports)
  End { group, port }
}

// Why a wire's ends can't be followed to nodes, if they can't.
fn Memory.dead_end(self, ends: [End]) -> Text? {
  if ends.any(end => end.group is some(id) and not @knows(id)) { return "no_such_group" }
  if ends.any(end => end.group is some(id) and not @groups[id].ports.has(end.port)) {
    return "no_such_port"
  }

  none
}

const editors = [
  Editor { id: "tess", role: :tutor },
  Editor { id: "ann", role: :student },
  Editor { id: "bo", role: :student },
]

const input_names: List<Text> = ["a", "b", "a", "b", "x", "radius", "center"]

type Workshop { patch: Patch = Patch("Test"), model: Model = Model {}, memory: Memory = Memory {} }

// Returns an edit that a late client might send. What it names may be missing from the patch.
fn Workshop.any_edit(self) -> Edit {
  (node, other) = (@any_node(), @any_node())
  group = GroupId(1 + Sim.below(@memory.groups.size + 1))
  wire = WireId(1 + Sim.below(Int(@model.wires.keys().max() else 0) + 1))
  match Sim.below(23) {
    0 | 1 => {
      kind = sim.one_of([Kind.add, Kind.add, Kind.point, Kind.circle])
      :add_node(AddNode { kind, group: if Sim.below(3) > 0 { group } else { none } })
    }
    2 | 3 => {
      (input, x) = (sim.one_of(["a", "b", "x"]), F64(Sim.below(100)))
      :set(SetValues { node, values: Map.of_pairs([(Text(input), Value.number(x))]) })
    }
    4 => if Sim.below(2) == 0 {
      :remove_node(OneNode { node })
    } else {
      :remove_group(OneGroup { group })
    }
    5 => :disconnect(OneWire { wire })
    6 | 7 | 8 => :choose(OneWire { wire })
    9 | 10 => :group(NewGroup { name: "g", nodes: [node, other] })
    11 => :group(NewGroup { name: "g", nodes: List.filled(Sim.below(2), node), groups: [group] })
    12 | 13 => :ungroup(OneGroup { group })
    14 if @model.nodes.size < 16 => :reuse(Reuse { group })
    15 => :clear_unplaced
    else => :connect(Connect {
      from: @memory.end(Terminal { node: other, port: "out" }),
      to: @memory.end(Terminal { node, port: sim.one_of(input_names) }),
    })
  }
}

fn Workshop.any_node(self) -> NodeId {
  is_stale = @model.nodes.is_empty() or Sim.below(4) == 0
  sim.one_of(if is_stale { copy @memory.nodes } else { @model.nodes.keys() })
}

// The nodes that a group had when it was last seen, and that are still there.
fn Workshop.members(self, group: GroupId) -> List<NodeId> {
  if not @memory.knows(group) { fail Refusal.no_such_group }
  @memory.groups[group].nodes.filter(id => @model.nodes.has(id))
}

fn check_author(editor: Editor, author: Str) {
  if editor.id != "tess" and editor.id != author { fail Refusal.not_author }
}

// Fails with the refusal that an edit should get, leaving aside the limits.
fn Workshop.check(self, editor: Editor, change: Edit) {
  match change {
    :add_node(new) => _ = @memory.place(new.group)
    :set(set) => {
      node = @model.nodes.get(set.node) else fail Refusal.no_such_node
      if set.values.any((input, _) => takes(node.kind, input) is none) {
        fail Refusal.no_such_input
      }
    }
    :remove_node(one) =>
      check_author(editor, @model.nodes.get(one.node)?.author else fail Refusal.no_such_node)
    :connect(_) | :clear_unplaced => {}
    :disconnect(one) =>
      check_author(editor, @model.wires.get(one.wire)?.author else fail Refusal.no_such_wire)
    :choose(one) => {
      if editor.id != "tess" { fail Refusal.not_tutor }
      if not @model.wires.has(one.wire) { fail Refusal.no_such_wire }
    }
    :group(new) => {
      if new.nodes.any(id => not @model.nodes.has(id)) { fail Refusal.no_such_node }
      is_empty =
        new.groups.all(id => @members(id).is_empty() and @memory.groups[id].fate is :ungrouped)
      if is_empty and new.nodes.is_empty() { fail Refusal.empty_group }
    }
    :ungroup(one) | :unlink(one) => _ = @members(one.group)
    :reuse(one) => _ = @memory.place(one.group)
    :remove_group(one) => {
      members = @members(one.group)
      if @memory.groups[one.group].fate is :ungrouped { fail Refusal.ungrouped }
      for id in members { check_author(editor, @model.nodes[id].author) }
    }
  }
}

fn Memory.terminal(self, end: End) -> Terminal {
  if end.group is some(group) { return @ports[(group, end.port)] }
  end.terminal() else panic("an end names a node or a group")
}

// Marks a group as removed, with those inside it.
fn Memory.remove(edit self, id: GroupId) {
  @groups[id].fate = :removed
  for inner in @groups.filter((_, it) => it.parent == id and it.fate is :is_there).keys() {
    @remove(inner)
  }
}

// Makes an edit in the model, once the patch has accepted it.
fn Workshop.follow(edit self, author: Str, change: Edit, receipt: Receipt, seen: PatchView) {
  match change {
    :add_node(new) => {
      id = receipt.node else panic("it's a node")
      expect not @memory.nodes.has(id) and seen.around(id).first() == @memory.place(new.group)
      @model.nodes[id] = ModelNode { kind: new.kind, author }
    }
    :set(set) => for input, value in set.values {
      if value is :number(x) { @model.nodes[set.node].values[input] = x }
    }
    :remove_node(one) => @model.remove_node(one.node)
    :connect(ends) => {
      (from, to) = (@memory.terminal(ends.from), @memory.terminal(ends.to))
      var new = ModelWire { author, from: from.node, to: to.node, input: to.port }
      new.reason = @memory.dead_end([ends.from, ends.to]) else @model.reason(new)
      if new.reason == "duplicate" { new.lost_to = @model.holder(new.to, new.input) }
      @model.wires[receipt.wire else panic("it's a wire")] = new
    }
    :disconnect(one) => @model.wires.swap_remove(one.wire)
    :clear_unplaced => {
      cleared = @model.clear_unplaced(author)
      expect receipt.cleared == cleared
    }
    :choose(one) => @model.choose(one.wire)
    :group(new) => {
      inside = seen.nodes_in(receipt.group else panic("it's a group"))
      expect (new.nodes + new.groups.flat_map(id => @members(id))).all(id => inside.has(id))
    }
    :ungroup(one) => @memory.groups[one.group].fate = :ungrouped
    :reuse(one) => {
      made = receipt.group else panic("it's a group")
      (members, added) = (@members(one.group), seen.nodes_in(made))
      expect seen.group(made).group == @memory.place(@memory.groups[one.group].parent)
      expect added.size == members.size and not added.any(id => @memory.nodes.has(id))
      copies = Map.of_pairs(List.filled_by(added.size, i => (members[i], added[i])))
      @model.copy_nodes(author, copies, seen)
    }
    :unlink(_) => {}
    :remove_group(one) => {
      for id in @members(one.group) { @model.remove_node(id) }
      @memory.remove(one.group)
    }
  }
}

fn Workshop.send(edit self, editor: Editor, change: Edit) {
  var expected: Refusal? = none
  @check(editor, change) catch Refusal(refusal) { expected = refusal }

  (before, seen_before) = (copy @patch, of(@patch))
  receipt = @patch.apply(editor, change) catch Refusal(refusal) {
    expect @patch == before
    expect refusal == (expected else :too_deep)
    if refusal is :too_deep { expect seen_before.groups.size >= 8 }
    return
  }

  expect expected is none
  seen = of(@patch)
  @follow(editor.id, change, receipt, seen)
  @model.expect_same(seen)
  seen.expect_routed()
  seen.expect_groups_kept(seen_before)
  @memory.learn(seen)
}

test "any mix of late edits, from the tutor and students, agrees with the model" (_run: u8) {
  var workshop = Workshop {}
  for kind in [Kind.circle, :add, :add, :add, :add, :point, :add, :circle] {
    workshop.send(sim.one_of(editors), :add_node(AddNode { kind }))
  }

  for _ in 0..130 { workshop.send(sim.one_of(editors), workshop.any_edit()) }
}
