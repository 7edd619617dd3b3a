// Compares the whole program, from edits to what members see, with a slow model that's written from
// SPEC.md, README.md and NOTES.md. The model only has linked groups, since no other may affect what
// becomes of a wire or what's drawn.
import json
import sim
import ./circuit { Terminal }
import ./edits {
  AddNode, Connect, Edit, End, NewGroup, OneGroup, OneNode, OneWire, Receipt, Refusal, RenamePort,
  Reuse, SetValues,
}
import ./helpers { ann, bo, tess }
import ./ids { GroupId, NodeId, WireId }
import ./kinds { Kind }
import ./patch { Editor, Patch }
import ./values { Value }
import ./view { GroupView, PatchView }

type ModelNode { kind: Kind, author: Text, values: Map<Text, F64> = Map(), own: Set<Text> = Set() }

type ModelWire {
  author: Text,
  from: NodeId,
  to: NodeId,
  input: Text,
  reason: Text = "",
  lost_to: WireId? = none,
}

// A row of nodes for each group. Twins are at the same position in their rows.
type Family { rows: Map<GroupId, List<NodeId>> }

type Model {
  nodes: Map<NodeId, ModelNode> = Map(),
  wires: Map<WireId, ModelWire> = Map(),
  families: List<Family> = [],
}

fn Model.family(self, group: GroupId) -> read Family? {
  @families.first_where(family => family.rows.has(group))
}

fn Model.linked_group(self, node: NodeId) -> GroupId? {
  @families.flat_map(family => family.rows.filter((_, row) => row.has(node)).keys()).first()
}

// A node and its twins.
fn Model.column(self, node: NodeId) -> List<NodeId> {
  group = @linked_group(node) else return [node]
  rows = @family(group)?.rows else panic("it's linked")
  at = rows[group].find(node) else panic("it's in the group")
  rows.map((_, row) => row[at])
}

fn Model.is_inner(self, wire: ModelWire) -> Bool {
  @linked_group(wire.from) is some(group) and @linked_group(wire.to) == group
}

// A wire, and the twins that it would have if it were placed.
fn Model.repeats(self, wire: ModelWire) -> List<ModelWire> {
  if not @is_inner(wire) { return [wire] }
  (sources, targets) = (@column(wire.from), @column(wire.to))
  List.filled_by(sources.size, i => ModelWire { ..wire, from: sources[i], to: targets[i] })
}

// A wire's id, and those of its twins.
fn Model.with_twins(self, id: WireId) -> List<WireId> {
  if @wires[id].reason != "" { return [id] }
  @repeats(@wires[id]).map(it => @holder(it.to, it.input) else panic("a twin is missing"))
}

fn Model.unlink(edit self, group: GroupId) {
  for edit family in @families { family.rows.swap_remove(group) }
  @families.retain(family => family.rows.size > 1)
  for id in @nodes.keys() {
    if @linked_group(id) is none { @nodes[id].own.clear() }
  }
}

fn Model.set(edit self, id: NodeId, input: Str, x: F64, is_own: Bool) {
  @nodes[id].values[input] = x
  if is_own and @column(id).size > 1 {
    @nodes[id].own.add(input)
    return
  }

  @nodes[id].own.swap_remove(input)
  for twin in @column(id) {
    if not @nodes[twin].own.has(input) { @nodes[twin].values[input] = x }
  }
}

// The test only uses sums, points and circles.
table takes(kind: Kind, input: Str) -> Str? {
  :add    | "a" or "b" => "number"
  :point  | "x"        => "number"
  :circle | "radius"   => "number"
  :circle | "center"   => "point"
  _       | _          => none
}

fn Model.feeds(self, from: NodeId, to: NodeId) -> Bool {
  from == to
    or @wires.any((_, wire) => wire.reason == "" and wire.from == from and @feeds(wire.to, to))
}

fn Model.holder(self, node: NodeId, input: Str) -> WireId? {
  @wires
    .filter((_, wire) => wire.reason == "" and wire.to == node and wire.input == input)
    .keys()
    .first()
}

// The wires that hold any input that this one competes for.
fn Model.holders(self, wire: ModelWire) -> List<WireId> {
  @repeats(wire).filter_map(it => @holder(it.to, it.input))
}

fn Model.would_loop(self, wire: ModelWire) -> Bool {
  var trial = copy self
  for at, added in @repeats(wire) {
    if trial.feeds(added.to, added.from) { return true }
    trial.wires[WireId(-at)] = ModelWire { ..added, reason: "" }
  }

  false
}

fn Model.rival(self, wire: ModelWire) -> WireId? {
  match wire.reason {
    "competing" => @holder(wire.to, wire.input) else @holders(wire).min()
    "duplicate" | "overruled" => wire.lost_to
    else => none
  }
}

// Returns "" if the wire can be placed.
fn Model.reason(self, wire: ModelWire) -> Text {
  source = @nodes.get(wire.from) else return "no_such_node"
  target = @nodes.get(wire.to) else return "no_such_node"
  if source.kind is :circle { return "no_such_output" }
  wanted = takes(target.kind, wire.input) else return "no_such_input"
  if (wanted == "point") != (source.kind is :point) { return "wrong_type" }
  if @would_loop(wire) { return "makes_loop" }
  if @holders(wire).is_empty() { return "" }
  is_there = @holder(wire.to, wire.input) is some(holder) and @wires[holder].from == wire.from
  if is_there { "duplicate" } else { "competing" }
}

// Adds a placed wire, under the new id that it's seen to have.
fn Model.place(edit self, wire: ModelWire, seen: PatchView) {
  made = seen.wires.first_where(it => it.to.node == wire.to and it.to.port == wire.input)
  id = made?.id else panic("a wire wasn't copied")
  expect not @wires.has(id)
  @wires[id] = ModelWire { ..wire, reason: "" }
}

fn Model.place_twins(edit self, wire: ModelWire, seen: PatchView) {
  for twin in @repeats(wire).filter(it => it.to != wire.to) { @place(twin, seen) }
}

fn Model.choose(edit self, id: WireId, seen: PatchView) {
  wire = @wires[id]
  if wire.reason is "no_such_group" | "no_such_port" { return }
  reason = @reason(wire)
  if reason is not "" | "duplicate" | "competing" {
    @wires[id].reason = reason
    return
  }

  (wanted, spared) = (@repeats(wire).map(it => it.to), @with_twins(id))
  for other_id, other in copy @wires {
    is_rival = other.input == wire.input and @repeats(other).any(it => wanted.has(it.to))
    if is_rival and other.reason is "" | "competing" and not spared.has(other_id) {
      @wires[other_id] = ModelWire { ..other, reason: "overruled", lost_to: id }
    }
  }

  @wires[id].reason = ""
  if wire.reason != "" { @place_twins(wire, seen) }
}

// Removes a node, and its twins.
fn Model.remove_node(edit self, id: NodeId) {
  gone = @column(id)
  @nodes.retain((node, _) => not gone.has(node))
  for edit family in @families {
    for _, edit row in family.rows { row.retain(node => not gone.has(node)) }
  }

  for _, edit wire in @wires {
    if (gone.has(wire.from) or gone.has(wire.to)) and wire.reason is "" | "competing" {
      wire.reason = "node_removed"
    }
  }
}

// Returns how many wires it deleted.
fn Model.clear_unplaced(edit self, caller: Str) -> Int {
  dead = @wires.filter((_, wire) => wire.reason is not "" | "competing")
  ids = dead.filter((_, wire) => caller == "tess" or caller == wire.author).keys()
  for id in ids { @wires.swap_remove(id) }
  ids.size
}

// Copies these nodes, the placed wires between them, and perhaps those that enter them.
fn Model.copy_nodes(
  edit self,
  author: Str,
  held: [NodeId],
  added: [NodeId],
  seen: PatchView,
  with_entering: Bool = false,
) {
  copies = Map.of_pairs(List.filled_by(added.size, i => (held[i], added[i])))
  for id, new_id in copies {
    @nodes[new_id] = ModelNode { ..@nodes[id], author, own: Set() }
  }

  for wire in @wires.values().filter(wire => wire.reason == "" and copies.has(wire.to)) {
    if not copies.has(wire.from) and not with_entering { continue }
    from = copies.get(wire.from) else wire.from
    @place(ModelWire { author, from, to: copies[wire.to], input: wire.input }, seen)
  }
}

// Gives the newest nodes their twins, if they're in a linked group.
fn Model.add_twins(edit self, author: Str, added: [NodeId], linked: GroupId?, seen: PatchView) {
  group = linked else return
  at = @families.find_where(family => family.rows.has(group)) else panic("it's linked")
  @families[at].rows[group].extend(added)
  var last = added.max() else return
  for other in @families[at].rows.keys().sorted().filter(id => id != group) {
    twins = List.filled_by(added.size, i => last + NodeId(i + 1))
    last += NodeId(added.size)
    expect twins.all(twin => seen.around(twin).first() == other)
    @copy_nodes(author, added, twins, seen)
    @families[at].rows[other].extend(twins)
  }
}

// Links a new group, whose `added` nodes are copies of the `held` nodes of the original.
fn Model.join_family(edit self, original: GroupId, held: [NodeId], new: GroupId, added: [NodeId]) {
  if @family(original) is none {
    @families.push(Family { rows: Map.of_pairs([(original, copy held)]) })
  }

  at = @families.find_where(family => family.rows.has(original)) else panic("it's linked")
  row = @families[at].rows[original].map(id => added[held.find(id) else panic("it's in the group")])
  @families[at].rows[new] = row
  for i, id in held { @nodes[added[i]].own = @nodes[id].own }
}

fn Model.expect_same_families(self, seen: PatchView) {
  for node in seen.nodes {
    (expected, column) = (@nodes[node.id], @column(node.id))
    expect node.values == Map.of_pairs(expected.values.map((name, x) => (name, Value.number(x))))
    expect node.twin == if column.size > 1 { column.min() } else { none }
    expect node.own == if expected.own.is_empty() { none } else { expected.own.keys().sorted() }
  }

  for group in seen.groups {
    family = @family(group.id)
    expect group.family == family?.rows.keys().min()
    if family is some(it) { expect it.rows[group.id].sorted() == seen.nodes_in(group.id) }
  }
}

// The number at an input, or the x of the point there.
fn Model.value(self, node: NodeId, input: Str, default: F64 = 0) -> F64 {
  holder = @holder(node, input) else return @nodes[node].values.get(input) else default
  source = @wires[holder].from
  if @nodes[source].kind is :point {
    @value(source, "x")
  } else {
    @value(source, "a") + @value(source, "b")
  }
}

fn Model.expect_same(self, seen: PatchView) {
  expect seen.nodes.map(node => (node.id, node.kind, copy node.author))
    == @nodes.map((id, node) => (id, node.kind, copy node.author)).sorted_by(it => it.0)

  var reasons = Map.of(seen.wires, wire => (wire.id, Text("")))
  for wire in seen.unplaced {
    problem = json.parse(json.encode(wire.problem))
    reasons[wire.id] = problem.at("reason").text()
    expect problem.at("rival").opt_int().map(id => WireId(id)) == @rival(@wires[wire.id])
  }

  expect reasons == Map.of_pairs(@wires.map((id, wire) => (id, copy wire.reason)))
  for wire in seen.wires {
    expected = @wires[wire.id]
    expect wire.author == expected.author
      and wire.from.node == expected.from
      and wire.to.node == expected.to
      and wire.to.port == expected.input
  }

  circles = @nodes.filter((_, node) => node.kind is :circle).keys().sorted()
  drawn = seen.shapes.filter_map(shape => if shape is :circle(c) {
    (F64(c.center.x), F64(c.radius))
  } else {
    none
  })

  expect drawn == circles.map(id => (@value(id, "center"), @value(id, "radius", 10)))
}

fn PatchView.group(self, id: GroupId) -> GroupView {
  @groups.first_where(group => group.id == id) else panic("a group is missing")
}

// The groups around a node, from the inside out.
fn PatchView.around(self, node: NodeId?) -> List<GroupId> {
  var found = List<GroupId>(), next = @nodes.first_where(it => it.id == node)?.group
  while next is some(id) {
    found.push(id)
    next = @group(id).group
  }

  found
}

// Each wire passes through a port of its own ends on just the boundaries that are between them.
fn PatchView.expect_routed(self) {
  for wire in @wires {
    (sources, targets) = (@around(wire.from.node), @around(wire.to.node))
    exits = sources.filter(id => not targets.has(id))
    expect wire.via.map(step => step.group)
      == exits + targets.reversed().filter(id => not sources.has(id))
    for at, step in wire.via {
      group = @group(step.group)
      (ports, end) = if at < exits.size {
        (group.outputs, wire.from)
      } else {
        (group.inputs, wire.to)
      }

      expect ports.filter(port => port.name == step.port).map(port => some(port.inner))
        == [end.terminal()]
    }
  }
}

fn PatchView.nodes_in(self, group: GroupId) -> List<NodeId> {
  @nodes.map(it => it.id).filter(id => @around(id).has(group))
}

// No node that's in both views has joined or left a group that's in both.
fn PatchView.expect_groups_kept(self, before: PatchView) {
  for group in @groups.filter(group => before.groups.any(it => it.id == group.id)) {
    expect @nodes_in(group.id).filter(id => before.nodes.any(it => it.id == id))
      == before.nodes_in(group.id).filter(id => @nodes.any(it => it.id == id))
  }
}

type Fate = is_there | ungrouped | removed

// A group as it was last seen.
type SeenGroup {
  parent: GroupId?,
  nodes: List<NodeId>,
  ports: List<Terminal>,
  fate: Fate = :is_there,
}

// What the editors remember from earlier revisions, and may still name.
type Memory {
  nodes: List<NodeId> = [],
  groups: Map<GroupId, SeenGroup> = Map(),
  // Every name that a group's port has had, and the latest of each.
  ports: Map<(GroupId, Text), Terminal> = Map(),
  names: Map<(GroupId, Terminal), Text> = Map(),
  // The names that members have given, in each group that has had one, even as a copy.
  chosen: Set<(GroupId, Text)> = Set(),
}

fn Memory.learn(edit self, seen: PatchView) {
  expect seen.groups.filter(group => @groups.has(group.id)).map(group => group.id)
    == @groups.filter((_, group) => group.fate is :is_there).keys().sorted()

  for node in seen.nodes { _ = @nodes.push_unique(node.id) }
  for group in seen.groups {
    ports = group.inputs + group.outputs
    expect Set.of(ports.map(port => copy port.name)).size == ports.size
    @groups[group.id] = SeenGroup {
      parent: group.group,
      nodes: seen.nodes_in(group.id),
      ports: ports.map(port => copy port.inner),
    }

    for port in ports {
      expect @ports.get_or_insert((group.id, port.name), port.inner) == port.inner
      expect @names.get_or_insert((group.id, port.inner), port.name) == port.name
    }
  }
}

// Whether an edit may still name this group.
fn Memory.knows(self, id: GroupId) -> Bool { @groups.get(id)?.fate is some(:is_there | :ungrouped) }

// Where this group's contents are now.
fn Memory.place(self, id: GroupId?) -> GroupId? {
  group = try id
  if not @knows(group) { fail Refusal.no_such_group }
  if @groups[group].fate is :is_there { group } else { @place(@groups[group].parent) }
}

// This group and those around it, where its contents are now.
fn Memory.path(self, id: GroupId?) -> List<GroupId> {
  group = @place(id) else return []
  [group] + @path(@groups[group].parent)
}

// This group, if it's there, and those inside it.
fn Memory.within(self, id: GroupId) -> List<GroupId> {
  @groups.filter((other, it) => it.fate is :is_there and @path(other).has(id)).keys()
}

// Names a terminal by a port that it has ever had, if there is one.
fn Memory.end(self, terminal: Terminal) -> End {
  ports = @ports.filter((_, inner) => inner == terminal).keys()
  if ports.is_empty() or Sim.below(4) == 0 {
    return End { node: terminal.node, port: terminal.port }
  }

  (group, port) = sim.one_of(ports)
  End { group, port }
}

// Why a wire's ends can't be followed to nodes, if they can't.
fn Memory.dead_end(self, ends: [End]) -> Text? {
  if ends.any(end => end.group is some(id) and not @knows(id)) { return "no_such_group" }
  if ends.any(end => end.group is some(id) and @port(id, end.port) is none) {
    return "no_such_port"
  }

  none
}

// What's behind a group's port, by any name that it has had.
fn Memory.port(self, group: GroupId, name: Text) -> Terminal? {
  terminal = try @ports.get((group, name))
  if @groups[group].ports.has(terminal) { terminal } else { none }
}

// The chosen names that ports show, and the earlier and removed ports' names. No group here has
// enough of those to remember any by number.
fn Memory.kept_names(self) -> Int {
  @ports.count((key, terminal) => {
    (group, name) = key
    is_shown = @groups[group].ports.has(terminal) and @names[(group, terminal)] == name
    @knows(group) and (@chosen.has(key) or not is_shown)
  })
}

const editors = [tess, ann, bo]

const input_names: List<Text> = ["a", "b", "a", "b", "x", "radius", "center"]

// Most of these are names that a port may be made with.
const port_names: List<Text> = [
  "wide", "Wide", "a_1", "a_2", "b_2", "b_3", "out_1", "out_3", "out_4",
]

type Workshop { patch: Patch = Patch("Test"), model: Model = Model {}, memory: Memory = Memory {} }

// Returns an edit that a late client might send. What it names may be missing from the patch.
fn Workshop.any_edit(self) -> Edit {
  (node, other) = (@any_node(), @any_node())
  group = GroupId(1 + Sim.below(@memory.groups.size + 1))
  wire = WireId(1 + Sim.below(Int(@model.wires.keys().max() else 0) + 1))
  match Sim.below(27) {
    0 | 1 => {
      kind = sim.one_of([Kind.add, Kind.add, Kind.point, Kind.circle])
      :add_node(AddNode { kind, group: if Sim.below(3) > 0 { group } else { none } })
    }
    2 | 3 => {
      (input, x) = (sim.one_of(["a", "b", "x"]), F64(Sim.below(100)))
      :set(SetValues { node, values: Map.of_pairs([(Text(input), Value.number(x))]) })
    }
    4 => if Sim.below(2) == 0 {
      :remove_node(OneNode { node })
    } else {
      :remove_group(OneGroup { group })
    }
    5 => :disconnect(OneWire { wire })
    6 | 7 | 8 => :choose(OneWire { wire })
    9 | 10 => :group(NewGroup { name: "g", nodes: [node, other] })
    11 => :group(NewGroup { name: "g", nodes: List.filled(Sim.below(2), node), groups: [group] })
    12 | 13 => :ungroup(OneGroup { group })
    14 if @model.nodes.size < 16 => :reuse(Reuse { group })
    15 => :clear_unplaced
    16 | 17 | 18 => {
      known = @memory.ports.keys().filter(it => it.0 == group).map(it => copy it.1)
      port = sim.one_of(known + [sim.one_of(port_names)])
      :rename_port(RenamePort { group, port, name: sim.one_of(known + port_names) })
    }
    else => :connect(Connect {
      from: @memory.end(Terminal { node: other, port: "out" }),
      to: @memory.end(Terminal { node, port: sim.one_of(input_names) }),
    })
  }
}

// Returns an edit that's likely to reach a family, or else any edit.
fn Workshop.any_linked_edit(self) -> Edit {
  (node, group) = (@any_node(), GroupId(1 + Sim.below(@memory.groups.size + 1)))
  linked = @model.families.flat_map(family => family.rows.keys())
  match Sim.below(14) {
    0 if @model.nodes.size < 16 => :reuse(Reuse { group, linked: true })
    1 if Sim.below(4) == 0 => :unlink(OneGroup { group })
    2 => {
      values = Map.of_pairs([(Text(sim.one_of(["a", "b"])), Value.number(F64(Sim.below(100))))])
      :set(SetValues { node, values, own: true })
    }
    3 | 4 | 5 if not linked.is_empty() => {
      row = @memory.groups[sim.one_of(linked)].nodes
      if row.is_empty() { return @any_edit() }
      :connect(Connect {
        from: @memory.end(Terminal { node: sim.one_of(row), port: "out" }),
        to: @memory.end(Terminal { node: sim.one_of(row), port: sim.one_of(["a", "b"]) }),
      })
    }
    else => @any_edit()
  }
}

fn Workshop.any_node(self) -> NodeId {
  is_stale = @model.nodes.is_empty() or Sim.below(4) == 0
  sim.one_of(if is_stale { copy @memory.nodes } else { @model.nodes.keys() })
}

// The nodes that a group had when it was last seen, and that are still there.
fn Workshop.remaining_nodes(self, group: GroupId) -> List<NodeId> {
  if not @memory.knows(group) { fail Refusal.no_such_group }
  @memory.groups[group].nodes.filter(id => @model.nodes.has(id))
}

// The linked group that something new in this place would be in.
fn Workshop.linked_around(self, place: GroupId?) -> GroupId? {
  @memory.path(place).first_where(id => @model.family(id) is not none)
}

// The model once the linked groups that go whole with this group have left their families.
fn Workshop.without_families_in(self, group: GroupId) -> Model {
  var model = copy @model
  for inner in @memory.within(group) { model.unlink(inner) }
  model
}

fn check_author(editor: Editor, author: Str, refusal: Refusal = :not_author) {
  if editor.id != "tess" and editor.id != author { fail refusal }
}

// Fails with the refusal that an edit should get, leaving aside the limits.
fn Workshop.check(self, editor: Editor, change: Edit) {
  match change {
    :add_node(new) => _ = @memory.place(new.group)
    :set(set) => {
      node = @model.nodes.get(set.node) else fail Refusal.no_such_node
      if set.values.any((input, _) => takes(node.kind, input) is none) {
        fail Refusal.no_such_input
      }
    }
    :remove_node(one) => {
      check_author(editor, @model.nodes.get(one.node)?.author else fail Refusal.no_such_node)
      for id in @model.column(one.node) {
        check_author(editor, @model.nodes[id].author, :not_twin_author)
      }
    }
    :connect(_) | :clear_unplaced => {}
    :disconnect(one) => {
      check_author(editor, @model.wires.get(one.wire)?.author else fail Refusal.no_such_wire)
      for id in @model.with_twins(one.wire) {
        check_author(editor, @model.wires[id].author, :not_twin_author)
      }
    }
    :choose(one) => {
      if editor.id != "tess" { fail Refusal.not_tutor }
      if not @model.wires.has(one.wire) { fail Refusal.no_such_wire }
    }
    :group(new) => {
      if new.nodes.any(id => not @model.nodes.has(id)) { fail Refusal.no_such_node }
      is_empty = new.groups.all(
        id => @remaining_nodes(id).is_empty() and @memory.groups[id].fate is :ungrouped
      )
      if is_empty and new.nodes.is_empty() { fail Refusal.empty_group }
    }
    :ungroup(one) | :unlink(one) => _ = @remaining_nodes(one.group)
    :rename_port(rename) => {
      held = @remaining_nodes(rename.group)
      terminal = @memory.port(rename.group, rename.port) else fail Refusal.no_such_port
      if not held.has(terminal.node) { fail Refusal.no_such_port }
      if @memory.ports.get((rename.group, rename.name)) is some(other) and other != terminal {
        fail Refusal.name_taken
      }
    }
    :reuse(one) => {
      held = @remaining_nodes(one.group)
      holds_linked = if @memory.groups[one.group].fate is :ungrouped {
        held.any(id => @model.linked_group(id) is not none)
      } else {
        @memory.within(one.group).any(id => id != one.group and @model.family(id) is not none)
      }

      if one.linked and holds_linked { fail Refusal.nested_link }
      around = @linked_around(@memory.groups[one.group].parent)
      if one.linked and around is not none { fail Refusal.nested_link }
    }
    :remove_group(one) => {
      held = @remaining_nodes(one.group)
      if @memory.groups[one.group].fate is :ungrouped { fail Refusal.ungrouped }
      for id in held { check_author(editor, @model.nodes[id].author) }
      model = @without_families_in(one.group)
      for id in held.flat_map(id => model.column(id)) {
        check_author(editor, model.nodes[id].author, :not_twin_author)
      }
    }
  }
}

fn Memory.terminal(self, end: End) -> Terminal {
  if end.group is some(group) { return @ports[(group, end.port)] }
  end.terminal() else panic("an end names a node or a group")
}

// Marks a group as removed, with those inside it.
fn Memory.remove(edit self, id: GroupId) {
  @groups[id].fate = :removed
  for inner in @groups.filter((_, it) => it.parent == id and it.fate is :is_there).keys() {
    @remove(inner)
  }
}

// A copy goes beside its original, and has a new node for each of that group's `nodes`.
fn Memory.expect_new_copy(
  self,
  original: GroupId,
  nodes: [NodeId],
  made: GroupId,
  seen: PatchView,
) {
  added = seen.nodes_in(made)
  expect seen.group(made).group == @place(@groups[original].parent)
  expect added.size == nodes.size and not added.any(id => @nodes.has(id))
}

// Records the names that a copy's ports should have, and which of those were chosen.
fn Memory.copy_names(
  edit self,
  original: GroupId,
  nodes: [NodeId],
  made: GroupId,
  seen: PatchView,
) {
  added = seen.nodes_in(made)
  for i, node in nodes {
    for port in @groups[original].ports.filter(it => it.node == node) {
      name = copy @names[(original, port)]
      @names[(made, Terminal { ..port, node: added[i] })] = name
    }
  }

  // The copy's inner groups are numbered in the order of their originals.
  inner = @within(original).filter(id => id != original).sorted()
  for i, source in [original] + inner {
    new = seen.group(made + GroupId(i))
    for port in new.inputs + new.outputs {
      is_copied = @ports.get((source, port.name)) is some(its)
        and @names[(source, its)] == port.name
        and nodes.has(its.node)
      if is_copied and @chosen.has((source, port.name)) { @chosen.add((new.id, port.name)) }
    }
  }
}

// Gives the model a copy's nodes and wires, their twins, and its place in any family.
fn Workshop.copy_in_model(edit self, author: Str, reuse: Reuse, made: GroupId, seen: PatchView) {
  (held, added) = (@remaining_nodes(reuse.group), seen.nodes_in(made))
  @model.copy_nodes(author, held, added, seen, with_entering: reuse.linked)
  @model.add_twins(author, added, @linked_around(seen.group(made).group), seen)
  if reuse.linked and @memory.groups[reuse.group].fate is :is_there {
    @model.join_family(reuse.group, held, made, added)
  }
}

// Makes an edit in the model, once the patch has accepted it.
fn Workshop.follow(edit self, author: Str, change: Edit, receipt: Receipt, seen: PatchView) {
  match change {
    :add_node(new) => {
      id = receipt.node else panic("it's a node")
      expect not @memory.nodes.has(id) and seen.around(id).first() == @memory.place(new.group)
      @model.nodes[id] = ModelNode { kind: new.kind, author }
      @model.add_twins(author, [id], @linked_around(new.group), seen)
    }
    :set(set) => for input, value in set.values {
      if value is :number(x) { @model.set(set.node, input, x, set.own) }
    }
    :remove_node(one) => @model.remove_node(one.node)
    :connect(ends) => {
      (from, to) = (@memory.terminal(ends.from), @memory.terminal(ends.to))
      var new = ModelWire { author, from: from.node, to: to.node, input: to.port }
      new.reason = @memory.dead_end([ends.from, ends.to]) else @model.reason(new)
      if new.reason == "duplicate" { new.lost_to = @model.holder(new.to, new.input) }
      @model.wires[receipt.wire else panic("it's a wire")] = new
      if new.reason == "" { @model.place_twins(new, seen) }
    }
    :disconnect(one) => for id in @model.with_twins(one.wire) { @model.wires.swap_remove(id) }
    :clear_unplaced => {
      cleared = @model.clear_unplaced(author)
      expect receipt.cleared == cleared
    }
    :choose(one) => @model.choose(one.wire, seen)
    :group(new) => {
      inside = seen.nodes_in(receipt.group else panic("it's a group"))
      expect (new.nodes + new.groups.flat_map(id => @remaining_nodes(id))).all(id => inside.has(id))
    }
    :ungroup(one) => {
      @memory.groups[one.group].fate = :ungrouped
      @model.unlink(one.group)
    }
    :reuse(one) => {
      made = receipt.group else panic("it's a group")
      held = @remaining_nodes(one.group)
      @memory.expect_new_copy(one.group, held, made, seen)
      @memory.copy_names(one.group, held, made, seen)
      @copy_in_model(author, one, made, seen)
    }
    :unlink(one) => @model.unlink(one.group)
    :rename_port(rename) => {
      terminal = @memory.ports[(rename.group, rename.port)]
      @memory.ports[(rename.group, rename.name)] = terminal
      if @memory.names[(rename.group, terminal)] != rename.name {
        @memory.chosen.add((rename.group, rename.name))
      }

      @memory.names[(rename.group, terminal)] = rename.name
    }
    :remove_group(one) => {
      @model = @without_families_in(one.group)
      for id in @remaining_nodes(one.group) { @model.remove_node(id) }
      @memory.remove(one.group)
    }
  }
}

// Whether an edit would be accepted if nothing were linked.
fn Workshop.would_unlinking_help(self, editor: Editor, change: Edit) -> Bool {
  var patch = copy @patch
  for group, _ in @patch.families.groups { _ = patch.apply(editor, :unlink(OneGroup { group })) }
  _ = patch.apply(editor, change) catch Refusal(_) { return false }
  true
}

fn Workshop.send(edit self, editor: Editor, change: Edit) {
  var expected: Refusal? = none
  @check(editor, change) catch Refusal(refusal) { expected = refusal }

  (before, seen_before) = (copy @patch, view.of(@patch))
  receipt = @patch.apply(editor, change) catch Refusal(refusal) {
    expect @patch == before
    expect refusal == (expected else :too_deep)
    if refusal is :too_deep { expect seen_before.groups.size >= 8 }
    if refusal.status == 403 {
      expect "{refusal.message}".contains("unlink") == @would_unlinking_help(editor, change)
    }

    return
  }

  expect expected is none
  seen = view.of(@patch)
  @follow(editor.id, change, receipt, seen)
  @model.expect_same(seen)
  @model.expect_same_families(seen)
  seen.expect_routed()
  seen.expect_groups_kept(seen_before)
  @memory.learn(seen)
  expect @patch.groups.count_names() == @memory.kept_names()
}

test "any mix of late edits, from the tutor and students, agrees with the model" (_run: u8) {
  var workshop = Workshop {}
  for kind in [Kind.circle, :add, :add, :add, :add, :point, :add, :circle] {
    workshop.send(sim.one_of(editors), :add_node(AddNode { kind }))
  }

  for _ in 0..130 { workshop.send(sim.one_of(editors), workshop.any_edit()) }
}

test "any mix of late edits to linked groups agrees with the model" (_run: u8) {
  var workshop = Workshop {}
  for kind in [Kind.add, :add, :add, :circle, :add, :add] {
    workshop.send(sim.one_of(editors), :add_node(AddNode { kind }))
  }

  workshop.send(sim.one_of(editors), :group(NewGroup { name: "g", nodes: [1, 2, 3, 4] }))
  for _ in 0..1 + Sim.below(2) {
    workshop.send(sim.one_of(editors), :reuse(Reuse { group: 1, linked: true }))
  }

  for _ in 0..100 {
    workshop.send(sim.one_of(editors), workshop.any_linked_edit())
  }
}
