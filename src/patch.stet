// A patch: the graph that a workshop builds together, and how each edit is merged into it.
part patch_rules, proofs/patch, theorems/patch

import server/store
import ./circuit { Circuit, Link, Node, Terminal }
import ./drawing
import ./edits { AddNode, Edit, End, NewGroup, Receipt, Refusal, RenamePort, SetValues }
import ./families { Families }
import ./groups { Groups }
import ./ids { GroupId, NodeId, WireId }
import ./kinds { Kind }
import ./problems { Problem, Rival }
import ./values { Value }

const max_nodes = 500
const max_wires = 2_000

pub type Title = Text where 1 <= it.size <= 200

pub type Role = tutor | student
pub data Editor { id: Text, role: Role }

fn Editor.may_remove(self, author: Str) -> Bool { @role is :tutor or @id == author }

// A wire that someone sent. It's placed unless it has a problem. An end only names a group if it
// couldn't be followed to a node.
pub data Wire { author: Text, from: End, to: End, problem: Problem? }

pub fn Wire.link(self) -> Link? { Link { from: try @from.terminal(), to: try @to.terminal() } }

// Whether it's placed, or waiting for the tutor.
fn Wire.is_live(self) -> Bool { @problem is none | some(:competing(_)) }

pub type Patch {
  pub readonly title: Title,
  pub readonly revision: Int = 0,
  pub readonly circuit: Circuit = Circuit(),
  pub readonly wires: Map<WireId, Wire> = Map(),
  pub readonly groups: Groups = Groups(),
  pub readonly families: Families = Families(),
  last_node: NodeId = 0,
  last_wire: WireId = 0,
}
  // Every wire is either in the circuit or has a reason, and the circuit has no others.
  claim every id, wire in @wires { @circuit.links.has(id) == (wire.problem is none) }
  claim every id, link in @circuit.links { @wires.get(id) is some(wire) and wire.link() == link }
  claim every id, _ in @wires { id <= @last_wire }
  claim every id, _ in @circuit.nodes { id <= @last_node }
  // A placed wire has a port on each boundary that it crosses.
  claim every _, link in @circuit.links { @groups.has_ports_for(link) }
  // Every node in a group exists, and so does the input or output behind each port.
  claim @groups.is_backed_by(@circuit)
  // So does every node in a linked group, and a new node can't be taken for one of its twins.
  claim every id, entry in @families.nodes {
    @circuit.nodes.has(id) and entry.slot.origin <= @last_node
  }

  claim every method { @follows(old self) }
  // The store doesn't test this one, which would be slow. A new patch starts in step.
  claim every pub method {
    if (old self).is_in_step() { @is_in_step() }
  }

pub Patch is store.Row

pub fn Patch.new(title: Title) -> Patch {
  claim result.is_in_step()

  Patch { title }
}

// Merges an edit into the patch as it is now, whichever revision its editor last saw.
pub fn Patch.apply(edit self, editor: Editor, change: Edit) -> Receipt {
  // An edit that's refused changes nothing, so it can't leave a family half changed.
  claim if fails { identical(self, old self) }

  // Grouping, ungrouping, unlinking and renaming leave every node and wire as it was, and so the
  // drawing too.
  claim if change is :group(_) | :ungroup(_) | :unlink(_) | :rename_port(_) {
    identical(@circuit, old @circuit)
      and identical(@wires, old @wires)
      and identical(drawing.draw(@circuit), drawing.draw(old @circuit))
  }

  // Any group that's there, or that's remembered, can be ungrouped.
  claim if change is :ungroup(one) {
    succeeds == ((old @groups).find(one.group) is not none) and not @groups.all.has(one.group)
  }

  // So can it be unlinked, which does nothing more if it isn't linked.
  claim if change is :unlink(one) {
    succeeds == ((old @groups).find(one.group) is not none)
      and if not (old @families).groups.has(one.group) {
        identical(self, Patch { ..old self, revision: @revision })
      }
  }

  // A port can be renamed just if its new name is free and fits, and no other port changes.
  claim if change is :rename_port(rename) {
    succeeds == (old self).can_rename(rename) and if succeeds { @has_renamed(old self, rename) }
  }

  // No renaming or reuse takes a patch past its limit on kept names, or further past it.
  claim if change is :rename_port(_) | :reuse(_) {
    @groups.total_names() <= max(20_000, (old @groups).total_names())
  }

  // Nor can names pile up in ungrouped groups, since ungrouping leaves only so much remembered.
  claim if change is :ungroup(one) and (old @groups).all.has(one.group) {
    @groups.remembers_little()
  }

  // A group only joins a family by a linked reuse. It only leaves by being unlinked, ungrouped or
  // removed, or by being the last.
  claim if succeeds {
    (before, after) = (old @families.groups, @families.groups)
    match change {
      :reuse(one) if one.linked and (old @groups).all.has(one.group) =>
        result.group is some(new) and families.are_linked(one.group, new, before, after)
      :unlink(one) | :ungroup(one) => families.have_left([one.group], before, after)
      :remove_group(one) =>
        families.have_left([one.group] + (old @groups).groups_in(one.group), before, after)
      else => identical(after, before)
    }
  }

  // A new node or group doesn't take the place of one that's there.
  claim if succeeds and result.node is some(id) {
    @circuit.nodes.has(id) and not (old @circuit).nodes.has(id)
  }

  claim if succeeds and result.group is some(id) {
    @groups.all.has(id) and (old @groups).find(id) is none
  }

  // A late edit can go on naming a group's port until its node is removed, or its group is removed
  // or forgotten. Only ungrouping forgets any, and then only if too much is remembered.
  claim change is :rename_port(_)
    or @groups.keeps_ports(old @groups, node => not @circuit.nodes.has(node))
  claim match change {
    :ungroup(one) => if (old @groups).has_room_to_remember(one.group) {
      @groups.keeps_groups(old @groups)
    }
    :remove_group(one) => @groups.keeps_groups_outside(old @groups, one.group)
    else => @groups.keeps_groups(old @groups)
  }

  // A wire that's sent is kept whatever is wrong with it, if there's room. An end that names a node
  // stays on that node, and one that names a group's port goes to the node behind it.
  claim if change is :connect(sent) {
    succeeds == (old self).has_room_to_connect(sent.from, sent.to)
  }

  claim if succeeds and change is :connect(sent) {
    result.wire is some(id)
      and not (old @wires).has(id)
      and @wires.get(id) is some(wire)
      and is_as_sent(wire, editor, sent.from, sent.to, old @groups)
  }

  // It's placed just if nothing is wrong with it, and otherwise its reason is true. No other wire
  // is affected.
  claim if succeeds and change is :connect(_) {
    result.wire is some(id)
      and @wires.get(id) is some(wire)
      and result.problem == wire.problem
      and is_judged_rightly(wire, old self)
      and keeps_wires_as_they_are(old @wires, @wires)
  }

  // No wire appears but the one that was sent, a twin of the one that was sent or chosen, or one
  // into a node of a new copy. So no other edit takes an input that's there.
  claim every id, wire in @wires {
    (old @wires).has(id)
      or (succeeds and change is :connect(_) and result.wire == id)
      or (succeeds
        and change is :connect(_) | :choose(_)
        and result.wire is some(first)
        and is_twin_of(wire, @wires.get(first), old @families))
      or (change is :reuse(one) and is_in_new_copy(wire, editor, one.linked, old @circuit))
  }

  // The tutor may choose any wire whose twins fit. Their choice takes the inputs that it wants, and
  // only overrules its rivals.
  claim if change is :choose(one) {
    succeeds
      == (editor.role is :tutor
        and (old @wires).has(one.wire)
        and (old self).has_room_to_choose(one.wire))
  }

  claim if succeeds and change is :choose(one) {
    is_chosen(one.wire, old self, @wires) and result.problem == @wires.get(one.wire)?.problem
  }

  // A wire is only lost if its author or the tutor disconnects it or a twin, or clears it while
  // it's neither placed nor waiting for the tutor.
  claim every id, wire in old @wires {
    is_meant = match change {
      :disconnect(one) =>
        one.wire == id or (old @families).are_twin_wires(one.wire, id, old @circuit.links)
      :clear_unplaced =>
        not (old @circuit).links.has(id) and wire.problem is not some(:competing(_))
      else => false
    }

    (is_meant and (editor.role is :tutor or editor.id == wire.author))
      or (@wires.get(id) is some(now) and is_same_wire(now, wire))
  }

  // Disconnecting a wire deletes it and all of its twins.
  claim if succeeds and change is :disconnect(one) {
    every id, _ in @wires {
      id != one.wire and not (old @families).are_twin_wires(one.wire, id, old @circuit.links)
    }
  }

  // Clearing is never refused. It frees the room of every dead wire that the editor may remove, and
  // says how many there were.
  claim if change is :clear_unplaced {
    succeeds
      and @revision == old @revision + 1
      and result.cleared == (old @wires).size - @wires.size
      and every _, wire in @wires {
        wire.problem is none | some(:competing(_))
          or (editor.role is :student and editor.id != wire.author)
      }
  }

  // It never changes the drawing.
  claim if change is :clear_unplaced {
    identical(@circuit, old @circuit)
      and identical(drawing.draw(@circuit), drawing.draw(old @circuit))
  }

  // Apart from the tutor's choice, a wire's standing only changes when one of its nodes is removed.
  claim if change is not :choose(_) { @keeps_standings(old self) }

  // A node only goes if its author or the tutor removes it, a twin or a group that takes it along.
  claim every id, node in old @circuit.nodes {
    is_meant = match change {
      :remove_node(one) => one.node == id or (old @families).are_twins(one.node, id)
      :remove_group(one) => (old self).goes_with(one.group, id)
      else => false
    }

    @circuit.nodes.has(id) == not (succeeds and is_meant)
      and (@circuit.nodes.has(id) or editor.role is :tutor or editor.id == node.author)
  }

  // A value reaches the node that's named, wherever it has been grouped.
  claim if succeeds and change is :set(set) {
    every name, value in set.values {
      identical(@circuit.nodes.get(set.node)?.values.get(name), some(value))
    }
  }

  // Unless it's the node's own, it also reaches each twin that doesn't own that input. No edit
  // changes any other value, so nobody's work is lost in a merge.
  claim if succeeds and change is :set(set) {
    (old @families).is_set_rightly(set, old @circuit, @circuit)
  } else {
    every id, was in old @circuit.nodes {
      if @circuit.nodes.get(id) is some(node) { identical(node, was) }
    }
  }

  // The inputs that a `set` names become the node's own or cease to be, and no others do.
  claim if succeeds and change is :set(set) { @families.owns_as_set(set, old @families) }

  // A new node is the one that was asked for. It belongs to its editor, as a copy does.
  claim if succeeds and change is :add_node(new) {
    result.node is some(id)
      and @circuit.nodes.get(id) is some(node)
      and node.kind == new.kind
      and identical(node.values, new.values)
  }

  claim every id, node in @circuit.nodes {
    (old @circuit).nodes.has(id)
      or (change is :add_node(_) | :reuse(_) and node.author == editor.id)
  }

  // A student can't place a wire that's waiting, or unplace someone else's except by removing a
  // node of their own that it's attached to.
  claim if editor.role is :student {
    every id, wire in old @wires {
      if @wires.get(id) is some(now) and (now.problem is none) != (wire.problem is none) {
        now.problem is some(:node_removed) and ends_at_node_of(editor.id, wire, old @circuit)
      }
    }
  }

  var receipt = Receipt {}
  match change {
    :add_node(new) => receipt.node = @add_node(editor, new)
    :set(set) => @set_values(set)
    :remove_node(one) => @remove_node(editor, one.node)
    :connect(ends) => receipt.wire = @connect(editor, ends.from, ends.to)
    :disconnect(one) => @disconnect(editor, one.wire)
    :clear_unplaced => receipt.cleared = @clear_unplaced(editor)
    :choose(one) => {
      @choose(editor, one.wire)
      receipt.wire = one.wire
    }
    :group(new) => receipt.group = @group(new)
    :ungroup(one) => @ungroup(one.group)
    :reuse(one) => receipt.group = @reuse(editor, one.group, one.linked)
    :unlink(one) => @unlink(one.group)
    :remove_group(one) => @remove_group(editor, one.group)
    :rename_port(rename) => @rename_port(rename)
  }

  if receipt.wire is some(id) { receipt.problem = @wires[id].problem }
  @revision += 1
  receipt
}

fn Patch.add_node(edit self, editor: Editor, new: AddNode) -> NodeId {
  claim if (old self).is_in_step() { @is_in_step() }
  claim identical(@families.groups, old @families.groups)
  claim if fails { identical(self, old self) }
  claim @groups.keeps_all(old @groups) and @circuit.keeps_nodes(old @circuit)
  claim every id, node in @circuit.nodes {
    (old @circuit).nodes.has(id) or node.author == editor.id
  }

  claim if succeeds {
    not (old @circuit).nodes.has(result)
      and @circuit.nodes.get(result) is some(node)
      and node.kind == new.kind
      and identical(node.values, new.values)
  }

  check_values(new.kind, new.values)
  around = @linked_around(new.group)
  if @circuit.nodes.size + @times_added(around) > max_nodes { fail Refusal.too_many_nodes }
  id = @last_node + 1
  if new.group is some(group) { @groups.put_in_successor(id, group) }
  @circuit.add_node(id, Node { kind: new.kind, author: editor.id, values: new.values })
  @last_node = id
  spec chain = (old @groups).around(new.group)
  prove @circuit.has_added(old @circuit, [id])
  prove not (old @groups).homes.has(id)
  prove @groups.has_put(old @groups, [id], chain) by { groups.homeless_is_put(old @groups, id) }
  proof families.new_nodes_keep_step(
    @families,
    old @circuit,
    @circuit,
    old @groups,
    @groups,
    [id],
    chain,
    around,
  )
  spec added = self
  if around is some(linked) { @add_twins(editor, [id], linked) }
  proof steps_add_up(old self, added, self)
  id
}

// How many times something is added, counting its twins, if it's inside this linked group.
fn Patch.times_added(self, linked: GroupId?) -> Int {
  1 + @families.relatives(linked else return 1).size
}

// Gives a linked group's new nodes their twins, directly in each other group of its family.
fn Patch.add_twins(edit self, editor: Editor, nodes: [NodeId], linked: GroupId) {
  proved require every node in nodes { @circuit.nodes.has(node) }
  claim if (old @families).awaits(nodes, linked, old @circuit, old @groups) { @is_in_step() }
  claim @groups.total_names() == (old @groups).total_names()
  claim identical(@families.groups, old @families.groups)
  claim @has_only_added(old self, editor) and identical(@circuit.links, old @circuit.links)
  claim every id, entry in @families.nodes {
    if nodes.has(id) or not (old @circuit).nodes.has(id) {
      nodes.has(entry.slot.origin)
    } else {
      (old @families).nodes.get(id)?.slot == entry.slot
    }
  }

  spec was_ready = @families.awaits(nodes, linked, @circuit, @groups)
  selves = Map.of(nodes, node => (node, node))
  @families.add_nodes(linked, selves)
  proof families.adding_begins(old @families, @families, @circuit, @groups, nodes, linked, selves)
  relatives = @families.relatives(linked)
  for at, group in relatives {
    invariant identical(@families.groups, old @families.groups)
    invariant @groups.total_names() == (old @groups).total_names()
    invariant if was_ready {
      @families.is_adding(nodes, linked, [linked] + relatives[..at], @circuit)
        and @families.matches(@groups)
    }

    invariant @follows(old self)
      and @has_only_added(old self, editor)
      and identical(@circuit.links, old @circuit.links)
    invariant every id, entry in @families.nodes {
      if nodes.has(id) or not (old @circuit).nodes.has(id) {
        nodes.has(entry.slot.origin)
      } else {
        (old @families).nodes.get(id)?.slot == entry.slot
      }
    }

    spec before = self
    spec done = [linked] + relatives[..at]
    spec twins = @next_ids(nodes)
    @add_twins_in(editor, nodes, group)
    proof additions_add_up(old self, before, self, editor)
    proof families.adding_reaches_group(
      before.families, @families, before.circuit, @circuit, before.groups, @groups, nodes, linked,
      done, group, twins,
    )
    prove done + [group] == [linked] + relatives[..at + 1]
  }

  proof families.adding_ends(@families, nodes, linked, [linked] + relatives, @circuit)
}

fn Patch.add_twins_in(edit self, editor: Editor, nodes: [NodeId], group: GroupId) {
  proved require every node in nodes { @circuit.nodes.has(node) }
  claim @has_twins_in(old self, group, (old self).next_ids(nodes))
  claim @groups.total_names() == (old @groups).total_names()
  claim identical(@families.groups, old @families.groups)
  claim @has_only_added(old self, editor) and identical(@circuit.links, old @circuit.links)
  claim every id, entry in @families.nodes {
    if (old @circuit).nodes.has(id) {
      (old @families).nodes.get(id)?.slot == entry.slot
    } else {
      nodes.has(entry.slot.origin)
    }
  }

  twins = @next_ids(nodes)
  @circuit.add_copies(twins, editor.id)
  prove @circuit.has_added(old @circuit, twins.values())
  prove @circuit.has_copies(twins)
  @last_node += NodeId(nodes.size)
  @families.add_nodes(group, twins)
  prove every made in twins.values() { @circuit.nodes.has(made) }
  prove @groups.fits(@circuit)
  @groups.put_directly_in(twins.values(), group)
  prove @groups.fits(@circuit)
}

// The ids that copies of these nodes would have.
fn Patch.next_ids(self, nodes: [NodeId]) -> Map<NodeId, NodeId> {
  claim families.are_distinct(result) and every id: NodeId { result.has(id) == nodes.has(id) }
  claim every _, made in result {
    @last_node < made and Int(made) <= Int(@last_node) + nodes.size
  }

  var new_nodes = Map<NodeId, NodeId>()
  for at, node in nodes {
    invariant every _, new_node in new_nodes {
      @last_node < new_node and Int(new_node) <= Int(@last_node) + at
    }

    new_nodes[node] = @last_node + NodeId(at + 1)
  }

  new_nodes
}

// Changes only the inputs that are named, so that edits to different inputs merge.
fn Patch.set_values(edit self, set: SetValues) {
  claim if (old self).is_in_step() { @is_in_step() }
  claim identical(@families.groups, old @families.groups)
  claim if fails { identical(self, old self) }
  claim identical(@circuit.links, old @circuit.links)
  claim every id, _ in @circuit.nodes { (old @circuit).nodes.has(id) }
  claim if succeeds {
    (old @families).is_set_rightly(set, old @circuit, @circuit)
      and @families.owns_as_set(set, old @families)
      and every name, value in set.values {
        identical(@circuit.nodes.get(set.node)?.values.get(name), some(value))
      }
  }

  kind = @circuit.nodes.get(set.node)?.kind else fail Refusal.no_such_node
  check_values(kind, set.values)
  @circuit.set_values(set.node, set.values)
  twins = if set.own { [] } else { @families.twins(set.node) }
  spec with_first = @circuit
  for at, twin in twins {
    invariant identical(@circuit.links, old @circuit.links)
    invariant every id, _ in @circuit.nodes { with_first.nodes.has(id) }
    invariant every id, was in with_first.nodes {
      @circuit.nodes.get(id) is some(node)
        and if twins[..at].has(id) {
          families.has_taken(node, was, set.values, input => @families.owns(id, input))
        } else {
          identical(node, was)
        }
    }

    if @circuit.nodes[twin].kind != kind { panic("twins are of one kind") }
    @circuit.set_values(twin, @families.shared_values(twin, set.values))
  }

  prove @families.is_set_rightly(set, old @circuit, @circuit)
  inputs = Set.of(set.values.keys())
  prove every input: Text { inputs.has(input) == set.values.has(input) }
  @families.set_own(set.node, inputs, set.own)
  proof families.setting_keeps_step(old @families, @families, set, old @circuit, @circuit, @groups)
}

fn check_values(kind: Kind, values: Map<Text, Value>) {
  claim succeeds == circuit.suits(kind, values)

  for name, value in values {
    takes = kinds.input_type(kind, name) else fail Refusal.no_such_input
    if value.value_type() != takes { fail Refusal.wrong_type }
  }
}

fn Patch.remove_node(edit self, editor: Editor, id: NodeId) {
  claim if (old self).is_in_step() { @is_in_step() }
  claim identical(@families.groups, old @families.groups)
  claim if fails { identical(self, old self) }
  claim @has_only_removed(old self, editor)
  claim @groups.keeps_groups(old @groups)
  claim @groups.keeps_ports(old @groups, node => not @circuit.nodes.has(node))
  claim if succeeds {
    every node, _ in old @circuit.nodes {
      @circuit.nodes.has(node) == not (node == id or (old @families).are_twins(id, node))
    }
  }

  gone = @families.with_twins([id])

  prove @families.has_twins_of_nodes(gone, [])
  @remove_nodes(editor, [id], gone)
  proof families.removing_nodes_keeps_step(old @families, @families, old @circuit, @circuit, gone)
  proof families.removing_keeps_match(old @families, @families, old @groups, @groups, gone)
}

// `ids` has the nodes that the editor `meant` to remove, and the twins that go with them. The wires
// that held or were waiting for them are kept, with that as their reason.
fn Patch.remove_nodes(edit self, editor: Editor, meant: [NodeId], ids: Set<NodeId>) {
  claim if fails { identical(self, old self) }
  claim identical(@families.groups, old @families.groups)
  claim if succeeds {
    @circuit.has_removed(old @circuit, ids)
      and @families.has_removed(old @families, ids)
      and @groups.has_removed(old @groups, ids)
  }

  claim @has_only_removed(old self, editor)
  claim if succeeds {
    every id, _ in old @circuit.nodes { @circuit.nodes.has(id) == not ids.has(id) }
  }

  claim @groups.keeps_groups(old @groups)
  claim @groups.keeps_ports(old @groups, node => not @circuit.nodes.has(node))
  claim every outer: GroupId {
    every id: GroupId {
      @groups.is_within(outer, id) == (old @groups).is_within(outer, id)
    }
  }

  claim if succeeds {
    every group: GroupId {
      every node: NodeId {
        @groups.holds(group, node) == ((old @groups).holds(group, node) and not ids.has(node))
      }
    }
  }

  if ids.any(id => not @circuit.nodes.has(id)) { fail Refusal.no_such_node }
  if meant.any(id => not editor.may_remove(@circuit.nodes[id].author)) { fail Refusal.not_author }
  if ids.any(id => not editor.may_remove(@circuit.nodes[id].author)) {
    fail Refusal.not_twin_author
  }

  prove every _, wire in @wires {
    if wire.link() is some(link) and link.touches(ids) {
      editor.role is :tutor or ends_at_node_of(editor.id, wire, @circuit)
    }
  }

  @circuit.remove_nodes(ids)
  unplace_attached(edit @wires, ids)
  prove every id, link in @circuit.links {
    (old @circuit).links.get(id) == link and (old @wires).has(id)
  }

  prove every id, link in @circuit.links { @wires.get(id) is some(wire) and wire.link() == link }
  prove every id, wire in @wires { @circuit.links.has(id) == (wire.problem is none) }
  prove every id in ids { (old @circuit).nodes.has(id) and not @circuit.nodes.has(id) }
  @families.remove_nodes(ids)
  prove every id, entry in @families.nodes {
    @circuit.nodes.has(id) and entry.slot.origin <= @last_node
  }

  @groups.remove_nodes(ids)
  prove @keeps_standings(old self)
}

fn unplace_attached(edit wires: Map<WireId, Wire>, nodes: Set<NodeId>) {
  claim every id, _ in wires { (old wires).has(id) }
  claim every id, was in old wires {
    is_attached = was.is_live() and was.link() is some(link) and link.touches(nodes)
    wires.get(id) is some(now)
      and is_same_wire(now, was)
      and now.problem == if is_attached { some(:node_removed) } else { was.problem }
  }

  for _, edit wire in wires {
    if wire.is_live() and wire.link() is some(link) and link.touches(nodes) {
      wire.problem = :node_removed
    }
  }
}

fn Patch.connect(edit self, editor: Editor, from: End, to: End) -> WireId {
  claim if (old self).is_in_step() { @is_in_step() }
  claim @groups.keeps_all(old @groups)
  claim every group, _ in old @groups.all { @groups.all.has(group) }
  claim identical(@circuit.nodes, old @circuit.nodes)
  claim if fails { identical(self, old self) }

  claim succeeds == (old self).has_room_to_connect(from, to)
  claim if succeeds {
    not (old @wires).has(result)
      and @wires.get(result) is some(wire)
      and is_as_sent(wire, editor, from, to, old @groups)
      and is_judged_rightly(wire, old self)
  }

  claim keeps_wires_as_they_are(old @wires, @wires)
  claim every id, wire in @wires {
    (old @wires).has(id)
      or (succeeds and (id == result or is_twin_of(wire, @wires.get(result), @families)))
  }

  var wire = Wire {
    author: editor.id,
    from: @groups.redirect(from),
    to: @groups.redirect(to),
    problem: none,
  }

  wire.problem = match wire.link() {
    some(link) => @problem_with(link)
    none if @has_group_of(from) and @has_group_of(to) => :no_such_port
    none => :no_such_group
  }

  twins = if wire.problem is none and wire.link() is some(link) {
    @families.twin_links([link])
  } else {
    []
  }

  if @wires.size + 1 + twins.size > max_wires { fail Refusal.too_many_wires }
  spec judged = wire
  prove is_judged_rightly(judged, self)
  id = @add_wire(wire)
  prove @wires.get(id) == judged
  spec added = self
  @add_placed_wires(editor.id, twins)
  proof steps_add_up(old self, added, self)
  proof families.regrouping_keeps_match(@families, old @groups, @groups)
  spec placed: [Link] = if judged.problem is none and judged.link() is some(link) {
    [link]
  } else {
    []
  }

  proof circuit.gains_add_up(old @circuit, added.circuit, @circuit, placed, twins)
  proof families.placing_keeps_step(@families, old @circuit, @circuit, placed, twins)
  id
}

// Why a link can't be placed, along with its twins if it's inner.
fn Patch.problem_with(self, link: Link) -> Problem? {
  claim (result is none) == @is_good(link)
  claim if result is some(problem) { @is_true_reason(link, problem) }

  alone = @circuit.problem_with(link)
  if not @families.is_inner(link) or alone?.is_rivalry() == false { return alone }
  if @circuit.would_loop([link] + @families.twin_links([link])) { return :makes_loop }
  alone else :competing(Rival { rival: try @families.twin_holder(link, @circuit.holders()) })
}

// Gives a wire the next id, and tries to place it unless it already has a problem.
fn Patch.add_wire(edit self, take wire: Wire) -> WireId {
  proved require wire.problem is not none or wire.link() is not none
  claim @groups.total_names() == (old @groups).total_names()
  claim @groups.keeps_all(old @groups)
    and every group, _ in old @groups.all { @groups.all.has(group) }
  claim identical(@circuit.nodes, old @circuit.nodes)
  claim @groups.keeps_places(old @groups)
  claim if @wires.get(result) is some(added)
      and added.problem is none
      and added.link() is some(link) {
    @circuit.has_gained(old @circuit, [link])
  } else {
    identical(@circuit, old @circuit)
  }

  claim not (old @wires).has(result)
  claim every other: WireId {
    other == result or @wires.get(other) == (old @wires).get(other)
  }

  claim @wires.get(result) is some(added)
    and is_same_wire(added, old wire)
    and if (old wire).problem is none and added.link() is some(link) {
      (added.problem is none) == (old @circuit).is_good(link)
    } else {
      added.problem == (old wire).problem
    }

  id = @last_wire + 1
  if wire.problem is none and wire.link() is some(link) {
    wire.problem = @circuit.connect(id, link)
  }

  proof circuit.links_have_terminals(@circuit)
  if @circuit.links.get(id) is some(link) { @groups.open_ports(link) }
  @wires[id] = wire
  @last_wire = id

  // Without this step, the proof that each link still has its wire takes a long search.
  prove every other, link in @circuit.links {
    other == id
      or ((old @circuit).links.get(other) == link and @wires.get(other) == (old @wires).get(other))
  }

  id
}

// Adds a wire for each of these links, which are known to have no problem.
fn Patch.add_placed_wires(edit self, author: Str, links: [Link]) {
  claim @circuit.has_gained(old @circuit, links) and @groups.keeps_places(old @groups)
  claim @groups.total_names() == (old @groups).total_names()
  claim @groups.keeps_all(old @groups)
    and every group, _ in old @groups.all { @groups.all.has(group) }
  claim identical(@circuit.nodes, old @circuit.nodes)
    and keeps_wires_as_they_are(old @wires, @wires)
  claim every id, wire in @wires { (old @wires).has(id) or is_one_of(wire, author, links) }

  for at, link in links {
    invariant @circuit.has_gained(old @circuit, links[..at]) and @groups.keeps_places(old @groups)
    invariant @groups.total_names() == (old @groups).total_names()
    invariant @follows(old self)
      and @groups.keeps_all(old @groups)
      and every group, _ in old @groups.all { @groups.all.has(group) }
    invariant identical(@circuit.nodes, old @circuit.nodes)
      and keeps_wires_as_they_are(old @wires, @wires)
    invariant every id, wire in @wires { (old @wires).has(id) or is_one_of(wire, author, links) }

    spec before = self
    from = End { node: link.from.node, port: link.from.port }
    to = End { node: link.to.node, port: link.to.port }
    id = @add_wire(Wire { author, from, to, problem: none })
    if @wires[id].problem is not none { panic("a twin or a copy of a wire can be placed") }
    proof circuit.gains_add_up(old @circuit, before.circuit, @circuit, links[..at], [link])
    prove links[..at] + [link] == links[..at + 1]
    proof steps_add_up(old self, before, self)
  }
}

fn Patch.has_group_of(self, end: End) -> Bool {
  @groups.find(end.group else return true) is not none
}

// A wire and its twins, which it only has while it's placed.
fn Patch.with_twin_wires(self, id: WireId) -> Set<WireId> {
  claim every other: WireId {
    result.has(other) == (other == id or @families.are_twin_wires(id, other, @circuit.links))
  }

  var ids = Set.of([id])
  link = @circuit.links.get(id) else return ids
  for other, its in @circuit.links {
    if @families.are_twin_links(link, its) { ids.add(other) }
  }

  ids
}

fn Patch.disconnect(edit self, editor: Editor, id: WireId) {
  claim if (old self).is_in_step() { @is_in_step() }
  claim if fails { identical(self, old self) }
  claim identical(@circuit.nodes, old @circuit.nodes)
  claim every other, wire in @wires { (old @wires).get(other) == wire }
  claim if succeeds {
    every other, wire in old @wires {
      is_meant = other == id or @families.are_twin_wires(id, other, old @circuit.links)
      @wires.has(other) == not is_meant
        and if is_meant { editor.role is :tutor or editor.id == wire.author }
    }
  }

  if not @wires.has(id) { fail Refusal.no_such_wire }
  if not editor.may_remove(@wires[id].author) { fail Refusal.not_author }
  doomed = @with_twin_wires(id)
  if doomed.any(it => not editor.may_remove(@wires[it].author)) { fail Refusal.not_twin_author }
  proof families.twin_wires_are_whole(@families, @circuit, id, doomed)
  @circuit.disconnect_all(doomed)
  proof families.unplacing_keeps_step(@families, old @circuit, @circuit, doomed)
  @wires.retain((other, _) => not doomed.has(other))

  // Without this step, the proof that each link still has its wire takes a long search.
  prove every other, _ in @circuit.links { @wires.get(other) == (old @wires).get(other) }
}

// Deletes the unplaced wires that the editor could disconnect, except those that are waiting for
// the tutor. Returns how many it deleted.
fn Patch.clear_unplaced(edit self, editor: Editor) -> Int {
  size_before = @wires.size
  @wires.retain((_, wire) => wire.is_live() or not editor.may_remove(wire.author))
  size_before - @wires.size
}

// Gives a wire its input, and overrules the wires that held or were waiting for that. If something
// else is wrong with it by now, only its reason changes.
fn Patch.choose(edit self, editor: Editor, id: WireId) {
  claim if (old self).is_in_step() { @is_in_step() }
  claim keeps_wires(old @wires, @wires)
  claim every other, wire in @wires {
    (old @wires).has(other) or is_twin_of(wire, @wires.get(id), @families)
  }

  claim succeeds
    == (editor.role is :tutor and (old @wires).has(id) and (old self).has_room_to_choose(id))
  claim if fails { identical(self, old self) }
  claim @groups.keeps_all(old @groups) and identical(@circuit.nodes, old @circuit.nodes)
  claim if succeeds { is_chosen(id, old self, @wires) }

  if editor.role is not :tutor { fail Refusal.not_tutor }
  wire = @wires.get(id) else fail Refusal.no_such_wire
  link = wire.link() else return

  if wire.problem is none { return @overrule_rivals(id, link) }
  if @problem_with(link) is some(problem) and not problem.is_rivalry() {
    @wires[id].problem = problem
    return
  }

  twins = @families.twin_links([link])
  if @families.is_inner(link) and @wires.size + twins.size > max_wires {
    fail Refusal.too_many_wires
  }

  prove @is_sound(link)
  @overrule_rivals(id, link)

  // Its only fault was its rivals, so the second try can't fail.
  spec freed = self
  proof circuit.stays_sound(old @circuit, @circuit, link)
  prove @circuit.is_good(link)
  prove @wires[id].link() == link
  @retry(id)
  prove @wires[id].problem is none
  spec placed = self
  @add_placed_wires(wire.author, twins)
  proof steps_add_up(old self, freed, placed)
  proof steps_add_up(old self, placed, self)
  proof circuit.gains_add_up(freed.circuit, placed.circuit, @circuit, [link], twins)
  proof families.placing_keeps_step(@families, freed.circuit, @circuit, [link], twins)
  proof families.regrouping_keeps_match(@families, old @groups, @groups)
}

// Tries again to place a wire that has a problem.
fn Patch.retry(edit self, id: WireId) {
  claim @groups.keeps_places(old @groups)
  claim if @wires.get(id) is some(wire) and wire.problem is none and wire.link() is some(link) {
    @circuit.has_gained(old @circuit, [link])
  }

  claim keeps_wires(old @wires, @wires) and @groups.keeps_all(old @groups)
  claim identical(@circuit.nodes, old @circuit.nodes)
  claim every other: WireId { other == id or @wires.get(other) == (old @wires).get(other) }
  claim @wires.get(id) is some(wire)
    and if wire.link() is some(link) {
      (wire.problem is none) == (old @circuit).is_good(link)
        and if wire.problem is some(problem) {
          (old @circuit).is_true_reason(link, problem)
            and identical(@circuit, old @circuit)
            and identical(@groups, old @groups)
        }
    }

  link = @wires[id].link() else return
  @wires[id].problem = @circuit.connect(id, link)
  proof circuit.links_have_terminals(@circuit)
  if @wires[id].problem is none { @groups.open_ports(link) }
}

// Overrules each wire that holds or is waiting for an input that the winner wants, except its
// twins.
fn Patch.overrule_rivals(edit self, winner: WireId, link: Link) {
  claim if (old self).is_in_step() { @is_in_step() }
  claim keeps_wires(old @wires, @wires) and every id, _ in @wires { (old @wires).has(id) }
  claim identical(@circuit.nodes, old @circuit.nodes)
  claim every id, kept in @circuit.links {
    (old @circuit).links.get(id) == kept and not (old self).is_rival(id, winner, link)
  }

  claim every id, was in old @wires {
    @wires[id].problem
      == if (old self).is_rival(id, winner, link) {
        some(:overruled(Rival { rival: winner }))
      } else {
        was.problem
      }
  }

  spared = @with_twin_wires(winner)
  var rivals = Set<WireId>()
  for id, wire in @wires {
    if spared.has(id) or not wire.is_live() { continue }
    if wire.link() is some(other) and @families.compete(link, other) { rivals.add(id) }
  }

  prove every id: WireId { rivals.has(id) == @is_rival(id, winner, link) }
  proof families.twin_wires_are_whole(@families, @circuit, winner, spared)
  proof families.rivals_are_whole(@families, @circuit.links, link, spared, rivals)
  @circuit.disconnect_all(rivals)
  proof families.unplacing_keeps_step(@families, old @circuit, @circuit, rivals)
  for loser in rivals {
    invariant every id, _ in @wires { (old @wires).has(id) }
    invariant every id, was in old @wires {
      @wires.get(id) is some(now)
        and is_same_wire(now, was)
        and now.problem
          == if rivals.has(id) and not _rest.has(id) {
            some(:overruled(Rival { rival: winner }))
          } else {
            was.problem
          }
    }

    @wires[loser].problem = :overruled(Rival { rival: winner })
  }
}

fn Patch.group(edit self, new: NewGroup) -> GroupId {
  claim if (old self).is_in_step() { @is_in_step() }
  claim if fails { identical(self, old self) }
  claim if succeeds {
    @groups.all.has(result) and (old @groups).find(result) is none
  }

  claim @groups.keeps_all(old @groups)

  if new.nodes.any(id => not @circuit.nodes.has(id)) { fail Refusal.no_such_node }
  id = @groups.fold(new.name, new.nodes, new.groups)
  proof circuit.links_have_terminals(@circuit)
  for _, link in @circuit.links {
    invariant @groups.fits(@circuit)
    invariant @groups.keeps_places(old @groups)
    invariant every wire, done in @circuit.links { _rest.has(wire) or @groups.is_routed(done) }
    invariant @groups.follows(old @groups)
      and @groups.keeps_all(old @groups)
      and @groups.all.has(id)

    spec before = @groups
    @groups.open_ports(link)
    proof groups.changes_add_up(old @groups, before, @groups)
  }

  proof families.regrouping_keeps_match(@families, old @groups, @groups)
  id
}

fn Patch.ungroup(edit self, id: GroupId) {
  claim if (old self).is_in_step() { @is_in_step() }
  claim if succeeds {
    families.have_left([id], old @families.groups, @families.groups)
  }

  @groups.unfold(id)
  @families.unlink([id])
  proof families.leaving_keeps_step(old @families, @families, @circuit, [id])
  proof families.leaving_keeps_match(old @families, @families, old @groups, @groups, [id])
}

fn Patch.rename_port(edit self, rename: RenamePort) {
  claim if (old self).is_in_step() { @is_in_step() }
  claim if fails { identical(self, old self) }
  claim succeeds == (old self).can_rename(rename)
  claim if succeeds { @has_renamed(old self, rename) }
  claim @groups.keeps_groups(old @groups)
  claim @groups.keeps_name_limit(old @groups)

  group = @groups.find(rename.group) else fail Refusal.no_such_group
  terminal = group.port_named(rename.port) else fail Refusal.no_such_port

  // An ungrouped group still lists the ports of nodes that have been removed since.
  if not @circuit.nodes.has(terminal.node) { fail Refusal.no_such_port }
  var renamed = copy @groups
  renamed.rename_port(rename.group, terminal, rename.name)
  renamed.check_names(@groups)
  @groups = renamed
  proof families.regrouping_keeps_match(@families, old @groups, @groups)
}

// A linked copy also gets the wires that enter the group, even if it's too late to join its family.
fn Patch.reuse(edit self, editor: Editor, id: GroupId, is_linked: Bool) -> GroupId {
  claim if (old self).is_in_step() { @is_in_step() }
  claim if succeeds and is_linked and (old @groups).all.has(id) {
    families.are_linked(id, result, old @families.groups, @families.groups)
  } else {
    identical(@families.groups, old @families.groups)
  }

  claim if fails { identical(self, old self) }
  claim if succeeds {
    @groups.all.has(result) and (old @groups).find(result) is none
  }

  claim @has_only_added(old self, editor) and keeps_wires_as_they_are(old @wires, @wires)
  claim adds_only_copies(old self, @wires, editor, is_linked)
  claim @groups.keeps_name_limit(old @groups)

  nodes = @groups.nodes_in(id).sorted()
  if is_linked and @would_nest(id, nodes) { fail Refusal.nested_link }
  joins = is_linked and @groups.all.has(id)
  new_nodes = @next_ids(nodes)
  group = @copy_group(editor, id, new_nodes, with_entering: is_linked)
  if joins { @join_family(id, group, new_nodes) }
  group
}

fn Patch.join_family(edit self, original: GroupId, new: GroupId, new_nodes: Map<NodeId, NodeId>) {
  proved require families.are_distinct(new_nodes) and @circuit.has_copies(new_nodes)
  claim families.are_linked(original, new, old @families.groups, @families.groups)
  claim if (old self).is_ready_to_join(original, new, new_nodes) { @is_in_step() }

  @families.join(original, new, new_nodes)
  proof families.joining_keeps_step(
    old @families,
    @families,
    @circuit,
    @groups,
    original,
    new,
    new_nodes,
  )
}

// Copies a group's nodes, and the placed wires between them. The copies belong to the editor.
fn Patch.copy_group(
  edit self,
  editor: Editor,
  id: GroupId,
  new_nodes: Map<NodeId, NodeId>,
  with_entering: Bool,
) -> GroupId {
  proved require @can_copy(id, new_nodes)
  claim if (old self).is_in_step() { @is_in_step() }
  claim if succeeds and (old self).can_have_linked_copy(id) {
    @is_ready_to_join(id, result, new_nodes)
  }

  claim identical(@families.groups, old @families.groups)
  claim if fails { identical(self, old self) }
  claim if succeeds {
    @groups.all.has(result) and (old @groups).find(result) is none
  }

  claim if succeeds { @circuit.has_copies(new_nodes) }
  claim @has_only_added(old self, editor) and keeps_wires_as_they_are(old @wires, @wires)
  claim adds_only_copies(old self, @wires, editor, with_entering)
  claim @groups.keeps_name_limit(old @groups)

  links = @circuit.copied_links(new_nodes, with_entering)
  times = @times_added(@linked_around(@groups.find(id)?.parent))
  if @circuit.nodes.size + times * new_nodes.size > max_nodes { fail Refusal.too_many_nodes }
  if @wires.size + times * links.size > max_wires { fail Refusal.too_many_wires }
  prove every link in links { joins_new_nodes(link, with_entering, @circuit) }

  group = @copy_nodes(editor, id, new_nodes)
  spec copied = self
  twins = @families.twin_links(links)
  prove every link in twins { joins_new_nodes(link, with_entering, old @circuit) }
  spec own_links = links
  spec own_twins = twins
  @add_placed_wires(editor.id, links + twins)
  proof additions_add_up(old self, copied, self, editor)
  proof families.placing_keeps_step(@families, copied.circuit, @circuit, own_links, own_twins)
  proof families.regrouping_keeps_match(@families, copied.groups, @groups)
  prove if (old self).can_have_linked_copy(id) { @is_ready_to_join(id, group, new_nodes) } by {
    prove own_twins.first() is none
    circuit.copy_is_wired(old @circuit, copied.circuit, @circuit, new_nodes, with_entering)
    families.copy_can_still_join(@families, copied.groups, @groups, id, group, new_nodes)
  }

  group
}

// Adds a copy of a group that has no wires yet, and its nodes' twins if it's inside a linked one.
fn Patch.copy_nodes(
  edit self,
  editor: Editor,
  id: GroupId,
  new_nodes: Map<NodeId, NodeId>,
) -> GroupId {
  proved require @can_copy(id, new_nodes)
  claim if (old self).is_in_step() { @is_in_step() }
  claim if succeeds and (old self).can_have_linked_copy(id) {
    identical(@families, old @families)
      and @families.can_join(@groups, id, result, new_nodes)
      and @circuit.has_added(old @circuit, new_nodes.values())
  }

  claim identical(@families.groups, old @families.groups)
  claim if fails { identical(self, old self) }
  claim if succeeds {
    @groups.all.has(result) and (old @groups).find(result) is none
  }

  claim if succeeds { @circuit.has_copies(new_nodes) }
  claim @has_only_added(old self, editor) and identical(@circuit.links, old @circuit.links)
  claim @families.keeps_apart(old @circuit)
  claim @groups.keeps_name_limit(old @groups)

  place = @groups.find(id)?.parent
  around = @linked_around(place)
  spec chain = @groups.around(place)
  var with_copy = copy @groups
  group = with_copy.add_copy(id, new_nodes)
  with_copy.check_names(@groups)
  @groups = with_copy
  @circuit.add_copies(new_nodes, editor.id)
  nodes = new_nodes.values()
  if nodes.max() is some(last) { @last_node = last }
  prove every node, made in new_nodes {
    (old @circuit).nodes.get(node) is some(was) and @circuit.nodes.get(made)?.kind == was.kind
  }

  prove @groups.fits(@circuit)
  prove @circuit.has_copies(new_nodes)
  prove @circuit.has_added(old @circuit, nodes)
  proof families.new_nodes_keep_step(
    @families,
    old @circuit,
    @circuit,
    old @groups,
    @groups,
    nodes,
    chain,
    around,
  )
  proof families.copy_can_join(@families, old @groups, @groups, id, group, new_nodes, chain)
  spec copied = self
  prove copied.follows(old self) and copied.has_only_added(old self, editor)
  if around is some(linked) { @add_twins(editor, nodes, linked) }
  proof additions_add_up(old self, copied, self, editor)
  proof circuit.copies_are_kept(copied.circuit, @circuit, new_nodes)
  prove every node, entry in @families.nodes {
    (old @circuit).nodes.has(node) == (entry.slot.origin <= old @last_node)
  }

  group
}

// The linked group that something new in this place would be inside, if any.
fn Patch.linked_around(self, place: GroupId?) -> GroupId? {
  claim @families.is_linked_one(result, @groups.around(place))

  @groups.around(place).first_where(id => @families.groups.has(id))
}

// Whether a group is inside a linked one, or holds one. If it has been ungrouped, it stands for the
// nodes that it had.
fn Patch.would_nest(self, id: GroupId, nodes: [NodeId]) -> Bool {
  claim if @groups.all.has(id) and not result { @families.is_clear_of(@groups, id) }

  proof groups.within_by_place(@groups, id)
  if @linked_around(@groups.find(id)?.parent) is not none { return true }
  if not @groups.all.has(id) { return nodes.any(node => @families.nodes.has(node)) }
  @groups.groups_in(id).any(inner => @families.groups.has(inner))
}

fn Patch.unlink(edit self, id: GroupId) {
  claim if (old self).is_in_step() { @is_in_step() }
  claim if succeeds {
    families.have_left([id], old @families.groups, @families.groups)
  }

  if @groups.find(id) is none { fail Refusal.no_such_group }
  @families.unlink([id])
  proof families.leaving_keeps_step(old @families, @families, @circuit, [id])
  proof families.leaving_keeps_match(old @families, @families, @groups, @groups, [id])
}

// Removes a group with all that's in it. A linked group that goes whole leaves its family alone.
fn Patch.remove_group(edit self, editor: Editor, id: GroupId) {
  claim if (old self).is_in_step() { @is_in_step() }
  claim if succeeds {
    families.have_left([id] + (old @groups).groups_in(id), old @families.groups, @families.groups)
  }

  claim if fails { identical(self, old self) }
  claim @has_only_removed(old self, editor)
  claim @groups.keeps_groups_outside(old @groups, id)
  claim @groups.keeps_ports(old @groups, node => not @circuit.nodes.has(node))
  claim if succeeds {
    every node, _ in old @circuit.nodes {
      @circuit.nodes.has(node) == not (old self).goes_with(id, node)
    }
  }

  nodes = @groups.nodes_in(id)

  // Whoever ungrouped it wanted its nodes, so this edit doesn't follow them out.
  if not @groups.all.has(id) { fail Refusal.ungrouped }
  doomed = [id] + @groups.groups_in(id)
  gone = @families.with_twins(nodes, unless_in: doomed)
  prove every group: GroupId { doomed.has(group) == @groups.is_within(id, group) }
  prove @families.has_twins_of_nodes(gone, doomed)
  @remove_nodes(editor, nodes, gone)
  spec emptied = self
  @families.unlink(doomed)
  @groups.remove(id)
  proof families.removing_keeps_step(
    old @families,
    emptied.families,
    @families,
    old @circuit,
    @circuit,
    gone,
    doomed,
  )
  proof families.removing_keeps_match(
    old @families,
    emptied.families,
    old @groups,
    emptied.groups,
    gone,
  )
  proof families.leaving_keeps_match(emptied.families, @families, emptied.groups, @groups, doomed)

  // The two halves of the change are each safe for late edits, and so the whole is.
  proof groups.changes_add_up(old @groups, emptied.groups, @groups)
}
