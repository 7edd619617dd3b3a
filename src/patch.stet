// A patch: the graph that a workshop builds together, and what each edit may do to it. The edits
// themselves are in patch/.
part patch/nodes, patch/wires, patch/choosing, patch/grouping, patch/copying, patch/linking
part patch_rules, proofs/patch, theorems/patch

import server/store
import ./circuit { Circuit, Link, Node, Terminal }
import ./drawing
import ./edits { AddNode, Edit, End, NewGroup, Receipt, Refusal, RenamePort, SetValues }
import ./families { Families }
import ./groups { Groups }
import ./ids { GroupId, NodeId, WireId }
import ./kinds { Kind }
import ./problems { Problem, Rival }
import ./values { Value }

const max_nodes = 500
const max_wires = 2_000

pub type Title = Text where 1 <= it.size <= 200

pub type Role = tutor | student
pub data Editor { id: Text, role: Role }

fn Editor.may_remove(self, author: Str) -> Bool { @role is :tutor or @id == author }

// A wire that someone sent. It's placed unless it has a problem. An end only names a group if it
// couldn't be followed to a node.
pub data Wire { author: Text, from: End, to: End, problem: Problem? }

pub fn Wire.link(self) -> Link? { Link { from: try @from.terminal(), to: try @to.terminal() } }

// Whether it's placed, or waiting for the tutor.
fn Wire.is_live(self) -> Bool { @problem is none | some(:competing(_)) }

pub type Patch {
  pub readonly title: Title,
  pub readonly revision: Int = 0,
  pub readonly circuit: Circuit = Circuit(),
  pub readonly wires: Map<WireId, Wire> = Map(),
  pub readonly groups: Groups = Groups(),
  pub readonly families: Families = Families(),
  last_node: NodeId = 0,
  last_wire: WireId = 0,
}
  // Every wire is either in the circuit or has a reason, and the circuit has no others.
  claim every id, wire in @wires { @circuit.links.has(id) == (wire.problem is none) }
  claim every id, link in @circuit.links { @wires.get(id) is some(wire) and wire.link() == link }
  claim every id, _ in @wires { id <= @last_wire }
  claim every id, _ in @circuit.nodes { id <= @last_node }
  // A placed wire has a port on each boundary that it crosses.
  claim every _, link in @circuit.links { @groups.has_ports_for(link) }
  // Every node in a group exists, and so does the input or output behind each port.
  claim @groups.is_backed_by(@circuit)
  // So does every node in a linked group, and a new node can't be taken for one of its twins.
  claim every id, entry in @families.nodes {
    @circuit.nodes.has(id) and entry.slot.origin <= @last_node
  }

  claim every method { @follows(old self) }
  // The store doesn't test this one, which would be slow. A new patch starts in step.
  claim every pub method {
    if (old self).is_in_step() { @is_in_step() }
  }

pub Patch is store.Row

pub fn Patch.new(title: Title) -> Patch {
  claim result.is_in_step()

  Patch { title }
}

// Merges an edit into the patch as it is now, whichever revision its editor last saw. The claims
// are by subject. Those on `Patch` above cover every edit too: that no id or name changes its
// meaning, and that families stay in step.
pub fn Patch.apply(edit self, editor: Editor, change: Edit) -> Receipt {
  // --- Refusals and the drawing ---

  // An edit that's refused changes nothing, so it can't leave a family half changed.
  claim if fails { identical(self, old self) }

  // Grouping, ungrouping, unlinking and renaming leave every node and wire as it was, and so the
  // drawing too.
  claim if change is :group(_) | :ungroup(_) | :unlink(_) | :rename_port(_) {
    identical(@circuit, old @circuit)
      and identical(@wires, old @wires)
      and identical(drawing.draw(@circuit), drawing.draw(old @circuit))
  }

  // Clearing never changes the drawing either.
  claim if change is :clear_unplaced {
    identical(@circuit, old @circuit)
      and identical(drawing.draw(@circuit), drawing.draw(old @circuit))
  }

  // --- Nodes ---

  // A new node doesn't take the place of one that's there.
  claim if succeeds and result.node is some(id) {
    @circuit.nodes.has(id) and not (old @circuit).nodes.has(id)
  }

  // It's the one that was asked for. It belongs to its editor, as a copy does.
  claim if succeeds and change is :add_node(new) {
    result.node is some(id)
      and @circuit.nodes.get(id) is some(node)
      and node.kind == new.kind
      and identical(node.values, new.values)
  }

  claim every id, node in @circuit.nodes {
    (old @circuit).nodes.has(id)
      or (change is :add_node(_) | :reuse(_) and node.author == editor.id)
  }

  // A node only goes if its author or the tutor removes it, a twin or a group that takes it along.
  claim every id, node in old @circuit.nodes {
    is_meant = match change {
      :remove_node(one) => one.node == id or (old @families).are_twins(one.node, id)
      :remove_group(one) => (old self).goes_with(one.group, id)
      else => false
    }

    @circuit.nodes.has(id) == not (succeeds and is_meant)
      and (@circuit.nodes.has(id) or editor.role is :tutor or editor.id == node.author)
  }

  // --- Values ---

  // A value reaches the node that's named, wherever it has been grouped.
  claim if succeeds and change is :set(set) {
    every name, value in set.values {
      identical(@circuit.nodes.get(set.node)?.values.get(name), some(value))
    }
  }

  // Unless it's the node's own, it also reaches each twin that doesn't own that input. No edit
  // changes any other value, so nobody's work is lost in a merge.
  claim if succeeds and change is :set(set) {
    (old @families).is_set_rightly(set, old @circuit, @circuit)
  } else {
    every id, was in old @circuit.nodes {
      if @circuit.nodes.get(id) is some(node) { identical(node, was) }
    }
  }

  // The inputs that a `set` names become the node's own or cease to be, and no others do.
  claim if succeeds and change is :set(set) { @families.owns_as_set(set, old @families) }

  // --- Sending a wire ---

  // A wire that's sent is kept whatever is wrong with it, if there's room. An end that names a node
  // stays on that node, and one that names a group's port goes to the node behind it.
  claim if change is :connect(sent) {
    succeeds == (old self).has_room_to_connect(sent.from, sent.to)
  }

  claim if succeeds and change is :connect(sent) {
    result.wire is some(id)
      and not (old @wires).has(id)
      and @wires.get(id) is some(wire)
      and is_as_sent(wire, editor, sent.from, sent.to, old @groups)
  }

  // It's placed just if nothing is wrong with it, and otherwise its reason is true. No other wire
  // is affected.
  claim if succeeds and change is :connect(_) {
    result.wire is some(id)
      and @wires.get(id) is some(wire)
      and result.problem == wire.problem
      and is_judged_rightly(wire, old self)
      and keeps_wires_as_they_are(old @wires, @wires)
  }

  // No wire appears but the one that was sent, a twin of the one that was sent or chosen, or one
  // into a node of a new copy. So no other edit takes an input that's there.
  claim every id, wire in @wires {
    (old @wires).has(id)
      or (succeeds and change is :connect(_) and result.wire == id)
      or (succeeds
        and change is :connect(_) | :choose(_)
        and result.wire is some(first)
        and is_twin_of(wire, @wires.get(first), old @families))
      or (change is :reuse(one) and is_in_new_copy(wire, editor, one.linked, old @circuit))
  }

  // --- Choosing, and what else changes a wire's standing ---

  // The tutor may choose any wire whose twins fit. Their choice takes the inputs that it wants, and
  // only overrules its rivals.
  claim if change is :choose(one) {
    succeeds
      == (editor.role is :tutor
        and (old @wires).has(one.wire)
        and (old self).has_room_to_choose(one.wire))
  }

  claim if succeeds and change is :choose(one) {
    is_chosen(one.wire, old self, @wires) and result.problem == @wires.get(one.wire)?.problem
  }

  // Apart from the tutor's choice, a wire's standing only changes when one of its nodes is removed.
  claim if change is not :choose(_) { @keeps_standings(old self) }

  // A student can't place a wire that's waiting, or unplace someone else's except by removing a
  // node of their own that it's attached to.
  claim if editor.role is :student {
    every id, wire in old @wires {
      if @wires.get(id) is some(now) and (now.problem is none) != (wire.problem is none) {
        now.problem is some(:node_removed) and ends_at_node_of(editor.id, wire, old @circuit)
      }
    }
  }

  // --- Deleting wires ---

  // A wire is only lost if its author or the tutor disconnects it or a twin, or clears it while
  // it's neither placed nor waiting for the tutor.
  claim every id, wire in old @wires {
    is_meant = match change {
      :disconnect(one) =>
        one.wire == id or (old @families).are_twin_wires(one.wire, id, old @circuit.links)
      :clear_unplaced =>
        not (old @circuit).links.has(id) and wire.problem is not some(:competing(_))
      else => false
    }

    (is_meant and (editor.role is :tutor or editor.id == wire.author))
      or (@wires.get(id) is some(now) and is_same_wire(now, wire))
  }

  // Disconnecting a wire deletes it and all of its twins.
  claim if succeeds and change is :disconnect(one) {
    every id, _ in @wires {
      id != one.wire and not (old @families).are_twin_wires(one.wire, id, old @circuit.links)
    }
  }

  // Clearing is never refused. It frees the room of every dead wire that the editor may remove, and
  // says how many there were.
  claim if change is :clear_unplaced {
    succeeds
      and @revision == old @revision + 1
      and result.cleared == (old @wires).size - @wires.size
      and every _, wire in @wires {
        wire.problem is none | some(:competing(_))
          or (editor.role is :student and editor.id != wire.author)
      }
  }

  // --- Groups ---

  // A new group doesn't take the place of one that's there, or that's remembered.
  claim if succeeds and result.group is some(id) {
    @groups.all.has(id) and (old @groups).find(id) is none
  }

  // Any group that's there, or that's remembered, can be ungrouped.
  claim if change is :ungroup(one) {
    succeeds == ((old @groups).find(one.group) is not none) and not @groups.all.has(one.group)
  }

  // A late edit can go on naming a group's port until its node is removed, or its group is removed
  // or forgotten. Only ungrouping forgets any, and then only if too much is remembered.
  claim change is :rename_port(_)
    or @groups.keeps_ports(old @groups, node => not @circuit.nodes.has(node))
  claim match change {
    :ungroup(one) => if (old @groups).has_room_to_remember(one.group) {
      @groups.keeps_groups(old @groups)
    }
    :remove_group(one) => @groups.keeps_groups_outside(old @groups, one.group)
    else => @groups.keeps_groups(old @groups)
  }

  // --- Ports' names ---

  // A port can be renamed just if its new name is free and fits, and no other port changes.
  claim if change is :rename_port(rename) {
    succeeds == (old self).can_rename(rename) and if succeeds { @has_renamed(old self, rename) }
  }

  // No renaming or reuse takes a patch past its limit on kept names, or further past it. The number
  // is README.md's, and is written out on purpose, so that a slip in `max_kept_names` fails here.
  claim if change is :rename_port(_) | :reuse(_) {
    @groups.total_names() <= max(20_000, (old @groups).total_names())
  }

  // Nor can names pile up in ungrouped groups, since ungrouping leaves only so much remembered.
  claim if change is :ungroup(one) and (old @groups).all.has(one.group) {
    @groups.remembers_little()
  }

  // --- Families ---

  // A group only joins a family by a linked reuse. It only leaves by being unlinked, ungrouped or
  // removed, or by being the last.
  claim if succeeds {
    (before, after) = (old @families.groups, @families.groups)
    match change {
      :reuse(one) if one.linked and (old @groups).all.has(one.group) =>
        result.group is some(new) and families.are_linked(one.group, new, before, after)
      :unlink(one) | :ungroup(one) => families.have_left([one.group], before, after)
      :remove_group(one) =>
        families.have_left([one.group] + (old @groups).groups_in(one.group), before, after)
      else => identical(after, before)
    }
  }

  // Any group that's there, or that's remembered, can be unlinked. That does nothing more if it
  // isn't linked.
  claim if change is :unlink(one) {
    succeeds == ((old @groups).find(one.group) is not none)
      and if not (old @families).groups.has(one.group) {
        identical(self, Patch { ..old self, revision: @revision })
      }
  }

  var receipt = Receipt {}
  match change {
    :add_node(new) => receipt.node = @add_node(editor, new)
    :set(set) => @set_values(set)
    :remove_node(one) => @remove_node(editor, one.node)
    :connect(ends) => receipt.wire = @connect(editor, ends.from, ends.to)
    :disconnect(one) => @disconnect(editor, one.wire)
    :clear_unplaced => receipt.cleared = @clear_unplaced(editor)
    :choose(one) => {
      @choose(editor, one.wire)
      receipt.wire = one.wire
    }
    :group(new) => receipt.group = @group(new)
    :ungroup(one) => @ungroup(one.group)
    :reuse(one) => receipt.group = @reuse(editor, one.group, one.linked)
    :unlink(one) => @unlink(one.group)
    :remove_group(one) => @remove_group(editor, one.group)
    :rename_port(rename) => @rename_port(rename)
  }

  // Without these two steps, the proof that ports last takes a long search.
  prove if change is :add_node(_) | :connect(_) | :choose(_) | :group(_) | :reuse(_) {
    @groups.keeps_all(old @groups)
  }

  prove change is :remove_node(_) | :remove_group(_) | :rename_port(_)
    or @groups.keeps_ports(old @groups, _ => false)

  if receipt.wire is some(id) { receipt.problem = @wires[id].problem }
  @revision += 1
  receipt
}
