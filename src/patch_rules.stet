// The terms that the claims about a patch are written in.
part of patch

// Whether linked groups have the same nodes, the same placed inner wires, and the same values apart
// from their own. It's so wherever nothing is linked, as in a patch from before there were
// families.
pub spec fn Patch.is_in_step(self) -> Bool {
  @families.agrees_with(@circuit) and @families.matches(@groups)
}

spec fn Patch.are_paired(self, one: GroupId, a: NodeId, other: GroupId, b: NodeId) -> Bool {
  @groups.holds(one, a)
    and @groups.holds(other, b)
    and @families.nodes.get(a) is some(entry)
    and @families.nodes.get(b)?.slot == entry.slot
}

// Whether a late edit that was written for `earlier` can't reach anything other than it meant. Each
// node, wire and group here is the one that had its id there, or has an id that hadn't been given
// out.
pub spec fn Patch.follows(self, earlier: Patch) -> Bool {
  earlier.last_node <= @last_node
    and earlier.last_wire <= @last_wire
    and (every id, node in @circuit.nodes {
      id > earlier.last_node
        or (earlier.circuit.nodes.get(id) is some(was) and node.is_same_as(was))
    })
    and (every id, wire in @wires {
      id > earlier.last_wire or (earlier.wires.get(id) is some(was) and is_same_wire(wire, was))
    })
    and @groups.follows(earlier.groups)
}

// Nodes

// Whether all that was in `earlier` is here as it was, and each new node is this editor's.
spec fn Patch.has_only_added(self, earlier: Patch, editor: Editor) -> Bool {
  @groups.keeps_all(earlier.groups)
    and (every id, _ in earlier.groups.all { @groups.all.has(id) })
    and @circuit.keeps_nodes(earlier.circuit)
    and every id, node in @circuit.nodes {
      earlier.circuit.nodes.has(id) or node.author == editor.id
    }
}

// Whether a group's nodes have been given these twins, directly in another.
spec fn Patch.has_twins_in(
  self,
  earlier: Patch,
  group: GroupId,
  twins: Map<NodeId, NodeId>,
) -> Bool {
  @families.has_added(earlier.families, group, twins)
    and @circuit.has_added(earlier.circuit, twins.values())
    and @circuit.has_copies(twins)
    and @groups.has_put(earlier.groups, twins.values(), earlier.groups.path_to(group))
}

// Whether all that's changed of the nodes and wires is that some nodes have gone, which this editor
// may remove, and that their wires have been unplaced.
spec fn Patch.has_only_removed(self, earlier: Patch, editor: Editor) -> Bool {
  (every id, node in @circuit.nodes { identical(earlier.circuit.nodes.get(id), some(node)) })
    and (every id, node in earlier.circuit.nodes {
      @circuit.nodes.has(id) or editor.role is :tutor or editor.id == node.author
    })
    and (every id, _ in @wires { earlier.wires.has(id) })
    and keeps_wires(earlier.wires, @wires)
    and @keeps_standings(earlier)
    and every id, wire in earlier.wires {
      @wires.get(id)?.problem == wire.problem
        or editor.role is :tutor
        or ends_at_node_of(editor.id, wire, earlier.circuit)
    }
}

spec fn Patch.has_removed_node(self, node: NodeId, earlier: Patch) -> Bool {
  earlier.circuit.nodes.has(node) and not @circuit.nodes.has(node)
}

// Whether removing a group removes this node. It does if the node is in it, or a twin is whose
// linked group isn't going whole.
spec fn Patch.goes_with(self, group: GroupId, id: NodeId) -> Bool {
  @groups.holds(group, id) or any twin, entry in @families.nodes {
    @families.are_twins(twin, id)
      and @groups.holds(group, twin)
      and not @groups.is_within(group, entry.group)
  }
}

spec fn ends_at_node_of(author: Str, wire: Wire, circuit: Circuit) -> Bool {
  (wire.from.node is some(from) and circuit.nodes.get(from)?.author == author)
    or (wire.to.node is some(to) and circuit.nodes.get(to)?.author == author)
}

// Keeping wires

spec fn is_same_wire(a: Wire, b: Wire) -> Bool {
  a.author == b.author and a.from == b.from and a.to == b.to
}

spec fn keeps_wires(before: Map<WireId, Wire>, after: Map<WireId, Wire>) -> Bool {
  every id, wire in before { after.get(id) is some(now) and is_same_wire(now, wire) }
}

spec fn keeps_wires_as_they_are(before: Map<WireId, Wire>, after: Map<WireId, Wire>) -> Bool {
  every id, wire in before { after.get(id) == wire }
}

spec fn Patch.keeps_standings(self, earlier: Patch) -> Bool {
  every id, was in earlier.wires {
    if @wires.get(id) is some(now) and now.problem != was.problem {
      now.problem is some(:node_removed)
        and now.link() is some(link)
        and (@has_removed_node(link.from.node, earlier) or @has_removed_node(link.to.node, earlier))
    }
  }
}

spec fn is_one_of(wire: Wire, author: Str, links: [Link]) -> Bool {
  wire.author == author and wire.problem is none and wire.link() is some(link) and links.has(link)
}

// Whether a new wire is a placed twin of another placed one, with the same author.
spec fn is_twin_of(wire: Wire, first: Wire?, families: Families) -> Bool {
  first is some(other)
    and wire.author == other.author
    and wire.problem is none
    and other.problem is none
    and wire.link() is some(twin)
    and other.link() is some(link)
    and families.are_twin_links(link, twin)
}

// Sending a wire

spec fn is_as_sent(wire: Wire, editor: Editor, from: End, to: End, groups: Groups) -> Bool {
  wire.author == editor.id
    and (from.node is none or wire.from == from)
    and (to.node is none or wire.to == to)
    and groups.leads_to(from, wire.from)
    and groups.leads_to(to, wire.to)
}

// Whether a link could be placed, with any twins, if the inputs that it wants were free.
spec fn Patch.is_sound(self, link: Link) -> Bool {
  @circuit.is_sound(link)
    and not (@families.is_inner(link)
      and @circuit.has_loop_with([link] + @families.twin_links([link])))
}

spec fn Patch.is_good(self, link: Link) -> Bool {
  @is_sound(link) and every _, held in @circuit.links { not @families.wants(link, held.to) }
}

// Whether this is wrong with a link or its twins, and nothing that comes before it in NOTES.md's
// order is.
spec fn Patch.is_true_reason(self, link: Link, problem: Problem) -> Bool {
  match problem {
    :makes_loop => @circuit.is_well_typed(link) and not @is_sound(link)
    :duplicate(_) => @is_sound(link) and @circuit.is_true_reason(link, problem)
    :competing(other) => @is_sound(link)
      and if @circuit.is_good(link) {
        @families.is_twin_holder(other.rival, link, @circuit.links)
      } else {
        @circuit.is_true_reason(link, problem)
      }
    else => @circuit.is_true_reason(link, problem)
  }
}

spec fn is_judged_rightly(wire: Wire, before: Patch) -> Bool {
  opaque
  match wire.link() {
    some(link) => (wire.problem is none) == before.is_good(link)
      and if wire.problem is some(problem) { before.is_true_reason(link, problem) }
    none
      if names_unknown_group(wire.from, before.groups)
        or names_unknown_group(wire.to, before.groups) => wire.problem is some(:no_such_group)
    none => wire.problem is some(:no_such_port)
  }
}

spec fn names_unknown_group(end: End, groups: Groups) -> Bool {
  end.group is some(id) and groups.find(id) is none
}

// Whether there's room for a wire with these ends, and for its twins if it would be placed.
spec fn Patch.has_room_to_connect(self, from: End, to: End) -> Bool {
  opaque
  source = @groups.redirect(from).terminal() else return @wires.size < max_wires
  target = @groups.redirect(to).terminal() else return @wires.size < max_wires
  link = Link { from: source, to: target }
  @wires.size + (if @is_good(link) { @families.twin_links([link]).size } else { 0 }) < max_wires
}

// Choosing

// Whether there's room for any twins that choosing this wire would add.
spec fn Patch.has_room_to_choose(self, id: WireId) -> Bool {
  opaque
  link = @wires.get(id)?.link() else return true
  @circuit.links.has(id)
    or not @families.is_inner(link)
    or not @is_sound(link)
    or @wires.size + @families.twin_links([link]).size <= max_wires
}

// A chosen wire is placed unless something other than a rival is wrong with it, which is then its
// reason. Its rivals are overruled just if it's placed, and every other wire stays as it was.
spec fn is_chosen(id: WireId, before: Patch, after: Map<WireId, Wire>) -> Bool {
  opaque
  chosen = after.get(id) else return false
  link = chosen.link() else return keeps_wires_as_they_are(before.wires, after)
  wins = before.circuit.links.has(id) or before.is_sound(link)
  (chosen.problem is none) == wins
    and (if chosen.problem is some(problem) { before.is_true_reason(link, problem) })
    and every other, was in before.wires {
      other == id
        or after.get(other) is some(now)
          and if wins and before.is_rival(other, id, link) {
            now.problem is some(:overruled(by)) and by.rival == id
          } else {
            now.problem == was.problem
          }
    }
}

// Whether another wire holds or is waiting for an input that a chosen one wants, and isn't its
// twin.
spec fn Patch.is_rival(self, id: WireId, chosen: WireId, link: Link) -> Bool {
  id != chosen
    and @wires.get(id) is some(wire)
    and wire.problem is none | some(:competing(_))
    and wire.link() is some(its)
    and (any input: Terminal { @families.wants(link, input) and @families.wants(its, input) })
    and not @families.are_twin_wires(chosen, id, @circuit.links)
}

// Renaming a port

// Whether the port is there, with its node, and its new name is free and fits.
spec fn Patch.can_rename(self, rename: RenamePort) -> Bool {
  opaque
  @groups.find(rename.group) is some(group) and any terminal, _ in group.ports {
    group.has_named(terminal, rename.port)
      and @circuit.nodes.has(terminal.node)
      and group.is_free_for(terminal, rename.name)
      and @groups.has_room_for_names(group.names_added(terminal, rename.name))
  }
}

// Whether just the port that was meant has been renamed. If it already had that name, the groups
// haven't changed at all.
spec fn Patch.has_renamed(self, earlier: Patch, rename: RenamePort) -> Bool {
  earlier.groups.find(rename.group) is some(was) and any terminal, name in was.ports {
    was.has_named(terminal, rename.port)
      and @groups.has_renamed(earlier.groups, rename.group, terminal, rename.name)
      and @groups.keeps_places(earlier.groups)
      and if name == rename.name { identical(@groups, earlier.groups) }
  }
}

// Copying

// Whether `new_nodes` has a new id for each of a group's nodes, and for no others.
spec fn Patch.can_copy(self, id: GroupId, new_nodes: Map<NodeId, NodeId>) -> Bool {
  opaque
  families.are_distinct(new_nodes)
    and (every node, made in new_nodes { @circuit.nodes.has(node) and made > @last_node })
    and (if @groups.all.has(id) {
      every node: NodeId { new_nodes.has(node) == @groups.holds(id, node) }
    })
    and if @groups.find(id) is some(group) {
      every terminal, _ in group.ports {
        if new_nodes.has(terminal.node) { @groups.offers(terminal) }
      }
    }
}

// Whether each new wire is the editor's, and is placed in a new copy. Only a linked one has wires
// from older nodes.
spec fn adds_only_copies(
  before: Patch,
  after: Map<WireId, Wire>,
  editor: Editor,
  is_linked: Bool,
) -> Bool {
  every id, wire in after {
    before.wires.has(id) or is_in_new_copy(wire, editor, is_linked, before.circuit)
  }
}

spec fn is_in_new_copy(wire: Wire, editor: Editor, is_linked: Bool, before: Circuit) -> Bool {
  wire.author == editor.id
    and wire.problem is none
    and wire.link() is some(link)
    and joins_new_nodes(link, is_linked, before)
}

spec fn joins_new_nodes(link: Link, is_linked: Bool, before: Circuit) -> Bool {
  not before.nodes.has(link.to.node) and (is_linked or not before.nodes.has(link.from.node))
}

// Whether this is in step, and linking a copy of this group would nest no linked groups.
spec fn Patch.can_have_linked_copy(self, id: GroupId) -> Bool {
  @is_in_step() and @families.is_clear_of(@groups, id)
}

spec fn Patch.is_ready_to_join(
  self,
  original: GroupId,
  new: GroupId,
  new_nodes: Map<NodeId, NodeId>,
) -> Bool {
  @is_in_step()
    and @families.can_join(@groups, original, new, new_nodes)
    and @circuit.has_copied_links(new_nodes)
}
