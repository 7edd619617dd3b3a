// Joining and leaving a family, and giving a linked group's new nodes their twins.
part of patch

fn Patch.join_family(edit self, original: GroupId, new: GroupId, new_nodes: Map<NodeId, NodeId>) {
  proved require families.are_distinct(new_nodes) and @circuit.has_copies(new_nodes)
  claim families.are_linked(original, new, old @families.groups, @families.groups)
  claim if (old self).is_ready_to_join(original, new, new_nodes) { @is_in_step() }

  @families.join(original, new, new_nodes)
  proof families.joining_keeps_step(
    old @families,
    @families,
    @circuit,
    @groups,
    original,
    new,
    new_nodes,
  )
}

// Whether a group is inside a linked one, or holds one. If it has been ungrouped, it stands for the
// nodes that it had.
fn Patch.would_nest(self, id: GroupId, nodes: [NodeId]) -> Bool {
  claim if @groups.all.has(id) and not result { @families.is_clear_of(@groups, id) }

  proof groups.within_by_place(@groups, id)
  if @linked_around(@groups.find(id)?.parent) is not none { return true }
  if not @groups.all.has(id) { return nodes.any(node => @families.nodes.has(node)) }
  @groups.groups_in(id).any(inner => @families.groups.has(inner))
}

fn Patch.unlink(edit self, id: GroupId) {
  claim if (old self).is_in_step() { @is_in_step() }
  claim if succeeds {
    families.have_left([id], old @families.groups, @families.groups)
  }

  if @groups.find(id) is none { fail Refusal.no_such_group }
  @families.unlink([id])
  proof families.leaving_keeps_step(old @families, @families, @circuit, [id])
  proof families.leaving_keeps_match(old @families, @families, @groups, @groups, [id])
}

// The linked group that something new in this place would be inside, if any.
fn Patch.linked_around(self, place: GroupId?) -> GroupId? {
  claim @families.is_linked_one(result, @groups.around(place))

  @groups.around(place).first_where(id => @families.groups.has(id))
}

// How many times something is added, counting its twins, if it's inside this linked group.
fn Patch.times_added(self, linked: GroupId?) -> Int {
  1 + @families.relatives(linked else return 1).size
}

// Gives a linked group's new nodes their twins, directly in each other group of its family.
fn Patch.add_twins(edit self, editor: Editor, nodes: [NodeId], linked: GroupId) {
  proved require every node in nodes { @circuit.nodes.has(node) }
  claim if (old @families).awaits(nodes, linked, old @circuit, old @groups) { @is_in_step() }
  claim @groups.total_names() == (old @groups).total_names()
  claim identical(@families.groups, old @families.groups)
  claim @has_only_added(old self, editor) and identical(@circuit.links, old @circuit.links)
  claim every id, entry in @families.nodes {
    if nodes.has(id) or not (old @circuit).nodes.has(id) {
      nodes.has(entry.slot.origin)
    } else {
      (old @families).nodes.get(id)?.slot == entry.slot
    }
  }

  spec was_ready = @families.awaits(nodes, linked, @circuit, @groups)
  selves = Map.of(nodes, node => (node, node))
  @families.add_nodes(linked, selves)
  proof families.adding_begins(old @families, @families, @circuit, @groups, nodes, linked, selves)
  relatives = @families.relatives(linked)
  for at, group in relatives {
    invariant identical(@families.groups, old @families.groups)
    invariant @groups.total_names() == (old @groups).total_names()
    invariant if was_ready {
      @families.is_adding(nodes, linked, [linked] + relatives[..at], @circuit)
        and @families.matches(@groups)
    }

    invariant @follows(old self)
      and @has_only_added(old self, editor)
      and identical(@circuit.links, old @circuit.links)
    invariant every id, entry in @families.nodes {
      if nodes.has(id) or not (old @circuit).nodes.has(id) {
        nodes.has(entry.slot.origin)
      } else {
        (old @families).nodes.get(id)?.slot == entry.slot
      }
    }

    spec before = self
    spec done = [linked] + relatives[..at]
    spec twins = @next_ids(nodes)
    @add_twins_in(editor, nodes, group)
    proof additions_add_up(old self, before, self, editor)
    proof families.adding_reaches_group(
      before.families, @families, before.circuit, @circuit, before.groups, @groups, nodes, linked,
      done, group, twins,
    )
    prove done + [group] == [linked] + relatives[..at + 1]
  }

  proof families.adding_ends(@families, nodes, linked, [linked] + relatives, @circuit)
}

fn Patch.add_twins_in(edit self, editor: Editor, nodes: [NodeId], group: GroupId) {
  proved require every node in nodes { @circuit.nodes.has(node) }
  claim @has_twins_in(old self, group, (old self).next_ids(nodes))
  claim @groups.total_names() == (old @groups).total_names()
  claim identical(@families.groups, old @families.groups)
  claim @has_only_added(old self, editor) and identical(@circuit.links, old @circuit.links)
  claim every id, entry in @families.nodes {
    if (old @circuit).nodes.has(id) {
      (old @families).nodes.get(id)?.slot == entry.slot
    } else {
      nodes.has(entry.slot.origin)
    }
  }

  twins = @next_ids(nodes)
  @circuit.add_copies(twins, editor.id)
  prove @circuit.has_added(old @circuit, twins.values())
  prove @circuit.has_copies(twins)
  @last_node += NodeId(nodes.size)
  @families.add_nodes(group, twins)
  prove every made in twins.values() { @circuit.nodes.has(made) }
  prove @groups.fits(@circuit)
  @groups.put_directly_in(twins.values(), group)
  prove @groups.fits(@circuit)
}
