// Making groups, ungrouping and removing them, and renaming their ports.
part of patch

fn Patch.group(edit self, new: NewGroup) -> GroupId {
  claim if (old self).is_in_step() { @is_in_step() }
  claim if fails { identical(self, old self) }
  claim if succeeds {
    @groups.all.has(result) and (old @groups).find(result) is none
  }

  claim @groups.keeps_all(old @groups)

  if new.nodes.any(id => not @circuit.nodes.has(id)) { fail Refusal.no_such_node }
  id = @groups.fold(new.name, new.nodes, new.groups)
  proof circuit.links_have_terminals(@circuit)
  for _, link in @circuit.links {
    invariant @groups.fits(@circuit)
    invariant @groups.keeps_places(old @groups)
    invariant every wire, done in @circuit.links { _rest.has(wire) or @groups.is_routed(done) }
    invariant @groups.follows(old @groups)
      and @groups.keeps_all(old @groups)
      and @groups.all.has(id)

    spec before = @groups
    @groups.open_ports(link)
    proof groups.changes_add_up(old @groups, before, @groups)
  }

  proof families.regrouping_keeps_match(@families, old @groups, @groups)
  id
}

fn Patch.ungroup(edit self, id: GroupId) {
  claim if (old self).is_in_step() { @is_in_step() }
  claim if succeeds {
    families.have_left([id], old @families.groups, @families.groups)
  }

  @groups.unfold(id)
  @families.unlink([id])
  proof families.leaving_keeps_step(old @families, @families, @circuit, [id])
  proof families.leaving_keeps_match(old @families, @families, old @groups, @groups, [id])
}

// Removes a group with all that's in it. A linked group that goes whole leaves its family alone.
fn Patch.remove_group(edit self, editor: Editor, id: GroupId) {
  claim if (old self).is_in_step() { @is_in_step() }
  claim if succeeds {
    families.have_left([id] + (old @groups).groups_in(id), old @families.groups, @families.groups)
  }

  claim if fails { identical(self, old self) }
  claim @has_only_removed(old self, editor)
  claim @groups.keeps_groups_outside(old @groups, id)
  claim @groups.keeps_ports(old @groups, node => not @circuit.nodes.has(node))
  claim if succeeds {
    every node, _ in old @circuit.nodes {
      @circuit.nodes.has(node) == not (old self).goes_with(id, node)
    }
  }

  nodes = @groups.nodes_in(id)

  // Whoever ungrouped it wanted its nodes, so this edit doesn't follow them out.
  if not @groups.all.has(id) { fail Refusal.ungrouped }
  doomed = [id] + @groups.groups_in(id)
  gone = @families.with_twins(nodes, unless_in: doomed)
  prove every group: GroupId { doomed.has(group) == @groups.is_within(id, group) }
  prove @families.has_twins_of_nodes(gone, doomed)
  @remove_nodes(editor, nodes, gone)
  spec emptied = self
  @families.unlink(doomed)
  @groups.remove(id)
  proof families.removing_keeps_step(
    old @families,
    emptied.families,
    @families,
    old @circuit,
    @circuit,
    gone,
    doomed,
  )
  proof families.removing_keeps_match(
    old @families,
    emptied.families,
    old @groups,
    emptied.groups,
    gone,
  )
  proof families.leaving_keeps_match(emptied.families, @families, emptied.groups, @groups, doomed)

  // The two halves of the change are each safe for late edits, and so the whole is.
  proof groups.changes_add_up(old @groups, emptied.groups, @groups)
}

fn Patch.rename_port(edit self, rename: RenamePort) {
  claim if (old self).is_in_step() { @is_in_step() }
  claim if fails { identical(self, old self) }
  claim succeeds == (old self).can_rename(rename)
  claim if succeeds { @has_renamed(old self, rename) }
  claim @groups.keeps_groups(old @groups)
  claim @groups.keeps_name_limit(old @groups)

  group = @groups.find(rename.group) else fail Refusal.no_such_group
  terminal = group.port_named(rename.port) else fail Refusal.no_such_port

  // An ungrouped group still lists the ports of nodes that have been removed since.
  if not @circuit.nodes.has(terminal.node) { fail Refusal.no_such_port }
  var trial = copy @groups
  trial.rename_port(rename.group, terminal, rename.name)
  groups.keep_if_names_fit(edit @groups, trial)
  proof families.regrouping_keeps_match(@families, old @groups, @groups)
}
