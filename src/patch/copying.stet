// Reusing a group.
part of patch

// A linked copy also gets the wires that enter the group, even if it's too late to join its family.
fn Patch.reuse(edit self, editor: Editor, id: GroupId, is_linked: Bool) -> GroupId {
  claim if (old self).is_in_step() { @is_in_step() }
  claim if succeeds and is_linked and (old @groups).all.has(id) {
    families.are_linked(id, result, old @families.groups, @families.groups)
  } else {
    identical(@families.groups, old @families.groups)
  }

  claim if fails { identical(self, old self) }
  claim if succeeds {
    @groups.all.has(result) and (old @groups).find(result) is none
  }

  claim @has_only_added(old self, editor) and keeps_wires_as_they_are(old @wires, @wires)
  claim adds_only_copies(old self, @wires, editor, is_linked)
  claim @groups.keeps_name_limit(old @groups)

  nodes = @groups.nodes_in(id).sorted()
  if is_linked and @would_nest(id, nodes) { fail Refusal.nested_link }
  joins = is_linked and @groups.all.has(id)
  new_nodes = @next_ids(nodes)
  group = @copy_group(editor, id, new_nodes, with_entering: is_linked)
  if joins { @join_family(id, group, new_nodes) }
  group
}

// Copies a group's nodes, and the placed wires between them. The copies belong to the editor.
fn Patch.copy_group(
  edit self,
  editor: Editor,
  id: GroupId,
  new_nodes: Map<NodeId, NodeId>,
  with_entering: Bool,
) -> GroupId {
  proved require @can_copy(id, new_nodes)
  claim if (old self).is_in_step() { @is_in_step() }
  claim if succeeds and (old self).can_have_linked_copy(id) {
    @is_ready_to_join(id, result, new_nodes)
  }

  claim identical(@families.groups, old @families.groups)
  claim if fails { identical(self, old self) }
  claim if succeeds {
    @groups.all.has(result) and (old @groups).find(result) is none
  }

  claim if succeeds { @circuit.has_copies(new_nodes) }
  claim @has_only_added(old self, editor) and keeps_wires_as_they_are(old @wires, @wires)
  claim adds_only_copies(old self, @wires, editor, with_entering)
  claim @groups.keeps_name_limit(old @groups)

  links = @circuit.copied_links(new_nodes, with_entering)
  times = @times_added(@linked_around(@groups.find(id)?.parent))
  if @circuit.nodes.size + times * new_nodes.size > max_nodes { fail Refusal.too_many_nodes }
  if @wires.size + times * links.size > max_wires { fail Refusal.too_many_wires }
  prove every link in links { joins_new_nodes(link, with_entering, @circuit) }

  group = @copy_nodes(editor, id, new_nodes)
  spec copied = self
  twins = @families.twin_links(links)
  prove every link in twins { joins_new_nodes(link, with_entering, old @circuit) }
  spec own_links = links
  spec own_twins = twins
  @add_placed_wires(editor.id, links + twins)
  proof additions_add_up(old self, copied, self, editor)
  proof families.placing_keeps_step(@families, copied.circuit, @circuit, own_links, own_twins)
  proof families.regrouping_keeps_match(@families, copied.groups, @groups)
  prove if (old self).can_have_linked_copy(id) { @is_ready_to_join(id, group, new_nodes) } by {
    prove own_twins.first() is none
    circuit.copy_is_wired(old @circuit, copied.circuit, @circuit, new_nodes, with_entering)
    families.copy_can_still_join(@families, copied.groups, @groups, id, group, new_nodes)
  }

  group
}

// Adds a copy of a group that has no wires yet, and its nodes' twins if it's inside a linked one.
fn Patch.copy_nodes(
  edit self,
  editor: Editor,
  id: GroupId,
  new_nodes: Map<NodeId, NodeId>,
) -> GroupId {
  proved require @can_copy(id, new_nodes)
  claim if (old self).is_in_step() { @is_in_step() }
  claim if succeeds and (old self).can_have_linked_copy(id) {
    identical(@families, old @families)
      and @families.can_join(@groups, id, result, new_nodes)
      and @circuit.has_added(old @circuit, new_nodes.values())
  }

  claim identical(@families.groups, old @families.groups)
  claim if fails { identical(self, old self) }
  claim if succeeds {
    @groups.all.has(result) and (old @groups).find(result) is none
  }

  claim if succeeds { @circuit.has_copies(new_nodes) }
  claim @has_only_added(old self, editor) and identical(@circuit.links, old @circuit.links)
  claim @families.keeps_apart(old @circuit)
  claim @groups.keeps_name_limit(old @groups)

  place = @groups.find(id)?.parent
  around = @linked_around(place)
  spec chain = @groups.around(place)
  var trial = copy @groups
  group = trial.add_copy(id, new_nodes)
  groups.keep_if_names_fit(edit @groups, trial)
  @circuit.add_copies(new_nodes, editor.id)
  nodes = new_nodes.values()
  if nodes.max() is some(last) { @last_node = last }
  prove every node, made in new_nodes {
    (old @circuit).nodes.get(node) is some(was) and @circuit.nodes.get(made)?.kind == was.kind
  }

  prove @groups.fits(@circuit)
  prove @circuit.has_added(old @circuit, nodes)
  proof families.new_nodes_keep_step(
    @families,
    old @circuit,
    @circuit,
    old @groups,
    @groups,
    nodes,
    chain,
    around,
  )
  proof families.copy_can_join(@families, old @groups, @groups, id, group, new_nodes, chain)
  spec copied = self
  prove copied.follows(old self) and copied.has_only_added(old self, editor)
  if around is some(linked) { @add_twins(editor, nodes, linked) }
  proof additions_add_up(old self, copied, self, editor)
  prove every node, entry in @families.nodes {
    (old @circuit).nodes.has(node) == (entry.slot.origin <= old @last_node)
  }

  group
}

// The ids that copies of these nodes would have.
fn Patch.next_ids(self, nodes: [NodeId]) -> Map<NodeId, NodeId> {
  claim families.are_distinct(result) and every id: NodeId { result.has(id) == nodes.has(id) }
  claim every _, made in result {
    @last_node < made and Int(made) <= Int(@last_node) + nodes.size
  }

  var new_nodes = Map<NodeId, NodeId>()
  for at, node in nodes {
    invariant every _, new_node in new_nodes {
      @last_node < new_node and Int(new_node) <= Int(@last_node) + at
    }

    new_nodes[node] = @last_node + NodeId(at + 1)
  }

  new_nodes
}
