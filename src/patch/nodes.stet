// Adding nodes, setting their values and removing them.
part of patch

fn Patch.add_node(edit self, editor: Editor, new: AddNode) -> NodeId {
  claim if (old self).is_in_step() { @is_in_step() }
  claim identical(@families.groups, old @families.groups)
  claim if fails { identical(self, old self) }
  claim @groups.keeps_all(old @groups) and @circuit.keeps_nodes(old @circuit)
  claim every id, node in @circuit.nodes {
    (old @circuit).nodes.has(id) or node.author == editor.id
  }

  claim if succeeds {
    not (old @circuit).nodes.has(result)
      and @circuit.nodes.get(result) is some(node)
      and node.kind == new.kind
      and identical(node.values, new.values)
  }

  check_values(new.kind, new.values)
  around = @linked_around(new.group)
  if @circuit.nodes.size + @times_added(around) > max_nodes { fail Refusal.too_many_nodes }
  id = @last_node + 1
  if new.group is some(group) { @groups.put_in_successor(id, group) }
  @circuit.add_node(id, Node { kind: new.kind, author: editor.id, values: new.values })
  @last_node = id
  spec chain = (old @groups).around(new.group)
  prove @circuit.has_added(old @circuit, [id])
  prove not (old @groups).homes.has(id)
  prove @groups.has_put(old @groups, [id], chain) by { groups.homeless_is_put(old @groups, id) }
  proof families.new_nodes_keep_step(
    @families,
    old @circuit,
    @circuit,
    old @groups,
    @groups,
    [id],
    chain,
    around,
  )
  spec added = self
  if around is some(linked) { @add_twins(editor, [id], linked) }
  proof steps_add_up(old self, added, self)
  id
}

// Changes only the inputs that are named, so that edits to different inputs merge.
fn Patch.set_values(edit self, set: SetValues) {
  claim if (old self).is_in_step() { @is_in_step() }
  claim identical(@families.groups, old @families.groups)
  claim if fails { identical(self, old self) }
  claim identical(@circuit.links, old @circuit.links)
  claim every id, _ in @circuit.nodes { (old @circuit).nodes.has(id) }
  claim if succeeds {
    (old @families).is_set_rightly(set, old @circuit, @circuit)
      and @families.owns_as_set(set, old @families)
      and every name, value in set.values {
        identical(@circuit.nodes.get(set.node)?.values.get(name), some(value))
      }
  }

  kind = @circuit.nodes.get(set.node)?.kind else fail Refusal.no_such_node
  check_values(kind, set.values)
  @circuit.set_values(set.node, set.values)
  twins = if set.own { [] } else { @families.twins(set.node) }
  spec with_first = @circuit
  for at, twin in twins {
    invariant identical(@circuit.links, old @circuit.links)
    invariant every id, _ in @circuit.nodes { with_first.nodes.has(id) }
    invariant every id, was in with_first.nodes {
      @circuit.nodes.get(id) is some(node)
        and if twins[..at].has(id) {
          families.has_taken(node, was, set.values, input => @families.owns(id, input))
        } else {
          identical(node, was)
        }
    }

    if @circuit.nodes[twin].kind != kind { panic("twins are of one kind") }
    @circuit.set_values(twin, @families.shared_values(twin, set.values))
  }

  prove @families.is_set_rightly(set, old @circuit, @circuit)
  inputs = Set.of(set.values.keys())
  prove every input: Text { inputs.has(input) == set.values.has(input) }
  @families.set_own(set.node, inputs, set.own)
  proof families.setting_keeps_step(old @families, @families, set, old @circuit, @circuit, @groups)
}

fn check_values(kind: Kind, values: Map<Text, Value>) {
  claim succeeds == circuit.suits(kind, values)

  for name, value in values {
    takes = kinds.input_type(kind, name) else fail Refusal.no_such_input
    if value.value_type() != takes { fail Refusal.wrong_type }
  }
}

fn Patch.remove_node(edit self, editor: Editor, id: NodeId) {
  claim if (old self).is_in_step() { @is_in_step() }
  claim identical(@families.groups, old @families.groups)
  claim if fails { identical(self, old self) }
  claim @has_only_removed(old self, editor)
  claim @groups.keeps_groups(old @groups)
  claim @groups.keeps_ports(old @groups, node => not @circuit.nodes.has(node))
  claim if succeeds {
    every node, _ in old @circuit.nodes {
      @circuit.nodes.has(node) == not (node == id or (old @families).are_twins(id, node))
    }
  }

  gone = @families.with_twins([id])

  prove @families.has_twins_of_nodes(gone, [])
  @remove_nodes(editor, [id], gone)
  proof families.removing_nodes_keeps_step(old @families, @families, old @circuit, @circuit, gone)
  proof families.removing_keeps_match(old @families, @families, old @groups, @groups, gone)
}

// `ids` has the nodes that the editor `meant` to remove, and the twins that go with them. The wires
// that held or were waiting for them are kept, with that as their reason.
fn Patch.remove_nodes(edit self, editor: Editor, meant: [NodeId], ids: Set<NodeId>) {
  claim if fails { identical(self, old self) }
  claim identical(@families.groups, old @families.groups)
  claim if succeeds {
    @circuit.has_removed(old @circuit, ids)
      and @families.has_removed(old @families, ids)
      and @groups.has_removed(old @groups, ids)
  }

  claim @has_only_removed(old self, editor)
  claim if succeeds {
    every id, _ in old @circuit.nodes { @circuit.nodes.has(id) == not ids.has(id) }
  }

  claim @groups.keeps_groups(old @groups)
  claim @groups.keeps_ports(old @groups, node => not @circuit.nodes.has(node))
  claim every outer: GroupId {
    every id: GroupId {
      @groups.is_within(outer, id) == (old @groups).is_within(outer, id)
    }
  }

  claim if succeeds {
    every group: GroupId {
      every node: NodeId {
        @groups.holds(group, node) == ((old @groups).holds(group, node) and not ids.has(node))
      }
    }
  }

  if ids.any(id => not @circuit.nodes.has(id)) { fail Refusal.no_such_node }
  if meant.any(id => not editor.may_remove(@circuit.nodes[id].author)) { fail Refusal.not_author }
  if ids.any(id => not editor.may_remove(@circuit.nodes[id].author)) {
    fail Refusal.not_twin_author
  }

  prove every _, wire in @wires {
    if wire.link() is some(link) and link.touches(ids) {
      editor.role is :tutor or ends_at_node_of(editor.id, wire, @circuit)
    }
  }

  @circuit.remove_nodes(ids)
  unplace_attached(edit @wires, ids)
  prove every id, link in @circuit.links {
    (old @circuit).links.get(id) == link and (old @wires).has(id)
  }

  prove every id, link in @circuit.links { @wires.get(id) is some(wire) and wire.link() == link }
  prove every id, wire in @wires { @circuit.links.has(id) == (wire.problem is none) }
  prove every id in ids { (old @circuit).nodes.has(id) and not @circuit.nodes.has(id) }
  @families.remove_nodes(ids)
  prove every id, entry in @families.nodes {
    @circuit.nodes.has(id) and entry.slot.origin <= @last_node
  }

  @groups.remove_nodes(ids)
  prove @keeps_standings(old self)
}

fn unplace_attached(edit wires: Map<WireId, Wire>, nodes: Set<NodeId>) {
  claim every id, _ in wires { (old wires).has(id) }
  claim every id, was in old wires {
    is_attached = was.is_live() and was.link() is some(link) and link.touches(nodes)
    wires.get(id) is some(now)
      and is_same_wire(now, was)
      and now.problem == if is_attached { some(:node_removed) } else { was.problem }
  }

  for _, edit wire in wires {
    if wire.is_live() and wire.link() is some(link) and link.touches(nodes) {
      wire.problem = :node_removed
    }
  }
}
