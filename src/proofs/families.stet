// Lemmas on how each kind of change keeps a family in step.
part of families

// Changes to the groups alone

pub proof fn regrouping_keeps_match(families: Families, before: Groups, after: Groups) {
  claim if families.matches(before) and after.keeps_places(before) { families.matches(after) }
}

// Values

pub proof fn setting_keeps_step(
  before: Families,
  after: Families,
  set: SetValues,
  old_circuit: Circuit,
  circuit: Circuit,
  groups: Groups,
) {
  require after.has_same_slots(before), after.owns_as_set(set, before)
  require before.is_set_rightly(set, old_circuit, circuit),
    identical(circuit.links, old_circuit.links)
  claim if before.matches(groups) { after.matches(groups) }
  claim if before.agrees_with(old_circuit) { after.agrees_with(circuit) }

  if before.agrees_with(old_circuit) {
    prove after.is_well_formed()
    prove after.has_same_nodes()
    prove every a: Link {
      every b: Link { after.are_twin_links(a, b) == before.are_twin_links(a, b) }
    }

    prove after.has_same_links(circuit)
    prove every id, _ in after.nodes {
      old_circuit.nodes.get(id) is some(was)
        and circuit.nodes.get(id) is some(node)
        and node.kind == was.kind
    }

    prove every a, first in after.nodes {
      every b, second in after.nodes {
        if first.slot == second.slot { after.are_alike(a, b, circuit) }
      }
    } by {
      prove before.are_alike(a, b, old_circuit)
    }

    prove after.has_same_values(circuit)
  }
}

// Wires

proof fn twin_of_twin(families: Families, a: Link, b: Link, c: Link) {
  require families.is_well_formed()
  claim if families.are_twin_links(a, b) and families.are_twin_links(b, c) {
    a == c or families.are_twin_links(a, c)
  }
}

pub proof fn placing_keeps_step(
  families: Families,
  before: Circuit,
  after: Circuit,
  links: [Link],
  twins: [Link],
) {
  require every twin: Link {
    twins.has(twin) == any link in links { families.are_twin_links(link, twin) }
  }

  claim if families.agrees_with(before) and after.has_gained(before, links + twins) {
    families.agrees_with(after)
  }

  if families.agrees_with(before) and after.has_gained(before, links + twins) {
    prove every link in links {
      every b: Link {
        every c: Link {
          if families.are_twin_links(link, b) and families.are_twin_links(b, c) {
            c == link or twins.has(c)
          }
        }
      }
    } by {
      twin_of_twin(families, link, b, c)
    }

    prove every link in links + twins {
      every twin: Link {
        if families.are_twin_links(link, twin) { (links + twins).has(twin) }
      }
    }

    prove families.has_same_links(after)
    prove families.has_same_values(after)
  }
}

pub proof fn twin_wires_are_whole(
  families: Families,
  circuit: Circuit,
  id: WireId,
  ids: Set<WireId>,
) {
  require every other: WireId {
    ids.has(other) == (other == id or families.are_twin_wires(id, other, circuit.links))
  }

  claim if families.agrees_with(circuit) { families.has_twins_of(ids, circuit.links) }

  if families.agrees_with(circuit) and circuit.links.get(id) is some(link) {
    prove every a, first in circuit.links {
      every b, second in circuit.links {
        if families.are_twin_links(first, second) and ids.has(a) { ids.has(b) }
      }
    } by {
      twin_of_twin(families, link, first, second)
    }
  }
}

pub proof fn rivals_are_whole(
  families: Families,
  links: Map<WireId, Link>,
  link: Link,
  spared: Set<WireId>,
  rivals: Set<WireId>,
) {
  require every id, other in links {
    rivals.has(id) == (not spared.has(id) and families.compete(link, other))
  }

  claim if families.has_twins_of(spared, links) { families.has_twins_of(rivals, links) }
}

pub proof fn unplacing_keeps_step(
  families: Families,
  before: Circuit,
  after: Circuit,
  ids: Set<WireId>,
) {
  require after.has_disconnected(before, ids)
  claim if families.agrees_with(before) and families.has_twins_of(ids, before.links) {
    families.agrees_with(after)
  }

  if families.agrees_with(before) and families.has_twins_of(ids, before.links) {
    prove families.has_same_links(after)
    prove families.has_same_values(after)
  }
}

// Removing and leaving

pub proof fn removing_keeps_step(
  before: Families,
  emptied: Families,
  after: Families,
  old_circuit: Circuit,
  circuit: Circuit,
  gone: Set<NodeId>,
  leaving: [GroupId],
) {
  require emptied.has_removed(before, gone), after.has_unlinked(emptied, leaving)
  require circuit.has_removed(old_circuit, gone)
  claim if before.agrees_with(old_circuit) { emptied.is_well_formed() }
  claim if before.agrees_with(old_circuit) and before.has_twins_of_nodes(gone, leaving) {
    after.agrees_with(circuit)
  }

  if before.agrees_with(old_circuit) {
    prove emptied.is_well_formed()
    prove every id, family in after.groups {
      before.groups.get(id) == family and not leaving.has(id)
    }

    prove every id, entry in after.nodes {
      identical(before.nodes.get(id), some(entry))
        and after.groups.has(entry.group)
        and not gone.has(id)
    }

    prove every id, entry in before.nodes {
      if after.groups.has(entry.group) and not gone.has(id) {
        identical(after.nodes.get(id), some(entry))
      }
    }

    prove after.is_well_formed()
    prove after.has_same_values(circuit)
    prove every a: Link {
      every b: Link {
        if after.are_twin_links(a, b) { before.are_twin_links(a, b) and not b.touches(gone) }
      }
    }

    prove every _, link in circuit.links {
      every twin: Link {
        if after.are_twin_links(link, twin) { circuit.has_link(twin) }
      }
    } by {
      prove old_circuit.has_link(link) and before.are_twin_links(link, twin)
      prove old_circuit.has_link(twin) and not twin.touches(gone)
    }

    prove after.has_same_links(circuit)
    if before.has_twins_of_nodes(gone, leaving) {
      prove every id, entry in after.nodes {
        every group, family in after.groups {
          if family == entry.slot.family { after.has_node(group, entry.slot) }
        }
      } by {
        prove before.nodes.get(id)?.slot == entry.slot and before.groups.get(group) == family
        prove before.has_node(group, entry.slot)
        prove every twin, other in before.nodes {
          if other.group == group and other.slot == entry.slot {
            not gone.has(twin) and identical(after.nodes.get(twin), some(other))
          }
        }
      }

      prove after.has_same_nodes()
    }
  }
}

pub proof fn removing_nodes_keeps_step(
  before: Families,
  after: Families,
  old_circuit: Circuit,
  circuit: Circuit,
  gone: Set<NodeId>,
) {
  require after.has_removed(before, gone), circuit.has_removed(old_circuit, gone)
  claim if before.agrees_with(old_circuit) and before.has_twins_of_nodes(gone, []) {
    after.agrees_with(circuit)
  }

  removing_keeps_step(before, after, after, old_circuit, circuit, gone, [])
}

pub proof fn removing_keeps_match(
  before: Families,
  after: Families,
  old_groups: Groups,
  groups: Groups,
  gone: Set<NodeId>,
) {
  require after.has_removed(before, gone), groups.has_removed(old_groups, gone)
  claim if before.matches(old_groups) { after.matches(groups) }
}

pub proof fn leaving_keeps_step(
  before: Families,
  after: Families,
  circuit: Circuit,
  leaving: [GroupId],
) {
  require after.has_unlinked(before, leaving)
  claim if before.agrees_with(circuit) { before.is_well_formed() and after.agrees_with(circuit) }

  removing_keeps_step(before, before, after, circuit, circuit, Set<NodeId>(), leaving)
}

pub proof fn leaving_keeps_match(
  before: Families,
  after: Families,
  old_groups: Groups,
  groups: Groups,
  leaving: [GroupId],
) {
  require after.has_unlinked(before, leaving), groups.keeps_layout(old_groups)
  require every id, _ in old_groups.all { groups.all.has(id) or leaving.has(id) }
  claim if before.is_well_formed() and before.matches(old_groups) { after.matches(groups) }
}

// Adding nodes

proof fn putting_keeps_match(
  families: Families,
  before: Groups,
  after: Groups,
  nodes: [NodeId],
  around: [GroupId],
  linked: GroupId?,
) {
  require families.matches(before), after.has_put(before, nodes, around), before.is_chain(around)
  require families.is_linked_one(linked, around),
    every node in nodes { not families.nodes.has(node) }
  claim families.matches_but_for(after, nodes, linked)
  claim if linked is none { families.matches(after) }
}

proof fn recording_keeps_match(
  before: Families,
  after: Families,
  groups: Groups,
  nodes: [NodeId],
  group: GroupId,
  new_nodes: Map<NodeId, NodeId>,
) {
  require before.matches_but_for(groups, nodes, group), after.has_added(before, group, new_nodes)
  require every id: NodeId { nodes.has(id) == is_made(new_nodes, id) }
  claim after.matches(groups)
}

pub proof fn new_nodes_keep_step(
  families: Families,
  old_circuit: Circuit,
  circuit: Circuit,
  old_groups: Groups,
  groups: Groups,
  nodes: [NodeId],
  around: [GroupId],
  linked: GroupId?,
) {
  require circuit.has_added(old_circuit, nodes), groups.has_put(old_groups, nodes, around)
  require old_groups.is_chain(around), families.is_linked_one(linked, around)
  require every _, entry in families.nodes { not nodes.has(entry.slot.origin) }
  claim if families.agrees_with(old_circuit) and families.matches(old_groups) {
    match linked {
      some(id) => families.awaits(nodes, id, circuit, groups)
      none => families.agrees_with(circuit) and families.matches(groups)
    }
  }

  if families.agrees_with(old_circuit) and families.matches(old_groups) {
    prove families.has_same_values(circuit)
    prove families.has_same_links(circuit)
    putting_keeps_match(families, old_groups, groups, nodes, around, linked)
  }
}

proof fn adding_goes_on(
  before: Families,
  after: Families,
  old_circuit: Circuit,
  circuit: Circuit,
  origins: [NodeId],
  linked: GroupId,
  done: [GroupId],
  group: GroupId,
  new_nodes: Map<NodeId, NodeId>,
) {
  require before.is_adding(origins, linked, done, old_circuit),
    after.has_added(before, group, new_nodes)
  require before.groups.get(group) == before.groups.get(linked), not done.has(group)
  require circuit.keeps_nodes(old_circuit), identical(circuit.links, old_circuit.links)
  require every id: NodeId { new_nodes.has(id) == origins.has(id) }
  require every origin, made in new_nodes {
    not before.nodes.has(made)
      and circuit.is_unwired(made)
      and circuit.nodes.get(made) is some(node)
      and circuit.nodes.get(origin) is some(first)
      and node.is_copy_of(first)
  }

  claim after.is_adding(origins, linked, done + [group], circuit)

  prove every id, entry in before.nodes { identical(after.nodes.get(id), some(entry)) }
  prove every id, entry in after.nodes {
    identical(before.nodes.get(id), some(entry))
      or (new_nodes.get(entry.slot.origin) == id
        and entry.group == group
        and before.groups.get(linked) == entry.slot.family)
  }

  prove after.is_well_formed()
  prove every id, entry in after.nodes {
    if origins.has(entry.slot.origin) {
      circuit.is_unwired(id)
        and circuit.nodes.get(id) is some(node)
        and circuit.nodes.get(entry.slot.origin) is some(first)
        and node.is_copy_of(first)
    }
  }

  prove after.has_same_values(circuit)
  prove every _, link in circuit.links {
    every twin: Link {
      if after.are_twin_links(link, twin) { before.are_twin_links(link, twin) }
    }
  }

  prove after.has_same_links(circuit)
  prove every id: GroupId {
    every slot: Slot {
      if before.has_node(id, slot) { after.has_node(id, slot) }
    }
  }

  prove every _, entry in after.nodes {
    origins.has(entry.slot.origin) or after.is_filled(entry.slot)
  }

  prove every origin in origins {
    after.has_node(group, Slot { family: after.groups[linked], origin })
  }
}

pub proof fn adding_begins(
  before: Families,
  after: Families,
  circuit: Circuit,
  groups: Groups,
  nodes: [NodeId],
  linked: GroupId,
  selves: Map<NodeId, NodeId>,
) {
  require after.has_added(before, linked, selves)
  require every id: NodeId {
    selves.get(id) == if nodes.has(id) { some(id) } else { none }
  }

  claim if before.awaits(nodes, linked, circuit, groups) {
    after.is_adding(nodes, linked, [linked], circuit) and after.matches(groups)
  }

  if before.awaits(nodes, linked, circuit, groups) {
    recording_keeps_match(before, after, groups, nodes, linked, selves)
    prove before.is_adding(nodes, linked, [], circuit)
    adding_goes_on(before, after, circuit, circuit, nodes, linked, [], linked, selves)
  }
}

pub proof fn adding_reaches_group(
  before: Families,
  after: Families,
  old_circuit: Circuit,
  circuit: Circuit,
  old_groups: Groups,
  groups: Groups,
  origins: [NodeId],
  linked: GroupId,
  done: [GroupId],
  group: GroupId,
  twins: Map<NodeId, NodeId>,
) {
  require after.has_added(before, group, twins),
    every id: NodeId { twins.has(id) == origins.has(id) }
  require circuit.has_added(old_circuit, twins.values()), circuit.has_copies(twins)
  require groups.has_put(old_groups, twins.values(), old_groups.path_to(group))
  require before.groups.get(group) == before.groups.get(linked), not done.has(group)
  claim if before.is_adding(origins, linked, done, old_circuit) and before.matches(old_groups) {
    after.is_adding(origins, linked, done + [group], circuit) and after.matches(groups)
  }

  if before.is_adding(origins, linked, done, old_circuit) and before.matches(old_groups) {
    prove every _, made in twins {
      not old_circuit.nodes.has(made) and not before.nodes.has(made)
    }

    prove every _, made in twins { circuit.is_unwired(made) }

    adding_goes_on(before, after, old_circuit, circuit, origins, linked, done, group, twins)
    within_by_place(old_groups, group)
    putting_keeps_match(
      before,
      old_groups,
      groups,
      twins.values(),
      old_groups.path_to(group),
      group,
    )
    recording_keeps_match(before, after, groups, twins.values(), group, twins)
  }
}

pub proof fn adding_ends(
  families: Families,
  origins: [NodeId],
  linked: GroupId,
  done: [GroupId],
  circuit: Circuit,
) {
  require every id, family in families.groups {
    if families.groups.get(linked) == family { done.has(id) }
  }

  claim if families.is_adding(origins, linked, done, circuit) { families.agrees_with(circuit) }
}

// Joining

pub proof fn copy_can_join(
  families: Families,
  before: Groups,
  after: Groups,
  original: GroupId,
  new: GroupId,
  new_nodes: Map<NodeId, NodeId>,
  around: [GroupId],
) {
  require before.are_around(before.find(original)?.parent, around)

  require after.has_put(before, new_nodes.values(), around),
    after.has_new_group(before, new, new_nodes.values(), around)
  require after.all.has(new),
    not before.all.has(new),
    every _, made in new_nodes { not new_nodes.has(made) }
  require if before.all.has(original) {
    every node: NodeId { new_nodes.has(node) == before.holds(original, node) }
  }

  claim if families.matches(before) and families.is_clear_of(before, original) {
    families.is_linked_one(none, around) and families.can_join(after, original, new, new_nodes)
  }

  if families.matches(before) and families.is_clear_of(before, original) {
    within_by_place(before, original)
    prove families.is_linked_one(none, around) and not around.has(original)
    prove families.is_clear_of(after, original)
    prove every node: NodeId { new_nodes.values().has(node) == is_made(new_nodes, node) }
  }
}

pub proof fn copy_can_still_join(
  families: Families,
  before: Groups,
  after: Groups,
  original: GroupId,
  new: GroupId,
  new_nodes: Map<NodeId, NodeId>,
) {
  claim if families.matches(before)
      and families.can_join(before, original, new, new_nodes)
      and after.keeps_places(before) {
    families.can_join(after, original, new, new_nodes)
  }
}

pub proof fn joining_keeps_step(
  before: Families,
  after: Families,
  circuit: Circuit,
  groups: Groups,
  original: GroupId,
  new: GroupId,
  new_nodes: Map<NodeId, NodeId>,
) {
  require after.has_joined(before, original, new, new_nodes),
    circuit.has_copies(new_nodes),
    are_distinct(new_nodes)

  spec is_ready = before.agrees_with(circuit)
    and before.matches(groups)
    and before.can_join(groups, original, new, new_nodes)
    and circuit.has_copied_links(new_nodes)

  claim if is_ready { after.agrees_with(circuit) and after.matches(groups) }

  if is_ready {
    prove before.is_well_formed()
    prove every id, entry in before.nodes {
      groups.holds(entry.group, id) and before.groups.has(entry.group)
    }

    prove every id, entry in before.nodes {
      not is_made(new_nodes, id) and new_nodes.has(id) == (entry.group == original)
    } by {
      holders_nest(groups, id)
    }

    joining_records_nodes(before, after, original, new, new_nodes)
    joining_keeps_match(before, after, groups, original, new, new_nodes)
    joining_keeps_nodes(before, after, original, new, new_nodes)
    joining_keeps_values(before, after, circuit, original, new, new_nodes)
    joining_keeps_links(before, after, circuit, original, new, new_nodes)
  }
}

proof fn joining_records_nodes(
  before: Families,
  after: Families,
  original: GroupId,
  new: GroupId,
  new_nodes: Map<NodeId, NodeId>,
) {
  require after.has_joined(before, original, new, new_nodes), before.is_well_formed()
  require before.has_room_for(original, new_nodes), new != original, not before.groups.has(new)
  claim after.is_joined(before, original, new, new_nodes) and after.is_well_formed()
  claim are_linked(original, new, before.groups, after.groups)

  prove after.is_joined(before, original, new, new_nodes)
  prove has_no_lone_group(after.groups)
  prove every _, entry in after.nodes { after.groups.get(entry.group) == entry.slot.family }
  prove every a, first in after.nodes {
    every b, second in after.nodes {
      if first.slot == second.slot and first.group == second.group and first.group != new { a == b }
    }
  }
}

proof fn joining_keeps_match(
  before: Families,
  after: Families,
  groups: Groups,
  original: GroupId,
  new: GroupId,
  new_nodes: Map<NodeId, NodeId>,
) {
  require after.is_joined(before, original, new, new_nodes),
    are_linked(original, new, before.groups, after.groups)
  require before.matches(groups), before.can_join(groups, original, new, new_nodes)
  claim after.matches(groups)
}

proof fn joining_keeps_nodes(
  before: Families,
  after: Families,
  original: GroupId,
  new: GroupId,
  new_nodes: Map<NodeId, NodeId>,
) {
  require after.is_joined(before, original, new, new_nodes),
    are_linked(original, new, before.groups, after.groups)
  require before.has_same_nodes(),
    before.is_well_formed(),
    after.is_well_formed(),
    not before.groups.has(new)
  claim after.has_same_nodes()

  prove every group: GroupId {
    every slot: Slot {
      if before.has_node(group, slot) { after.has_node(group, slot) }
    }
  }

  prove every slot: Slot {
    if after.has_node(original, slot) { after.has_node(new, slot) }
  }

  prove every _, entry in before.nodes { after.is_filled(entry.slot) }
  prove every node, _ in new_nodes { after.is_filled(after.nodes[node].slot) }
}

proof fn joining_keeps_values(
  before: Families,
  after: Families,
  circuit: Circuit,
  original: GroupId,
  new: GroupId,
  new_nodes: Map<NodeId, NodeId>,
) {
  require after.is_joined(before, original, new, new_nodes),
    are_linked(original, new, before.groups, after.groups)
  require before.has_same_values(circuit),
    before.is_well_formed(),
    after.is_well_formed(),
    circuit.has_copies(new_nodes)
  claim after.has_same_values(circuit)

  prove every a, _ in after.nodes {
    every b, _ in after.nodes {
      if after.are_twins(a, b) and not is_made(new_nodes, a) and not is_made(new_nodes, b) {
        before.are_twins(a, b)
      }
    }
  }

  prove every a, first in after.nodes {
    every b, second in after.nodes {
      if first.slot == second.slot and first.group != new and second.group != new {
        after.are_alike(a, b, circuit)
      }
    }
  }

  prove every node, made in new_nodes {
    every b, second in after.nodes {
      if after.nodes[node].slot == second.slot and second.group != new {
        after.are_alike(made, b, circuit) and after.are_alike(b, made, circuit)
      }
    }
  }
}

proof fn joining_keeps_links(
  before: Families,
  after: Families,
  circuit: Circuit,
  original: GroupId,
  new: GroupId,
  new_nodes: Map<NodeId, NodeId>,
) {
  require after.is_joined(before, original, new, new_nodes),
    are_linked(original, new, before.groups, after.groups)
  require before.has_same_links(circuit),
    before.is_well_formed(),
    after.is_well_formed(),
    circuit.has_copied_links(new_nodes)
  require new != original
  claim after.has_same_links(circuit)

  // The other groups had each other's wires.
  prove every _, link in circuit.links {
    every twin: Link {
      if after.are_twin_links(link, twin)
          and not is_made(new_nodes, link.to.node)
          and not is_made(new_nodes, twin.to.node) {
        circuit.has_link(twin)
      }
    }
  } by {
    prove before.are_twin_links(link, twin)
  }

  // The copy has the original's, and so theirs.
  prove every _, link in circuit.links {
    every from, made_from in new_nodes {
      every to, made_to in new_nodes {
        if after.are_twin_links(link, link.between(made_from, made_to)) {
          circuit.has_link(link.between(made_from, made_to))
        }
      }
    }
  } by {
    spec first = link.between(from, to)
    prove first == link or after.are_twin_links(link, first)
    prove circuit.has_link(first)
    prove first.in_copy(new_nodes) == link.between(made_from, made_to)
  }

  // It has no others.
  prove every _, first in circuit.links {
    every twin: Link {
      if first.is_copied(new_nodes, false)
          and after.are_twin_links(first.in_copy(new_nodes), twin) {
        circuit.has_link(twin)
      }
    }
  } by {
    prove not is_made(new_nodes, twin.to.node) and not is_made(new_nodes, first.to.node)
    prove first == twin or after.are_twin_links(first, twin)
  }

  prove every _, link in circuit.links {
    every twin: Link {
      if after.are_twin_links(link, twin) and is_made(new_nodes, twin.to.node) {
        circuit.has_link(twin)
      }
    }
  } by {
    prove is_made(new_nodes, twin.from.node) and twin == link.between(twin.from.node, twin.to.node)
  }

  prove every _, link in circuit.links {
    every twin: Link {
      if after.are_twin_links(link, twin) and is_made(new_nodes, link.to.node) {
        circuit.has_link(twin)
      }
    }
  } by {
    prove is_made(new_nodes, link.from.node)
  }
}
