// The terms that the claims about families are written in.
part of families

// Being in step

// Whether the groups of each family have the same nodes, the same placed inner wires, and the same
// values apart from their own.
pub spec fn Families.agrees_with(self, circuit: Circuit) -> Bool {
  opaque
  @is_well_formed() and @has_same_nodes() and @has_same_links(circuit) and @has_same_values(circuit)
}

// Whether each linked group is there, is inside no other, and holds just the nodes that are
// recorded here as its own.
pub spec fn Families.matches(self, groups: Groups) -> Bool {
  opaque
  every id, _ in @groups {
    groups.all.has(id)
      and (every other, _ in @groups { other == id or not groups.is_within(id, other) })
      and every node: NodeId { groups.holds(id, node) == (@nodes.get(node)?.group == id) }
  }
}

// A family has two groups or more, and a node's twins are each in another of them.
pub spec fn Families.is_well_formed(self) -> Bool {
  opaque
  has_no_lone_group(@groups)
    and (every _, family in @groups { family <= @last_family })
    and (every _, entry in @nodes { @groups.get(entry.group) == entry.slot.family })
    and every a, first in @nodes {
      every b, second in @nodes {
        a == b or first.slot != second.slot or first.group != second.group
      }
    }
}

spec fn has_no_lone_group(groups: Map<GroupId, FamilyId>) -> Bool {
  opaque
  every id, family in groups {
    any other, its in groups { other != id and its == family }
  }
}

spec fn Families.has_same_nodes(self) -> Bool {
  opaque
  every _, entry in @nodes { @is_filled(entry.slot) }
}

spec fn Families.is_filled(self, slot: Slot) -> Bool {
  every group, family in @groups {
    if family == slot.family { @has_node(group, slot) }
  }
}

spec fn Families.has_node(self, group: GroupId, slot: Slot) -> Bool {
  any _, entry in @nodes { entry.group == group and entry.slot == slot }
}

spec fn Families.has_same_links(self, circuit: Circuit) -> Bool {
  opaque
  every _, link in circuit.links {
    every twin: Link {
      if @are_twin_links(link, twin) { circuit.has_link(twin) }
    }
  }
}

spec fn Families.has_same_values(self, circuit: Circuit) -> Bool {
  opaque
  (every id, _ in @nodes { circuit.nodes.has(id) }) and every a, first in @nodes {
    every b, second in @nodes {
      if first.slot == second.slot { @are_alike(a, b, circuit) }
    }
  }
}

// Whether two nodes are of one kind, and have the same value or none for each input that neither
// owns.
spec fn Families.are_alike(self, a: NodeId, b: NodeId, circuit: Circuit) -> Bool {
  circuit.nodes.get(a) is some(first)
    and circuit.nodes.get(b) is some(second)
    and first.kind == second.kind
    and every input: Text {
      @owns(a, input)
        or @owns(b, input)
        or identical(first.values.get(input), second.values.get(input))
    }
}

// Values

// Whether a `set` has changed what it should of each node, and nothing else.
pub spec fn Families.is_set_rightly(self, set: SetValues, before: Circuit, after: Circuit) -> Bool {
  every id, was in before.nodes {
    after.nodes.get(id) is some(node)
      and if id == set.node {
        has_taken(node, was, set.values, _ => false)
      } else if not set.own and @are_twins(set.node, id) {
        has_taken(node, was, set.values, input => @owns(id, input))
      } else {
        identical(node, was)
      }
  }
}

// Whether a node has these values, but for the inputs that it ignores, and is otherwise as it was.
pub spec fn has_taken(
  node: Node,
  was: Node,
  values: Map<Text, Value>,
  ignores: fn(Str) -> Bool,
) -> Bool {
  node.is_same_as(was) and every input: Text {
    identical(
      node.values.get(input),
      if values.has(input) and not ignores(input) {
        values.get(input)
      } else {
        was.values.get(input)
      },
    )
  }
}

pub spec fn Families.owns_as_set(self, set: SetValues, earlier: Families) -> Bool {
  every id: NodeId {
    every input: Text {
      @owns(id, input)
        == if id == set.node and set.values.has(input) {
          set.own and earlier.nodes.has(id)
        } else {
          earlier.owns(id, input)
        }
    }
  }
}

pub spec fn Families.has_same_slots(self, earlier: Families) -> Bool {
  opaque
  identical(@groups, earlier.groups)
    and @last_family == earlier.last_family
    and (every id, _ in @nodes { earlier.nodes.has(id) })
    and every id, was in earlier.nodes {
      @nodes.get(id) is some(now) and now.group == was.group and now.slot == was.slot
    }
}

// Wires

// Whether a link competes for this input.
pub spec fn Families.wants(self, link: Link, input: Terminal) -> Bool {
  input == link.to or (@is_inner(link) and @are_twin_ports(link.to, input))
}

// Whether `holder` is the lowest-numbered wire on an input that this link wants, other than its
// own. It's none just if there's no such wire.
pub spec fn Families.is_twin_holder(
  self,
  holder: WireId?,
  link: Link,
  links: Map<WireId, Link>,
) -> Bool {
  (if holder is some(id) {
    links.get(id) is some(held) and held.to != link.to and @wants(link, held.to)
  })
    and every id, held in links {
      if held.to != link.to and @wants(link, held.to) { holder is some(lowest) and lowest <= id }
    }
}

// Whether these are two placed wires that are each other's twins.
pub spec fn Families.are_twin_wires(self, a: WireId, b: WireId, links: Map<WireId, Link>) -> Bool {
  links.get(a) is some(first) and links.get(b) is some(second) and @are_twin_links(first, second)
}

// Whether these wires include all of their twins.
pub spec fn Families.has_twins_of(self, ids: Set<WireId>, links: Map<WireId, Link>) -> Bool {
  opaque
  every a, first in links {
    every b, second in links {
      if @are_twin_links(first, second) { ids.has(a) == ids.has(b) }
    }
  }
}

// Removing and leaving

// Whether these groups have left their families, and no other has unless it was the last in one.
pub spec fn have_left(
  leaving: [GroupId],
  before: Map<GroupId, FamilyId>,
  after: Map<GroupId, FamilyId>,
) -> Bool {
  (every id, family in after { before.get(id) == family and not leaving.has(id) })
    and every id, family in before {
      after.has(id)
        or leaving.has(id)
        or every other, its in before { other == id or its != family or leaving.has(other) }
    }
}

pub spec fn Families.has_removed(self, earlier: Families, gone: Set<NodeId>) -> Bool {
  opaque
  identical(@groups, earlier.groups) and @last_family == earlier.last_family and every id: NodeId {
    identical(@nodes.get(id), if gone.has(id) { none } else { earlier.nodes.get(id) })
  }
}

pub spec fn Families.has_unlinked(self, earlier: Families, leaving: [GroupId]) -> Bool {
  opaque
  have_left(leaving, earlier.groups, @groups)
    and @last_family == earlier.last_family
    and if earlier.is_well_formed() {
      has_no_lone_group(@groups) and every id: NodeId {
        identical(
          @nodes.get(id),
          if earlier.nodes.get(id) is some(entry) and @groups.has(entry.group) {
            some(entry)
          } else {
            none
          },
        )
      }
    }
}

// Whether these nodes include all of their twins, leaving aside those in groups that are leaving.
pub spec fn Families.has_twins_of_nodes(self, gone: Set<NodeId>, leaving: [GroupId]) -> Bool {
  opaque
  every a, first in @nodes {
    every b, second in @nodes {
      if first.slot == second.slot and gone.has(a) and not leaving.has(first.group) { gone.has(b) }
    }
  }
}

// Adding nodes

// These two are about a map from some nodes to the ids of their copies.
pub spec fn is_made(new_nodes: Map<NodeId, NodeId>, id: NodeId) -> Bool {
  any _, made in new_nodes { made == id }
}

pub spec fn are_distinct(new_nodes: Map<NodeId, NodeId>) -> Bool {
  every a, first in new_nodes {
    every b, second in new_nodes { a == b or first != second }
  }
}

// Whether no node that was in this circuit is the twin of one that wasn't.
pub spec fn Families.keeps_apart(self, earlier: Circuit) -> Bool {
  every a, first in @nodes {
    every b, second in @nodes {
      if first.slot == second.slot { earlier.nodes.has(a) == earlier.nodes.has(b) }
    }
  }
}

pub spec fn Families.has_added(
  self,
  earlier: Families,
  group: GroupId,
  new_nodes: Map<NodeId, NodeId>,
) -> Bool {
  opaque
  identical(@groups, earlier.groups)
    and @last_family == earlier.last_family
    and (every id: NodeId {
      is_made(new_nodes, id) or identical(@nodes.get(id), earlier.nodes.get(id))
    })
    and every origin, node in new_nodes {
      @nodes.get(node) is some(entry)
        and entry.group == group
        and entry.slot.origin == origin
        and @groups.get(group) == entry.slot.family
        and entry.own.is_empty()
    }
}

// Whether this would match the groups if it had these new nodes, which are in `linked` or else in
// no linked group.
spec fn Families.matches_but_for(self, groups: Groups, nodes: [NodeId], linked: GroupId?) -> Bool {
  opaque
  (every node in nodes { not @nodes.has(node) })
    and (if linked is some(id) { @groups.has(id) })
    and every id, _ in @groups {
      groups.all.has(id)
        and (every other, _ in @groups { other == id or not groups.is_within(id, other) })
        and every node: NodeId {
          groups.holds(id, node)
            == if nodes.has(node) { linked == id } else { @nodes.get(node)?.group == id }
        }
    }
}

// Whether `linked` is one of these groups that's linked. It's none just if none of them is.
pub spec fn Families.is_linked_one(self, linked: GroupId?, ids: [GroupId]) -> Bool {
  match linked {
    some(id) => ids.has(id) and @groups.has(id)
    none => every id in ids { not @groups.has(id) }
  }
}

// Whether all is in step, except that these new nodes in `linked` haven't been recorded yet.
pub spec fn Families.awaits(
  self,
  nodes: [NodeId],
  linked: GroupId,
  circuit: Circuit,
  groups: Groups,
) -> Bool {
  opaque
  @agrees_with(circuit)
    and @matches_but_for(groups, nodes, linked)
    and (every node in nodes { circuit.nodes.has(node) and circuit.is_unwired(node) })
    and every _, entry in @nodes { not nodes.has(entry.slot.origin) }
}

// Whether this agrees with the circuit, except that only the `done` groups of the family of
// `linked` have these new nodes or their twins so far.
pub spec fn Families.is_adding(
  self,
  origins: [NodeId],
  linked: GroupId,
  done: [GroupId],
  circuit: Circuit,
) -> Bool {
  opaque
  family = @groups.get(linked) else return false
  @is_well_formed()
    and @has_same_values(circuit)
    and @has_same_links(circuit)
    and (every id, entry in @nodes {
      if origins.has(entry.slot.origin) {
        entry.slot.family == family
          and done.has(entry.group)
          and circuit.is_unwired(id)
          and circuit.nodes.get(id) is some(node)
          and circuit.nodes.get(entry.slot.origin) is some(first)
          and node.is_copy_of(first)
      } else {
        @is_filled(entry.slot)
      }
    })
    and every group in done {
      every origin in origins { @has_node(group, Slot { family, origin }) }
    }
}

// Joining

// Whether a new group has joined its original's family, and every other group is in the one it was.
pub spec fn are_linked(
  original: GroupId,
  new: GroupId,
  before: Map<GroupId, FamilyId>,
  after: Map<GroupId, FamilyId>,
) -> Bool {
  after.get(original) is some(family) and after.get(new) == family and every id: GroupId {
    id == new or (id == original and not before.has(id)) or after.get(id) == before.get(id)
  }
}

// Whether no other linked group is around this one, or inside it.
pub spec fn Families.is_clear_of(self, groups: Groups, id: GroupId) -> Bool {
  opaque
  groups.all.has(id) and every other, _ in @groups {
    other == id or not (groups.is_within(other, id) or groups.is_within(id, other))
  }
}

// Whether linking `new`, which is a copy of `original`, would nest no linked groups.
pub spec fn Families.can_join(
  self,
  groups: Groups,
  original: GroupId,
  new: GroupId,
  new_nodes: Map<NodeId, NodeId>,
) -> Bool {
  opaque
  @is_clear_of(groups, original)
    and @is_clear_of(groups, new)
    and new != original
    and not @groups.has(new)
    and not groups.is_within(original, new)
    and not groups.is_within(new, original)
    and every node: NodeId {
      groups.holds(original, node) == new_nodes.has(node)
        and groups.holds(new, node) == is_made(new_nodes, node)
    }
}

pub spec fn Families.has_joined(
  self,
  earlier: Families,
  original: GroupId,
  new: GroupId,
  new_nodes: Map<NodeId, NodeId>,
) -> Bool {
  opaque
  family = @groups.get(original) else return false
  is_first = not earlier.groups.has(original)
  are_linked(original, new, earlier.groups, @groups)
    and (if is_first {
      earlier.last_family < family and family == @last_family
    } else {
      @last_family == earlier.last_family
    })
    and (every id: NodeId {
      is_made(new_nodes, id)
        or (is_first and new_nodes.has(id))
        or identical(@nodes.get(id), earlier.nodes.get(id))
    })
    and every node, made in new_nodes {
      @nodes.get(node) is some(entry)
        and (if is_first {
          entry.group == original and entry.slot == Slot { family, origin: node }
        })
        and @nodes.get(made) is some(twin)
        and twin.group == new
        and twin.slot == entry.slot
        and identical(twin.own, entry.own)
    }
}

// Whether just the original's nodes are recorded as in it, if it's linked already, and none of them
// or of the copy's is recorded as in another group.
spec fn Families.has_room_for(self, original: GroupId, new_nodes: Map<NodeId, NodeId>) -> Bool {
  (every id, entry in @nodes {
    not is_made(new_nodes, id) and new_nodes.has(id) == (entry.group == original)
  })
    and if @groups.has(original) {
      every id, _ in new_nodes { @nodes.has(id) }
    }
}

// What `has_joined` comes to, for a copy that could be linked.
spec fn Families.is_joined(
  self,
  earlier: Families,
  original: GroupId,
  new: GroupId,
  new_nodes: Map<NodeId, NodeId>,
) -> Bool {
  opaque
  (every id, entry in earlier.nodes {
    entry.group != new and identical(@nodes.get(id), some(entry))
  })
    and (every node, made in new_nodes {
      @nodes.get(node) is some(entry)
        and entry.group == original
        and @nodes.get(made) is some(twin)
        and twin.group == new
        and twin.slot == entry.slot
        and identical(twin.own, entry.own)
    })
    and (every id, entry in @nodes {
      (entry.group == new) == is_made(new_nodes, id)
        and (entry.group == original) == new_nodes.has(id)
        and (earlier.nodes.has(id)
          or entry.group == new
          or (entry.group == original and not earlier.groups.has(original)))
    })
    and (earlier.groups.has(original)
      or every _, family in earlier.groups { @groups.get(original) != family })
}
