// The terms that the claims about families are written in.
part of families

// Whether the groups of each family have the same nodes, the same placed inner wires, and the same
// values apart from their own.
pub spec fn Families.agrees_with(self, circuit: Circuit) -> Bool {
  opaque
  @is_well_formed() and @has_same_nodes() and @has_same_links(circuit) and @has_same_values(circuit)
}

// Whether each linked group is there, is inside no other, and holds just the nodes that are
// recorded here as its own.
pub spec fn Families.matches(self, groups: Groups) -> Bool {
  opaque
  every id, _ in @groups {
    groups.all.has(id)
      and (every other, _ in @groups { other == id or not groups.is_within(id, other) })
      and every node: NodeId { groups.holds(id, node) == (@nodes.get(node)?.group == id) }
  }
}

// A family has two groups or more, and a node's twins are each in another of them.
pub spec fn Families.is_well_formed(self) -> Bool {
  opaque
  has_no_lone_group(@groups)
    and (every _, family in @groups { family <= @last_family })
    and (every _, entry in @nodes { @groups.get(entry.group) == entry.slot.family })
    and every a, first in @nodes {
      every b, second in @nodes {
        a == b or first.slot != second.slot or first.group != second.group
      }
    }
}

spec fn has_no_lone_group(groups: Map<GroupId, FamilyId>) -> Bool {
  opaque
  every id, family in groups {
    any other, its in groups { other != id and its == family }
  }
}

spec fn Families.has_same_nodes(self) -> Bool {
  opaque
  every _, entry in @nodes { @is_filled(entry.slot) }
}

spec fn Families.is_filled(self, slot: Slot) -> Bool {
  every group, family in @groups {
    if family == slot.family { @has_node(group, slot) }
  }
}

spec fn Families.has_node(self, group: GroupId, slot: Slot) -> Bool {
  any _, entry in @nodes { entry.group == group and entry.slot == slot }
}

spec fn Families.has_same_links(self, circuit: Circuit) -> Bool {
  opaque
  every _, link in circuit.links {
    every twin: Link {
      if @are_twin_links(link, twin) { circuit.has_link(twin) }
    }
  }
}

spec fn Families.has_same_values(self, circuit: Circuit) -> Bool {
  opaque
  (every id, _ in @nodes { circuit.nodes.has(id) }) and every a, first in @nodes {
    every b, second in @nodes {
      if first.slot == second.slot { @are_alike(a, b, circuit) }
    }
  }
}

// Whether two nodes are of one kind, and have the same value or none for each input that neither
// owns.
spec fn Families.are_alike(self, a: NodeId, b: NodeId, circuit: Circuit) -> Bool {
  circuit.nodes.get(a) is some(first)
    and circuit.nodes.get(b) is some(second)
    and first.kind == second.kind
    and every input: Text {
      @owns(a, input)
        or @owns(b, input)
        or identical(first.values.get(input), second.values.get(input))
    }
}

// Whether a new group has joined its original's family, and every other group is in the one it was.
pub spec fn are_linked(
  original: GroupId,
  new: GroupId,
  before: Map<GroupId, FamilyId>,
  after: Map<GroupId, FamilyId>,
) -> Bool {
  after.get(original) is some(family) and after.get(new) == family and every id: GroupId {
    id == new or (id == original and not before.has(id)) or after.get(id) == before.get(id)
  }
}

// Whether these groups have left their families, and no other has unless it was the last in one.
pub spec fn have_left(
  leaving: [GroupId],
  before: Map<GroupId, FamilyId>,
  after: Map<GroupId, FamilyId>,
) -> Bool {
  (every id, family in after { before.get(id) == family and not leaving.has(id) })
    and every id, family in before {
      after.has(id)
        or leaving.has(id)
        or every other, its in before { other == id or its != family or leaving.has(other) }
    }
}

// Whether a `set` has changed what it should of each node, and nothing else.
pub spec fn Families.is_set_rightly(self, set: SetValues, before: Circuit, after: Circuit) -> Bool {
  every id, was in before.nodes {
    after.nodes.get(id) is some(node)
      and if id == set.node {
        has_taken(node, was, set.values, _ => false)
      } else if not set.own and @are_twins(set.node, id) {
        has_taken(node, was, set.values, input => @owns(id, input))
      } else {
        identical(node, was)
      }
  }
}

// Whether a node has these values, but for the inputs that it ignores, and is otherwise as it was.
pub spec fn has_taken(
  node: Node,
  was: Node,
  values: Map<Text, Value>,
  ignores: fn(Str) -> Bool,
) -> Bool {
  node.is_same_as(was) and every input: Text {
    identical(
      node.values.get(input),
      if values.has(input) and not ignores(input) {
        values.get(input)
      } else {
        was.values.get(input)
      },
    )
  }
}

pub spec fn Families.owns_as_set(self, set: SetValues, earlier: Families) -> Bool {
  every id: NodeId {
    every input: Text {
      @owns(id, input)
        == if id == set.node and set.values.has(input) {
          set.own and earlier.nodes.has(id)
        } else {
          earlier.owns(id, input)
        }
    }
  }
}

// Whether a link competes for this input.
pub spec fn Families.wants(self, link: Link, input: Terminal) -> Bool {
  input == link.to or (@is_inner(link) and @are_twin_ports(link.to, input))
}

// Whether `holder` is the lowest-numbered wire on an input that this link wants, other than its
// own. It's none just if there's no such wire.
pub spec fn Families.is_twin_holder(
  self,
  holder: WireId?,
  link: Link,
  links: Map<WireId, Link>,
) -> Bool {
  (if holder is some(id) {
    links.get(id) is some(held) and held.to != link.to and @wants(link, held.to)
  })
    and every id, held in links {
      if held.to != link.to and @wants(link, held.to) { holder is some(lowest) and lowest <= id }
    }
}

// Whether these are two placed wires that are each other's twins.
pub spec fn Families.are_twin_wires(self, a: WireId, b: WireId, links: Map<WireId, Link>) -> Bool {
  links.get(a) is some(first) and links.get(b) is some(second) and @are_twin_links(first, second)
}

// Whether no node that was in this circuit is the twin of one that wasn't.
pub spec fn Families.keeps_apart(self, earlier: Circuit) -> Bool {
  every a, first in @nodes {
    every b, second in @nodes {
      if first.slot == second.slot { earlier.nodes.has(a) == earlier.nodes.has(b) }
    }
  }
}

// These two are about a map from some nodes to the ids of their copies.
pub spec fn is_made(new_nodes: Map<NodeId, NodeId>, id: NodeId) -> Bool {
  any _, made in new_nodes { made == id }
}

pub spec fn are_distinct(new_nodes: Map<NodeId, NodeId>) -> Bool {
  every a, first in new_nodes {
    every b, second in new_nodes { a == b or first != second }
  }
}
