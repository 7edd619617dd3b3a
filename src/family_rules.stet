// The terms that the claims about families are written in.
part of families

// Whether a link competes for this input.
pub spec fn Families.wants(self, link: Link, input: Terminal) -> Bool {
  input == link.to or (@is_inner(link) and @are_twin_ports(link.to, input))
}

// Whether `holder` is the lowest-numbered wire on an input that this link wants, other than its
// own. It's none just if there's no such wire.
pub spec fn Families.is_twin_holder(
  self,
  holder: WireId?,
  link: Link,
  links: Map<WireId, Link>,
) -> Bool {
  (if holder is some(id) {
    links.get(id) is some(held) and held.to != link.to and @wants(link, held.to)
  })
    and every id, held in links {
      if held.to != link.to and @wants(link, held.to) { holder is some(lowest) and lowest <= id }
    }
}

// Whether these are two placed wires that are each other's twins.
pub spec fn Families.are_twin_wires(self, a: WireId, b: WireId, links: Map<WireId, Link>) -> Bool {
  links.get(a) is some(first) and links.get(b) is some(second) and @are_twin_links(first, second)
}

// Whether no node that was in this circuit is the twin of one that wasn't.
pub spec fn Families.keeps_apart(self, earlier: Circuit) -> Bool {
  every a, first in @nodes {
    every b, second in @nodes {
      if first.slot == second.slot { earlier.nodes.has(a) == earlier.nodes.has(b) }
    }
  }
}

// These two are about a map from some nodes to the ids of their copies.
pub spec fn is_made(new_nodes: Map<NodeId, NodeId>, id: NodeId) -> Bool {
  any _, made in new_nodes { made == id }
}

pub spec fn are_distinct(new_nodes: Map<NodeId, NodeId>) -> Bool {
  every a, first in new_nodes {
    every b, second in new_nodes { a == b or first != second }
  }
}
