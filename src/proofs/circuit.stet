// Lemmas about which nodes feed which.
part of circuit

proof fn feeds_by(links: Map<WireId, Link>, from: NodeId, to: NodeId, steps: Steps) {
  claim if feeds_within(links, from, to, steps.count) { feeds(links, from, to) }
}

proof fn feeds_further(links: Map<WireId, Link>, start: NodeId, from: NodeId, to: NodeId) {
  require is_hop(links, from, to)
  claim if feeds(links, start, from) { feeds(links, start, to) }

  prove every steps: Steps {
    if feeds_within(links, start, from, steps.count) { feeds(links, start, to) }
  } by {
    feeds_by(links, start, to, Steps { count: max(steps.count, 0) + 1 })
  }
}

// A set that no link leaves holds all that its nodes feed.
proof fn feeding_stays_in(links: Map<WireId, Link>, nodes: Set<NodeId>, from: NodeId, to: NodeId) {
  require every _, link in links { not nodes.has(link.from.node) or nodes.has(link.to.node) }
  claim if nodes.has(from) and feeds(links, from, to) { nodes.has(to) }

  prove every steps: Steps {
    if nodes.has(from) and feeds_within(links, from, to, steps.count) { nodes.has(to) }
  } by {
    chain_stays_in(links, nodes, from, to, steps.count)
  }
}

proof fn chain_stays_in(
  links: Map<WireId, Link>,
  nodes: Set<NodeId>,
  from: NodeId,
  to: NodeId,
  steps: Int,
) {
  require every _, link in links { not nodes.has(link.from.node) or nodes.has(link.to.node) }
  require nodes.has(from)
  claim if feeds_within(links, from, to, steps) { nodes.has(to) }
  decreases max(steps, 0)

  if steps > 0 {
    prove every _, link in links {
      if feeds_within(links, from, link.from.node, steps - 1) { nodes.has(link.from.node) }
    } by {
      chain_stays_in(links, nodes, from, link.from.node, steps - 1)
    }
  }
}

proof fn feeding_climbs(circuit: Circuit, from: NodeId, to: NodeId) {
  claim if feeds(circuit.links, from, to) { is_at_or_below(circuit.ranks, from, to) }

  prove every steps: Steps {
    if feeds_within(circuit.links, from, to, steps.count) {
      is_at_or_below(circuit.ranks, from, to)
    }
  } by {
    chain_climbs(circuit, from, to, steps.count)
  }
}

proof fn chain_climbs(circuit: Circuit, from: NodeId, to: NodeId, steps: Int) {
  claim if feeds_within(circuit.links, from, to, steps) { is_at_or_below(circuit.ranks, from, to) }
  decreases max(steps, 0)

  if steps > 0 {
    prove every _, link in circuit.links {
      if feeds_within(circuit.links, from, link.from.node, steps - 1) {
        is_at_or_below(circuit.ranks, from, link.from.node)
      }
    } by {
      chain_climbs(circuit, from, link.from.node, steps - 1)
    }
  }
}

// Taking links away can't make a loop.
pub proof fn stays_sound(before: Circuit, after: Circuit, link: Link) {
  require identical(after.nodes, before.nodes)
  require every id, kept in after.links { before.links.get(id) == kept }
  claim if before.is_sound(link) { after.is_sound(link) }

  (from, to) = (link.to.node, link.from.node)
  prove every steps: Steps {
    if feeds_within(after.links, from, to, steps.count) { feeds(before.links, from, to) }
  } by {
    chain_was_there(before.links, after.links, from, to, steps.count)
  }
}

proof fn chain_was_there(
  before: Map<WireId, Link>,
  after: Map<WireId, Link>,
  from: NodeId,
  to: NodeId,
  steps: Int,
) {
  require every id, kept in after { before.get(id) == kept }
  claim if feeds_within(after, from, to, steps) { feeds_within(before, from, to, steps) }
  decreases max(steps, 0)

  if steps > 0 {
    prove every _, link in after {
      if feeds_within(after, from, link.from.node, steps - 1) {
        feeds_within(before, from, link.from.node, steps - 1)
      }
    } by {
      chain_was_there(before, after, from, link.from.node, steps - 1)
    }
  }
}

pub proof fn links_have_terminals(circuit: Circuit) {
  claim every _, link in circuit.links {
    circuit.has_terminal(link.from) and circuit.has_terminal(link.to)
  }
}

pub proof fn gains_add_up(
  first: Circuit,
  second: Circuit,
  third: Circuit,
  some_links: [Link],
  more: [Link],
) {
  claim first.has_gained(first, [])
  claim if second.has_gained(first, some_links) and third.has_gained(second, more) {
    third.has_gained(first, some_links + more)
  }
}

pub proof fn copy_is_wired(
  first: Circuit,
  copied: Circuit,
  wired: Circuit,
  new_nodes: Map<NodeId, NodeId>,
  with_entering: Bool,
) {
  require copied.has_added(first, new_nodes.values()), copied.has_copies(new_nodes)

  spec links = first.copied_links(new_nodes, with_entering)
  claim if wired.has_gained(copied, links) { wired.has_copied_links(new_nodes) }

  if wired.has_gained(copied, links) {
    prove every _, made in new_nodes { not first.nodes.has(made) and not new_nodes.has(made) }
    prove every _, made in new_nodes { first.is_unwired(made) }
    prove every link in links { not new_nodes.has(link.to.node) }
    prove every _, link in wired.links {
      if link.is_copied(new_nodes, false) { wired.has_link(link.in_copy(new_nodes)) }
    }
  }
}
