// The terms that the claims about a circuit are written in.
part of circuit

// Nodes

// Whether only its values may have changed.
pub spec fn Node.is_same_as(self, earlier: Node) -> Bool {
  @kind == earlier.kind and @author == earlier.author
}

pub spec fn Node.is_copy_of(self, original: Node) -> Bool {
  @kind == original.kind and identical(@values, original.values)
}

// Whether each input that isn't in `changed` has the value that it had, or still has none.
pub spec fn Node.keeps_values(self, earlier: Node, changed: Map<Text, Value>) -> Bool {
  every name: Text {
    changed.has(name) or identical(@values.get(name), earlier.values.get(name))
  }
}

// Whether each value is for one of this kind's inputs, and of its type.
pub spec fn suits(kind: Kind, values: Map<Text, Value>) -> Bool {
  every name, value in values { kinds.input_type(kind, name) == value.value_type() }
}

pub spec fn Circuit.is_unwired(self, node: NodeId) -> Bool {
  every _, link in @links { link.from.node != node and link.to.node != node }
}

// Whether this is an input or the output of a node that's here.
pub spec fn Circuit.has_terminal(self, terminal: Terminal) -> Bool {
  @nodes.get(terminal.node) is some(node) and is_port_of(node.kind, terminal.port)
}

pub spec fn is_port_of(kind: Kind, name: Str) -> Bool {
  opaque
  kinds.input_type(kind, name) is not none
    or (name == kinds.output_name and kinds.output_type(kind) is not none)
}

// Changes

pub spec fn Circuit.keeps_nodes(self, earlier: Circuit) -> Bool {
  every id, node in earlier.nodes { identical(@nodes.get(id), some(node)) }
}

// Whether these nodes are new, and all that was there is as it was.
pub spec fn Circuit.has_added(self, earlier: Circuit, nodes: [NodeId]) -> Bool {
  opaque
  @keeps_nodes(earlier)
    and identical(@links, earlier.links)
    and every id in nodes { @nodes.has(id) and not earlier.nodes.has(id) }
}

// Whether the only change is that these nodes have gone, with their links.
pub spec fn Circuit.has_removed(self, earlier: Circuit, gone: Set<NodeId>) -> Bool {
  opaque
  (every id: NodeId {
    identical(@nodes.get(id), if gone.has(id) { none } else { earlier.nodes.get(id) })
  })
    and (every id, link in @links { earlier.links.get(id) == link })
    and every id, link in earlier.links { @links.has(id) == not link.touches(gone) }
}

// Whether the only change is that these links have been accepted.
pub spec fn Circuit.has_gained(self, earlier: Circuit, added: [Link]) -> Bool {
  opaque
  identical(@nodes, earlier.nodes)
    and (every id, link in earlier.links { @links.get(id) == link })
    and (every link in added { @has_link(link) })
    and every id, link in @links { earlier.links.has(id) or added.has(link) }
}

// Whether the only change is that these wires have been disconnected.
pub spec fn Circuit.has_disconnected(self, earlier: Circuit, ids: Set<WireId>) -> Bool {
  opaque
  identical(@nodes, earlier.nodes) and every id: WireId {
    @links.get(id) == if ids.has(id) { none } else { earlier.links.get(id) }
  }
}

// Copies

// Whether `new_nodes` has the id of a separate copy of each of some nodes.
pub spec fn Circuit.has_copies(self, new_nodes: Map<NodeId, NodeId>) -> Bool {
  opaque
  every node, made in new_nodes {
    not new_nodes.has(made)
      and @nodes.get(node) is some(original)
      and @nodes.get(made) is some(new)
      and new.is_copy_of(original)
  }
}

// Whether it also has just the wires among those copies that it has among their originals.
pub spec fn Circuit.has_copied_links(self, new_nodes: Map<NodeId, NodeId>) -> Bool {
  opaque
  every _, link in @links {
    (if link.is_copied(new_nodes, false) { @has_link(link.in_copy(new_nodes)) })
      and if (any _, made in new_nodes { made == link.from.node })
          and (any _, made in new_nodes { made == link.to.node }) {
            any _, original in @links {
              original.is_copied(new_nodes, false) and original.in_copy(new_nodes) == link
            }
          }
  }
}

pub spec fn Link.is_copied(self, new_nodes: Map<NodeId, NodeId>, with_entering: Bool) -> Bool {
  new_nodes.has(@to.node) and (with_entering or new_nodes.has(@from.node))
}

// The same ports, of other nodes.
pub spec fn Link.between(self, from: NodeId, to: NodeId) -> Link {
  Link {
    from: Terminal { node: from, port: @from.port },
    to: Terminal { node: to, port: @to.port },
  }
}

pub spec fn Link.in_copy(self, new_nodes: Map<NodeId, NodeId>) -> Link {
  @between(new_nodes.get(@from.node) else @from.node, new_nodes.get(@to.node) else @to.node)
}

// Whether a link can be accepted

pub spec fn Circuit.has_link(self, link: Link) -> Bool {
  any _, held in @links { held == link }
}

// The type of an output, or none if there's no such output.
pub spec fn Circuit.gives(self, output: Terminal) -> ValueType? {
  node = @nodes.get(output.node) else return none
  if output.port == kinds.output_name { kinds.output_type(node.kind) } else { none }
}

// The type of an input, or none if there's no such input.
pub spec fn Circuit.takes(self, input: Terminal) -> ValueType? {
  node = @nodes.get(input.node) else return none
  kinds.input_type(node.kind, input.port)
}

pub spec fn Circuit.is_well_typed(self, link: Link) -> Bool {
  opaque
  @gives(link.from) is some(gives) and @takes(link.to) == gives
}

// Whether a link could be accepted if its input were free.
pub spec fn Circuit.is_sound(self, link: Link) -> Bool {
  @is_well_typed(link) and not feeds(@links, link.to.node, link.from.node)
}

pub spec fn Circuit.is_good(self, link: Link) -> Bool {
  @is_sound(link) and every _, held in @links { held.to != link.to }
}

// Whether this is wrong with a link, and nothing that comes before it in NOTES.md's order is.
pub spec fn Circuit.is_true_reason(self, link: Link, problem: Problem) -> Bool {
  has_nodes = @nodes.has(link.from.node) and @nodes.has(link.to.node)
  match problem {
    :no_such_node => not has_nodes
    :no_such_output => has_nodes and @gives(link.from) is none
    :no_such_input => has_nodes and @takes(link.to) is none
    :wrong_type(types) => @gives(link.from) == types.gives
      and @takes(link.to) == types.takes
      and types.gives != types.takes
    :makes_loop => @is_well_typed(link) and feeds(@links, link.to.node, link.from.node)
    :duplicate(other) => @is_sound(link) and @links.get(other.rival) == link
    :competing(other) => @is_sound(link)
      and @links.get(other.rival) is some(held)
      and held.to == link.to
      and held.from != link.from
    :no_such_group | :no_such_port | :overruled(_) | :node_removed => false
  }
}

// Loops

spec data Steps { count: Int }

// Whether `to` is `from`, or depends on it through some chain of links.
pub spec fn feeds(links: Map<WireId, Link>, from: NodeId, to: NodeId) -> Bool {
  opaque
  any steps: Steps { feeds_within(links, from, to, steps.count) }
}

spec fn feeds_within(links: Map<WireId, Link>, from: NodeId, to: NodeId, steps: Int) -> Bool {
  decreases max(steps, 0)

  from == to
    or (steps > 0 and any _, link in links {
      link.to.node == to and feeds_within(links, from, link.from.node, steps - 1)
    })
}

// Whether these links and the accepted ones have a loop between them.
pub spec fn Circuit.has_loop_with(self, added: [Link]) -> Bool {
  opaque
  any knot: Set<NodeId> { is_knot(knot, @links, added) }
}

// Whether each of these nodes is fed by one of them, as those on a loop are. Going upstream from
// any of them never ends, so there's no such set without a loop.
spec fn is_knot(knot: Set<NodeId>, links: Map<WireId, Link>, added: [Link]) -> Bool {
  not knot.is_empty() and every node in knot {
    (any _, link in links { link.to.node == node and knot.has(link.from.node) })
      or any link in added { link.to.node == node and knot.has(link.from.node) }
  }
}

spec fn is_hop(links: Map<WireId, Link>, from: NodeId, to: NodeId) -> Bool {
  any _, link in links { link.from.node == from and link.to.node == to }
}

spec fn is_at_or_below(ranks: Map<NodeId, Int>, a: NodeId, b: NodeId) -> Bool {
  (ranks.get(a) else 0) <= (ranks.get(b) else 0)
}
