// The nodes and the accepted wires, which are all that a drawing depends on. A link runs straight
// from node to node, whatever groups they're in.
part circuit_rules, proofs/circuit, theorems/circuit

import server/store
import ./ids { NodeId, WireId }
import ./kinds { Kind }
import ./problems { Mismatch, Problem, Rival }
import ./values { Value, ValueType }

// An input with no wire uses its entry in `values`, or else its default.
pub data Node { kind: Kind, author: Text, values: Map<Text, Value> = Map() }

// One of a node's inputs, or its output.
pub data Terminal { node: NodeId, port: Text }

// A wire's two ends, once they've been followed to nodes. It has nothing to do with linked groups.
pub data Link { from: Terminal, to: Terminal }

pub fn Link.touches(self, nodes: Set<NodeId>) -> Bool {
  nodes.has(@from.node) or nodes.has(@to.node)
}

pub type Circuit {
  pub readonly nodes: Map<NodeId, Node> = Map(),
  pub readonly links: Map<WireId, Link> = Map(),
  // Every link runs to a higher rank, so nodes can be computed in the order of their ranks.
  ranks: Map<NodeId, Int> = Map(),
}
  claim every id, _ in @nodes { @ranks.has(id) }
  claim every _, link in @links { types_agree(@nodes, link) and climbs(@ranks, link) }
  claim every _, link in @links { link.from.port == kinds.output_name }
  claim every _, node in @nodes { suits(node.kind, node.values) }
  // An input never has two wires.
  claim inputs_differ(@links)

pub Circuit is store.Row

fn types_agree(nodes: Map<NodeId, Node>, link: Link) -> Bool {
  source = nodes.get(link.from.node) else return false
  target = nodes.get(link.to.node) else return false
  gives = kinds.output_type(source.kind) else return false
  kinds.input_type(target.kind, link.to.port) == gives
}

// The store tests this each time that a patch is saved, so it doesn't compare every pair.
fn inputs_differ(links: Map<WireId, Link>) -> Bool {
  claim never panics
  claim result == every a, first in links {
    every b, second in links { a == b or first.to != second.to }
  }

  var holders = Map<Terminal, WireId>()
  for id, link in links {
    invariant every done, held in links { _rest.has(done) or holders.get(held.to) == done }
    invariant every input, done in holders { links.get(done)?.to == input and not _rest.has(done) }

    if holders.has(link.to) { return false }
    holders[link.to] = id
  }

  true
}

fn climbs(ranks: Map<NodeId, Int>, link: Link) -> Bool {
  ranks.get(link.from.node) is some(low) and ranks.get(link.to.node) is some(high) and low < high
}

pub fn Circuit.new() -> Circuit { Circuit {} }

pub fn Circuit.add_node(edit self, id: NodeId, take node: Node) {
  require not @nodes.has(id)
  proved require suits(node.kind, node.values)
  claim identical(@links, old @links)
  claim identical(@nodes.get(id), some(old node))
  claim every other: NodeId {
    other == id or identical(@nodes.get(other), (old @nodes).get(other))
  }

  @ranks[id] = @nodes.size
  @nodes[id] = node
}

// Adds a copy of each of these nodes, under the id that `new_nodes` has for it.
pub fn Circuit.add_copies(edit self, new_nodes: Map<NodeId, NodeId>, author: Str) {
  claim identical(@links, old @links) and @keeps_nodes(old self)
  claim every node, made in new_nodes {
    if (old @nodes).get(node) is some(was) { @nodes.get(made) is some(now) and now.is_copy_of(was) }
  }

  claim every id, node in @nodes {
    (old @nodes).has(id) or (node.author == author and any _, made in new_nodes { made == id })
  }

  // Adding sources first spares the circuit from reordering its nodes for each wire between them.
  order = @order()
  for at, node in order {
    invariant identical(@links, old @links) and @keeps_nodes(old self)
    invariant every done in order[..at] {
      if new_nodes.get(done) is some(made) {
        @nodes.get(made) is some(now) and now.is_copy_of((old @nodes)[done])
      }
    }

    new_node = new_nodes.get(node) else continue
    @add_node(new_node, Node { ..@nodes[node], author })
  }
}

pub fn Circuit.set_values(edit self, id: NodeId, values: Map<Text, Value>) {
  require @nodes.has(id)
  proved require @nodes.get(id) is some(node) and suits(node.kind, values)
  claim identical(@links, old @links)
  claim every other: NodeId {
    other == id or identical(@nodes.get(other), (old @nodes).get(other))
  }

  claim @nodes.get(id) is some(node)
    and node.is_same_as((old @nodes)[id])
    and node.keeps_values((old @nodes)[id], values)
  claim every name, value in values { identical(@nodes.get(id)?.values.get(name), some(value)) }

  for name, value in values { @nodes[id].values[name] = value }
}

// Removes these nodes, and their links.
pub fn Circuit.remove_nodes(edit self, ids: Set<NodeId>) {
  claim @has_removed(old self, ids)

  @links.retain((_, link) => not link.touches(ids))
  @nodes.retain((id, _) => not ids.has(id))
  @ranks.retain((id, _) => not ids.has(id))

  // Without this step, the proof that each link still climbs takes a long search.
  prove every id: NodeId { ids.has(id) or @ranks.get(id) == (old @ranks).get(id) }
}

// The nodes, each after all of those that feed it.
pub fn Circuit.order(self) -> List<NodeId> {
  claim every id: NodeId { result.has(id) == @nodes.has(id) }
  claim every at, id in result {
    every _, link in @links {
      if link.to.node == id { result[..at].has(link.from.node) }
    }
  }

  claim never panics
  claim terminates

  @nodes.keys().sorted_by(id => @ranks[id])
}

// The wire on each input that has one.
pub fn Circuit.holders(self) -> Map<Terminal, WireId> {
  claim every id, link in @links { result.get(link.to) == id }
  claim every input, id in result { @links.get(id)?.to == input }

  var holders = Map<Terminal, WireId>()
  for id, link in @links { holders[link.to] = id }
  holders
}

// The links between some nodes, and then any that enter them, as they'd be in a copy. `new_nodes`
// has the id that each of those nodes has in the copy.
pub fn Circuit.copied_links(
  self,
  new_nodes: Map<NodeId, NodeId>,
  with_entering: Bool,
) -> List<Link> {
  claim every made in result {
    any _, link in @links {
      link.is_copied(new_nodes, with_entering) and made == link.in_copy(new_nodes)
    }
  }

  claim every _, link in @links {
    if link.is_copied(new_nodes, with_entering) { result.has(link.in_copy(new_nodes)) }
  }

  var inside = List<Link>(), entering = List<Link>()
  for _, link in @links {
    to = Terminal { node: new_nodes.get(link.to.node) else continue, port: link.to.port }
    if new_nodes.get(link.from.node) is some(node) {
      inside.push(Link { from: Terminal { node, port: link.from.port }, to })
    } else if with_entering {
      entering.push(Link { from: link.from, to })
    }
  }

  inside + entering
}

// Why a link can't be accepted. It only counts as competing if nothing else is wrong with it.
pub fn Circuit.problem_with(self, link: Link) -> Problem? {
  claim (result is none) == @is_good(link)
  claim if result is some(problem) { @is_true_reason(link, problem) }

  if @type_problem(link) is some(problem) { return problem }

  // A link that already climbs can't close a loop.
  fed = if climbs(@ranks, link) { Set<NodeId>() } else { @downstream(link.to.node) }
  prove fed.has(link.from.node) == feeds(@links, link.to.node, link.from.node) by {
    feeding_climbs(self, link.to.node, link.from.node)
    feeding_stays_in(@links, fed, link.to.node, link.from.node)
  }

  if fed.has(link.from.node) { return :makes_loop }
  for rival, held in @links {
    if held == link { return :duplicate(Rival { rival }) }
    if held.to == link.to { return :competing(Rival { rival }) }
  }

  none
}

// Accepts the link, or returns why it can't.
pub fn Circuit.connect(edit self, id: WireId, link: Link) -> Problem? {
  require not @links.has(id)
  claim identical(@nodes, old @nodes)
  claim @links.get(id) == if result is none { some(link) } else { none }
  claim every other: WireId { other == id or @links.get(other) == (old @links).get(other) }
  claim if result is not none { identical(self, old self) }
  claim if result is none { @has_gained(old self, [link]) }
  claim (result is none) == (old self).is_good(link)
  claim if result is some(problem) { (old self).is_true_reason(link, problem) }

  if @problem_with(link) is some(problem) { return problem }

  // A link that doesn't climb needs its target raised, along with all that depends on it.
  if not climbs(@ranks, link) {
    moved = @downstream(link.to.node)
    prove not moved.has(link.from.node)
    @ranks = raised(@ranks, moved)
  }

  @links[id] = link
  none
}

// Whether adding all of these links to the accepted ones would close a loop.
pub fn Circuit.would_loop(self, added: [Link]) -> Bool {
  claim result == @has_loop_with(added)

  var hops = @links.map((_, link) => (link.from.node, link.to.node))
    + added.map(link => (link.from.node, link.to.node))

  // A hop isn't on a loop if no other leads to it. Dropping those leaves nothing unless there's
  // one.
  loop {
    invariant every hop in hops {
      is_hop(@links, hop.0, hop.1)
        or any link in added { link.from.node == hop.0 and link.to.node == hop.1 }
    }

    invariant every knot: Set<NodeId> {
      if is_knot(knot, @links, added) {
        every node in knot {
          any hop in hops { hop.1 == node and knot.has(hop.0) }
        }
      }
    }

    if hops.is_empty() { return false }
    fed = Set.of(hops.map(hop => hop.1))
    prove if hops.all(hop => fed.has(hop.0)) { is_knot(fed, @links, added) }
    if hops.all(hop => fed.has(hop.0)) { return true }
    hops.retain(hop => fed.has(hop.0))
  }
}

fn Circuit.type_problem(self, link: Link) -> Problem? {
  claim if result is none { types_agree(@nodes, link) }
  claim (result is none) == @is_well_typed(link)
  claim if result is some(problem) { @is_true_reason(link, problem) }

  source = @nodes.get(link.from.node) else return :no_such_node
  target = @nodes.get(link.to.node) else return :no_such_node
  if link.from.port != kinds.output_name { return :no_such_output }
  gives = kinds.output_type(source.kind) else return :no_such_output
  takes = kinds.input_type(target.kind, link.to.port) else return :no_such_input
  if gives == takes { none } else { :wrong_type(Mismatch { gives, takes }) }
}

// Returns `start` and every node that depends on it.
fn Circuit.downstream(self, start: NodeId) -> Set<NodeId> {
  claim result.has(start)
  claim every _, link in @links { not result.has(link.from.node) or result.has(link.to.node) }
  claim every id in result { feeds(@links, start, id) }

  // In the order of their ranks, one pass finds all of them, and a second confirms it.
  hops =
    @links.map((_, link) => (link.from.node, link.to.node)).sorted_by(((from, _)) => @ranks[from])
  prove every hop in hops { is_hop(@links, hop.0, hop.1) }
  var found = Set.of([start])
  while @links.any((_, link) => found.has(link.from.node) and not found.has(link.to.node)) {
    // A node is only added once one that feeds it has been, so a loop that's found is a real one.
    invariant every id in found { feeds(@links, start, id) }

    for (from, to) in hops {
      proof feeds_further(@links, start, from, to)
      if found.has(from) { found.add(to) }
    }
  }

  found
}

// Returns ranks that put the `moved` nodes above all the others, and keep the order on each side.
fn raised(ranks: Map<NodeId, Int>, moved: Set<NodeId>) -> Map<NodeId, Int> {
  claim every id, _ in ranks { result.has(id) }
  claim every a, low in ranks {
    every b, high in ranks {
      is_below = if moved.has(a) == moved.has(b) { low < high } else { moved.has(b) }
      if is_below { result[a] < result[b] }
    }
  }

  // A node's new rank is the number of nodes below it, so ranks stay small.
  heights = ranks.map((id, rank) => Height { is_moved: moved.has(id), rank })
  var renumbered = Map<NodeId, Int>()
  for id, rank in ranks {
    invariant every done, old_rank in ranks {
      _rest.has(done)
        or renumbered.get(done)
          == count_below(heights, Height { is_moved: moved.has(done), rank: old_rank })
    }

    renumbered[id] = count_below(heights, Height { is_moved: moved.has(id), rank })
  }

  renumbered
}

data Height { is_moved: Bool, rank: Int }

fn Height.is_below(self, other: Height) -> Bool {
  if @is_moved == other.is_moved { @rank < other.rank } else { other.is_moved }
}

fn count_below(heights: [Height], limit: Height) -> Int {
  heights.count(height => height.is_below(limit))
}

pub fn Circuit.disconnect(edit self, id: WireId) {
  claim identical(@nodes, old @nodes) and not @links.has(id)
  claim every other: WireId { other == id or @links.get(other) == (old @links).get(other) }

  @links.swap_remove(id)
}

pub fn Circuit.disconnect_all(edit self, ids: Set<WireId>) {
  claim @has_disconnected(old self, ids)

  for each_id in ids { @disconnect(each_id) }
}
