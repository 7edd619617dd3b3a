// The nodes and the accepted wires, which are all that a drawing depends on. A link runs straight
// from node to node, whatever groups they're in.
import server/store
import ./ids { NodeId, WireId }
import ./kinds { Kind }
import ./problems { Mismatch, Problem, Rival }
import ./values { Value, ValueType }

// An input with no wire uses its entry in `values`, or else its default.
pub data Node { kind: Kind, author: Text, values: Map<Text, Value> = Map() }

// One of a node's inputs, or its output.
pub data Terminal { node: NodeId, port: Text }
pub data Link { from: Terminal, to: Terminal }

pub fn Link.touches(self, nodes: Set<NodeId>) -> Bool {
  nodes.has(@from.node) or nodes.has(@to.node)
}

pub type Circuit {
  pub readonly nodes: Map<NodeId, Node> = Map(),
  pub readonly links: Map<WireId, Link> = Map(),
  // Every link runs to a higher rank, so nodes can be computed in the order of their ranks.
  ranks: Map<NodeId, Int> = Map(),
}
  claim every id, _ in @nodes { @ranks.has(id) }
  claim every _, link in @links { types_agree(@nodes, link) and climbs(@ranks, link) }
  // An input never has two wires.
  // allow(slow-guard): A patch limits its wires, and this only runs as saved rows are read.
  claim every a, first in @links {
    every b, second in @links { a == b or first.to != second.to }
  }

pub Circuit is store.Row

fn types_agree(nodes: Map<NodeId, Node>, link: Link) -> Bool {
  source = nodes.get(link.from.node) else return false
  target = nodes.get(link.to.node) else return false
  gives = kinds.output_type(source.kind) else return false
  kinds.input_type(target.kind, link.to.port) == gives
}

fn climbs(ranks: Map<NodeId, Int>, link: Link) -> Bool {
  ranks.get(link.from.node) is some(low) and ranks.get(link.to.node) is some(high) and low < high
}

pub fn Circuit.new() -> Circuit { Circuit {} }

pub fn Circuit.add_node(edit self, id: NodeId, take node: Node) {
  require not @nodes.has(id)
  claim identical(@links, old @links)

  @ranks[id] = @nodes.size
  @nodes[id] = node
}

pub fn Circuit.set_values(edit self, id: NodeId, values: Map<Text, Value>) {
  require @nodes.has(id)
  claim identical(@links, old @links)

  for name, value in values { @nodes[id].values[name] = value }
}

// Removes these nodes, and their links.
pub fn Circuit.remove_nodes(edit self, ids: Set<NodeId>) {
  claim every id: WireId {
    @links.get(id)
      == if (old @links).get(id) is some(link) and not link.touches(ids) {
        some(link)
      } else {
        none
      }
  }

  @links.retain((_, link) => not link.touches(ids))
  @nodes.retain((id, _) => not ids.has(id))
  @ranks.retain((id, _) => not ids.has(id))
}

// The nodes, each after all of those that feed it.
pub fn Circuit.order(self) -> List<NodeId> { @nodes.keys().sorted_by(id => @ranks[id]) }

// Accepts the link, or returns why it can't. A wire only counts as competing if nothing else is
// wrong with it.
pub fn Circuit.connect(edit self, id: WireId, link: Link) -> Problem? {
  require not @links.has(id)
  claim identical(@nodes, old @nodes)
  claim @links.get(id) == if result is none { some(link) } else { none }
  claim every other: WireId { other == id or @links.get(other) == (old @links).get(other) }

  if @type_problem(link) is some(problem) { return problem }

  // A link that already climbs can't close a loop. Any other needs its target raised, along with
  // all that depends on it.
  moved = if climbs(@ranks, link) { Set<NodeId>() } else { @downstream(link.to.node) }
  if moved.has(link.from.node) { return :makes_loop }
  for rival, held in @links {
    if held == link { return :duplicate(Rival { rival }) }
    if held.to == link.to { return :competing(Rival { rival }) }
  }

  if not climbs(@ranks, link) { @ranks = raised(@ranks, moved) }
  @links[id] = link
  none
}

fn Circuit.type_problem(self, link: Link) -> Problem? {
  claim if result is none { types_agree(@nodes, link) }

  source = @nodes.get(link.from.node) else return :no_such_node
  target = @nodes.get(link.to.node) else return :no_such_node
  if link.from.port != kinds.output_name { return :no_such_output }
  gives = kinds.output_type(source.kind) else return :no_such_output
  takes = kinds.input_type(target.kind, link.to.port) else return :no_such_input
  if gives == takes { none } else { :wrong_type(Mismatch { gives, takes }) }
}

// Returns `start` and every node that depends on it.
fn Circuit.downstream(self, start: NodeId) -> Set<NodeId> {
  claim result.has(start)
  claim every _, link in @links { not result.has(link.from.node) or result.has(link.to.node) }

  // In the order of their ranks, one pass finds all of them, and a second confirms it.
  hops =
    @links.map((_, link) => (link.from.node, link.to.node)).sorted_by(((from, _)) => @ranks[from])
  var found = Set.of([start])
  while @links.any((_, link) => found.has(link.from.node) and not found.has(link.to.node)) {
    for (from, to) in hops {
      if found.has(from) { found.add(to) }
    }
  }

  found
}

// Returns ranks that put the `moved` nodes above all the others, and keep the order on each side.
fn raised(ranks: Map<NodeId, Int>, moved: Set<NodeId>) -> Map<NodeId, Int> {
  claim every id, _ in ranks { result.has(id) }
  claim every a, low in ranks {
    every b, high in ranks {
      is_below = if moved.has(a) == moved.has(b) { low < high } else { moved.has(b) }
      if is_below { result[a] < result[b] }
    }
  }

  // A node's new rank is the number of nodes below it, so ranks stay small.
  heights = ranks.map((id, rank) => Height { is_moved: moved.has(id), rank })
  var renumbered = Map<NodeId, Int>()
  for id, rank in ranks {
    invariant every done, old_rank in ranks {
      _rest.has(done)
        or renumbered.get(done)
          == count_below(heights, Height { is_moved: moved.has(done), rank: old_rank })
    }

    renumbered[id] = count_below(heights, Height { is_moved: moved.has(id), rank })
  }

  renumbered
}

data Height { is_moved: Bool, rank: Int }

fn Height.is_below(self, other: Height) -> Bool {
  if @is_moved == other.is_moved { @rank < other.rank } else { other.is_moved }
}

fn count_below(heights: [Height], limit: Height) -> Int {
  heights.count(height => height.is_below(limit))
}

pub fn Circuit.disconnect(edit self, id: WireId) {
  claim identical(@nodes, old @nodes) and not @links.has(id)
  claim every other: WireId { other == id or @links.get(other) == (old @links).get(other) }

  @links.swap_remove(id)
}

// No chain of accepted wires comes back to the node that it started from.
pub proof fn has_no_loop(circuit: Circuit, chain: [WireId]) {
  require chain.size > 0, every id in chain { circuit.links.has(id) }
  require every i in 1..chain.size {
    circuit.links[chain[i - 1]].to.node == circuit.links[chain[i]].from.node
  }

  spec start = circuit.links[chain[0]].from.node
  spec end = circuit.links[chain[chain.size - 1]].to.node
  claim start != end
  claim circuit.ranks[start] < circuit.ranks[end]

  if chain.size > 1 { has_no_loop(circuit, chain[..chain.size - 1]) }
}
