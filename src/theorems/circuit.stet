// What follows from the claims on a circuit. Nothing calls this. README.md relies on it.
part of circuit

// No chain of accepted wires comes back to the node that it started from.
pub proof fn has_no_loop(circuit: Circuit, chain: [WireId]) {
  require chain.size > 0, every id in chain { circuit.links.has(id) }
  require every i in 1..chain.size {
    circuit.links[chain[i - 1]].to.node == circuit.links[chain[i]].from.node
  }

  spec start = circuit.links[chain[0]].from.node
  spec end = circuit.links[chain[chain.size - 1]].to.node
  claim start != end
  claim circuit.ranks[start] < circuit.ranks[end]

  if chain.size > 1 { has_no_loop(circuit, chain[..chain.size - 1]) }
}
