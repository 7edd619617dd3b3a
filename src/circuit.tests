// A circuit whose nodes are numbered from 1.
fn circuit_of(nodes: [Kind]) -> Circuit {
  var circuit = Circuit()
  for at, kind in nodes {
    circuit.add_node(NodeId(at + 1), Node { kind, author: "ann" })
  }

  circuit
}

fn link(from: Int, to: Int, input: Str) -> Link {
  Link {
    from: Terminal { node: NodeId(from), port: "out" },
    to: Terminal { node: NodeId(to), port: input },
  }
}

test "a link needs an output and an input of the same type" {
  var circuit = circuit_of([:number, :circle])
  expect circuit.connect(1, link(1, 3, "radius")) == :no_such_node
  expect circuit.connect(1, link(2, 1, "value")) == :no_such_output
  expect circuit.connect(1, link(1, 2, "size")) == :no_such_input
  expect circuit.connect(1, link(1, 2, "center"))
    == :wrong_type(Mismatch { gives: :number, takes: :point })
  expect circuit.links.is_empty()
  expect circuit.connect(1, link(1, 2, "radius")) is none
}

test "an input takes one link, until that's disconnected" {
  var circuit = circuit_of([:number, :number, :add])
  expect circuit.connect(1, link(1, 3, "a")) is none
  expect circuit.connect(2, link(1, 3, "a")) == :duplicate(Rival { rival: 1 })
  expect circuit.connect(2, link(2, 3, "a")) == :competing(Rival { rival: 1 })
  circuit.disconnect(1)
  expect circuit.connect(2, link(2, 3, "a")) is none
}

test "links may run against the order that nodes were added in, but not in a loop" {
  var circuit = circuit_of([:add, :add, :add])
  expect circuit.connect(1, link(1, 1, "a")) == :makes_loop
  expect circuit.connect(1, link(2, 1, "a")) is none
  expect circuit.connect(2, link(3, 2, "a")) is none
  expect circuit.order() == [3, 2, 1]
  expect circuit.connect(3, link(1, 3, "a")) == :makes_loop
  expect circuit.connect(3, link(1, 2, "a")) == :makes_loop  // The input is taken too.
  expect circuit.connect(3, link(3, 1, "b")) is none
}
