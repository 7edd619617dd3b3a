// A patch: the graph that a workshop builds together, and how each edit is merged into it.
import server/store
import ./circuit { Circuit, Link, Node }
import ./edits { Edit, End, Receipt, Refusal }
import ./ids { NodeId, WireId }
import ./kinds { Kind }
import ./problems { Problem }
import ./values { Value }

const max_nodes = 500
const max_wires = 2_000

pub type Title = Text where 1 <= it.size <= 200

pub type Role = tutor | student
pub data Editor { id: Text, role: Role }

// A wire that someone sent. It's placed unless it has a problem.
pub data Wire { author: Text, from: End, to: End, problem: Problem? }

fn Wire.link(self) -> Link { Link { from: @from.terminal(), to: @to.terminal() } }

pub type Patch {
  pub readonly title: Title,
  pub readonly revision: Int = 0,
  pub readonly circuit: Circuit = Circuit(),
  pub readonly wires: Map<WireId, Wire> = Map(),
  last_node: NodeId = 0,
  last_wire: WireId = 0,
}
  // Every wire is either in the circuit or has a reason, and the circuit has no others.
  claim every id, wire in @wires {
    @circuit.links.get(id) == if wire.problem is none { some(wire.link()) } else { none }
  }
  claim every id, _ in @circuit.links { @wires.has(id) }
  claim every id, _ in @wires { id <= @last_wire }

pub Patch is store.Row

pub fn Patch.new(title: Title) -> Patch { Patch { title } }

// Merges an edit into the patch as it is now, whichever revision its editor last saw.
pub fn Patch.apply(edit self, editor: Editor, change: Edit) -> Receipt {
  receipt = match change {
    :add_node(new) => Receipt { node: @add_node(editor, new.kind, new.values) }
    :set(set) => {
      @set_values(set.node, set.values)
      Receipt {}
    }
    :connect(ends) => {
      wire = @connect(editor, ends.from, ends.to)
      Receipt { wire, problem: @wires[wire].problem }
    }
  }

  @revision += 1
  receipt
}

fn Patch.add_node(edit self, editor: Editor, kind: Kind, values: Map<Text, Value>) -> NodeId {
  check_values(kind, values)
  if @circuit.nodes.size >= max_nodes { fail Refusal.too_many_nodes }
  @last_node += 1
  @circuit.add_node(@last_node, Node { kind, author: editor.id, values })
  @last_node
}

// Changes only the inputs that are named, so that edits to different inputs merge.
fn Patch.set_values(edit self, id: NodeId, values: Map<Text, Value>) {
  node = @circuit.nodes.get(id) else fail Refusal.no_such_node
  check_values(node.kind, values)
  @circuit.set_values(id, values)
}

fn check_values(kind: Kind, values: Map<Text, Value>) {
  for name, value in values {
    takes = kinds.input_type(kind, name) else fail Refusal.no_such_input
    if value.value_type() != takes { fail Refusal.wrong_type }
  }
}

fn Patch.connect(edit self, editor: Editor, from: End, to: End) -> WireId {
  // A wire is kept whatever is wrong with it, unless the patch is full.
  claim fails == ((old @wires).size >= max_wires)
  claim if succeeds {
    not (old @wires).has(result) and @wires.get(result)?.author == editor.id
  }

  if @wires.size >= max_wires { fail Refusal.too_many_wires }
  id = @last_wire + 1
  var wire = Wire { author: editor.id, from, to, problem: none }
  wire.problem = @circuit.connect(id, wire.link())
  @wires[id] = wire
  @last_wire = id
  id
}
