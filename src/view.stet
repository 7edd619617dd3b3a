// A patch as its members see it: the merged graph and its shapes.
import json { Json }
import ./drawing { Drawing, NodeFault, Shape }
import ./edits { End }
import ./groups { Group }
import ./circuit { Terminal }
import ./ids { GroupId, NodeId, WireId }
import ./kinds { Kind }
import ./patch { Patch, Wire }
import ./problems { Mismatch, Problem, Rival }
import ./values { Value, ValueType }

pub data PatchView is Json {
  title: Text,
  revision: Int,
  nodes: List<NodeView>,
  groups: List<GroupView>,
  wires: List<WireView>,
  unplaced: List<UnplacedView>,
  shapes: List<Shape>,
  faults: List<NodeFault>,
}

pub data NodeView {
  id: NodeId,
  kind: Kind,
  author: Text,
  values: Map<Text, Value>,
  group: GroupId?,
  twin: NodeId?,     // The lowest id among it and its twins, if it has any.
  own: List<Text>?,  // The inputs that ignore sets of its twins, if any do.
}

pub data GroupView {
  id: GroupId,
  name: Text,
  group: GroupId?,
  family: GroupId?,  // The lowest id in its family, if it's linked.
  inputs: List<PortView>,
  outputs: List<PortView>,
}

pub data PortView { name: Text, value_type: ValueType, inner: Terminal }
pub PortView is Json { value_type as "type" }

// `via` lists the groups' ports that the wire passes through, in order.
pub data WireView { id: WireId, author: Text, from: End, to: End, via: List<GroupPort> }
pub data GroupPort { group: GroupId, port: Text }

pub data UnplacedView { id: WireId, author: Text, from: End, to: End, problem: ProblemView }

// A problem as it's shown. A saved `competing` names the wire that held the input then. This one
// names the wire that holds it now, if any does.
pub type ProblemView =
  | no_such_node
  | no_such_group
  | no_such_port
  | no_such_output
  | no_such_input
  | wrong_type(Mismatch)
  | makes_loop
  | duplicate(Rival)
  | competing(Holder)
  | overruled(Rival)
  | node_removed

pub data Holder { rival: WireId? }
pub ProblemView is Json { tag = :member("reason") }

pub fn of(patch: Patch) -> PatchView {
  // Any patch can be shown, with its drawing.
  claim never panics
  claim terminates

  // A waiting wire's rival is the wire that holds its input, or else the lowest to hold another
  // that it competes for. It has none if those are free. Any other rival is shown as it was
  // recorded.
  claim every shown in result.unplaced { is_shown_rightly(shown, patch) }

  // Every wire is listed, so the tutor can look that rival up.
  claim every id, wire in patch.wires {
    if wire.problem is none {
      any shown in result.wires { shown.id == id and shown.to == wire.to }
    } else {
      any shown in result.unplaced { shown.id == id }
    }
  }

  // No group shows two ports with the same name.
  claim every group in result.groups { has_distinct_names(group) }

  nodes = patch.circuit.nodes
    .map((id, node) => {
      group = patch.groups.homes.get(id)
      twin = patch.families.twins(id).min().map(lowest => min(lowest, id))
      own = own_inputs(patch, id)
      NodeView { id, kind: node.kind, author: node.author, values: node.values, group, twin, own }
    })
    .sorted_by(it => it.id)

  groups = patch.groups.all.map((id, group) => group_view(patch, id, group)).sorted_by(it => it.id)

  holders = patch.circuit.holders()
  var wires = List<WireView>(), unplaced = List<UnplacedView>()
  for id, wire in patch.wires {
    Wire { author, from, to, .. } = wire
    match wire.problem {
      none => {
        route = patch.groups.route(patch.circuit.links[id])
        via = route.map(((group, port)) => GroupPort { group, port })
        wires.push(WireView { id, author, from, to, via })
      }
      some(problem) => {
        holder = if problem is :competing(_) { rival_of(wire, patch, holders) } else { none }
        unplaced.push(UnplacedView { id, author, from, to, problem: problem_view(problem, holder) })
      }
    }
  }

  Drawing { shapes, faults } = drawing.draw(patch.circuit)
  PatchView {
    title: patch.title,
    revision: patch.revision,
    nodes,
    groups,
    wires,
    unplaced,
    shapes,
    faults,
  }
}

fn own_inputs(patch: Patch, node: NodeId) -> List<Text>? {
  own = try patch.families.nodes.get(node)?.own
  if own.is_empty() { none } else { own.keys().sorted() }
}

// The wire that holds a waiting wire's input, or else one that holds a twin of it.
fn rival_of(wire: Wire, patch: Patch, holders: Map<Terminal, WireId>) -> WireId? {
  proved require every id, link in patch.circuit.links { holders.get(link.to) == id }
  proved require every input, id in holders { patch.circuit.links.get(id)?.to == input }
  claim never panics
  claim terminates
  claim is_true_rival(result, wire, patch)

  holders.get(try wire.to.terminal()) else patch.families.twin_holder(try wire.link(), holders)
}

spec fn is_shown_rightly(shown: UnplacedView, patch: Patch) -> Bool {
  wire = patch.wires.get(shown.id) else return false
  shown.to == wire.to and match wire.problem {
    some(:competing(_)) =>
      shown.problem is :competing(holder) and is_true_rival(holder.rival, wire, patch)
    some(:duplicate(rival)) => shown.problem == :duplicate(rival)
    some(:overruled(rival)) => shown.problem == :overruled(rival)
    else => shown.problem is not :competing(_) | :duplicate(_) | :overruled(_)
  }
}

spec fn is_true_rival(rival: WireId?, wire: Wire, patch: Patch) -> Bool {
  links = patch.circuit.links
  if any _, held in links { wire.to.terminal() == held.to } {
    rival is some(id) and links.get(id) is some(held) and wire.to.terminal() == held.to
  } else if wire.link() is some(link) {
    patch.families.is_twin_holder(rival, link, links)
  } else {
    rival is none
  }
}

fn problem_view(problem: Problem, holder: WireId?) -> ProblemView {
  match problem {
    :no_such_node => :no_such_node
    :no_such_group => :no_such_group
    :no_such_port => :no_such_port
    :no_such_output => :no_such_output
    :no_such_input => :no_such_input
    :wrong_type(types) => :wrong_type(types)
    :makes_loop => :makes_loop
    :duplicate(rival) => :duplicate(rival)
    :competing(_) => :competing(Holder { rival: holder })
    :overruled(rival) => :overruled(rival)
    :node_removed => :node_removed
  }
}

spec fn has_distinct_names(group: GroupView) -> Bool { names_differ(group.inputs + group.outputs) }

spec fn names_differ(ports: [PortView]) -> Bool {
  every i, first in ports {
    every j, second in ports { i == j or first.name != second.name }
  }
}

fn group_view(patch: Patch, id: GroupId, group: Group) -> GroupView {
  proved require every terminal, _ in group.ports { patch.circuit.has_terminal(terminal) }
  proved require group.has_distinct_names()
  claim never panics
  claim has_distinct_names(result)

  var inputs = List<PortView>(), outputs = List<PortView>()
  for inner, name in group.ports {
    invariant every port in inputs + outputs {
      group.ports.get(port.inner) == port.name and not _rest.has(port.inner)
    }

    invariant names_differ(inputs + outputs)

    kind = patch.circuit.nodes[inner.node].kind
    if kinds.input_type(kind, inner.port) is some(value_type) {
      inputs.push(PortView { name, value_type, inner })
    } else {
      value_type = kinds.output_type(kind) else panic("a port is made for a placed wire")
      outputs.push(PortView { name, value_type, inner })
    }
  }

  family = patch.families.relatives(id).min().map(lowest => min(lowest, id))
  GroupView { id, name: group.name, group: group.parent, family, inputs, outputs }
}
