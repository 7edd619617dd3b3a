// A patch as its members see it: the merged graph and its shapes.
import json { Json }
import ./drawing { Drawing, NodeFault, Shape }
import ./edits { End }
import ./groups { Group }
import ./circuit { Terminal }
import ./ids { GroupId, NodeId, WireId }
import ./kinds { Kind }
import ./patch { Patch, Wire }
import ./problems { Problem }
import ./values { Value, ValueType }

pub data PatchView is Json {
  title: Text,
  revision: Int,
  nodes: List<NodeView>,
  groups: List<GroupView>,
  wires: List<WireView>,
  unplaced: List<UnplacedView>,
  shapes: List<Shape>,
  faults: List<NodeFault>,
}

pub data NodeView {
  id: NodeId,
  kind: Kind,
  author: Text,
  values: Map<Text, Value>,
  group: GroupId?,
}

pub data GroupView {
  id: GroupId,
  name: Text,
  group: GroupId?,
  inputs: List<PortView>,
  outputs: List<PortView>,
}

pub data PortView { name: Text, value_type: ValueType, inner: Terminal }
pub PortView is Json { value_type as "type" }

// `via` lists the groups' ports that the wire passes through, in order.
pub data WireView { id: WireId, author: Text, from: End, to: End, via: List<GroupPort> }
pub data GroupPort { group: GroupId, port: Text }

pub data UnplacedView { id: WireId, author: Text, from: End, to: End, problem: Problem }

pub fn of(patch: Patch) -> PatchView {
  // Any patch can be shown, with its drawing.
  claim never panics
  claim terminates

  // A waiting wire's rival is the wire that holds its input, and it has none if that's free. Any
  // other problem is shown as it was recorded.
  claim every shown in result.unplaced { is_shown_rightly(shown, patch) }

  nodes = patch.circuit.nodes
    .map((id, node) => {
      group = patch.groups.homes.get(id)
      NodeView { id, kind: node.kind, author: node.author, values: node.values, group }
    })
    .sorted_by(it => it.id)

  groups = patch.groups.all.map((id, group) => group_view(patch, id, group)).sorted_by(it => it.id)

  var wires = List<WireView>(), unplaced = List<UnplacedView>()
  for id, wire in patch.wires {
    Wire { author, from, to, .. } = wire
    match wire.problem {
      none => {
        route = patch.groups.route(patch.circuit.links[id])
        via = route.map(((group, port)) => GroupPort { group, port })
        wires.push(WireView { id, author, from, to, via })
      }
      some(problem) => unplaced.push(UnplacedView { id, author, from, to, problem })
    }
  }

  Drawing { shapes, faults } = drawing.draw(patch.circuit)
  PatchView {
    title: patch.title,
    revision: patch.revision,
    nodes,
    groups,
    wires,
    unplaced,
    shapes,
    faults,
  }
}

spec fn is_shown_rightly(shown: UnplacedView, patch: Patch) -> Bool {
  wire = patch.wires.get(shown.id) else return false
  shown.to == wire.to
    and if wire.problem is some(:competing(_)) {
      shown.problem is :competing(holder) and every id: WireId {
        holds_input = patch.circuit.links.get(id) is some(link)
          and link.to.node == wire.to.node
          and link.to.port == wire.to.port

        (holder.rival == id) == holds_input
      }
    } else {
      wire.problem == shown.problem
    }
}

fn group_view(patch: Patch, id: GroupId, group: Group) -> GroupView {
  proved require every terminal, _ in group.ports { patch.circuit.has_terminal(terminal) }
  claim never panics

  var inputs = List<PortView>(), outputs = List<PortView>()
  for inner, name in group.ports {
    kind = patch.circuit.nodes[inner.node].kind
    if kinds.input_type(kind, inner.port) is some(value_type) {
      inputs.push(PortView { name, value_type, inner })
    } else {
      value_type = kinds.output_type(kind) else panic("a port is made for a placed wire")
      outputs.push(PortView { name, value_type, inner })
    }
  }

  GroupView { id, name: group.name, group: group.parent, inputs, outputs }
}
