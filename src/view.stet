// A patch as its members see it: the merged graph and its shapes.
import json { Json }
import ./drawing { Drawing, NodeFault, Shape }
import ./edits { End }
import ./ids { NodeId, WireId }
import ./kinds { Kind }
import ./patch { Patch, Wire }
import ./problems { Problem }
import ./values { Value }

pub data PatchView is Json {
  title: Text,
  revision: Int,
  nodes: List<NodeView>,
  wires: List<WireView>,
  unplaced: List<UnplacedView>,
  shapes: List<Shape>,
  faults: List<NodeFault>,
}

pub data NodeView { id: NodeId, kind: Kind, author: Text, values: Map<Text, Value> }
pub data WireView { id: WireId, author: Text, from: End, to: End }
pub data UnplacedView { id: WireId, author: Text, from: End, to: End, problem: Problem }

pub fn of(patch: Patch) -> PatchView {
  nodes = patch.circuit.nodes.map((id, node) => {
    NodeView { id, kind: node.kind, author: node.author, values: node.values }
  })

  var wires = List<WireView>(), unplaced = List<UnplacedView>()
  for id, wire in patch.wires {
    Wire { author, from, to, .. } = wire
    match wire.problem {
      none => wires.push(WireView { id, author, from, to })
      some(problem) => unplaced.push(UnplacedView { id, author, from, to, problem })
    }
  }

  Drawing { shapes, faults } = drawing.draw(patch.circuit)
  PatchView { title: patch.title, revision: patch.revision, nodes, wires, unplaced, shapes, faults }
}
