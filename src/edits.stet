// The edits that a client may send, and what it's told about them.
import json { Json }
import ./circuit { Terminal }
import ./ids { GroupId, NodeId, WireId }
import ./kinds { Kind }
import ./problems { Problem }
import ./values { Value }

pub type Edit =
  | add_node(AddNode)
  | set(SetValues)
  | remove_node(OneNode)
  | connect(Connect)
  | disconnect(OneWire)
  | clear_unplaced
  | choose(OneWire)
  | group(NewGroup)
  | ungroup(OneGroup)
  | reuse(Reuse)
  | unlink(OneGroup)
  | remove_group(OneGroup)
  | rename_port(RenamePort)

pub Edit is Json { tag = :member("op") }

pub data AddNode { kind: Kind, values: Map<Text, Value> = Map(), group: GroupId? = none }
pub data SetValues { node: NodeId, values: Map<Text, Value>, own: Bool = false }
pub data Connect { from: End, to: End }
pub data NewGroup { name: Name, nodes: List<NodeId> = [], groups: List<GroupId> = [] }
pub data Reuse { group: GroupId, linked: Bool = false }
pub data RenamePort { group: GroupId, port: Name, name: Name }
pub data OneNode { node: NodeId }
pub data OneWire { wire: WireId }
pub data OneGroup { group: GroupId }

pub type Name = Text where 1 <= it.size <= 64

// One end of a wire: a port of a node, or of a group.
pub data End { node: NodeId? = none, group: GroupId? = none, port: Name }
  where (node is none) != (group is none), "needs either a node or a group"

pub End is Json

pub fn End.terminal(self) -> Terminal? { Terminal { node: try @node, port: @port } }

// What an edit made. A wire that has a problem was kept, but not placed.
pub data Receipt is Json {
  node: NodeId? = none,
  wire: WireId? = none,
  group: GroupId? = none,
  problem: Problem? = none,
  cleared: Int? = none,  // How many wires were deleted.
}

// Why an edit changed nothing.
pub table Refusal | status: u16 | message: Literal {
  no_such_node    | 404         | "the patch has no such node"
  no_such_wire    | 404         | "the patch has no such wire"
  no_such_group   | 404         | "the patch has no such group"
  no_such_port    | 404         | "the group has no such port"
  not_author      | 403         | "only its author or the tutor may remove that"
  not_twin_author | 403         | "that would also remove someone else's twin, so unlink your group first"
  not_tutor       | 403         | "only the tutor may choose between wires"
  no_such_input   | 400         | "that kind of node has no such input"
  wrong_type      | 400         | "a value isn't of its input's type"
  empty_group     | 400         | "a new group needs a member"
  ungrouped       | 409         | "that group has been ungrouped"
  name_taken      | 409         | "another port of that group has that name, or used to"
  nested_link     | 409         | "a linked group can't be inside another"
  too_deep        | 409         | "groups would be nested too deeply"
  too_many_groups | 409         | "the patch has too many groups"
  too_many_nodes  | 409         | "the patch has too many nodes"
  too_many_wires  | 409         | "the patch has too many wires, placed or not, so try clear_unplaced"
  too_many_names  | 409         | "the patch keeps too many port names, and removing groups makes room"
}

// The refusal whose name a client is sent as its `error`. To a client, being stopped by someone
// else's twin is `not_author` too. It only has a case of its own so that its message can differ.
pub fn Refusal.code(self) -> Refusal {
  if self is :not_twin_author { :not_author } else { self }
}
