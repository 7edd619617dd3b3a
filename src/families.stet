// Which groups are linked, and which of their nodes are twins. This only records who follows whom,
// and never edits the circuit, so unlinking can't change a drawing.
import server/store
import ./circuit { Link, Terminal }
import ./ids { GroupId, NodeId, WireId }

// Nobody is shown this. They see a family's lowest group id, which changes as groups leave.
pub type FamilyId = distinct Int

// What twins have in common. `origin` is the node that had it first, which may have gone since.
pub data Slot { family: FamilyId, origin: NodeId }

// A node that's in a linked group, at any depth. Its `own` inputs ignore sets of its twins.
pub data Member { group: GroupId, slot: Slot, own: Set<Text> = Set() }

pub type Families {
  pub readonly groups: Map<GroupId, FamilyId> = Map(),
  pub readonly nodes: Map<NodeId, Member> = Map(),
  last_family: FamilyId = 0,
}

pub Families is store.Row

pub fn Families.new() -> Families { Families {} }

// The other groups of a group's family, in the order of their ids.
pub fn Families.relatives(self, group: GroupId) -> List<GroupId> {
  family = @groups.get(group) else return []
  @groups
    .filter_map((other, its) => if its == family and other != group { other } else { none })
    .sorted()
}

pub fn Families.twins(self, node: NodeId) -> List<NodeId> {
  slot = @nodes.get(node)?.slot else return []
  @nodes.filter_map((other, it) => if it.slot == slot and other != node { other } else { none })
}

// These nodes, and the twins of each unless it's in one of the linked groups that are listed.
pub fn Families.with_twins(self, nodes: [NodeId], unless_in: [GroupId] = []) -> Set<NodeId> {
  var found = Set.of(nodes)
  for node in nodes {
    if @nodes.get(node) is some(member) and not unless_in.has(member.group) {
      found.extend(@twins(node))
    }
  }

  found
}

// Whether both of a link's ends are in one linked group.
pub fn Families.is_inner(self, link: Link) -> Bool {
  @nodes.get(link.from.node) is some(source) and @nodes.get(link.to.node)?.group == source.group
}

// Whether these are the same port of two twins.
pub fn Families.are_twins(self, a: Terminal, b: Terminal) -> Bool {
  a.node != b.node
    and @nodes.get(a.node) is some(member)
    and @nodes.get(b.node)?.slot == member.slot
    and a.port == b.port
}

pub fn Families.are_twin_links(self, a: Link, b: Link) -> Bool {
  @is_inner(a) and @is_inner(b) and @are_twins(a.from, b.from) and @are_twins(a.to, b.to)
}

// Whether two links want the same input. An inner one wants all of its input's twins too.
pub fn Families.compete(self, a: Link, b: Link) -> Bool {
  a.to == b.to or ((@is_inner(a) or @is_inner(b)) and @are_twins(a.to, b.to))
}

// What has to be placed in the rest of their families if these links are, in the order of the
// groups' ids.
pub fn Families.twin_links(self, links: [Link]) -> List<Link> {
  links.flat_map(link => @twins_of_link(link)).sorted_by(link => @nodes[link.to.node].group)
}

fn Families.twins_of_link(self, link: Link) -> List<Link> {
  if not @is_inner(link) { return [] }
  sources = Map.of(@twins(link.from.node), node => (@nodes[node].group, node))
  @twins(link.to.node).map(node => Link {
    from: Terminal { node: sources[@nodes[node].group], port: link.from.port },
    to: Terminal { node, port: link.to.port },
  })
}

// The lowest-numbered wire that holds a twin of an inner link's input.
pub fn Families.twin_holder(self, link: Link, holders: Map<Terminal, WireId>) -> WireId? {
  if not @is_inner(link) { return none }
  @twins(link.to.node).filter_map(node => holders.get(Terminal { node, port: link.to.port })).min()
}

pub fn Families.owns(self, node: NodeId, input: Str) -> Bool {
  @nodes.get(node) is some(member) and member.own.has(input)
}

// Makes these inputs a node's own, or shares them again. A node without twins has none of its own.
pub fn Families.set_own(edit self, node: NodeId, inputs: Set<Text>, is_own: Bool) {
  edit member = @nodes.get(node) else return
  if is_own { member.own.add_all(inputs) } else { member.own.remove_all(inputs) }
}

// Records a new node in a linked group. Its `origin` is itself, or the new node that it's a twin
// of.
pub fn Families.add_node(edit self, node: NodeId, group: GroupId, origin: NodeId) {
  @nodes[node] = Member { group, slot: Slot { family: @groups[group], origin } }
}

pub fn Families.remove_nodes(edit self, ids: Set<NodeId>) {
  @nodes.retain((id, _) => not ids.has(id))
}

// Adds a new copy to its original's family, which is started if there's none. `new_nodes` has the
// id that each of the original's nodes has in the copy.
pub fn Families.join(edit self, original: GroupId, new: GroupId, new_nodes: Map<NodeId, NodeId>) {
  if not @groups.has(original) { @start(original, new_nodes.keys()) }
  @groups[new] = @groups[original]
  for node, new_node in new_nodes { @nodes[new_node] = Member { ..@nodes[node], group: new } }
}

fn Families.start(edit self, group: GroupId, nodes: [NodeId]) {
  @last_family += 1
  @groups[group] = @last_family
  for node in nodes {
    @nodes[node] = Member { group, slot: Slot { family: @last_family, origin: node } }
  }
}

// Takes these groups out of their families, along with any group that would be left alone in one.
pub fn Families.unlink(edit self, leaving: [GroupId]) {
  if not leaving.any(id => @groups.has(id)) { return }
  staying = @groups.filter((id, _) => not leaving.has(id))
  @groups =
    staying.filter((id, family) => staying.any((other, its) => its == family and other != id))
  @nodes.retain((_, member) => @groups.has(member.group))
}
