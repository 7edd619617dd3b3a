// Which groups are linked, and which of their nodes are twins. This only records who follows whom,
// and never edits the circuit, so unlinking can't change a drawing.
part family_rules, proofs/families

import server/store
import ./circuit { Circuit, Link, Node, Terminal }
import ./edits { SetValues }
import ./groups { Groups, holders_nest, within_by_place }
import ./ids { GroupId, NodeId, WireId }
import ./values { Value }

// Nobody is shown this. They see a family's lowest group id, which changes as groups leave.
pub type FamilyId = distinct Int

// What twins have in common. `origin` is the node that had it first, which may have gone since.
pub data Slot { family: FamilyId, origin: NodeId }

// A node that's in a linked group, at any depth. Its `own` inputs ignore sets of its twins.
pub data LinkedNode { group: GroupId, slot: Slot, own: Set<Text> = Set() }

pub type Families {
  pub readonly groups: Map<GroupId, FamilyId> = Map(),
  pub readonly nodes: Map<NodeId, LinkedNode> = Map(),
  last_family: FamilyId = 0,
}

pub Families is store.Row

pub fn Families.new() -> Families { Families {} }

// The other groups of a group's family, in the order of their ids.
pub fn Families.relatives(self, group: GroupId) -> List<GroupId> {
  claim never panics
  claim every at, id in result { not result[..at].has(id) }
  claim every other: GroupId {
    result.has(other)
      == (other != group and @groups.get(group) is some(family) and @groups.get(other) == family)
  }

  family = @groups.get(group) else return []
  @groups
    .filter_map((other, its) => if its == family and other != group { other } else { none })
    .sorted()
}

pub fn Families.are_twins(self, a: NodeId, b: NodeId) -> Bool {
  a != b and @nodes.get(a) is some(entry) and @nodes.get(b)?.slot == entry.slot
}

pub fn Families.twins(self, node: NodeId) -> List<NodeId> {
  claim never panics
  claim every other: NodeId { result.has(other) == @are_twins(node, other) }

  slot = @nodes.get(node)?.slot else return []
  @nodes.filter_map((other, it) => if it.slot == slot and other != node { other } else { none })
}

// These nodes, and the twins of each unless it's in one of the linked groups that are listed.
pub fn Families.with_twins(self, nodes: [NodeId], unless_in: [GroupId] = []) -> Set<NodeId> {
  claim every id: NodeId {
    result.has(id)
      == (nodes.has(id) or any node, entry in @nodes {
        @are_twins(node, id) and nodes.has(node) and not unless_in.has(entry.group)
      })
  }

  var found = Set.of(nodes)
  for at, node in nodes {
    invariant every id: NodeId {
      found.has(id)
        == (nodes.has(id) or any done, entry in @nodes {
          @are_twins(done, id) and nodes[..at].has(done) and not unless_in.has(entry.group)
        })
    }

    if @nodes.get(node) is some(entry) and not unless_in.has(entry.group) {
      found.extend(@twins(node))
    }
  }

  found
}

// Whether both of a link's ends are in one linked group.
pub fn Families.is_inner(self, link: Link) -> Bool { @share_group(link.from.node, link.to.node) }

fn Families.share_group(self, a: NodeId, b: NodeId) -> Bool {
  @nodes.get(a) is some(entry) and @nodes.get(b)?.group == entry.group
}

pub fn Families.are_twin_ports(self, a: Terminal, b: Terminal) -> Bool {
  @are_twins(a.node, b.node) and a.port == b.port
}

pub fn Families.are_twin_links(self, a: Link, b: Link) -> Bool {
  @is_inner(a) and @is_inner(b) and @are_twin_ports(a.from, b.from) and @are_twin_ports(a.to, b.to)
}

// Whether two links want the same input. An inner one wants all of its input's twins too.
pub fn Families.compete(self, a: Link, b: Link) -> Bool {
  claim result == any input: Terminal { @wants(a, input) and @wants(b, input) }

  a.to == b.to or ((@is_inner(a) or @is_inner(b)) and @are_twin_ports(a.to, b.to))
}

// What has to be placed in the rest of their families if these links are, in the order of the
// groups' ids.
pub fn Families.twin_links(self, links: [Link]) -> List<Link> {
  claim never panics
  claim terminates
  claim every twin: Link {
    result.has(twin) == any link in links { @are_twin_links(link, twin) }
  }

  links.flat_map(link => @twins_of_link(link)).sorted_by(link => @nodes[link.to.node].group)
}

fn Families.twins_of_link(self, link: Link) -> List<Link> {
  claim never panics
  claim terminates
  claim every twin: Link { result.has(twin) == @are_twin_links(link, twin) }

  if not @is_inner(link) { return [] }
  sources = @twins(link.from.node)
  var found = List<Link>()
  targets = @twins(link.to.node)
  for at, target in targets {
    invariant every twin: Link {
      found.has(twin) == (@are_twin_links(link, twin) and targets[..at].has(twin.to.node))
    }

    found += sources.filter(source => @share_group(source, target)).map(source => Link {
      from: Terminal { node: source, port: link.from.port },
      to: Terminal { node: target, port: link.to.port },
    })
  }

  found
}

// The lowest-numbered wire that holds a twin of an inner link's input.
pub fn Families.twin_holder(self, link: Link, holders: Map<Terminal, WireId>) -> WireId? {
  claim never panics
  claim if result is some(id) {
    any input, holder in holders { holder == id and input != link.to and @wants(link, input) }
  }

  claim every input, holder in holders {
    if input != link.to and @wants(link, input) { result is some(id) and id <= holder }
  }

  if not @is_inner(link) { return none }
  @twins(link.to.node).filter_map(node => holders.get(Terminal { node, port: link.to.port })).min()
}

pub fn Families.owns(self, node: NodeId, input: Str) -> Bool {
  @nodes.get(node) is some(entry) and entry.own.has(input)
}

// What a node takes from a `set` of one of its twins.
pub fn Families.shared_values(self, node: NodeId, values: Map<Text, Value>) -> Map<Text, Value> {
  claim every input: Text {
    identical(result.get(input), if @owns(node, input) { none } else { values.get(input) })
  }

  var shared = copy values
  shared.retain((input, _) => not @owns(node, input))
  shared
}

// Makes these inputs a node's own, or shares them again. A node without twins has none of its own.
pub fn Families.set_own(edit self, node: NodeId, inputs: Set<Text>, is_own: Bool) {
  claim @has_same_slots(old self)
  claim every id: NodeId {
    every input: Text {
      @owns(id, input)
        == if id == node and inputs.has(input) {
          is_own and @nodes.has(node)
        } else {
          (old self).owns(id, input)
        }
    }
  }

  edit entry = @nodes.get(node) else return
  if is_own { entry.own.add_all(inputs) } else { entry.own.remove_all(inputs) }
}

// Records a linked group's new nodes, each under its origin. That's itself, or the new node that
// it's a twin of.
pub fn Families.add_nodes(edit self, group: GroupId, new_nodes: Map<NodeId, NodeId>) {
  proved require are_distinct(new_nodes)
  claim @has_added(old self, group, new_nodes)

  for origin, node in new_nodes {
    @nodes[node] = LinkedNode { group, slot: Slot { family: @groups[group], origin } }
  }
}

pub fn Families.remove_nodes(edit self, ids: Set<NodeId>) {
  claim @has_removed(old self, ids)

  @nodes.retain((id, _) => not ids.has(id))
}

// Adds a new copy to its original's family, which is started if there's none. `new_nodes` has the
// id that each of the original's nodes has in the copy.
pub fn Families.join(edit self, original: GroupId, new: GroupId, new_nodes: Map<NodeId, NodeId>) {
  proved require are_distinct(new_nodes) and every _, made in new_nodes { not new_nodes.has(made) }
  claim @has_joined(old self, original, new, new_nodes)
  claim every id, entry in @nodes {
    ((old @nodes).has(id) or new_nodes.has(id) or is_made(new_nodes, id))
      and (new_nodes.has(entry.slot.origin) or any _, was in old @nodes { was.slot == entry.slot })
  }

  if not @groups.has(original) { @start(original, new_nodes.keys()) }
  @groups[new] = @groups[original]
  spec started = @nodes
  for node, new_node in new_nodes {
    invariant every id: NodeId {
      is_made(new_nodes, id) or identical(@nodes.get(id), started.get(id))
    }

    invariant every done, made in new_nodes {
      _rest.has(done)
        or (started.get(done) is some(entry)
          and identical(@nodes.get(made), some(LinkedNode { ..entry, group: new })))
    }

    @nodes[new_node] = LinkedNode { ..@nodes[node], group: new }
  }
}

fn Families.start(edit self, group: GroupId, nodes: [NodeId]) {
  @last_family += 1
  @groups[group] = @last_family
  for at, node in nodes {
    invariant every id: NodeId {
      if nodes[..at].has(id) {
        @nodes.get(id) is some(entry)
          and entry.group == group
          and entry.slot == Slot { family: @last_family, origin: id }
      } else {
        identical(@nodes.get(id), (old @nodes).get(id))
      }
    }

    @nodes[node] = LinkedNode { group, slot: Slot { family: @last_family, origin: node } }
  }
}

// Takes these groups out of their families, along with any group that would be left alone in one.
pub fn Families.unlink(edit self, leaving: [GroupId]) {
  claim @has_unlinked(old self, leaving)
  claim every id, entry in @nodes { identical((old @nodes).get(id), some(entry)) }
  claim if every id in leaving { not (old @groups).has(id) } { identical(self, old self) }

  if not leaving.any(id => @groups.has(id)) { return }
  staying = @groups.filter((id, _) => not leaving.has(id))
  @groups =
    staying.filter((id, family) => staying.any((other, its) => its == family and other != id))
  @nodes.retain((_, entry) => @groups.has(entry.group))
}
