// How a patch's nodes are folded into groups. This only arranges the circuit and never edits it, so
// nothing here can change a drawing. A group's port stands for one terminal of a node inside it,
// however deep that is, so folding and unfolding the groups around it leaves it as it was.
// What ports are called is in port_names.stet.
part port_names, group_rules, proofs/groups

import server/store
import ./circuit { Circuit, Link, Terminal }
import ./edits { End, Name, Refusal }
import ./ids { GroupId, NodeId }
import ./kinds

const max_groups = 500
const max_depth_of_groups = 8

// How much is remembered of ungrouped groups, counting one for each group, node, port and kept
// name.
const max_remembered = 10_000

pub data Group {
  name: Name,
  parent: GroupId?,
  // Each port's name, by the terminal that it stands for.
  ports: Map<Terminal, Text> = Map(),
  // Names are numbered so that none is used twice, and a late wire can't reach the wrong node.
  last_port: Int = 0,
  // Names that members have chosen, or that ports have stopped showing, each with its terminal. A
  // late edit may use any of them, so none is ever dropped or passed to another port.
  kept_names: Map<Text, Terminal> = Map(),
  // In a copy, the numbers up to this one were given out by its original. "Removed ports" in
  // port_names.stet says why that matters.
  last_copied_port: Int = 0,
}

// A group as it was when it was ungrouped, with all the nodes that were in it at any depth.
data Former { group: Group, nodes: List<NodeId> }

fn Former.weight(self) -> Int { 1 + @nodes.size + @group.ports.size + @group.kept_names.size }

pub type Groups {
  pub readonly all: Map<GroupId, Group> = Map(),
  // The innermost group of each node that's in one.
  pub readonly homes: Map<NodeId, GroupId> = Map(),
  // For late edits that still name them. The oldest is first.
  former: Map<GroupId, Former> = Map(),
  last_group: GroupId = 0,
}
  claim every id, _ in @all { id <= @last_group and not @former.has(id) }
  claim every id, _ in @former { id <= @last_group }
  claim every _, group in @all { group.is_well_named() }
  claim every _, former in @former { former.group.is_well_named() }
  // The groups form a tree of limited depth, and each node's home is in it.
  claim is_sound_tree(@all)
  claim every _, home in @homes { @all.has(home) }
  claim every pub method { @follows(old self) }

pub Groups is store.Row

pub fn Groups.new() -> Groups { Groups {} }

// The store tests this as a patch is saved or read back, and can't run a recursive spec.
fn is_sound_tree(all: Map<GroupId, Group>) -> Bool {
  claim never panics
  claim terminates
  claim result == is_tree(all)

  all.all((id, _) => is_rooted(all, id))
}

fn is_rooted(all: Map<GroupId, Group>, id: GroupId) -> Bool {
  claim never panics
  claim terminates
  claim result == reaches_top(all, id, max_depth_of_groups)

  var place: GroupId? = id
  for step in 0..max_depth_of_groups {
    invariant reaches_top(all, id, max_depth_of_groups)
      == reaches_top(all, place, max_depth_of_groups - step)

    place = (all.get(place else return true) else return false).parent
  }

  place is none
}

// Returns `innermost` and the groups around it, from the outside in.
fn Groups.path(self, innermost: GroupId?) -> List<GroupId> {
  proved require is_place(@all, innermost)
  claim never panics
  claim terminates
  claim result == path_in(@all, innermost)

  var path = List<GroupId>(), next = innermost
  while next is some(id) {
    invariant is_place(@all, next)
      and path_in(@all, innermost) == path_in(@all, next) + path.reversed()
    decreases path_in(@all, next).size

    proof path_step(@all, id)
    path.push(id)
    next = @all[id].parent
  }

  path.reversed()
}

// Returns a group, even if it has been ungrouped.
pub fn Groups.find(self, id: GroupId) -> read Group? { @all.get(id) else @former.get(id)?.group }

// The nodes in a group at any depth, or those that it had when it was ungrouped.
pub fn Groups.nodes_in(self, id: GroupId) -> List<NodeId> {
  claim succeeds == (@find(id) is not none)
  claim if succeeds {
    every node in result { @lists(node) }
  }

  claim if succeeds and @find(id) is some(group) {
    every terminal, _ in group.ports {
      if result.has(terminal.node) { @offers(terminal) }
    }
  }

  claim if succeeds and @all.has(id) {
    every node: NodeId { result.has(node) == @holds(id, node) }
  }

  proof top_has_no_path(@all)
  if @former.get(id) is some(former) { return former.nodes }
  if not @all.has(id) { fail Refusal.no_such_group }
  @homes.filter_map((node, home) => if @path(home).has(id) { node } else { none })
}

// The groups inside a group, at any depth.
pub fn Groups.groups_in(self, id: GroupId) -> List<GroupId> {
  claim every inner: GroupId {
    result.has(inner) == (@all.get(inner) is some(group) and path_in(@all, group.parent).has(id))
  }

  claim if @all.has(id) {
    every inner: GroupId { @is_within(id, inner) == (inner == id or result.has(inner)) }
  }

  proof tree_is_graded(@all)
  prove every inner, group in @all {
    path_in(@all, inner) == path_in(@all, group.parent) + [inner]
  } by {
    path_step(@all, inner)
  }

  @all.filter_map((inner, group) => if @path(group.parent).has(id) { inner } else { none }).sorted()
}

// Returns this group, or if it has been ungrouped, the place where its contents went.
fn Groups.successor(self, group: GroupId?) -> GroupId? {
  claim if succeeds { is_place(@all, result) }
  claim if is_place(@all, group) { succeeds and result == group }

  var place = group
  while place is some(id) and not @all.has(id) {
    former = @former.get(id) else fail Refusal.no_such_group
    place = former.group.parent
  }

  place
}

// The groups that something new in this place would be in, from the outside in. There are none if
// the place has gone.
pub fn Groups.around(self, place: GroupId?) -> List<GroupId> {
  claim @are_around(place, result)
  claim if place is none { result.is_empty() }

  innermost = @successor(place) catch _ { return [] }
  proof path_is_chain(self, innermost)
  @path(innermost)
}

// Follows a group's port to the node behind it. Any other end is returned as it is.
pub fn Groups.redirect(self, end: End) -> End {
  claim @leads_to(end, result)

  group = @find(end.group else return end) else return end
  terminal = group.port_named(end.port) else return end
  End { node: terminal.node, port: terminal.port }
}

fn shared_length(a: [GroupId], b: [GroupId]) -> Int {
  claim never panics
  claim terminates
  claim 0 <= result <= min(a.size, b.size) and a[..result] == b[..result]
  claim result == min(a.size, b.size) or a[result] != b[result]

  var length = 0
  while length < min(a.size, b.size) and a[length] == b[length] { length += 1 }
  length
}

// The boundaries that a link passes through, in order, each with the terminal that its port there
// stands for.
fn Groups.crossings(self, link: Link) -> List<(GroupId, Terminal)> {
  claim never panics
  claim terminates
  claim every crossing in result { @crosses(link, crossing.0, crossing.1) }
  claim every id: GroupId {
    (if @crosses(link, id, link.from) { result.has((id, link.from)) })
      and if @crosses(link, id, link.to) { result.has((id, link.to)) }
  }

  leaving = @path(@homes.get(link.from.node))
  entering = @path(@homes.get(link.to.node))
  shared = shared_length(leaving, entering)
  proof paths_part(@all, @homes.get(link.from.node), @homes.get(link.to.node), shared)
  proof paths_part(@all, @homes.get(link.to.node), @homes.get(link.from.node), shared)
  leaving[shared..].reversed().map(id => (id, copy link.from))
    + entering[shared..].map(id => (id, copy link.to))
}

// The store tests this as a patch is saved or read back.
pub fn Groups.has_ports_for(self, link: Link) -> Bool {
  claim never panics
  claim terminates
  claim result == @is_routed(link)

  @crossings(link)
    .all(((id, terminal)) => @all.get(id) is some(group) and group.ports.has(terminal))
}

// The ports that a placed link passes through, in order.
pub fn Groups.route(self, link: Link) -> List<(GroupId, Text)> {
  proved require @is_routed(link)

  // Each step is the port for one of the link's own ends, on a boundary that it crosses.
  claim every step in result {
    @all.get(step.0) is some(group)
      and any terminal, name in group.ports { name == step.1 and @crosses(link, step.0, terminal) }
  }

  // No boundary is left out.
  claim every id: GroupId {
    if @holds(id, link.from.node) != @holds(id, link.to.node) {
      any step in result { step.0 == id }
    }
  }

  claim never panics
  claim terminates

  @crossings(link).map(((id, terminal)) => (id, copy @all[id].ports[terminal]))
}

// Creates any ports that a link needs and doesn't have yet.
pub fn Groups.open_ports(edit self, link: Link) {
  claim @keeps_places(old self)
  claim @keeps_all(old self)
  claim @is_routed(link) and @keeps_routes(old self, _ => false)
  claim @total_names() == (old self).total_names()
  claim every node: NodeId { @lists(node) == (old self).lists(node) }
  claim every terminal: Terminal {
    if @offers(terminal) {
      (old self).offers(terminal) or terminal == link.from or terminal == link.to
    }
  }

  crossings = @crossings(link)
  for at, (id, terminal) in crossings {
    invariant names_in(@all) == names_in(old @all)
    invariant every other, group in @all {
      (old @all).get(other) is some(was) and every made, _ in group.ports {
        was.ports.has(made) or made == link.from or made == link.to
      }
    }

    invariant every done in crossings[..at] {
      @all.get(done.0) is some(group) and group.ports.has(done.1)
    }

    invariant every other, was in old @all {
      @all.get(other) is some(group)
        and group.parent == was.parent
        and every kept, name in was.ports { group.ports.get(kept) == name }
    }

    invariant every _, group in @all { group.is_well_named() }
    invariant every other, group in @all {
      (old @all).get(other) is some(was) and group.follows(was)
    }

    edit group = @all[id]
    if not group.ports.has(terminal) { group.open_port(terminal) }
  }

  proof paths_are_kept(old @all, @all)
  prove @keeps_contents(old self, _ => false)
}

// Puts a new node in a group, or if that has been ungrouped, where its contents went.
pub fn Groups.put_in_successor(edit self, node: NodeId, group: GroupId) {
  claim identical(@all, old @all) and @keeps_all(old self)
  claim @keeps_routes(old self, other => other == node)
  claim if @all.has(group) { succeeds and @homes.get(node) == group }
  claim if succeeds and not (old @homes).has(node) {
    @has_put(old self, [node], (old self).around(group))
  }

  claim every other: NodeId {
    if @lists(other) { (old self).lists(other) or other == node }
  }

  claim every terminal: Terminal { @offers(terminal) == (old self).offers(terminal) }
  claim if fails { identical(self, old self) }

  proof top_has_no_path(@all)
  if @successor(group) is some(home) { @homes[node] = home }
}

// Puts new nodes directly in a group that's there.
pub fn Groups.put_directly_in(edit self, nodes: [NodeId], group: GroupId) {
  require @all.has(group)
  claim @total_names() == (old self).total_names()
  claim identical(@all, old @all) and @keeps_all(old self)
  claim @keeps_routes(old self, node => nodes.has(node))
  claim @has_put(old self, nodes, (old self).path_to(group))
  claim every node: NodeId { @lists(node) == ((old self).lists(node) or nodes.has(node)) }
  claim every terminal: Terminal { @offers(terminal) == (old self).offers(terminal) }

  for at, node in nodes {
    invariant every id: NodeId {
      @homes.get(id) == if nodes[..at].has(id) { some(group) } else { (old @homes).get(id) }
    }

    @homes[node] = group
  }

  prove @keeps_contents(old self, node => nodes.has(node))
}

pub fn Groups.remove_nodes(edit self, ids: Set<NodeId>) {
  claim @has_removed(old self, ids)
  claim @keeps_groups(old self) and @keeps_ports(old self, node => ids.has(node))
  claim @keeps_routes(old self, node => ids.has(node))
  claim every outer: GroupId {
    every id: GroupId { @is_within(outer, id) == (old self).is_within(outer, id) }
  }

  claim every node: NodeId {
    if @lists(node) { (old self).lists(node) and not ids.has(node) }
  }

  claim every terminal: Terminal {
    if @offers(terminal) { (old self).offers(terminal) and not ids.has(terminal.node) }
  }

  claim every group: GroupId {
    every node: NodeId {
      @holds(group, node) == ((old self).holds(group, node) and not ids.has(node))
    }
  }

  @homes.retain((id, _) => not ids.has(id))
  close_ports(edit @all, ids)
  forget_nodes(edit @former, ids)
  proof paths_are_kept(old @all, @all)
  prove every group: GroupId {
    every node: NodeId {
      @holds(group, node) == ((old self).holds(group, node) and not ids.has(node))
    }
  }
}

fn close_ports(edit all: Map<GroupId, Group>, ids: Set<NodeId>) {
  proved require every _, group in all { group.is_well_named() }
  claim every id, _ in old all { all.has(id) }
  claim every id, group in all {
    (old all).get(id) is some(was)
      and group.parent == was.parent
      and group.last_port == was.last_port
      and group.is_well_named()
      and group.follows(was)
      and (every terminal, name in group.ports {
        was.ports.get(terminal) == name and not ids.has(terminal.node)
      })
      and every terminal, name in was.ports {
        group.ports.get(terminal) == name or ids.has(terminal.node)
      }
  }

  for _, edit group in all { group.close_ports(ids) }
}

fn forget_nodes(edit remembered: Map<GroupId, Former>, ids: Set<NodeId>) {
  claim every id, _ in old remembered { remembered.has(id) }
  claim every id, former in remembered {
    (old remembered).get(id) is some(was)
      and identical(former.group, was.group)
      and every node in former.nodes { was.nodes.has(node) and not ids.has(node) }
  }

  for _, edit former in remembered { former.nodes.retain(id => not ids.has(id)) }
}

// Makes a group in the innermost place that holds all of these nodes and groups. One that's deeper
// than that brings the group around it along, so nobody else's group is torn apart. The caller has
// to open the new group's ports.
pub fn Groups.fold(
  edit self,
  name: Name,
  named_nodes: [NodeId],
  named_groups: [GroupId],
) -> GroupId {
  claim @keeps_places(old self)
  claim if succeeds { (old self).find(result) is none and @all.has(result) }
  claim @keeps_all(old self)
  claim if fails { identical(self, old self) }
  claim every node: NodeId {
    if @lists(node) { (old self).lists(node) or named_nodes.has(node) }
  }

  claim every terminal: Terminal {
    if @offers(terminal) { (old self).offers(terminal) }
  }

  // A group that has been ungrouped stands for its nodes.
  var nodes = copy named_nodes, groups = List<GroupId>()
  for id in Set.of(named_groups) {
    invariant every group in groups { @all.has(group) }
    invariant every node in nodes { @lists(node) or named_nodes.has(node) }

    if @all.has(id) { groups.push(id) } else { nodes.append(@nodes_in(id)) }
  }

  if @all.size >= max_groups { fail Refusal.too_many_groups }

  proof tree_is_graded(@all)
  places = nodes.map(id => @path(@homes.get(id))) + groups.map(id => @path(@all[id].parent))
  prove every place in places { is_path(@all, place) } by {
    prove every node in nodes { is_path(@all, path_in(@all, @homes.get(node))) } by {
      path_items(@all, @homes.get(node))
    }

    prove every id in groups { is_path(@all, path_in(@all, @all[id].parent)) } by {
      path_items(@all, @all[id].parent)
    }
  }

  prove every id in groups { is_path(@all, path_in(@all, id)) } by { path_items(@all, id) }
  first = places.first() else fail Refusal.empty_group
  var depth = first.size
  for at, place in places {
    invariant 0 <= depth <= first.size
    invariant every done in places[..at] { first[..depth].is_prefix_of(done) }

    depth = min(depth, shared_length(first, place))
  }

  prove every node in nodes { first[..depth].is_prefix_of(path_in(@all, @homes.get(node))) }
  prove every id in groups { first[..depth].is_prefix_of(path_in(@all, @all[id].parent)) }
  prove every id in groups { first[..depth].is_prefix_of(path_in(@all, id)) } by {
    path_step(@all, id)
  }

  var inner = Set.of(groups.map(id => @path(id)[depth]))
  inner.extend(places.filter_map(place => place.get(depth)))
  prove every place in places { is_branch(@all, place) } by {
    prove every node in nodes { is_branch(@all, path_in(@all, @homes.get(node))) } by {
      path_is_branch(@all, @homes.get(node))
    }

    prove every id in groups { is_branch(@all, path_in(@all, @all[id].parent)) } by {
      path_is_branch(@all, @all[id].parent)
    }
  }

  prove every id in groups { is_branch(@all, path_in(@all, id)) } by { path_is_branch(@all, id) }
  prove every place in places {
    if place.get(depth) is some(id) { @all[id].parent == first[..depth].last() }
  } by {
    branches_off(@all, first[..depth], place)
  }

  prove every id in groups {
    @all[path_in(@all, id)[depth]].parent == first[..depth].last()
  } by {
    branches_off(@all, first[..depth], path_in(@all, id))
  }

  @enclose(name, first[..depth], nodes, inner)
}

// Makes a group at the end of `place`, and moves the `inner` groups into it, with those of the
// `nodes` that are directly in that place.
fn Groups.enclose(
  edit self,
  name: Name,
  place: [GroupId],
  nodes: [NodeId],
  inner: Set<GroupId>,
) -> GroupId {
  proved require is_path(@all, place)
  proved require every id in inner { @all.has(id) and path_in(@all, id).size == place.size + 1 }
  proved require every id in inner { @all[id].parent == place.last() }
  claim if succeeds { (old self).find(result) is none and @all.has(result) }
  claim @follows(old self) and @keeps_all(old self)
  claim @keeps_places(old self)
  claim if fails { identical(self, old self) }
  claim every node: NodeId {
    if @lists(node) { (old self).lists(node) or nodes.has(node) }
  }

  claim every terminal: Terminal {
    if @offers(terminal) { (old self).offers(terminal) }
  }

  depth = place.size
  sinks_too_far = @all.any((id, _) => {
    path = @path(id)
    path.size == max_depth_of_groups and path.get(depth) is some(top) and inner.has(top)
  })

  if depth == max_depth_of_groups or sinks_too_far { fail Refusal.too_deep }

  parent = place.last()
  proof top_has_no_path(@all)
  proof tree_is_graded(@all)
  prove is_place(@all, parent) and path_in(@all, parent).size == depth
  prove every id, _ in @all {
    not sinks(@all, id, inner, depth) or path_in(@all, id).size < max_depth_of_groups
  }

  @last_group += 1
  @all[@last_group] = Group { name, parent }
  for id in inner {
    invariant @all.get(@last_group) is some(new) and new.parent == parent and new.ports.is_empty()
    invariant every other, _ in old @all { @all.has(other) }
    invariant every other, group in @all {
      other == @last_group
        or ((old @all).get(other) is some(was)
          and identical(group.ports, was.ports)
          and identical(group.kept_names, was.kept_names)
          and group.last_port == was.last_port
          and group.last_copied_port == was.last_copied_port
          and group.parent
            == if inner.has(other) and not _rest.has(other) {
              some(@last_group)
            } else {
              was.parent
            })
    }

    @all[id].parent = @last_group
  }

  proof folding_keeps_tree(old @all, @all, @last_group, parent, inner, depth)
  for id in nodes {
    invariant every node, home in @homes {
      @all.has(home) and ((old @homes).has(node) or nodes.has(node))
    }

    invariant every node: NodeId {
      @homes.get(node) == (old @homes).get(node)
        or (@homes.get(node) == @last_group and (old @homes).get(node) == parent)
    }

    if @homes.get(id) == parent { @homes[id] = @last_group }
  }

  proof folding_keeps_layout(old self, self, @last_group, parent, inner)

  @last_group
}

// Removes a group's boundary, and leaves its contents where it was. Two people may both ask for
// that.
pub fn Groups.unfold(edit self, id: GroupId) {
  claim @keeps_ports(old self, _ => false)
  claim every other, _ in old @all { other == id or @all.has(other) }
  claim @keeps_layout(old self)
  claim if (old self).has_room_to_remember(id) { @keeps_groups(old self) }
  claim if (old @all).has(id) { @remembers_little() }
  claim @keeps_routes(old self, _ => false)

  claim @names_nothing_new(old self)
  claim succeeds == ((old self).find(id) is not none) and not @all.has(id)
  claim if fails { identical(self, old self) }

  if @former.has(id) { return }
  nodes = @nodes_in(id)
  group = @all.swap_remove(id) else fail Refusal.no_such_group
  for _, edit other in @all {
    if other.parent == id { other.parent = group.parent }
  }

  proof tree_is_graded(old @all)
  proof unfolding_keeps_tree(old @all, @all, id)
  match group.parent {
    none => @homes.retain((_, home) => home != id)
    some(parent) => for _, edit home in @homes {
      if home == id { home = parent }
    }
  }

  proof unfolding_keeps_paths(old @all, @all, id)
  proof top_has_no_path(@all)
  proof top_has_no_path(old @all)
  prove every node: NodeId {
    @homes.get(node)
      == if (old @homes).get(node) == id { group.parent } else { (old @homes).get(node) }
  }

  prove every other: GroupId {
    every node: NodeId {
      @holds(other, node) == (other != id and (old self).holds(other, node))
    }
  }

  prove @keeps_layout(old self)
  prove @keeps_routes(old self, _ => false)
  @remember(id, Former { group, nodes })
}

// Forgets the oldest to make room.
fn Groups.remember(edit self, id: GroupId, take newest: Former) {
  proved require id <= @last_group and not @all.has(id) and newest.group.is_well_named()
  claim every other, former in @former {
    identical(some(former), if other == id { some(old newest) } else { (old @former).get(other) })
  }

  claim if not (old @former).has(id)
      and weight_of(old @former) + (old newest).weight() <= max_remembered {
    @former.has(id) and every other, _ in old @former { @former.has(other) }
  }

  claim @remembers_little()

  @former[id] = newest
  var weight = @former.map((_, former) => former.weight()).sum()
  prove weight == weight_of(@former)
  if weight <= max_remembered { return }
  remembered = replace(edit @former, Map())
  for other, former in remembered {
    invariant weight >= weight_of(@former) + _rest.entry_list().sum(it => it.value.weight())
    invariant @former.is_empty() or weight <= max_remembered

    if weight > max_remembered { weight -= former.weight() } else { @former[other] = former }
  }
}

// Adds a copy of a group beside it, with the same ports and inner groups. `new_nodes` has the id
// that each of its nodes has in the copy. One that has been ungrouped is copied without inner
// groups.
pub fn Groups.add_copy(edit self, id: GroupId, new_nodes: Map<NodeId, NodeId>) -> GroupId {
  proved require if @find(id) is some(group) {
    every terminal, _ in group.ports {
      if new_nodes.has(terminal.node) { @offers(terminal) }
    }
  }

  claim if succeeds { (old self).find(result) is none and @all.has(result) }
  claim @keeps_all(old self)
  claim @keeps_routes(old self, node => new_nodes.any((_, new_node) => new_node == node))
  claim if succeeds {
    around = (old self).around((old self).find(id)?.parent)
    @has_put(old self, new_nodes.values(), around)
      and @has_new_group(old self, result, new_nodes.values(), around)
  }

  claim if fails { identical(self, old self) }
  claim every node: NodeId {
    if @lists(node) {
      (old self).lists(node) or new_nodes.any((_, made) => made == node)
    }
  }

  claim every terminal: Terminal {
    if @offers(terminal) {
      (old self).offers(terminal) or (old self).is_copied(terminal, new_nodes)
    }
  }

  original = copy (@find(id) else fail Refusal.no_such_group)
  proof tree_is_graded(@all)
  parent = @successor(original.parent)
  proof path_items(@all, parent)
  inner = @groups_in(id)
  if @all.size + 1 + inner.size > max_groups { fail Refusal.too_many_groups }
  if @path(parent).size == max_depth_of_groups { fail Refusal.too_deep }

  originals = [id] + inner
  var new_groups = Map<GroupId?, GroupId>()
  for at, each_id in originals {
    invariant Int(@last_group) == Int(old @last_group) + at
    invariant every key, new_id in new_groups {
      old @last_group < new_id <= @last_group
        and key == originals[Int(new_id) - Int(old @last_group) - 1]
    }

    @last_group += 1
    new_groups[each_id] = @last_group
  }

  prove not inner.has(id) by {
    if (old @all).has(id) { path_items(old @all, (old @all)[id].parent) }
  }

  top = new_groups[id]
  @all[top] = original.copied(parent, new_nodes)
  for at, each_id in inner {
    invariant every some_id, group in @all {
      (old @all).has(some_id)
        or every terminal, _ in group.ports { (old self).is_copied(terminal, new_nodes) }
    }

    invariant @all.get(top) is some(group) and group.parent == parent
    invariant every _, group in @all { group.is_well_named() }
    invariant every some_id, group in old @all { identical(@all.get(some_id), some(group)) }
    invariant every done in inner[..at] {
      new_groups.get(done) is some(new_id) and @all.has(new_id)
    }

    invariant every some_id, group in @all {
      (old @all).has(some_id)
        or some_id == top
        or (old @last_group < some_id <= @last_group
          and is_copy_of(
            originals[Int(some_id) - Int(old @last_group) - 1],
            group,
            old @all,
            new_groups,
          ))
    }

    group = @all[each_id]
    @all[new_groups[each_id]] = group.copied(new_groups[group.parent], new_nodes)
  }

  prove every _, new_id in new_groups { @all.has(new_id) }
  proof copying_keeps_tree(old @all, @all, old @last_group, originals, new_groups, top, parent)
  prove every new_id, group in @all {
    (old @all).has(new_id)
      or new_id == top
      or (group.parent is some(outer) and not (old @all).has(outer))
  }

  for node, new_node in new_nodes {
    invariant every _, home in @homes { @all.has(home) }
    invariant every done, made in new_nodes {
      _rest.has(done) or (@homes.get(made) is some(home) and not (old @all).has(home))
    }

    invariant every other: NodeId {
      @homes.get(other) == (old @homes).get(other) or new_nodes.any((_, made) => made == other)
    }

    @homes[new_node] = new_groups.get(@homes.get(node)) else top
  }

  proof paths_are_kept(old @all, @all)
  prove @keeps_contents(old self, node => new_nodes.any((_, new_node) => new_node == node))
  proof copying_puts_nodes(old self, self, top, parent, new_nodes)

  top
}

// Removes a group whose nodes have been removed, and the groups inside it.
pub fn Groups.remove(edit self, id: GroupId) {
  proved require every node: NodeId { not @holds(id, node) }
  claim @keeps_ports(old self, _ => false)
  claim @keeps_routes(old self, _ => false)
  claim @names_nothing_new(old self)
  claim @keeps_groups_outside(old self, id)
  claim @keeps_layout(old self)
  claim every other, _ in old @all {
    @all.has(other) or other == id or (old self).is_within(id, other)
  }

  claim every other, _ in @all { not (old self).is_within(id, other) }

  doomed = [id] + @groups_in(id)
  for at, each_id in doomed {
    invariant every other: GroupId {
      identical(@all.get(other), if doomed[..at].has(other) { none } else { (old @all).get(other) })
    }

    @all.swap_remove(each_id)
  }

  proof removing_keeps_tree(old @all, @all, id)
  prove every _, home in @homes { @all.has(home) }
  proof paths_are_kept(@all, old @all)
  prove @keeps_contents(old self, _ => false)
  prove every other: GroupId {
    every node: NodeId {
      if @holds(other, node) { @all.has(other) }
    }
  } by {
    path_items(@all, @homes.get(node))
  }
}
