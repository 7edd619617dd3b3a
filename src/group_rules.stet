// The terms that the claims about groups are written in.
part of groups

// Ports' names

// No two ports share a name, and none has one that's kept for another. A name that isn't kept has a
// number that won't be used again.
spec fn Group.is_well_named(self) -> Bool {
  names_differ(@ports) and every terminal, name in @ports {
    if @kept_names.get(name) is some(meant) {
      meant == terminal
    } else {
      port_number(name) <= @last_port
    }
  }
}

pub spec fn Group.has_distinct_names(self) -> Bool { names_differ(@ports) }

// Whether a terminal's port has this name, or used to.
pub spec fn Group.has_named(self, terminal: Terminal, name: Text) -> Bool {
  @ports.get(terminal) == name or @kept_names.get(name) == terminal
}

// Whether a name that's shown or kept could have been made with this number.
spec fn Group.knows_number(self, number: Int) -> Bool {
  (any _, name in @ports { could_be_made(name) and port_number(name) == number })
    or any name, _ in @kept_names { could_be_made(name) and port_number(name) == number }
}

// Whether this group has given out this number, and no longer knows what name it made.
spec fn Group.has_retired_number(self, number: Int) -> Bool {
  @last_copied_port < number <= @last_port and not @knows_number(number)
}

// Whether a port that has gone may have had this name, which no port has and which isn't kept.
spec fn Group.has_retired_name(self, name: Text) -> Bool {
  could_be_made(name) and @has_retired_number(port_number(name))
}

// Each name that `earlier` knew still stands for its terminal, or else is retired, and a retired
// number stays so. A name that has been made since has a number that hadn't been given out.
spec fn Group.follows(self, earlier: Group) -> Bool {
  earlier.last_port <= @last_port
    and (every terminal, name in earlier.ports {
      @has_named(terminal, name) or @has_retired_name(name)
    })
    and (every number: Int {
      if earlier.has_retired_number(number) { @has_retired_number(number) }
    })
    and (every name, terminal in earlier.kept_names { @kept_names.get(name) == terminal })
    and every terminal, name in @ports {
      earlier.ports.get(terminal) == name
        or @kept_names.has(name)
        or port_number(name) > earlier.last_port
    }
}

// Whether a terminal's port may be given this name. It may if it has had it, or if no port has.
pub spec fn Group.is_free_for(self, terminal: Terminal, name: Text) -> Bool {
  @has_named(terminal, name)
    or (not @has_retired_name(name)
      and not @kept_names.has(name)
      and every _, shown in @ports { shown != name })
}

// How many more names are kept once a terminal's port has been given this one.
pub spec fn Group.names_added(self, terminal: Terminal, name: Text) -> Int {
  was = @ports.get(terminal) else return 0
  if name == was { return 0 }
  (if @kept_names.has(was) { 0 } else { 1 }) + (if @kept_names.has(name) { 0 } else { 1 })
}

// Whether one port has been given this name, and the ports are otherwise as they were, in order.
spec fn Group.has_renamed(self, earlier: Group, terminal: Terminal, name: Text) -> Bool {
  @name == earlier.name
    and @parent == earlier.parent
    and @ports.keys() == earlier.ports.keys()
    and @ports.get(terminal) == name
    and (every its_terminal, its_name in earlier.ports { @has_named(its_terminal, its_name) })
    and every other: Terminal {
      other == terminal or @ports.get(other) == earlier.ports.get(other)
    }
}

// The same, of this group. Every other is just as it was.
pub spec fn Groups.has_renamed(
  self,
  earlier: Groups,
  id: GroupId,
  terminal: Terminal,
  name: Text,
) -> Bool {
  @find(id) is some(group)
    and earlier.find(id) is some(was)
    and group.has_renamed(was, terminal, name)
    and every other: GroupId { other == id or identical(@find(other), earlier.find(other)) }
}

// The tree

// Going from each group to its parent reaches the top level, within the limit on depth.
spec fn is_tree(all: Map<GroupId, Group>) -> Bool {
  opaque
  every id, _ in all { reaches_top(all, id, max_depth_of_groups) }
}

spec fn reaches_top(all: Map<GroupId, Group>, place: GroupId?, steps: Int) -> Bool {
  decreases max(steps, 0)

  id = place else return true
  steps > 0 and all.get(id) is some(group) and reaches_top(all, group.parent, steps - 1)
}

// A place is a group, or the top level.
spec fn is_place(all: Map<GroupId, Group>, place: GroupId?) -> Bool {
  if place is some(id) { all.has(id) }
}

// The groups from the top level down to this place.
spec fn path_in(all: Map<GroupId, Group>, place: GroupId?) -> [GroupId] {
  opaque
  climb(all, place, max_depth_of_groups)
}

spec fn climb(all: Map<GroupId, Group>, place: GroupId?, steps: Int) -> [GroupId] {
  decreases max(steps, 0)

  id = place else return []
  if steps > 0 and all.get(id) is some(group) {
    climb(all, group.parent, steps - 1) + [id]
  } else {
    []
  }
}

// Whether a node is inside a group, at any depth.
pub spec fn Groups.holds(self, group: GroupId, node: NodeId) -> Bool {
  path_in(@all, @homes.get(node)).has(group)
}

// Routes, and the nodes and terminals that groups name

// Whether a link passes through this group's boundary, where it needs a port for this terminal.
spec fn Groups.crosses(self, link: Link, id: GroupId, terminal: Terminal) -> Bool {
  @holds(id, link.from.node) != @holds(id, link.to.node)
    and terminal == if @holds(id, link.from.node) { link.from } else { link.to }
}

// Whether a link has a port on each boundary that it crosses.
pub spec fn Groups.is_routed(self, link: Link) -> Bool {
  opaque
  every id: GroupId {
    (if @crosses(link, id, link.from) { @has_port(id, link.from) })
      and if @crosses(link, id, link.to) { @has_port(id, link.to) }
  }
}

spec fn Groups.has_port(self, id: GroupId, terminal: Terminal) -> Bool {
  @all.get(id) is some(group) and group.ports.has(terminal)
}

// Whether every node is in the groups that it was in.
pub spec fn Groups.keeps_contents(self, earlier: Groups, except_for: fn(NodeId) -> Bool) -> Bool {
  every id: GroupId {
    every node: NodeId {
      except_for(node) or @holds(id, node) == earlier.holds(id, node)
    }
  }
}

// Whether each link that had its ports still has them, unless it touches one of these nodes.
pub spec fn Groups.keeps_routes(self, earlier: Groups, has_moved: fn(NodeId) -> Bool) -> Bool {
  every link: Link {
    if earlier.is_routed(link) and not has_moved(link.from.node) and not has_moved(link.to.node) {
      @is_routed(link)
    }
  }
}

// Whether a node is in a group, or is remembered as having been in one.
pub spec fn Groups.lists(self, node: NodeId) -> Bool {
  @homes.has(node) or any _, former in @former { former.nodes.has(node) }
}

// Whether a terminal has a port that can be shown, or that a late reuse would copy.
pub spec fn Groups.offers(self, terminal: Terminal) -> Bool {
  (any _, group in @all { group.ports.has(terminal) }) or any _, former in @former {
    former.nodes.has(terminal.node) and former.group.ports.has(terminal)
  }
}

// Whether the circuit has every node and terminal that's named here.
pub spec fn Groups.fits(self, circuit: Circuit) -> Bool {
  (every node: NodeId {
    if @lists(node) { circuit.nodes.has(node) }
  })
    and every terminal: Terminal {
      if @offers(terminal) { circuit.has_terminal(terminal) }
    }
}

// The same as `fits`, in a form that the store can test.
pub spec fn Groups.is_backed_by(self, circuit: Circuit) -> Bool {
  opaque
  (every node, _ in @homes { circuit.nodes.has(node) })
    and (every _, group in @all {
      every terminal, _ in group.ports { circuit.has_terminal(terminal) }
    })
    and every _, former in @former {
      (every node in former.nodes { circuit.nodes.has(node) })
        and every terminal, _ in former.group.ports {
          circuit.has_terminal(terminal) or not former.nodes.has(terminal.node)
        }
    }
}

pub spec fn Groups.names_nothing_new(self, earlier: Groups) -> Bool {
  (every node: NodeId {
    if @lists(node) { earlier.lists(node) }
  })
    and every terminal: Terminal {
      if @offers(terminal) { earlier.offers(terminal) }
    }
}

// What a change keeps

// Whether a late edit that was written for `earlier` can't reach another group or port than it
// meant. Each group here is one of those, or has an id that hadn't been given out.
pub spec fn Groups.follows(self, earlier: Groups) -> Bool {
  opaque
  earlier.last_group <= @last_group
    and (every id, group in @all {
      id > earlier.last_group or (earlier.all.get(id) is some(was) and group.follows(was))
    })
    and every id, former in @former {
      id > earlier.last_group or (earlier.find(id) is some(was) and former.group.follows(was))
    }
}

// Whether a late edit can still name every group that it could in `earlier`.
pub spec fn Groups.keeps_groups(self, earlier: Groups) -> Bool {
  every id: GroupId { earlier.find(id) is none or @find(id) is not none }
}

// The same, but for this group and those that were inside it.
pub spec fn Groups.keeps_groups_outside(self, earlier: Groups, gone: GroupId) -> Bool {
  every id: GroupId {
    earlier.find(id) is none or @find(id) is not none or earlier.is_within(gone, id)
  }
}

pub spec fn Groups.is_within(self, outer: GroupId, id: GroupId) -> Bool {
  @all.has(id) and path_in(@all, id).has(outer)
}

// Whether each group that's in both is inside the same of those groups as it was.
pub spec fn Groups.keeps_nesting(self, earlier: Groups) -> Bool {
  opaque
  every outer, _ in @all {
    every id, _ in @all {
      if earlier.all.has(outer) and earlier.all.has(id) {
        @is_within(outer, id) == earlier.is_within(outer, id)
      }
    }
  }
}

// The same, and each of them holds the nodes that it did.
pub spec fn Groups.keeps_layout(self, earlier: Groups) -> Bool {
  opaque
  @keeps_nesting(earlier) and every id, _ in @all {
    if earlier.all.has(id) {
      every node: NodeId { @holds(id, node) == earlier.holds(id, node) }
    }
  }
}

// The same, and no group has gone.
pub spec fn Groups.keeps_places(self, earlier: Groups) -> Bool {
  opaque
  @keeps_layout(earlier) and every id, _ in earlier.all { @all.has(id) }
}

// Whether each group is where it was, and holds what it did but for these nodes.
pub spec fn Groups.has_removed(self, earlier: Groups, gone: Set<NodeId>) -> Bool {
  opaque
  @keeps_nesting(earlier) and every id, _ in earlier.all {
    @all.has(id) and every node: NodeId {
      @holds(id, node) == (earlier.holds(id, node) and not gone.has(node))
    }
  }
}

// Whether the groups that there were are as they were, except that those in `around` hold these
// nodes, and the rest don't.
pub spec fn Groups.has_put(self, earlier: Groups, nodes: [NodeId], around: [GroupId]) -> Bool {
  opaque
  @keeps_nesting(earlier) and every id, _ in earlier.all {
    @all.has(id) and every node: NodeId {
      @holds(id, node) == if nodes.has(node) { around.has(id) } else { earlier.holds(id, node) }
    }
  }
}

// Whether a new group holds just these nodes, and of the groups that there were, is inside just
// those in `around`.
pub spec fn Groups.has_new_group(
  self,
  earlier: Groups,
  new: GroupId,
  nodes: [NodeId],
  around: [GroupId],
) -> Bool {
  opaque
  (every node: NodeId { @holds(new, node) == nodes.has(node) }) and every id, _ in earlier.all {
    not @is_within(new, id) and @is_within(id, new) == around.has(id)
  }
}

pub spec fn Groups.path_to(self, place: GroupId?) -> [GroupId] { path_in(@all, place) }

// Whether these could be the groups around a place. They are if it's still there.
pub spec fn Groups.are_around(self, place: GroupId?, ids: [GroupId]) -> Bool {
  @is_chain(ids) and if is_place(@all, place) { ids == @path_to(place) }
}

// Whether, of any two of these groups, one is inside the other.
pub spec fn Groups.is_chain(self, ids: [GroupId]) -> Bool {
  opaque
  every a in ids {
    every b in ids { @is_within(a, b) or @is_within(b, a) }
  }
}

// Whether each group that's in both still has all its ports, but for those of nodes that have gone.
pub spec fn Groups.keeps_ports(self, earlier: Groups, has_gone: fn(NodeId) -> Bool) -> Bool {
  every id: GroupId {
    if earlier.find(id) is some(was) and @find(id) is some(group) {
      every terminal, name in was.ports {
        group.ports.get(terminal) == name or has_gone(terminal.node)
      }
    }
  }
}

pub spec fn Groups.keeps_all(self, earlier: Groups) -> Bool {
  opaque
  @keeps_groups(earlier) and @keeps_ports(earlier, _ => false)
}

// Limits

// Whether this group could be ungrouped within the limit on what's remembered, even if it held
// every node that's in a group.
pub spec fn Groups.has_room_to_remember(self, id: GroupId) -> Bool {
  names_and_ports = if @all.get(id) is some(it) { it.kept_names.size + it.ports.size } else { 0 }
  weight_of(@former) + 1 + @homes.size + names_and_ports <= max_remembered
}

// Whether what's remembered of ungrouped groups is within its limit. The number is README.md's, and
// is written out on purpose, so that a slip that raised `max_remembered` would fail a proof.
pub spec fn Groups.remembers_little(self) -> Bool { weight_of(@former) <= 10_000 }

spec fn weight_of(former: Map<GroupId, Former>) -> Int {
  former.entry_list().sum(it => {
    1 + it.value.nodes.size + it.value.group.ports.size + it.value.group.kept_names.size
  })
}

// How many names are kept in all of the groups, including those that are only remembered.
pub spec fn Groups.total_names(self) -> Int {
  opaque
  names_in(@all) + names_in_former(@former)
}

// Whether this many more names would leave them within their limit, or no further past it.
pub spec fn Groups.has_room_for_names(self, added: Int) -> Bool {
  added <= 0 or @total_names() + added <= max_kept_names
}

pub spec fn Groups.keeps_name_limit(self, earlier: Groups) -> Bool {
  earlier.has_room_for_names(@total_names() - earlier.total_names())
}

spec fn names_in(all: Map<GroupId, Group>) -> Int {
  all.entry_list().sum(it => it.value.kept_names.size)
}

spec fn names_in_former(former: Map<GroupId, Former>) -> Int {
  former.entry_list().sum(it => it.value.group.kept_names.size)
}

// What a port stands for

// Whether this end names a group's port that stands for this terminal, by any name that it has had.
pub spec fn Groups.is_port_for(self, end: End, terminal: Terminal) -> Bool {
  end.group is some(id)
    and @find(id) is some(group)
    and group.ports.has(terminal)
    and group.has_named(terminal, end.port)
}

// An end that names a group's port goes to that port's terminal, and any other stays as it is.
pub spec fn Groups.leads_to(self, sent: End, kept: End) -> Bool {
  (kept == sent or (kept.terminal() is some(terminal) and @is_port_for(sent, terminal)))
    and every terminal: Terminal {
      if @is_port_for(sent, terminal) { kept.terminal() == terminal }
    }
}

// Whether a terminal is the copy of one that has a port.
pub spec fn Groups.is_copied(self, terminal: Terminal, new_nodes: Map<NodeId, NodeId>) -> Bool {
  any node, new_node in new_nodes {
    new_node == terminal.node and @offers(Terminal { node, port: terminal.port })
  }
}

// The shapes of paths, and what each change does to the tree

// Each of these is a group, whose depth is its position.
spec fn is_path(all: Map<GroupId, Group>, path: [GroupId]) -> Bool {
  path.size <= max_depth_of_groups
    and every at, id in path { all.has(id) and path_in(all, id).size == at + 1 }
}

// Each of these is a group, whose parent is the one before it.
spec fn is_branch(all: Map<GroupId, Group>, path: [GroupId]) -> Bool {
  opaque
  every at, id in path {
    all.get(id) is some(group) and group.parent == path[..at].last()
  }
}

// Groups form a tree if each can be given a depth that's greater than its parent's.
spec fn is_graded(all: Map<GroupId, Group>, depth: fn(GroupId) -> Int) -> Bool {
  every id, group in all {
    1 <= depth(id) <= max_depth_of_groups
      and if group.parent is some(parent) { all.has(parent) and depth(parent) < depth(id) }
  }
}

// Each of `some_groups` is in `whole`, with the same parent.
spec fn is_part(some_groups: Map<GroupId, Group>, whole: Map<GroupId, Group>) -> Bool {
  every id, group in some_groups {
    whole.get(id) is some(other) and other.parent == group.parent
  }
}

// The group `new` is made in `parent`, and takes in the `inner` ones, which were there.
spec fn is_folded(
  before: Map<GroupId, Group>,
  after: Map<GroupId, Group>,
  new: GroupId,
  parent: GroupId?,
  inner: Set<GroupId>,
) -> Bool {
  not before.has(new)
    and after.get(new) is some(made)
    and made.parent == parent
    and every id, was in before {
      after.get(id) is some(group)
        and if inner.has(id) {
          was.parent == parent and group.parent == new
        } else {
          group.parent == was.parent
        }
    }
}

spec fn sinks(all: Map<GroupId, Group>, place: GroupId?, inner: Set<GroupId>, depth: Int) -> Bool {
  path_in(all, place).get(depth) is some(top) and inner.has(top)
}

// The group `gone` is taken out, and its children go to its parent.
spec fn is_unfolded(
  before: Map<GroupId, Group>,
  after: Map<GroupId, Group>,
  gone: GroupId,
) -> Bool {
  before.has(gone)
    and (every id, _ in before { after.has(id) == (id != gone) })
    and every id, group in after {
      before.get(id) is some(was)
        and group.parent == if was.parent == gone { before[gone].parent } else { was.parent }
    }
}

spec fn is_copy_of(
  original: GroupId,
  group: Group,
  all: Map<GroupId, Group>,
  new_ids: Map<GroupId?, GroupId>,
) -> Bool {
  all.get(original) is some(was)
    and new_ids.get(was.parent) is some(parent)
    and group.parent == parent
}

spec fn original_of(id: GroupId, last: GroupId, originals: [GroupId]) -> GroupId? {
  at = Int(id) - Int(last) - 1
  if 0 <= at < originals.size { originals[at] } else { none }
}

// The groups that are new are `top`, which is in `parent`, and those inside it.
spec fn is_grafted(
  before: Map<GroupId, Group>,
  after: Map<GroupId, Group>,
  top: GroupId,
  parent: GroupId?,
) -> Bool {
  is_part(before, after)
    and is_place(before, parent)
    and not before.has(top)
    and after.get(top) is some(made)
    and made.parent == parent
    and every id, group in after {
      before.has(id) or id == top or (group.parent is some(outer) and not before.has(outer))
    }
}
