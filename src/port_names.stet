// The names of groups' ports: how they're made, changed, copied and remembered.
part of groups

// How many kept names a renaming or a reuse may leave in a patch.
const max_kept_names = 20_000

// A port's automatic name, such as `radius_1`.
fn port_name(terminal: Terminal, number: Int) -> Text {
  claim port_number(result) == number

  "{terminal.port}_{number}"
}

// The number that a name ends in, or 0 if it has none.
fn port_number(name: Str) -> Int { name.cut_last('_').1?.to_int() else 0 }

// Whether `port_name` could make this name.
fn could_be_made(name: Str) -> Bool {
  name.strip_suffix("_{port_number(name)}") is some(port) and kinds.port_names.has(port)
}

// This is tested each time that a patch is saved or read back, so it doesn't compare every pair.
fn names_differ(ports: Map<Terminal, Text>) -> Bool {
  claim never panics
  claim result == every a, first in ports {
    every b, second in ports { a == b or first != second }
  }

  var terminals = Map<Text, Terminal>()
  for terminal, name in ports {
    invariant every done, done_name in ports { _rest.has(done) or terminals.get(done_name) == done }
    invariant every done_name, done in terminals {
      ports.get(done) == done_name and not _rest.has(done)
    }

    if terminals.has(name) { return false }
    terminals[name] = terminal
  }

  true
}

// The terminal that a name stands for, or once stood for.
fn Group.meaning(self, name: Str) -> Terminal? {
  claim if result is some(terminal) { @has_named(terminal, name) }
  claim if @is_well_named() {
    every terminal: Terminal {
      if @has_named(terminal, name) { result == terminal }
    }
  }

  for terminal, shown in @ports {
    if shown == name { return terminal }
  }

  @kept_names.get(name)
}

// The terminal of the port that has this name, or used to.
pub fn Group.port_named(self, name: Str) -> Terminal? {
  terminal = try @meaning(name)
  if @ports.has(terminal) { terminal } else { none }
}

// Gives a terminal a port, with the next number whose name a member hasn't used.
fn Group.open_port(edit self, terminal: Terminal) {
  proved require @is_well_named() and not @ports.has(terminal)
  claim @is_well_named() and @follows(old self) and @parent == old @parent
  claim @ports.has(terminal) and identical(@kept_names, old @kept_names)
  claim every other: Terminal {
    other == terminal or @ports.get(other) == (old @ports).get(other)
  }

  @last_port += 1
  while @kept_names.has(port_name(terminal, @last_port)) { @last_port += 1 }
  @ports[terminal] = port_name(terminal, @last_port)
}

fn Group.rename_port(edit self, terminal: Terminal, name: Name) {
  proved require @is_well_named() and @ports.has(terminal)
  claim succeeds == (old self).is_free_for(terminal, name)
  claim if succeeds { @has_renamed(old self, terminal, name) }
  claim if succeeds {
    @kept_names.size == (old @kept_names).size + (old self).names_added(terminal, name)
  }

  claim if fails or (old @ports).get(terminal) == name { identical(self, old self) }
  claim @is_well_named() and @follows(old self)

  was = @ports[terminal]
  if name == was { return }
  is_taken = if @meaning(name) is some(meant) {
    meant != terminal
  } else {
    @is_retired(name, @known_numbers())
  }

  if is_taken { fail Refusal.name_taken }
  @kept_names[was] = terminal
  @kept_names[name] = terminal
  @ports[terminal] = name
}

// Renames a terminal's port in one group, which may have been ungrouped.
pub fn Groups.rename_port(edit self, id: GroupId, terminal: Terminal, name: Name) {
  proved require @find(id) is some(group) and group.ports.has(terminal)
  claim (old self).find(id) is some(was)
    and succeeds == was.is_free_for(terminal, name)
    and if fails or was.ports.get(terminal) == name { identical(self, old self) }
  claim if succeeds { @has_renamed(old self, id, terminal, name) }
  claim if succeeds and (old self).find(id) is some(was) {
    @total_names() == (old self).total_names() + was.names_added(terminal, name)
  }

  claim @keeps_places(old self) and @keeps_groups(old self)
  claim @keeps_routes(old self, _ => false) and @names_nothing_new(old self)

  if @all.has(id) {
    @all[id].rename_port(terminal, name)
  } else {
    @former[id].group.rename_port(terminal, name)
  }

  proof paths_are_kept(old @all, @all)
  prove @keeps_contents(old self, _ => false)
}

// How many names are kept in all of the groups, including those that are only remembered.
pub fn Groups.count_names(self) -> Int {
  claim result == @total_names()

  @all.map((_, group) => group.kept_names.size).sum()
    + @former.map((_, former) => former.group.kept_names.size).sum()
}

// Keeps a change that was tried on a copy of the groups, unless it has added kept names and left
// too many. It needs a copy because that's only known once the change has been made, and passed its
// own refusals, while an edit that's refused has to change nothing. Other edits aren't put to this
// test, so `groups` may be over the limit already.
pub fn keep_if_names_fit(edit groups: Groups, take trial: Groups) {
  claim succeeds == (old trial).keeps_name_limit(old groups)
  claim identical(groups, if succeeds { old trial } else { old groups })

  if trial.count_names() > max(max_kept_names, groups.count_names()) { fail Refusal.too_many_names }
  groups = trial
}

fn Group.copied(self, parent: GroupId?, new_nodes: Map<NodeId, NodeId>) -> Group {
  claim if @is_well_named() { result.is_well_named() }
  claim result.parent == parent
  claim every made, _ in result.ports {
    any terminal, _ in @ports {
      new_nodes.get(terminal.node) == made.node and terminal.port == made.port
    }
  }

  ports = Map.of_pairs(@ports.filter_map((terminal, name) => {
    (Terminal { node: try new_nodes.get(terminal.node), port: terminal.port }, copy name)
  }))

  prove every made, name in ports {
    any terminal, its_name in @ports {
      its_name == name and new_nodes.get(terminal.node) == made.node and terminal.port == made.port
    }
  }

  // Nobody has seen the copy's ports under any earlier name.
  kept_names = @names_to_keep(ports)
  Group {
    name: @name,
    parent,
    ports,
    last_port: @last_port,
    kept_names,
    last_copied_port: @last_port,
  }
}

// Which of a copy's names were chosen by a member, each with its terminal there.
fn Group.names_to_keep(self, ports: Map<Terminal, Text>) -> Map<Text, Terminal> {
  claim every name, terminal in result { ports.get(terminal) == name }
  claim every _, name in ports { result.has(name) == @kept_names.has(name) }

  var names = Map<Text, Terminal>()
  for terminal, name in ports {
    if @kept_names.has(name) { names[name] = terminal }
  }

  names
}

// Removed ports
//
// A removed port's name has to stay taken, or a late wire could reach the wrong node. A group puts
// such names in `kept_names`, but if it kept them all, adding and removing nodes would grow it
// forever. So past `max_names_kept_whole`, it drops an automatic name and *retires* its number.
//
// Nothing is stored for that. A number is retired if this group gave it out, and no name that's
// shown or kept has it (`known_numbers`). The group can't tell which name it made with that number,
// so all that `port_name` could make with it are taken (`is_retired`). That also covers the ports
// that were removed before there was renaming, whose names were never kept.
//
// A name is still kept whole where dropping it wouldn't retire its number:
// - Another name has the same number, as a chosen `center_150` has that of `radius_150`.
// - The group is a copy, and the number is one of its original's, up to `last_copied_port`. A gap
//   in those is a port that only the original ever had, so it isn't taken in the copy.

const max_names_kept_whole = 100

// Removes these nodes' ports, whose names stay taken.
fn Group.close_ports(edit self, nodes: Set<NodeId>) {
  proved require @is_well_named()
  claim @is_well_named() and @follows(old self)
  claim @parent == old @parent and @last_port == old @last_port
  claim every terminal: Terminal {
    @ports.get(terminal) == if nodes.has(terminal.node) { none } else { (old @ports).get(terminal) }
  }

  var closed = @ports.filter((terminal, _) => nodes.has(terminal.node))
  @ports.retain((terminal, _) => not nodes.has(terminal.node))
  if not closed.is_empty() and @kept_names.size + closed.size > max_names_kept_whole {
    known = @known_numbers()
    closed.retain((_, name) => not @is_retired(name, known))
  }

  spec emptied = self
  keep_names(edit @kept_names, closed)
  proof closing_keeps_names(old self, emptied, self, closed)
}

fn keep_names(edit kept_names: Map<Text, Terminal>, ports: Map<Terminal, Text>) {
  claim every _, name in ports { kept_names.has(name) }
  claim every name, _ in old kept_names { kept_names.has(name) }
  claim every name, terminal in kept_names {
    ports.get(terminal) == name or (old kept_names).get(name) == terminal
  }

  for terminal, name in ports { kept_names[name] = terminal }
}

// The numbers of the names here that `port_name` could have made.
fn Group.known_numbers(self) -> Set<Int> {
  claim every number: Int { result.has(number) == @knows_number(number) }

  var numbers = Set<Int>()
  for _, name in @ports {
    if could_be_made(name) { numbers.add(port_number(name)) }
  }

  for name, _ in @kept_names {
    if could_be_made(name) { numbers.add(port_number(name)) }
  }

  numbers
}

// Whether this name has a retired number, so that a removed port may have had it.
fn Group.is_retired(self, name: Str, known_numbers: Set<Int>) -> Bool {
  number = port_number(name)
  could_be_made(name) and @last_copied_port < number <= @last_port and not known_numbers.has(number)
}
