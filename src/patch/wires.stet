// Sending wires, judging and placing them, and deleting them.
part of patch

fn Patch.connect(edit self, editor: Editor, from: End, to: End) -> WireId {
  claim if (old self).is_in_step() { @is_in_step() }
  claim @groups.keeps_all(old @groups)
  claim every group, _ in old @groups.all { @groups.all.has(group) }
  claim identical(@circuit.nodes, old @circuit.nodes)
  claim if fails { identical(self, old self) }

  claim succeeds == (old self).has_room_to_connect(from, to)
  claim if succeeds {
    not (old @wires).has(result)
      and @wires.get(result) is some(wire)
      and is_as_sent(wire, editor, from, to, old @groups)
      and is_judged_rightly(wire, old self)
  }

  claim keeps_wires_as_they_are(old @wires, @wires)
  claim every id, wire in @wires {
    (old @wires).has(id)
      or (succeeds and (id == result or is_twin_of(wire, @wires.get(result), @families)))
  }

  var wire = Wire {
    author: editor.id,
    from: @groups.redirect(from),
    to: @groups.redirect(to),
    problem: none,
  }

  wire.problem = match wire.link() {
    some(link) => @problem_with(link)
    none if @has_group_of(from) and @has_group_of(to) => :no_such_port
    none => :no_such_group
  }

  twins = if wire.problem is none and wire.link() is some(link) {
    @families.twin_links([link])
  } else {
    []
  }

  if @wires.size + 1 + twins.size > max_wires { fail Refusal.too_many_wires }
  spec judged = wire
  prove is_judged_rightly(judged, self)
  id = @add_wire(wire)
  prove @wires.get(id) == judged
  spec added = self
  @add_placed_wires(editor.id, twins)
  proof steps_add_up(old self, added, self)
  proof families.regrouping_keeps_match(@families, old @groups, @groups)
  spec placed: [Link] = if judged.problem is none and judged.link() is some(link) {
    [link]
  } else {
    []
  }

  proof circuit.gains_add_up(old @circuit, added.circuit, @circuit, placed, twins)
  proof families.placing_keeps_step(@families, old @circuit, @circuit, placed, twins)
  id
}

fn Patch.has_group_of(self, end: End) -> Bool {
  @groups.find(end.group else return true) is not none
}

// Why a link can't be placed, along with its twins if it's inner.
fn Patch.problem_with(self, link: Link) -> Problem? {
  claim (result is none) == @is_good(link)
  claim if result is some(problem) { @is_true_reason(link, problem) }

  alone = @circuit.problem_with(link)
  if not @families.is_inner(link) or alone?.is_rivalry() == false { return alone }
  if @circuit.would_loop([link] + @families.twin_links([link])) { return :makes_loop }
  alone else :competing(Rival { rival: try @families.twin_holder(link, @circuit.holders()) })
}

// Gives a wire the next id, and tries to place it unless it already has a problem.
fn Patch.add_wire(edit self, take wire: Wire) -> WireId {
  proved require wire.problem is not none or wire.link() is not none
  claim @groups.total_names() == (old @groups).total_names()
  claim @groups.keeps_all(old @groups)
    and every group, _ in old @groups.all { @groups.all.has(group) }
  claim identical(@circuit.nodes, old @circuit.nodes)
  claim @groups.keeps_places(old @groups)
  claim if @wires.get(result) is some(added)
      and added.problem is none
      and added.link() is some(link) {
    @circuit.has_gained(old @circuit, [link])
  } else {
    identical(@circuit, old @circuit)
  }

  claim not (old @wires).has(result)
  claim every other: WireId {
    other == result or @wires.get(other) == (old @wires).get(other)
  }

  claim @wires.get(result) is some(added)
    and is_same_wire(added, old wire)
    and if (old wire).problem is none and added.link() is some(link) {
      (added.problem is none) == (old @circuit).is_good(link)
    } else {
      added.problem == (old wire).problem
    }

  id = @last_wire + 1
  if wire.problem is none and wire.link() is some(link) {
    wire.problem = place_wire(edit @circuit, edit @groups, id, link)
  }

  @wires[id] = wire
  @last_wire = id

  // Without this step, the proof that each link still has its wire takes a long search.
  prove every other, link in @circuit.links {
    other == id
      or ((old @circuit).links.get(other) == link and @wires.get(other) == (old @wires).get(other))
  }

  id
}

// Places a wire and opens its ports, or returns why it can't. This takes a patch's fields because
// the patch isn't whole again until the caller has recorded the answer on the wire.
inline fn place_wire(edit graph: Circuit, edit layout: Groups, id: WireId, link: Link) -> Problem? {
  problem = graph.connect(id, link)
  proof circuit.links_have_terminals(graph)
  if problem is none { layout.open_ports(link) }
  problem
}

// Adds a wire for each of these links, which are known to have no problem.
fn Patch.add_placed_wires(edit self, author: Str, links: [Link]) {
  claim @circuit.has_gained(old @circuit, links) and @groups.keeps_places(old @groups)
  claim @groups.total_names() == (old @groups).total_names()
  claim @groups.keeps_all(old @groups)
    and every group, _ in old @groups.all { @groups.all.has(group) }
  claim identical(@circuit.nodes, old @circuit.nodes)
    and keeps_wires_as_they_are(old @wires, @wires)
  claim every id, wire in @wires { (old @wires).has(id) or is_one_of(wire, author, links) }

  for at, link in links {
    invariant @circuit.has_gained(old @circuit, links[..at]) and @groups.keeps_places(old @groups)
    invariant @groups.total_names() == (old @groups).total_names()
    invariant @follows(old self)
      and @groups.keeps_all(old @groups)
      and every group, _ in old @groups.all { @groups.all.has(group) }
    invariant identical(@circuit.nodes, old @circuit.nodes)
      and keeps_wires_as_they_are(old @wires, @wires)
    invariant every id, wire in @wires { (old @wires).has(id) or is_one_of(wire, author, links) }

    spec before = self
    from = End { node: link.from.node, port: link.from.port }
    to = End { node: link.to.node, port: link.to.port }
    id = @add_wire(Wire { author, from, to, problem: none })
    if @wires[id].problem is not none { panic("a twin or a copy of a wire can be placed") }
    proof circuit.gains_add_up(old @circuit, before.circuit, @circuit, links[..at], [link])
    prove links[..at] + [link] == links[..at + 1]
    proof steps_add_up(old self, before, self)
  }
}

fn Patch.disconnect(edit self, editor: Editor, id: WireId) {
  claim if (old self).is_in_step() { @is_in_step() }
  claim if fails { identical(self, old self) }
  claim identical(@circuit.nodes, old @circuit.nodes)
  claim every other, wire in @wires { (old @wires).get(other) == wire }
  claim if succeeds {
    every other, wire in old @wires {
      is_meant = other == id or @families.are_twin_wires(id, other, old @circuit.links)
      @wires.has(other) == not is_meant
        and if is_meant { editor.role is :tutor or editor.id == wire.author }
    }
  }

  if not @wires.has(id) { fail Refusal.no_such_wire }
  if not editor.may_remove(@wires[id].author) { fail Refusal.not_author }
  doomed = @with_twin_wires(id)
  if doomed.any(it => not editor.may_remove(@wires[it].author)) { fail Refusal.not_twin_author }
  proof families.twin_wires_are_whole(@families, @circuit, id, doomed)
  @circuit.disconnect_all(doomed)
  proof families.unplacing_keeps_step(@families, old @circuit, @circuit, doomed)
  @wires.retain((other, _) => not doomed.has(other))

  // Without this step, the proof that each link still has its wire takes a long search.
  prove every other, _ in @circuit.links { @wires.get(other) == (old @wires).get(other) }
}

// A wire and its twins, which it only has while it's placed.
fn Patch.with_twin_wires(self, id: WireId) -> Set<WireId> {
  claim every other: WireId {
    result.has(other) == (other == id or @families.are_twin_wires(id, other, @circuit.links))
  }

  var ids = Set.of([id])
  link = @circuit.links.get(id) else return ids
  for other, its in @circuit.links {
    if @families.are_twin_links(link, its) { ids.add(other) }
  }

  ids
}

// Deletes the unplaced wires that the editor could disconnect, except those that are waiting for
// the tutor. Returns how many it deleted.
fn Patch.clear_unplaced(edit self, editor: Editor) -> Int {
  size_before = @wires.size
  @wires.retain((_, wire) => wire.is_live() or not editor.may_remove(wire.author))
  size_before - @wires.size
}
