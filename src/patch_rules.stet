// The terms that the claims about a patch are written in, and what follows from those claims over
// many edits.
part of patch

// Whether a late edit that was written for `earlier` can't reach anything other than it meant. Each
// node, wire and group here is the one that had its id there, or has an id that hadn't been given
// out.
pub spec fn Patch.follows(self, earlier: Patch) -> Bool {
  earlier.last_node <= @last_node
    and earlier.last_wire <= @last_wire
    and (every id, node in @circuit.nodes {
      id > earlier.last_node
        or (earlier.circuit.nodes.get(id) is some(was) and node.is_same_as(was))
    })
    and (every id, wire in @wires {
      id > earlier.last_wire or (earlier.wires.get(id) is some(was) and is_same_wire(wire, was))
    })
    and @groups.follows(earlier.groups)
}

// What holds across one edit holds across any number of them.
pub proof fn follows_any_edits(first: Patch, second: Patch, third: Patch) {
  require second.follows(first), third.follows(second)
  claim third.follows(first)

  groups.changes_add_up(first.groups, second.groups, third.groups)
}

// Once a node, a wire or a group has gone, nothing ever has its id again.
pub proof fn no_id_returns(first: Patch, second: Patch, third: Patch) {
  require second.follows(first), third.follows(second)
  claim every id, _ in first.circuit.nodes {
    second.circuit.nodes.has(id) or not third.circuit.nodes.has(id)
  }

  claim every id, _ in first.wires { second.wires.has(id) or not third.wires.has(id) }
  claim every id, _ in first.groups.all {
    second.groups.all.has(id) or not third.groups.all.has(id)
  }
}

// A wire to a port that a client saw in an earlier revision reaches the same node and input, or
// else isn't followed at all.
pub proof fn no_port_changes_its_meaning(
  earlier: Patch,
  now: Patch,
  sent: End,
  meant: Terminal,
  kept: End,
) {
  require now.follows(earlier),
    earlier.groups.is_port_for(sent, meant),
    now.groups.leads_to(sent, kept)
  claim kept.terminal() == meant or kept == sent
}

spec fn is_same_wire(a: Wire, b: Wire) -> Bool {
  a.author == b.author and a.from == b.from and a.to == b.to
}

spec fn is_as_sent(wire: Wire, editor: Editor, from: End, to: End, groups: Groups) -> Bool {
  wire.author == editor.id
    and (from.node is none or wire.from == from)
    and (to.node is none or wire.to == to)
    and groups.leads_to(from, wire.from)
    and groups.leads_to(to, wire.to)
}

spec fn keeps_wires(before: Map<WireId, Wire>, after: Map<WireId, Wire>) -> Bool {
  every id, wire in before { after.get(id) is some(now) and is_same_wire(now, wire) }
}

spec fn keeps_wires_as_they_are(before: Map<WireId, Wire>, after: Map<WireId, Wire>) -> Bool {
  every id, wire in before { after.get(id) == wire }
}

spec fn keeps_standings(
  before: Map<WireId, Wire>,
  after: Map<WireId, Wire>,
  is_removed: fn(NodeId) -> Bool,
) -> Bool {
  every id, was in before {
    if after.get(id) is some(now) and now.problem != was.problem {
      now.problem is some(:node_removed)
        and now.link() is some(link)
        and (is_removed(link.from.node) or is_removed(link.to.node))
    }
  }
}

spec fn keeps_nodes(before: Circuit, after: Circuit) -> Bool {
  every id, node in before.nodes { identical(after.nodes.get(id), some(node)) }
}

spec fn joins_new_nodes(from: End, to: End, before: Circuit) -> Bool {
  from.node is some(source)
    and to.node is some(target)
    and not before.nodes.has(source)
    and not before.nodes.has(target)
}

spec fn is_judged_rightly(wire: Wire, circuit: Circuit, groups: Groups) -> Bool {
  match wire.link() {
    some(link) => (wire.problem is none) == circuit.is_good(link)
      and if wire.problem is some(problem) { circuit.is_true_reason(link, problem) }
    none if names_unknown_group(wire.from, groups) or names_unknown_group(wire.to, groups) =>
      wire.problem is some(:no_such_group)
    none => wire.problem is some(:no_such_port)
  }
}

spec fn names_unknown_group(end: End, groups: Groups) -> Bool {
  end.group is some(id) and groups.find(id) is none
}

// A chosen wire is placed unless something other than a rival is wrong with it, which is then its
// reason. Its rivals are overruled just if it's placed, and every other wire stays as it was.
spec fn is_chosen(
  id: WireId,
  circuit: Circuit,
  before: Map<WireId, Wire>,
  after: Map<WireId, Wire>,
) -> Bool {
  chosen = after.get(id) else return false
  link = chosen.link() else return keeps_wires_as_they_are(before, after)
  wins = circuit.links.has(id) or circuit.is_sound(link)
  (chosen.problem is none) == wins
    and (if chosen.problem is some(problem) { circuit.is_true_reason(link, problem) })
    and every other, was in before {
      other == id
        or after.get(other) is some(now)
          and if wins and is_claim_on(link.to, was) {
            now.problem is some(:overruled(by)) and by.rival == id
          } else {
            now.problem == was.problem
          }
    }
}

// Whether a wire holds this input, or is waiting for it.
spec fn is_claim_on(input: Terminal, wire: Wire) -> Bool {
  wire.to.node == input.node
    and wire.to.port == input.port
    and wire.problem is none | some(:competing(_))
}

spec fn ends_at_node_of(author: Str, wire: Wire, circuit: Circuit) -> Bool {
  (wire.from.node is some(from) and circuit.nodes.get(from)?.author == author)
    or (wire.to.node is some(to) and circuit.nodes.get(to)?.author == author)
}
