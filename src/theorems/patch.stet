// What follows from the claims on a patch, and holds over any number of edits. Nothing calls these.
// README.md relies on them.
part of patch

// Families

// This is why a patch from before there were linked groups starts in step.
pub proof fn unlinked_is_in_step(patch: Patch) {
  claim if patch.families.groups.is_empty() and patch.families.nodes.is_empty() {
    patch.is_in_step()
  }
}

// What being in step means for two groups of a family. This is in terms of what each group holds,
// and uses none of the code that finds twins.
pub proof fn linked_groups_are_alike(patch: Patch, one: GroupId, other: GroupId) {
  spec entries = patch.families.nodes

  require patch.is_in_step(), one != other
  require patch.families.groups.get(one) is some(family)
    and patch.families.groups.get(other) == family

  // Each node has just one twin in the other group.
  claim every a: NodeId {
    if patch.groups.holds(one, a) {
      any b, _ in entries { patch.are_paired(one, a, other, b) }
    }
  }

  claim every a, _ in entries {
    every b, _ in entries {
      every c, _ in entries {
        if patch.are_paired(one, a, other, b) and patch.are_paired(one, a, other, c) { b == c }
      }
    }
  }

  // They're of one kind, and only differ in a value if one of them owns it.
  claim every a, first in entries {
    every b, second in entries {
      if patch.are_paired(one, a, other, b) {
        (node, twin) = (patch.circuit.nodes[a], patch.circuit.nodes[b])
        node.kind == twin.kind and every input: Text {
          first.own.has(input)
            or second.own.has(input)
            or identical(node.values.get(input), twin.values.get(input))
        }
      }
    }
  }

  // If a placed wire joins two nodes, another joins the same ports of their twins.
  claim every _, link in patch.circuit.links {
    every from, _ in entries {
      every to, _ in entries {
        if patch.are_paired(one, link.from.node, other, from)
            and patch.are_paired(one, link.to.node, other, to) {
          patch.circuit.has_link(link.between(from, to))
        }
      }
    }
  } by {
    prove patch.families.are_twin_links(link, link.between(from, to))
  }
}

// Late edits

// What holds across one edit holds across any number of them.
pub proof fn follows_any_edits(first: Patch, second: Patch, third: Patch) {
  require second.follows(first), third.follows(second)
  claim third.follows(first)

  groups.changes_add_up(first.groups, second.groups, third.groups)
}

// Once a node, a wire or a group has gone, nothing ever has its id again.
pub proof fn no_id_returns(first: Patch, second: Patch, third: Patch) {
  require second.follows(first), third.follows(second)
  claim every id, _ in first.circuit.nodes {
    second.circuit.nodes.has(id) or not third.circuit.nodes.has(id)
  }

  claim every id, _ in first.wires { second.wires.has(id) or not third.wires.has(id) }
  claim every id, _ in first.groups.all {
    second.groups.all.has(id) or not third.groups.all.has(id)
  }
}

// A wire to a port that a client saw in an earlier revision reaches the same node and input, or
// else isn't followed at all.
pub proof fn no_port_changes_its_meaning(
  earlier: Patch,
  now: Patch,
  sent: End,
  meant: Terminal,
  kept: End,
) {
  require now.follows(earlier),
    earlier.groups.is_port_for(sent, meant),
    now.groups.leads_to(sent, kept)
  claim kept.terminal() == meant or kept == sent
}

// Each name that reached a port before an edit still does, unless its node or its group has gone.
// `Patch.apply` claims what this requires.
pub proof fn earlier_names_still_work(
  earlier: Patch,
  now: Patch,
  rename: RenamePort,
  sent: End,
  meant: Terminal,
) {
  require now.follows(earlier)
  require now.has_renamed(earlier, rename)
    or now.groups.keeps_ports(earlier.groups, node => not now.circuit.nodes.has(node))
  require earlier.groups.is_port_for(sent, meant)
  require now.circuit.nodes.has(meant.node),
    sent.group is some(id) and now.groups.find(id) is not none
  claim now.groups.is_port_for(sent, meant)
}

// No port is ever shown with a name that another port of its group was shown with.
pub proof fn no_name_changes_hands(earlier: Patch, now: Patch, id: GroupId) {
  require now.follows(earlier)
  claim if earlier.groups.find(id) is some(was) and now.groups.find(id) is some(group) {
    every first, name in was.ports {
      every second, its_name in group.ports { first == second or name != its_name }
    }
  }
}
