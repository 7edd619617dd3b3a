// The tutor's choice between wires.
part of patch

// Gives a wire its input, and overrules the wires that held or were waiting for that. If something
// else is wrong with it by now, only its reason changes.
fn Patch.choose(edit self, editor: Editor, id: WireId) {
  claim if (old self).is_in_step() { @is_in_step() }
  claim keeps_wires(old @wires, @wires)
  claim every other, wire in @wires {
    (old @wires).has(other) or is_twin_of(wire, @wires.get(id), @families)
  }

  claim succeeds
    == (editor.role is :tutor and (old @wires).has(id) and (old self).has_room_to_choose(id))
  claim if fails { identical(self, old self) }
  claim @groups.keeps_all(old @groups) and identical(@circuit.nodes, old @circuit.nodes)
  claim if succeeds { is_chosen(id, old self, @wires) }

  if editor.role is not :tutor { fail Refusal.not_tutor }
  wire = @wires.get(id) else fail Refusal.no_such_wire
  link = wire.link() else return

  if wire.problem is none { return @overrule_rivals(id, link) }
  if @problem_with(link) is some(problem) and not problem.is_rivalry() {
    @wires[id].problem = problem
    return
  }

  twins = @families.twin_links([link])
  if @families.is_inner(link) and @wires.size + twins.size > max_wires {
    fail Refusal.too_many_wires
  }

  prove @is_sound(link)
  @overrule_rivals(id, link)

  // Its only fault was its rivals, so the second try can't fail.
  spec freed = self
  proof circuit.stays_sound(old @circuit, @circuit, link)
  prove @circuit.is_good(link)
  prove @wires[id].link() == link
  @retry(id)
  prove @wires[id].problem is none
  spec placed = self
  @add_placed_wires(wire.author, twins)
  proof steps_add_up(old self, freed, placed)
  proof steps_add_up(old self, placed, self)
  proof circuit.gains_add_up(freed.circuit, placed.circuit, @circuit, [link], twins)
  proof families.placing_keeps_step(@families, freed.circuit, @circuit, [link], twins)
  proof families.regrouping_keeps_match(@families, old @groups, @groups)
}

// Tries again to place a wire that has a problem.
fn Patch.retry(edit self, id: WireId) {
  claim @groups.keeps_places(old @groups)
  claim if @wires.get(id) is some(wire) and wire.problem is none and wire.link() is some(link) {
    @circuit.has_gained(old @circuit, [link])
  }

  claim keeps_wires(old @wires, @wires) and @groups.keeps_all(old @groups)
  claim identical(@circuit.nodes, old @circuit.nodes)
  claim every other: WireId { other == id or @wires.get(other) == (old @wires).get(other) }
  claim @wires.get(id) is some(wire)
    and if wire.link() is some(link) {
      (wire.problem is none) == (old @circuit).is_good(link)
        and if wire.problem is some(problem) {
          (old @circuit).is_true_reason(link, problem)
            and identical(@circuit, old @circuit)
            and identical(@groups, old @groups)
        }
    }

  link = @wires[id].link() else return
  @wires[id].problem = place_wire(edit @circuit, edit @groups, id, link)
}

// Overrules each wire that holds or is waiting for an input that the winner wants, except its
// twins.
fn Patch.overrule_rivals(edit self, winner: WireId, link: Link) {
  claim if (old self).is_in_step() { @is_in_step() }
  claim keeps_wires(old @wires, @wires) and every id, _ in @wires { (old @wires).has(id) }
  claim identical(@circuit.nodes, old @circuit.nodes)
  claim every id, kept in @circuit.links {
    (old @circuit).links.get(id) == kept and not (old self).is_rival(id, winner, link)
  }

  claim every id, was in old @wires {
    @wires[id].problem
      == if (old self).is_rival(id, winner, link) {
        some(:overruled(Rival { rival: winner }))
      } else {
        was.problem
      }
  }

  spared = @with_twin_wires(winner)
  var rivals = Set<WireId>()
  for id, wire in @wires {
    if spared.has(id) or not wire.is_live() { continue }
    if wire.link() is some(other) and @families.compete(link, other) { rivals.add(id) }
  }

  prove every id: WireId { rivals.has(id) == @is_rival(id, winner, link) }
  proof families.twin_wires_are_whole(@families, @circuit, winner, spared)
  proof families.rivals_are_whole(@families, @circuit.links, link, spared, rivals)
  @circuit.disconnect_all(rivals)
  proof families.unplacing_keeps_step(@families, old @circuit, @circuit, rivals)
  for loser in rivals {
    invariant every id, _ in @wires { (old @wires).has(id) }
    invariant every id, was in old @wires {
      @wires.get(id) is some(now)
        and is_same_wire(now, was)
        and now.problem
          == if rivals.has(id) and not _rest.has(id) {
            some(:overruled(Rival { rival: winner }))
          } else {
            was.problem
          }
    }

    @wires[loser].problem = :overruled(Rival { rival: winner })
  }
}
