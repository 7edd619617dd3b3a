# Notes

## Open questions
- Should removals be able to pile up kept names past 20,000? A copy remembers its removed ports'
  automatic names whole, and no removal is refused for them. So reusing a group whose ports were
  never renamed, and then emptying the copy, still adds a name for each port, in up to 500 groups.
  With 497 copies of 720 ports, an edit took 0.24 s. Removing or ungrouping the copies cures it.

## Rules that must always hold
1. Grouping or ungrouping nodes never changes my drawing.
2. An input never has two wires.
3. Accepted wires never form a loop, and never join different types of value.
4. My wire is never lost. It's either placed or kept with the reason it failed, until the tutor or I
   disconnect or clear it.
5. My late edit reaches the node that I meant, however it has been grouped or ungrouped since,
   unless it names a group that has been forgotten.
6. Only the tutor decides between competing wires.
7. Only a patch's tutor and students can see it or change it.
8. An id or a port's name that I've seen never comes to mean something else.
9. No edit leaves a patch that can't be shown.
10. I'm never told that my edit was refused if it was saved.
11. Clearing never deletes a wire that's placed, that's waiting for the tutor, or that I couldn't
    disconnect myself, and never changes the drawing.
12. In any patch that I'm shown, a waiting wire's rival is the wire that holds its input. If that's
    free and the wire is inner, it's the lowest-numbered wire that holds a twin of that input.
13. No count is refused for being a fraction.
14. Linked groups always have the same nodes, the same placed inner wires, and the same values apart
    from their own.
15. An edit changes all of a family that it should, or none of it.
16. Unlinking never changes my drawing.
17. Renaming a port never changes my drawing, and never places or unplaces a wire.
18. No group shows two ports with the same name.
19. Deleting an account never deletes a patch that has another member.
20. No shape is drawn with a negative size, and none is refused for being less than a millionth
    below zero.
21. No renaming or reuse takes a patch past its limit on kept names.

## Other rules
- Anyone may join, and any member may create a patch. A patch's creator is its tutor.
- A plain reuse is an independent copy, so editing it or its original never alters the other.
- A linked reuse's wires all belong to its editor. Those inside it are numbered before those that
  enter it, and wires that leave the original aren't copied.
- When a reuse inside a linked group makes twins, the copy's own nodes and wires are numbered first,
  and then all of those for each other group in turn.
- A late linked `reuse` of an ungrouped group gets `nested_link` if the copy would go in a linked
  group, or if any node that it would copy is in one now.
- `nested_link` comes before any refusal for a limit. An inner wire that isn't placed needs no room
  for twins.
- Whether an inner wire and its twins would close a loop is judged with its rivals still placed,
  even when the tutor chooses it.
- Choosing an inner wire that was overruled gives it new twins, and its old ones stay overruled.
- Removing a group also removes each linked group inside it whole, so their families keep their
  nodes.
- Someone else's node in a group that I'm removing gets the plain `not_author` message, even if it's
  a twin, since unlinking wouldn't help.
- The first wire to arrive holds an input until the tutor chooses.
- A wire that leaves a group, with another that comes back, is no loop in itself. It's only one if a
  node would depend on its own output.
- A tutor adds any member by name, without asking them. A student may leave, and the tutor may not.
- A tutor who has students gets `has_students` before any password is checked. A student who has
  deleted their account no longer counts.
- A student's nodes and wires stay when they go, and only the tutor can then remove them.
- If two people set the same input's value, the later one stands, unless it's a twin's `set` and the
  input is the node's own.
- An edit's reply has the patch as it is just afterward, which may include others' newer edits.
  Its `result` says what happened at the time, even on a retry, so it may name an earlier `rival`.
- An unplaced wire keeps the reason that it last failed with. It's only tried again when the tutor
  chooses it, even if its input has become free. A new wire may take a free input at once.
- A wire that named a group or a port that wasn't there is never placed, even if the tutor chooses
  it. One that named a node's id before it was given out can be chosen once that node exists.
- A title has 1 to 200 bytes, and a group's or a port's name 1 to 64.
- The tutor's own wire competes like any other.
- A wire that has several things wrong gets the first of: a missing end, its type, a loop, a rival.
- A new group goes in the innermost place that holds all of its members. If one of them has been put
  in another group there, all of that group is taken in.
- A port stays when its wire goes, until its node is removed. Only a placed wire creates ports.
- A port's earlier names still reach it, in a `connect` or a `rename_port`, and it may take one
  back. If two people rename the same port, the later name stands.
- A name is taken if another port of that group has it or ever had it, even one whose node has been
  removed, so two ports can't swap names. A copy is a new group, so it has none of its original's
  earlier names.
- A new port's number skips any that would give it a name that's taken.
- A port whose node has been removed can't be renamed, even in an ungrouped group.
- Once a group remembers 100 names, it only remembers a removed port's automatic name by its number.
  So it does for ports that were removed before there was renaming. If that's port 1, each name that
  it could have had is taken, such as `radius_1`, `center_1` and `out_1`. A copy remembers those of
  the ports that it was made with whole, however many there are.
- An automatic name that a port has taken back counts as a chosen one. When an ungrouped group's
  node is removed, its ports still count as ports, and add no kept names.
- Groups are only forgotten when one that's there is ungrouped. If that one comes to over 10,000 by
  itself, it's forgotten at once, with all the others.
- A late `reuse` of an ungrouped group copies the nodes that it had, without its inner groups. A
  late `remove_group` is refused.
- A late `add_node` or `reuse` goes where the ungrouped group's members went. It's told
  `no_such_group` if that place has been removed, and a `reuse` is told `too_deep` if it's 8 deep.
- Newer nodes' shapes are drawn on top. A node that would take the drawing past its limit draws
  none.
- A mix by shares alone rounds the float that it gets, so at an amount such as 0.7, which a float
  can't hold, a half may go down. In a mix that's weighed by opacity, it goes up for the amount as
  written.
- Equal seeds give the same random numbers, so 0 × -1 is the same seed as 0.
- A number that's typed exactly a millionth away is outside the margins. So a count of 2.499999 is
  2, and a radius of -0.000001 is a `negative_size`.
