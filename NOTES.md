# Notes

## Rules that must always hold
1. Grouping, ungrouping, unlinking, renaming a port and clearing unplaced wires never change my
   drawing, and never place or unplace a wire.
2. An input never has two wires, and only the tutor decides between wires that compete for one.
3. Accepted wires never form a loop, and never join different types of value.
4. My wire is never lost. It's either placed or kept with the reason it failed, until the tutor or I
   disconnect or clear it. Clearing never deletes one that's placed or waiting for the tutor.
5. My late edit reaches the node that I meant, however it has been grouped or ungrouped since,
   unless it names a group that has been forgotten.
6. An id or a port's name that I've seen never comes to mean something else, and no group shows two
   ports with the same name.
7. In any patch that I'm shown, a waiting wire's rival is the wire that holds its input. If that's
   free and the wire is inner, it's the lowest-numbered wire that holds a twin of that input.
8. Linked groups always have the same nodes, the same placed inner wires, and the same values apart
   from their own. An edit changes all of a family that it should, or none of it.
9. No renaming or reuse takes a patch past its limit on kept names.
10. No count is refused for being a fraction.
11. No shape is drawn with a negative size, and none is refused for being less than a millionth
    below zero.
12. No edit leaves a patch that can't be shown.
13. I'm never told that my edit was refused if it was saved.
14. Only a patch's tutor and students can see it or change it.
15. Deleting an account never deletes a patch that has another member.

## Other rules
These are the ones that neither SPEC.md nor README.md gives.

### People
- A tutor can't leave their own patch.
- A student's nodes and wires stay when they go, and only the tutor can then remove them.
- A tutor who has students gets `has_students` before any password is checked. A student who has
  deleted their account no longer counts.

### Edits
- A title has 1 to 200 bytes, and a group's name 1 to 64.
- If two people set the same input's value, or rename the same port, the later edit stands.
- An edit's reply has the patch as it is just afterward, which may include others' newer edits.
  Its `result` says what happened at the time, even on a retry, so it may name an earlier `rival`.

### Wires
- A wire that has several things wrong gets the first of: a missing end, its type, a loop, a rival.
- The first wire to arrive holds an input until the tutor chooses, even against the tutor's own. A
  new wire may take a free input at once, even if others are still waiting for it.
- A wire that named a group or a port that wasn't there is never placed, even if the tutor chooses
  it. One that named a node's id before it was given out can be chosen once that node exists.
- A wire that leaves a group, with another that comes back, is no loop in itself. It's only one if a
  node would depend on its own output.

### Groups
- A new group goes in the innermost place that holds all that it names. If one of those has been put
  in another group there, all of that group is taken in.
- A plain reuse is an independent copy, so editing it or its original never alters the other.
- A late `reuse` of an ungrouped group copies the nodes that it had, without its inner groups. A
  late `remove_group` is refused.
- A late `add_node` or `reuse` goes where the ungrouped group's contents went. It's told
  `no_such_group` if that place has been removed, and a `reuse` is told `too_deep` if it's 8 deep.
- Groups are only forgotten when one that's there is ungrouped. If that one comes to over 10,000 by
  itself, it's forgotten at once, with all the others.

### Ports and their names
- Only a placed wire creates ports, and they stay when it goes. A new port's number skips any that
  would give it a name that's taken.
- A `rename_port` may name its port by an earlier name. It gets `no_such_port` if the port's node
  has been removed, even in an ungrouped group.
- A removed port's names stay taken. A copy is a new group, so it has none of its original's earlier
  names.
- Once a group remembers 100 names, it only remembers a removed port's automatic name by its number.
  So it does for ports that were removed before there was renaming. If that's port 1, each name that
  it could have had is taken, such as `radius_1`, `center_1` and `out_1`. A copy remembers those of
  the ports that it was made with whole, however many there are.
- An automatic name that a port has taken back counts as a chosen one. When an ungrouped group's
  node is removed, its ports still count as ports, and add no kept names.

### Linked groups
- A linked reuse's wires all belong to its editor. Those inside it are numbered before those that
  enter it, and wires that leave the original aren't copied.
- When a reuse inside a linked group makes twins, the copy's own nodes and wires are numbered first,
  and then all of those for each other group in turn.
- `nested_link` comes before any refusal for a limit. A late linked `reuse` of an ungrouped group
  gets it if the copy would go in a linked group, or if any node that it would copy is in one now.
- Whether an inner wire and its twins would close a loop is judged with its rivals still placed,
  even when the tutor chooses it.
- Choosing an inner wire that was overruled gives it new twins, and its old ones stay overruled.
- Someone else's node in a group that I'm removing gets the plain `not_author` message, even if it's
  a twin, since unlinking wouldn't help.

### Drawing
- Newer nodes' shapes are drawn on top. A node that would take the drawing past its limit draws
  none.
- A mix by shares alone rounds the float that it gets, so at an amount such as 0.7, which a float
  can't hold, a half may go down. In a mix that's weighed by opacity, it goes up for the amount as
  written.
- Equal seeds give the same random numbers, so 0 × -1 is the same seed as 0.
- A number that's typed exactly a millionth away is outside the margins. So a count of 2.499999 is
  2, and a radius of -0.000001 is a `negative_size`.
