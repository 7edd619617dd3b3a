# Reviews

## 2027-01-08, at ef484e1 (renaming ports)

I found no bug.

### What I tried, on the built server
- 64,000 random edits of all 13 kinds, from a tutor and two students, often late, with restarts.
  After each accepted one I checked the ports' names, each `via`, that families matched and that no
  wire was lost, and worked out the drawing independently (for 7 of the 16 kinds of node).
- Odd input: extreme ids and numbers, 41 ways to write a color, repeated and unknown fields, and
  port names such as `radius_01`, `radius_-1`, `out` and a NUL. I also checked 500 HSL colors.
- Large patches: 500 nodes and 1,992 wires through groups 8 deep, and a family of 249. No edit that
  I timed took over 0.06 s, and 60 sent at once were all saved.
- A stranger on each of a patch's routes, repeats, and 18 callers who retried through three kills.
  No edit was lost or doubled. A second server won't open the same data. With its journal cut in
  half, the server starts from what's left and logs that it was torn.
- Data from the build before linked groups (0120703), which opened as it was and could be renamed.

### For the owner to decide
README.md or NOTES.md allows each of these, but they could hurt someone. I saw each one happen.

1. **A tutor who deletes their account deletes their students' work.** Every patch that they
   tutored goes at once, and there's no way to hand one over.
2. **One member can slow a patch for good.** Chosen names are kept without a limit, and don't count
   toward the 10,000 things that are remembered of ungrouped groups. I named 600 ports of an outer
   group. Then, 301 times, I reused it, removed the copy's inner group and ungrouped the copy. An
   edit went from 0.006 s to 0.34 s, and still took 0.24 s with one node left and no groups. No edit
   deletes those names until their groups are forgotten. It takes intent, or a runaway script.
3. **A name given to the wrong port can't be moved to the right one.** Rename `radius_1` to `petal`
   by mistake, and then to `spread`. Renaming `radius_2` to `petal` now gets `name_taken`, for as
   long as the group lasts. This is the open question in NOTES.md.
4. **A name that no port ever had can be refused.** In a patch from before renaming whose
   `radius_1` had been removed, `size_1` gets "another port of that group has that name, or used
   to". So does `size_101` in a new group that has lost 105 ports, none of them a `size`.
5. **A new wire can pass one that's waiting for the tutor.** A's wire holds an input and B's is
   `competing`. A disconnects and sends another, which is placed, and B's still waits.
6. **Someone else's linked copy stops me from removing my own node,** with `not_author`. It works
   once I unlink my group, but the message doesn't say so.
7. **A late wire to a forgotten group can never be placed,** even by the tutor, though its node is
   still there. That took 21 ungroupings of 497 nodes.
8. **One account can run the server low on memory.** With `STET_MEMORY=64M`, its 15th large patch
   got 503. Another member's small edit still worked then, and I didn't go on to the 507 that
   README.md describes.

README.md also offers slightly more colors than are taken. A relative one, such as
`rgb(from red r g b)`, gets a clear 400, as does one with a CSS comment or spaces around it.

## 2027-01-08, at d90f888 (where the review above didn't look)

I found one bug. It loses no data.

### Bug: a pattern that shrinks to exactly zero vanishes
Send these to a new patch:

    {"op":"add_node","kind":"range","values":{"count":{"number":51},"start":{"number":55},"step":{"number":-1.1}}}
    {"op":"add_node","kind":"circle"}
    {"op":"connect","from":{"node":1,"port":"out"},"to":{"node":2,"port":"radius"}}

- **The right answer** is 51 circles and no fault. The last radius is 55 − 50 × 1.1, which is 0, so
  none is negative. A start of 50 and a step of -1 does give 51 circles, the last of radius 0.
- **What it did:** no shapes, an empty SVG and `"faults":[{"node":2,"reason":"negative_size"}]`.

It happened to 344 of the 2,450 ranges that step down to exactly 0, by 0.1 to 5.0 in 2 to 50 steps.
It also happens to a line's `width` (0.6 by -0.1, count 7), a square's `size` (2.4 by -0.1, count
25), and a radius of -40 × sine(180°, 210°, … 360°).

No page says how exact a computed size has to be. I count it as a bug because the fault is untrue of
the numbers that the student sent, and the owner called it a fault when a count of 10 × sine(30)
made a pattern vanish (the ticket in f110252).

### What I tried, on the built server
- 1,500 random drawings of all 16 kinds, with lists and faults, against my own arithmetic (colors to
  within one level), and each of their 159,665 shapes against the SVG. Only one drawing differed,
  where a sine seeded a `random`, and my sines can differ in the last bit.
- Data from three other old builds (76c4643, 84b8edc and b6ef435), opened directly and through each
  in turn. Patches, sessions and idempotency keys survived, and the old builds refused the new data.
- The quotas, and deleting a tutor who had 100 patches of 200 members. A deleted student's name,
  taken again, gave no rights to their work. Forgetting went oldest first across four restarts.
- 796 edits at once, from 199 students, of a patch that's slow to draw. The 766 that got 200 were
  saved, and the 30 that got 503 weren't. One key was tried from 30 callers and on two patches.
- Full memory (507, and reads, logins and a restart still work), a journal that can't grow, a data
  folder behind a link or replaced while in use, and a flipped bit (the server won't start). No
  acknowledged edit was silently lost.
- Edits built to be slow took up to 0.13 s. Drawing 499,000 hues near 1e308 took 0.37 s, which is
  over README.md's 0.2 s.

### For the owner to decide
These follow the eight above, and I saw each one happen.

9. **Item 2 reaches other patches, and ends in refusals.** One student named 747 ports with 64 bytes
   each, and went round that loop 657 times, in about 11 minutes. `reuse`, and the tutor's
   `remove_node`, then got 413 `over_memory`. They worked after a restart, but took about 0.6 s,
   and an edit of another, empty patch waited up to 0.65 s behind this one's.
10. **A computed half can round down.** A ring with a count of 2.5 has three points, but with
    5 × sine(30) it has two. README.md says that halves go away from zero.
11. **Two members' names can look the same.** `Tess` is refused once there's a `tess`, but not `tess`
    with a Cyrillic е. A tutor who types a student's name won't get the wrong one.
