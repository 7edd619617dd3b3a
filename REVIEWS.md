# Reviews

## 2027-01-08, at ef484e1 (renaming ports)

I found no bug.

### What I tried, on the built server
- 64,000 random edits of all 13 kinds, from a tutor and two students, often late, with restarts.
  After each accepted one I checked the ports' names, each `via`, that families matched and that no
  wire was lost, and worked out the drawing independently (for 7 of the 16 kinds of node).
- Odd input: extreme ids and numbers, 41 ways to write a color, repeated and unknown fields, and
  port names such as `radius_01`, `radius_-1`, `out` and a NUL. I also checked 500 HSL colors.
- Large patches: 500 nodes and 1,992 wires through groups 8 deep, and a family of 249. No edit that
  I timed took over 0.06 s, and 60 sent at once were all saved.
- A stranger on each of a patch's routes, repeats, and 18 callers who retried through three kills.
  No edit was lost or doubled. A second server won't open the same data. With its journal cut in
  half, the server starts from what's left and logs that it was torn.
- Data from the build before linked groups (0120703), which opened as it was and could be renamed.

### For the owner to decide
README.md or NOTES.md allows each of these, but they could hurt someone. I saw each one happen.

1. **A tutor who deletes their account deletes their students' work.** Every patch that they
   tutored goes at once, and there's no way to hand one over.
2. **One member can slow a patch for good.** Chosen names are kept without a limit, and don't count
   toward the 10,000 things that are remembered of ungrouped groups. I named 600 ports of an outer
   group. Then, 301 times, I reused it, removed the copy's inner group and ungrouped the copy. An
   edit went from 0.006 s to 0.34 s, and still took 0.24 s with one node left and no groups. No edit
   deletes those names until their groups are forgotten. It takes intent, or a runaway script.
3. **A name given to the wrong port can't be moved to the right one.** Rename `radius_1` to `petal`
   by mistake, and then to `spread`. Renaming `radius_2` to `petal` now gets `name_taken`, for as
   long as the group lasts. This is the open question in NOTES.md.
4. **A name that no port ever had can be refused.** In a patch from before renaming whose
   `radius_1` had been removed, `size_1` gets "another port of that group has that name, or used
   to". So does `size_101` in a new group that has lost 105 ports, none of them a `size`.
5. **A new wire can pass one that's waiting for the tutor.** A's wire holds an input and B's is
   `competing`. A disconnects and sends another, which is placed, and B's still waits.
6. **Someone else's linked copy stops me from removing my own node,** with `not_author`. It works
   once I unlink my group, but the message doesn't say so.
7. **A late wire to a forgotten group can never be placed,** even by the tutor, though its node is
   still there. That took 21 ungroupings of 497 nodes.
8. **One account can run the server low on memory.** With `STET_MEMORY=64M`, its 15th large patch
   got 503. Another member's small edit still worked then, and I didn't go on to the 507 that
   README.md describes.

README.md also offers slightly more colors than are taken. A relative one, such as
`rgb(from red r g b)`, gets a clear 400, as does one with a CSS comment or spaces around it.
