# Workshop Patch Graph

An HTTP service where students jointly wire a graph of pattern-making nodes, called a *patch*. It
merges their edits, follows late ones into and out of groups, and returns the graph with the shapes
that it draws. A wire that can't be placed is kept with its reason, and the tutor decides between
wires that compete for an input.

## Running it

The service is for a workshop's own network, since anyone may join and one account can fill its
memory. Everyone's edits then get 507. A tutor also adds people to a patch without asking them.

    stet build && tmp/main

It listens on `HOST` and `PORT` (127.0.0.1:8080), and saves in the folder `DATA` (data/). This draws
a ring of circles, with a wire that's sent after its target has been folded into a group:

    url=127.0.0.1:8080
    token=$(curl -s $url/join --json '{"name":"tess","password":"a long password"}' | sed 's/.*"token":"\([^"]*\)".*/\1/')
    call() { curl -s -H "Authorization: Bearer $token" "$@"; echo; }
    patch=$url/patches/$(call $url/patches --json '{"title":"Rings"}' | cut -d'"' -f4)

    call $patch/edits --json '{"op":"add_node","kind":"ring","values":{"count":{"number":6}}}'
    call $patch/edits --json '{"op":"add_node","kind":"circle","values":{"color":{"color":"teal"}}}'
    call $patch/edits --json '{"op":"group","name":"dot","nodes":[2]}'
    call $patch/edits --json '{"op":"connect","from":{"node":1,"port":"out"},"to":{"node":2,"port":"center"}}'
    call $patch/drawing.svg

The group gains the port `center_1`, and the wire has `"via":[{"group":1,"port":"center_1"}]`.

## Routes

| Route | What it does |
|-|-|
| `POST /join`, `POST /login` | Takes `name` and `password`, and returns a `token` |
| `POST /logout`, `DELETE /me` | Ends the session, or deletes the account |
| `GET /kinds` | Lists the kinds of node, with their inputs, defaults and output. It needs no token |
| `POST /patches` | Creates a patch with a `title`. You're its tutor |
| `GET /patches` | Lists your patches. For more, pass its `next` as `?from=` |
| `GET /patches/:id` | Returns `title`, `revision`, `nodes`, `groups`, `wires`, `unplaced`, `shapes` and `faults` |
| `GET /patches/:id/drawing.svg` | Draws the shapes from -500 to 500, with y running down |
| `POST /patches/:id/edits` | Merges one edit, and returns its `result` and the whole `patch` |
| `DELETE /patches/:id` | Deletes the patch (tutor) |
| `GET`, `POST /patches/:id/members` | Lists the members, or adds a student by `name` (tutor) |
| `DELETE /patches/:id/members/:member` | Removes a student, by id (the tutor, or that student) |

A refusal is `{"error": code, "message": text}`. Send an `idempotency-key` header with a write, so
that it's safe to retry. An edit that's saved gets 200 and its `result`. The `patch` is left out if
you can no longer open it, or the server is too busy to draw it.

## Edits

An edit names things by id and needs no revision, so one made from an old view still applies.

| `op` | Fields | What it does |
|-|-|-|
| `add_node` | `kind`, and optionally `values` and `group` | Adds a node |
| `set` | `node`, `values` | Sets the values that these inputs use while they have no wire |
| `connect` | `from`, `to` | Adds a wire. An end is a `port` of a `node` or of a `group`. A node's output is `out` |
| `choose` | `wire` | Gives a wire its input, and overrules its rivals (tutor) |
| `group` | `name`, and `nodes` or `groups` or both | Folds them into a new group |
| `ungroup` | `group` | Removes its boundary. Late edits may still name it and its ports |
| `reuse` | `group` | Adds a copy beside it, with the same ports and inner wires |
| `disconnect` | `wire` | Deletes a wire, placed or not (its author or the tutor) |
| `clear_unplaced` | | Deletes the unplaced wires that you could disconnect, except `competing` ones. Its result is `{"cleared":N}`, and it's a revision even if that's 0 |
| `remove_node` | `node` | Removes it, and keeps its wires as unplaced (its author or the tutor) |
| `remove_group` | `group` | Removes it with all of its nodes, if you may remove each |

A value is `{"number":2.5}`, `{"point":{"x":1,"y":2}}` or `{"color":"#ff8800"}`. A color may be
any that CSS can write without `calc`, `color-mix` or a page's own values, such as `currentcolor`.

A wire that isn't placed still gets 200, with a `problem` whose `reason` is `wrong_type`,
`makes_loop`, `competing`, `duplicate`, `no_such_node`, `no_such_input`, `no_such_output`,
`no_such_group` or `no_such_port`. Later that may become `overruled` or `node_removed`.

A `competing` wire waits for the tutor. Its `rival` is the wire that holds its input now, and is left
out if none does. The `rival` of a `duplicate` or `overruled` wire records what happened, and may
name a wire that has gone.

Every wire carries a list. A node runs once for each item of its longest input, and shorter inputs
start over. Angles are in degrees. Saturation, lightness and a mix's amount are held to 0 to 1. A node
that can't be computed gives nothing, and is listed in `faults` as `bad_count`, `list_too_long`,
`overflow`, `negative_size` or `too_many_shapes`.

A count (`count`, `columns` or `rows`) is rounded to the nearest whole number, with halves away from
zero, and is only a `bad_count` if it's then below zero. A node's `values` show what was sent.

A `mix` weighs each color's red, green and blue by its opacity as well as its share, as CSS does, and
rounds at the end, with halves going up. So mixing with `transparent` only fades a color. Its opacity
goes by the shares alone, and so do two colors of equal opacity, or whose weights are both zero.

A tutor may have 100 patches. A patch may have 200 members, 500 nodes, 500 groups nested 8 deep,
2,000 wires counting unplaced ones, 1,000 items in a list and 10,000 shapes. An edit of a patch at
those limits takes up to about 0.2 s.

A patch remembers its ungrouped groups for late edits, up to 10,000 groups, nodes and ports in all.
Past that it forgets the oldest, so 20 ungroupings of 500 nodes are enough to forget one. An edit
that names a forgotten group is told `no_such_group`.

## What's proved and what's tested

Proved, for every patch and every edit (`Patch.apply` and `Patch` in src/patch.stet):
- **The drawing.** Grouping and ungrouping leave the nodes, the wires and the computed drawing exactly
  as they were.
- **Accepted wires.** No input has two, no chain of them forms a loop, and each joins an output to an
  input of the same type.
- **Sending a wire.** It's kept unless the patch is full, and no other wire changes. It's placed just
  if its ends exist, its types agree, it closes no loop and its input is free. Otherwise its reason
  is true at that moment, and is the first that applies in the order that NOTES.md gives. The only
  other edit that adds wires is `reuse`, and those only join the nodes that it adds.
- **Keeping a wire.** Every wire is either accepted or has a reason. Only a `disconnect` or a
  `clear_unplaced`, by its author or the tutor, takes it out of the patch. Only the tutor's choice,
  or the removal of one of its nodes, places it later, unplaces it or changes its reason.
- **Clearing.** It deletes just the wires that aren't placed, aren't waiting for the tutor and that
  its caller could disconnect, and says how many. It's always accepted, counts as a revision, and
  never changes the drawing.
- **The tutor's choice.** The tutor may choose any wire, and nobody else may. It takes its input
  unless something other than a rival is wrong with it, and the wires that held or were competing for
  that input are then overruled. No other wire changes. A student's edit never places a waiting wire,
  and never unplaces one that isn't attached to a node of their own.
- **Late edits.** A wire's end that names a node stays on that node. One that names a group's port
  goes to the input or output behind it, even if the group has been ungrouped. Over any number of
  edits, a port's name never comes to mean anything else, and no id of a node, a wire or a group is
  used twice. A `set` that's accepted reaches the node that it names.
- **Nodes and values.** A node belongs to whoever added or copied it, and its author and kind never
  change. `add_node` gives it the kind and values that were sent. After that, an input's value only
  changes by a `set` that names it.
- **How long a port works.** It lasts until its node is removed, or its group is removed or forgotten.
  Only ungrouping forgets groups. It forgets none if there's room to remember this one with its ports
  and as many nodes as are in any group at all.
- **Removing.** A node only goes when its author or the tutor removes it, or a group that it's in.
  Removing a group takes no group but it and those inside it.
- **Showing a patch.** Groups form a tree at most 8 deep, every placed wire has a port on each
  boundary that it crosses, and every port stands for an input or output that exists. The route
  that's found for a wire has its port on each of those boundaries, and no others. Working out a
  patch's graph and shapes always ends, and never panics.

Proved, for every patch that's shown (src/view.stet and src/drawing.stet):
- **Rivals.** Every wire is listed. A waiting wire is shown as `competing`, and its rival is the wire
  that holds its input, or none if that's free. Any other rival is shown as it was recorded.
- **Counts.** No count is refused for being a fraction: computing a node only gives `bad_count` if
  one of its counts is -0.5 or less, and any count above that and below 1,000.5 is accepted and
  rounded. Which way a half goes, and that the node then works as if given the whole number, are
  only tested.

Proved, for every route:
- A saved patch is opened just for its members, and as tutor only for its tutor. The patch or refusal
  that `access.open` gives someone doesn't depend on any patch where they have no seat.
- Only members edit a patch, only its tutor creates or deletes it, and only its tutor changes who
  else is in it.

It's also proved that once the store has accepted an edit, its handler doesn't return a refusal.

Where the proofs stop:
- They take the catalog in src/kinds.stet and the limits from the code, and take the server library's
  word for storing rows. They don't cover running out of memory or time.
- They end at the edit that `Patch.apply` is given, and at the view that's made from its result. That
  a route passes on the right caller and edit, and saves that result, is only tested.
- They say nothing of an edit that panics, which saves nothing. Nor do they say when `add_node`,
  `set`, `disconnect`, `group`, `reuse` or a removal has to be accepted.

Checked at run time: the quotas on patches and members, on every change. The store also tests the
rules about a single patch's wires, groups and ports each time that it saves one or reads one back.

Only tested:
- Which edits are refused, and why. What a new group takes in, where a late edit's node or group ends
  up, what `reuse` copies, and that the wires in a copy are placed. Random mixes of all 11 edits,
  from the tutor and two students and often late, are compared with a model whose wires and drawing
  know nothing of groups.
- The limits on nodes, wires, groups, lists and shapes, and that the oldest ungrouped groups are the
  ones forgotten.
- What each kind of node computes. Mixes are compared with exact arithmetic, and every kind that has
  an output is tried with negative zeros.
- The JSON and SVG that are sent, including `via`, the reasons that have no rival, and the pages of
  `GET /patches`.
- That no whole reply tells an outsider of a patch, and that no acknowledged edit is lost to a race, a
  crash or a failing disk.
