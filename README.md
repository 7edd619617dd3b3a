# Workshop Patch Graph

This is an HTTP service for a creative coding workshop. Its students make a drawing together, by
wiring up nodes that produce numbers, points, colors and shapes. The graph that they share is called
a *patch*, and the member who creates it is its *tutor*.

Everyone may edit a patch at once. The service merges each edit, and returns the graph with the
shapes that it draws. A wire that can't be placed is kept with its reason, and the tutor decides
between wires that compete for an input.

## Running it

Build the server and start it:

    stet build && tmp/main

It listens on `HOST` and `PORT` (127.0.0.1:8080), and saves its data in the folder `DATA` (data/).
Then paste this into another terminal. It needs curl 7.82 or later. It signs up, creates a patch and
draws a ring of circles, with a wire that's sent after its target has been folded into a group.

    url=127.0.0.1:8080
    token=$(curl -s $url/join --json '{"name":"tess","password":"a long password"}' | sed 's/.*"token":"\([^"]*\)".*/\1/')
    call() { curl -s -H "Authorization: Bearer $token" "$@"; echo; }
    patch=$url/patches/$(call $url/patches --json '{"title":"Rings"}' | cut -d'"' -f4)

    call $patch/edits --json '{"op":"add_node","kind":"ring","values":{"count":{"number":6}}}'
    call $patch/edits --json '{"op":"add_node","kind":"circle","values":{"color":{"color":"teal"}}}'
    call $patch/edits --json '{"op":"group","name":"dot","nodes":[2]}'
    call $patch/edits --json '{"op":"connect","from":{"node":1,"port":"out"},"to":{"node":2,"port":"center"}}'
    call $patch/drawing.svg

Each edit prints its result and the whole patch. After the last, the group has gained the port
`center_1`, and the wire has `"via":[{"group":1,"port":"center_1"}]`. The final line prints an SVG
picture of six teal circles. The name `tess` is taken after that, so use another to run it again.

Run the service only on a workshop's own network. Anyone may join, and one account can fill its
memory, after which everyone's edits get 507. A tutor also adds people to a patch without asking.

This build opens the data that earlier ones saved. A build from before there were linked groups or
renamed ports refuses the data that this one saves, so keep a backup if you may go back.

To check the program, run `stet prove --thorough` and then `stet test --thorough --scripts`.

## The words used here

- A *wire* joins one node's output to another's input. It's *placed* if it's part of the drawing,
  and then it *holds* that input. Otherwise it's *unplaced*.
- A *group* folds some nodes and groups together, so that they can be reused. It gets a *port*
  wherever a placed wire crosses its boundary.
- A *late* edit is one that was made from an old view of the patch. It may name a node that has
  since been grouped, or a group that has since been ungrouped, and it still applies.
- A group's copy may be *linked* to it, so that each follows the other's edits. Groups that are
  linked together are a *family*.
- Matching nodes in the groups of a family are *twins*. So are their inputs, and the matching wires
  between them. A wire is *inner* if both of its ends are in one linked group.

## Routes

| Route | What it does |
|-|-|
| `POST /join`, `POST /login` | Takes `name` and `password`, and returns a `token` |
| `POST /logout`, `DELETE /me` | Ends the session, or deletes the account and the patches that it tutors |
| `GET /kinds` | Lists the kinds of node, with their inputs, defaults and output. It needs no token |
| `POST /patches` | Creates a patch with a `title`. You're its tutor |
| `GET /patches` | Lists your patches. For more, pass its `next` as `?from=` |
| `GET /patches/:id` | Returns `title`, `revision`, `nodes`, `groups`, `wires`, `unplaced`, `shapes` and `faults` |
| `GET /patches/:id/drawing.svg` | Draws the shapes from -500 to 500, with y running down |
| `POST /patches/:id/edits` | Merges one edit, and returns its `result` and the whole `patch` |
| `DELETE /patches/:id` | Deletes the patch (tutor) |
| `GET`, `POST /patches/:id/members` | Lists the members, or adds a student by `name` (tutor) |
| `DELETE /patches/:id/members/:member` | Removes a student, by id (the tutor, or that student) |

A refusal is `{"error": code, "message": text}`. Send an `idempotency-key` header with a write, so
that it's safe to retry. An edit that's saved gets 200 and its `result`. The `patch` is left out if
you can no longer open it, or the server is too busy to draw it.

While you tutor a patch that has another member, `DELETE /me` gets 409 `has_students` and changes
nothing. Delete those patches or remove their students first.

## Edits

An edit is a JSON object whose `op` says what it does. It names things by id, and needs no revision.

| `op` | Fields | What it does |
|-|-|-|
| `add_node` | `kind`, and optionally `values` and `group` | Adds a node |
| `set` | `node`, `values`, and optionally `own` | Sets the values that these inputs use while they have no wire |
| `connect` | `from`, `to` | Adds a wire. An end is a `port` of a `node` or of a `group`. A node's output is `out` |
| `choose` | `wire` | Gives a wire its input, and overrules its rivals (tutor) |
| `group` | `name`, and `nodes` or `groups` or both | Folds them into a new group |
| `ungroup` | `group` | Removes its boundary. Late edits may still name it and its ports |
| `reuse` | `group`, and optionally `linked` | Adds a copy beside it, with the same ports and inner wires |
| `unlink` | `group` | Takes it out of its family, if it's in one. It keeps its nodes, values and wires |
| `rename_port` | `group`, `port`, `name` | Gives one of its inputs or outputs a new name |
| `disconnect` | `wire` | Deletes a wire, placed or not (its author or the tutor) |
| `clear_unplaced` | | Deletes the unplaced wires that you could disconnect, except `competing` ones. Its result is `{"cleared":N}`, and it's a revision even if that's 0 |
| `remove_node` | `node` | Removes it, and keeps its wires as unplaced (its author or the tutor) |
| `remove_group` | `group` | Removes it with all of its nodes, if you may remove each |

A value is `{"number":2.5}`, `{"point":{"x":1,"y":2}}` or `{"color":"#ff8800"}`. A color is written
as in CSS, such as `teal` or `hsl(120 100% 25%)`. It gets 400 if it uses `calc`, `color-mix` or a
page's own values, such as `currentcolor`. So does a relative color, such as `rgb(from red r g b)`,
or one with a comment in it or spaces around it.

A wire that isn't placed still gets 200, with a `problem` whose `reason` is `wrong_type`,
`makes_loop`, `competing`, `duplicate`, `no_such_node`, `no_such_input`, `no_such_output`,
`no_such_group` or `no_such_port`. Later that may become `overruled` or `node_removed`.

A `competing` wire waits for the tutor. Its `rival` is the wire that holds its input now, or else,
for an inner wire of a linked group, the lowest-numbered one that holds a twin of that input. It's
left out if there's none. The `rival` of a `duplicate` or `overruled` wire records what happened,
and may name a wire that has gone.

## Nodes and the drawing

There are 16 kinds of node. An input that has no wire uses the value that it was set to, or else the
default that's in brackets here. An input is a number unless it's marked as a point, which defaults
to (0, 0), or as a color, which defaults to black. The last three kinds draw, and have no output.

| `kind` | Inputs | What it gives |
|-|-|-|
| `number` | `value` (0) | That number |
| `range` | `count` (10), `start` (0), `step` (1) | Numbers that begin at `start` and go up by `step` |
| `random` | `count` (10), `seed` (0) | Numbers from 0 to 1, which depend only on the seed |
| `add` | `a` (0), `b` (0) | Their sum |
| `multiply` | `a` (1), `b` (1) | Their product |
| `sine` | `angle` (0) | Its sine |
| `distance` | `a` (point), `b` (point) | The distance between them |
| `point` | `x` (0), `y` (0) | That point |
| `polar` | `center` (point), `distance` (100), `angle` (0) | The point at that distance and angle from the center |
| `ring` | `center` (point), `radius` (100), `count` (12) | Points that are evenly spaced around a circle |
| `grid` | `center` (point), `columns` (5), `rows` (5), `spacing` (50) | The points of a grid, row by row |
| `color` | `hue` (0), `saturation` (0.7), `lightness` (0.5) | That color |
| `mix` | `a` (color), `b` (color), `amount` (0.5) | The color that's this far from `a` to `b` |
| `circle` | `center` (point), `radius` (10), `color` (color) | A filled circle |
| `square` | `center` (point), `size` (20), `angle` (0), `color` (color) | A filled square, turned by the angle |
| `line` | `from` (point), `to` (point), `width` (1), `color` (color) | A line |

Every wire carries a list. A node runs once for each item of its longest input, and shorter inputs
start over. Angles and hues are in degrees. Saturation, lightness and a mix's amount are held to 0
to 1. A node that can't be computed gives nothing, and is listed in `faults` as `bad_count`,
`list_too_long`, `overflow`, `negative_size` or `too_many_shapes`.

A circle's `radius`, a `size` or a `width` that's less than a millionth below zero, typed or
computed, is drawn as 0. Anything lower is `negative_size`.

A count (`count`, `columns` or `rows`) is rounded to the nearest whole number, with halves away from
zero, and is only a `bad_count` if it's then below zero. One that's less than a millionth from a
half, typed or computed, works as that half does. A node's `values` always show what was sent.

A `mix` weighs each color's red, green and blue by its opacity as well as its share, as CSS does,
and rounds at the end, with halves going up. So mixing with `transparent` only fades a color. Its
opacity goes by the shares alone, and so do two colors of equal opacity, or whose weights are both
zero.

## Limits

A tutor may have 100 patches. A patch may have 200 members, 500 nodes, 500 groups nested 8 deep,
2,000 wires counting unplaced ones, 20,000 kept names (see "Renaming a port"), 1,000 items in a list
and 10,000 shapes.

An edit of a patch at those limits usually takes up to about 0.2 s, but it can take longer. Its
reply includes the drawing, and drawing 499,000 hues near 1e308 takes 0.4 to 0.5 s.

A patch remembers its ungrouped groups for late edits, up to 10,000 groups, nodes, ports and kept
names in all. Past that an ungrouping forgets the oldest, so 20 ungroupings of 500 nodes are enough
to forget one. An edit that names a forgotten group is told `no_such_group`.

## Renaming a port

Any member may send `{"op":"rename_port","group":1,"port":"radius_1","name":"spread"}`, whose result
is `{}`. The port is then shown as `spread`, in the same place in `inputs` or `outputs` and in each
`via`, and keeps its type, its wires and its node. A name has 1 to 64 bytes, and is compared
exactly. Renaming a port to the name that it has only changes the revision.

Only that group's port is renamed, and not those of the groups inside it, around it or in its
family. A later copy, plain or linked, has the new name. An ungrouped group's port can be renamed
while the group is remembered.

A port's earlier names still reach it, so a late wire to `radius_1` goes where it was meant to. The
port may take one of them back, but no other port of that group can ever have it. The refusals are,
in order, 404 `no_such_group`, 404 `no_such_port`, and 409 `name_taken` if another of the group's
inputs or outputs has that name or used to. NOTES.md has the rules for removed ports' names.

A group's *kept names* are the chosen names that its ports show, in a copy too, and the earlier and
removed ports' names that it remembers whole. Each counts once, so a port's first renaming adds two.
A patch may have 20,000, in all of its groups, including ungrouped ones that it remembers. A
`rename_port` or `reuse` that would add any and leave it over that gets 409 `too_many_names`, after
its other refusals, and removing groups makes room.

No other edit is refused for kept names. A copy remembers the names of the ports that it loses, so
reusing a group and then emptying the copy, again and again, piles them up past the limit. Such a
patch still opens, but every edit of it is slower. Removing or ungrouping those groups cures it.

## Linked groups

A `reuse` with `"linked":true` makes a copy that joins its original's family, whose groups follow
one another as equals. The copy also gets a wire, from the same source, for each placed wire that
enters the original. A linked group shows `family`, the lowest group id in its family. Each node in
it, at any depth, shows `twin`, the lowest id among itself and its twins.

- **Values.** A `set` also reaches the node's twins. With `"own":true` it reaches that node alone,
  and those inputs ignore sets of its twins until a plain `set` of that node names them. The node
  lists them in `own`, which only a linked copy inherits. On a node without twins, every `set` is
  plain.
- **Nodes.** Nodes that are added inside a linked group get twins directly in each other group, with
  the wires between them. Removing a node removes its twins, unless its whole linked group goes, by
  itself or with a group around it. Grouping and ungrouping inside one aren't repeated.
- **Wires.** Only an inner wire is repeated in the family's other groups. It's placed throughout the
  family or nowhere, and an unplaced one has no twins. It's `makes_loop` if it would close a loop
  together with its twins, and it competes for all of its input's twins. The tutor's choice
  overrules every wire that holds or competes for any input that the chosen one does, except its own
  twins. Disconnecting it deletes its twins.
- **Rights and limits.** An edit is still one revision, and its result doesn't list twins. They take
  the next ids, in the order of their groups' ids. An edit, even a choice, is refused whole if its
  twins don't fit, or with `not_author` if it would delete a twin that its editor couldn't. If
  that's all that stops it, the message says so, and that you can `unlink` your group first.
- **Nesting.** A linked reuse of a group that's inside a linked one, or holds one, gets 409
  `nested_link`. Otherwise a late one, of a group that has been ungrouped, makes an unlinked copy.
- **Leaving.** Any member may `unlink` a group, which then loses `family`, `twin` and `own`.
  Ungrouping a group unlinks it too, and so does being the last of a family.

## What's proved and what's tested

The compiler proves some rules for every possible input. Others are checked as the program runs, or
are only tested on examples and on random edits.

These are proved for every patch and every edit, in src/patch.stet and src/theorems/:
- **The drawing.** Grouping, ungrouping, unlinking and renaming a port leave the nodes, the wires
  and the computed drawing exactly as they were.
- **Refusals.** An edit that's refused changes nothing.
- **Families stay in step.** Each node in a linked group has just one twin in each other group of
  its family, of the same kind and with the same values, except for inputs that either owns. If a
  placed wire joins two of its nodes, another joins their twins. Linked groups never nest. This
  holds of any patch with nothing linked, and every edit keeps it so.
- **Joining and leaving.** A linked reuse of a group that's there, if it's accepted, puts the copy
  in that group's family, and nothing else links a group. A group leaves when it's unlinked,
  ungrouped or removed, and otherwise only if it's the last. Any group that's there or remembered
  can be unlinked.
- **Accepted wires.** No input has two, no chain of them forms a loop, and each joins an output to
  an input of the same type.
- **Sending a wire.** It's kept unless there's no room for it and the twins that it would place, and
  no wire that's there changes. It's placed just if its ends exist, its types agree, it closes no
  loop together with any twins, and each input that it competes for is free. Otherwise its reason is
  true at that moment, and is the first that applies in the order that NOTES.md gives.
- **No wire appears unasked.** A new wire is the one that was sent, a twin of one that was sent or
  chosen, or part of a `reuse`. A twin has the same author. A `reuse` only wires into the nodes that
  it adds, and only a linked one may wire them from older nodes.
- **Keeping a wire.** Every wire is either accepted or has a reason. Only a `disconnect` of it or a
  twin, or a `clear_unplaced`, by its author or the tutor, takes it out of the patch. A `disconnect`
  leaves no twin behind. Only the tutor's choice, or the removal of one of its nodes, places it
  later, unplaces it or changes its reason.
- **Clearing.** It deletes just the wires that aren't placed, aren't waiting for the tutor and that
  its caller could disconnect, and says how many. It's always accepted, counts as a revision, and
  never changes the drawing.
- **The tutor's choice.** The tutor may choose any wire whose twins would fit, and nobody else may.
  It takes its input unless something other than a rival is wrong with it. The wires that held or
  were competing for any input that it competes for are then overruled, except its own twins. No
  other wire changes. A student's edit never places a waiting wire, and never unplaces one that
  isn't attached to a node of their own.
- **Late edits.** A wire's end that names a node stays on that node. One that names a group's port
  goes to the input or output behind it, even if the group has been ungrouped. Over any number of
  edits, a port's name never comes to mean anything else, and no id of a node, a wire or a group is
  used twice. A `set` that's accepted reaches the node that it names.
- **Renaming.** The port gets its new name and keeps its place, and every other port and group is as
  it was. No other edit renames a port. A port's earlier names reach it for as long as it lasts, and
  never pass to another port of its group.
- **Which names are free.** A renaming is accepted just if the port and its node are there, the name
  isn't taken, and there's room for any kept names that it adds. A name of the port's own is never
  taken. A name is taken if the group records it as another port's, or if it has the number of a
  removed port whose name wasn't kept. So `size_1` can be refused though no port ever had it (see
  NOTES.md). That no other unused name is taken is only tested.
- **Kept names.** No renaming or reuse takes a patch past 20,000, or further past it. Ungrouping a
  group that's there leaves at most 10,000 groups, nodes, ports and kept names remembered. Which
  names a group keeps, and that a reuse whose names fit isn't refused for them, are only tested.
- **Nodes and values.** A node belongs to whoever added or copied it, and its author and kind never
  change. `add_node` gives it the kind and values that were sent. After that, an input's value only
  changes by a `set` that names it, or by a plain `set` of a twin, which reaches it just if it isn't
  the node's own. A `set` only changes `own` for the node and inputs that it names. What other edits
  do to `own` is only tested.
- **How long a port works.** It lasts until its node is removed, or its group is removed or
  forgotten. Only ungrouping forgets groups, and only near the limit: it forgets none while there's
  room for that group, its ports, its kept names and every grouped node in the patch.
- **Removing.** Only a node's author or the tutor can make it go. It goes just when they remove it,
  one of its twins, or a group that holds either. But removing a whole linked group spares the rest
  of its family. Removing a group takes no other groups than those inside it.
- **Showing a patch.** Groups form a tree at most 8 deep, every placed wire has a port on each
  boundary that it crosses, and every port stands for an input or output that exists. The route
  that's found for a wire has its port on each of those boundaries, and no others. Working out a
  patch's graph and shapes always ends, and never panics.

These are proved for every patch that's shown, in src/view.stet and src/drawing.stet:
- **Rivals.** Every wire is listed. A waiting wire is shown as `competing`, and its rival is the
  wire that holds its input. If that's free, an inner wire's is the lowest-numbered holder of a twin
  input, if any, and another has none. Any other rival is shown as it was recorded.
- **Names.** No group shows two ports with the same name, counting inputs and outputs together.
- **Counts.** No count is refused for being a fraction: computing a node only gives `bad_count` if
  one of its counts is below -0.499999. Any count from that to 1,000.499999 is rounded, and goes up
  just if its fraction is over .499999, though the node's list may still be too long. That the node
  then works as if given the whole number is only tested.
- **Sizes.** No shape is drawn with a negative size. Making a shape fails just if its radius, size
  or width is a millionth or more below zero, and otherwise it has that size, or 0 if that's more.

These are proved for every route:
- A saved patch only opens in the name of one of its members, and as tutor only in its tutor's. What
  someone gets by opening a patch doesn't depend on any patch that they aren't a member of.
- Only members edit a patch, only its tutor creates or deletes it, and only its tutor changes who
  else is in it.

It's also proved that once the store has accepted an edit, its handler doesn't return a refusal.

The proofs have these limits:
- They take the catalog in src/kinds.stet and the limits from the code, and take the server
  library's word for storing rows. They don't cover running out of memory or time.
- Apart from those on staying in step, they take from src/families.stet what makes a wire inner, and
  two nodes or wires twins. The model checks that.
- They don't cover what a route passes on. That it opens and edits a patch in its own caller's name,
  applies the edit that was sent and saves the result is only tested. So is hiding a patch's list of
  members from outsiders.
- Of what you're shown, they only cover what's listed under "every patch that's shown". That the
  nodes, groups, ports and shapes in a reply are the patch's own, in order, is only tested.
- They say nothing of an edit that panics, which saves nothing. Nor do they say when `add_node`,
  `set`, `disconnect`, `group`, `reuse` or a removal has to be accepted.

On every change, the program checks the quotas on patches and members, and that deleting an account
deletes no patch that has another member. The store also tests the rules about a single patch's
wires, groups and ports each time that it saves one or reads one back, but not that its families are
in step. That each twin or copy of a wire can be placed is checked on every call, and an edit would
panic and save nothing if one couldn't.

The following are only tested:
- Which edits are refused, and why. What a new group takes in, where a late edit's node or group
  ends up, and what `reuse` copies, including the wires that enter a linked copy. Random mixes of
  all 13 edits, from the tutor and two students and often late, are compared with a model whose
  wires and drawing know of no groups but linked ones.
- The ids that twins get, which group a new twin is directly in, that only a linked copy inherits
  `own`, and the `family`, `twin` and `own` that are shown.
- The names that a copy's ports and new ports get, and that the names of ports which were removed
  before there was renaming are taken.
- The limits on nodes, wires, groups, lists and shapes, and that the oldest ungrouped groups are the
  ones forgotten.
- What each kind of node computes. Mixes are compared with exact arithmetic, and every kind that has
  an output is tried with negative zeros.
- The JSON and SVG that are sent, including `via`, the reasons that have no rival, and the pages of
  `GET /patches`.
- Who counts as a patch's other member, and that their tutor gets `has_students`, even in a race.
- That no whole reply tells an outsider of a patch, and that no acknowledged edit is lost to a race,
  a crash or a failing disk.
