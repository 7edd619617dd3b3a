# Workshop Patch Graph

An HTTP service where students jointly wire a graph of pattern-making nodes, called a *patch*. It
merges their edits, follows late ones into and out of groups, and returns the graph with the shapes
that it draws. A wire that can't be placed is kept with its reason, and the tutor decides between
wires that compete for an input.

## Running it

    stet build && tmp/main

It listens on `HOST` and `PORT` (127.0.0.1:8080), and saves in the folder `DATA` (data/). This draws
a ring of circles, with a wire that's sent after its target has been folded into a group:

    url=127.0.0.1:8080
    token=$(curl -s $url/join --json '{"name":"tess","password":"a long password"}' | sed 's/.*"token":"\([^"]*\)".*/\1/')
    call() { curl -s -H "Authorization: Bearer $token" "$@"; echo; }
    patch=$url/patches/$(call $url/patches --json '{"title":"Rings"}' | cut -d'"' -f4)

    call $patch/edits --json '{"op":"add_node","kind":"ring","values":{"count":{"number":6}}}'
    call $patch/edits --json '{"op":"add_node","kind":"circle","values":{"color":{"color":"teal"}}}'
    call $patch/edits --json '{"op":"group","name":"dot","nodes":[2]}'
    call $patch/edits --json '{"op":"connect","from":{"node":1,"port":"out"},"to":{"node":2,"port":"center"}}'
    call $patch/drawing.svg

The group gains the port `center_1`, and the wire has `"via":[{"group":1,"port":"center_1"}]`.

## Routes

| Route | What it does |
|-|-|
| `POST /join`, `POST /login` | Takes `name` and `password`, and returns a `token` |
| `POST /logout`, `DELETE /me` | Ends the session, or deletes the account |
| `GET /kinds` | Lists the kinds of node, with their inputs, defaults and output. It needs no token |
| `POST /patches` | Creates a patch with a `title`. You're its tutor |
| `GET /patches` | Lists your patches. For more, pass its `next` as `?from=` |
| `GET /patches/:id` | Returns `title`, `revision`, `nodes`, `groups`, `wires`, `unplaced`, `shapes` and `faults` |
| `GET /patches/:id/drawing.svg` | Draws the shapes from -500 to 500, with y running down |
| `POST /patches/:id/edits` | Merges one edit, and returns its `result` and the whole `patch` |
| `DELETE /patches/:id` | Deletes the patch (tutor) |
| `GET`, `POST /patches/:id/members` | Lists the members, or adds a student by `name` (tutor) |
| `DELETE /patches/:id/members/:member` | Removes a student, by id (the tutor, or that student) |

A refusal is `{"error": code, "message": text}`. Send an `idempotency-key` header with a write, so
that it's safe to retry.

## Edits

An edit names things by id and needs no revision, so one made from an old view still applies.

| `op` | Fields | What it does |
|-|-|-|
| `add_node` | `kind`, and optionally `values` and `group` | Adds a node |
| `set` | `node`, `values` | Sets the values that these inputs use while they have no wire |
| `connect` | `from`, `to` | Adds a wire. An end is a `port` of a `node` or of a `group`. A node's output is `out` |
| `choose` | `wire` | Gives a wire its input, and overrules its rivals (tutor) |
| `group` | `name`, and `nodes` or `groups` or both | Folds them into a new group |
| `ungroup` | `group` | Removes its boundary. Late edits may still name it and its ports |
| `reuse` | `group` | Adds a copy beside it, with the same ports and inner wires |
| `disconnect` | `wire` | Deletes a wire, placed or not (its author or the tutor) |
| `remove_node` | `node` | Removes it, and keeps its wires as unplaced (its author or the tutor) |
| `remove_group` | `group` | Removes it with all of its nodes, if you may remove each |

A value is `{"number":2.5}`, `{"point":{"x":1,"y":2}}` or `{"color":"#ff8800"}`, with any CSS color.

A wire that isn't placed still gets 200, with a `problem` whose `reason` is `wrong_type`,
`makes_loop`, `competing`, `duplicate`, `no_such_node`, `no_such_input`, `no_such_output`,
`no_such_group` or `no_such_port`. Later that may become `overruled` or `node_removed`.

Every wire carries a list. A node runs once for each item of its longest input, and shorter inputs
start over. Angles are in degrees. Saturation, lightness and a mix's amount are held to 0 to 1. A node
that can't be computed gives nothing, and is listed in `faults` as `bad_count`, `list_too_long`,
`overflow`, `negative_size` or `too_many_shapes`.

A tutor may have 100 patches. A patch may have 200 members, 500 nodes, 500 groups nested 8 deep,
2,000 wires counting unplaced ones, 1,000 items in a list and 10,000 shapes. An edit of a patch at
those limits takes about 0.1 s.

## What's proved and what's tested

Proved, for every patch and every edit:
- Grouping and ungrouping leave the nodes, the wires and the computed drawing exactly as they were.
- No input has two accepted wires, no chain of them forms a loop, and each joins an output to an
  input of the same type, as the catalog gives them.
- Every wire is either accepted or has a reason. One that's sent is kept unless the patch is full,
  an end that names a node stays on that node, and only a `disconnect` by its author or the tutor
  takes it out of the patch.
- A student's edit never places a waiting wire, and never unplaces one that isn't attached to a node
  of their own.
- A saved patch is only opened for a member of it, and as tutor only for its tutor.

Checked on every change: only members edit a patch, only its tutor deletes it or changes who else
is in it, and the quotas on patches and members hold.

Only tested:
- That a good wire is accepted, that a reason is the right one, and what `choose` does. Random mixes
  of late edits are compared with a model that has no groups.
- Creating ports, following a group's port to its node, where a late edit's node or group ends up,
  and what `reuse` copies.
- What each kind of node computes, and the JSON and SVG that are sent.
- That the routes pass on the right caller, keep workshops apart, and lose no acknowledged edit to a
  race, a crash or a failing disk.
