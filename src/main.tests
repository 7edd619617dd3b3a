// These tests run the real server on a simulated network, disk and clock.
import json
import tasks
import server/access_test { Customer }
import server/request_search
import server/scenarios { Reply, TestClient, anonymous, as_user, day, kill, start, wait }
import server/two_worlds
import ./helpers {
  add_node, at, clear_unplaced, connect, disconnect, flower_edits, linked_reuse, rename_port,
  size_petals,
}

fn with_server(scenario: fn()) { scenarios.run(main, scenario) }

fn sign_up(name: Str) -> TestClient {
  as_user(name).with_login(anonymous().post("/join", "name={name}&password={name}+password", :form))
}

fn log_in(name: Str) -> TestClient {
  as_user(name)
    .with_login(anonymous().post("/login", "name={name}&password={name}+password", :form))
}

test "a patch is created once for each idempotency key, even across a crash" with scenarios {
  with_server(() => {
    tess = sign_up("tess").with_header("idempotency-key", "k")
    first = tess.post("/patches", `{"title":"Rings"}`)
    expect first.status() == 201
    kill()
    start([])
    expect tess.post("/patches", `{"title":"Rings"}`).text_at("id") == first.text_at("id")
  })
}

test "anyone can read the catalog of nodes" with scenarios {
  with_server(() => {
    expect anonymous().get("/kinds").json_at("kinds.0")
      == `{"kind":"number","inputs":[{"name":"value","type":"number","default":{"number":0}}],"output":"number"}`
  })
}

// A patch with its tutor, Tess, and two students.
type Workshop { path: Text, tess: TestClient, ann: TestClient, bo: TestClient }

fn open_workshop() -> Workshop {
  (tess, ann, bo) = (sign_up("tess"), sign_up("ann"), sign_up("bo"))
  id = tess.post("/patches", `{"title":"Rings"}`).text_at("id")
  for name in ["ann", "bo"] { _ = add_student(tess, "/patches/{id}", name) }
  Workshop { path: "/patches/{id}", tess, ann, bo }
}

// Returns the path of their seat.
fn add_student(tutor: TestClient, path: Str, name: Str) -> Text {
  id = tutor.post("{path}/members", json.object().put("name", name).finish()).text_at("id")
  "{path}/members/{id}"
}

test "a student sees a patch from when the tutor adds them until they go" with scenarios {
  with_server(() => {
    Workshop { path, tess, ann, .. } = open_workshop()
    eve = sign_up("eve")
    expect eve.get(path).status() == 404
    expect ann.post("{path}/members", `{"name":"eve"}`).status() == 403
    expect tess.post("{path}/members", `{"name":"nobody"}`).status() == 404

    seat = add_student(tess, path, "eve")
    expect eve.get(path).text_at("title") == "Rings"
    expect eve.get("/patches").text_at("patches.0.role") == "student"
    expect eve.get("{path}/members").int_at("members.size") == 4
    expect ann.delete(seat).status() == 403
    expect eve.delete(seat).status() == 204
    expect eve.get(path).status() == 404 and eve.get("/patches").int_at("patches.size") == 0
  })
}

test "the tutor can't leave a patch, and only they can delete it" with scenarios {
  with_server(() => {
    Workshop { path, tess, ann, .. } = open_workshop()
    expect tess.delete(add_student(tess, path, "tess")).status() == 409
    expect ann.delete(path).status() == 403
    expect tess.delete(path).status() == 204
    expect ann.get(path).status() == 404 and ann.get("/patches").int_at("patches.size") == 0
  })
}

test "the pages of a member's patches list each of them once, and nobody else's" with scenarios {
  with_server(() => {
    Workshop { path, ann, bo, .. } = open_workshop()
    var expected: List<Text> = [path]
    for _ in 0..51 {
      expected.push("/patches/{ann.post("/patches", `{"title":"Mine"}`).text_at("id")}")
      expect bo.post("/patches", `{"title":"Bo's"}`).status() == 201
    }

    first = ann.get("/patches")
    second = ann.get("/patches?from={first.text_at("next").percent_encode()}")
    expect first.int_at("patches.size") == 50 and second.json_at("next") == "null"
    expect (paths_in(first) + paths_in(second)).sorted() == expected.sorted()

    // Someone else's cursor doesn't open their list.
    expect paths_in(sign_up("eve").get("/patches?from={first.text_at("next").percent_encode()}"))
      .is_empty()
  })
}

fn paths_in(page: Reply) -> List<Text> {
  List.filled_by(page.int_at("patches.size"), at => "/patches/{page.text_at("patches.{at}.id")}")
}

fn Workshop.send(self, client: TestClient, change: Str) -> Reply {
  client.post("{@path}/edits", change)
}

fn Workshop.add_nodes(self, kinds: [Str]) {
  for kind in kinds { expect @send(@ann, add_node(kind)).status() == 200 }
}

test "an edit returns the merged graph and its shapes, and they survive a crash" with scenarios {
  with_server(() => {
    shop = open_workshop()
    shop.add_nodes(["ring", "circle"])
    _ = shop.send(shop.bo, `{"op":"set","node":1,"values":{"count":{"number":3}}}`)
    placed = shop.send(shop.bo, connect(at(1), at(2, "center")))
    expect placed.json_at("result") == `{"wire":1}` and placed.int_at("patch.shapes.size") == 3
    expect placed.json_at("patch.shapes.0")
      == `{"shape":"circle","node":2,"center":{"x":100,"y":0},"radius":10,"color":"#000000"}`

    kept = shop.send(shop.ann, connect(at(1), at(2, "radius")))
    reason = `{"reason":"wrong_type","gives":"point","takes":"number"}`
    expect kept.json_at("result.problem") == reason
    expect kept.json_at("patch.unplaced.0.problem") == reason

    kill()
    start([])
    expect shop.tess.get(shop.path).body == kept.json_at("patch")
    picture = shop.tess.get("{shop.path}/drawing.svg")
    expect picture.header("content-type") == "image/svg+xml; charset=utf-8"
      and picture.body.count("<circle") == 3
  })
}

test "a radius just below zero is drawn as 0, and shown as it was sent" with scenarios {
  with_server(() => {
    shop = open_workshop()
    shop.add_nodes(["circle"])
    drawn = shop.send(shop.ann, `{"op":"set","node":1,"values":{"radius":{"number":-0.0000001}}}`)
    expect drawn.json_at("patch.faults") == "[]" and drawn.json_at("patch.shapes.0.radius") == "0"
    expect drawn.json_at("patch.nodes.0.values.radius.number").to_float() == -0.0000001
    expect shop.bo.get("{shop.path}/drawing.svg").contains(`r="0"`)

    lower = shop.send(shop.ann, `{"op":"set","node":1,"values":{"radius":{"number":-0.00001}}}`)
    expect lower.json_at("patch.faults") == `[{"node":1,"reason":"negative_size"}]`
  })
}

test "a refused edit says why, and changes nothing" with scenarios {
  with_server(() => {
    shop = open_workshop()
    refused =
      shop.send(shop.ann, `{"op":"add_node","kind":"ring","values":{"count":{"color":"red"}}}`)
    expect refused.status() == 400 and refused.text_at("error") == "wrong_type"
    expect shop.send(shop.ann, add_node("teapot")).status() == 400
    for end in [`{"port":"out"}`, `{"node":1,"group":1,"port":"out"}`] {
      expect shop.send(shop.ann, "\{\"op\":\"connect\",\"from\":{end},\"to\":{end}}").status()
        == 400
    }

    expect shop.send(sign_up("eve"), add_node("ring")).status() == 404
    expect shop.ann.get(shop.path).int_at("revision") == 0
  })
}

fn add_circle(color: Str) -> Text {
  values = json.object().object("color", json.object().put("color", color))
  json.object().put("op", "add_node").put("kind", "circle").object("values", values).finish()
}

test "a color can't be relative, or have a comment in it or spaces around it" with scenarios {
  with_server(() => {
    shop = open_workshop()
    green = shop.send(shop.ann, add_circle("hsl(120 100% 25%)"))
    expect green.text_at("patch.shapes.0.color") == "#008000"
    for color in ["rgb(from red r g b)", "red/**/", " red", "red "] {
      expect shop.send(shop.ann, add_circle(color)).status() == 400
    }

    expect shop.ann.get(shop.path).int_at("revision") == 1
  })
}

test "a title has 1 to 200 bytes, and a group's name up to 64" with scenarios {
  with_server(() => {
    shop = open_workshop()
    for (title, status) in [("é".repeat(100), 201), ("é".repeat(100) + "x", 400), (Text(""), 400)] {
      expect shop.tess.post("/patches", json.object().put("title", title).finish()).status()
        == status
    }

    shop.add_nodes(["circle"])
    for (name, status) in [("é".repeat(32), 200), ("é".repeat(32) + "x", 400)] {
      grouping = json.object().put("op", "group").put("name", name).put("nodes", [1])
      expect shop.send(shop.ann, grouping.finish()).status() == status
    }
  })
}

test "the tutor decides between competing wires" with scenarios {
  with_server(() => {
    shop = open_workshop()
    shop.add_nodes(["ring", "grid", "circle"])
    _ = shop.send(shop.ann, connect(at(1), at(3, "center")))
    waiting = shop.send(shop.bo, connect(at(2), at(3, "center")))
    expect waiting.json_at("result.problem") == `{"reason":"competing","rival":1}`
    expect waiting.int_at("patch.shapes.size") == 12

    expect shop.send(shop.bo, `{"op":"choose","wire":2}`).status() == 403
    chosen = shop.send(shop.tess, `{"op":"choose","wire":2}`)
    expect chosen.int_at("patch.shapes.size") == 25
    expect chosen.json_at("patch.unplaced.0.problem") == `{"reason":"overruled","rival":2}`
  })
}

test "a waiting wire's rival is whichever wire holds its input now" with scenarios {
  withdrawal = each(`{"op":"disconnect","wire":1}`, `{"op":"remove_node","node":1}`)
  with_server(() => {
    shop = open_workshop()
    shop.add_nodes(["number", "number", "number", "circle"])
    _ = shop.send(shop.ann, connect(at(1), at(4, "radius")))
    _ = shop.send(shop.bo, connect(at(2), at(4, "radius")))
    _ = shop.send(shop.ann, withdrawal)
    expect shop.problem_of(2) == `{"reason":"competing"}`

    expect shop.send(shop.ann, connect(at(3), at(4, "radius"))).json_at("result") == `{"wire":3}`
    expect shop.problem_of(2) == `{"reason":"competing","rival":3}`

    // An overruled wire's rival records what happened, so it outlasts that wire.
    expect shop.send(shop.tess, `{"op":"choose","wire":2}`).json_at("result") == `{"wire":2}`
    expect shop.problem_of(3) == `{"reason":"overruled","rival":2}`
    expect shop.send(shop.bo, `{"op":"disconnect","wire":2}`).status() == 200
    expect shop.problem_of(3) == `{"reason":"overruled","rival":2}`
  })
}

test "a retry gets the result that it had, with the patch as it is now" with scenarios {
  with_server(() => {
    shop = open_workshop()
    shop.add_nodes(["number", "number", "number", "circle"])
    _ = shop.send(shop.ann, connect(at(1), at(4, "radius")))
    (bo, his_wire) = (shop.bo.with_header("idempotency-key", "k"), connect(at(2), at(4, "radius")))
    result = `{"wire":2,"problem":{"reason":"competing","rival":1}}`
    expect shop.send(bo, his_wire).json_at("result") == result
    _ = shop.send(shop.ann, disconnect(1))
    _ = shop.send(shop.ann, connect(at(3), at(4, "radius")))

    retry = shop.send(bo, his_wire)
    expect retry.json_at("result") == result and retry.int_at("patch.revision") == 8
    expect ids_at(retry, "patch.unplaced") == [2]
    expect retry.json_at("patch.unplaced.0.problem") == `{"reason":"competing","rival":3}`
  })
}

fn Workshop.problem_of(self, wire: Int) -> Text {
  shown = @tess.get(@path)
  at = ids_at(shown, "unplaced").find(wire) else panic("the wire isn't among the unplaced")
  shown.json_at("unplaced.{at}.problem")
}

// Ann's wire 1 holds a circle's radius, and Bo's wire 2 competes for it. Her wire 3 and his wire 4
// are of the wrong type, and his wire 5 is a duplicate.
fn cluttered_workshop() -> Workshop {
  shop = open_workshop()
  shop.add_nodes(["number", "number", "circle"])
  _ = shop.send(shop.ann, connect(at(1), at(3, "radius")))
  _ = shop.send(shop.bo, connect(at(2), at(3, "radius")))
  _ = shop.send(shop.ann, connect(at(1), at(3, "color")))
  _ = shop.send(shop.bo, connect(at(2), at(3, "color")))
  _ = shop.send(shop.bo, connect(at(1), at(3, "radius")))
  shop
}

fn ids_at(reply: Reply, list: Str) -> List<Int> {
  List.filled_by(reply.int_at("{list}.size"), at => reply.int_at("{list}.{at}.id"))
}

test "a student clears their own dead wires, and the tutor clears everyone's" with scenarios {
  with_server(() => {
    shop = cluttered_workshop()
    first = shop.send(shop.bo, clear_unplaced())
    expect first.json_at("result") == `{"cleared":2}` and ids_at(first, "patch.unplaced") == [2, 3]

    again = shop.send(shop.bo, clear_unplaced())
    expect again.json_at("result") == `{"cleared":0}`
    expect again.int_at("patch.revision") == first.int_at("patch.revision") + 1

    last = shop.send(shop.tess, clear_unplaced())
    expect last.json_at("result") == `{"cleared":1}`
    expect ids_at(last, "patch.wires") == [1] and ids_at(last, "patch.unplaced") == [2]
    expect last.text_at("patch.unplaced.0.problem.reason") == "competing"
  })
}

test "when several members clear at once, each dead wire is counted once" with scenarios {
  with_server(() => {
    shop = cluttered_workshop()
    replies = simulate(only: [], () => tasks.map_index(3, i => {
      shop.send([shop.ann, shop.bo, shop.tess][i], clear_unplaced())
    }))

    expect replies.sum(reply => reply.int_at("result.cleared")) == 3
    merged = shop.tess.get(shop.path)
    expect ids_at(merged, "wires") == [1] and ids_at(merged, "unplaced") == [2]
  })
}

test "wires sent at once never share an input or close a loop" with scenarios {
  with_server(() => {
    shop = open_workshop()
    shop.add_nodes(["add", "add", "add", "number", "number"])
    wires = [
      connect(at(1), at(2, "a")),
      connect(at(2), at(1, "a")),
      connect(at(4), at(3, "a")),
      connect(at(5), at(3, "a")),
    ]
    _ = simulate(only: [], () => tasks.map_index(4, i => {
      shop.send(if i % 2 == 0 { shop.ann } else { shop.bo }, wires[i])
    }))

    merged = shop.tess.get(shop.path)
    expect merged.int_at("wires.size") == 2 and merged.int_at("unplaced.size") == 2
    expect merged.contains("makes_loop") and merged.contains("competing")
  })
}

test "grouping, ungrouping and wiring at once draw the same, in any order" with scenarios {
  with_server(() => {
    shop = open_workshop()
    shop.add_nodes(["ring", "circle", "number"])
    _ = shop.send(shop.ann, connect(at(1), at(2, "center")))
    _ = shop.send(shop.ann, `{"op":"group","name":"dots","nodes":[2]}`)
    _ = shop.send(shop.ann, `{"op":"disconnect","wire":1}`)
    _ = shop.send(shop.ann, `{"op":"set","node":3,"values":{"value":{"number":7}}}`)
    changes = [
      (shop.ann, `{"op":"ungroup","group":1}`),
      (shop.tess, `{"op":"group","name":"flower","nodes":[1],"groups":[1]}`),
      (
        shop.bo,
        `{"op":"connect","from":{"node":1,"port":"out"},"to":{"group":1,"port":"center_1"}}`,
      ),
      (shop.bo, `{"op":"connect","from":{"node":3,"port":"out"},"to":{"node":2,"port":"radius"}}`),
    ]

    replies =
      simulate(only: [], () => tasks.map_index(4, i => shop.send(changes[i].0, changes[i].1)))
    expect replies.all(reply => reply.status() == 200)

    merged = shop.tess.get(shop.path)
    expect merged.int_at("shapes.size") == 12 and merged.int_at("shapes.0.radius") == 7
    expect merged.int_at("groups.size") == 1 and merged.int_at("unplaced.size") == 0
    expect merged.json_at("groups.0.inputs")
      == `[{"name":"radius_1","type":"number","inner":{"node":2,"port":"radius"}}]`
    expect merged.contains(`"via":[{"group":2,"port":"radius_1"}]`)
  })
}

// Ann has made a family of this many groups, each of two sums.
fn linked_workshop(groups: Int) -> Workshop {
  shop = open_workshop()
  shop.add_nodes(["add", "add"])
  _ = shop.send(shop.ann, `{"op":"group","name":"sums","nodes":[1,2]}`)
  for _ in 1..groups { expect shop.send(shop.ann, linked_reuse(1)).status() == 200 }
  shop
}

test "only what's linked shows a family, a twin or own inputs, which survive a crash"
    with scenarios {
  with_server(() => {
    shop = linked_workshop(2)
    shared = shop.send(shop.bo, `{"op":"set","node":3,"values":{"a":{"number":1}},"own":true}`)
    expect shared.json_at("patch.groups.1")
      == `{"id":2,"name":"sums","family":1,"inputs":[],"outputs":[]}`
    expect shared.contains(`"values":{"a":{"number":1}},"group":2,"twin":1,"own":["a"]}`)
    expect shared.body.count(`"own"`) == 1

    kill()
    start([])
    expect shop.tess.get(shop.path).body == shared.json_at("patch")
    _ = shop.send(shop.ann, `{"op":"group","name":"inner","nodes":[1]}`)
    nested = shop.send(shop.bo, `{"op":"reuse","group":3,"linked":true}`)
    expect nested.status() == 409 and nested.text_at("error") == "nested_link"

    apart = shop.send(shop.bo, `{"op":"unlink","group":1}`)
    expect apart.json_at("result") == "\{}"
    expect not [`"family"`, `"twin"`, `"own"`].any(field => apart.contains(field))
  })
}

test "a student who's only stopped by someone else's twin is told to unlink" with scenarios {
  with_server(() => {
    shop = open_workshop()
    shop.add_nodes(["ring", "circle"])
    _ = shop.send(shop.ann, connect(at(1), at(2, "center")))
    _ = shop.send(shop.ann, `{"op":"group","name":"dots","nodes":[1,2]}`)
    _ = shop.send(shop.bo, linked_reuse(1))
    removals = [`{"op":"disconnect","wire":1}`, `{"op":"remove_node","node":2}`]
    for removal in removals {
      refused = shop.send(shop.ann, removal)
      expect refused.status() == 403 and refused.text_at("error") == "not_author"
      expect refused.text_at("message").contains("someone else's twin")
      expect refused.text_at("message").contains("unlink")
    }

    his = shop.send(shop.ann, `{"op":"remove_node","node":4}`)
    expect his.status() == 403 and his.text_at("error") == "not_author"
    expect his.text_at("message") == "only its author or the tutor may remove that"

    _ = shop.send(shop.ann, `{"op":"unlink","group":1}`)
    for removal in removals { expect shop.send(shop.ann, removal).status() == 200 }
  })
}

test "a family stays in step when it's copied and edited at once, in any order" with scenarios {
  with_server(() => {
    shop = linked_workshop(2)
    changes = [
      (shop.tess, linked_reuse(1)),
      (shop.ann, connect(at(1), at(2, "a"))),
      (shop.bo, connect(at(4), at(3, "a"))),
      (shop.bo, Text(`{"op":"add_node","kind":"circle","group":2}`)),
      (shop.ann, Text(`{"op":"set","node":4,"values":{"b":{"number":7}}}`)),
    ]

    replies =
      simulate(only: [], () => tasks.map_index(5, i => shop.send(changes[i].0, changes[i].1)))
    expect replies.all(reply => reply.status() == 200)

    merged = shop.tess.get(shop.path)
    expect merged.int_at("nodes.size") == 9 and merged.int_at("shapes.size") == 3
    expect merged.int_at("wires.size") == 3 and merged.int_at("unplaced.size") == 1
    expect merged.contains("makes_loop") and merged.body.count(`"b":{"number":7}`) == 3
  })
}

// Group 1 holds a ring and a circle, whose radii are its inputs `radius_1` and `radius_2`.
fn flower_workshop() -> Workshop {
  shop = open_workshop()
  for change in flower_edits() + [size_petals()] {
    expect shop.send(shop.ann, change).status() == 200
  }

  shop
}

test "a port's new name and its earlier one survive a crash" with scenarios {
  with_server(() => {
    shop = flower_workshop()
    shapes = shop.tess.get(shop.path).json_at("shapes")
    renamed = shop.send(shop.bo, rename_port(1, "radius_1", "spread"))
    expect renamed.json_at("result") == "\{}" and renamed.int_at("patch.revision") == 8
    expect renamed.text_at("patch.groups.0.inputs.0.name") == "spread"
    expect renamed.json_at("patch.wires.1.via") == `[{"group":1,"port":"spread"}]`
    expect renamed.json_at("patch.shapes") == shapes

    kill()
    start([])
    expect shop.tess.get(shop.path).body == renamed.json_at("patch")
    for name in ["spread", "radius_1"] {
      taken = shop.send(shop.ann, rename_port(1, "radius_2", name))
      expect taken.status() == 409 and taken.text_at("error") == "name_taken"
    }
  })
}

test "a renaming needs a group, a port and a name of 1 to 64 bytes" with scenarios {
  with_server(() => {
    shop = flower_workshop()
    no_group = shop.send(shop.bo, rename_port(9, "radius_1", "spread"))
    expect no_group.status() == 404 and no_group.text_at("error") == "no_such_group"
    no_port = shop.send(shop.bo, rename_port(1, "width", "radius_2"))
    expect no_port.status() == 404 and no_port.text_at("error") == "no_such_port"
    for name in ["", "x".repeat(65), "é".repeat(33)] {
      expect shop.send(shop.bo, rename_port(1, "radius_1", name)).status() == 400
    }

    expect shop.tess.get(shop.path).int_at("revision") == 7
    expect shop.send(shop.bo, rename_port(1, "radius_1", "x".repeat(64))).status() == 200
  })
}

test "when ports are renamed and wired at once, each name reaches one node" with scenarios {
  with_server(() => {
    shop = flower_workshop()
    _ = shop.send(shop.ann, `{"op":"disconnect","wire":2}`)
    late_wire = `{"op":"connect","from":{"node":1,"port":"out"},"to":{"group":1,"port":"radius_1"}}`
    changes = [
      (shop.ann, rename_port(1, "radius_1", "spread")),
      (shop.bo, rename_port(1, "radius_2", "spread")),
      (shop.tess, rename_port(1, "radius_2", "radius_1")),
      (shop.bo, Text(late_wire)),
    ]

    replies =
      simulate(only: [], () => tasks.map_index(4, i => shop.send(changes[i].0, changes[i].1)))
    expect replies[..2].map(reply => reply.status()).sorted() == [200, 409]
    expect replies[2].status() == 409 and replies[3].json_at("result") == `{"wire":4}`

    merged = shop.tess.get(shop.path)
    expect merged.int_at("wires.2.to.node") == 2 and merged.body.count(`"name":"spread"`) == 1
  })
}

fn Workshop.send_wire_once(self, i: Int) -> Reply {
  @send(@ann.with_header("idempotency-key", "key-{i}"), connect(at(1), at(2, ["a", "b", "c"][i])))
}

test "whatever fails, an acknowledged wire is kept and a retry doesn't add it twice"
    with scenarios {
  with_server(() => {
    shop = open_workshop()
    shop.add_nodes(["number", "add"])
    replies = simulate(() => tasks.map_index(3, i => shop.send_wire_once(i)))

    saved = shop.ann.get(shop.path)
    for i, reply in replies {
      if reply.end is :status(200) { expect saved.contains("\"port\":\"{["a", "b", "c"][i]}\"") }
    }

    expect tasks.map_index(3, i => shop.send_wire_once(i)).all(reply => reply.status() == 200)
    merged = shop.ann.get(shop.path)
    expect merged.int_at("wires.size") == 2 and merged.int_at("unplaced.size") == 1
  })
}

test "an edit that races with its student's removal is refused only if it isn't saved"
    with scenarios {
  with_server(() => {
    shop = open_workshop()
    seat = add_student(shop.tess, shop.path, "ann")
    replies = simulate(only: [], () => tasks.map_index(3, i => {
      if i < 2 { shop.send(shop.ann, add_node("ring")) } else { shop.tess.delete(seat) }
    }))

    expect replies[..2].all(reply => reply.status() is 200 | 404) and replies[2].status() == 204
    expect shop.tess.get(shop.path).int_at("nodes.size")
      == replies.count(reply => reply.status() == 200)
  })
}

test "a student who retries a saved edit after losing the patch gets only its result"
    with scenarios {
  is_deleted = each(false, true)
  with_server(() => {
    shop = open_workshop()
    ann = shop.ann.with_header("idempotency-key", "k")
    expect shop.send(ann, add_node("ring")).int_at("patch.revision") == 1

    seat = add_student(shop.tess, shop.path, "ann")
    expect shop.tess.delete(if is_deleted { shop.path } else { seat }).status() == 204
    repeat = shop.send(ann, add_node("ring"))
    expect repeat.status() == 200 and repeat.body == `{"result":{"node":1}}`
  })
}

// A tutor can send these in order to a new patch. `word` is saved in it.
fn every_edit(word: Str) -> List<Text> {
  [
    add_node("number"),
    add_node("add"),
    connect(at(1), at(2, "a")),
    connect(at(1), at(2, word)),
    `{"op":"set","node":1,"values":{"value":{"number":3}}}`,
    `{"op":"choose","wire":1}`,
    `{"op":"disconnect","wire":1}`,
    add_node("add"),
    `{"op":"remove_node","node":3}`,
    `{"op":"group","name":"sum","nodes":[2]}`,
    `{"op":"add_node","kind":"circle","group":1,"values":{"center":{"point":{"x":1,"y":2}},"color":{"color":"red"}}}`,
    `{"op":"add_node","kind":"mix","values":{"a":{"color":"red"}}}`,
    `{"op":"add_node","kind":"distance","values":{"a":{"point":{"x":1,"y":2}}}}`,
    connect(at(1), at(2, "b")),
    `{"op":"connect","from":{"node":1,"port":"out"},"to":{"group":1,"port":"b_1"}}`,
    `{"op":"reuse","group":1}`,
    rename_port(1, "b_1", word),
    `{"op":"remove_group","group":2}`,
    `{"op":"group","name":"outer","groups":[1]}`,
    `{"op":"ungroup","group":3}`,
    `{"op":"reuse","group":1,"linked":true}`,
    `{"op":"reuse","group":1,"linked":true}`,
    `{"op":"unlink","group":5}`,
    clear_unplaced(),
    connect(at(1), at(2, word)),
  ]
}

test "an outsider can't make any sort of edit" with scenarios {
  with_server(() => {
    (shop, eve) = (open_workshop(), sign_up("eve"))
    for revision, change in every_edit("word") {
      expect shop.send(eve, change).status() == 404
      expect shop.send(shop.tess, change).int_at("patch.revision") == revision + 1
    }
  })
}

test "a student's work outlasts their account, and the last doesn't hold up their tutor"
    with scenarios {
  with_server(() => {
    shop = open_workshop()
    shop.add_nodes(["circle"])
    expect shop.ann.delete("/me").status() == 204
    wait(10m)
    expect shop.bo.get(shop.path).int_at("shapes.size") == 1
    expect shop.bo.get("{shop.path}/members").int_at("members.size") == 2

    expect_has_students(shop.tess.call("DELETE", "/me", `{"password":"tess password"}`))
    tess = log_in("tess")
    expect log_in("bo").delete("/me").status() == 204
    expect tess.delete("/me").status() == 204
  })
}

fn expect_has_students(reply: Reply) {
  expect reply.status() == 409 and reply.text_at("error") == "has_students"
  expect reply.text_at("message").contains("delete those patches or remove their students first")
}

test "a tutor can't delete their account until their last student has gone" with scenarios {
  with_server(() => {
    shop = open_workshop()
    shop.add_nodes(["circle"])
    expect_has_students(shop.tess.delete("/me"))
    expect shop.tess.get(shop.path).status() == 200
    expect shop.ann.get(shop.path).int_at("shapes.size") == 1
    kill()
    start([])
    expect shop.ann.get(shop.path).int_at("shapes.size") == 1

    expect shop.bo.delete("/me").status() == 204
    expect_has_students(shop.tess.delete("/me"))
    expect shop.tess.delete(add_student(shop.tess, shop.path, "ann")).status() == 204
    expect shop.tess.delete("/me").status() == 204
    expect shop.tess.get(shop.path).status() == 401
  })
}

test "a tutor who's refused keeps even their patches that have no students" with scenarios {
  with_server(() => {
    Workshop { path, tess, .. } = open_workshop()
    expect tess.post("/patches", `{"title":"Alone"}`).status() == 201
    expect_has_students(tess.delete("/me"))

    // By now she'd need her password, but it wouldn't help.
    wait(day)
    expect_has_students(tess.delete("/me"))
    expect tess.get("/patches").int_at("patches.size") == 2
    expect tess.delete(path).status() == 204
    expect log_in("tess").delete("/me").status() == 204
  })
}

test "whoever comes and goes at once, a tutor's account only goes if no student is left"
    with scenarios {
  with_server(() => {
    Workshop { path, tess, ann, bo } = open_workshop()
    (eve, seat) = (sign_up("eve"), add_student(tess, path, "bo"))
    replies = simulate(only: [], () => tasks.map_index(4, i => match i {
      0 => ann.delete("/me")
      1 => bo.delete(seat)
      2 => tess.delete("/me")
      else => tess.post("{path}/members", `{"name":"eve"}`)
    }))

    wait(1s)
    expect replies[0].status() == 204 and replies[1].status() == 204
    if replies[2].status() != 204 { expect_has_students(replies[2]) }
    expect [replies[2], replies[3], eve.get(path)].map(it => it.status()) is [204, 401, 404]
      | [409, 200, 200]
  })
}

test "a student who's added as their tutor leaves gets the patch, or isn't added" with scenarios {
  leaves_at = each(0, 1)
  with_server(() => {
    (tess, eve) = (sign_up("tess"), sign_up("eve"))
    path = "/patches/{tess.post("/patches", `{"title":"Rings"}`).text_at("id")}"
    replies = simulate(only: [], () => tasks.map_index(2, i => {
      if i == leaves_at {
        tess.delete("/me")
      } else {
        tess.post("{path}/members", `{"name":"eve"}`)
      }
    }))

    wait(1s)
    statuses = [replies[leaves_at], replies[1 - leaves_at], eve.get(path)].map(it => it.status())
    expect statuses is [204, 401, 404] | [409, 200, 200]
  })
}

fn set_up_workshop(name: Str) -> Customer {
  (tutor, spare) = (sign_up(name), log_in(name))
  (student, leaver) = (sign_up("{name}_student"), sign_up("{name}_leaver"))
  id = tutor.post("/patches", json.object().put("title", name).finish()).text_at("id")
  _ = add_student(tutor, "/patches/{id}", "{name}_student")
  seat = add_student(tutor, "/patches/{id}", "{name}_leaver")
  for change in every_edit(name) {
    expect tutor.post("/patches/{id}/edits", change).status() == 200
  }

  Customer {
    people: [tutor, student],
    leavers: [
      (spare, spare.new_request("POST", "/logout", "")),
      (leaver, tutor.new_request("DELETE", seat, "")),
    ],
  }
}

// This reports that one of the cases of `edits` never worked, and no set-up can cure that. The
// set-up sends all 13. But the test also makes up an edit of each case from its required fields
// alone, and only those count. Four are rightly refused: a `connect` whose ends name no node, a
// `group` of nothing, and a `set` or a `rename_port` with a made-up name for its input or port.
// The test does copy the set-up's edits of those four, and "an outsider can't make any sort of
// edit" tries every case.
test "each route keeps workshops apart" with scenarios {
  set_time_limit(5m)

  // A tutor may add any member by name, including one who's in another workshop too.
  access_test.run(with_server, set_up_workshop, [
    :shared("GET /kinds"),
    :shared_input("POST /patches/:id/members", "name"),
  ])
}

test "no sequence of requests breaks a rule" (seed: request_search.Seed) with scenarios {
  set_time_limit(5m)
  request_search.run(with_server, seed, set_up_workshop)
}

test "an outsider can't tell that a patch exists" with scenarios {
  two_worlds.run(with_server, worlds => {
    (tess, eve) = (set_up_workshop("tess").people[0], set_up_workshop("eve").people[0])
    _ = worlds.secretly(
      owner: tess,
      outsiders: [eve, anonymous()],
      () => tess.post("/patches", `{"title":"Rings"}`),
    )
  })
}

test "an old session needs the password to delete the account" with scenarios {
  with_server(() => {
    ann = sign_up("ann")
    wait(day)
    expect ann.delete("/me").status() == 403
    expect ann.call("DELETE", "/me", `{"password":"not her password"}`).status() == 403
    expect ann.call("DELETE", "/me", `{"password":"ann password"}`).status() == 204
  })
}
