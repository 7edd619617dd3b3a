// Tries the built server, for what a simulation can't show: real sockets and files, and speed. It's
// run in an empty folder, with the program's path in PROGRAM, a free port in PORT, and its address
// in URL.
import exec
import json { Json }
import settings
import unix
import web

data Login is Json { name: Text, password: Text }
data Joined is Json { token: Text }
data Summary is Json { id: Text }
data Patch is Json { shapes: List<json.RawJson>, wires: json.RawJson, unplaced: json.RawJson }

// Starts the server, and waits until it says that it's ready.
fn start() -> exec.Child {
  program = settings.program("PROGRAM") else panic("PROGRAM isn't set")
  options = exec.Start { output: :pipe, error: :inherit, overrides: exec.any_environment() }
  :started(server) = exec.start(program, options) else panic("the server didn't start")
  if Exec.stream(server, :output)?.next() is none { panic("the server didn't start") }
  server
}

type Session { api: read web.Client, patch: Url }

fn Session.send(self, change: json.Whole) { _ = @api.post("{@patch}/edits", :json(change)) }

fn Session.is_refused(self, change: json.Whole, code: Str) -> Bool {
  sent = @api.send("{@patch}/edits", web.Request { method: "POST", body: :json(change) })
  sent is :response(reply) and reply.status == 409 and reply.body.contains(code)
}

fn Session.shown(self) -> json.Doc { json.parse(@api.get(@patch).body) }

fn Session.add_node(self, kind: Str) {
  @send(json.object().put("op", "add_node").put("kind", kind).finish())
}

fn Session.connect(self, from: Int, to: Int, input: Str) {
  @send(
    json.object()
      .put("op", "connect")
      .object("from", json.object().put("node", from).put("port", "out"))
      .object("to", json.object().put("node", to).put("port", input))
      .finish()
  )
}

fn Session.group(self, nodes: List<Int>) {
  @send(json.object().put("op", "group").put("name", "g").put("nodes", nodes).finish())
}

// Builds a patch that's at its limits on nodes, wires, depth, lists and shapes. Node 1 feeds every
// input of 489 colors, out through 8 groups and in through 8 more, and 10 lines draw with them.
fn Session.fill(self) {
  @send(`{"op":"add_node","kind":"range","values":{"count":{"number":1}}}`)
  for _ in 2..=490 { @add_node("color") }
  for _ in 491..=500 { @add_node("line") }
  for color in 2..=490 {
    for input in ["hue", "saturation", "lightness"] { @connect(1, color, input) }
  }

  for line in 491..=500 { @connect(line - 10, line, "color") }
  for _ in 489 * 3 + 10..2_000 { @connect(1, 2, "x".repeat(64)) }
  for _ in 0..8 {
    @group([1])
    @group(List.filled_by(489, i => i + 2))
  }

  @send(`{"op":"set","node":1,"values":{"count":{"number":1000}}}`)
}

// Makes the largest family of two sums, and wires all of it with one edit.
fn Session.fill_with_twins(self) {
  for _ in 0..2 { @add_node("add") }
  @group([1, 2])
  for _ in 0..248 { @send(`{"op":"reuse","group":1,"linked":true}`) }

  before = @shown()
  if not @is_refused(`{"op":"add_node","kind":"add","group":1}`, "too_many_nodes") {
    panic("a node's twins were let past the limit")
  }

  @connect(1, 2, "a")
  after = @shown()
  if after.at("revision").int() != before.at("revision").int() + 1
      or after.at("nodes").items().count() != 498
      or after.at("wires").items().count() != 249 {
    panic("the family wasn't wired in one revision")
  }
}

// Leaves 20,400 kept names, which is over the limit. They're those of 600 removed ports in each of
// the groups 3, 5, … 69, which are copies of group 2.
fn Session.fill_with_names(self) {
  @add_node("number")
  for color in 2..=201 {
    @add_node("color")
    for input in ["hue", "saturation", "lightness"] { @connect(1, color, input) }
  }

  @group(List.filled_by(200, i => i + 2))
  @send(`{"op":"group","name":"outer","groups":[1]}`)
  for inner in 4..=70 by 2 {
    @send(`{"op":"reuse","group":2}`)
    @send(json.object().put("op", "remove_group").put("group", inner).finish())
  }
}

fn main() {
  url = settings.url("URL") else panic("URL isn't set")
  var api = web.Client { site: web.site(url) }, server = start()
  login = Login { name: "tess", password: "a long password" }
  token = api.post_json<Joined>("/join", json.encode(login)).token
  api.auth = web.bearer_from_secret(copy token, url)
  id = api.post_json<Summary>("/patches", `{"title":"Full"}`).id
  session = Session { api, patch: "/patches/{id}" }
  session.fill()

  // Group 16 has a port for each input of the colors.
  session.send(`{"op":"rename_port","group":16,"port":"lightness_1467","name":"glow"}`)
  before = session.api.get_json<Patch>(session.patch)
  if not before.wires.text().contains(`"glow"`) { panic("the port wasn't renamed") }
  if before.shapes.size != 10_000 { panic("the drawing isn't whole") }

  linked_id = api.post_json<Summary>("/patches", `{"title":"Linked"}`).id
  linked = Session { api, patch: "/patches/{linked_id}" }
  linked.fill_with_twins()

  named_id = api.post_json<Summary>("/patches", `{"title":"Named"}`).id
  named = Session { api, patch: "/patches/{named_id}" }
  named.fill_with_names()

  // The patches are really on the disk.
  _ = exec.stop(server, :kill, 0s)
  server = start()
  if session.api.get_json<Patch>(session.patch) != before { panic("the patch is lost") }

  began = Clock.monotonic()
  session.send(`{"op":"ungroup","group":2}`)
  Console.print("an edit of the largest patch took {Clock.monotonic() - began}")

  // Clearing its dead wires makes room for another, which competes for a line's color.
  session.send(`{"op":"clear_unplaced"}`)
  session.connect(2, 500, "color")
  if session.api.get_json<Patch>(session.patch).shapes != before.shapes {
    panic("the drawing changed")
  }

  _ = session.api.get("{session.patch}/drawing.svg")

  linked.send(`{"op":"set","node":498,"values":{"b":{"number":7}}}`)
  if linked.shown().at("nodes").json().count(`"b":{"number":7}`) != 249 {
    panic("a set didn't reach every twin")
  }

  renaming: json.Whole = `{"op":"rename_port","group":2,"port":"hue_1","name":"tint"}`
  if not named.is_refused(renaming, "too_many_names") { panic("a name was let past the limit") }
  named.send(`{"op":"remove_group","group":3}`)
  named.send(renaming)

  // On Windows, :term is a kill.
  stopped = exec.stop(server, :term, 10s)
  if stopped is not :exited(0) and Process.system() is not :windows {
    panic("the server didn't stop cleanly")
  }
}
