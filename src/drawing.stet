// Computes a circuit's shapes. Every wire carries a list. A node runs once for each item of its
// longest input, and shorter inputs start over, so a ring of points and two colors make a ring of
// circles in alternating colors.
import colors { Color }
import json { Json }
import random
import ./circuit { Circuit, Node, Terminal }
import ./ids { NodeId }
import ./kinds { Kind }
import ./values { Number, Point, Value }

const max_list = 1_000
const max_shapes = 10_000

// Floats seldom land exactly on a number. So a size that's less than this below zero is drawn as 0,
// and a count that's less than this from a half is taken for that half. The claims below
// write these margins and `max_list` out on purpose, so that a slip in a constant fails a proof.
const margin = 0.000001
const almost_half = 0.5 - margin

pub type Length = Number where it >= 0

pub type Shape = circle(Circle) | square(Square) | line(Line)
pub data Circle { node: NodeId, center: Point, radius: Length, color: Color }
pub data Square { node: NodeId, center: Point, size: Length, angle: Number, color: Color }
pub data Line { node: NodeId, from: Point, to: Point, width: Length, color: Color }
pub Shape is Json { tag = :member("shape") }

// Why a node gave nothing. The nodes that it feeds give nothing either, and the rest are drawn.
pub type Fault = bad_count | list_too_long | overflow | negative_size | too_many_shapes
pub data NodeFault is Json { node: NodeId, reason: Fault }

pub data Drawing is Json { shapes: List<Shape> = [], faults: List<NodeFault> = [] }

pub fn draw(circuit: Circuit) -> Drawing {
  claim never panics
  claim terminates

  sources = Map.of(circuit.links.values(), link => (link.to, link.from.node))
  prove every input, source in sources {
    any _, link in circuit.links { link.to == input and link.from.node == source }
  }

  var outputs = Map<NodeId, List<Value>>(), drawing = Drawing {}
  order = circuit.order()
  for at, id in order {
    invariant are_typed(circuit, outputs)
    invariant every done in order[..at] {
      outputs.has(done) or kinds.output_type(circuit.nodes[done].kind) is none
    }

    node = circuit.nodes[id]
    if kinds.output_type(node.kind) is none { continue }
    var output = List<Value>()
    each_run(gather(id, node, sources, outputs), args => {
      invariant every value in output { value.value_type() == kinds.output_type(node.kind) }

      compute(node.kind, args, edit output)
    }) catch Fault(reason) {
      drawing.faults.push(NodeFault { node: id, reason })
      output.clear()
    }

    outputs[id] = output
  }

  // Newer nodes are drawn on top, however they're wired.
  for id in circuit.nodes.keys().sorted() {
    node = circuit.nodes[id]
    if kinds.output_type(node.kind) is not none { continue }
    earlier = drawing.shapes.size
    each_run(gather(id, node, sources, outputs), args => {
      if drawing.shapes.size == max_shapes { fail Fault.too_many_shapes }
      drawing.shapes.push(shape(id, node.kind, args))
    }) catch Fault(reason) {
      drawing.faults.push(NodeFault { node: id, reason })
      drawing.shapes.truncate(earlier)
    }
  }

  drawing.faults.sort_by(fault => fault.node)
  drawing
}

spec fn are_typed(circuit: Circuit, outputs: Map<NodeId, List<Value>>) -> Bool {
  every id, output in outputs {
    circuit.nodes.get(id) is some(node)
      and every value in output { value.value_type() == kinds.output_type(node.kind) }
  }
}

// Whether these are one value for each of a kind's inputs, in order, and of their types.
spec fn are_args_of(kind: Kind, args: [Value]) -> Bool {
  args.size == kinds.inputs(kind).size and every at, arg in args {
    arg.value_type() == kinds.inputs(kind)[at].default.value_type()
  }
}

// Returns the list on each of a node's inputs, in the order that kinds.stet gives them.
fn gather(
  id: NodeId,
  node: Node,
  sources: Map<Terminal, NodeId>,
  outputs: Map<NodeId, List<Value>>,
) -> List<List<Value>> {
  proved require circuit.suits(node.kind, node.values)
  proved require every input, source in sources {
    if input.node == id {
      outputs.get(source) is some(output) and every value in output {
        value.value_type() == kinds.input_type(node.kind, input.port)
      }
    }
  }

  claim never panics
  claim result.size == kinds.inputs(node.kind).size
  claim every at, list in result {
    every value in list {
      value.value_type() == kinds.inputs(node.kind)[at].default.value_type()
    }
  }

  prove every input in kinds.inputs(node.kind) {
    kinds.input_type(node.kind, input.name) == input.default.value_type()
  }

  kinds.inputs(node.kind).map(input => match sources.get(Terminal { node: id, port: input.name }) {
    some(source) => copy outputs[source]
    none => [node.values.get(input.name) else input.default]
  })
}

inline fn each_run<E>(lists: [List<Value>], run: fn([Value]) fails E) {
  if lists.any(list => list.is_empty()) { return }
  longest = lists.map(list => list.size).max() else return
  var args = lists.map(list => list[0])
  for turn in 0..longest {
    pick_args(edit args, lists, turn)
    run(args)
  }
}

fn pick_args(edit args: [Value], lists: [List<Value>], turn: Size) {
  proved require args.size == lists.size and every list in lists { list.size > 0 }
  claim never panics
  claim every at, list in lists { identical(args[at], list[turn % list.size]) }

  for at, list in lists { args[at] = list[turn % list.size] }
}

// Whether one of a node's counts is below zero even after rounding.
spec fn has_negative_count(kind: Kind, args: [Value]) -> Bool {
  any at, input in kinds.inputs(kind) {
    input.name is "count" | "columns" | "rows"
      and args.get(at) is some(:number(count))
      and count < -0.499999
  }
}

// Adds what one run of a node gives to its output.
fn compute(kind: Kind, args: [Value], edit output: List<Value>) {
  proved require are_args_of(kind, args) and kinds.output_type(kind) is not none
  claim never panics
  claim if every value in old output { value.value_type() == kinds.output_type(kind) } {
    every value in output { value.value_type() == kinds.output_type(kind) }
  }

  // No count is refused for being a fraction.
  claim if fails Fault.bad_count { has_negative_count(kind, args) }

  match (kind, args) {
    (:number, [value]) => give(edit output, value)
    (:range, [:number(count), :number(start), :number(step)]) => for i in 0..count_of(count) {
      give(edit output, number(start + F64(i) * step))
    }
    (:random, [:number(count), :number(seed)]) => {
      // A negative zero has other bits than 0.
      var rng = random.new(if seed == 0 { 0 } else { seed.bits() })
      for _ in 0..count_of(count) { give(edit output, number(rng.float())) }
    }
    (:add, [:number(a), :number(b)]) => give(edit output, number(a + b))
    (:multiply, [:number(a), :number(b)]) => give(edit output, number(a * b))
    (:sine, [:number(angle)]) => give(edit output, number(radians(angle).sin()))
    (:distance, [:point(a), :point(b)]) => give(edit output, number((a.x - b.x).hypot(a.y - b.y)))
    (:point, [:number(x), :number(y)]) => give(edit output, point(x, y))
    (:polar, [:point(center), :number(distance), :number(angle)]) =>
      give(edit output, polar(center, distance, angle))
    (:ring, [:point(center), :number(radius), :number(count)]) => {
      points = count_of(count)
      for i in 0..points {
        give(edit output, polar(center, radius, 360 * F64(i) / F64(points)))
      }
    }
    (:grid, [:point(center), :number(columns), :number(rows), :number(spacing)]) => {
      (across, down) = (count_of(columns), count_of(rows))
      for i in 0..across * down {
        x = center.x + (F64(i % across) - F64(across - 1) / 2) * spacing
        y = center.y + (F64(i / across) - F64(down - 1) / 2) * spacing
        give(edit output, point(x, y))
      }
    }
    (:color, [:number(hue), :number(saturation), :number(lightness)]) =>
      give(edit output, :color(hsl(hue, saturation.clamp(0, 1), lightness.clamp(0, 1))))
    (:mix, [:color(a), :color(b), :number(amount)]) =>
      give(edit output, :color(mix(a, b, amount.clamp(0, 1))))
    else => panic("a node's inputs have the types that kinds.stet gives them")
  }
}

spec fn Shape.length(self) -> F64 {
  match self {
    :circle(circle) => circle.radius
    :square(square) => square.size
    :line(line) => line.width
  }
}

fn shape(node: NodeId, kind: Kind, args: [Value]) -> Shape {
  proved require are_args_of(kind, args) and kinds.output_type(kind) is none
  claim never panics

  // A shape is refused just if its size is a millionth or more below zero. Otherwise it has that
  // size, or 0 if that's more.
  claim any at, input in kinds.inputs(kind) {
    input.name is "radius" | "size" | "width"
      and args.get(at) is some(:number(size))
      and succeeds == (size > -0.000001)
      and if succeeds {
        result.length() == if size > 0 { size } else { 0 }
      }
  }

  match (kind, args) {
    (:circle, [:point(center), :number(radius), :color(color)]) =>
      :circle(Circle { node, center, radius: size_of(radius), color })
    (:square, [:point(center), :number(size), :number(angle), :color(color)]) =>
      :square(Square { node, center, size: size_of(size), angle, color })
    (:line, [:point(from), :point(to), :number(width), :color(color)]) =>
      :line(Line { node, from, to, width: size_of(width), color })
    else => panic("a node's inputs have the types that kinds.stet gives them")
  }
}

fn give(edit output: List<Value>, value: Value) {
  if output.size == max_list { fail Fault.list_too_long }
  output.push(value)
}

fn count_of(count: Number) -> Int {
  claim succeeds == (-0.499999 <= count <= 1000.499999)
  claim (fails Fault.bad_count) == (count < -0.499999)

  // Each whole number takes the counts up to a millionth short of the half above it.
  claim if succeeds {
    0 <= result <= 1000
      and count <= F64(result) + 0.499999
      and (result == 0 or count > F64(result - 1) + 0.499999)
  }

  if count < -almost_half { fail Fault.bad_count }
  below = count.floor().to_int(-1, max_list) else fail Fault.list_too_long
  whole = if count > F64(below) + almost_half { below + 1 } else { below }
  if whole > max_list { fail Fault.list_too_long }
  whole
}

fn size_of(size: Number) -> Length {
  if size <= -margin { fail Fault.negative_size }
  if size > 0 { size } else { 0 }
}

fn finite(x: F64) -> Number { Number.of(x) else fail Fault.overflow }

fn number(x: F64) -> Value { :number(finite(x)) }

fn point(x: F64, y: F64) -> Value { :point(Point { x: finite(x), y: finite(y) }) }

fn radians(degrees: F64) -> F64 { degrees.floor_mod(360).to_radians() }

fn polar(center: Point, distance: F64, degrees: F64) -> Value {
  angle = radians(degrees)
  point(center.x + distance * angle.cos(), center.y + distance * angle.sin())
}

// The conversion that CSS defines, with the hue in degrees and the rest from 0 to 1.
fn hsl(hue: F64, saturation: F64, lightness: F64) -> Color {
  turn = hue.floor_mod(360) / 30
  reach = saturation * min(lightness, 1 - lightness)
  colors.rgb(
    hsl_channel(turn, reach, lightness),
    hsl_channel(turn + 8, reach, lightness),
    hsl_channel(turn + 4, reach, lightness),
  )
}

fn hsl_channel(turn: F64, reach: F64, lightness: F64) -> u8 {
  k = turn.floor_mod(12)
  channel(255 * (lightness - reach * min(k - 3, 9 - k).clamp(-1, 1)))
}

// As in CSS, each color counts by its opacity as well as by its share, so fading doesn't darken it.
fn mix(a: Color, b: Color, amount: F64) -> Color {
  weights = (F64(a.alpha()) * (1 - amount), F64(b.alpha()) * amount)
  opaque = if a.alpha() == b.alpha() or weights.0 + weights.1 == 0 {
    colors.rgb(
      blend(a.red(), b.red(), amount),
      blend(a.green(), b.green(), amount),
      blend(a.blue(), b.blue(), amount),
    )
  } else {
    colors.rgb(
      weighted_mean(a.red(), b.red(), weights),
      weighted_mean(a.green(), b.green(), weights),
      weighted_mean(a.blue(), b.blue(), weights),
    )
  }

  opaque.with_alpha(blend(a.alpha(), b.alpha(), amount))
}

// A float can't hold an amount such as 0.3, so a level that's exactly a half can come out as much
// as 4e-12 too low. Adding this sends it up. With an amount of up to 8 places, it moves no other
// level.
const float_error = 1e-11

fn weighted_mean(a: u8, b: u8, weights: (F64, F64)) -> u8 {
  channel((F64(a) * weights.0 + F64(b) * weights.1) / (weights.0 + weights.1) + float_error)
}

fn blend(a: u8, b: u8, amount: F64) -> u8 { channel(F64(a) + (F64(b) - F64(a)) * amount) }

fn channel(level: F64) -> u8 { u8(level.round().to_int_clamped(0, 255)) }
