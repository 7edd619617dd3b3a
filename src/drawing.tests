import ./circuit { Link }
import ./ids { WireId }

fn Circuit.add(edit self, kind: Kind, numbers: [(Str, F64)] = []) -> NodeId {
  id = NodeId(@nodes.size + 1)
  values = Map.of(numbers, ((name, x)) => (Text(name), Value.number(x)))
  @add_node(id, Node { kind, author: "ann", values })
  id
}

fn Circuit.wire(edit self, from: NodeId, to: NodeId, input: Str) {
  link = Link { from: Terminal { node: from, port: "out" }, to: Terminal { node: to, port: input } }
  expect @connect(WireId(@links.size + 1), link) is none
}

// Each shape's radius, size or width.
fn Drawing.sizes(self) -> List<F64> {
  @shapes.map(shape => match shape {
    :circle(circle) => F64(circle.radius)
    :square(square) => F64(square.size)
    :line(line) => F64(line.width)
  })
}

fn output_of(kind: Kind, args: [Value]) -> List<Value> {
  var output = List<Value>()
  compute(kind, args, edit output)
  output
}

// What one run of a node gives, to three places.
fn run(kind: Kind, args: [Value]) -> Text {
  output_of(kind, args)
    .map(value => match value {
      :number(x) => "{x.round_to(3) + 0}"
      :point(p) => "{p.x.round_to(3) + 0},{p.y.round_to(3) + 0}"
      :color(color) => "{color}"
    })
    .join(" ")
}

test "what each kind of node computes" {
  expect run(:number, [number(7)]) == "7"
  expect run(:range, [number(3), number(10), number(-2.5)]) == "10 7.5 5"
  expect run(:add, [number(2), number(3)]) == "5"
  expect run(:multiply, [number(2), number(3)]) == "6"
  expect run(:sine, [number(-330)]) == "0.5"
  expect run(:distance, [point(1, 1), point(4, 5)]) == "5"
  expect run(:point, [number(1), number(2)]) == "1,2"
  expect run(:polar, [point(1, 2), number(10), number(90)]) == "1,12"
  expect run(:ring, [point(0, 5), number(2), number(4)]) == "2,5 0,7 -2,5 0,3"
  expect run(:grid, [point(100, 0), number(3), number(2), number(10)])
    == "90,-5 100,-5 110,-5 90,5 100,5 110,5"
  expect run(:color, [number(-240), number(1), number(0.5)]) == "#00ff00"
  expect run(:color, [number(210), number(0.5), number(0.4)]) == "#336699"
  expect run(:mix, [:color(colors.rgb(200, 0, 40)), :color(colors.rgb(0, 100, 40)), number(0.25)])
    == "#961928"
}

fn Circuit.wire_point(edit self, to: NodeId, input: Str, x: F64, y: F64) {
  @wire(@add(:point, [("x", x), ("y", y)]), to, input)
}

test "each input of a shape goes to the field of the same name" {
  var circuit = Circuit()
  circle = circuit.add(:circle, [("radius", 1)])
  square = circuit.add(:square, [("size", 2), ("angle", 3)])
  line = circuit.add(:line, [("width", 4)])
  circuit.wire_point(circle, "center", 5, 6)
  circuit.wire_point(square, "center", 7, 8)
  circuit.wire_point(line, "from", 9, 10)
  circuit.wire_point(line, "to", 11, 12)
  for (node, hue) in [(circle, 0.0), (square, 120.0), (line, 240.0)] {
    circuit.wire(circuit.add(:color, [("hue", hue), ("saturation", 1)]), node, "color")
  }

  expect draw(circuit).shapes.map(shape => Text(json.encode(shape))) == [
    `{"shape":"circle","node":1,"center":{"x":5,"y":6},"radius":1,"color":"#ff0000"}`,
    `{"shape":"square","node":2,"center":{"x":7,"y":8},"size":2,"angle":3,"color":"#00ff00"}`,
    `{"shape":"line","node":3,"from":{"x":9,"y":10},"to":{"x":11,"y":12},"width":4,"color":"#0000ff"}`,
  ]
}

// What a node gives when these of its inputs are set by name.
fn run_named(kind: Kind, values: [(Str, Value)]) -> Text {
  node = Node { kind, author: "ann", values: Map.of(values, ((name, x)) => (Text(name), x)) }
  run(kind, gather(1, node, Map(), Map()).map(list => list[0]))
}

test "each input of a computing node does what its name says" {
  (two, three, ten) = (number(2), number(3), number(10))
  expect run_named(:range, [("count", two), ("start", ten), ("step", three)]) == "10 13"
  expect run_named(:random, [("count", two), ("seed", ten)]) == run(:random, [two, ten])
  expect run_named(:polar, [("distance", ten), ("angle", number(90))]) == "0,10"
  expect run_named(:ring, [("radius", ten), ("count", two)]) == "10,0 -10,0"
  expect run_named(:grid, [("columns", two), ("rows", number(1)), ("spacing", ten)]) == "-5,0 5,0"
  expect run_named(:color, [("saturation", number(0.5)), ("lightness", number(0.4))]) == "#993333"
  expect run_named(:mix, [("a", :color(colors.rgb(200, 0, 40))), ("amount", number(0.25))])
    == "#96001e"
}

// Circles on a ring of radius 100, which is node 1.
fn ring_of_circles(count: F64) -> Circuit {
  var circuit = Circuit()
  ring = circuit.add(:ring, [("radius", 100), ("count", count)])
  circuit.wire(ring, circuit.add(:circle), "center")
  circuit
}

test "a ring whose count is 10 × sine(30) has five points" {
  var circuit = ring_of_circles(0)
  circuit.wire_sine(1, "count", 10, 30)
  expect draw(circuit).faults == [] and draw(circuit).shapes.size == 5
}

fn Circuit.wire_sine(edit self, to: NodeId, input: Str, times: F64, angle: F64) {
  product = @add(:multiply, [("a", times)])
  @wire(@add(:sine, [("angle", angle)]), product, "b")
  @wire(product, to, input)
}

test "a computed half works as a typed one does" {
  (times, half) = each((5.0, 2.5), (1.0, 0.5), (-1.0, -0.5))
  var circuit = ring_of_circles(0)
  circuit.wire_sine(1, "count", times, 30)
  expect draw(circuit) == draw(ring_of_circles(half))
}

test "a count is only taken for a half if it's very close" {
  expect draw(ring_of_circles(2.4999999)).shapes.size == 3
  expect draw(ring_of_circles(2.49999)).shapes.size == 2
}

test "a grid with a computed half for its columns is centered by the rounded number" {
  var circuit = Circuit()
  grid = circuit.add(:grid, [("rows", 1), ("spacing", 50)])
  circuit.wire(grid, circuit.add(:circle), "center")
  circuit.wire_sine(grid, "columns", 3, 150)
  centers = draw(circuit).shapes.filter_map(it => if it is :circle(c) { c.center } else { none })
  expect centers == [Point { x: -25, y: 0 }, Point { x: 25, y: 0 }]
}

test "a count is rounded before it's checked, with halves going away from zero" {
  for (count, whole) in [(3.5, 4), (2.5, 3), (0.49999999999999994, 1), (-0.4, 0), (1000.4, 1000)] {
    drawn = draw(ring_of_circles(count))
    expect drawn.faults == [] and drawn.shapes.size == whole
    expect drawn == draw(ring_of_circles(F64(whole)))
  }

  expect draw(ring_of_circles(-0.5)).faults == [NodeFault { node: 1, reason: :bad_count }]
  expect draw(ring_of_circles(1000.5)).faults == [NodeFault { node: 1, reason: :list_too_long }]
}

test "every half is rounded up, as is any count less than a millionth below it, and no other" {
  for whole in 0..1000 {
    too_low = "{whole}.499999".to_float() else panic("it's a number")
    expect count_of(F64(whole) + 0.5) == whole + 1 and count_of(too_low) == whole
    expect count_of(F64.from_bits(too_low.bits() + 1)) == whole + 1
  }

  expect count_of(-0.499999) == 0 and count_of(1000.499999) == 1000
  expect count_of(-0.4999991) fails :bad_count
  expect count_of(1000.4999991) fails :list_too_long
}

test "a grid is centered by its rounded columns and rows" {
  expect run(:grid, [point(0, 0), number(2.4), number(0.6), number(50)]) == "-25,0 25,0"
}

// What a node gives with one input set to a number, and the others at their defaults.
fn output_with(kind: Kind, name: Str, x: F64) -> List<Value> {
  args = kinds.inputs(kind).map(input => if input.name == name { number(x) } else { input.default })
  output_of(kind, args)
}

// A grid has 5 rows and columns by default, so 200 of either fills a list.
type WholeCount = Int where 0 <= it <= 200
type Billionths = Int where -500_001_000 < it <= 499_999_000

test "any node works exactly as if its count were the nearest whole number" (
  whole: WholeCount,
  off: Billionths,
) {
  count = F64(whole * 1_000_000_000 + each(off, -500_000_999, 499_999_000)) / 1e9
  if count < -0.499999 { return }  // It's a `bad_count`.
  for kind in Kind.all {
    for input in kinds.inputs(kind).filter(it => it.name is "count" | "columns" | "rows") {
      expect output_with(kind, input.name, count) == output_with(kind, input.name, F64(whole))
    }
  }
}

fn mixed(a: Str, b: Str, amount: F64) -> Text {
  ends = [a, b].map(name => Value.color(colors.parse(name) else panic("it's a color")))
  run(:mix, [ends[0], ends[1], number(amount)])
}

test "saturation, lightness and a mix's amount are held to 0 to 1" {
  green = [("hue", number(120)), ("saturation", number(5))]
  expect run_named(:color, green) == "#00ff00"
  expect run_named(:color, green + [("lightness", number(2))]) == "#ffffff"
  expect mixed("red", "blue", -1) == "#ff0000" and mixed("red", "blue", 2) == "#0000ff"
}

test "fading a color doesn't darken it" {
  expect mixed("red", "transparent", 0.5) == "#ff000080"
  expect mixed("#ff000080", "blue", 0.5) == "#5500aac0"
  expect mixed("red", "blue", 0.5) == "#800080"
  expect mixed("red", "transparent", 1) == "#00000000"
}

test "a mix's halves go up, even where a float can't hold the amount" {
  expect mixed("red", "#0000ff77", 0.3) == "#d5002bd6"  // 212.5 red and 42.5 blue
  expect mixed("red", "#0000ff77", 0.29999999) == "#d5002ad6"
  expect mixed("red", "#0000ff77", 0.30000001) == "#d4002bd6"
}

test "the least share of a color outweighs a transparent one" {
  expect mixed("transparent", "teal", 5e-324) == "#00808000"
}

fn levels(color: Color) -> List<Int> { [Int(color.red()), Int(color.green()), Int(color.blue())] }

// A mix by shares alone. Saved drawings depend on just how this rounds.
fn plain_mix(a: Int, b: Int, amount: F64) -> F64 { (F64(a) + F64(b - a) * amount).round() }

test "any mix weighs its colors by opacity, as exact arithmetic does" (
  first: [u8; 4],
  second: [u8; 4],
) {
  a = colors.rgb(first[0], first[1], first[2]).with_alpha(first[3])
  b = colors.rgb(second[0], second[1], second[2]).with_alpha(each(second[3], first[3], 0))
  for percent in 0..=100 {
    amount = F64(percent) / 100
    [:color(made)] =
      output_of(:mix, [:color(a), :color(b), number(amount)]) else panic("it's a color")
    expect F64(made.alpha()) == plain_mix(a.alpha(), b.alpha(), amount)

    (weight_a, weight_b) = (Int(a.alpha()) * (100 - percent), Int(b.alpha()) * percent)
    total = weight_a + weight_b
    for at, level in levels(made) {
      (from, to) = (levels(a)[at], levels(b)[at])
      if a.alpha() == b.alpha() or total == 0 {
        expect F64(level) == plain_mix(from, to, amount)
      } else {
        expect level == (2 * (from * weight_a + to * weight_b) + total) / (2 * total)
      }
    }
  }
}

test "random numbers depend only on their seed" {
  expect run(:random, [number(5), number(1)]) == run(:random, [number(5), number(1)])
  expect run(:random, [number(5), number(1)])
    != run(:random, [number(5), number(each(2.0, -1.0, 1.5))])
}

test "a seed of 0 × -1 gives what 0 always has" {
  var circuit = Circuit()
  sizes = circuit.add(:random, [("count", 3)])
  circuit.wire(circuit.add(:multiply, [("a", 0), ("b", each(1.0, -1.0))]), sizes, "seed")
  circuit.wire(sizes, circuit.add(:circle), "radius")
  expect draw(circuit).sizes() == [0.6012629994179048, 0.7477740925472398, 0.10301998939503632]
}

// A kind's defaults, with this zero in the numbers and points that are picked.
fn zeroed_args(kind: Kind, is_picked: [Bool], zero: F64) -> List<Value> {
  var args = kinds.inputs(kind).map(input => input.default)
  for at in 0..args.size {
    if is_picked[at] and args[at] is :number(_) { args[at] = number(zero) }
    if is_picked[at] and args[at] is :point(_) { args[at] = point(zero, zero) }
  }

  args
}

test "no node computes anything different from a negative zero" (is_picked: [Bool; 4]) {
  for kind in Kind.all.filter(kind => kinds.output_type(kind) is not none) {
    expect output_of(kind, zeroed_args(kind, is_picked, -0.0))
      == output_of(kind, zeroed_args(kind, is_picked, 0))
  }
}

test "every kind of node works with its defaults" {
  var circuit = Circuit()
  for kind in Kind.all { _ = circuit.add(kind) }
  expect draw(circuit).faults.is_empty() and draw(circuit).shapes.size == 3
}

test "a shorter list starts over" {
  var circuit = Circuit()
  dots = circuit.add(:circle)
  circuit.wire(circuit.add(:ring, [("count", 5)]), dots, "center")
  circuit.wire(circuit.add(:range, [("count", 2), ("start", 3)]), dots, "radius")
  expect draw(circuit).sizes() == [3, 4, 3, 4, 3]
}

// Circles on a ring, which is node 1, and whose counts are a range.
fn draw_rings(rings: F64, first_count: F64) -> Drawing {
  var circuit = ring_of_circles(0)
  circuit.wire(circuit.add(:range, [("count", rings), ("start", first_count)]), 1, "count")
  draw(circuit)
}

test "a node's runs make one list, which has to fit as a whole" {
  expect draw_rings(2, 2).shapes.size == 5 and draw_rings(2, 499).shapes.size == 999
  expect draw_rings(2, 500) == Drawing { faults: [NodeFault { node: 1, reason: :list_too_long }] }
  expect draw_rings(0, 500) == Drawing {}
}

test "a node with a fault gives nothing, and the rest is still drawn" {
  (count, step, reason) = each(
    (-2.5, 1.0, Fault.bad_count),
    (-1.0, 1.0, Fault.bad_count),
    (1001.0, 1.0, Fault.list_too_long),
    (3.0, 1e308, Fault.overflow),
  )

  var circuit = Circuit()
  sizes = circuit.add(:range, [("count", count), ("step", step)])
  circuit.wire(sizes, circuit.add(:circle), "radius")
  _ = circuit.add(:line)
  expect draw(circuit).faults == [NodeFault { node: sizes, reason }]
  expect draw(circuit).shapes is [:line(_)]
}

test "a negative size spoils all of its node's shapes" {
  var circuit = Circuit()
  dots = circuit.add(:circle)
  circuit.wire(circuit.add(:range, [("start", 1), ("step", -1)]), dots, "radius")
  expect draw(circuit) == Drawing { faults: [NodeFault { node: dots, reason: :negative_size }] }
}

// The drawing of a shape, which is node 1, with a range on one of its inputs.
fn draw_range(kind: Kind, input: Str, count: Int, start: F64, step: F64) -> Drawing {
  var circuit = Circuit()
  drawn = circuit.add(kind)
  sizes = circuit.add(:range, [("count", F64(count)), ("start", start), ("step", step)])
  circuit.wire(sizes, drawn, input)
  draw(circuit)
}

const first_is_negative = Drawing { faults: [NodeFault { node: 1, reason: :negative_size }] }

test "a pattern that shrinks to zero is drawn, and one that goes a step further isn't" {
  (kind, input, count, start, step) = each(
    (Kind.circle, "radius", 51, 55.0, -1.1),
    (Kind.line, "width", 7, 0.6, -0.1),
    (Kind.square, "size", 25, 2.4, -0.1),
  )

  drawn = draw_range(kind, input, count, start, step)
  expect drawn.faults == [] and drawn.shapes.size == count and drawn.sizes().last() == 0
  expect draw_range(kind, input, count + 1, start, step) == first_is_negative
}

test "every pattern that steps down to exactly zero is drawn" {
  for tenths in 1..=50 {
    for steps in 1..=50 {
      drawn = draw_range(:circle, "radius", steps + 1, F64(tenths * steps) / 10, F64(-tenths) / 10)
      expect drawn.shapes.size == steps + 1
    }
  }
}

test "a size is drawn as 0 until it's a millionth below, and never as a negative zero" {
  (kind, input) = each((Kind.circle, "radius"), (Kind.square, "size"), (Kind.line, "width"))
  for size in [-0.0, -5e-324, -0.000000999999] {
    expect draw_range(kind, input, 1, size, -1).sizes().map(it => it.bits()) == [0]
  }

  expect draw_range(kind, input, 1, -0.000001, 0) == first_is_negative
  expect draw_range(kind, input, 1, 0.0000001, 0).sizes() == [0.0000001]
}

test "a radius that follows a sine down to zero is drawn" {
  var circuit = Circuit()
  (sine, product) = (circuit.add(:sine), circuit.add(:multiply, [("a", -40)]))
  circuit.wire(circuit.add(:range, [("count", 7), ("start", 180), ("step", 30)]), sine, "angle")
  circuit.wire(sine, product, "b")
  circuit.wire(product, circuit.add(:circle), "radius")
  expect draw(circuit).faults == []
  expect draw(circuit).sizes().map(radius => "{radius.round()}").join(" ") == "0 20 35 40 35 20 0"
}

test "a drawing has at most 10,000 shapes" {
  var circuit = Circuit()
  sizes = circuit.add(:range, [("count", 1000)])
  for _ in 0..11 { circuit.wire(sizes, circuit.add(:circle), "radius") }
  expect draw(circuit).shapes.size == 10_000
  expect draw(circuit).faults == [NodeFault { node: 12, reason: :too_many_shapes }]
}

test "a node whose shapes don't all fit draws none, and a newer one may still fit" {
  var circuit = Circuit()
  (thousand, fewer) =
    (circuit.add(:range, [("count", 1000)]), circuit.add(:range, [("count", 999)]))
  for id in 3..=13 {
    circuit.wire(if id == 3 { fewer } else { thousand }, circuit.add(:circle), "radius")
  }

  _ = circuit.add(:square)
  drawn = draw(circuit)
  expect drawn.shapes.size == 10_000 and drawn.shapes.last() is some(:square(_))
  expect drawn.faults == [NodeFault { node: 13, reason: :too_many_shapes }]
}

test "no numbers make a node panic" (kind: Kind, a: Number, b: Number, c: Number) {
  numbers = [a, b, c]
  var args = kinds.inputs(kind).map(input => input.default)
  for at in 0..args.size {
    if args[at] is :number(_) { args[at] = :number(numbers[at % 3]) }
    if args[at] is :point(_) { args[at] = point(numbers[at % 3], c) }
  }

  if kinds.output_type(kind) is some(gives) {
    var output = List<Value>()
    compute(kind, args, edit output) catch Fault(_) {}
    expect output.all(value => value.value_type() == gives)
  }
}
