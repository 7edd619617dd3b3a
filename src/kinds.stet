// The kinds of node, and what each takes and gives. drawing.stet has what they compute.
import colors
import json { Json }
import ./values { Number, Point, Value, ValueType }

pub type Kind =
  | number
  | range
  | random
  | add
  | multiply
  | sine
  | distance
  | point
  | polar
  | ring
  | grid
  | color
  | mix
  | circle
  | square
  | line

pub Kind is Json

// The name of a node's one output.
pub const output_name = "out"

// The kinds that draw shapes have no output.
pub table output_type(kind: Kind) -> ValueType? {
  :number or :range or :random or :add or :multiply or :sine or :distance => :number
  :point or :polar or :ring or :grid => :point
  :color or :mix                     => :color
  :circle or :square or :line        => none
}

// An input's type is that of its default.
pub data Input { name: Text, default: Value }

fn number(name: Str, default: Number) -> Input { Input { name, default: :number(default) } }

fn point(name: Str) -> Input { Input { name, default: :point(Point { x: 0, y: 0 }) } }

fn color(name: Str) -> Input { Input { name, default: :color(colors.rgb(0, 0, 0)) } }

pub fn inputs(kind: Kind) -> List<Input> {
  match kind {
    :number => [number("value", 0)]
    :range => [number("count", 10), number("start", 0), number("step", 1)]
    :random => [number("count", 10), number("seed", 0)]
    :add => [number("a", 0), number("b", 0)]
    :multiply => [number("a", 1), number("b", 1)]
    :sine => [number("angle", 0)]
    :distance => [point("a"), point("b")]
    :point => [number("x", 0), number("y", 0)]
    :polar => [point("center"), number("distance", 100), number("angle", 0)]
    :ring => [point("center"), number("radius", 100), number("count", 12)]
    :grid => [point("center"), number("columns", 5), number("rows", 5), number("spacing", 50)]
    :color => [number("hue", 0), number("saturation", 0.7), number("lightness", 0.5)]
    :mix => [color("a"), color("b"), number("amount", 0.5)]
    :circle => [point("center"), number("radius", 10), color("color")]
    :square => [point("center"), number("size", 20), number("angle", 0), color("color")]
    :line => [point("from"), point("to"), number("width", 1), color("color")]
  }
}

// Returns none if this kind has no such input.
pub fn input_type(kind: Kind, name: Str) -> ValueType? {
  (try inputs(kind).first_where(input => input.name == name)).default.value_type()
}

// The names of every kind's inputs, and of the output.
pub const port_names: Set<Text> =
  Set.of(Kind.all.flat_map(kind => inputs(kind).map(it => copy it.name)) + [Text(output_name)])
