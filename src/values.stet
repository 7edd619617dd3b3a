// The values that wires carry.
import colors { Color }
import json { Json }

pub type Number = F64 where it.is_finite()
pub data Point is Json { x: Number, y: Number }

pub type ValueType = number | point | color
pub ValueType is Json

// In JSON a value is {"number": 2.5}, {"point": {"x": 1, "y": 2}} or {"color": "#ff8800"}.
pub type Value = number(Number) | point(Point) | color(Color)
pub Value is Json

pub fn Value.value_type(self) -> ValueType {
  match self {
    :number(_) => :number
    :point(_) => :point
    :color(_) => :color
  }
}
