// The reasons that a wire isn't placed.
import json { Json }
import ./ids { WireId }
import ./values { ValueType }

pub type Problem =
  | no_such_node
  | no_such_group
  | no_such_port
  | no_such_output
  | no_such_input
  | wrong_type(Mismatch)
  | makes_loop
  | duplicate(Rival)  // Another wire already joined the same output to the same input.
  | competing(Rival)  // Another wire held the input.
  | overruled(Rival)  // The tutor chose another wire for the input.
  | node_removed

// Whether all that's wrong is that another wire holds an input, which the tutor can overrule.
pub fn Problem.is_rivalry(self) -> Bool { self is :duplicate(_) | :competing(_) }

pub data Mismatch { gives: ValueType, takes: ValueType }
pub data Rival { rival: WireId }
pub Problem is Json { tag = :member("reason") }
