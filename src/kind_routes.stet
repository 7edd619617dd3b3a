// The catalog of nodes, from which an editor builds its palette.
import json { Json }
import server/http { Anyone }
import server/verbs { Verbs }
import ./kinds { Kind }
import ./values { Value, ValueType }

pub fn add_routes(edit router: http.Router<Text>) { router.read("GET /kinds", list) }

data InputView { name: Text, value_type: ValueType, default: Value }
InputView is Json { value_type as "type" }

data KindView { kind: Kind, inputs: List<InputView>, output: ValueType? }
KindView is Json { writes_null = true }

data Catalog is Json { kinds: List<KindView> }

fn list(_: Anyone) -> Catalog { Catalog { kinds: Kind.all.map(kind => describe(kind)) } }

fn describe(kind: Kind) -> KindView {
  inputs = kinds.inputs(kind).map(input => {
    InputView { name: input.name, value_type: input.default.value_type(), default: input.default }
  })

  KindView { kind, inputs, output: kinds.output_type(kind) }
}
