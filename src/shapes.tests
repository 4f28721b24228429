// Lists the fields that a type has in JSON, for tests of the names that `numbers.respell` is given.
import format { Shape }
import json { Json }

fn shape_of<T: Json>() -> Shape { format.layout<T, json.Format>.shape() }

pub fn field_names<T: Json>() -> List<Text> {
  :record(fields) = shape_of<T>() else panic("that isn't a record")
  fields.map(field => field.name)
}

// Those that hold a Decimal, at any depth.
pub fn decimal_fields<T: Json>() -> List<Text> { decimals_in(shape_of<T>(), "") }

fn decimals_in(shape: Shape, name: Str) -> List<Text> {
  match shape {
    :decimal(_) => [name]
    :checked(inner, _) | :optional(inner) | :list(inner) => decimals_in(inner, name)
    :record(fields) => fields.flat_map(field => decimals_in(field.shape, field.name))
    else => []
  }
}
