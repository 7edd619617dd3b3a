test "a kind's ports all have different names" {
  names = inputs(each(Kind.all)).map(input => input.name)
  expect Set.of(names).size == names.size and not names.has(output_name)
}

expect input_type(:circle, "center") == :point
expect input_type(:circle, "radius") == :number
expect input_type(:circle, "size") is none
