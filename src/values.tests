test "a value names its type in JSON" {
  expect json.decode<Value>(`{"number":2.5}`) == :number(2.5)
  expect json.decode<Value>(`{"point":{"x":1,"y":-2}}`) == :point(Point { x: 1, y: -2 })
  expect json.decode<Value>(`{"color":"red"}`) == :color(colors.rgb(255, 0, 0))
  expect json.encode(Value.color(colors.rgb(255, 136, 0))) == `{"color":"#ff8800"}`
}

test "a number has to be finite" {
  number = each("1e999", `"NaN"`, `"Infinity"`)
  expect json.try_decode<Value>("\{\"number\":{number}}") is none
  expect json.try_decode<Point>("\{\"x\":{number},\"y\":0}") is none
}
