test "a point reads back as it's written" (point: Point) { expect Point.read("{point}") == point }

test "a point is three whole numbers in range" {
  expect Point.read(each("", "1,2", "1,2,3,4", "1,,3", "1,2,3.5", "10000001,0,0")) is none
}
