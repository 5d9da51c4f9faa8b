import ./fixtures { at }

test "a point reads back as it's written" (point: Point) { expect Point.read("{point}") == point }

test "a point is three whole numbers in range" {
  expect Point.read(each("", "1,2", "1,2,3,4", "1,,3", "1,2,3.5", "10000001,0,0")) is none
}

test "a region holds its faces and nothing beyond them" {
  region = Region.spanning(at(4, 2, 9), at(1, 5, 3))
  expect region.contains(at(each(1, 4), each(2, 5), each(3, 9)))
  expect not region.contains(
    each(at(0, 3, 4), at(5, 3, 4), at(2, 1, 4), at(2, 6, 4), at(2, 3, 2), at(2, 3, 10))
  )
}
