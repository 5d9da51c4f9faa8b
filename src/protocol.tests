import ./fixtures { at }

test "a move has a shape, a speed and perhaps a start" {
  expect parse("line 1,2,3 40") == :move(Order { shape: :line(at(1, 2, 3)), speed: 40 })
  expect parse("  jog -1,0,+2  5 from 7,8,9")
    == :move(Order { shape: :jog(at(-1, 0, 2)), speed: 5, from: at(7, 8, 9) })
}

test "a move with a part that's missing, extra or unreadable isn't run" {
  line = each(
    "line",
    "line 1,2,3",
    "line 1,2 9",
    "line 1,2,3 fast",
    "line 1,2,3 9 9",
    "line 1,2,3 9 from",
    "line 1,2,3 9 from 1,2",
  )
  expect parse(line) fails :usage("line X,Y,Z SPEED [from X,Y,Z]")
}

test "no line makes the parser panic" (line: Text) {
  _ = parse(line) catch _ {}
}

test "a clamp's or a job's name is short and plain" {
  name = each("a=b", "a\u{1b}", "é", "n".repeat(65))
  expect parse("clamp {name} 0,0,0 1,1,1") fails :usage(_)
  expect parse("job {name} 1") fails :usage(_)
}

test "an arc has a direction and a center" {
  curve = Arc { turn: :clockwise, to: at(1, 2, 3), center_x: -4, center_y: 5 }
  expect parse("arc cw 1,2,3 -4,5 60") == :move(Order { shape: :arc(curve), speed: 60 })
  expect parse(each("arc up 1,2,3 4,5 6", "arc cw 1,2,3 4 6", "arc cw 1,2,3 4,5,6 7")) fails :usage(
    _
  )
}
