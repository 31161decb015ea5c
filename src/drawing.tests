import ./geometry { Bounds, area }

fn area_of(path: Str) -> F64 { area(read_outline(path)).abs() }

fn is_same_outline(first: Str, second: Str) -> Bool {
  a = read_outline(first)
  b = read_outline(second)
  a.size == b.size and every i in 0..a.size { (a[i] - b[i]).length() < 1e-9 }
}

test "a box may be spelled in many ways" {
  path = each(
    "M 1 1 L 5 1 L 5 3 L 1 3 Z",
    "M1,1 5,1 5,3 1,3",
    " m1 1 4 0 0 2-4 0z ",
    "M 1 1 H 5 V 3 H 1 Z",
    "M+1 .1e1h4v2h-40E-1",
  )
  expect read_outline(path) == [point(1.0, 1.0), point(5.0, 1.0), point(5.0, 3.0), point(1.0, 3.0)]
}

table Ending | path: Str {
  line       | "M 1 1 H 5 V 3 L 1 3"
  repeated   | "m1 1 4 0 0 2-4 0"
  curve      | "M 1 1 H 5 q -2 4 -4 0"
  arc        | "M 1 1 H 5 A 2 2 0 0 1 1 1"
}

test "a last move changes nothing, unless something is drawn from it" (
  ending: Ending,
  x: i8,
  y: i8,
) {
  for close in ["", " Z", "z"] {
    shape = ending.path + close
    for move in [" M {x} {y}", "m{x},{y} ", "\nM{x}.5e1 {y}\n"] {
      expect read_outline(shape + move) == read_outline(shape)
      for more in [" 1 1", " H 3", " l 1 1 0 1 Z", " M 1 1 V 2"] {
        expect read_outline(shape + move + more) fails scan.ParseError { .. }
      }
    }
  }
}

test "curves enclose the textbook's areas" {
  expect area_of("M 0 0 Q 3 6 6 0").is_near(2.0 / 3.0 * 6.0 * 3.0, 0.06)
  expect area_of("M 0 0 C 0 4 5 4 5 0").is_near(0.6 * 5.0 * 4.0, 0.06)
  expect area_of("M 0 0 A 2 1 0 0 0 4 0").is_near(pi, 0.01)
  expect area_of("M 0 0 A 1 1 0 0 1 1 1").is_near(pi / 4.0 - 0.5, 0.01)
  expect area_of("M 0 0 A 1 1 0 1 1 1 1").is_near(3.0 * pi / 4.0 + 0.5, 0.01)
}

test "an arc's flags and tilt choose where it bulges" {
  expect Bounds.of(read_outline("M 0 0 A 2 1 0 0 0 4 0")).top.is_near(1.0, 1e-9)
  expect Bounds.of(read_outline("M 0 0 A 2 1 0 0 1 4 0")).bottom.is_near(-1.0, 1e-9)
  expect Bounds.of(read_outline("M 0 0 A 2 1 90 0 0 2 0")).top.is_near(2.0, 1e-6)
  expect is_same_outline("M 0 0 A 1 1 0 0 0 4 0", "M0 0a2 2 0 004 0")
  expect is_same_outline("M 0 0 A 0 1 0 0 0 4 0", "M 0 0 L 4 0")
}

test "S and T mirror the last control point" {
  expect is_same_outline("M 0 0 c 0 1 1 2 2 2 s 2 -1 2 -2", "M 0 0 C 0 1 1 2 2 2 C 3 2 4 1 4 0")
  expect is_same_outline("M 0 0 q 0 2 2 2 t 2 -2", "M 0 0 Q 0 2 2 2 Q 4 2 4 0")
  expect is_same_outline("M 0 0 H 1 S 2 2 3 0", "M 0 0 H 1 C 1 0 2 2 3 0")
}

test "a mistake is reported with its place" {
  (path, message, column) = each(
    ("", "a path has to begin with M", 1),
    ("M 0 0 L 1", "expected a number", 10),
    ("M 0 0 L 1e999 0", "expected a number", 9),
    ("M 0 0 X 1", "X isn't a path command", 8),
    ("M 0 0 A 1 1 0 2 0 1 1", "expected 0 or 1", 15),
    ("M 0 0 H 1 V 1 Z M 2 2 H 3", "a hull has only one outline", 17),
    ("M 0 0 H 1 M 2 2 3 3", "a hull has only one outline", 12),
    ("M 0 0 H 1 V 1 Z M 2", "a hull has only one outline", 17),
  )
  _ = read_outline(path) catch e {
    expect (e.message[..], e.column) == (message, column)
    return
  }

  panic("the path was accepted")
}
