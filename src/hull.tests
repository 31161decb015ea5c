import ./drawing

fn hull_of(path: Str) -> Hull { Hull(drawing.read_outline(path), 10.0, 20.0) }

test "a drawing is scaled to its beam, wherever it starts and whichever way it runs" {
  hull = hull_of(
    each(
      "M 100 50 H 300 V 130 H 100 Z",
      "M 0 4 H 10 V 0 H 0 L 0.001 3.999 Z",
      "M 5 0 H 10 V 4 H 0 V 0 H 2 H 5 Z",
    )
  )
  expect hull.outline == [point(-5.0, 4.0), point(-5.0, 0.0), point(5.0, 0.0), point(5.0, 4.0)]
  expect hull.deck == Deck { left: -5.0, right: 5.0, height: 4.0 }
  expect hull.capacity() == 10.0 * 4.0 * 20.0 * 1025.0
}

test "a deck that was drawn by hand is leveled" {
  hull = hull_of("M 1 0.05 L 4 0 L 9 0.03 L 10 4 L 0 4 Z")
  expect hull.deck == Deck { left: -4.0, right: 4.0, height: 4.0 }
}

test "an outline that can't be a hull is refused" {
  (path, problem) = each(
    ("M 0 0 H 10", HullProblem.no_area),
    ("M 0 0 H 10 H 5", HullProblem.out_of_proportion),
    ("M 0 0 0 0 0 0", HullProblem.out_of_proportion),
    ("M 0 0 H 1 V 11 H 0", HullProblem.out_of_proportion),
    ("M -1e308 0 H 1e308 V 1e308 H -1e308", HullProblem.out_of_proportion),
    ("M 0 4 L 5 0 L 10 4", HullProblem.no_deck),
    ("M 0 0 H 1 V 1 H 9 V 0 H 10 V 4 H 0", HullProblem.no_deck),
    ("M 0 0 H 10 L 0 4 H 10", HullProblem.crosses_itself),
    ("M 0 0 H 10 L 5 2 L 3 4 H 7 L 5 2", HullProblem.crosses_itself),
    ("M 0 0 H 10 L 0 4 L 5 2 L 10 4 L 5 2", HullProblem.crosses_itself),
  )
  _ = hull_of(path) catch HullProblem(found) {
    expect found == problem
    return
  }

  panic("the outline was accepted")
}
