fn rectangle(pupil: Point) -> Frame? {
  Frame.of(Outline.read("x,y\n0,0\n48,0\n48,36\n0,36\n") catch _ { panic("it's valid") }, pupil)
}

test "a centered pupil needs a blank as wide as the diagonal" {
  expect rectangle(Point { x: 24, y: 18 })?.least_diameter() == 60
}

test "moving the pupil needs a larger blank, rounded up" {
  expect rectangle(Point { x: 24.001, y: 18 })?.least_diameter() == 60.002
  expect rectangle(Point { x: 32, y: 24 })?.least_diameter() == 80
}

test "the pupil has to be inside" {
  expect rectangle(Point { x: each(-1, 0, 48, 49), y: 18 }) is none
}

test "the spots go all the way around, through each corner, with no gap" {
  frame = rectangle(Point { x: 30, y: 20 }) else panic("the pupil is inside")
  expect frame.edge.size == 1680
  expect frame.edge.has(Spot { x: each(-30.0, 18.0), y: each(-20.0, 16.0) })
  for index, spot in frame.edge {
    next = frame.edge[(index + 1) % frame.edge.size]
    expect (next.x - spot.x).hypot(next.y - spot.y) <= 0.1 + 1e-9
  }
}
