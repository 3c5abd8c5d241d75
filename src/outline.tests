import math { pi, tau }
import random

const notched = "x,y\n0,0\n40,0\n40,30\n20,10\n0,30\n"

test "an outline may be closed, spaced out or have a repeated point" {
  expect Outline.read("x, y\r\n0, 0\r\n9.5, 0\r\n9.5, 0\r\n0, -7.125\r\n0, 0\r\n").points
    == [Point { x: 0, y: 0 }, Point { x: 9.5, y: 0 }, Point { x: 0, y: -7.125 }]
}

test "an outline needs an area" {
  points = each("", "1,1\n", "1,1\n1,1\n1,1\n", "0,0\n5,5\n0,0\n", "0,0\n5,5\n2,2\n9,9\n")
  expect Outline.read("x,y\n{points}") fails OutlineError.no_area
}

test "an outline may not cross, touch or double back on itself" {
  points = each(
    "0,0\n9,9\n9,0\n0,9\n",
    "0,0\n9,0\n9,9\n5,0\n0,9\n",
    "0,0\n9,0\n5,0\n5,9\n",
    "0,0\n9,0\n0,9\n0,0\n9,0\n0,9\n",
  )
  expect Outline.read("x,y\n{points}") fails OutlineError.crosses_itself(_, _)
}

test "a coordinate has to be a number in range" {
  cell = each("wide", "1000.001", "0.0001", "")
  expect Outline.read("x,y\n0,0\n{cell},0\n0,9\n") fails csv.RecordError { line: 3, .. }
}

test "a point in a notch or on the edge isn't inside" {
  outline = Outline.read(notched)
  expect outline.surrounds(Point { x: 20, y: 9.999 })
  expect outline.surrounds(Point { x: 5, y: 10 })
  expect not outline.surrounds(Point { x: 20, y: 10 })
  expect not outline.surrounds(Point { x: 20, y: 20 })
  expect not outline.surrounds(Point { x: 10, y: 0 })
  expect not outline.surrounds(Point { x: -5, y: 30 })
  expect not outline.surrounds(Point { x: -5, y: 0 })
}

type GridLine = Int where 0 <= it <= 4

test "the sweep finds a crossing whenever trying every pair does" (
  corners: [(GridLine, GridLine); 6],
) {
  outline = Outline { points: corners.map(((x, y)) => Point { x: Mm(x), y: Mm(y) }) }
  var is_crossed = false
  for i in 0..6 {
    for j in i + 2..min(i + 5, 6) {
      if outline.side(i).meets(outline.side(j)) { is_crossed = true }
    }
  }

  expect (outline.crossing() is not none) == is_crossed
}

fn grid_point(x: Int, y: Int) -> Point { Point { x: Mm(x), y: Mm(y) } }

// A place is on a side if going by way of it is no detour.
fn is_on(side: Side, x: F64, y: F64) -> Bool {
  first = (x - F64(side.start.x)).hypot(y - F64(side.start.y))
  second = (F64(side.end.x) - x).hypot(F64(side.end.y) - y)
  (first + second).is_near(
    F64(side.end.x - side.start.x).hypot(F64(side.end.y - side.start.y)),
    1e-9,
  )
}

test "two sides meet if some place is on both" {
  // On a grid of 3 by 3, sides can only meet at a fraction whose denominator is at most 8.
  points = List.filled_by(9, index => grid_point(index % 3, index / 3))
  sides = points.flat_map(start => points.map(end => Side { start, end }))
  parts = List.filled_by(8, n => n + 1).flat_map(n => List.filled_by(n + 1, k => F64(k) / F64(n)))
  for side in sides {
    for other in sides {
      has_shared_place = parts.any(part => {
        x = F64(side.start.x) + F64(side.end.x - side.start.x) * part
        y = F64(side.start.y) + F64(side.end.y - side.start.y) * part
        is_on(other, x, y)
      })

      expect side.meets(other) == has_shared_place
    }
  }
}

// How far the head turns, in radians, to follow the side from this place.
fn turn_along(side: Side, x: F64, y: F64) -> F64 {
  start = (F64(side.start.y) - y).atan2(F64(side.start.x) - x)
  end = (F64(side.end.y) - y).atan2(F64(side.end.x) - x)
  (end - start + pi).floor_mod(tau) - pi
}

test "a point is inside if the outline winds around it without touching it" (seed: u64) {
  var rng = random.new(seed)
  for _ in 0..30 {
    corners = List.filled_by(rng.between(3, 7), _ => grid_point(rng.below(5), rng.below(5)))
    outline = Outline.of(corners) catch _ { continue }
    sides = outline.sides()
    for x in 0..=4 {
      for y in 0..=4 {
        is_touched = sides.any(side => is_on(side, F64(x), F64(y)))
        winds = sides.map(side => turn_along(side, F64(x), F64(y))).sum().abs() > pi
        expect outline.surrounds(grid_point(x, y)) == (winds and not is_touched)
      }
    }
  }
}
