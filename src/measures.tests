import math { pi }
import ./catalog { Blank }
import ./outline { Point }
import ./samples { box_frame, frame_of, made, plain_blank, round_frame, rx }

// Its notch runs in from the right, above the pupil, and its points go clockwise.
fn notched_frame() -> Frame {
  corners = [(-20, -15), (-20, 20), (20, 20), (20, 12), (-5, 12), (-5, 6), (20, 6), (20, -15)]
  frame_of(corners.map(((x, y)) => Point { x: Mm(x), y: Mm(y) }))
}

test "a flat plate weighs its area times its thickness and density" {
  frame = box_frame(Point { x: 3, y: -2 })
  lens = made(rx("0"), frame, Blank { ..plain_blank(), base_curve: 0 })
  expect grams(lens, frame).is_near(4.8 * 3.6 * 0.2 * 1.25, 1e-9)
}

test "a round lens with a flat front weighs a cylinder less a spherical cap" {
  // The back's radius is 50 mm, so its sag at 30 mm is 10 mm.
  frame = round_frame(30.0)
  lens = made(rx("-10"), frame, Blank { ..plain_blank(), base_curve: 0 })
  cubic_mm = pi * 900.0 * 12.0 - pi * 100.0 * (150.0 - 10.0) / 3.0
  expect grams(lens, frame).is_near(cubic_mm / 1000.0 * 1.25, 0.002)
}

test "a concave toric lens weighs what a grid of small columns does" {
  frame = notched_frame()
  lens = made(rx(each("-6", "+3"), "-2.5", 35), frame)
  var cubic_mm = 0.0
  for column in -80..80 {
    for row in -60..80 {
      spot = Spot { x: (F64(column) + 0.5) / 4.0, y: (F64(row) + 0.5) / 4.0 }
      if spot.x > -5.0 and 6.0 < spot.y < 12.0 { continue }
      cubic_mm += F64(lens.surfaces.thickness_at(spot) else panic("it's inside")) / 16.0
    }
  }

  expect grams(lens, frame).is_near(cubic_mm / 1000.0 * 1.25, 0.002)
}

test "a minus lens is thickest at the corner that's farthest from the pupil" {
  frame = box_frame(Point { x: 3, y: 2 })
  expect thickest_edge(made(rx("-4"), frame), frame).spot == Spot { x: -27.0, y: -20.0 }
}

test "a round minus cylinder is thickest across its axis" {
  frame = round_frame(25.0)
  spot = thickest_edge(made(rx("0", "-4", 30), frame), frame).spot
  expect spot.y.atan2(spot.x).to_degrees().floor_mod(180.0).is_near(120.0, 2.0)
}

test "the edge in any direction lies that way, and has the thickness of that place" {
  frame = notched_frame()
  lens = made(rx("-5", "-2", 70), frame)
  degrees = F64(15 * each(0..24))
  place = edge_toward(lens, frame, degrees)
  expect (place.spot.x / place.spot.radius()).is_near(degrees.to_radians().cos(), 1e-9)
  expect (place.spot.y / place.spot.radius()).is_near(degrees.to_radians().sin(), 1e-9)
  exact = lens.surfaces.thickness_at(place.spot) else panic("it's on the edge")
  expect (place.thickness - exact).abs() <= 0.001
}

test "a direction that crosses a notch gives the outer edge" {
  frame = notched_frame()
  expect edge_toward(made(rx("-5"), frame), frame, 90.0).spot.y == 20.0
}

test "the edge in a direction is exact even where the back is nearly a hemisphere" {
  // The back's radius is 25 mm. At 45°, the edge is 24.9962 mm out, where the sag is 24.5655 mm.
  corners = [(-10_000, -10_000), (17_675, -10_000), (17_675, 17_679), (-10_000, 17_679)]
  frame = frame_of(corners.map(((x, y)) => Point { x: Mm.units(x), y: Mm.units(y) }))
  lens = made(rx("-20"), frame, Blank { ..plain_blank(), base_curve: 0 })
  expect edge_toward(lens, frame, 45.0).thickness == 26.565
}

test "a side that points at the pupil gives its outer end, whichever way the outline faces" {
  corners = [(-20, -15), (25, -15), (25, 0), (15, 0), (15, 15), (-20, 15)]
  flip_x = each(1, -1)
  flip_y = each(1, -1)
  frame = frame_of(corners.map(((x, y)) => Point { x: Mm(flip_x * x), y: Mm(flip_y * y) }))
  place = edge_toward(made(rx("-4"), frame), frame, if flip_x == 1 { 0.0 } else { 180.0 })
  expect place.spot.radius().is_near(25.0, 1e-9)
}
