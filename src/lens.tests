import math { tau }
import random
import ./catalog { BaseCurve, Minimum, RefractiveIndex }
import ./outline { Point }
import ./prescription { Form, Power }
import ./samples { box_frame, frame_of, made, plain_blank, point_at, round_frame, rx }

test "a minus lens has the blank's least center" {
  lens = made(rx("-5"), box_frame())
  expect lens.surfaces.center == 2
  expect lens.edge.max() == 7.435
}

test "a plus lens is as thick as its farthest edge needs, worked by hand" {
  // At 30 mm the front's sag is 4.606 mm. A center of 4.64 mm needs a back of -1.0785 D, whose sag
  // is 0.972 mm, and that leaves 1.005 mm.
  lens = made(rx("+4"), box_frame())
  expect lens.surfaces.center == 4.64
  expect lens.edge.min() == 1.005
}

test "the thinnest edge may be in the middle of a side" {
  // At 18 mm, a center of 1.65 mm leaves 1.993 mm, and one of 1.66 mm leaves 2.003 mm.
  lens = made(rx("-1"), box_frame(), Blank { ..plain_blank(), min_center: 1, min_edge: 2 })
  expect lens.surfaces.center == 1.66
}

test "a blank that just reaches the corners covers them, until the pupil moves" {
  job = Job { prescription: rx("-2"), frame: box_frame() }
  blank = Blank { ..plain_blank(), diameter: 60 }
  expect cut(job, blank) is :made(_)
  expect cut(job, Blank { ..blank, diameter: 59.999 }) is :refused(:too_small)
  expect cut(Job { ..job, frame: box_frame(Point { x: 0.001, y: 0 }) }, blank)
    is :refused(:too_small)
}

test "a back that's convex, or that can't reach the edge, is refused" {
  frame = round_frame(30.0)
  expect cut(Job { prescription: rx("+6", "-3", 90), frame }, plain_blank())
    is :refused(:convex_back)
  expect cut(Job { prescription: rx("-12"), frame }, plain_blank()) is :refused(:too_steep)
}

test "a steep meridian only has to reach the edge in its own direction" {
  frame = frame_of([
    Point { x: -30, y: 0 },
    Point { x: 0, y: -15 },
    Point { x: 30, y: 0 },
    Point { x: 0, y: 15 },
  ])
  expect cut(Job { prescription: rx("-6", "-8", 180), frame }, plain_blank()) is :made(_)
  expect cut(Job { prescription: rx("-6", "-8", 90), frame }, plain_blank()) is :refused(:too_steep)
}

test "any prescription on any blank ends in a lens or a refusal" (
  prescription: Prescription,
  blank: Blank,
) {
  reach = F64(blank.diameter) / 2.0 - 0.001
  frame = frame_of([point_at(reach, 0.0), point_at(reach, 2.0), point_at(1.0, 4.0)])
  expect cut(Job { prescription, frame }, blank) is not :refused(:too_small)
}

// The textbook's way, in meters and diopters, with nothing of the program's. x and y are in mm.
fn model_thickness(form: Form, blank: Blank, center: F64, x: F64, y: F64) -> F64 {
  n = F64(blank.index)
  front = F64(blank.base_curve) * (n - 1.0) / 0.53
  turn = y.atan2(x) - F64(form.axis).to_radians()
  power = form.sphere.diopters() + form.cylinder.diopters() * turn.sin().powi(2)
  back = power - front / (1.0 - center / 1000.0 / n * front)
  center + model_sag(-back, n, x.hypot(y)) - model_sag(front, n, x.hypot(y))
}

fn model_sag(power: F64, n: F64, distance: F64) -> F64 {
  if power == 0.0 { return 0.0 }
  radius = 1000.0 * (n - 1.0) / power
  radius - radius.sign() * (radius * radius - distance * distance).sqrt()
}

// Measures at 2,000 places on each side, which is far finer than the program's spots.
fn model_thinnest_edge(form: Form, blank: Blank, center: Mm, frame: Frame) -> F64 {
  var thinnest = F64.infinity()
  for side in frame.outline.sides() {
    for step in 0..2000 {
      part = F64(step) / 2000.0
      x = F64(side.start.x) * (1.0 - part) + F64(side.end.x) * part - F64(frame.pupil.x)
      y = F64(side.start.y) * (1.0 - part) + F64(side.end.y) * part - F64(frame.pupil.y)
      thinnest = min(thinnest, model_thickness(form, blank, F64(center), x, y))
    }
  }

  thinnest
}

// A lopsided shape that's often concave, with the pupil off center.
fn random_frame(edit rng: random.Rng) -> Frame {
  var corners = List<Point>()
  for step in 0..7 {
    corners.push(point_at(12.0 + 18.0 * rng.float(), tau * (F64(step) + 0.6 * rng.float()) / 7.0))
  }

  frame_of(corners, point_at(4.0 * rng.float(), tau * rng.float()))
}

fn random_blank(edit rng: random.Rng) -> Blank {
  Blank {
    ..plain_blank(),
    index: RefractiveIndex.units(rng.between(14_900, 19_000)),
    base_curve: BaseCurve.units(rng.between(0, 1400)),
    min_center: Minimum.units(10 * rng.between(80, 250)),
    min_edge: Minimum.units(10 * rng.between(50, 300)),
  }
}

// Whether a thin-lens estimate bears a refusal out. Thickness adds under 15% to these fronts.
fn has_cause(reason: Refusal, prescription: Prescription, blank: Blank, frame: Frame) -> Bool {
  n = F64(blank.index)
  front = F64(blank.base_curve) * (n - 1.0) / 0.53
  match reason {
    :too_small => false
    :convex_back => F64(prescription.high) / 4.0 > front
    :too_steep => {
      steepest_back = 1.15 * front - F64(prescription.low) / 4.0
      frame.edge.any(spot => spot.radius() >= 1000.0 * (n - 1.0) / steepest_back)
    }
  }
}

test "the model finds enough edge everywhere, and too little with a thinner center" {
  var rng = random.new(7), made_count = 0, thickened_count = 0
  for _ in 0..300 {
    form = Form {
      sphere: Power { quarters: rng.between(-48, 32) },
      cylinder: Power { quarters: rng.between(-24, 24) },
      axis: rng.between(0, 180),
    }

    prescription = Prescription.of(form) else panic("it's in range")
    frame = random_frame(edit rng)
    blank = random_blank(edit rng)
    outcome = cut(Job { prescription, frame }, blank)
    if outcome is :refused(reason) { expect has_cause(reason, prescription, blank, frame) }
    :made(lens) = outcome else continue
    made_count += 1

    center = lens.surfaces.center
    for index, spot in frame.edge {
      error = model_thickness(form, blank, F64(center), spot.x, spot.y) - F64(lens.edge[index])
      expect -1e-8 <= error <= 0.001 + 1e-8
    }

    expect model_thinnest_edge(form, blank, center, frame) >= F64(blank.min_edge)
    if center > blank.min_center {
      thickened_count += 1
      expect model_thinnest_edge(form, blank, center - 0.01, frame) < F64(blank.min_edge) + 0.001
    }
  }

  expect made_count >= 200 and thickened_count >= 100
}
