import math { tau }
import random
import ./model { Order, Place, random_blank, random_mount_edge, random_order }
import ./outline { Coordinate, Point }
import ./prescription { Form, Power }
import ./samples { box_frame, frame_of, made, plain_blank, point_at, round_frame, rx }

test "a minus lens has the blank's least center" {
  lens = made(rx("-5"), box_frame())
  expect lens.surfaces.center == 2
  expect lens.edge.max() == 7.435
}

test "a plus lens is as thick as its farthest edge needs, worked by hand" {
  // At 30 mm the front's sag is 4.606 mm. A center of 4.64 mm needs a back of -1.0785 D, whose sag
  // is 0.972 mm, and that leaves 1.005 mm.
  lens = made(rx("+4"), box_frame())
  expect lens.surfaces.center == 4.64
  expect lens.edge.min() == 1.005
}

test "the thinnest edge may be in the middle of a side" {
  // At 18 mm, a center of 1.65 mm leaves 1.993 mm, and one of 1.66 mm leaves 2.003 mm.
  lens = made(rx("-1"), box_frame(), Blank { ..plain_blank(), min_center: 1, min_edge: 2 })
  expect lens.surfaces.center == 1.66
}

fn mounted(prescription: Prescription, mount_edge: Minimum, blank: Blank = plain_blank()) -> Lens {
  :made(lens) = cut(Job { prescription, frame: box_frame(), mount_edge }, blank)
    else panic("the blank should do")
  lens
}

test "a plus lens is thickened for its mount, worked by hand" {
  // A center of 5.62 mm needs a back of -1.0955 D, whose sag at 30 mm is 0.987 mm. Less the front's
  // 4.606 mm, that leaves 2.0009 mm, which hasn't 0.001 mm to spare.
  expect mounted(rx("+4"), 2).surfaces.center == 5.63
}

test "a mount changes nothing if the lens has the edge anyway, or its blank needs as much" {
  expect mounted(rx("-5"), 3).edge == made(rx("-5"), box_frame()).edge
  expect mounted(rx("+4"), each(0.01, 1)).edge == made(rx("+4"), box_frame()).edge
}

test "a mount's edge has 0.001 mm to spare too" {
  plate = Blank { ..plain_blank(), base_curve: 0 }
  expect mounted(rx("0"), 1.99, plate).surfaces.center == 2
  expect mounted(rx("0"), 2, plate).surfaces.center == 2.01
  expect mounted(rx("0"), 20, plate).surfaces.center == 20.01
}

test "a blank that just reaches the corners covers them, until the pupil moves" {
  job = Job { prescription: rx("-2"), frame: box_frame() }
  blank = Blank { ..plain_blank(), diameter: 60 }
  expect cut(job, blank) is :made(_)
  expect cut(job, Blank { ..blank, diameter: 59.999 }) is :refused(:too_small)
  expect cut(Job { ..job, frame: box_frame(Point { x: 0.001, y: 0 }) }, blank)
    is :refused(:too_small)
}

test "a back that's convex, or that can't reach the edge, is refused" {
  frame = round_frame(30.0)
  expect cut(Job { prescription: rx("+6", "-3", 90), frame }, plain_blank())
    is :refused(:convex_back)
  expect cut(Job { prescription: rx("-12"), frame }, plain_blank()) is :refused(:too_steep)
}

test "a back that's flat will do, and one that's the least bit convex won't" {
  // This front has 8.00 D, which grows to 8.25 D over 5.682 mm.
  job = Job { prescription: rx("+8.25"), frame: round_frame(10.0) }
  blank = Blank { ..plain_blank(), base_curve: 8.48 }
  expect cut(job, Blank { ..blank, min_center: 5.69 }) is :made(_)
  expect cut(job, Blank { ..blank, min_center: 5.68 }) is :refused(:convex_back)
  expect cut(Job { ..job, prescription: rx("0") }, Blank { ..blank, base_curve: 0 }) is :made(_)
}

test "a back that's exactly flat will do, however the arithmetic rounds" {
  // This front has 600/53 D, which grows to exactly 12 D over 7.5 mm.
  job = Job { prescription: rx("+12"), frame: round_frame(10.0) }
  expect cut(job, Blank { ..plain_blank(), base_curve: 12, min_center: 7.5 }) is :made(_)
}

fn spike(length: Mm) -> Frame {
  tip = Coordinate.of(length) else panic("it's in range")
  frame_of([Point { x: -9, y: -9 }, Point { x: tip, y: 0 }, Point { x: -9, y: 9 }])
}

test "the back is judged at the center that the edge needs" {
  // With the blank's least center, the back would be convex in both frames. At 24 mm the front's
  // sag is 4.7917 mm, and a center of 5.79 mm gives a back with 0.0028 mm, which leaves 1.0011 mm.
  prescription = rx("+8.25")
  blank = Blank { ..plain_blank(), base_curve: 8.48 }
  expect made(prescription, spike(24), blank).surfaces.center == 5.79
  expect cut(Job { prescription, frame: spike(23.4) }, blank) is :refused(:convex_back)
}

test "a back that only just reaches the farthest corner will do" {
  // The back's radius is 25 mm.
  blank = Blank { ..plain_blank(), base_curve: 0 }
  expect cut(Job { prescription: rx("-20"), frame: spike(24.999) }, blank) is :made(_)
  expect cut(Job { prescription: rx("-20"), frame: spike(25.001) }, blank) is :refused(:too_steep)
}

test "the back is judged at the center that the mount needs" {
  flat = Blank { ..plain_blank(), base_curve: 8.48 }
  plus = Job { prescription: rx("+8.25"), frame: spike(23.4) }
  expect cut(plus, flat) is :refused(:convex_back)
  expect cut(Job { ..plus, mount_edge: 2 }, flat) is :made(_)

  // The back's radius is 29.354 mm with a center of 2 mm, and 29.325 mm with one of 3 mm.
  minus = Job { prescription: rx("-12"), frame: spike(29.34) }
  expect cut(minus, plain_blank()) is :made(_)
  expect cut(Job { ..minus, mount_edge: 4 }, plain_blank()) is :refused(:too_steep)
}

test "a steep meridian only has to reach the edge in its own direction" {
  frame = frame_of([
    Point { x: -30, y: 0 },
    Point { x: 0, y: -15 },
    Point { x: 30, y: 0 },
    Point { x: 0, y: 15 },
  ])
  expect cut(Job { prescription: rx("-6", "-8", 180), frame }, plain_blank()) is :made(_)
  expect cut(Job { prescription: rx("-6", "-8", 90), frame }, plain_blank()) is :refused(:too_steep)
}

// A box whose top side is this far above the pupil.
fn box_corners(left: Coordinate, top: Coordinate) -> List<Point> {
  [
    Point { x: left, y: -5 },
    Point { x: 10.05, y: -5 },
    Point { x: 10.05, y: top },
    Point { x: left, y: top },
  ]
}

test "a back that falls short of the edge between two spots is refused" {
  // Straight up, the back's radius is 19.80198 mm. The nearest spots are 0.05 mm to each side.
  job = Job { prescription: rx("0", "-25.25", 180), frame: frame_of(box_corners(-10.05, 19.802)) }
  expect cut(job, Blank { ..plain_blank(), base_curve: 0 }) is :refused(:too_steep)
}

test "a blank is too steep exactly when the model's back misses some place on the edge" {
  blank = Blank { ..plain_blank(), base_curve: 0 }
  quarters = each(61..=160)
  form = Form { sphere: Power { quarters: 0 }, cylinder: Power { quarters: -quarters }, axis: 180 }

  // The top side is within 0.001 mm of the back's radius, inside it and then outside it. Each width
  // shifts the spots along it.
  for top in [(2_000_000 - 1) / quarters, 2_000_000 / quarters + 1] {
    for left in [-10_050, -10_030, -9985] {
      corners = box_corners(Coordinate.units(left), Coordinate.units(top))
      order = Order { form, corners, pupil: Point { x: 0, y: 0 } }
      is_missed = order.thickness(blank, 2.0, order.rim_toward(90)).is_nan()
        or order.edge(blank, 2.0).any(thickness => thickness.is_nan())
      outcome = cut(order.job(), blank)
      expect if is_missed { outcome is :refused(:too_steep) } else { outcome is :made(_) }
    }
  }
}

test "any prescription on any blank ends in a lens or a refusal" (
  prescription: Prescription,
  blank: Blank,
  mount_edge: Minimum?,
) {
  reach = F64(blank.diameter) / 2.0 - 0.001
  frame = frame_of([point_at(reach, 0.0), point_at(reach, 2.0), point_at(1.0, 4.0)])
  expect cut(Job { prescription, frame, mount_edge }, blank) is not :refused(:too_small)
}

fn model_thinnest_edge(order: Order, blank: Blank, center: Mm) -> F64 {
  order.edge(blank, F64(center)).min() else panic("an outline has an edge")
}

// Whether the model finds the same fault. It measures at other places than the program does, so
// its center may be one step off.
fn has_cause(reason: Refusal, order: Order, blank: Blank) -> Bool {
  center = order.least_center(blank)
  match reason {
    :too_small => false
    :convex_back => order.has_convex_back(blank, center - 0.01)
    :too_steep => order.edge(blank, center + 0.01).any(thickness => thickness.is_nan())
  }
}

test "the model finds enough edge everywhere, and too little with a thinner center" {
  has_mount = each(false, true)
  var rng = random.new(7), made_count = 0, thickened_count = 0, reasons = List<Refusal>()
  for _ in 0..300 {
    var order = random_order(edit rng)
    if has_mount { order.mount_edge = random_mount_edge(edit rng) }
    job = order.job()
    blank = random_blank(edit rng)
    outcome = cut(job, blank)
    if outcome is :refused(reason) {
      expect has_cause(reason, order, blank)
      reasons.push(reason)
    }

    :made(lens) = outcome else continue
    made_count += 1

    center = lens.surfaces.center
    expect not order.has_convex_back(blank, F64(center))
    for index, spot in job.frame.edge {
      exact = order.thickness(blank, F64(center), Place { x: spot.x, y: spot.y })
      expect -1e-8 <= exact - F64(lens.edge[index]) <= 0.001 + 1e-8
    }

    expect model_thinnest_edge(order, blank, center) >= order.least_edge(blank)
    if center > blank.min_center {
      thickened_count += 1
      expect model_thinnest_edge(order, blank, center - 0.01) < order.least_edge(blank) + 0.001
    }
  }

  expect made_count >= 200 and thickened_count >= 100
  expect reasons.count(reason => reason == :convex_back) >= 20
  expect reasons.count(reason => reason == :too_steep) >= 10
}

// The back's radius is 12.5 mm. Between two spots, such an edge once fell 0.002 mm short.
test "a back that's nearly a hemisphere keeps the minimum between the spots" {
  count = each(61, 115, 160, 281)
  radius = each(12.498, 12.499)
  var order = Order {
    form: Form { sphere: Power { quarters: -160 }, cylinder: Power { quarters: 0 }, axis: 180 },
    corners: List.filled_by(count, step => point_at(radius, tau * F64(step) / F64(count))),
    pupil: Point { x: 0, y: 0 },
  }

  var blank = Blank { ..plain_blank(), base_curve: 0, min_center: 1 }
  if each(false, true) { order.mount_edge = 15 } else { blank.min_edge = 15 }
  :made(lens) = cut(order.job(), blank) else panic("the back reaches the corners")
  expect model_thinnest_edge(order, blank, lens.surfaces.center) >= 15.0
  expect model_thinnest_edge(order, blank, lens.surfaces.center - 0.01) < 15.001
}

test "a dip is found a quarter of the way between two spots" {
  // The back's radius is 12.5 mm. On the first side, its sag is 12.3419 mm at the place that's
  // nearest the pupil, and at least 12.3438 mm at both ends and in the middle.
  corners = [(12_499, -25), (12_499, 75), (-5000, 5000), (-5000, -5000)]
  frame = frame_of(corners.map(((x, y)) => Point { x: Mm.units(x), y: Mm.units(y) }))
  job = Job { prescription: rx("-40"), frame }
  blank = Blank { ..plain_blank(), base_curve: 0, min_edge: 15 }
  expect is_too_thin(job, blank, 2.659, 0)
  expect not is_too_thin(job, blank, 2.66, 0)
}
