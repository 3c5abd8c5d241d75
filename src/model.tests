// A slow, plain model of a lens, worked the textbook's way from what the user wrote. It shares no
// code with the program, and has to stay that way. Lengths are in mm, and powers in diopters.
import math { tau }
import random
import ./catalog { BaseCurve, Blank, Density, Minimum, RefractiveIndex }
import ./lens { Job }
import ./outline { Point }
import ./prescription { Form, Power, Prescription }
import ./samples { frame_of, plain_blank, point_at }

pub data Order { form: Form, corners: List<Point>, pupil: Point, mount_edge: Minimum? = none }

// A place that's measured from the pupil.
pub data Place { x: F64, y: F64 }

pub fn Order.sides(self) -> List<(Place, Place)> {
  places = @corners.map(corner => {
    Place { x: F64(corner.x) - F64(@pupil.x), y: F64(corner.y) - F64(@pupil.y) }
  })

  List.filled_by(places.size, index => (places[index], places[(index + 1) % places.size]))
}

fn between(start: Place, end: Place, part: F64) -> Place {
  Place { x: start.x * (1.0 - part) + end.x * part, y: start.y * (1.0 - part) + end.y * part }
}

// The places that divide each side into this many steps.
pub fn Order.rim(self, steps: Int) -> List<Place> {
  @sides().flat_map(((start, end)) => {
    List.filled_by(steps, step => between(start, end, F64(step) / F64(steps)))
  })
}

// The farthest place on the outline in this direction.
pub fn Order.rim_toward(self, degrees: Int) -> Place {
  x = F64(degrees).to_radians().cos()
  y = F64(degrees).to_radians().sin()
  var reach = 0.0
  for (start, end) in @sides() {
    part = (start.y * x - start.x * y) / ((end.x - start.x) * y - (end.y - start.y) * x)
    place = between(start, end, part)
    if -1e-9 <= part <= 1.0 + 1e-9 { reach = max(reach, place.x * x + place.y * y) }
  }

  Place { x: reach * x, y: reach * y }
}

fn front_power(blank: Blank) -> F64 { F64(blank.base_curve) * (F64(blank.index) - 1.0) / 0.53 }

// The back's power in a meridian. It's negative where the back is concave.
pub fn Order.back_power(self, blank: Blank, center: F64, degrees: F64) -> F64 {
  turn = (degrees - F64(@form.axis)).to_radians()
  power = (F64(@form.sphere.quarters) + F64(@form.cylinder.quarters) * turn.sin().powi(2)) / 4.0
  front = front_power(blank)
  power - front / (1.0 - center / 1000.0 / F64(blank.index) * front)
}

// It's NaN where a surface doesn't reach.
pub fn Order.thickness(self, blank: Blank, center: F64, place: Place) -> F64 {
  back = @back_power(blank, center, place.y.atan2(place.x).to_degrees())
  distance = place.x.hypot(place.y)
  center + sag(-back, blank, distance) - sag(front_power(blank), blank, distance)
}

fn sag(power: F64, blank: Blank, distance: F64) -> F64 {
  if power == 0.0 { return 0.0 }
  radius = 1000.0 * (F64(blank.index) - 1.0) / power
  radius - radius.sign() * (radius * radius - distance * distance).sqrt()
}

// Measures at 2,000 places on each side, which is far finer than the program's spots.
pub fn Order.edge(self, blank: Blank, center: F64) -> List<F64> {
  @rim(2000).map(place => @thickness(blank, center, place))
}

// The edge has to do both for the blank and for the mount.
pub fn Order.least_edge(self, blank: Blank) -> F64 {
  if @mount_edge is some(needed) and needed > blank.min_edge { return F64(needed) }
  F64(blank.min_edge)
}

// The least center that leaves 0.001 mm of edge to spare, wherever the surfaces reach.
pub fn Order.least_center(self, blank: Blank) -> F64 {
  var center = F64(blank.min_center)
  for place in @rim(200) {
    while @thickness(blank, center, place) < @least_edge(blank) + 0.001 { center += 0.01 }
  }

  center
}

pub fn Order.has_convex_back(self, blank: Blank, center: F64) -> Bool {
  [0, 90].any(turn => @back_power(blank, center, F64(@form.axis + turn)) > 0.0)
}

// Adds up small columns, in the triangle between the pupil and each side.
pub fn Order.grams(self, blank: Blank, center: F64) -> F64 {
  var cubic_mm = 0.0
  for (start, end) in @sides() {
    for along in 0..40 {
      rim = between(start, end, (F64(along) + 0.5) / 40.0)
      for outward in 0..40 {
        part = (F64(outward) + 0.5) / 40.0
        area = (start.x * end.y - start.y * end.x) * part / 1600.0
        cubic_mm += area * @thickness(blank, center, Place { x: rim.x * part, y: rim.y * part })
      }
    }
  }

  cubic_mm.abs() / 1000.0 * F64(blank.density)
}

// The same order, as the program holds it.
pub fn Order.job(self) -> Job {
  prescription = Prescription.of(@form) else panic("the order is in range")
  Job { prescription, frame: frame_of(@corners, @pupil), mount_edge: @mount_edge }
}

// Either cylinder form, in a lopsided shape that's often concave, with the pupil off center.
pub fn random_order(edit rng: random.Rng) -> Order {
  form = Form {
    sphere: Power { quarters: rng.between(-48, 32) },
    cylinder: Power { quarters: rng.between(-24, 24) },
    axis: rng.between(0, 180),
  }

  var corners = List<Point>()
  for step in 0..7 {
    corners.push(point_at(12.0 + 18.0 * rng.float(), tau * (F64(step) + 0.6 * rng.float()) / 7.0))
  }

  if rng.below(2) == 0 { corners.reverse() }
  Order { form, corners, pupil: point_at(4.0 * rng.float(), tau * rng.float()) }
}

// Most are near a blank's own minimum, on either side of it.
pub fn random_mount_edge(edit rng: random.Rng) -> Minimum {
  most = if rng.below(4) == 0 { 2000 } else { 400 }
  Minimum.units(10 * rng.between(1, most))
}

pub fn random_blank(edit rng: random.Rng) -> Blank {
  Blank {
    ..plain_blank(),
    index: RefractiveIndex.units(rng.between(14_900, 19_000)),
    density: Density.units(rng.between(1000, 4000)),
    base_curve: BaseCurve.units(rng.between(0, 1400)),
    min_center: Minimum.units(10 * rng.between(80, 250)),
    min_edge: Minimum.units(10 * rng.between(50, 300)),
  }
}
