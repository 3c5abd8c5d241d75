// An outline with a pupil in it. The blank and the optical center are both centered on the pupil.
import ./eye { Degrees }
import ./millimeters { Mm }
import ./outline { Outline, Point, Side }

// The edge is measured at every corner, and at least this often between them.
const spot_spacing: Mm = 0.1

// A place on the edge, in millimeters from the pupil.
pub data Spot { x: F64, y: F64 }

pub fn Spot.radius(self) -> F64 {
  claim if @x.abs() <= 100.0 and @y.abs() <= 100.0 {
    result >= 0.0 and (result * result - @x * @x - @y * @y).abs() <= 1e-9
  }

  (@x * @x + @y * @y).sqrt()
}

pub fn Spot.dot(self, other: Spot) -> F64 { @x * other.x + @y * other.y }
pub fn Spot.cross(self, other: Spot) -> F64 { @x * other.y - @y * other.x }

pub fn Spot.degrees(self) -> Degrees {
  nearest = @y.atan2(@x).to_degrees().round().to_int() else panic("an angle is finite")
  nearest.floor_mod(360)
}

// The place that's this part of the way to the other spot.
pub fn Spot.toward(self, other: Spot, part: F64) -> Spot {
  Spot { x: @x + (other.x - @x) * part, y: @y + (other.y - @y) * part }
}

// `edge` goes once around the outline.
pub type Frame {
  pub readonly outline: Outline,
  pub readonly pupil: Point,
  pub readonly edge: List<Spot>,
}
  claim @edge.size > 0

// Returns none unless the pupil is inside the outline.
pub fn Frame.of(take outline: Outline, pupil: Point) -> Frame? {
  claim (result is not none) == (old outline).surrounds(pupil)
  claim if result is some(frame) { frame.outline == old outline and frame.pupil == pupil }

  // The edge has the spots of each side in turn, and no others.
  claim if result is some(frame) {
    identical(frame.edge, frame.outline.sides().flat_map(side => spots_along(side, pupil)))
  }

  if not outline.surrounds(pupil) { return none }

  edge = outline.sides().flat_map(side => spots_along(side, pupil))
  Frame { outline, pupil, edge }
}

// The side's end is left to the next side.
fn spots_along(side: Side, pupil: Point) -> List<Spot> {
  // The spots begin at the corner, and divide the side into equal steps of at most 0.1 mm.
  claim result.size > 0
  claim circle_holds(
    200 * result.size,
    side.end.x.units - side.start.x.units,
    side.end.y.units - side.start.y.units,
  )

  claim every step, spot in result { is_on_side(spot, side, F64(step) / F64(result.size), pupil) }

  run = side.end.x.units - side.start.x.units
  rise = side.end.y.units - side.start.y.units
  steps = max(1, root_rounded_up(run * run + rise * rise).ceil_div(spot_spacing.units))
  List.filled_by(steps, step => spot_on(side, F64(step) / F64(steps), pupil))
}

// Whether the spot is this part of the way along the side, to within a nanometer in x and in y.
spec fn is_on_side(spot: Spot, side: Side, part: F64, pupil: Point) -> Bool {
  opaque
  x = F64(side.start.x) * (1.0 - part) + F64(side.end.x) * part
  y = F64(side.start.y) * (1.0 - part) + F64(side.end.y) * part
  (F64(pupil.x) + spot.x - x).abs() <= 1e-6 and (F64(pupil.y) + spot.y - y).abs() <= 1e-6
}

fn spot_on(side: Side, part: F64, pupil: Point) -> Spot {
  require 0.0 <= part <= 1.0
  claim is_on_side(result, side, part, pupil)

  spot_at(side.start, pupil).toward(spot_at(side.end, pupil), part)
}

fn spot_at(point: Point, pupil: Point) -> Spot {
  Spot { x: F64(point.x - pupil.x), y: F64(point.y - pupil.y) }
}

// The box around the outline, in millimeters from the pupil.
pub data Bounds { left: F64, right: F64, bottom: F64, top: F64 }

pub fn Bounds.width(self) -> F64 { @right - @left }
pub fn Bounds.height(self) -> F64 { @top - @bottom }

pub fn Frame.bounds(self) -> Bounds {
  var bounds = Bounds { left: 0.0, right: 0.0, bottom: 0.0, top: 0.0 }  // The pupil is inside.
  for spot in @edge {
    bounds = Bounds {
      left: min(bounds.left, spot.x),
      right: max(bounds.right, spot.x),
      bottom: min(bounds.bottom, spot.y),
      top: max(bounds.top, spot.y),
    }
  }

  bounds
}

// Whether a circle around the origin holds the point (x, y), all in one unit.
spec fn circle_holds(diameter: Int, x: Int, y: Int) -> Bool {
  diameter >= 0 and 4 * (x * x + y * y) <= diameter * diameter
}

pub spec fn Frame.is_covered_by(self, diameter: Mm) -> Bool {
  every corner in @outline.points {
    circle_holds(diameter.units, corner.x.units - @pupil.x.units, corner.y.units - @pupil.y.units)
  }
}

// The smallest blank that covers the outline once it's centered on the pupil.
pub fn Frame.least_diameter(self) -> Mm {
  claim every diameter: Mm { (diameter >= result) == @is_covered_by(diameter) }

  var least: Mm = 0
  for corner in @outline.points { least = max(least, diameter_to_reach(corner, @pupil)) }
  least
}

fn diameter_to_reach(corner: Point, pupil: Point) -> Mm {
  claim every diameter: Int {
    (diameter >= result.units)
      == circle_holds(diameter, corner.x.units - pupil.x.units, corner.y.units - pupil.y.units)
  }

  x = corner.x.units - pupil.x.units
  y = corner.y.units - pupil.y.units
  Mm.units(root_rounded_up(4 * (x * x + y * y)))
}

fn root_rounded_up(square: Size) -> Int {
  root = square.isqrt()
  if root * root == square { root } else { root + 1 }
}

// Covering the corners is enough: a circle that holds both ends of a side holds the point that
// divides it in any ratio. Everything is scaled by the sum of the weights, to stay whole.
pub proof fn no_side_leaves_the_blank(diameter: Int, a: (Int, Int), b: (Int, Int), m: Int, n: Int) {
  require circle_holds(diameter, a.0, a.1), circle_holds(diameter, b.0, b.1), m >= 0, n >= 0
  claim circle_holds((m + n) * diameter, m * a.0 + n * b.0, m * a.1 + n * b.1)

  a_squared = a.0 * a.0 + a.1 * a.1
  b_squared = b.0 * b.0 + b.1 * b.1
  apart = (a.0 - b.0) * (a.0 - b.0) + (a.1 - b.1) * (a.1 - b.1)
  x = m * a.0 + n * b.0
  y = m * a.1 + n * b.1

  // This is Stewart's theorem.
  prove x * x + y * y == (m + n) * (m * a_squared + n * b_squared) - m * n * apart
  prove m * n * apart >= 0
  prove 4 * (m * a_squared + n * b_squared) <= (m + n) * diameter * diameter
}
