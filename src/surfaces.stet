// The optics: which back surface gives a prescription, and how far apart the surfaces then are.
import ./catalog { Blank, one_diopter_radius }
import ./frame { Spot }
import ./millimeters { Mm }
import ./prescription { Prescription }

// Curvatures are in 1/mm, and are positive where a surface is concave toward the eye. The front is
// a sphere. Each meridian of the back is a circle, whose curvature follows Euler's sine-squared
// rule between the two principal ones. So thickness only rises or only falls on the way out from
// the center, and a lens is thinnest and thickest either there or on its edge.
pub type Surfaces {
  pub readonly center: Mm,
  pub readonly front: F64,
  pub readonly back_along_axis: F64,
  pub readonly back_across_axis: F64,
  axis_direction: Spot,
}

pub fn Surfaces.solve(prescription: Prescription, blank: Blank, center: Mm) -> Surfaces {
  claim result.center == center

  // The front is the blank's, and each principal meridian has its prescribed power.
  claim (result.front * 530.0 - F64(blank.base_curve)).abs() <= 1e-9
  claim if 0 <= center <= 30 {
    result.has_power(result.back_along_axis, blank, prescription.high)
      and result.has_power(result.back_across_axis, blank, prescription.low)
  }

  index = F64(blank.index)
  front = F64(blank.base_curve) / F64(one_diopter_radius)
  axis = F64(prescription.axis).to_radians()
  Surfaces {
    center,
    front,
    back_along_axis: back_for(per_millimeter(prescription.high), front, F64(center), index),
    back_across_axis: back_for(per_millimeter(prescription.low), front, F64(center), index),
    axis_direction: Spot { x: axis.cos(), y: axis.sin() },
  }
}

spec fn Surfaces.has_power(self, back: F64, blank: Blank, quarters: Int) -> Bool {
  focuses(F64(quarters) / 4000.0, @front, back, F64(@center), F64(blank.index))
}

// Follows a ray that arrives parallel to the axis, in the paraxial limit. Its bend over its height
// at the back is the power, in 1/mm, which has to be right to a millionth of a diopter.
spec fn focuses(power: F64, front: F64, back: F64, center: F64, index: F64) -> Bool {
  opaque
  bend_at_front = (index - 1.0) * front
  height_at_back = 1.0 - center / index * bend_at_front
  bend = bend_at_front + (1.0 - index) * back * height_at_back
  (bend / height_at_back - power).abs() <= 1e-9
}

// A prescription gives the back vertex power. Light converges further on its way through the lens,
// so a thicker lens needs a steeper back.
fn back_for(power: F64, front: F64, center: F64, index: F64) -> F64 {
  // These ranges hold every prescription and blank. In a much thicker lens, light could come to a
  // focus before it reached the back.
  spec is_in_range = power.abs() <= 0.041
    and 0.0 <= front <= 0.0472
    and 0.0 <= center <= 30.0
    and 1.29 <= index <= 2.21
  claim if is_in_range { focuses(power, front, result, center, index) }

  front_power = (index - 1.0) * front
  power_at_back = front_power / (1.0 - center / index * front_power)
  back = (power_at_back - power) / (index - 1.0)
  if back.abs() < flat_curvature { 0.0 } else { back }
}

// Rounding can leave a flat back with this much curvature, of either sign.
const flat_curvature = 1e-13

fn per_millimeter(quarter_diopters: Int) -> F64 { F64(quarter_diopters) / 4000.0 }

// The back is flattest along the axis.
pub fn Surfaces.has_convex_back(self) -> Bool { @back_along_axis < 0.0 }

// How far behind its own vertex each surface lies, in millimeters.
pub data Sags { front: F64, back: F64 }

// Returns none if a surface curves too tightly to reach the spot.
pub fn Surfaces.sags_at(self, spot: Spot) -> Sags? {
  claim if result is none {
    (@front * spot.radius()).abs() >= 1.0 or (@back_toward(spot) * spot.radius()).abs() >= 1.0
  }

  // Each sag is that of its own surface, at the spot's distance from the pupil.
  claim if result is some(found) and spot.radius() > 0.0 {
    is_sag_of(found.front, @front, spot.radius())
      and is_sag_of(found.back, @back_toward(spot), spot.radius())
  }

  radius = spot.radius()
  if radius == 0.0 { return Sags { front: 0.0, back: 0.0 } }

  Sags { front: try sag(@front, radius), back: try sag(@back_toward(spot), radius) }
}

// The back's curvature in the meridian through a spot, which can't be the center.
fn Surfaces.back_toward(self, spot: Spot) -> F64 {
  sine = (spot.y * @axis_direction.x - spot.x * @axis_direction.y) / spot.radius()
  @back_along_axis + (@back_across_axis - @back_along_axis) * sine * sine
}

// The sine of the angle that the back has turned through on its way out to a spot. At 1, it's a
// hemisphere, and reaches no further.
pub fn Surfaces.steepness_at(self, spot: Spot) -> F64 { @back_toward(spot) * spot.radius() }

// This form of the sag formula also holds for a flat surface.
fn sag(curvature: F64, radius: F64) -> F64? {
  // A circle reaches as far out as its own radius.
  claim (result is none) == (curvature * radius >= 1.0 or curvature * radius <= -1.0)
  claim if result is some(depth) { is_sag_of(depth, curvature, radius) }

  slope = curvature * radius
  if slope.abs() >= 1.0 { return none }
  slope * radius / (1.0 + (1.0 - slope * slope).sqrt())
}

// Whether this depth lies on the nearer half of the circle, this far from its vertex.
spec fn is_sag_of(depth: F64, curvature: F64, radius: F64) -> Bool {
  opaque
  if curvature.abs() <= 1.0 and 0.0 <= radius <= 100.0 {
    (curvature * (radius * radius + depth * depth) - 2.0 * depth).abs() <= 1e-6
      and depth.abs() <= radius + 1e-6
  } else {
    true
  }
}

// The thickness parallel to the optical axis. It's rounded down, so that a lens is never taken for
// thicker than it is, and is negative where the surfaces have crossed.
pub fn Surfaces.thickness_at(self, spot: Spot) -> Mm? {
  claim (result is none) == (@sags_at(spot) is none)
  claim if result is some(thickness) and @sags_at(spot) is some(found) {
    is_rounded_down(thickness.units - @center.units, found)
  }

  sags = try @sags_at(spot)
  gain =
    ((sags.back - sags.front) * 1000.0).floor().to_int() else panic("a sag is under its radius")
  @center + Mm.units(gain)
}

// Whether this many thousandths is what the sags add to the center. No sag is over 100 mm on a
// blank.
spec fn is_rounded_down(gain: Int, sags: Sags) -> Bool {
  lost = (sags.back - sags.front) * 1000.0 - F64(gain)
  if sags.front.abs() <= 100.0 and sags.back.abs() <= 100.0 {
    -1e-6 <= lost <= 1.0 + 1e-6
  } else {
    true
  }
}
