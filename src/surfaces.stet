// The optics: which back surface gives a prescription, and how far apart the surfaces then are.
import ./catalog { Blank, one_diopter_radius }
import ./frame { Spot }
import ./millimeters { Mm }
import ./prescription { Prescription }

// Curvatures are in 1/mm, and are positive where a surface is concave toward the eye. The front is
// a sphere. Each meridian of the back is a circle, whose curvature follows Euler's sine-squared
// rule between the two principal ones. So thickness only rises or only falls on the way out from
// the center, and a lens is thinnest and thickest either there or on its edge.
pub type Surfaces {
  pub readonly center: Mm,
  pub readonly front: F64,
  pub readonly back_along_axis: F64,
  pub readonly back_across_axis: F64,
  axis_direction: Spot,
}

// A prescription gives the back vertex power. Light converges further on its way through the lens,
// so a thicker lens needs a steeper back.
pub fn Surfaces.solve(prescription: Prescription, blank: Blank, center: Mm) -> Surfaces {
  claim result.center == center

  index = F64(blank.index)
  front = F64(blank.base_curve) / F64(one_diopter_radius)
  front_power = (index - 1.0) * front
  power_at_back = front_power / (1.0 - F64(center) / index * front_power)
  axis = F64(prescription.axis).to_radians()
  Surfaces {
    center,
    front,
    back_along_axis: (power_at_back - per_millimeter(prescription.high)) / (index - 1.0),
    back_across_axis: (power_at_back - per_millimeter(prescription.low)) / (index - 1.0),
    axis_direction: Spot { x: axis.cos(), y: axis.sin() },
  }
}

fn per_millimeter(quarter_diopters: Int) -> F64 { F64(quarter_diopters) / 4000.0 }

// The back is flattest along the axis.
pub fn Surfaces.has_convex_back(self) -> Bool { @back_along_axis < 0.0 }

// How far behind its own vertex each surface lies, in millimeters.
pub data Sags { front: F64, back: F64 }

// Returns none if a surface curves too tightly to reach the spot.
pub fn Surfaces.sags_at(self, spot: Spot) -> Sags? {
  radius = spot.radius()
  if radius == 0.0 { return Sags { front: 0.0, back: 0.0 } }

  Sags { front: try sag(@front, radius), back: try sag(@back_toward(spot), radius) }
}

// The back's curvature in the meridian through a spot, which can't be the center.
fn Surfaces.back_toward(self, spot: Spot) -> F64 {
  sine = (spot.y * @axis_direction.x - spot.x * @axis_direction.y) / spot.radius()
  @back_along_axis + (@back_across_axis - @back_along_axis) * sine * sine
}

// Whether the back has turned by nearly 60 degrees, or more, on its way out to a spot.
pub fn Surfaces.is_steep_at(self, spot: Spot) -> Bool { @back_toward(spot) * spot.radius() > 0.85 }

// This form of the sag formula also holds for a flat surface.
fn sag(curvature: F64, radius: F64) -> F64? {
  slope = curvature * radius
  if slope.abs() >= 1.0 { return none }
  slope * radius / (1.0 + (1.0 - slope * slope).sqrt())
}

// The thickness parallel to the optical axis. It's rounded down, so that a lens is never taken for
// thicker than it is, and is negative where the surfaces have crossed.
pub fn Surfaces.thickness_at(self, spot: Spot) -> Mm? {
  sags = try @sags_at(spot)
  gain =
    ((sags.back - sags.front) * 1000.0).floor().to_int() else panic("a sag is under its radius")
  @center + Mm.units(gain)
}
