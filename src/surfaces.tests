import ./catalog { BaseCurve, RefractiveIndex }
import ./samples { plain_blank, rx }

// Follows a ray that arrives parallel to the axis through both surfaces by Snell's law, and returns
// the power in diopters, from where the ray would cross the axis.
fn traced_power(front: F64, back: F64, center: F64, index: F64) -> F64 {
  height = 0.001
  front_normal = (height * front).asin()
  inside = front_normal - (front_normal.sin() / index).asin()
  exit_height = height - center * inside.tan()
  back_normal = (exit_height * back).asin()
  outside = back_normal - (index * (back_normal - inside).sin()).asin()
  1000.0 * outside.tan() / exit_height
}

type Center = Mm where 0 <= it <= 25

test "a traced ray finds the prescribed power in both meridians" (
  prescription: Prescription,
  blank: Blank,
  center: Center,
) {
  surfaces = Surfaces.solve(prescription, blank, center)
  along = traced_power(surfaces.front, surfaces.back_along_axis, F64(center), F64(blank.index))
  across = traced_power(surfaces.front, surfaces.back_across_axis, F64(center), F64(blank.index))
  expect along.is_near(prescription.minus_form().sphere.diopters(), 1e-4)
  expect across.is_near(prescription.plus_form().sphere.diopters(), 1e-4)
}

test "a minus lens, worked by hand" {
  // The front's 5 D is 5.0336 D after 2 mm, so the back is -10.0336 D, with a radius of 49.8328 mm.
  // At 30 mm out, the sags are 4.6061 mm and 10.0420 mm.
  surfaces = Surfaces.solve(rx("-5"), plain_blank(), 2)
  expect (1.0 / surfaces.back_along_axis).is_near(49.8328, 1e-4)
  expect surfaces.thickness_at(Spot { x: 18.0, y: -24.0 }) == 7.435
  expect surfaces.thickness_at(Spot { x: 0.0, y: 0.0 }) == 2
  expect surfaces.thickness_at(Spot { x: 50.0, y: 0.0 }) is none
}

test "a minus cylinder adds thickness across its axis, which turns counterclockwise" {
  surfaces = Surfaces.solve(rx("0", "-4", 45), Blank { ..plain_blank(), base_curve: 0 }, 2)
  expect surfaces.thickness_at(Spot { x: 20.0, y: 20.0 }) == 2
  expect surfaces.thickness_at(Spot { x: -20.0, y: 20.0 }) == 5.242
}

// The sag of a circle with the radius `tube`, swept along x on one with the radius `ring`.
fn torus_sag(ring: F64, tube: F64, x: F64, y: F64) -> F64 {
  swept = ring - tube + (tube * tube - y * y).sqrt()
  ring - (swept * swept - x * x).sqrt()
}

// The two forms have the same principal curves, and differ by up to 0.07 mm on this lens.
test "the back lies between the tire and barrel forms of a true torus" {
  surfaces = Surfaces.solve(rx("-2", "-2", 180), plain_blank(), 2)
  angle = F64(5 * each(0..=18)).to_radians()
  spot = Spot { x: 30.0 * angle.cos(), y: 30.0 * angle.sin() }
  flat = 1.0 / surfaces.back_along_axis
  steep = 1.0 / surfaces.back_across_axis
  sags = surfaces.sags_at(spot) else panic("it reaches")
  expect sags.back >= torus_sag(flat, steep, spot.x, spot.y) - 1e-9
  expect sags.back <= torus_sag(steep, flat, spot.y, spot.x) + 1e-9
}

// A back is flat where the front's power F grows to the prescribed P, which is at a center of
// n (1/F - 1/P) meters. This is that center in hundredths of a millimeter, as an exact fraction.
fn flat_center(index: RefractiveIndex, base_curve: BaseCurve, quarters: Int) -> (Int, Int) {
  front = (index.units - 10_000) * base_curve.units  // F, in 530,000ths of a diopter
  (10 * index.units * (530_000 * quarters - 4 * front), front * quarters)
}

test "a back is convex just below the center that makes it flat, and not from there up" {
  index = RefractiveIndex.units(100 * each(149..=190))
  for curve in 25..=1500 by 25 {
    blank = Blank { ..plain_blank(), index, base_curve: BaseCurve.units(curve) }
    for quarters in 1..=160 {
      (numerator, denominator) = flat_center(index, blank.base_curve, quarters)
      center = Mm.units(10 * numerator.ceil_div(denominator))
      if center <= 0 or center > 30 { continue }

      prescription = rx("{F64(quarters) / 4.0}")
      expect Surfaces.solve(prescription, blank, center - 0.01).has_convex_back()
      expect not Surfaces.solve(prescription, blank, center).has_convex_back()
    }
  }
}
