// Prescriptions, blanks and frames that the tests share.
import math { tau }
import ./catalog { Blank }
import ./frame { Frame }
import ./lens { Job, Lens, cut }
import ./millimeters { Mm }
import ./outline { Outline, Point }
import ./prescription { Axis, Form, Power, Prescription }

pub fn rx(sphere: Str, cylinder: Str = "0", axis: Axis = 180) -> Prescription {
  Prescription.of(Form { sphere: power(sphere), cylinder: power(cylinder), axis })
    else panic("the sample is in range")
}

fn power(text: Str) -> Power { Power.read(text) else panic("the sample is a power") }

// Its front has a radius of 100 mm, and a power of 5 diopters.
pub fn plain_blank() -> Blank {
  Blank {
    name: "plain",
    material: "Plain",
    index: 1.5,
    density: 1.25,
    diameter: 70,
    base_curve: 5.3,
    min_center: 2,
    min_edge: 1,
    price: 20,
  }
}

pub fn point_at(radius: F64, angle: F64) -> Point {
  Point { x: nearest(radius * angle.cos()), y: nearest(radius * angle.sin()) }
}

fn nearest(length: F64) -> Mm { Mm.from_float(length, :half_even) else panic("it's finite") }

pub fn frame_of(take points: List<Point>, pupil: Point = Point { x: 0, y: 0 }) -> Frame {
  outline = Outline.of(points) catch _ { panic("the sample is an outline") }
  Frame.of(outline, pupil) else panic("the sample's pupil is inside")
}

pub fn round_frame(radius: F64) -> Frame {
  frame_of(List.filled_by(720, step => point_at(radius, tau * F64(step) / 720.0)))
}

// 48 by 36 mm, so its corners are 30 mm from the middle.
pub fn box_frame(pupil: Point = Point { x: 0, y: 0 }) -> Frame {
  frame_of(
    [
      Point { x: -24, y: -18 },
      Point { x: 24, y: -18 },
      Point { x: 24, y: 18 },
      Point { x: -24, y: 18 },
    ],
    pupil,
  )
}

// The sample frame and catalog of README.md.
pub const rectangle: Str = embed "../examples/rectangle.csv"
pub const sample_blanks: Str = embed "../examples/catalog.csv"

// A right lens that's far from the origin, as a tracer gives it. Its box runs from 10,5 to 62,43.
pub const traced = "x,y\n62,26\n60,41\n37,43\n12,42\n10,27\n16,9\n35,5\n53,10\n"

// It's concave, with no symmetry, and 51 by 37 mm.
pub const lopsided = "x,y\n-22,-16\n10,-19\n25,-4\n16,3\n23,15\n-26,18\n"

// A right lens, whose upper temporal corner is swept up to a point.
pub const cat_eye = "x,y\n24,2\n17,10\n-5,13\n-24,19\n-24,2\n-16,-13\n0,-17\n17,-11\n"

pub const long_named_blanks = """
  name,material,index,density,diameter,base_curve,min_center,min_edge,price
  HI-PG-70-200,"1.67 high index, photochromic gray, anti-reflective",1.665,1.35,70,2,1.4,1,180
  HI-PG-70-600,"1.67 high index, photochromic gray, anti-reflective",1.665,1.35,70,6,2.0,1,120
  """

pub fn made(prescription: Prescription, frame: Frame, blank: Blank = plain_blank()) -> Lens {
  :made(lens) = cut(Job { prescription, frame }, blank) else panic("the blank should do")
  lens
}
