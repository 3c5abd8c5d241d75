// Places the pupils in a pair of outlines, from the optometrist's measurements.
import ./eye { Eye }
import ./frame { Frame }
import ./millimeters { Hundredths, Mm, as_mm }
import ./outline { Coordinate, Outline, Point }

pub type Measurement = Hundredths where 0 < it <= 100  // in millimeters

// A measurement as it's written: one number, or one for each eye.
pub type Reading = single(Measurement) | separate(right: Measurement, left: Measurement)

pub Reading is Shown, FromText {
  misfit = "must be R,L or one number, each above 0 and at most 100, to at most two places"

  fn read(text: Str) -> Reading? {
    (first, rest) = text.cut(',')
    second = rest else return :single(try read_measurement(first))
    :separate(try read_measurement(first), try read_measurement(second))
  }

  fn text(self) -> Text {
    match self {
      :single(length) => "{length}"
      :separate(right, left) => "{right},{left}"
    }
  }
}

fn read_measurement(text: Str) -> Measurement? { Measurement.of(try Hundredths.read(text.trim())) }

// `bridge` is the gap between the boxes around the outlines. `pd` is from its middle to the pupils,
// and `height` is theirs above the outline's lowest point.
pub data Fitting { bridge: Measurement, pd: Reading, height: Reading }

// It's exact, since half of a hundredth is five thousandths.
fn half(length: Measurement) -> Mm { Mm.units(5 * length.units) }

fn Fitting.pd_of(self, eye: Eye) -> Mm {
  match @pd {
    :single(total) => half(total)
    :separate(right, left) => as_mm(if eye is :right { right } else { left })
  }
}

fn Fitting.height_of(self, eye: Eye) -> Mm {
  match @height {
    :single(both) => as_mm(both)
    :separate(right, left) => as_mm(if eye is :right { right } else { left })
  }
}

// One eye's frame, given the right lens's outline. Returns none unless the pupil is inside it.
pub fn Fitting.frame(self, outline: Outline, eye: Eye) -> Frame? {
  claim if result is some(frame) {
    frame.outline == if eye is :right { outline } else { outline.mirrored() }
  }

  // The outline comes to half the bridge from the middle, and to the height below the pupil.
  claim if result is some(frame) {
    every point in outline.points {
      @past_bridge(point, frame.pupil, eye) >= 0 and @above_bottom(point, frame.pupil, eye) >= 0
    }
  }

  claim if result is some(frame) {
    any point in outline.points { @past_bridge(point, frame.pupil, eye) == 0 }
  }

  claim if result is some(frame) {
    any point in outline.points { @above_bottom(point, frame.pupil, eye) == 0 }
  }

  nasal_end = outline.points.map(point => point.x).max() else panic("an outline has points")
  bottom = outline.points.map(point => point.y).min() else panic("an outline has points")

  // A pupil that's beyond the range of coordinates is outside any outline.
  pupil = Point {
    x: try Coordinate.of(nasal_end + half(@bridge) - @pd_of(eye)),
    y: try Coordinate.of(bottom + @height_of(eye)),
  }

  match eye {
    :right => Frame.of(outline, pupil)
    :left => Frame.of(outline.mirrored(), pupil.mirrored())
  }
}

// How far outward of the bridge this eye has a point of the right outline. Here and below, the
// result is in thousandths.
spec fn Fitting.past_bridge(self, point: Point, pupil: Point, eye: Eye) -> Int {
  pd = match (@pd, eye) {
    (:single(total), _) => 10 * total.units / 2
    (:separate(own, _), :right) | (:separate(_, own), :left) => 10 * own.units
  }

  past_pupil = if eye is :right {
    pupil.x.units - point.x.units
  } else {
    -point.x.units - pupil.x.units
  }

  pd + past_pupil - 10 * @bridge.units / 2
}

spec fn Fitting.above_bottom(self, point: Point, pupil: Point, eye: Eye) -> Int {
  height = match (@height, eye) {
    (:single(own), _) | (:separate(own, _), :right) | (:separate(_, own), :left) => 10 * own.units
  }

  height + point.y.units - pupil.y.units
}
