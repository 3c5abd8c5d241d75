// Cuts the thinnest lens that one blank can make.
import ./catalog { Blank, Minimum }
import ./frame { Frame, Spot }
import ./millimeters { Mm }
import ./prescription { Prescription }
import ./surfaces { Surfaces }

// What the lens has to do and to fit. `mount_edge` is the edge that a groove or a hole needs.
pub data Job { prescription: Prescription, frame: Frame, mount_edge: Minimum? = none }

// Only `cut` makes a Lens. `edge` has the thickness at each of the frame's spots.
pub type Lens {
  pub readonly blank: Blank,
  pub readonly surfaces: Surfaces,
  pub readonly edge: List<Mm>,
}
  claim @surfaces.center >= @blank.min_center
  claim @edge.size > 0
  claim every thickness in @edge { thickness >= @blank.min_edge }

// The thickest that the lens is anywhere, which is what "thinnest lens" compares.
pub fn Lens.thickest(self) -> Mm {
  claim result >= @surfaces.center and every thickness in @edge { result >= thickness }
  claim result == @surfaces.center or @edge.has(result)

  edge = @edge.max() else panic("an outline has an edge")
  max(@surfaces.center, edge)
}

pub spec fn Lens.can_be_mounted(self, job: Job) -> Bool {
  if job.mount_edge is some(needed) {
    every thickness in @edge { thickness >= needed }
  } else {
    true
  }
}

pub type Refusal = too_small | convex_back | too_steep
pub type Outcome = made(Lens) | refused(Refusal)

const center_step: Mm = 0.01

// The edge can dip between two spots, so each has this to spare.
const dip_allowance: Mm = 0.001

// On a steep back it can dip further. So if a spot there has less than this to spare, the way to
// the next one is measured too, in this many steps.
const steep_dip_allowance: Mm = 1
const fine_steps = 100

// A back is steep once it has turned by nearly 60 degrees. Past 80, it may even reach two spots and
// miss the edge between them.
const steep = 0.85
const nearly_out_of_reach = 0.99

pub fn cut(job: Job, blank: Blank) -> Outcome {
  claim (result is :refused(:too_small)) == not job.frame.is_covered_by(blank.diameter)
  claim if result is :made(lens) {
    lens.blank == blank and lens.edge.size == job.frame.edge.size
  }

  claim if result is :made(lens) { lens.can_be_mounted(job) }

  // The edge that's reported is that of the surfaces that are reported, solved for this job.
  claim if result is :made(lens) {
    identical(lens.surfaces, Surfaces.solve(job.prescription, blank, lens.surfaces.center))
      and every i, spot in job.frame.edge { lens.surfaces.thickness_at(spot) == lens.edge[i] }
  }

  claim if result is :made(lens) {
    is_least_center(job, blank, lens.surfaces.center) and not lens.surfaces.has_convex_back()
  }

  // A blank that covers the outline is only turned down for a fault that the thinnest lens would
  // have.
  claim if result is :refused(:convex_back) {
    any center: Mm {
      is_least_center(job, blank, center)
        and Surfaces.solve(job.prescription, blank, center).has_convex_back()
    }
  }

  claim if result is :refused(:too_steep) {
    any center: Mm {
      is_least_center(job, blank, center)
        and falls_short(Surfaces.solve(job.prescription, blank, center), job.frame)
    }
  }

  // So no blank that can make the lens is lost.
  claim every center: Mm {
    if can_make(job, blank, center) { result is :made(lens) and lens.surfaces.center == center }
  }

  if blank.diameter < job.frame.least_diameter() { return :refused(:too_small) }

  surfaces = Surfaces.solve(job.prescription, blank, least_center(job, blank))
  if surfaces.has_convex_back() { return :refused(:convex_back) }

  edge = edge_of(surfaces, job.frame) else return :refused(:too_steep)
  :made(Lens { blank, surfaces, edge })
}

// Returns none if the surfaces don't reach the whole edge.
fn edge_of(surfaces: Surfaces, frame: Frame) -> List<Mm>? {
  claim if result is none { falls_short(surfaces, frame) }
  claim if result is some(edge) {
    edge.size == frame.edge.size
      and every i, spot in frame.edge { surfaces.thickness_at(spot) == edge[i] }
  }

  var edge = List<Mm>()
  for at, spot in frame.edge {
    edge.push(try surfaces.thickness_at(spot))
    if surfaces.steepness_at(spot) <= nearly_out_of_reach { continue }
    for step in 1..fine_steps {
      if surfaces.thickness_at(fine_spot(frame, at, step)) is none { return none }
    }
  }

  edge
}

spec fn falls_short(surfaces: Surfaces, frame: Frame) -> Bool {
  any at, spot in frame.edge {
    surfaces.thickness_at(spot) is none
      or any step in 1..fine_steps { surfaces.thickness_at(fine_spot(frame, at, step)) is none }
  }
}

spec fn can_make(job: Job, blank: Blank, center: Mm) -> Bool {
  surfaces = Surfaces.solve(job.prescription, blank, center)
  job.frame.is_covered_by(blank.diameter)
    and is_least_center(job, blank, center)
    and not surfaces.has_convex_back()
    and not falls_short(surfaces, job.frame)
}

spec fn is_least_center(job: Job, blank: Blank, center: Mm) -> Bool {
  center >= blank.min_center
    and nothing_thinner_will_do(job, blank, center)
    and every at in 0..job.frame.edge.size { not is_too_thin(job, blank, center, at) }
}

// Every allowed center below this one, in steps of 0.01 mm, leaves too little edge somewhere.
spec fn nothing_thinner_will_do(job: Job, blank: Blank, center: Mm) -> Bool {
  center.units % 10 == 0 and every thinner: Mm {
    if blank.min_center <= thinner < center and thinner.units % 10 == 0 {
      any at in 0..job.frame.edge.size { is_too_thin(job, blank, thinner, at) }
    }
  }
}

fn least_center(job: Job, blank: Blank) -> Mm {
  claim result >= blank.min_center
  claim every at in 0..job.frame.edge.size { not is_too_thin(job, blank, result, at) }
  claim nothing_thinner_will_do(job, blank, result)
  claim every spot in job.frame.edge {
    not has_too_little(Surfaces.solve(job.prescription, blank, result), job, blank, spot)
  }

  // The back is solved again for each center. A thicker center thickens the whole edge, so the
  // second time around only confirms the first.
  var center: Mm = blank.min_center
  loop {
    before = center
    for at in 0..job.frame.edge.size {
      invariant center >= before

      // While the center hasn't grown, every spot so far has enough edge.
      invariant if center == before {
        every i in 0..at { not is_too_thin(job, blank, before, i) }
      }

      while is_too_thin(job, blank, center, at) { center += center_step }
    }

    if center == before { return center }
  }
}

// Judges the edge from the spot at this index up to the next one.
fn is_too_thin(job: Job, blank: Blank, center: Mm, at: Int) -> Bool {
  require 0 <= at < job.frame.edge.size
  spec solved = Surfaces.solve(job.prescription, blank, center)
  claim if has_too_little(solved, job, blank, job.frame.edge[at]) { result }
  claim if result {
    has_too_little(solved, job, blank, job.frame.edge[at]) or any step in 1..fine_steps {
      has_too_little(solved, job, blank, fine_spot(job.frame, at, step))
    }
  }

  surfaces = Surfaces.solve(job.prescription, blank, center)
  spot = job.frame.edge[at]
  needed = edge_needed(job, blank)

  // A place that the surfaces can't reach has no thickness to judge. `cut` refuses such a lens.
  spare = (surfaces.thickness_at(spot) else return false) - needed
  if spare < dip_allowance { return true }
  if spare >= steep_dip_allowance or surfaces.steepness_at(spot) <= steep { return false }

  for step in 1..fine_steps {
    thickness = surfaces.thickness_at(fine_spot(job.frame, at, step)) else continue
    if thickness - needed < dip_allowance { return true }
  }

  false
}

fn edge_needed(job: Job, blank: Blank) -> Mm {
  mount_edge = job.mount_edge else return blank.min_edge
  max(blank.min_edge, mount_edge)
}

spec fn has_too_little(surfaces: Surfaces, job: Job, blank: Blank, spot: Spot) -> Bool {
  surfaces.thickness_at(spot) is some(thickness)
    and (thickness.units < blank.min_edge.units + 1
      or (job.mount_edge is some(needed) and thickness.units < needed.units + 1))
}

fn fine_spot(frame: Frame, at: Int, step: Int) -> Spot {
  require 0 <= at < frame.edge.size

  // It's on the edge, this many hundredths of the way to the next spot.
  spec next = frame.edge[if at + 1 < frame.edge.size { at + 1 } else { 0 }]
  claim if 0 <= step <= 100 {
    lies_between(result, frame.edge[at], next, F64(step) / 100.0)
  }

  frame.edge[at].toward(frame.edge[(at + 1) % frame.edge.size], F64(step) / F64(fine_steps))
}

// To within a nanometer in x and in y. No spot is over 100 mm out on a blank.
spec fn lies_between(place: Spot, start: Spot, end: Spot, part: F64) -> Bool {
  opaque
  if start.x.abs() <= 100.0
      and start.y.abs() <= 100.0
      and end.x.abs() <= 100.0
      and end.y.abs() <= 100.0 {
    (start.x * (1.0 - part) + end.x * part - place.x).abs() <= 1e-6
      and (start.y * (1.0 - part) + end.y * part - place.y).abs() <= 1e-6
  } else {
    true
  }
}
