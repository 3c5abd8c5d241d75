// Cuts the thinnest lens that one blank can make.
import ./catalog { Blank }
import ./frame { Frame, Spot }
import ./millimeters { Mm }
import ./prescription { Prescription }
import ./surfaces { Surfaces }

// What the lens has to do and to fit.
pub data Job { prescription: Prescription, frame: Frame }

// Only `cut` makes a Lens. `edge` has the thickness at each of the frame's spots.
pub type Lens {
  pub readonly blank: Blank,
  pub readonly surfaces: Surfaces,
  pub readonly edge: List<Mm>,
}
  claim @surfaces.center >= @blank.min_center
  claim every thickness in @edge { thickness >= @blank.min_edge }

// The thickest that the lens is anywhere, which is what "thinnest lens" compares.
pub fn Lens.thickest(self) -> Mm {
  claim result >= @surfaces.center and every thickness in @edge { result >= thickness }
  claim result == @surfaces.center or @edge.has(result)

  edge = @edge.max() else return @surfaces.center
  max(@surfaces.center, edge)
}

pub type Refusal = too_small | convex_back | too_steep
pub type Outcome = made(Lens) | refused(Refusal)

const center_step: Mm = 0.01

// The edge can dip between two spots, though by far less than this, so each spot has this to spare.
const dip_allowance: Mm = 0.001

pub fn cut(job: Job, blank: Blank) -> Outcome {
  claim (result is :refused(:too_small)) == not job.frame.is_covered_by(blank.diameter)
  claim if result is :made(lens) {
    lens.blank == blank and lens.edge.size == job.frame.edge.size
  }

  // The edge that's reported is that of the surfaces that are reported, solved for this job.
  claim if result is :made(lens) {
    identical(lens.surfaces, Surfaces.solve(job.prescription, blank, lens.surfaces.center))
      and every i, spot in job.frame.edge { lens.surfaces.thickness_at(spot) == lens.edge[i] }
  }

  claim if result is :made(lens) { nothing_thinner_will_do(job, blank, lens.surfaces.center) }

  if blank.diameter < job.frame.least_diameter() { return :refused(:too_small) }

  surfaces = Surfaces.solve(job.prescription, blank, least_center(job, blank))
  if surfaces.has_convex_back() { return :refused(:convex_back) }

  var edge = List<Mm>()
  for spot in job.frame.edge {
    edge.push(surfaces.thickness_at(spot) else return :refused(:too_steep))
  }

  :made(Lens { blank, surfaces, edge })
}

// Every allowed center below this one, in steps of 0.01 mm, leaves too little edge somewhere.
spec fn nothing_thinner_will_do(job: Job, blank: Blank, center: Mm) -> Bool {
  center.units % 10 == 0 and every thinner: Mm {
    if blank.min_center <= thinner < center and thinner.units % 10 == 0 {
      any spot in job.frame.edge { is_too_thin(job.prescription, blank, thinner, spot) }
    }
  }
}

fn least_center(job: Job, blank: Blank) -> Mm {
  claim result >= blank.min_center
  claim every spot in job.frame.edge { not is_too_thin(job.prescription, blank, result, spot) }
  claim nothing_thinner_will_do(job, blank, result)

  // The back is solved again for each center. A thicker center thickens the whole edge, so the
  // second time around only confirms the first.
  var center: Mm = blank.min_center
  loop {
    before = center
    for at, spot in job.frame.edge {
      invariant center >= before
      invariant if center == before {
        every i in 0..at {
          not is_too_thin(job.prescription, blank, before, job.frame.edge[i])
        }
      }

      while is_too_thin(job.prescription, blank, center, spot) { center += center_step }
    }

    if center == before { return center }
  }
}

// A spot that the surfaces can't reach has no thickness to judge. `cut` refuses such a lens.
fn is_too_thin(prescription: Prescription, blank: Blank, center: Mm, spot: Spot) -> Bool {
  Surfaces.solve(prescription, blank, center).thickness_at(spot) is some(thickness)
    and thickness < blank.min_edge + dip_allowance
}
