// What's measured on a finished lens. Each function takes the frame that the lens was cut for.
import ./frame { Frame, Spot }
import ./lens { Lens }
import ./millimeters { Mm, shown_units }

// Adds up thin wedges from the pupil to the edge. Their areas are signed, so where the outline is
// concave, the parts outside it cancel.
pub fn grams(lens: Lens, frame: Frame) -> F64 {
  depths = frame.edge.map(spot => mean_thickness_out_to(lens, spot))
  var cubic_mm = 0.0
  for index, spot in frame.edge {
    next = (index + 1) % frame.edge.size
    area = spot.cross(frame.edge[next]) / 2.0
    cubic_mm += area * (depths[index] + depths[next]) / 2.0
  }

  cubic_mm.abs() / 1000.0 * F64(lens.blank.density)
}

fn mean_thickness_out_to(lens: Lens, spot: Spot) -> F64 {
  sags = lens.surfaces.sags_at(spot) else panic("a lens reaches its own edge")
  F64(lens.surfaces.center)
    + mean_sag(sags.back, spot.radius())
    - mean_sag(sags.front, spot.radius())
}

// A sphere's sag, averaged over a disc. It follows from the volume of a spherical cap.
fn mean_sag(rim_sag: F64, radius: F64) -> F64 {
  rim_sag / 2.0 - rim_sag.powi(3) / (6.0 * radius * radius)
}

pub data EdgePlace { spot: Spot, thickness: Mm }

// If several places tie, this is the first in the outline's order.
pub fn thickest_edge(lens: Lens, frame: Frame) -> EdgePlace {
  claim every thickness in lens.edge { thickness <= result.thickness }
  claim any at, thickness in lens.edge {
    thickness == result.thickness
      and at < frame.edge.size
      and identical(frame.edge[at], result.spot)
  }

  index = lens.edge.find_max_by(thickness => thickness) else panic("an outline has an edge")
  EdgePlace { spot: frame.edge[index], thickness: lens.edge[index] }
}

pub fn thinnest_edge(lens: Lens) -> Mm {
  claim lens.edge.has(result) and every thickness in lens.edge { result <= thickness }

  // Rounding never makes it look thinner than the minimum.
  claim shown_units(result) >= lens.blank.min_edge.units

  lens.edge.min() else panic("an outline has an edge")
}

// How far from a line a spot that's on it may be found, in millimeters.
const rounding_error = 1e-9

// The edge in a direction from the pupil, in degrees counterclockwise from the right. A concave
// outline may be met more than once that way, and then it's the outermost place.
pub fn edge_toward(lens: Lens, frame: Frame, degrees: F64) -> EdgePlace {
  claim result.thickness >= lens.blank.min_edge

  direction = Spot { x: degrees.to_radians().cos(), y: degrees.to_radians().sin() }
  var crossings = List<EdgePlace>()
  for index, start in frame.edge {
    next = (index + 1) % frame.edge.size
    end = frame.edge[next]
    start_offset = direction.cross(start)
    end_offset = direction.cross(end)

    // A corner or a side may lie right on the line, without crossing it.
    if start_offset.abs() <= rounding_error {
      crossings.push(EdgePlace { spot: start, thickness: lens.edge[index] })
    }

    if (start_offset > 0.0) == (end_offset > 0.0) { continue }

    spot = start.toward(end, start_offset / (start_offset - end_offset))
    thickness = thickness_between(lens, spot, lens.edge[index], lens.edge[next])
    crossings.push(EdgePlace { spot, thickness })
  }

  crossings.max_by(place => place.spot.dot(direction)) else panic("the edge surrounds the pupil")
}

// The thickness at a place between two spots. It's held between theirs, so that no figure is shown
// that's beyond the thinnest or the thickest edge.
fn thickness_between(lens: Lens, place: Spot, before: Mm, after: Mm) -> Mm {
  claim min(before, after) <= result <= max(before, after)

  // A back that only just reaches the spots may fall short between them.
  exact = lens.surfaces.thickness_at(place) else return max(before, after)
  exact.clamp(min(before, after), max(before, after))
}
