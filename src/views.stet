// The two views of a lens that both pictures draw: from the front, and in cross section.
part of picture

const widest_rim = 18.0  // for the thickest edge in the picture
const rim_step = 3.0     // between the rim's strokes

const ring_radius = 13.0
const ring_reach = ring_radius + 2.0  // to just outside its stroke

// How far a figure's middle is from its edge. A figure is wider than it's tall.
const figure_offset = Pixel { x: 32.0, y: 24.0 }

// Text is placed by its baseline, which is this far below the middle of a figure, or of the "+".
const figure_baseline = 4.0
const plus_baseline = 6.0

// Each surface of a cross section is drawn in this many straight steps.
const section_steps = 60

// How one lens is drawn. The box around its outline is centered on `middle`.
type Scale { bounds: Bounds, middle: Pixel, pixels_per_mm: F64, thickest_edge: Mm }

fn Scale.place(self, spot: Spot) -> Pixel {
  Pixel {
    x: @middle.x + (spot.x - (@bounds.left + @bounds.right) / 2.0) * @pixels_per_mm,
    y: @middle.y - (spot.y - (@bounds.bottom + @bounds.top) / 2.0) * @pixels_per_mm,
  }
}

// The thickness as a part of the greatest in the picture.
fn Scale.share_of(self, thickness: Mm) -> F64 { F64(thickness) / F64(@thickest_edge) }

// Whether a lens has its panel to itself. The four methods below are all that this changes in its
// front view.
type Showing = alone | in_pair

data Mark { drawing: Html, area: Area }

// In a pair, one pupil's mark can't move out of the other's way, so it's drawn and isn't text. Each
// area is the mark's own size, with a little to spare.
fn Showing.pupil_mark(self, at: Pixel) -> Mark {
  match self {
    :alone => Mark {
      drawing: "<text x='{px(at.x)}' y='{px(at.y + plus_baseline)}' font-size='20'>+</text>",
      area: Area.around(at, width: 18.0, height: 26.0),
    }
    :in_pair => Mark {
      drawing: "<path d='M{px(at.x)},{px(at.y)} m-6,0 h12 m-6,-6 v12' stroke='#1d2730' stroke-width='1.7'/>",
      area: Area.around(at, width: 16.0, height: 16.0),
    }
  }
}

// The width that figures keep off, where the rim is this wide. Alone, a figure that's clear of the
// rim itself stays where it is.
fn Showing.rim_clearance(self, rim_width: F64) -> F64 {
  match self {
    :alone => rim_width
    :in_pair => widest_rim
  }
}

// Alone, a figure's line breaks off where it would strike out another figure.
fn Showing.leader_parts(self, line: Line, figures: [Area]) -> List<Line> {
  match self {
    :alone => line.parts_outside(figures)
    :in_pair => [line]
  }
}

// What comes later is drawn on top.
fn Showing.layered(self, marks: Html, figures: Html) -> Html {
  match self {
    :alone => "{figures}{marks}"
    :in_pair => "{marks}{figures}"
  }
}

// The rimmed outline, with the pupil's mark, the ring, and eight figures that stay in the room.
fn front_view(showing: Showing, room: Area, lens: Lens, frame: Frame, scale: Scale) -> Html {
  points = rim_points(lens, frame, scale)
  rim_areas = points.map(point => {
    width = showing.rim_clearance(widest_rim * scale.share_of(point.thickness))
    Area.around(point.pixel, width, width)
  })

  var marks: List<Mark> = [showing.pupil_mark(scale.place(Spot { x: 0.0, y: 0.0 }))]
  if not has_even_edge(lens, frame) {
    marks.push(ring(scale.place(thickest_edge(lens, frame).spot)))
  }

  labels = placed_labels(room, rim_areas + marks.map(mark => mark.area), lens, frame, scale)
  label_areas = labels.map(label => label.area)
  var figures = List<Html>()
  for label in labels {
    if label.leader is some(line) {
      figures.append(showing.leader_parts(line, label_areas).map(leader))
    }

    figures.push(figure(label.thickness, label.area.middle()))
  }

  on_top = showing.layered(Html.join(marks.map(mark => mark.drawing)), Html.join(figures))
  Html.join([rimmed_outline(points, scale), on_top])
}

fn polygon(corners: [Pixel]) -> Html {
  points = corners.map(corner => "{px(corner.x)},{px(corner.y)}").join(" ")
  "<polygon points='{points}' fill='#dcecf7' stroke='#34566f'/>"
}

data RimPoint { pixel: Pixel, thickness: Mm }

// The spots are far finer than a screen, so this keeps only one for each stroke.
fn rim_points(lens: Lens, frame: Frame, scale: Scale) -> List<RimPoint> {
  var points = List<RimPoint>()
  for index, spot in frame.edge {
    pixel = scale.place(spot)
    if points.last() is some(last) and pixel.distance_to(last.pixel) < rim_step { continue }
    points.push(RimPoint { pixel, thickness: lens.edge[index] })
  }

  points
}

fn rimmed_outline(points: [RimPoint], scale: Scale) -> Html {
  var parts: List<Html> = [polygon(points.map(point => point.pixel))]
  for index, start in points {
    end = points[(index + 1) % points.size]
    parts.push(rim(start.pixel, end.pixel, scale.share_of(start.thickness)))
  }

  Html.join(parts)
}

// Where the middle of a figure goes, in this direction from a place on the edge.
fn beside(edge: Pixel, degrees: Int) -> Pixel {
  angle = F64(degrees).to_radians()
  Pixel { x: edge.x + figure_offset.x * angle.cos(), y: edge.y - figure_offset.y * angle.sin() }
}

fn figure(thickness: Mm, middle: Pixel) -> Html {
  "<text x='{px(middle.x)}' y='{px(middle.y + figure_baseline)}'>{hundredths(thickness)}</text>"
}

// It marks the thickest edge.
fn ring(at: Pixel) -> Mark {
  Mark {
    drawing: "<circle cx='{px(at.x)}' cy='{px(at.y)}' r='{ring_radius}' fill='none' stroke='#1d2730' stroke-width='2.5'/>",
    area: Area.around(at, 2.0 * ring_reach, 2.0 * ring_reach),
  }
}

fn leader(line: Line) -> Html {
  Line { start, end } = line
  "<path d='M{px(start.x)},{px(start.y)} L{px(end.x)},{px(end.y)}' stroke='#34566f'/>"
}

// A figure and its place. One that has moved far has a line from its edge.
data Label { thickness: Mm, area: Area, leader: Line? }

// The eight figures, kept in the room, and off what's drawn and each other.
fn placed_labels(room: Area, drawn: [Area], lens: Lens, frame: Frame, scale: Scale) -> List<Label> {
  var taken = copy drawn, labels = List<Label>()
  for degrees in 0..360 by 45 {
    place = edge_toward(lens, frame, F64(degrees))
    edge = scale.place(place.spot)
    width = Style.plain.width("{hundredths(place.thickness)} ")
    outside = Area.around(beside(edge, degrees), width, line_height)
    inside = Area.around(beside(edge, degrees + 180), width, line_height)
    wanted = if room.holds(outside) { outside } else { inside }
    area = wanted.moved_clear(room, taken) else panic("the room around a lens holds eight figures")
    is_far = area.middle().distance_to(outside.middle()) > line_height
    labels.push(Label {
      thickness: place.thickness,
      area,
      leader: if is_far { Line { start: edge, end: area.nearest_to(edge) } } else { none },
    })

    taken.push(area)
  }

  labels
}

// Yellow darkens to red with the share of the greatest thickness.
fn rim(start: Pixel, end: Pixel, share: F64) -> Html {
  red = (255.0 - 85.0 * share * share).to_int_clamped(0, 255)
  green = (245.0 - 225.0 * share * share).to_int_clamped(0, 255)
  blue = (140.0 - 110.0 * share).to_int_clamped(0, 255)
  color = "#{red.hex(2)}{green.hex(2)}{blue.hex(2)}"
  """
    <line x1="{px(start.x)}" y1="{px(start.y)}" x2="{px(end.x)}" y2="{px(end.y)}" stroke="{color}" stroke-width="{px(widest_rim * share)}" stroke-linecap="round"/>
    """
}

// The outline of a cut through the pupil and the thickest edge, in millimeters. x runs along the
// cut from its middle, in the same sense as in the front view, and y runs back from the front
// vertex.
fn cross_section(lens: Lens, frame: Frame) -> List<Spot> {
  thickest = thickest_edge(lens, frame).spot
  opposite = edge_toward(lens, frame, thickest.y.atan2(thickest.x).to_degrees() + 180.0).spot
  (left, right) = if thickest.x < opposite.x { (thickest, opposite) } else { (opposite, thickest) }
  var front = List<Spot>(), back = List<Spot>()
  for step in 0..=section_steps {
    part = F64(step) / F64(section_steps)

    // A back that only just reaches the spots may fall short at an end, which lies between two.
    sags = lens.surfaces.sags_at(left.toward(right, part)) else continue
    x = (part - 0.5) * (left.radius() + right.radius())
    front.push(Spot { x, y: sags.front })
    back.push(Spot { x, y: F64(lens.surfaces.center) + sags.back })
  }

  front + back.reversed()
}

fn side_view(section: [Spot], pixels_per_mm: F64, top: Pixel) -> Html {
  polygon(section.map(point => Pixel {
    x: top.x + point.x * pixels_per_mm,
    y: top.y + point.y * pixels_per_mm,
  }))
}
