// Reads a picture back for the tests. It knows only the SVG that this program writes, and sizes are
// in pixels.
import ./placement { Area, Line, Pixel }

// `header` is all that comes before the first panel.
pub data Sheet { svg: Text, header: Part, panels: List<Part> }

// A panel, or the header.
pub data Part { svg: Text }

pub fn Sheet.read(svg: Str) -> Sheet {
  parts = svg.replace("'", "\"").split_text("<g ").map(part => Part { svg: part })
  Sheet { svg, header: parts[0], panels: parts[1..] }
}

pub fn Sheet.height(self) -> F64 { @header.elements("rect")[0].number("height") }

pub fn Sheet.all_words(self) -> Text {
  @header.all_words() + @panels.map(panel => panel.all_words()).join("")
}

// A tag, and what follows it up to the next one.
pub data Element { svg: Text }

pub fn Part.elements(self, tag: Str) -> List<Element> {
  @svg.split('<').filter(svg => svg.starts_with("{tag} ")).map(svg => Element { svg })
}

fn Element.attribute(self, name: Str) -> Str {
  (_, some(rest)) = @svg.cut_text(" {name}=\"") else panic("{@svg} has no {name}")
  rest.cut('"').0
}

pub fn Element.number(self, name: Str) -> F64 {
  @attribute(name).to_float() else panic("{name} isn't a number")
}

pub fn Element.pixel(self, x: Str, y: Str) -> Pixel { Pixel { x: @number(x), y: @number(y) } }

// How far down the sheet a panel begins. All that's in it is measured from there.
pub fn Part.top(self) -> F64 {
  (@svg.cut(')').0.cut(' ').1 else "").to_float() else panic("a panel begins with its place")
}

pub fn Part.border(self) -> Area {
  rect = @elements("rect")[0]
  Pixel { x, y } = rect.pixel("x", "y")
  Area { left: x, right: x + rect.number("width"), top: y, bottom: y + rect.number("height") }
}

// Each line of text, in the order that it's drawn.
pub fn Part.lines(self) -> List<Text> { @elements("text").map(text => Text(text.words())) }

// All of the text, with its lines run together.
pub fn Part.all_words(self) -> Text { @lines().join("") }

// The thicknesses that are written around the lenses.
pub fn Part.figures(self) -> List<Element> { @elements("text").filter(text => text.is_figure()) }

pub fn Element.words(self) -> Str { @svg.cut('>').1 else "" }
pub fn Element.is_figure(self) -> Bool { @words().to_float() is not none }

// The widths of DejaVu Sans from the space to the tilde, in hundredths of an em, from the font's
// file.
const regular_widths = [
  32, 40, 46, 84, 64, 95, 78, 27, 39, 39, 50, 84, 32, 36, 32, 34, 64, 64, 64, 64, 64, 64, 64, 64,
  64, 64, 34, 34, 84, 84, 84, 53, 100, 68, 69, 70, 77, 63, 58, 77, 75, 29, 29, 66, 56, 86, 75, 79,
  60, 79, 69, 63, 61, 73, 68, 99, 69, 61, 69, 39, 34, 39, 84, 50, 50, 61, 63, 55, 63, 62, 35, 63,
  63, 28, 28, 58, 28, 97, 63, 61, 63, 63, 41, 52, 39, 63, 59, 82, 59, 59, 52, 64, 34, 64, 84,
]

const bold_widths = [
  35, 46, 52, 84, 70, 100, 87, 31, 46, 46, 52, 84, 38, 42, 38, 37, 70, 70, 70, 70, 70, 70, 70, 70,
  70, 70, 40, 40, 84, 84, 84, 58, 100, 77, 76, 73, 83, 68, 68, 82, 84, 37, 37, 77, 64, 100, 84, 85,
  73, 85, 77, 72, 68, 81, 77, 110, 77, 72, 73, 46, 37, 46, 84, 50, 50, 67, 72, 59, 72, 68, 44, 72,
  71, 34, 34, 67, 34, 104, 71, 69, 72, 72, 49, 60, 48, 71, 65, 92, 65, 65, 58, 71, 37, 71, 84,
]

// How far its lines reach above and below their baseline, in ems.
const ascent = 0.93
const descent = 0.24

// The room that a centered line of text takes.
pub fn Element.text_area(self) -> Area {
  size = if @svg.contains("font-size") { @number("font-size") } else { 13.0 }
  widths = if @svg.contains("font-weight") { bold_widths } else { regular_widths }
  units = @words().replace("°", "*").bytes.sum(letter => widths[Int(letter) - 32])
  reach = size * F64(units) / 200.0
  Pixel { x, y } = @pixel("x", "y")
  Area { left: x - reach, right: x + reach, top: y - ascent * size, bottom: y + descent * size }
}

fn read_pixel(text: Str) -> Pixel {
  [x, y] = text.split(',').filter_map(number => number.to_float()) else panic("{text} isn't X,Y")
  Pixel { x, y }
}

// The corners of each polygon. A lens has one for its front view, and then one for its cross
// section.
pub fn Part.polygons(self) -> List<List<Pixel>> {
  @elements("polygon").map(polygon => polygon.attribute("points").words().map(read_pixel))
}

pub fn box_around(corners: [Pixel]) -> Area {
  (xs, ys) = (corners.map(at => at.x).sorted(), corners.map(at => at.y).sorted())
  Area { left: xs[0], right: xs[xs.size - 1], top: ys[0], bottom: ys[ys.size - 1] }
}

// The lines that lead from an edge to its figure, in the panel of one lens.
pub fn Part.leaders(self) -> List<Line> {
  @elements("path").map(path => {
    (start, some(end)) = path.attribute("d").cut_text(" L") else panic("it's a straight line")
    Line { start: read_pixel(start.trim_prefix("M")), end: read_pixel(end) }
  })
}

// The crosses that mark the pupils, in the panel of a pair.
pub fn Part.pupils(self) -> List<Pixel> {
  crosses = @elements("path").filter(path => path.attribute("d").contains("h12"))
  crosses.map(path => read_pixel(path.attribute("d").cut(' ').0.trim_prefix("M")))
}

// A place along a cross section, and how thick the lens is there.
pub data Gauge { x: F64, thickness: F64 }
pub data CrossSection { left: Gauge, middle: Gauge, right: Gauge }

const steps_per_surface = 60

// Its corners go along the front from left to right, and return along the back.
pub fn CrossSection.of(corners: [Pixel]) -> CrossSection {
  require corners.size == 2 * (steps_per_surface + 1)

  CrossSection {
    left: gauge(corners, 0),
    middle: gauge(corners, steps_per_surface / 2),
    right: gauge(corners, steps_per_surface),
  }
}

fn gauge(corners: [Pixel], step: Int) -> Gauge {
  (front, back) = (corners[step], corners[corners.size - 1 - step])
  Gauge { x: front.x, thickness: back.y - front.y }
}
