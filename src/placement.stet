// Finds room for a label in a picture, and keeps lines off it.
import math { tau }

// A place in a panel, with y downward.
pub data Pixel { x: F64, y: F64 }

pub fn Pixel.distance_to(self, other: Pixel) -> F64 { (@x - other.x).hypot(@y - other.y) }

pub data Area { left: F64, right: F64, top: F64, bottom: F64 }

pub fn Area.around(middle: Pixel, width: F64, height: F64) -> Area {
  Area {
    left: middle.x - width / 2.0,
    right: middle.x + width / 2.0,
    top: middle.y - height / 2.0,
    bottom: middle.y + height / 2.0,
  }
}

pub fn Area.middle(self) -> Pixel {
  Pixel { x: (@left + @right) / 2.0, y: (@top + @bottom) / 2.0 }
}

pub fn Area.nearest_to(self, place: Pixel) -> Pixel {
  Pixel { x: place.x.clamp(@left, @right), y: place.y.clamp(@top, @bottom) }
}

pub fn Area.holds(self, other: Area) -> Bool {
  @left <= other.left and other.right <= @right and @top <= other.top and other.bottom <= @bottom
}

fn Area.overlaps(self, other: Area) -> Bool {
  @left < other.right and other.left < @right and @top < other.bottom and other.top < @bottom
}

fn Area.surrounds(self, place: Pixel) -> Bool {
  @left < place.x < @right and @top < place.y < @bottom
}

pub data Line { start: Pixel, end: Pixel }

// What's left of the line once the areas are cut out of it, to within a pixel.
pub fn Line.parts_outside(self, areas: [Area]) -> List<Line> {
  steps = 1 + (@start.distance_to(@end).floor().to_int() else panic("a line is finite"))
  places = List.filled_by(steps + 1, step => {
    part = F64(step) / F64(steps)
    Pixel { x: @start.x + (@end.x - @start.x) * part, y: @start.y + (@end.y - @start.y) * part }
  })

  places
    .split_where(place => areas.any(area => area.surrounds(place)))
    .filter_map(run => Line { start: try run.first(), end: try run.last() })
}

const search_step = 3.0

// Moves the area the least that puts it in the room, and clear of all that's taken. It looks in
// ever wider circles, and returns none once they're wider than the room.
pub fn Area.moved_clear(self, room: Area, taken: [Area]) -> Area? {
  start = @middle()
  var ring = 0
  while search_step * F64(ring) <= (room.right - room.left).hypot(room.bottom - room.top) {
    reach = search_step * F64(ring)
    places = max(1, 8 * ring)
    for place in 0..places {
      angle = tau * F64(place) / F64(places)
      middle = Pixel { x: start.x + reach * angle.cos(), y: start.y + reach * angle.sin() }
      moved = Area.around(middle, @right - @left, @bottom - @top)
      if room.holds(moved) and not taken.any(other => other.overlaps(moved)) { return moved }
    }

    ring += 1
  }

  none
}
