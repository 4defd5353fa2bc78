// The zones as the map shows them, and the room inside each for its label.
import vectors { vec2 }
import ./canvas { Line, Rectangle, Spot }
import ./grid { View }
import ./labels { Labels }
import ./lettering { Lettering }
import ./ordinance { Figure, Ordinance }
import ./spectrum { brief }
import ./steps { outward }

// These are in pixels.
const clearance = 5.0    // between a label and an outline
const coarse_step = 8.0  // between the places that are tried
const fine_step = 1.0    // between rows as a last resort, so that a narrow strip isn't missed

pub type Outline { label: Text, figure: Figure, pub readonly sides: List<Line>, bounds: Rectangle }

pub fn outlines(ordinance: Ordinance, view: View) -> List<Outline> {
  ordinance.limits.flat_map(limit => {
    label = "{limit.name}: {brief(limit.total)} dB(A)"
    limit.zones.map(
      zone => Outline(label, limit.total, zone.sides().map(side => view.project_line(side)))
    )
  })
}

fn Outline.new(take label: Text, figure: Figure, take sides: List<Line>) -> Outline {
  var top_left = sides[0].from, bottom_right = sides[0].from
  for side in sides {
    (top_left, bottom_right) = (top_left.min(side.to), bottom_right.max(side.to))
  }

  Outline { label, figure, sides, bounds: Rectangle { top_left, bottom_right } }
}

// By the even-odd rule, for a spot that isn't on a side.
fn Outline.has(self, spot: Spot) -> Bool {
  if not @bounds.has(spot) { return false }

  passed = @sides.count(side => {
    (side.from.y > spot.y) != (side.to.y > spot.y) and side.x_nearest(spot.y) > spot.x
  })

  passed % 2 == 1
}

// Each label goes near the middle of what shows of its zone, and never in a zone with a lower
// figure. Of the others, it goes where it's in the fewest, and only as a last resort across an
// outline.
pub fn add_labels(edit labels: Labels, all: [Outline], height: F64, map: Rectangle) {
  for zone in all {
    if not zone.bounds.overlaps(map) { continue }

    text = Lettering(zone.label, height)
    room = Room(zone, text, all, map)
    is_placed = add_on_first(edit labels, text, room.runs_between_outlines())
    if not is_placed {
      _ = add_on_first(edit labels, text, room.runs_across_outlines())
    }
  }
}

// The ground that one zone's label may have. A run is a level line there, along which the label's
// center may slide.
type Room {
  zone: read Outline,
  shown: Rectangle,         // the part of the zone's bounds that's on the map
  label_size: Spot,         // with its clearance
  near: List<Outline>,      // the zones that reach `shown`, including this one
  stricter: List<Outline>,  // those of them that have a lower figure
}

fn Room.new(zone: Outline, text: Lettering, all: [Outline], map: Rectangle) -> Room {
  shown = Rectangle {
    top_left: zone.bounds.top_left.max(map.top_left),
    bottom_right: zone.bounds.bottom_right.min(map.bottom_right),
  }

  near = all.filter(other => other.bounds.overlaps(shown))
  stricter = near.filter(other => other.figure < zone.figure)
  Room { zone, shown, label_size: vec2(text.width(), text.height) + 2 * clearance, near, stricter }
}

// The label touches no outline on these. Those that are in the fewest zones come first.
fn Room.runs_between_outlines(self) -> List<Line> {
  runs = @runs_clear_of(sides_of(@near), coarse_step)
  with_depths = runs.map(run => (@near.count(other => other.has(run.from)), run))
  with_depths.sorted_by(((depth, _)) => depth).map(((_, run)) => run)
}

// On these, it may cross the outline of another zone that isn't stricter.
fn Room.runs_across_outlines(self) -> List<Line> {
  @runs_clear_of(sides_of(@stricter) + @zone.sides, fine_step)
}

fn sides_of(zones: [Outline]) -> List<Line> { zones.flat_map(zone => zone.sides) }

// The runs are in rows that are `step` apart, from the middle outward. The obstacles have to
// include the sides of the zone and of the stricter ones, since only one spot of each run is
// tested.
fn Room.runs_clear_of(self, obstacles: [Line], step: F64) -> List<Line> {
  Rectangle { top_left, bottom_right } = @shown
  half = @label_size / 2
  var runs = List<Line>()
  for y in outward(top_left.y + half.y, bottom_right.y - half.y, step) {
    strip = Rectangle {
      top_left: vec2(top_left.x, y - half.y),
      bottom_right: vec2(bottom_right.x, y + half.y),
    }

    for gap in gaps_in(strip, obstacles) {
      run = Line { from: vec2(gap.west + half.x, y), to: vec2(gap.east - half.x, y) }
      if run.from.x <= run.to.x and @allows(run.from) { runs.push(run) }
    }
  }

  runs
}

fn Room.allows(self, spot: Spot) -> Bool {
  @zone.has(spot) and not @stricter.any(other => other.has(spot))
}

// A stretch of a level strip.
data Span { west: F64, east: F64 }

// The stretches of a strip that no obstacle enters, from west to east.
fn gaps_in(strip: Rectangle, obstacles: [Line]) -> List<Span> {
  var gaps = List<Span>(), free_from = strip.top_left.x
  for blocked in blocked_in(strip, obstacles).sorted_by(span => span.west) {
    if free_from < blocked.west { gaps.push(Span { west: free_from, east: blocked.west }) }
    free_from = max(free_from, blocked.east)
  }

  gaps.push(Span { west: free_from, east: strip.bottom_right.x })
  gaps
}

fn blocked_in(strip: Rectangle, obstacles: [Line]) -> List<Span> {
  // Most are wholly above or below the strip, which is much quicker to see than to clip them.
  level_with = obstacles.filter(side => {
    (side.from.y >= strip.top_left.y or side.to.y >= strip.top_left.y)
      and (side.from.y <= strip.bottom_right.y or side.to.y <= strip.bottom_right.y)
  })

  level_with.filter_map(side => {
    bounds = (try side.clipped_to(strip)).bounds()
    Span { west: bounds.top_left.x, east: bounds.bottom_right.x }
  })
}

// Returns false if none of the runs has room.
fn add_on_first(edit labels: Labels, text: Lettering, runs: [Line]) -> Bool {
  for run in runs {
    for x in outward(run.from.x, run.to.x, coarse_step) {
      if labels.add_at(text, vec2(x, run.from.y)) { return true }
    }
  }

  false
}
