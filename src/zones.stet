// The zones as the map shows them, and the room inside each for its label.
import vectors { vec2 }
import ./canvas { Line, Rectangle, Spot }
import ./grid { View }
import ./labels { Labels }
import ./lettering { Lettering }
import ./ordinance { Figure, Ordinance }
import ./spectrum { brief }
import ./steps { outward }

// These are in pixels.
const clearance = 5.0  // between a label and an outline
const coarse_step = 8.0

pub type Outline { label: Text, figure: Figure, pub readonly sides: List<Line>, bounds: Rectangle }

pub fn outlines(ordinance: Ordinance, view: View) -> List<Outline> {
  ordinance.limits.flat_map(limit => {
    label = "{limit.name}: {brief(limit.total)} dB(A)"
    limit.zones.map(
      zone => Outline(label, limit.total, zone.sides().map(side => view.project_line(side)))
    )
  })
}

fn Outline.new(take label: Text, figure: Figure, take sides: List<Line>) -> Outline {
  var top_left = sides[0].from, bottom_right = sides[0].from
  for side in sides {
    (top_left, bottom_right) = (top_left.min(side.to), bottom_right.max(side.to))
  }

  Outline { label, figure, sides, bounds: Rectangle { top_left, bottom_right } }
}

// By the even-odd rule, for a spot that isn't on a side.
fn Outline.has(self, spot: Spot) -> Bool {
  if not @bounds.has(spot) { return false }

  passed = @sides.count(side => {
    (side.from.y > spot.y) != (side.to.y > spot.y) and side.x_nearest(spot.y) > spot.x
  })

  passed % 2 == 1
}

// Each label goes near the middle of what shows of its zone, and never in a zone with a lower
// figure. Of the others, it goes where it's in the fewest, and only as a last resort across an
// outline.
pub fn add_labels(edit labels: Labels, all: [Outline], height: F64, map: Rectangle) {
  for outline in all {
    if not outline.bounds.overlaps(map) { continue }

    text = Lettering(outline.label, height)
    size = vec2(text.width(), height) + 2 * clearance
    shown = Rectangle {
      top_left: outline.bounds.top_left.max(map.top_left),
      bottom_right: outline.bounds.bottom_right.min(map.bottom_right),
    }

    near = all.filter(other => other.bounds.overlaps(shown))
    stricter = near.filter(other => other.figure < outline.figure)
    rest = near.filter(other => other.figure >= outline.figure)
    clear = outline.runs(shown, size, stricter, rest.flat_map(other => other.sides), coarse_step)
    depths = clear.map(run => (near.count(other => other.has(run.from)), run))
    _ = add_on_first(
      edit labels,
      text,
      depths.sorted_by(((depth, _)) => depth).map(((_, run)) => run),
    ) or add_on_first(edit labels, text, outline.runs(shown, size, stricter, outline.sides, 1))
  }
}

// The level lines along which the center of a box may slide, while it stays in the zone and in
// `shown`, keeps out of the `stricter` zones, and touches none of `sides`. They're `step` apart,
// from the middle outward.
fn Outline.runs(
  self,
  shown: Rectangle,
  size: Spot,
  stricter: [Outline],
  sides: [Line],
  step: F64,
) -> List<Line> {
  obstacles = stricter.flat_map(other => other.sides) + sides
  (west, east) = (shown.top_left.x, shown.bottom_right.x)
  var runs = List<Line>()
  for y in outward(shown.top_left.y + size.y / 2, shown.bottom_right.y - size.y / 2, step) {
    strip = Rectangle {
      top_left: vec2(west, y - size.y / 2),
      bottom_right: vec2(east, y + size.y / 2),
    }

    // Most sides are wholly above or below the strip, which is much quicker to see than to clip
    // them.
    level_with = obstacles.filter(side => {
      (side.from.y >= strip.top_left.y or side.to.y >= strip.top_left.y)
        and (side.from.y <= strip.bottom_right.y or side.to.y <= strip.bottom_right.y)
    })

    crossings = level_with.filter_map(side => side.clipped_to(strip)).map(part => part.bounds())
    blocked =
      crossings.map(part => (part.top_left.x, part.bottom_right.x)).sorted_by(span => span.0)
    var free_from = west
    for (start, end) in blocked + [(east, east)] {
      run = Line { from: vec2(free_from + size.x / 2, y), to: vec2(start - size.x / 2, y) }
      if run.from.x <= run.to.x
          and @has(run.from)
          and not stricter.any(other => other.has(run.from)) {
        runs.push(run)
      }

      free_from = max(free_from, end)
    }
  }

  runs
}

// Returns false if none of the runs has room.
fn add_on_first(edit labels: Labels, text: Lettering, runs: [Line]) -> Bool {
  for run in runs {
    for x in outward(run.from.x, run.to.x, coarse_step) {
      if labels.add_at(text, vec2(x, run.from.y)) { return true }
    }
  }

  false
}
