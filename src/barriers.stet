// The barriers as the map shows them, and the place beside each for its name.
import vectors { vec2 }
import ./canvas { Line, Rectangle, Spot }
import ./grid { View }
import ./labels { Labels, start_of, usual_gap }
import ./lettering { Lettering }
import ./scene { BarrierKind, NamedBarrier }
import ./steps { outward }

// The shares of the way along a barrier where its name usually goes, with the best first.
const usual_stops: List<F64> = [0.5, 0.25, 0.75, 0.0, 1.0]

// These are in pixels. A barrier with another near it may have its name closer than the usual gap,
// and at any step along it.
const close_gap = 4.0
const close_step = 8.0
const rounding_error = 0.001

// One straight piece of a barrier.
pub data Piece { name: Text, kind: BarrierKind, line: Line }

pub fn pieces(barriers: [NamedBarrier], view: View) -> List<Piece> {
  barriers.map(named => {
    Piece { name: named.name, kind: named.kind, line: view.project_line(named.barrier.line) }
  })
}

// The pieces of a bent barrier share a name, which is only written once.
pub fn add_names(edit labels: Labels, all: [Piece], height: F64, map: Rectangle) {
  var written = Set<Text>()
  for piece in all {
    if written.has(piece.name) { continue }

    // A line has some width, so it shows even if it's a pixel outside.
    line = piece.line.clipped_to(map.grown(1)) else continue
    text = Lettering(piece.name, height)
    center = Piece { ..piece, line }.place_for(text, labels, all, map) else continue
    if labels.add_at(text, center) { written.add(piece.name) }
  }
}

// Beside the middle, or else farther along, where the name can't be taken for another barrier's.
fn Piece.place_for(self, text: Lettering, labels: Labels, all: [Piece], map: Rectangle) -> Spot? {
  usual = labels.room_beside(text, @spots_at(usual_stops, map), usual_gap)

  // Most barriers in a town have no room at all, so the longer search is only for those that do.
  if usual.is_empty() { return none }
  if usual.first_where(center => @is_nearest(text, center, all)) is some(center) { return center }

  length = max((@line.to - @line.from).length(), close_step)
  close = labels.room_beside(text, @spots_at(outward(0, 1, close_step / length), map), close_gap)
  close.first_where(center => @is_nearest(text, center, all))
}

fn Piece.spots_at(self, stops: [F64], map: Rectangle) -> List<Spot> {
  stops.map(along => @line.from.mix(@line.to, along).max(map.top_left).min(map.bottom_right))
}

// Whether no barrier of another name is nearer than this is, to the text's strokes or to its
// middle. That includes barriers that are off the map. A tie is allowed, since a wall may stand on
// a berm.
fn Piece.is_nearest(self, text: Lettering, center: Spot, all: [Piece]) -> Bool {
  start = start_of(text, center)
  middle = start + vec2(text.width(), -text.height) / 2
  to_middle = @line.distance_to(middle) - rounding_error

  // A blank can't mislead.
  to_strokes = (text.gap_to(start, @line) else return true) - rounding_error
  around = text.bounds(start).grown(max(to_middle, to_strokes))
  not all.any(other => {
    if not other.line.touches(around) or other.name == @name { return false }

    other.line.distance_to(middle) < to_middle
      or (text.gap_to(start, other.line) is some(gap) and gap < to_strokes)
  })
}
