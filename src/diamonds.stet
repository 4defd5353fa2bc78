// Where to draw the diamond of an address that's over, so that it and a source can both be seen.
import math { tau }
import vectors { vec2 }
import ./canvas { Rectangle, Spot }
import ./nearby { Nearby }
import ./symbols { diamond_radius }

// These are in pixels, between the middles of a diamond and a source.
const beside = 16.0          // They're plainly together.
const clearance = 13.5       // Neither covers the other.
const clear_of_dot = 11.0    // The diamond covers part of the bull's-eye's ring, but not its dot.
const clear_of_middle = 8.0  // It covers part of the dot too, but not the very middle.

// The ways that a diamond may move, shortest first: by 2 to 28 pixels, in 16 directions.
const moves = List.filled_by(14 * 16, i => {
  angle = tau * F64(i % 16) / 16
  vec2(angle.cos(), -angle.sin()) * F64(2 + i / 16 * 2)
})

// `houses` has the addresses that aren't over.
pub type Surroundings { map: Rectangle, sources: Nearby<Spot>, houses: Nearby<Spot> }

pub fn Surroundings.new(map: Rectangle, sources: [Spot], houses: [Spot]) -> Surroundings {
  Surroundings { map, sources: nearby.of_markers(sources), houses: nearby.of_markers(houses) }
}

// The address's own spot, unless a source is there. The diamond never moves onto the map or off it.
pub fn Surroundings.spot_for(self, address: Spot) -> Spot {
  if not @has_source_within(clearance, address) { return address }

  spots = moves.map(move => address + move).filter(spot => @map.has(spot) == @map.has(address))
  inland = @map.grown(-diamond_radius)
  whole = spots.filter(spot => inland.has(spot))
  if whole.first_where(spot => @is_ideal(spot)) is some(ideal) { return ideal }
  if @first_clear(whole, clearance) is some(free) { return free }

  // In a heap of sources, it covers as little of them as it can.
  for gap in [clearance, clear_of_dot, clear_of_middle] {
    if @first_clear(spots, gap) is some(free) { return free }
  }

  address
}

// Beside a source, and not on a house, which would then seem to be over.
fn Surroundings.is_ideal(self, spot: Spot) -> Bool {
  not @has_source_within(clearance, spot)
    and @has_source_within(beside, spot)
    and not @houses.any(symbols.marker_bounds(spot), house => symbols.markers_overlap(house, spot))
}

fn Surroundings.first_clear(self, spots: [Spot], gap: F64) -> Spot? {
  spots.first_where(spot => not @has_source_within(gap, spot))
}

fn Surroundings.has_source_within(self, gap: F64, spot: Spot) -> Bool {
  @sources.any(Rectangle.around(spot, vec2(gap, gap) * 2), source => (source - spot).length() < gap)
}
