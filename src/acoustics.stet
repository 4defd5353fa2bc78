// How sound gets from the sources to a listener. Everything here is a power, and not a level.
import ./geometry { Bounds, Coordinate, Point, Segment, crosses, may_cross }
import ./spectrum { Decibels, Spectrum, octave_count, open_air, silence }

part proofs/acoustics

// Air can't carry more than about 194 dB. These ranges keep every power positive and finite.
pub type Level = Decibels where -100 <= it <= 200
pub type Loss = Decibels where 0 <= it <= 200

// In decimeters.
pub type Distance = Int where 1 <= it <= geometry.max_coordinate

// In decimeters. A real source isn't a point, so its level stops rising this close to it.
const near_field = 10

pub type Source { pub readonly position: Point, reference_distance: Distance, measured: Spectrum }
  where measured.is_within(1e-11, 1e21)

pub fn Source.new(
  position: Point,
  reference_distance: Distance,
  levels: [Level; octave_count],
) -> Source {
  var measured: [Decibels; octave_count] = [0; octave_count]
  for octave, level in levels { measured[octave] = level }
  Source { position, reference_distance, measured: Spectrum.of_levels(measured) }
}

// `passed` is the share of each octave's power that gets past the barrier.
pub type Barrier { pub readonly line: Segment, passed: Spectrum } where passed.is_within(1e-21, 1)

pub fn Barrier.new(line: Segment, losses: [Loss; octave_count]) -> Barrier {
  var gains: [Decibels; octave_count] = [0; octave_count]
  for octave, loss in losses { gains[octave] = -loss }
  Barrier { line, passed: Spectrum.of_levels(gains) }
}

// The inverse square law, which takes off 6 dB for each doubling of the distance.
fn Source.falloff(self, listener: Point) -> F64 {
  claim 1e-20 <= result <= 1e19

  nearest = min(@reference_distance, near_field)
  distance_squared = max(@position.distance_squared(listener), nearest * nearest)
  F64(@reference_distance * @reference_distance) / F64(distance_squared)
}

fn Source.unshielded_at(self, listener: Point) -> Spectrum {
  claim result.is_within(1e-32, 2e40)

  @measured * @falloff(listener)
}

// The share of each octave that gets along a path. The most effective barrier decides it.
fn passed_along(from: Point, to: Point, barriers: [Barrier]) -> Spectrum {
  claim result.is_within(1e-21, 1)
  claim every octave in 0..octave_count {
    every barrier in barriers {
      if crosses(from, to, barrier.line) {
        result.octaves[octave] <= barrier.passed.octaves[octave]
      }
    }
  }

  claim every octave in 0..octave_count {
    result.octaves[octave] == 1 or any barrier in barriers {
      crosses(from, to, barrier.line) and result.octaves[octave] == barrier.passed.octaves[octave]
    }
  }

  var passed = open_air
  for barrier in barriers {
    if crosses(from, to, barrier.line) { passed = passed.min(barrier.passed) }
  }

  passed
}

// What a listener would hear if this were the only source.
pub fn Source.heard_at(self, listener: Point, barriers: [Barrier]) -> Spectrum {
  claim result.is_within(1e-54, 1e41)

  unshielded = @unshielded_at(listener)
  passed = passed_along(@position, listener, barriers)
  prove every octave in 0..octave_count {
    1e-54 <= unshielded.octaves[octave] * passed.octaves[octave] <= 1e41
  } by {
    shielded_power_is_in_range(unshielded.octaves[octave], passed.octaves[octave])
  }

  unshielded * passed
}

// What a listener hears from all of the sources together.
pub fn heard_at(listener: Point, sources: [Source], barriers: [Barrier]) -> Spectrum {
  claim identical(result, power_sum(listener, sources, barriers))

  var total = silence
  for source in sources { total = total + source.heard_at(listener, barriers) }

  total
}

// The same for each of several listeners. It's much faster if they're close together, since most
// barriers are then ruled out for all of them at once.
pub fn heard_at_each(listeners: [Point], sources: [Source], barriers: [Barrier]) -> List<Spectrum> {
  claim result.size == listeners.size
  claim every i, listener in listeners {
    identical(result[i], heard_at(listener, sources, barriers))
  }

  bounds = Bounds.around(listeners)
  var totals = List.filled(listeners.size, silence)
  for source in sources { source.add_to_each(edit totals, listeners, bounds, barriers) }

  totals
}

fn Source.add_to_each(
  self,
  edit totals: [Spectrum],
  listeners: [Point],
  bounds: Bounds,
  barriers: [Barrier],
) {
  proved require totals.size == listeners.size
  proved require every listener in listeners { bounds.has(listener) }

  claim every i, listener in listeners {
    identical(totals[i], (old totals)[i] + @heard_at(listener, barriers))
  }

  suspects = barriers.filter(barrier => may_cross(@position, bounds, barrier.line))
  for i, listener in listeners {
    proof only_the_suspects_matter(listener, self, bounds, barriers, suspects)
    totals[i] = totals[i] + @heard_at(listener, suspects)
  }
}

spec fn power_sum(listener: Point, sources: [Source], barriers: [Barrier]) -> Spectrum {
  last = sources.last() else return silence
  power_sum(listener, sources[..sources.size - 1], barriers) + last.heard_at(listener, barriers)
}

pub proof fn together_is_never_quieter_than_one(
  listener: Point,
  sources: [Source],
  barriers: [Barrier],
  index: Size,
) {
  require index < sources.size

  claim sources[index].heard_at(listener, barriers).weighted_power()
    <= heard_at(listener, sources, barriers).weighted_power()

  sum_is_in_range(listener, sources, barriers)
  sum_covers_each_source(listener, sources, barriers, index)
  spectrum.weighting_keeps_order(
    sources[index].heard_at(listener, barriers),
    power_sum(listener, sources, barriers),
  )
}

// n times the power is 10 log10(n) decibels more. The allowance for rounding is under 0.000001 dB.
pub proof fn together_is_at_most_the_count_times_the_loudest(
  listener: Point,
  sources: [Source],
  barriers: [Barrier],
  loudest: F64,
) {
  require sources.size <= 1_000_000, 1e-58 <= loudest <= 1e45
  require every source in sources {
    source.heard_at(listener, barriers).weighted_power() <= loudest
  }

  claim heard_at(listener, sources, barriers).weighted_power()
    <= F64(sources.size) * loudest * 1.0000002

  weighted_sum_is_bounded(listener, sources, barriers, loudest)
}

// So the range of `loudest` above leaves no source out.
pub proof fn any_source_can_be_the_loudest(listener: Point, source: Source, barriers: [Barrier]) {
  claim 1e-58 <= source.heard_at(listener, barriers).weighted_power() <= 1e45

  spectrum.weighted_power_is_in_range(source.heard_at(listener, barriers))
}

// This holds if `more` has all of the barriers in `fewer`, in any order.
pub proof fn more_barriers_are_never_louder(
  listener: Point,
  sources: [Source],
  fewer: [Barrier],
  more: [Barrier],
) {
  require every barrier in fewer {
    any other in more { identical(barrier, other) }
  }

  claim heard_at(listener, sources, more).is_at_most(heard_at(listener, sources, fewer))
  claim heard_at(listener, sources, more).weighted_power()
    <= heard_at(listener, sources, fewer).weighted_power()

  sum_is_in_range(listener, sources, fewer)
  barriers_lower_the_sum(listener, sources, fewer, more)
  spectrum.weighting_keeps_order(
    power_sum(listener, sources, more),
    power_sum(listener, sources, fewer),
  )
}

// The last rule would hold if barriers did nothing. Here each one that's in the way takes off at
// least its own loss.
pub proof fn a_barrier_in_the_way_takes_its_loss(
  listener: Point,
  source: Source,
  barriers: [Barrier],
  index: Size,
  octave: Size,
) {
  require index < barriers.size, octave < octave_count
  require crosses(source.position, listener, barriers[index].line)

  claim source.heard_at(listener, barriers).octaves[octave]
    <= source.heard_at(listener, []).octaves[octave] * barriers[index].passed.octaves[octave]

  shielding_scales_the_open_air_power(listener, source, barriers, octave)
  smaller_share_is_quieter(
    source.heard_at(listener, []).octaves[octave],
    passed_along(source.position, listener, barriers).octaves[octave],
    barriers[index].passed.octaves[octave],
  )
}

// Nobody is promised more quiet than one of the barriers that are in the way would give.
pub proof fn only_a_barrier_in_the_way_shields(
  listener: Point,
  source: Source,
  barriers: [Barrier],
  octave: Size,
) {
  require octave < octave_count

  spec heard = source.heard_at(listener, barriers).octaves[octave]
  spec in_the_open = source.heard_at(listener, []).octaves[octave]
  claim heard == in_the_open or any barrier in barriers {
    crosses(source.position, listener, barrier.line)
      and heard == in_the_open * barrier.passed.octaves[octave]
  }

  shielding_scales_the_open_air_power(listener, source, barriers, octave)
}
