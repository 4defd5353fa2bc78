// How sound gets from the sources to a listener. Everything here is a power, and not a level.
import ./geometry { Coordinate, Point, Segment, crosses }
import ./spectrum { Decibels, Spectrum, octave_count, open_air, silence }

// Air can't carry more than about 194 dB. These ranges keep every power positive and finite.
pub type Level = Decibels where -100 <= it <= 200
pub type Loss = Decibels where 0 <= it <= 200

// In decimeters.
pub type Distance = Int where 1 <= it <= geometry.max_coordinate

// In decimeters. A real source isn't a point, so its level stops rising this close to it.
const near_field = 10

pub type Source { pub readonly position: Point, reference_distance: Distance, measured: Spectrum }
  where measured.is_within(1e-11, 1e21)

pub fn Source.new(
  position: Point,
  reference_distance: Distance,
  levels: [Level; octave_count],
) -> Source {
  var measured: [Decibels; octave_count] = [0; octave_count]
  for octave, level in levels { measured[octave] = level }
  Source { position, reference_distance, measured: Spectrum.of_levels(measured) }
}

// `passed` is the share of each octave's power that gets past the barrier.
pub type Barrier { pub readonly line: Segment, passed: Spectrum } where passed.is_within(1e-21, 1)

pub fn Barrier.new(line: Segment, losses: [Loss; octave_count]) -> Barrier {
  var gains: [Decibels; octave_count] = [0; octave_count]
  for octave, loss in losses { gains[octave] = -loss }
  Barrier { line, passed: Spectrum.of_levels(gains) }
}

// The inverse square law, which takes off 6 dB for each doubling of the distance.
fn Source.falloff(self, listener: Point) -> F64 {
  claim 1e-20 <= result <= 1e19

  nearest = min(@reference_distance, near_field)
  distance_squared = max(@position.distance_squared(listener), nearest * nearest)
  F64(@reference_distance * @reference_distance) / F64(distance_squared)
}

fn Source.unshielded_at(self, listener: Point) -> Spectrum {
  claim result.is_within(1e-32, 2e40)

  @measured * @falloff(listener)
}

// The share of each octave that gets along a path. The most effective barrier decides it.
fn passed_along(from: Point, to: Point, barriers: [Barrier]) -> Spectrum {
  claim result.is_within(1e-21, 1)
  claim every octave in 0..octave_count {
    every barrier in barriers {
      if crosses(from, to, barrier.line) {
        result.octaves[octave] <= barrier.passed.octaves[octave]
      }
    }
  }

  claim every octave in 0..octave_count {
    result.octaves[octave] == 1 or any barrier in barriers {
      crosses(from, to, barrier.line) and result.octaves[octave] == barrier.passed.octaves[octave]
    }
  }

  var passed = open_air
  for barrier in barriers {
    if crosses(from, to, barrier.line) { passed = passed.min(barrier.passed) }
  }

  passed
}

// What a listener would hear if this were the only source.
pub fn Source.heard_at(self, listener: Point, barriers: [Barrier]) -> Spectrum {
  claim result.is_within(1e-54, 1e41)

  unshielded = @unshielded_at(listener)
  passed = passed_along(@position, listener, barriers)
  prove every octave in 0..octave_count {
    1e-54 <= unshielded.octaves[octave] * passed.octaves[octave] <= 1e41
  } by {
    shielded_power_is_in_range(unshielded.octaves[octave], passed.octaves[octave])
  }

  unshielded * passed
}

pub fn heard_at(listener: Point, sources: [Source], barriers: [Barrier]) -> Spectrum {
  var total = silence
  for source in sources { total = total + source.heard_at(listener, barriers) }
  total
}

proof fn shielded_power_is_in_range(power: F64, share: F64) {
  require 1e-32 <= power <= 2e40, 1e-21 <= share <= 1

  claim 1e-54 <= power * share <= 1e41
}
