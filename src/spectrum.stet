// Sound in eight octave bands, and its conversion to and from decibels.
part proofs/spectrum

pub const octave_count = 8
pub const octave_names: [Str; octave_count] = ["63", "125", "250", "500", "1k", "2k", "4k", "8k"]

// Levels are entered and reported in tenths of a decibel.
pub type Decibels = Decimal(1)

// What a limit may have a figure for: the A-weighted total, and then each unweighted octave.
pub const band_count = 1 + octave_count
pub type Band = Int where 0 <= it < band_count
pub const overall: Band = 0

pub fn band_name(band: Band) -> Str {
  if band == overall { "dB(A)" } else { octave_names[band - 1] }
}

// A power for each octave, relative to the power at 0 dB. It never holds decibels, so `+` combines
// two sounds by power, band by band. It can also hold the share of each octave that passes through
// something, and then `*` applies that filter.
pub data Spectrum { octaves: [F64; octave_count] }

pub Spectrum is vector

pub const silence = Spectrum { octaves: [0.0; octave_count] }

// The filter that lets everything through.
pub const open_air = Spectrum { octaves: [1.0; octave_count] }

// The A-weighting of IEC 61672, which discounts the octaves that the ear is less sensitive to.
const a_weighting = Spectrum.of_levels([-26.2, -16.1, -8.6, -3.2, 0, 1.2, 1.0, -1.1])

pub fn Spectrum.of_levels(levels: [Decibels; octave_count]) -> Spectrum {
  var spectrum = silence
  for octave, level in levels { spectrum.octaves[octave] = F64(10).pow(F64(level) / 10) }
  spectrum
}

pub fn Spectrum.times(self, filter: Spectrum) -> Spectrum {
  claim every octave in 0..octave_count {
    identical(result.octaves[octave], @octaves[octave] * filter.octaves[octave])
  }

  var filtered = self
  for octave in 0..octave_count { filtered.octaves[octave] *= filter.octaves[octave] }
  filtered
}

// The lesser of the two in each octave.
pub fn Spectrum.min(self, other: Spectrum) -> Spectrum {
  var least = self
  for octave in 0..octave_count {
    if other.octaves[octave] < least.octaves[octave] {
      least.octaves[octave] = other.octaves[octave]
    }
  }

  least
}

pub fn Spectrum.is_within(self, low: F64, high: F64) -> Bool {
  @octaves.all(power => low <= power <= high)
}

pub spec fn Spectrum.is_at_most(self, other: Spectrum) -> Bool {
  every octave in 0..octave_count { @octaves[octave] <= other.octaves[octave] }
}

// The power of all octaves together, as the ear weighs them.
pub fn Spectrum.weighted_power(self) -> F64 { sum_of((self * a_weighting).octaves) }

fn sum_of(octaves: [F64; octave_count]) -> F64 {
  [a, b, c, d, e, f, g, h] = octaves
  a + b + c + d + e + f + g + h
}

// The overall level, in dB(A).
pub fn Spectrum.level(self) -> F64 { decibels(@weighted_power()) }

pub fn Spectrum.power_in(self, band: Band) -> F64 {
  if band == overall { @weighted_power() } else { @octaves[band - 1] }
}

pub fn Spectrum.printed_level(self, band: Band) -> Decibels { to_tenths(decibels(@power_in(band))) }

pub fn decibels(power: F64) -> F64 { 10 * power.log10() }

// With no ".0", as the map writes a limit's figures.
pub fn brief(level: Decibels) -> Text { level.text().without_trailing_zeros() }

pub fn to_tenths(level: F64) -> Decibels {
  claim if level.abs() <= 1e6 { (F64(result.units) - level * 10).abs() <= 0.5000001 }

  Decibels.units((level * 10).round().to_int() else panic("a level is finite"))
}

pub proof fn rounding_keeps_order(level: F64, louder: F64) {
  require -1e6 <= level <= louder <= 1e6

  claim to_tenths(level) <= to_tenths(louder)

  round_keeps_order(level * 10, louder * 10)
}
