// Rounding doesn't upset the order of two spectra, and barely changes their sum.
part of spectrum

pub proof fn weighting_keeps_order(quieter: Spectrum, louder: Spectrum) {
  require quieter.is_within(0, 1e58), louder.is_within(0, 1e58), quieter.is_at_most(louder)

  claim quieter.weighted_power() <= louder.weighted_power()

  spec low = (quieter * a_weighting).octaves
  spec high = (louder * a_weighting).octaves
  prove every octave in 0..octave_count { 0 <= low[octave] <= high[octave] <= 2e58 } by {
    weight_keeps_order(quieter.octaves[octave], louder.octaves[octave], a_weighting.octaves[octave])
  }

  sum_keeps_order(low, high)
}

pub proof fn weighted_powers_add(a: Spectrum, b: Spectrum) {
  require a.is_within(0, 1e58), b.is_within(1e-54, 1e41)

  claim (a + b).weighted_power() <= (a.weighted_power() + b.weighted_power()) * (1 + 1e-14)
  claim a.weighted_power() >= 0, b.weighted_power() >= 0
}

pub proof fn weighted_power_is_in_range(sound: Spectrum) {
  require sound.is_within(1e-54, 1e41)

  claim 1e-58 <= sound.weighted_power() <= 1e45
}

pub proof fn addition_keeps_order(a: F64, larger_a: F64, b: F64, larger_b: F64) {
  require 0 <= a <= larger_a <= 2e59, 0 <= b <= larger_b <= 2e59

  claim a + b <= larger_a + larger_b
}

proof fn weight_keeps_order(less: F64, more: F64, weight: F64) {
  require 0 <= less <= more <= 1e58, 0 <= weight <= 2

  claim 0 <= less * weight <= more * weight <= 2e58
}

proof fn sum_keeps_order(low: [F64; octave_count], high: [F64; octave_count]) {
  require every octave in 0..octave_count { 0 <= low[octave] <= high[octave] <= 2e58 }

  claim sum_of(low) <= sum_of(high)

  [a, b, c, d, e, f, g, h] = low
  [s, t, u, v, w, x, y, z] = high
  addition_keeps_order(a, s, b, t)
  addition_keeps_order(a + b, s + t, c, u)
  addition_keeps_order(a + b + c, s + t + u, d, v)
  addition_keeps_order(a + b + c + d, s + t + u + v, e, w)
  addition_keeps_order(a + b + c + d + e, s + t + u + v + w, f, x)
  addition_keeps_order(a + b + c + d + e + f, s + t + u + v + w + x, g, y)
  addition_keeps_order(a + b + c + d + e + f + g, s + t + u + v + w + x + y, h, z)
}

proof fn round_keeps_order(less: F64, more: F64) {
  require -2e7 <= less <= more <= 2e7

  claim less.round() <= more.round()
}
