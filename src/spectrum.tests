fn flat(level: Decibels) -> Spectrum { Spectrum.of_levels([level; octave_count]) }

fn levels_of(spectrum: Spectrum) -> List<Decibels> {
  spectrum.octaves.map(power => to_tenths(decibels(power)))
}

test "two equal sounds are 3 dB louder than one, and ten are 10 dB louder" {
  expect levels_of(flat(60) + flat(60)) == levels_of(flat(63))
  expect levels_of(flat(60) * 10) == levels_of(flat(70))
}

test "sounds combine band by band" {
  rumble = Spectrum.of_levels([90, 80, 70, 60, 50, 40, 30, 20])
  hiss = Spectrum.of_levels([20, 30, 40, 54, 50, 50, 70, 80])
  expect levels_of(rumble + hiss) == [90, 80, 70, 61, 53, 50.4, 70, 80]
}

test "a filter takes its decibels off each band" {
  filter = Spectrum.of_levels([0, -1, -2, -3, -4, -5, -6, -7.5])
  expect levels_of(flat(60) * filter) == [60, 59, 58, 57, 56, 55, 54, 52.5]
  expect levels_of(filter.min(flat(-3))) == [-3, -3, -3, -3, -4, -5, -6, -7.5]
}

test "each octave has its standard A-weighting" {
  expected: [Decibels; octave_count] = [73.8, 83.9, 91.4, 96.8, 100, 101.2, 101, 98.9]
  for octave in 0..octave_count {
    var tone = silence
    tone.octaves[octave] = 1e10
    expect to_tenths(tone.level()) == expected[octave]
  }

  expect to_tenths(flat(60).level()) == 67
}

test "a level survives the trip to power and back, and more power never reads lower" {
  for tenths in -2000..=2000 {
    level = Decibels.units(tenths)
    expect levels_of(flat(level))[0] == level

    // Rounding changes its mind halfway between two tenths.
    var power = F64(10).pow((F64(tenths) + 0.5) / 100) * (1 - 4e-15)
    for _ in 0..64 {
      more = power.nextafter(F64.infinity())
      expect to_tenths(decibels(power)) <= to_tenths(decibels(more))
      power = more
    }
  }
}
