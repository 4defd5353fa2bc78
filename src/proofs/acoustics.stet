// Inductions over the sources, and the facts about single floats that each step needs.
part of acoustics

// No list in a running program is longer than this.
const max_list = 1 << 48

proof fn shielded_power_is_in_range(power: F64, share: F64) {
  require 1e-32 <= power <= 2e40, 1e-21 <= share <= 1

  claim 1e-54 <= power * share <= 1e41
}

// A sum can't grow past 1e58, where adding any source's power rounds back to 1e58.
proof fn sum_is_in_range(listener: Point, sources: [Source], barriers: [Barrier]) {
  require sources.size <= max_list, barriers.size <= max_list

  claim power_sum(listener, sources, barriers).is_within(0, 1e58)

  last = sources.last() else return
  earlier = sources[..sources.size - 1]
  sum_is_in_range(listener, earlier, barriers)
  spec before = power_sum(listener, earlier, barriers).octaves
  spec added = last.heard_at(listener, barriers).octaves
  prove every octave in 0..octave_count { 0 <= before[octave] + added[octave] <= 1e58 }
}

proof fn sum_covers_each_source(
  listener: Point,
  sources: [Source],
  barriers: [Barrier],
  index: Size,
) {
  require index < sources.size <= max_list, barriers.size <= max_list

  claim sources[index].heard_at(listener, barriers)
    .is_at_most(power_sum(listener, sources, barriers))

  earlier = sources[..sources.size - 1]
  sum_is_in_range(listener, earlier, barriers)
  if index < earlier.size { sum_covers_each_source(listener, earlier, barriers, index) }
  spec before = power_sum(listener, earlier, barriers).octaves
  spec added = sources[earlier.size].heard_at(listener, barriers).octaves
  prove every octave in 0..octave_count {
    before[octave] + added[octave] >= before[octave]
      and before[octave] + added[octave] >= added[octave]
  }
}

// The most that `count` powers can add up to, with the rounding of each addition.
spec fn most_power(count: Int, loudest: F64) -> F64 {
  require 0 <= count <= 1_000_000

  F64(count) * loudest * (1 + F64(count) * 1e-13)
}

proof fn weighted_sum_is_bounded(
  listener: Point,
  sources: [Source],
  barriers: [Barrier],
  loudest: F64,
) {
  require sources.size <= 1_000_000, barriers.size <= max_list, 1e-58 <= loudest <= 1e45
  require every source in sources {
    source.heard_at(listener, barriers).weighted_power() <= loudest
  }

  claim power_sum(listener, sources, barriers).weighted_power() <= most_power(sources.size, loudest)

  last = sources.last() else return
  earlier = sources[..sources.size - 1]
  sum_is_in_range(listener, earlier, barriers)
  weighted_sum_is_bounded(listener, earlier, barriers, loudest)
  spec before = power_sum(listener, earlier, barriers)
  spec added = last.heard_at(listener, barriers)
  spectrum.weighted_powers_add(before, added)
  one_more_is_bounded(before.weighted_power(), added.weighted_power(), sources.size, loudest)
}

proof fn one_more_is_bounded(sum: F64, power: F64, count: Int, loudest: F64) {
  require 1 <= count <= 1_000_000, 1e-58 <= loudest <= 1e45
  require 0 <= sum <= most_power(count - 1, loudest), 0 <= power <= loudest

  claim (sum + power) * (1 + 1e-14) <= most_power(count, loudest)
}

proof fn barriers_lower_the_sum(
  listener: Point,
  sources: [Source],
  fewer: [Barrier],
  more: [Barrier],
) {
  require sources.size <= max_list, fewer.size <= max_list, more.size <= max_list
  require every barrier in fewer {
    any other in more { identical(barrier, other) }
  }

  claim power_sum(listener, sources, more).is_at_most(power_sum(listener, sources, fewer))

  last = sources.last() else return
  earlier = sources[..sources.size - 1]
  sum_is_in_range(listener, earlier, fewer)
  barriers_lower_the_sum(listener, earlier, fewer, more)
  barriers_lower_one_source(listener, last, fewer, more)
  spec low_sum = power_sum(listener, earlier, more).octaves
  spec high_sum = power_sum(listener, earlier, fewer).octaves
  spec low = last.heard_at(listener, more).octaves
  spec high = last.heard_at(listener, fewer).octaves
  prove every octave in 0..octave_count {
    low_sum[octave] + low[octave] <= high_sum[octave] + high[octave]
  } by {
    spectrum.addition_keeps_order(low_sum[octave], high_sum[octave], low[octave], high[octave])
  }
}

proof fn barriers_lower_one_source(
  listener: Point,
  source: Source,
  fewer: [Barrier],
  more: [Barrier],
) {
  require fewer.size <= max_list, more.size <= max_list
  require every barrier in fewer {
    any other in more { identical(barrier, other) }
  }

  claim source.heard_at(listener, more).is_at_most(source.heard_at(listener, fewer))

  spec power = source.unshielded_at(listener).octaves
  spec low = passed_along(source.position, listener, more).octaves
  spec high = passed_along(source.position, listener, fewer).octaves
  prove every octave in 0..octave_count {
    power[octave] * low[octave] <= power[octave] * high[octave]
  } by {
    smaller_share_is_quieter(power[octave], low[octave], high[octave])
  }
}

proof fn smaller_share_is_quieter(power: F64, less: F64, more: F64) {
  require 0 <= power <= 2e40, 0 <= less <= more <= 1

  claim power * less <= power * more
}

proof fn shielding_scales_the_open_air_power(
  listener: Point,
  source: Source,
  barriers: [Barrier],
  octave: Size,
) {
  require barriers.size <= max_list, octave < octave_count

  spec in_the_open = source.heard_at(listener, []).octaves[octave]
  spec share = passed_along(source.position, listener, barriers).octaves[octave]
  claim 0 <= in_the_open <= 2e40
  claim source.heard_at(listener, barriers).octaves[octave] == in_the_open * share

  spec power = source.unshielded_at(listener).octaves[octave]
  prove identical(in_the_open, power * 1.0)
  the_whole_share_changes_nothing(power)
}

proof fn the_whole_share_changes_nothing(power: F64) {
  require 1e-32 <= power <= 2e40

  claim identical(power * 1.0, power)
}

proof fn only_the_suspects_matter(
  listener: Point,
  source: Source,
  bounds: Bounds,
  barriers: [Barrier],
  suspects: [Barrier],
) {
  require barriers.size <= max_list, suspects.size <= max_list, bounds.has(listener)
  require every suspect in suspects {
    any barrier in barriers { identical(suspect, barrier) }
  }

  require every barrier in barriers {
    if may_cross(source.position, bounds, barrier.line) {
      any suspect in suspects { identical(suspect, barrier) }
    }
  }

  claim identical(source.heard_at(listener, suspects), source.heard_at(listener, barriers))

  prove every barrier in barriers {
    if crosses(source.position, listener, barrier.line) {
      may_cross(source.position, bounds, barrier.line)
    }
  } by {
    geometry.no_crossing_is_ruled_out(source.position, listener, bounds, barrier.line)
  }

  // The same barriers are in the way, so neither list lets more through than the other.
  spec few = passed_along(source.position, listener, suspects)
  spec all = passed_along(source.position, listener, barriers)
  prove every octave in 0..octave_count { few.octaves[octave] <= all.octaves[octave] }
  prove every octave in 0..octave_count { all.octaves[octave] <= few.octaves[octave] }
}
