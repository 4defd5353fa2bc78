// The limits, the ground where each applies, and whether a sound is over them.
import ./geometry { Point, Polygon }
import ./spectrum { Band, Decibels, Spectrum, band_count, overall }

pub type Figure = Decibels where 0 <= it <= 200

pub data Limit {
  name: Text,
  total: Figure,  // in dB(A)
  octaves: [Figure?; spectrum.octave_count],
  zones: List<Polygon> = [],
}

pub fn Limit.figure(self, band: Band) -> Figure? {
  if band == overall { @total } else { @octaves[band - 1] }
}

fn Limit.has_zone_at(self, place: Point) -> Bool { @zones.any(zone => zone.has(place)) }

pub data Ordinance { limits: List<Limit> = [] }

// A figure, and the position of its limit among the ordinance's.
pub data Allowance { figure: Figure, limit: Size }

// What's allowed at one place, in each band.
pub data Allowed { bands: [Allowance?; band_count] }

spec fn Ordinance.applies(self, limit: Limit, place: Point) -> Bool {
  limit.has_zone_at(place)
    or (limit.zones.size == 0 and every other in @limits { not other.has_zone_at(place) })
}

// No figure that applies is missed or loosened, and of equal ones the earlier limit's is given.
// This and the next are about the first `count` limits.
spec fn Ordinance.is_strictest(self, allowed: Allowed, place: Point, count: Int) -> Bool {
  every band: Band {
    every index, limit in @limits {
      if index < count and @applies(limit, place) and limit.figure(band) is some(figure) {
        allowed.bands[band] is some(given)
          and (given.figure < figure or (given.figure == figure and given.limit <= index))
      }
    }
  }
}

// Nobody is held to a figure that doesn't apply to them.
spec fn Ordinance.is_fair(self, allowed: Allowed, place: Point, count: Int) -> Bool {
  every band: Band {
    if allowed.bands[band] is some(given) {
      given.limit < min(count, @limits.size)
        and @applies(@limits[given.limit], place)
        and @limits[given.limit].figure(band) == given.figure
    }
  }
}

pub fn Ordinance.allowed_at(self, place: Point) -> Allowed {
  claim @is_strictest(result, place, @limits.size), @is_fair(result, place, @limits.size)

  is_zoned = @limits.any(limit => limit.has_zone_at(place))
  var allowed = Allowed { bands: [none; band_count] }
  for index, limit in @limits {
    invariant @is_strictest(allowed, place, index) and @is_fair(allowed, place, index)

    applies = if is_zoned { limit.has_zone_at(place) } else { limit.zones.is_empty() }
    if applies { allowed.tighten(limit, index) }
  }

  allowed
}

fn Allowed.tighten(edit self, limit: Limit, index: Size) {
  claim every band: Band {
    if limit.figure(band) is some(figure)
        and not ((old @bands)[band] is some(earlier) and earlier.figure <= figure) {
      @bands[band] is some(given) and given.figure == figure and given.limit == index
    } else {
      @bands[band] == (old @bands)[band]
    }
  }

  for band in 0..band_count {
    figure = limit.figure(band) else continue
    if @bands[band] is some(earlier) and earlier.figure <= figure { continue }
    @bands[band] = Allowance { figure, limit: index }
  }
}

// How far the level, as printed, is above the band's figure. It's none unless that's over.
pub fn Allowed.excess(self, heard: Spectrum, band: Band) -> Decibels? {
  allowance = try @bands[band]
  excess = heard.printed_level(band) - allowance.figure
  if excess > 0 { excess } else { none }
}

pub spec fn Allowed.is_met_by(self, heard: Spectrum) -> Bool {
  every band in 0..band_count {
    if @bands[band] is some(allowance) { heard.printed_level(band) <= allowance.figure }
  }
}

pub fn Allowed.is_exceeded_by(self, heard: Spectrum) -> Bool {
  claim result == not @is_met_by(heard)

  for band in 0..band_count {
    if @excess(heard, band) is not none { return true }
  }

  false
}
