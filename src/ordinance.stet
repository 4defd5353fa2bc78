// The limits, the ground where each applies, and whether a sound is over them.
import ./geometry { Point, Polygon }
import ./spectrum { Band, Decibels, Spectrum, band_count, overall }

pub type Figure = Decibels where 0 <= it <= 200

pub data Limit {
  name: Text,
  total: Figure,  // in dB(A)
  octaves: [Figure?; spectrum.octave_count],
  zones: List<Polygon> = [],
}

pub fn Limit.figure(self, band: Band) -> Figure? {
  if band == overall { @total } else { @octaves[band - 1] }
}

fn Limit.has_zone_at(self, place: Point) -> Bool { @zones.any(zone => zone.has(place)) }

pub data Ordinance { limits: List<Limit> = [] }

// A figure, and the position of its limit among the ordinance's.
pub data Allowance { figure: Figure, limit: Size }

// What's allowed at one place, in each band.
pub data Allowed { bands: [Allowance?; band_count] }

pub fn Ordinance.allowed_at(self, place: Point) -> Allowed {
  is_zoned = @limits.any(limit => limit.has_zone_at(place))
  var allowed = Allowed { bands: [none; band_count] }
  for index, limit in @limits {
    applies = if is_zoned { limit.has_zone_at(place) } else { limit.zones.is_empty() }
    if applies { allowed.tighten(limit, index) }
  }

  allowed
}

fn Allowed.tighten(edit self, limit: Limit, index: Size) {
  for band in 0..band_count {
    figure = limit.figure(band) else continue
    if @bands[band] is some(earlier) and earlier.figure <= figure { continue }
    @bands[band] = Allowance { figure, limit: index }
  }
}

// How far the level, as printed, is above the band's figure. It's none unless that's over.
pub fn Allowed.excess(self, heard: Spectrum, band: Band) -> Decibels? {
  allowance = try @bands[band]
  excess = heard.printed_level(band) - allowance.figure
  if excess > 0 { excess } else { none }
}

pub fn Allowed.is_exceeded_by(self, heard: Spectrum) -> Bool {
  for band in 0..band_count {
    if @excess(heard, band) is not none { return true }
  }

  false
}
