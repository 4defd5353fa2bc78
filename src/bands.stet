// The contour levels, and the bands between them that the map is shaded by.
import ./spectrum { Decibels, to_tenths }

// These are in whole decibels, over the range that a source's levels may have.
pub type ContourLevel = Int where -100 <= it <= 200
pub type Step = Int where 1 <= it <= 300

// There's a contour at `lowest`, and at every `step` above it that isn't past `highest`.
pub data Contours { lowest: ContourLevel, highest: ContourLevel, step: Step }
  where lowest <= highest

pub fn Contours.count(self) -> Int {
  claim result >= 1
  claim @lowest + (result - 1) * @step <= @highest < @lowest + result * @step

  (@highest - @lowest) / @step + 1
}

// The level of a contour. Contour i lies between bands i and i + 1.
pub fn Contours.level(self, index: Int) -> Int { @lowest + index * @step }

// A level's band is the number of contours that it has reached, so band 0 is below them all.
pub fn Contours.band(self, level: Decibels) -> Int {
  claim 0 <= result <= @count()
  claim result == 0 or level.units >= 10 * @level(result - 1)
  claim result == @count() or level.units < 10 * @level(result)

  tenths = level.units
  if tenths < 10 * @lowest { return 0 }
  if tenths >= 10 * @highest { return @count() }
  (tenths - 10 * @lowest) / (10 * @step) + 1
}

pub proof fn louder_is_never_in_a_lower_band(
  contours: Contours,
  level: Decibels,
  louder: Decibels,
) {
  require level <= louder

  claim contours.band(level) <= contours.band(louder)
}

// The legend and the map's numbers rely on this.
pub proof fn a_contour_is_where_its_band_begins(contours: Contours, index: Int, level: Decibels) {
  require 0 <= index < contours.count()

  claim contours.level(index) == contours.lowest + index * contours.step
  claim (contours.band(level) > index) == (level.units >= 10 * contours.level(index))
}

// The same order holds from before the levels are rounded. No level comes near these limits.
pub proof fn rounding_never_lowers_the_louder_band(contours: Contours, level: F64, louder: F64) {
  require -1e6 <= level <= louder <= 1e6

  claim contours.band(to_tenths(level)) <= contours.band(to_tenths(louder))

  spectrum.rounding_keeps_order(level, louder)
}

test "a level that's on a contour is in the band above it" {
  contours = Contours { lowest: 40, highest: 50, step: 5 }
  levels: List<Decibels> = [-3, 39.9, 40, 44.9, 45, 49.9, 50, 120]
  expect levels.map(level => contours.band(level)) == [0, 0, 1, 1, 2, 2, 3, 3]
}

test "the last contour is the last step that isn't past the highest level" {
  contours = Contours { lowest: -4, highest: 4, step: 3 }
  expect List.filled_by(contours.count(), index => contours.level(index)) == [-4, -1, 2]

  levels: List<Decibels> = [-4.1, -1.1, -1, 1.9, 2, 5]
  expect levels.map(level => contours.band(level)) == [0, 1, 2, 2, 3, 3]
}
