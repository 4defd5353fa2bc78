// These tests read the saved picture, and compare it with a calculation on paper.
import shading { Rgb }
import vectors { vec2 }
import server/scenarios { run_command, write_file }
import ../canvas { Canvas, Spot }
import ../main { saved_picture, with_tool }
import ../reading { Reader }

const street = """
  area -20 10 100 90
  source Pump:  10 65  1  80 80 80 80 80 80 80 80
  source Fan:   40 30  2  70 70 70 70 70 70 70 70
  wall Fence:   70 -900 70 900  12
  address Inn:  45 75
  address Mill: 85 50
  """

// 80 dB in every octave is 86.987 dB(A). Places are in meters.
fn level_on_paper(place: Spot) -> F64 {
  pump = 86.987 - 20 * max((place - vec2(10.0, 65.0)).length(), 1.0).log10()
  fan = 76.987 - 20 * (max((place - vec2(40.0, 30.0)).length(), 1.0) / 2).log10()
  together = 10 * (F64(10).pow(pump / 10) + F64(10).pow(fan / 10)).log10()
  if place.x > 70 { together - 12 } else { together }
}

// At --size 360, the map is 360 by 240 pixels, and the legend's bar is 27 below it.
const map_corner = vec2(164.0, 60.0)
const legend_row = 327

fn place_of(spot: Spot) -> Spot {
  vec2(-20.0, 90.0) + (spot - map_corner) * vec2(1.0, -1.0) / 3
}

// What the legend says that a color means.
data Swatch { color: Rgb, from: F64, below: F64 }

fn swatches(picture: Canvas, ticks: [reading.Writing]) -> List<Swatch> {
  edges = [-F64.infinity()] + ticks.map(tick => F64(tick.number())) + [F64.infinity()]
  List.filled_by(ticks.size + 1, i => {
    x = if i == 0 { ticks[0].center().x - 3 } else { ticks[i - 1].center().x + 3 }
    color = picture.at(x.to_int_clamped(0, picture.width), legend_row)
    Swatch { color, from: edges[i], below: edges[i + 1] }
  })
}

test "the options set the contours, and by the legend, the map's colors are true" with scenarios {
  (options, contours) = each(
    ("", "40 45 50 55 60 65 70 75 80"),
    ("--step 10", "40 50 60 70 80"),
    ("--lowest 52", "52 57 62 67 72 77"),
    ("--highest 57", "40 45 50 55"),
    ("--lowest -3 --highest 70 --step 14", "-3 11 25 39 53 67"),
  )
  with_tool(() => {
    write_file("street", street)
    expect run_command("street map --size 360 {options}").exit_code == 0
    picture = saved_picture()
    reader = Reader(picture)
    ticks = reader.numbers(:caption).filter(number => number.center().y - legend_row < 30)
    expect ticks.map(tick => tick.text).join(" ") == contours

    legend = swatches(picture, ticks)
    var checked = 0
    for y in 60..300 {
      for x in 164..524 {
        // Lines, symbols and labels have colors that aren't in the legend.
        swatch = legend.first_where(swatch => swatch.color == picture.at(x, y)) else continue
        level = level_on_paper(place_of(vec2(F64(x), F64(y)) + 0.5))
        expect swatch.from <= (level * 10).round() / 10 < swatch.below
        checked += 1
      }
    }

    expect checked > 360 * 240 * 8 / 10

    numbers = reader.numbers(:small)
    expect numbers.size >= 2
    for number in numbers {
      expect ticks.any(tick => tick.text == number.text)
      expect level_on_paper(place_of(number.center())).is_near(F64(number.number()), 0.4)
    }
  })
}

test "each address has the same level on the map as in the table" with scenarios {
  with_tool(() => {
    write_file("street", street)
    rows = run_command("street map --size 360").stdout.lines()[1..].map(row => row.words().list())
    reader = Reader(saved_picture())
    expect rows.map(row => row[0]) == ["Inn", "Mill"]
    for i, house in [vec2(359.0, 105.0), vec2(479.0, 180.0)] {
      expect rows[i][1] == level_on_paper(place_of(house)).to_fixed(1)
      expect reader.has_beside("{rows[i][0]}: {rows[i][1]}", :name, house)
    }
  })
}
