import ./map { lone_map, map_of, yard }
import ./reading { Reader }
import ./samples

test "Canal Street's walls and berm are named" {
  reader = Reader(map_of(samples.canal_street, 1000))
  for name in ["Generator screen", "Patio wall", "Dock berm"] {
    expect reader.find(name, :small).size == 1
  }
}

test "a bent barrier is named once, on the first of its segments that has room" {
  text = "{yard}\nwall Hedge: -50 0 -40 0  1\nwall Hedge: 10 5 10 25  1\nwall Hedge: 10 25 40 25  1"
  reader = Reader(map_of(text, 200))
  expect reader.has_beside("Hedge", :small, vec2(20.0, 90.0))
}

test "a berm that runs far off the map is named" {
  text = "{yard}\nberm Railway: 10 25 900 25  5"
  expect Reader(map_of(text, 400)).find("Railway", :small).size == 1
}

test "a barrier that has no room beside its middle is named farther along" {
  expect lone_map(80, 80, "wall Bank: 0 0 12 6  0").find("Bank", :small).size == 1
}

test "a barrier that only grazes the map's corner is named" {
  expect lone_map(81, 81, "wall Bank: 79 -1 89 4  0").find("Bank", :small).size == 1
}

test "of two walls side by side, each is named on its own outer side" {
  reader = Reader(map_of(samples.walls_side_by_side, 1000))

  // A pixel is 1.5 m.
  expect reader.find("Bar's screen", :small).map(label => label.center().y > 200) == [true]
  expect reader.find("School fence", :small).map(label => label.center().y < 194) == [true]
  expect reader.find("West wall", :small).map(label => label.center().x < 500) == [true]
  expect reader.find("East wall", :small).map(label => label.center().x > 506) == [true]
}

// It starts on a map that's 100 m square, and may run off it. These are in meters.
data Hedge { name: HedgeName, x: Inland, y: Inland, east: Stretch, north: Stretch }
  where east != 0 or north != 0

type Inland = Int where 20 <= it <= 80
type Stretch = Int where -70 <= it <= 70
type HedgeName = Int where 0 <= it <= 2

const hedge_names: List<Text> = ["Yew", "Old privet", "Box"]

// A pixel is half a meter.
fn Hedge.line(self) -> Line {
  from = vec2(F64(@x), F64(100 - @y)) * 2
  Line { from, to: from + vec2(F64(@east), F64(0 - @north)) * 2 }
}

// Checks each name that's on the map against every hedge, and returns how many there are.
fn count_fair_names(hedges: [Hedge]) -> Int {
  entries = hedges.map(hedge => {
    Hedge { name, x, y, east, north } = hedge
    "wall {hedge_names[name]}: {x} {y} {x + east} {y + north}  0"
  })

  reader = lone_map(100, 100, entries.join("\n"))
  var count = 0
  for name, text in hedge_names {
    for label in reader.find(text, :small) {
      // It's judged by its nearest ink and by its middle, which are each known to about a pixel.
      for dots in [label.ink(), List.filled(1, label.center())] {
        nearest = [true, false].map(is_own => {
          lines = hedges.filter(hedge => (hedge.name == name) == is_own).map(hedge => hedge.line())
          lines.flat_map(line => dots.map(dot => line.distance_to(dot))).min() else F64.infinity()
        })

        expect nearest[0] < nearest[1] + 1
      }

      count += 1
    }
  }

  count
}

test "however barriers crowd, no name is nearer to a barrier of another name than to its own" (
  hedges: [Hedge; 5],
) {
  _ = count_fair_names(hedges)
}

type Apart = Int where 0 <= it <= 20

test "two barriers side by side are both named, at any slant and however close" (apart: Apart) {
  (east, north) = each((30, 0), (0, 30), (30, 30), (30, -9))
  first = Hedge { name: 0, x: 35, y: 35, east, north }
  second = if east > north {
    Hedge { ..first, name: 2, y: 35 + apart }
  } else {
    Hedge { ..first, name: 2, x: 35 + apart }
  }

  expect count_fair_names([first, second]) == 2
}

test "a barrier between two others is named close by, or where they leave off, or not at all" {
  // They all cross the map, except that the outer two may have a gap from x = 20 to 45.
  (apart, pieces, count) =
    each((14, [(-70, 0), (0, 70)], 3), (3, [(-70, -30), (-5, 70)], 3), (3, [(-70, 0), (0, 70)], 2))
  walls = [("Box", 50 - apart), ("Old privet", 50 + apart)].flat_map(((name, y)) => {
    pieces.map(((from, to)) => "wall {name}: {50 + from} {y} {50 + to} {y}  0")
  })

  reader = lone_map(100, 100, "wall Yew: -20 50 120 50  0\n{walls.join("\n")}")
  expect hedge_names.sum(name => reader.find(name, :small).size) == count
}
