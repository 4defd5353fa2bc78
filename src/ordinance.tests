fn point(x: geometry.Coordinate, y: geometry.Coordinate) -> Point { Point { x, y } }

fn strip(west: Int, east: Int) -> Polygon {
  Polygon { corners: [point(west, 0), point(east, 0), point(east, 9), point(west, 9)] }
}

// It has figures for dB(A) and 63 Hz.
fn limit(name: Str, total: Figure, rumble: Figure?, zones: [Polygon]) -> Limit {
  Limit { name, total, octaves: [rumble, none, none, none, none, none, none, none], zones }
}

const town = Ordinance {
  limits: [
    limit("Clinic", 50, 70, [strip(20, 40)]),
    limit("Elsewhere", 30, 35, []),
    limit("Homes", 50, 58, [strip(0, 30), strip(60, 70)]),
    limit("Shops", 60, none, [strip(70, 80)]),
  ],
}

fn figures_at(rules: Ordinance, x: Int) -> Text {
  allowances = rules.allowed_at(point(x, 5)).bands.filter_map(allowance => allowance)
  allowances.map(one => "{rules.limits[one.limit].name} {one.figure}").join(", ")
}

test "a limit applies in each of its zones, up to their edges" {
  expect figures_at(town, each(0, 19, 60, 69)) == "Homes 50.0, Homes 58.0"
}

test "where zones overlap, each band has the lowest figure, and on a tie the earlier limit's" {
  expect figures_at(town, 25) == "Clinic 50.0, Homes 58.0"
  expect figures_at(town, 70) == "Homes 50.0, Homes 58.0"
}

test "the limit without a zone applies just where no zone does, however strict it is" {
  expect figures_at(town, each(-1, 41, 81)) == "Elsewhere 30.0, Elsewhere 35.0"
  expect figures_at(town, 75) == "Shops 60.0"
  expect figures_at(Ordinance { limits: town.limits[2..] }, 41) == ""
}

test "a level is over only if it's printed above the figure" {
  allowed = town.allowed_at(point(0, 5))
  (level, excess): (F64, Decibels?) = each((57.0, none), (58.049, none), (58.051, 0.1), (60.0, 2))
  var rumble = Spectrum.of_levels([0; spectrum.octave_count])
  rumble.octaves[0] = F64(10).pow(level / 10)
  expect allowed.excess(rumble, 1) == excess
  expect allowed.is_exceeded_by(rumble) == (excess is not none)
}
