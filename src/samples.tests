// Scenes that the tests of more than one file use.

pub const canal_street: Str = embed "../examples/canal-street.txt"

pub const walls_side_by_side = """
  area 0 0 1500 1000
  source Bar: 400 600 3 88 83 76 76 74 70 63 54
  wall Bar's screen: 300 700 500 700 10
  wall School fence: 300 708 500 708 3
  wall West wall: 750 400 750 600 10
  wall East wall: 758 400 758 600 3
  address School: 400 800
  """

pub const zone_within_zone = """
  area 0 0 300 200
  source Bar: 20 20 3 88 83 76 76 74 70 63 54
  limit Industry: 70
  zone Industry: 100 58  200 58  200 140  100 140
  limit Homes: 45
  zone Homes: 100 58  200 58  200 132.6  100 132.6
  address Lodge: 104 62
  """

pub const lone_bar = """
  area 0 0 1500 1000
  source Bar: 750 500 3 88 83 76 76 74 70 63 54
  address Far Farm: 1200 800
  """

pub const flat_above_bar = """
  area 0 0 1500 1000
  source Bar: 750 500 3 88 83 76 76 74 70 63 54
  source Pump: 300 300 1 75 72 70 68 66 62 58 50
  address Flat: 752 500
  address Pump House: 300 300
  limit Homes: 60
  """
