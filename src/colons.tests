const address = Expected.numbers(2)

test doubt_about {
  "Block A: Flat 2: 50 10", address         => none
  "Home: 52, 84  # was: 12 10", address     => Doubt.number_in_name
  "Home: −52 84  # was: 12 10", address     => Doubt.number_in_name
  "Night: 22:00-07:00: 50 10", address      => none
  "Flat: 2:30 40", address                  => Doubt.number_in_name
  "At 9:15 5th Ave: 50 10", address         => none
  "Flat 2:30 40  # was: 5 8", address       => Doubt.entry_after_time
  "Flat 2:30 -40# was: 5 8", address        => Doubt.entry_after_time
  "Homes 22:00 23:00: 45", Expected.figures => none
  "Homes: 45  # was: 50", Expected.figures  => Doubt.number_in_name
  "Homes 22:00-07:00", Expected.figures     => Doubt.minutes_as_figure
  "Night: 7:30", Expected.figures           => Doubt.minutes_as_figure
  "Zone 2 :45", Expected.figures            => none
}

test "the two slips that README.md warns of raise no doubt" {
  expect doubt_about("Flat 2:52, 84  # was: 12 10", address) is none
  expect doubt_about("Night 22:00:00-07:00:00", :figures) is none
}

test "a colon is a time's only between hours or minutes and two digits that are under 60" {
  cases: List<(Str, List<Role>)> = [
    ("7:00-24:59", [:minutes, :minutes]),
    ("22:45:30", [:minutes, :seconds]),
    ("22:45 :30", [:minutes, :punctuation]),
    ("25:00 7:60 7:5 7:005", [:punctuation, :punctuation, :punctuation, :punctuation]),
    ("R1:45 2:45.5", [:punctuation, :punctuation]),
  ]
  for (text, roles) in cases { expect colons_in(text).map(colon => colon.role) == roles }
}
