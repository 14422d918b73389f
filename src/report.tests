import ./helpers { core_from }

fn three_zones() -> Zoning {
  rows = "1,4,3,10,1,0.5\n4,5,0.5,50,5,\n7,10,2,80,0,\n"
  var zoning = Zoning.new(core_from(rows), 200)
  zoning.accept(3)
  zoning.refuse(1)
  zoning.accept(2)
  zoning
}

test "the log lists each zone with its averages and recovery" {
  expect printed_log(three_zones()).lines() == [
    "Zone  From m   To m  Length m  Recovered m     %  Hardness  Fractures  Copper",
    "   1    1.00   5.00      4.00         3.50  87.5      20.0        2.0   0.500",
    "   2    5.00   7.00      2.00         0.00   0.0         -          -       -",
    "   3    7.00  10.00      3.00         2.00  66.6      80.0        0.0       -",
    "Hole    1.00  10.00      9.00         5.50  61.1      45.7        1.1   0.500",
    "Hole: the copper average rests on only 3.00 of 9.00 m.",
  ]
}

test "the CSV has the same zones, with blanks for what wasn't measured" {
  expect saved_log(three_zones()).lines() == [
    "zone,from_m,to_m,length_m,recovered_m,recovered_percent,hardness,fractures,copper,"
      + "hardness_measured_m,fractures_measured_m,copper_measured_m",
    "1,1.00,5.00,4.00,3.50,87.5,20.000000,2.000000,0.500000,4.00,4.00,3.00",
    "2,5.00,7.00,2.00,0.00,0.0,,,,0.00,0.00,0.00",
    "3,7.00,10.00,3.00,2.00,66.6,80.000000,0.000000,,3.00,3.00,0.00",
  ]
}

test "a lost centimeter isn't rounded away" {
  hole = core_from("0,100,99.99,1,1,1\n")
  expect recovery_percent(hole, hole.whole()) == "99.9"
}

test "a reading is rounded half up, but never to zero" {
  expect reading_text(9.95, :hardness) == "10.0" and reading_text(9.949999, :hardness) == "9.9"
  expect reading_text(0.0004, :copper) == "0.0004" and reading_text(0.0, :copper) == "0.000"
  expect reading_text(Reading.units(Int.max_value()), :copper) == "9223372036854.776"
}

test "half of a row is judged to the centimeter, at any depth" {
  (measured, length, is_under_half) = each(
    ("0.02", "0.05", true),
    ("0.02", "0.04", false),
    ("46116860184273879.03", "92233720368547758.07", true),
    ("46116860184273879.04", "92233720368547758.07", false),
  )
  hole = core_from("0,{measured},0.01,,,0\n{measured},{length},0,,,\n")
  expect printed_log(Zoning.new(hole, 1)).contains("only {measured} of {length} m.")
    == is_under_half
}
