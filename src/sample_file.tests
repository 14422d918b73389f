import ./helpers { header }

pub fn parse_rows(rows: Str) -> List<Sample> { parse(header + rows) }

pub fn message_for(text: Str) -> Text {
  _ = parse(text) catch e { return "{e}" }
  "it was read"
}

test "depths become centimeters, and a blank reading isn't a zero" {
  expect parse(header + "1.1,2.350,1.2,54.5,0,\n")
    == [Sample { top: 110, bottom: 235, recovered: 120, hardness: 54.5, fractures: 0.0 }]
}

test "rows may be in any order, and a gap between them is lost core" {
  expect parse(header + "3,4,1,,,2\n0,1,1,,,1\n") == [
    Sample { top: 0, bottom: 100, recovered: 100, copper: 1.0 },
    Sample { top: 100, bottom: 300, recovered: 0 },
    Sample { top: 300, bottom: 400, recovered: 100, copper: 2.0 },
  ]
}

test "a spreadsheet's export is read" {
  text = "\u{feff}Note,Copper, From_m,To_m,Recovered_m,Hardness,Fractures\r\n"
    + "\"grey, wet\",5E-04, 0 ,3,3,40,0.666666666667\r\n,,,,,,\r\n"
  expect parse(text) == [
    Sample {
      top: 0,
      bottom: 300,
      recovered: 300,
      hardness: 40.0,
      fractures: 0.666667,
      copper: 0.0005,
    },
  ]
}

test "a reading with more than six places goes to the nearest, and a tie to the even one" {
  (written, millionths) = each(
    ("0.1234564", 123_456),
    ("0.1234566", 123_457),
    ("0.0000025", 2),
    ("0.0000035", 4),
    ("9.9999999", 10_000_000),
  )
  expect parse(header + "0,1,1,,,{written}\n")[0].copper?.units == millionths
}

test "a lab's code isn't taken for a reading" {
  code = each("-99", "-0.0000001", "<0.01", "NaN", "inf", "n/a", "1e13", "1\u{fffd}")
  expect parse_rows("0,1,1,1,1,{code}") fails Invalid { problem: :bad_reading(:copper), .. }
}

test "an impossible sample is refused" {
  expect parse_rows("1,1,0,,,") fails Unreadable { problem: :upside_down, .. }
  expect parse_rows("2,1,0,,,") fails Unreadable { problem: :upside_down, .. }
  expect parse_rows("0,1,1.01,1,1,1") fails Invalid { problem: :too_much_recovered, .. }
  expect parse_rows("0,1,0,0,0,0") fails Invalid { problem: :reading_without_core, .. }
}

test "an overlap names both lines" {
  expect parse(header + "0,2,2,1,1,1\n5,6,1,1,1,1\n1.99,3,1,1,1,1\n") fails Invalid {
    line: 4,
    problem: :overlap(2),
  }
}

test "a row that's repeated, or lies inside another, is an overlap" {
  rows = each("0,2,2,1,1,1\n0,2,2,1,1,1\n", "0,9,9,1,1,1\n3,4,1,1,1,1\n", "0,9,0,,,\n0,1,0,,,\n")
  expect parse_rows(rows) fails Invalid { problem: :overlap(2), .. }
}

test "a row from another hole is refused for that, whatever its numbers are" {
  numbers = each("0,1,1,,,-99", "2,1,0,,,", ",,,,,")
  expect parse("hole,{header}A,0,1,1,,,\nB,{numbers}") fails Invalid {
    line: 3,
    problem: :other_hole("B", _),
  }
}

test "a file needs every column, and a sample" {
  expect parse("from_m,to_m\n0,1\n") fails Unreadable { problem: :no_column("recovered_m"), .. }
  expect parse_rows("") fails Invalid { problem: :no_samples, .. }
}

test message_for {
  ""                            => "line 1: there's no column called from_m"
  "\n\nfrom_m\n"                => "line 3: there's no column called to_m"
  "from_m,to_m\n"               => "line 1: there's no column called recovered_m"
  header                        => "line 1: there are no samples below the header"
  header + "\n,,,,,\n2,1,0,,,"  => "line 4: to_m must be deeper than from_m"
  header + "0,1,0,,,0"          => "line 2: no core was recovered, so the readings must be blank"
  header + "1,3,0,,,\n0,2,0,,," => "line 2: this sample overlaps the one on line 3"
}

test "a damaged file is read, or refused with its line first" (position: u8, byte: u8) {
  var bytes = concat([header, "0,1.5,1.4,50,3,0.25\n2,3,0,,,\n3,4,1,20,9,1.5\n"])
  bytes[Int(position) % bytes.size] = each(byte, '"', '\r')
  _ = parse(bytes.utf8_lossy()) catch e {
    message: LogLine = "rocklog: {e}"
    expect [1, 2, 3, 4, 5].any(line => "{message}".starts_with("rocklog: line {line}: "))
  }
}
