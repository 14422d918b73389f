import ./core { Core }
import ./helpers { core_from, twelve, with_gap }
import ./model { Drilling, Length, Model }
import ./report
import ./sample_file

const heading = "from_m,to_m\n"

// The zones that come back, or why none do.
fn outcome(log: Str, fresh: Zoning) -> Text {
  resumed = resume(log, fresh) catch e { return "{e}" }
  resumed.zones().map(zone => report.span_text(resumed.hole, zone)).join(" ")
}

pub fn file_in_twelve(log: Str) -> Text { outcome(log, Zoning.new(core_from(twelve), 200)) }

// The rows are separated by spaces.
fn in_twelve(rows: Str) -> Text { file_in_twelve(heading + rows.replace(" ", "\n")) }

// A depth of a log, which is where a sample begins or ends, unless it's a centimeter deeper.
data Pick { place: u8, slip: u8 }
type Picks = List<Pick> where 2 <= it.size <= 6

test "a log's top and bottom aren't boundaries, so its first and last zones grow" {
  expect in_twelve(each("0,4 4,12", "0,4 4,8", "2,4 4,8", "3,4 4,5")) == "0.00–4.00 4.00–12.00"
  expect in_twelve(each("0,12", "5,6")) == "0.00–12.00"
}

test in_twelve {
  "0,2 2,10 10,12" => "0.00–2.00 2.00–10.00 10.00–12.00"
  "0,6 6,15"       => "line 3: no sample begins or ends at 15.00 m"
  "0,12 12,15"     => "line 3: no sample begins or ends at 15.00 m"
  "0.5,6 6,12"     => "line 2: no sample begins or ends at 0.50 m"
  "0,4 7,12"       => "line 3: this zone begins at 7.00 m, but the one before ends at 4.00 m"
  "0,7 4,12"       => "line 3: this zone begins at 4.00 m, but the one before ends at 7.00 m"
  "4,12 0,4"       => "line 3: this zone begins at 0.00 m, but the one before ends at 12.00 m"
  "0,8 8,4"        => "line 3: to_m must be deeper than from_m"
  "0,4 4,4 4,12"   => "line 3: to_m must be deeper than from_m"
  "0,4 4,8.005"    => `line 3: "to_m" must be meters in whole centimeters, 0 or more, as in 12.35`
  "0,4 4,8,5"      => "line 3: this row doesn't have as many cells as the header"
  `0,4 4,"8`       => "line 3: a quote isn't closed"
}

test file_in_twelve {
  ""                    => "line 1: there's no column called from_m"
  "from_m\n0\n"         => "line 1: there's no column called to_m"
  "from_m,to_m,To_m\n"  => "line 1: more than one column is called to_m"
  heading               => "there are no zones below the header"
  heading + "\n,\n"     => "there are no zones below the header"
  heading + "\n,\n0,15" => "line 4: no sample begins or ends at 15.00 m"
}

test "a log is read as the samples are, and only its depths are used" {
  log = each(
    "note,TO_M,From_M\noxide,4.0,0\n\n\"hard, grey\",8,4.00\n",
    "\u{feff}from_m, to_m ,hole,copper\r\n0, 4 ,A,-99\r\n,,,\r\n4,5,B,x\r\n,,,\r\n",
  )
  expect file_in_twelve(log) == "0.00–4.00 4.00–12.00"
}

test "a zone that's thinner than the minimum is refused, and not merged" {
  (rows, line) = each(("0,1 1,12", 2), ("0,4 4,5 5,12", 3), ("0,11 11,12", 3))
  expect in_twelve(rows)
    == "line {line}: this zone would be 1.00 m thick, but --min-thickness is 2.00 m"
}

test "the first line at fault is named, whatever is wrong with a later one" {
  first = each("4,5", "4,6.5", "3,5", "4,x")
  later = each("5,15", "7,12", "5,6 6,12", "5,3", "5,x", "5", `5,"12`)
  expect in_twelve("0,4 {first} {later}").starts_with("line 3: ")
}

test "a boundary may be at either end of a gap, but not inside it or above the hole" {
  fresh = Zoning.new(core_from(with_gap), 200)
  (rows, expected) = each(
    ("100,104\n104,108\n108,112", "100.00–104.00 104.00–108.00 108.00–112.00"),
    ("100,106\n106,112", "line 2: no sample begins or ends at 106.00 m"),
    ("0,104\n104,112", "line 2: no sample begins or ends at 0.00 m"),
  )
  expect outcome(heading + rows, fresh) == expected
}

test "a log's boundaries all come back exactly, or it's refused at its first faulty line" (
  drilling: Drilling,
  min_thickness: Length,
  picks: Picks,
) {
  samples = sample_file.parse(Model.new(drilling).file)
  fresh = Zoning.new(Core.new(samples), min_thickness) catch zoning.HoleTooShort(_) { return }
  places: List<Int> = [samples[0].top] + samples.map(one => one.bottom)
  var depths =
    picks.map(pick => places[pick.place % places.size] + Int(pick.slip % 16 == 15)).sorted()
  depths.dedup()
  if depths.size == 1 { return }

  grown = [places[0]] + depths[1..depths.size - 1] + [places[places.size - 1]]
  var log: Text = heading, zones = List<Text>(), faulty_lines = List<Int>()
  for at in 1..depths.size {
    log.add("{meters(depths[at - 1])},{meters(depths[at])}\n")
    zones.push("{meters(grown[at - 1])}–{meters(grown[at])}")
    is_found = places.has(depths[at - 1]) and places.has(depths[at])
    if not is_found or grown[at] - grown[at - 1] < min_thickness { faulty_lines.push(at + 1) }
  }

  if faulty_lines.first() is some(line) {
    expect outcome(log, fresh).starts_with("line {line}: ")
  } else {
    expect outcome(log, fresh) == zones.join(" ")
  }
}
