// What a row of the log has to say, in terms of its zone's samples alone. The claims about the
// printed, saved and on-screen logs all use these, and the code that writes them never does.
import ./core { Span, measured_length, weighted_sum }
import ./sample { Measure, Sample }

// The headings, a row for each zone, and one for the whole hole.
pub spec fn is_printed_log(rows: [List<Text>], zones: [Span], samples: [Sample]) -> Bool {
  rows.size == zones.size + 2
    and rows[0] == [
      "Zone", "From m", "To m", "Length m", "Recovered m", "%", "Hardness", "Fractures", "Copper",
    ]
    and is_shown_row(rows[zones.size + 1], "Hole", samples)
    and every at, zone in zones {
      zone.end <= samples.size
        and is_shown_row(rows[at + 1], decimal(at + 1), samples[zone.start..zone.end])
    }
}

// The header, and a row for each zone.
pub spec fn is_saved_log(rows: [List<Text>], zones: [Span], samples: [Sample]) -> Bool {
  rows.size == zones.size + 1
    and rows[0] == [
      "zone", "from_m", "to_m", "length_m", "recovered_m", "recovered_percent", "hardness",
      "fractures", "copper", "hardness_measured_m", "fractures_measured_m", "copper_measured_m",
    ]
    and every at, zone in zones {
      zone.end <= samples.size
        and is_saved_row(rows[at + 1], decimal(at + 1), samples[zone.start..zone.end])
    }
}

// A row as it's printed, or shown on the screen.
pub spec fn is_shown_row(row: [Text], name: [u8], samples: [Sample]) -> Bool {
  row.size == 9
    and is_extent(row[..6], name, samples)
    and is_shown_average(row[6], samples, :hardness, 1)
    and is_shown_average(row[7], samples, :fractures, 1)
    and is_shown_average(row[8], samples, :copper, 3)
}

// A row of the CSV. It ends with the length that each average was weighted over.
pub spec fn is_saved_row(row: [Text], name: [u8], samples: [Sample]) -> Bool {
  row.size == 12
    and is_extent(row[..6], name, samples)
    and is_saved_average(row[6], samples, :hardness)
    and is_saved_average(row[7], samples, :fractures)
    and is_saved_average(row[8], samples, :copper)
    and row[9] == fixed_point_text(measured_length(samples, :hardness), 2)
    and row[10] == fixed_point_text(measured_length(samples, :fractures), 2)
    and row[11] == fixed_point_text(measured_length(samples, :copper), 2)
}

// A row begins with its name, top, bottom, length, recovered length and percentage of recovery.
pub spec fn is_extent(cells: [Text], name: [u8], samples: [Sample]) -> Bool {
  if cells.size != 6 or samples.size == 0 { return false }
  top = samples[0].top
  bottom = samples[samples.size - 1].bottom
  recovered = samples.sum(one => one.recovered)
  top < bottom
    and cells[0] == name
    and cells[1] == fixed_point_text(top, 2)
    and cells[2] == fixed_point_text(bottom, 2)
    and cells[3] == fixed_point_text(bottom - top, 2)
    and cells[4] == fixed_point_text(recovered, 2)
    and cells[5] == fixed_point_text(recovered * 1000 / (bottom - top), 1)
}

pub spec fn is_saved_average(text: [u8], samples: [Sample], measure: Measure) -> Bool {
  length = measured_length(samples, measure)
  if length == 0 {
    text == ""
  } else {
    text == fixed_point_text(weighted_sum(samples, measure) / length, 6)
  }
}

pub spec fn is_shown_average(text: [u8], samples: [Sample], measure: Measure, places: Int) -> Bool {
  length = measured_length(samples, measure)
  if length == 0 {
    text == "-"
  } else {
    is_rounded(text, weighted_sum(samples, measure) / length, places)
  }
}

// It's rounded half up, except that a trace keeps all of its digits rather than become zero.
pub spec fn is_rounded(text: [u8], millionths: Int, places: Int) -> Bool {
  rounded = (millionths * pow10(places) + 500_000) / 1_000_000
  if rounded == 0 and millionths != 0 {
    in_full = fixed_point_text(millionths, 6)
    in_full.starts_with(text) and every digit in in_full[text.size..] { digit == '0' }
  } else {
    text == fixed_point_text(rounded, places)
  }
}
