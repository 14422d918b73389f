// Cores for the tests.
import ./core { Core }
import ./sample { Reading, Sample }
import ./sample_file

pub const header = "from_m,to_m,recovered_m,hardness,fractures,copper\n"
pub const noted_header = header.trim() + ",note\n"

// The rows of the holes that many tests use.
pub const twelve = hardness_rows([10, 10, 10, 10, 10, 10, 50, 50, 50, 50, 50, 50])
pub const steps = hardness_rows([10, 10, 10, 10, 50, 50, 50, 50, 30, 30, 30, 30])
pub const three_rocks = hardness_rows([10, 10, 10, 10, 90, 90, 90, 90, 80, 80, 80, 80])
pub const thirty_layers = hardness_rows(List.filled_by(30, at => at))
pub const with_gap = "100,103,3,10,,\n103,104,1,10,,\n108,112,4,50,,\n"

pub fn core_from(rows: Str) -> Core {
  Core.new(sample_file.parse(header + rows) catch e { panic("{e}") })
}

// Rows for samples of 1 m that have only a hardness.
pub fn hardness_rows(values: [Int]) -> Text {
  var rows = ""
  for at, value in values { rows.add("{at},{at + 1},1,{value},,\n") }
  rows
}

// A sample to generate, with no depth yet.
pub data Piece { length: PieceLength, lost: u8, hardness: u8?, fractures: u8?, copper: u8? }
pub type PieceLength = Int where 1 <= it <= 300
pub type Pieces = List<Piece> where it.size > 0

pub fn core_of(pieces: Pieces) -> Core {
  var samples = List<Sample>(), top = 350
  for piece in pieces {
    bottom = top + piece.length
    samples.push(
      if piece.lost >= piece.length {
        Sample { top, bottom, recovered: 0 }
      } else {
        Sample {
          top,
          bottom,
          recovered: piece.length - piece.lost,
          hardness: reading(piece.hardness),
          fractures: reading(piece.fractures),
          copper: reading(piece.copper),
        }
      }
    )
    top = bottom
  }

  Core.new(samples)
}

fn reading(value: u8?) -> Reading? { Reading.units(Int(try value) * 1_000_000) }

// Each line, with one space between its words, and without bars or borders.
pub fn plain_lines(text: Str) -> List<Text> {
  text.replace("│", " ").lines().map(line => {
    line.words().filter(word => not word.char_list().all(char => char is '█'..='▏')).join(" ")
  })
}
