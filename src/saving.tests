// What's saved at --out or beside it.
import file_details
import tasks
import ./desk { ctrl_c, down }
import ./helpers { header, twelve }

with main

type Interruption = ctrl_c | lost_terminal | signal

// Reviews core.csv, and interrupts that once the keys have been pressed.
fn interrupt_after(keys: Str, options: Str, how: Interruption = :ctrl_c) {
  run_as_written()
  Env.arguments = "core.csv {options}".words().map(word => copy word)
  Stdin.after(1s, keys)
  match how {
    :ctrl_c => Stdin.after(2s, ctrl_c)
    :lost_terminal => Stdin.stays_open = false
    :signal => Signals.after(2s, :term)
  }

  expect main() == 130
  Stdin.stays_open = true
}

fn saved_zones(name: Str) -> List<Text> {
  Fs.files[name].utf8_lossy().lines()[1..].map(row => row.split(',').list()[1..3].join("–"))
}

// The zones of a 6 m hole with boundaries at these meters.
fn zones_of(boundaries: Set<Int>) -> List<Text> {
  depths = (boundaries.keys() + [0, 6]).sorted()
  List.filled_by(depths.size - 1, at => "{depths[at]}.00–{depths[at + 1]}.00")
}

// What she does at a depth. A boundary that's carried goes down by 1 m.
table Deed | keys: Str {
  place    | "a"
  take_out | "x"
  move     | "m{down}a"
}

type Inside = Int where 1 <= it <= 4
type Deeds = List<(Inside, Deed)> where it.size <= 4

// Checking --out before the review

test "an --out that's taken is refused before the review" {
  Env.arguments = ["core.csv", "--out", "core.csv"]
  expect main() == 1 and has_logged("already exists") and Stdout.out.is_empty()
}

test "an --out in a folder that doesn't exist is refused before the review" {
  run_as_written()
  Env.arguments = ["core.csv", "--out", "logs/log.csv"]
  Stdin.after(1s, "aq")
  expect main() == 1 and has_logged("no such file or folder") and Stdout.out.is_empty()
}

test "a review only begins if its log can be saved, and finding that out leaves no file" {
  run_as_written()
  io.make_folders("logs")
  io.make_folders("locked")
  file_details.chmod("locked", 0o555)
  folder = each("", "logs/", "missing/", "logs/missing/", "locked/", "core.csv/")
  name = each("log.csv", "log/", ".")
  Env.arguments = ["core.csv", "--out", "{folder}{name}"]
  Stdin.after(1s, ctrl_c)
  can_save = (folder == "" or folder == "logs/") and name == "log.csv"
  expect main() == if can_save { 130 } else { 1 }
  expect Stdout.out.is_empty() != can_save and Fs.files.keys() == ["core.csv"]
}

// A finished review

test "only a finished log is saved at --out itself" {
  run_as_written()
  Env.arguments = ["core.csv", "--out", "log.csv"]
  Stdin.after(1s, "a{ctrl_c}")
  expect main() == 130 and not Fs.files.has("log.csv")
  Stdin.after(1s, "aq")
  expect main() == 0
    and Fs.files["log.csv"].ends_with("2,2.00,6.00,4.00,4.00,100.0,50.000000,,,4.00,0.00,0.00\r\n")
}

test "a log that can't be saved is still printed" {
  run_as_written()
  Env.arguments = ["core.csv", "--out", "log.csv"]
  Fs.free_bytes = 0
  Stdin.after(1s, "aq")
  expect main() == 1 and has_logged("can't save the log") and Stdout.out.contains(second_zone)
}

test "a file that appears at --out during the review isn't replaced" {
  run_as_written()
  Env.arguments = ["core.csv", "--out", "log.csv"]
  Stdin.after(2s, "aq")
  (code, _) = tasks.all(
    () => main(),
    () => {
      _ = tasks.sleep(1s)
      io.save("log.csv", "another log")
    },
  )
  expect code == 1 and Fs.files["log.csv"] == "another log" and Stdout.out.contains(second_zone)
}

// An interrupted review

test "each interrupted review is saved under a name of its own, and can be resumed" {
  write_samples(twelve)
  interrupt_after("a", "--out zones.csv")
  expect Log.lines == ["rocklog: the log so far is saved in zones.csv.unfinished"]
  expect printed_zones().size == 2
  first = copy Fs.files["zones.csv.unfinished"]

  interrupt_after("g4\ra", "--out zones.csv", :lost_terminal)
  interrupt_after("g4\ra", "--out zones.csv", :signal)
  expect saved_zones("zones.csv.unfinished{each(2, 3)}") == ["0.00–4.00", "4.00–12.00"]
  expect Signals.exit_signal == :term and not Fs.files.has("zones.csv")

  opening = review_with(header + twelve, "--resume zones.csv.unfinished --out zones.csv", ["q"])[0]
  expect opening.contains("Resumed with 2 zones.")
  expect Fs.files["zones.csv"] == first and Fs.files["zones.csv.unfinished"] == first
}

test "an interruption makes no file if the boundaries are as they began, or there's no --out" {
  write_samples(twelve)
  Fs.files["log.csv"] = concat(["from_m,to_m\n0,4\n4,12\n"])
  resuming = "--resume log.csv --out zones.csv"
  for keys in ["", "r", "au"] { interrupt_after(keys, "--out zones.csv") }
  for keys in ["", "g4\rm{down}", "g4\rxa"] { interrupt_after(keys, resuming) }
  interrupt_after("a", "")
  expect Fs.files.keys() == ["core.csv", "log.csv"] and Log.lines.is_empty()

  interrupt_after("g4\rx", resuming)
  expect Fs.files.keys() == ["core.csv", "log.csv", "zones.csv.unfinished"]
  expect saved_zones("zones.csv.unfinished") == ["0.00–12.00"]
}

test "an interruption leaves a new log of exactly her boundaries, just if she changed them" (
  resumed: Set<Inside>,
  deeds: Deeds,
  how: Interruption,
  taken: [Bool; 3],
) {
  var boundaries = Set<Int>(), keys = ""
  for depth in resumed { boundaries.add(depth) }
  began = zones_of(boundaries)
  for (depth, deed) in deeds {
    if deed is :move and (not boundaries.has(depth) or boundaries.has(depth + 1)) { continue }
    keys.add("g{depth}\r{deed.keys}")
    if deed is :place { boundaries.add(depth) } else { boundaries.swap_remove(depth) }
    if deed is :move { boundaries.add(depth + 1) }
  }

  Fs.files["log.csv"] = concat(["from_m,to_m\n", began.join("\n").replace("–", ",")])
  names = ["", "2", "3", "4"].map(number => "zones.csv.unfinished{number}")
  for at, is_taken in taken {
    if is_taken { Fs.files[names[at]] = concat(["another log"]) }
  }

  before = copy Fs.files
  interrupt_after(keys + each("", "l", "g"), "-m 1 --resume log.csv --out zones.csv", how)
  for name, contents in before { expect Fs.files[name] == contents }
  is_changed = zones_of(boundaries) != began
  expect Fs.files.size == before.size + Int(is_changed)
  if not is_changed { return }

  free = names[taken.find(false) else 3]
  expect Log.lines == ["rocklog: the log so far is saved in {free}"]
  Env.arguments = ["core.csv", "-m", "1", "--resume", free]
  again = opening_state(cli.read<Options>("rocklog")).review.zoning
  expect again.zones().map(zone => report.span_text(again.hole, zone)) == zones_of(boundaries)
}

test "a folder or a dangling link counts as a taken name for an unfinished log" {
  write_samples(twelve)
  io.make_folders("zones.csv.unfinished")
  file_details.make_symlink("gone.csv", "zones.csv.unfinished2")
  interrupt_after("a", "--out zones.csv")
  expect Log.lines == ["rocklog: the log so far is saved in zones.csv.unfinished3"]
  expect saved_zones("zones.csv.unfinished3").size == 2 and not io.exists("gone.csv")
}

test "Ctrl-C in a small window prints and saves the whole log, with its cautions" {
  run_as_written()
  write_samples(twelve.replace("0,1,1,10,,", "0,1,1,10,,5"))
  Env.arguments = ["core.csv", "--out", "zones.csv"]
  Stdin.after(1s, "a")
  resize_after(2s, 80, 9)
  Stdin.after(3s, "u{ctrl_c}")
  expect main() == 130 and printed_zones().size == 2
  expect printed_below_table() == [
    "Zone 1: the copper average rests on only 1.00 of 6.00 m.",
    "Hole: the copper average rests on only 1.00 of 12.00 m.",
  ]
  expect Log.lines == ["rocklog: the log so far is saved in zones.csv.unfinished"]
  expect Fs.files["zones.csv.unfinished"].utf8_lossy().lines()[1]
    == "1,0.00,6.00,6.00,6.00,100.0,10.000000,,5.000000,6.00,0.00,1.00"
}

test "an unfinished log that can't be saved is still printed, with the reason and the same code" {
  Fs.free_bytes = 0
  interrupt_after("a", "--out zones.csv")
  expect Stdout.out.contains(second_zone) and Fs.files.keys() == ["core.csv"]
  reason = `"./zones.csv.unfinished": the disk is full`
  expect Log.lines == ["rocklog: can't save the log so far, which is printed above: {reason}"]
}

test "reviews that are interrupted at the same moment each keep their own log" {
  Env.arguments = ["core.csv", "--out", "zones.csv"]
  out = cli.read<Options>("rocklog").out else panic("--out is given")
  logs: List<Text> = ["first", "second", "third"]
  saves = tasks.map(logs, 3, log => save_unfinished(out, log))
  for at, save in saves {
    expect save is :unfinished(name) and Fs.files[name] == logs[at]
  }
}
