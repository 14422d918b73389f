// The terminal, its size and its special keys.
import tasks
import ./desk { ctrl_c, down, escape, up }
import ./helpers { thirty_layers, twelve }

with main

test "it says so if there's no terminal" {
  Terminal.attached = false
  expect main() == 1 and has_logged("can't use the terminal")
}

test "Esc isn't lost when the next key arrives with it" {
  run_as_written()
  Stdin.after(1s, "g3\r{escape}aq")
  expect main() == 0 and Stdout.out.contains(second_zone)
}

test "Ctrl-Z doesn't leave the screen from a small window, the question or a move" {
  run_as_written()
  (rows, keys) = each((9, ""), (24, "g"), (24, "ag2\rm"))
  Terminal.rows = rows
  Stdin.after(500ms, keys)
  Stdin.after(2s, "\x1a")
  Stdin.after(4s, ctrl_c)
  _ = tasks.all(
    () => main(),
    () => {
      _ = tasks.sleep(1s)
      written = Stdout.out.size
      _ = tasks.sleep(2s)
      expect Stdout.out.size == written
    },
  )
}

// A window that is too small

test "a small window asks to be enlarged, and only Ctrl-C works there" {
  run_as_written()
  write_samples(twelve)
  (Terminal.columns, Terminal.rows) = each((80, 9), (80, 15), (59, 24))
  Stdin.after(1s, "ar{down}lqq")
  Stdin.after(3s, ctrl_c)
  expect tasks.all(() => main(), () => screen_in(2s)) == (130, "Enlarge the window to 60 by 16")
  expect printed_zones() == ["1 0.00 12.00 12.00 12.00 100.0 30.0 - -"]
}

test "SIGTERM works in a small window too" {
  run_as_written()
  Stdin.after(1s, "a")
  resize_after(2s, 80, 9)
  Signals.after(3s, :term)
  _ = main()
  expect Terminal.mode is :normal and Signals.exit_signal == :term
  expect Stdout.out.contains(second_zone)
}

test "a key that arrives between a resize and its signal decides nothing" {
  run_as_written()
  (before, after) = each((24, 9), (9, 24))
  Terminal.rows = before
  Terminal.after(1s, 80, after)
  Stdin.after(2s, "a")
  Signals.after(3s, :winch)
  Stdin.after(4s, ctrl_c)
  expect main() == 130 and printed_zones().size == 1
}

test "a shift is still there once the window is large enough again" {
  run_as_written()
  write_samples(twelve)
  Stdin.after(1s, down)
  resize_after(2s, 80, 9)
  Stdin.after(3s, "a")
  resize_after(4s, 60, 16)
  Stdin.after(6s, "aqq")
  (code, screen) = tasks.all(() => main(), () => screen_in(5s))
  expect screen.contains("1 zone ") and screen.contains("Boundary at 7.00 m?")
  expect screen.contains("\nDepth m Recov. Hardness Fractures Copper\n")
  expect screen.contains("\n6.00–7.00 100.0% 50.0") and screen.contains("\n7.00–8.00 100.0% 50.0")
  expect code == 0
  expect printed_zones()
    == ["1 0.00 7.00 7.00 7.00 100.0 15.7 - -", "2 7.00 12.00 5.00 5.00 100.0 50.0 - -"]
}

test "the cursor comes back from a small window, and a narrow log leaves out its lengths" {
  run_as_written()
  write_samples(twelve)
  (Terminal.columns, Terminal.rows) = (60, 16)
  Stdin.after(1s, "g7\r")
  resize_after(2s, 80, 9)
  Stdin.after(3s, "ag{escape}")
  resize_after(4s, 60, 16)
  Stdin.after(6s, "al")
  resize_after(8s, 80, 24)
  Stdin.after(10s, "q")
  (code, (back, narrow, wide)) =
    tasks.all(() => main(), () => (screen_in(5s), screen_in(2s), screen_in(2s)))
  expect back.contains("1 zone ") and back.contains("Place a boundary at 7.00 m?")
  expect narrow.contains(
    "\nZone From m To m % Hardness Fractures Copper\n"
      + "1 0.00 7.00 100.0 15.7 - -\n2 7.00 12.00 100.0 50.0 - -\n"
  )
  expect wide.contains("\nZone From m To m Length m Recovered m % Hardness Fractures Copper\n")
  whole_row = "2 7.00 12.00 5.00 5.00 100.0 50.0 - -"
  expect wide.contains("\n{whole_row}\n") and code == 0 and printed_zones()[1] == whole_row
}

test "the log comes back from a small window with the same zone highlighted" {
  run_as_written()
  write_samples(thirty_layers)
  Env.arguments = ["core.csv", "-m", "1"]
  Stdin.after(1s, "a".repeat(29) + down.repeat(20) + up.repeat(3))
  resize_after(3s, 80, 9)
  resize_after(4s, 80, 24)
  Stdin.after(6s, "q")
  (code, (before, after)) = tasks.all(() => main(), () => (frame_in(2s), frame_in(3s)))
  expect code == 0 and after.text() == before.text()
  expect ui.highlighted_text(after) == ui.highlighted_text(before)
  expect ui.highlighted_text(after).contains("17.00 18.00")
}
