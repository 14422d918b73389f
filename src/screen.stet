// Gives the terminal to the review until she finishes, or is interrupted.
part of main

// How long the program has to finish after a signal such as SIGTERM.
const time_to_stop = 5s

fn review_on_screen(edit state: App) -> ui.Ending {
  claim if succeeds {
    any ui.run returned ended { result == ended }
  }

  (ending, received) = terminal.full_screen(time_to_stop, screen => with ScreenIo = screen.io() {
    // With Alt, an Esc would be lost along with any key that arrived just after it.
    options = ui.Options { uses_mouse: false, uses_alt: false }
    ui.run(edit state, options, (edit draft, edit provider) => with ui.View = edit provider {
      view.show(edit draft, ScreenIo.size())
    })
  }) catch e {
    fail Failure { message: "can't use the terminal: {e}" }
  }

  // This takes effect when main returns.
  if received is some(signal) { Signals.exit_with_signal(signal) }
  ending
}
