// Takes over the terminal, and runs the view on it.
import screen_io { ScreenIo }
import terminal
import extra/term_ui as ui
import ./actions
import ./app { App }
import ./escape_key { SharedSplitter, SplitTerminal, Splitter }
import ./failure { Failure }
import ./folder { Folder }
import ./store { Store }

// How long the program has to finish after a signal such as SIGTERM.
const time_to_stop = 5s

// All that a key can change, which the folder isn't part of. The two are put back together if the
// view panics.
type State { app: App, store: Store }

// Runs the view until it ends, and then puts the terminal back.
pub fn run(take app: App, take store: Store, folder: Folder) -> ui.Ending {
  var state = State { app, store }
  (ending, received) = terminal.full_screen(time_to_stop, screen => with ScreenIo = screen.io() {
    with SharedSplitter = Splitter.new(), ScreenIo = SplitTerminal {} {
      ui.run(edit state, (edit draft, edit provider) => with ui.View = edit provider {
        actions.show_and_act(edit draft.app, edit draft.store, folder)
        SharedSplitter.set_typing(draft.app.screen is :search(_))
      })
    }
  }) catch e {
    fail Failure { message: "can't use the terminal: {e}" }
  }

  // If a signal stopped the program, it exits by that signal once main has returned.
  if received is some(signal) { Signals.exit_with_signal(signal) }
  ending
}
