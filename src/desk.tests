// Presses keys on the whole screen, for tests that need no terminal and no disk.
import extra/term_ui as ui
import ./app { App }
import ./screens { unwrapped }
import ./view

pub const escape = "\x1b"
pub const up = "\x1b[A"
pub const down = "\x1b[B"
pub const right = "\x1b[C"
pub const left = "\x1b[D"
pub const page_up = "\x1b[5~"
pub const page_down = "\x1b[6~"

// `requests` counts the keys that would have written a file.
pub data Desk { app: App, session: ui.Session, screen: Text = "", requests: Size = 0 }

pub fn Desk.new(take app: App, size: (Int, Int) = (80, 24)) -> Desk {
  Desk { app, session: ui.Session.new(size) }
}

pub fn Desk.press(edit self, keys: Str) {
  @session.send_keys(keys, uses_alt: false)
  frame = @session.render((edit provider) => with ui.View = edit provider {
    request = view.show(edit @app)
    if request is not none { @requests += 1 }
    if request is some(:change(change)) and @app.after(change) is some(next) { @app = next }
  })

  @screen = frame.text()
}

pub fn Desk.screen_after(edit self, keys: Str) -> Text {
  @press(keys)
  @screen
}

// Whether one row has these words, however they're spaced.
pub fn Desk.shows(self, text: Str) -> Bool {
  @screen.lines().any(row => unwrapped(row).contains(text))
}

pub fn screen_of(take app: App, keys: Str = "", size: (Int, Int) = (80, 24)) -> Text {
  var desk = Desk(app, size)
  desk.screen_after(keys)
}

// A test restarts in its own way, so that has no key.
pub table Key | typed: Str {
  first       | "1"
  second      | "2"
  third       | "3"
  skip        | " "
  undo        | "u"
  stricter    | "+"
  looser      | "-"
  restart     | ""
}

pub type Keys = List<Key> where it.size <= 24
