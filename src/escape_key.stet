// Makes a quick Escape and another key count as two keys, except in a search.
//
// A terminal sends Alt and a key as Escape and then that key, so the two can't be told apart.
// term_ui reads them one way for a whole run. A search needs them as Alt, to erase a word, and
// every other screen needs them as two keys. So term_ui is left reading Alt, and is helped in two
// ways:
//
// 1. `SplitTerminal` passes the input through a `Splitter`, which puts a spacer between an Escape
//    and the next key unless a search is being typed. term_ui then sees Escape, the spacer and the
//    key.
// 2. A spacer would break one of the terminal's own codes, so there's none at the start of a whole
//    reply, or before any of the `code_marks`. If a mark turns out to be only a key, term_ui
//    reports it with Alt, and `is_pressed` takes that for the Escape. The key is lost, but none of
//    them does anything.
//
// This relies on three things that nobody promises. escape_key.tests tries the first two.
// - term_ui reads Escape before a focus report as a plain Escape, and nothing acts on the report.
// - It handles all the keys from one read before it reads again. The event loop calls `set_typing`
//   after each key, so that's up to date whenever `take_keys` is called.
// - A terminal's reply arrives in one read, since only its end tells it from quick typing.
import screen_io { ScreenIo }
import extra/term_ui as ui

const escape: u8 = 0x1b
const bell: u8 = 0x07

// A terminal's report that it has the focus.
const spacer = "\x1b[I"

// After Escape, `[` and `O` start the code for a key such as an arrow, and `\` ends a reply.
const code_marks = "[O\\"

// After Escape, these start a terminal's reply to a query, which is known as an OSC, a DCS or an
// APC string. It runs to a bell, or to Escape and `\`.
const reply_starts = "]P_"

// Whether Escape was pressed, on a screen other than a search.
pub fn is_pressed() -> Bool {
  for char in code_marks.chars {
    if ui.is_pressed(:char(char), :alt) { return true }
  }

  ui.is_pressed(:escape)
}

// Holds the input that term_ui hasn't been given yet, and adds the spacers as it's taken.
pub type Splitter {
  is_typing: Bool = false,
  unread: Deque<u8> = Deque(),
  // How many Escapes were at the end of what's been taken.
  escapes: Int = 0,
}

// The one Splitter, which the event loop and the task that reads the terminal share.
pub shared port SharedSplitter = Splitter { set_typing, add, take_keys }

pub fn Splitter.new() -> Splitter { Splitter {} }

pub fn Splitter.set_typing(edit self, is_typing: Bool) { @is_typing = is_typing }

pub fn Splitter.add(edit self, bytes: [u8]) {
  for byte in bytes { @unread.push_back(byte) }
}

// Whether an Escape and the unread input, which starts with `first`, are one of a terminal's codes.
// A reply can start as typing does, so it's told by its end.
fn Splitter.is_at_code(self, first: u8) -> Bool {
  if not reply_starts.bytes.has(first) { return code_marks.bytes.has(first) }

  for at, byte in @unread {
    if byte < ' ' {
      return byte == bell or byte == escape and @unread.get(at + 1) == '\\'
    }
  }

  false
}

// Stops before a later Escape, since the keys before it may start or end a search, and that decides
// whether it gets a spacer. Escape and `[` never get one, so there's no need to stop for those, and
// a burst of arrows or of the wheel's codes is handed over together.
pub fn Splitter.take_keys(edit self) -> List<u8> {
  var keys = List<u8>()
  while @unread.first() is some(byte) {
    if byte == escape and @escapes == 0 and @unread.get(1) != '[' and not keys.is_empty() { break }

    // Of two Escapes, the first ends the typing.
    is_alt = @is_typing and @escapes == 1
    if @escapes > 0 and not is_alt and not @is_at_code(byte) { keys.extend(spacer) }

    keys.push(byte)
    @escapes = if byte == escape { @escapes + 1 } else { 0 }
    _ = @unread.pop_front()
  }

  keys
}

// The terminal, with its input passed through the Splitter.
pub data SplitTerminal {}

pub SplitTerminal is ScreenIo {
  forward size, palette, is_full_screen, hold, release, draw, write, wait_for_resize, suspend

  fn read(self, max_bytes: Size) -> ScreenIo.read {
    waiting = SharedSplitter.take_keys()
    if not waiting.is_empty() { return :bytes(waiting) }

    // This leaves room for a spacer before each byte.
    match ScreenIo.read(max_bytes.ceil_div(spacer.size + 1)) {
      :bytes(bytes) => {
        SharedSplitter.add(bytes)
        :bytes(SharedSplitter.take_keys())
      }
      :closed => :closed
      :timed_out => :timed_out
      :canceled => :canceled
      :malformed => :malformed
    }
  }
}
