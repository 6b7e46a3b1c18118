// A terminal sends Alt and a key as Escape and that key, and term_ui reads them one way for a whole
// run. Only a search has Alt keys, so at other times this puts a spacer between the two.
import screen_io { ScreenIo }

const escape: u8 = 0x1b
const bell: u8 = 0x07

// After Escape, these can go on to be a key such as an arrow, or end a terminal's reply, so they
// get no spacer. If one turns out to be only a key, the view is given it with Alt.
pub const sequence_starts = "[O\\"

// A terminal's report that it has the focus, which nothing acts on.
const spacer = "\x1b[I"

pub shared port Keyboard = Input { set_typing, add, take_keys }

pub type Input {
  is_typing: Bool = false,
  unread: Deque<u8> = Deque(),
  // How many Escapes were at the end of what's been taken.
  escapes: Int = 0,
}

pub fn Input.new() -> Input { Input {} }

pub fn Input.set_typing(edit self, is_typing: Bool) { @is_typing = is_typing }

pub fn Input.add(edit self, bytes: [u8]) {
  for byte in bytes { @unread.push_back(byte) }
}

// Whether an Escape and the unread input, which starts with `first`, are one of a terminal's codes.
// A reply can start as typing does, so it's told by its end.
fn Input.is_at_sequence(self, first: u8) -> Bool {
  if not "]P_".bytes.has(first) { return sequence_starts.bytes.has(first) }

  for at, byte in @unread {
    if byte < ' ' {
      return byte == bell or byte == escape and @unread.get(at + 1) == '\\'
    }
  }

  false
}

// Stops before a later Escape, since the keys before that may start or end a search.
pub fn Input.take_keys(edit self) -> List<u8> {
  var keys = List<u8>()
  while @unread.first() is some(byte) {
    if byte == escape and @escapes == 0 and @unread.get(1) != '[' and not keys.is_empty() { break }

    // Of two Escapes, the first ends the typing.
    is_alt = @is_typing and @escapes == 1
    if @escapes > 0 and not is_alt and not @is_at_sequence(byte) { keys.extend(spacer) }

    keys.push(byte)
    @escapes = if byte == escape { @escapes + 1 } else { 0 }
    _ = @unread.pop_front()
  }

  keys
}

// The terminal, with its input passed through `Keyboard`. term_ui handles the keys from each read
// before it reads again, so `set_typing` is up to date by then.
pub data Spaced {}

pub Spaced is ScreenIo {
  forward size, palette, is_full_screen, hold, release, draw, write, wait_for_resize, suspend

  fn read(self, max_bytes: Size) -> ScreenIo.read {
    waiting = Keyboard.take_keys()
    if not waiting.is_empty() { return :bytes(waiting) }

    // This leaves room for a spacer before each byte.
    match ScreenIo.read(max_bytes.ceil_div(spacer.size + 1)) {
      :bytes(bytes) => {
        Keyboard.add(bytes)
        :bytes(Keyboard.take_keys())
      }
      :closed => :closed
      :timed_out => :timed_out
      :canceled => :canceled
      :malformed => :malformed
    }
  }
}
