// The styles, widths and small widgets that the views share.
import unicode
import extra/term_ui as ui
import extra/tui { Run, Style }
import ./topics

pub const faint = Style { dim: true }
pub const key_style = Style { color: :cyan, bold: true }

// A panel's border and padding, on both sides.
pub const frame_columns = 4
pub const scroll_bar_columns = 1
pub const topic_key_columns = "1 ".size
pub const min_name_columns = 5

// How wide to draw the names: in full, or as much of them as there's room for.
pub fn name_columns(names: [Text], room: Int) -> Int {
  widest = names.map(name => unicode.display_width(name)).max() else panic("there are topics")
  max(min(widest, room), min_name_columns)
}

// A topic's key, and then its name in exactly `name_width` columns.
pub fn keyed_name(topic: Size, names: [Text], name_width: Int) -> List<Run> {
  [
    Run { text: "{topics.key(topic)} ", style: key_style },
    Run { text: unicode.fit(names[topic], name_width) },
  ]
}

// For the keys that don't fit on `ui.key_help`'s one row.
pub fn key_row(keys: [(Str, Str)]) {
  ui.styled_text(keys.flat_map(((key, help)) => [
    Run { text: key, style: key_style },
    Run { text: " {help}  ", style: faint },
  ]))
}
