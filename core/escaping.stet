// FFmpeg unescapes a filter's options twice: once as it cuts the graph into filters, and again as
// it cuts a filter's options apart. Both layers have the same rules, but different separators.

pub type Layer = option | graph

table is_separator(layer: Layer, byte: u8) -> Bool {
  :option | ':'                      => true
  :graph  | '[' or ']' or ',' or ';' => true
  _       | _                        => false
}

// Escapes the text so that one layer of FFmpeg's reading gives it back.
pub fn escape(text: Str, layer: Layer) -> Text {
  var escaped = List<u8>()
  for at, byte in text.bytes {
    if needs_backslash(byte, layer, is_at_edge: at == 0 or at == text.size - 1) {
      escaped.push('\\')
    }

    escaped.push(byte)
  }

  escaped.into_text() else panic("a backslash before an ASCII character keeps a text valid")
}

// FFmpeg trims whitespace from both ends, but stops at a character that's escaped. So only the
// outermost space of a run needs a backslash.
fn needs_backslash(byte: u8, layer: Layer, is_at_edge: Bool) -> Bool {
  match byte {
    '\\' | '\'' => true
    ' ' | '\t' | '\n' | '\r' => is_at_edge
    else => is_separator(layer, byte)
  }
}
