// FFmpeg unescapes a filter's options twice: once as it cuts the graph into filters, and again as
// it cuts a filter's options apart. Both layers have the same rules, but different separators.

import ./reading { ends_token, is_whitespace, read_token, scan }

pub type Layer = option | graph

table is_separator(layer: Layer, byte: u8) -> Bool {
  :option | ':'                      => true
  :graph  | '[' or ']' or ',' or ';' => true
  _       | _                        => false
}

// Escapes the text so that one layer of FFmpeg's reading gives it back.
pub fn escape(text: Str, layer: Layer) -> Text {
  claim result.bytes == escaped_from(text.bytes, 0, layer)

  var escaped = List<u8>()
  for at, byte in text.bytes {
    if needs_backslash(byte, layer, is_at_edge: at == 0 or at == text.size - 1) {
      escaped.push('\\')
    }

    escaped.push(byte)
  }

  escaped.into_text() else panic("a backslash before an ASCII character keeps a text valid")
}

// FFmpeg trims whitespace from both ends, but stops at a character that's escaped. So only the
// outermost space of a run needs a backslash.
fn needs_backslash(byte: u8, layer: Layer, is_at_edge: Bool) -> Bool {
  match byte {
    '\\' | '\'' => true
    ' ' | '\t' | '\n' | '\r' => is_at_edge
    else => is_separator(layer, byte)
  }
}

// What `escape` writes for the bytes from `at` on.
pub spec fn escaped_from(text: [u8], at: Int, layer: Layer) -> [u8] {
  decreases text.size - at

  claim text.has(0) or not result.has(0)

  if not 0 <= at < text.size { return [] }
  later = escaped_from(text, at + 1, layer)
  if needs_backslash(text[at], layer, at == 0 or at == text.size - 1) {
    ['\\', text[at]] + later
  } else {
    [text[at]] + later
  }
}

// FFmpeg reads an escaped text back exactly, and stops at the separator that follows it.
pub proof fn reads_back(text: [u8], layer: Layer, rest: [u8]) {
  require ends_token(rest, layer)

  claim read_token(escaped_from(text, 0, layer) + rest, layer).text == text
  claim read_token(escaped_from(text, 0, layer) + rest, layer).rest == rest

  scans_back(text, 0, 0, layer, rest)
}

proof fn scans_back(text: [u8], at: Int, protected: Int, layer: Layer, rest: [u8]) {
  require 0 <= at <= text.size, ends_token(rest, layer)
  require if at == text.size and at > 0 and is_whitespace(text[at - 1]) { protected == at }
  decreases text.size - at

  spec input = escaped_from(text, at, layer) + rest
  claim scan(input, layer, text[..at], protected, false).text == text
  claim scan(input, layer, text[..at], protected, false).rest == rest

  if at < text.size {
    if needs_backslash(text[at], layer, at == 0 or at == text.size - 1) {
      scans_back(text, at + 1, at + 1, layer, rest)
    } else {
      scans_back(text, at + 1, protected, layer, rest)
    }
  }
}
