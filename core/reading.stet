// How FFmpeg reads a text, as a definition for claims to use. It shares no rule with the code that
// writes the text, so that a slip there can't be repeated here.

import ./escaping { Layer }
import ./filter { Kind }

// The labels are without their brackets.
pub spec data ParsedChain {
  inputs: List<List<u8>>,
  filters: List<ParsedFilter>,
  outputs: List<List<u8>>,
}

pub spec data ParsedFilter { name: List<u8>, settings: List<Setting> }
pub spec data Setting { key: List<u8>, value: List<u8> }
pub spec data Specifier { input: Int, kind: Kind, track: Int }

// Each of these is what was read, and the input that's left after it.
pub spec data LabelsAndRest { labels: List<List<u8>>, rest: List<u8> }
pub spec data FiltersAndRest { filters: List<ParsedFilter>, rest: List<u8> }
pub spec data FilterAndRest { filter: ParsedFilter, rest: List<u8> }
pub spec data Token { text: List<u8>, rest: List<u8> }

// Reads a whole graph. It's none for a text that FFmpeg would refuse or cut short, and for the
// forms that this package never writes, such as a label in the middle of a chain or a quoted name.
pub spec fn read_graph(input: [u8]) -> List<ParsedChain>? {
  if input.has(0) or input.starts_with("sws_flags=") { return none }
  if input.size == 0 { [] } else { read_chains(input) }
}

// Reads `[in]filter,filter[out];…`.
pub spec fn read_chains(input: [u8]) -> List<ParsedChain>? {
  decreases input.size

  inputs = try read_labels(input)
  middle = try read_filters(inputs.rest)
  outputs = try read_labels(middle.rest)
  chain = ParsedChain { inputs: inputs.labels, filters: middle.filters, outputs: outputs.labels }
  if outputs.rest.size == 0 { return [chain] }
  if outputs.rest[0] != ';' { return none }
  later = try read_chains(outputs.rest[1..])
  [chain] + later
}

// Reads any number of labels, such as `[a][b]`.
pub spec fn read_labels(input: [u8]) -> LabelsAndRest? {
  decreases input.size

  claim if result is some(read) { read.rest.size <= input.size }

  if input.get(0) != '[' { return LabelsAndRest { labels: [], rest: input } }
  end = 1 + plain_size(input[1..])
  if end == 1 or input.get(end) != ']' { return none }
  later = try read_labels(input[end + 1..])
  LabelsAndRest { labels: [input[1..end]] + later.labels, rest: later.rest }
}

// Reads one or more filters, with commas between them.
pub spec fn read_filters(input: [u8]) -> FiltersAndRest? {
  decreases input.size

  claim if result is some(read) { read.rest.size < input.size }

  first = try read_filter(input)
  if first.rest.get(0) != ',' {
    return FiltersAndRest { filters: [first.filter], rest: first.rest }
  }

  later = try read_filters(first.rest[1..])
  FiltersAndRest { filters: [first.filter] + later.filters, rest: later.rest }
}

// Reads `name` or `name=options`.
pub spec fn read_filter(input: [u8]) -> FilterAndRest? {
  claim if result is some(read) { read.rest.size < input.size }

  size = plain_size(input)
  if size == 0 { return none }
  name = input[..size]
  if input.get(size) != '=' {
    return FilterAndRest { filter: ParsedFilter { name, settings: [] }, rest: input[size..] }
  }

  token = read_token(input[size + 1..], :graph)
  settings = try read_settings(token.text)
  FilterAndRest { filter: ParsedFilter { name, settings }, rest: token.rest }
}

// FFmpeg takes plain bytes in a name or a label as they stand.
pub spec fn is_plain_byte(byte: u8) -> Bool {
  not is_whitespace(byte) and byte is not 0 | '\\' | '\'' | '=' | ',' | ';' | '[' | ']'
}

pub spec fn is_plain(text: [u8]) -> Bool {
  text.size > 0 and every byte in text { is_plain_byte(byte) }
}

pub spec fn plain_size(input: [u8]) -> Int {
  claim 0 <= result <= input.size

  if input.size > 0 and is_plain_byte(input[0]) { 1 + plain_size(input[1..]) } else { 0 }
}

pub proof fn plain_run_ends(text: [u8], rest: [u8]) {
  require every byte in text { is_plain_byte(byte) }
  require rest.size == 0 or not is_plain_byte(rest[0])

  claim plain_size(text + rest) == text.size

  if text.size > 0 { plain_run_ends(text[1..], rest) }
}

// Reads the name of a file's stream, such as 0:v:1.
pub spec fn read_specifier(text: [u8]) -> Specifier? {
  parts = text.parts(':')
  if parts.size != 3 { return none }
  kind: Kind = if parts[1] == "v" { :video } else if parts[1] == "a" { :audio } else { return none }
  Specifier { input: try read_number(parts[0]), kind, track: try read_number(parts[2]) }
}

// It's none for a number with a leading zero, which FFmpeg would read as octal.
pub spec fn read_number(text: [u8]) -> Int? {
  number = try parsed_int(text)
  if number >= 0 and text == signed_decimal(number) { number } else { none }
}

// Reads `key=value:key=value`. It's none for the other forms that FFmpeg accepts, such as a value
// with no key, since this package never writes those.
pub spec fn read_settings(input: [u8]) -> List<Setting>? {
  decreases input.size

  if input.size == 0 { return [] }
  size = key_size(input)
  if size == 0 or input.get(size) != '=' { return none }
  value = read_token(input[size + 1..], :option)
  later = try read_settings(value.rest[min(1, value.rest.size)..])
  [Setting { key: input[..size], value: value.text }] + later
}

pub spec fn key_size(input: [u8]) -> Int {
  claim 0 <= result <= input.size

  if input.size > 0 and is_key_byte(input[0]) { 1 + key_size(input[1..]) } else { 0 }
}

pub spec fn is_key_byte(byte: u8) -> Bool {
  byte is 'a'..='z' | 'A'..='Z' | '0'..='9' | '_' | '-' | '.' | '/'
}

// Skips leading whitespace, and unescapes what comes before the first bare separator.
pub spec fn read_token(input: [u8], layer: Layer) -> Token {
  claim result.rest.size <= input.size

  if input.size > 0 and is_whitespace(input[0]) { return read_token(input[1..], layer) }
  scan(input, layer, [], 0, false)
}

// The first `protected` bytes of the text end in an escape or a quotation, and are never trimmed.
pub spec fn scan(input: [u8], layer: Layer, text: [u8], protected: Int, is_quoted: Bool) -> Token {
  decreases input.size

  claim result.rest.size <= input.size

  if not is_quoted and ends_token(input, layer) or input.size == 0 {
    Token { text: trimmed(text, protected), rest: input }
  } else if input[0] == '\'' {
    scan(input[1..], layer, text, if is_quoted { text.size } else { protected }, not is_quoted)
  } else if input[0] == '\\' and input.size > 1 and not is_quoted {
    scan(input[2..], layer, text + [input[1]], text.size + 1, false)
  } else {
    scan(input[1..], layer, text + [input[0]], protected, is_quoted)
  }
}

pub spec fn ends_token(input: [u8], layer: Layer) -> Bool {
  input.size == 0 or match layer {
    :option => input[0] == ':'
    :graph => input[0] is '[' | ']' | ',' | ';'
  }
}

pub spec fn trimmed(text: [u8], protected: Int) -> [u8] {
  if text.size > max(protected, 0) and is_whitespace(text[text.size - 1]) {
    trimmed(text[..text.size - 1], protected)
  } else {
    text
  }
}

pub spec fn is_whitespace(byte: u8) -> Bool { byte is ' ' | '\t' | '\n' | '\r' }

// No test can run these definitions, so here they are on some forms that FFmpeg's manual gives a
// meaning to. The round trips alone would still hold of a reading that ignored a separator.
pub proof fn reads_like_ffmpeg() {
  claim read_token(`a\,b,c`, :graph) == Token { text: "a,b", rest: ",c" }
  claim read_token("'a;b';c", :graph) == Token { text: "a;b", rest: ";c" }
  claim read_token("a:b[c]", :graph) == Token { text: "a:b", rest: "[c]" }
  claim read_token(" a :b", :option) == Token { text: "a", rest: ":b" }
  claim read_specifier("1:a:12") == Specifier { input: 1, kind: :audio, track: 12 }
  claim read_labels("[a][b]c") == LabelsAndRest { labels: ["a", "b"], rest: "c" }
}
