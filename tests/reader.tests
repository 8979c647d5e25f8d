// Reads a graph's text by FFmpeg's rules, for tests to compare with what was declared. It uses
// nothing of the package's.

pub data ParsedFilter {
  name: Text,
  options: List<(Text, Text)>,
  input_labels: List<Text>,
  output_labels: List<Text>,
  // Whether a comma comes after it.
  is_continued: Bool,
}

pub fn parse(text: Str) -> List<ParsedFilter> {
  var reader = Reader { bytes: copy text.bytes }, filters = List<ParsedFilter>()
  while not reader.is_done() {
    input_labels = reader.labels()
    name = reader.token("=,;[")
    options = if reader.accept('=') { parse_options(reader.token("[],;")) } else { [] }
    output_labels = reader.labels()
    is_continued = reader.accept(',')
    if is_continued or reader.accept(';') {
      expect not reader.is_done()
    } else {
      expect reader.is_done()
    }

    filters.push(ParsedFilter { name, options, input_labels, output_labels, is_continued })
  }

  filters
}

fn parse_options(text: Str) -> List<(Text, Text)> {
  var reader = Reader { bytes: copy text.bytes }, options = List<(Text, Text)>()
  while not reader.is_done() {
    key = reader.token("=:")
    has_value = reader.accept('=')
    expect has_value
    options.push((key, reader.token(":")))
    _ = reader.accept(':')
  }

  options
}

type Reader { bytes: List<u8>, at: Size = 0 }

// FFmpeg's strings end at a NUL.
fn Reader.is_done(self) -> Bool { @at == @bytes.size or @bytes[@at] == 0 }

fn Reader.next(edit self) -> u8 {
  @at += 1
  @bytes[@at - 1]
}

fn Reader.accept(edit self, byte: u8) -> Bool {
  if @is_done() or @bytes[@at] != byte { return false }
  @at += 1
  true
}

fn Reader.labels(edit self) -> List<Text> {
  var labels = List<Text>()
  while @accept('[') {
    labels.push(@token("]"))
    is_closed = @accept(']')
    expect is_closed
  }

  labels
}

// Unescapes up to the first bare stop, and trims whitespace that isn't escaped or quoted.
fn Reader.token(edit self, stops: Str) -> Text {
  while not @is_done() and is_whitespace(@bytes[@at]) { @at += 1 }

  var token = List<u8>(), protected = 0
  while not @is_done() and not stops.has(@bytes[@at]) {
    byte = @next()
    if byte == '\\' and not @is_done() {
      token.push(@next())
      protected = token.size
    } else if byte == '\'' {
      while not @is_done() and @bytes[@at] != '\'' { token.push(@next()) }
      if @accept('\'') { protected = token.size }
    } else {
      token.push(byte)
    }
  }

  while token.size > protected and is_whitespace(token[token.size - 1]) { _ = token.pop() }
  token.into_text() else panic("a token is valid text")
}

fn is_whitespace(byte: u8) -> Bool { " \t\n\r".has(byte) }

test "the reader understands both spellings in FFmpeg's manual" {
  text = each(
    `drawtext=text=this is a \\\'string\\\'\\: may contain one\, or more\, special characters`,
    `drawtext=text='this is a \'\''string\'\''\: may contain one, or more, special characters'`,
  )

  expect parse(text)[0].options
    == [("text", "this is a 'string': may contain one, or more, special characters")]
}

expect parse("a=k= b :j=c ")[0].options == [("k", "b"), ("j", "c")]
