// A filter's options: their keys, their typed values, and how they're written.

import ./escaping { escape, escaped_from, reads_back }
import ./reading { Setting, ends_token, is_key_byte, key_size, read_settings, read_token }

pub type Value = text(Text) | int(Int) | float(F64) | flag(Bool) | duration(Duration)

// Returns the value as its filter should receive it, with no escaping.
internal fn Value.spelling(self) -> Text {
  match self {
    :text(text) => text
    :int(number) => "{number}"
    :float(number) => number.without_exponent()  // FFmpeg's times can't have one.
    :flag(is_set) => if is_set { "1" } else { "0" }
    :duration(duration) => decimal_seconds(duration)
  }
}

// Many times are options of FFmpeg's type double, which can't have a unit such as "ms". Plain
// seconds suit both those and its durations.
fn decimal_seconds(duration: Duration) -> Text {
  sign = if duration < 0s { "-" } else { "" }
  micros = duration.abs().micros()
  var text = "{sign}{micros / 1_000_000}.{(micros % 1_000_000).zero_pad(6)}"
  while text.ends_with("0") {
    decreases text.size

    text.truncate(text.size - 1)
  }

  text.trim_suffix(".")
}

pub type Option { pub readonly key: Text, pub readonly value: Text }
  claim is_key(@key) and not @value.has(0)

pub type OptionError = bad_key(Text) | nul_in_value(Text)

OptionError is Shown {
  fn text(self) -> Text {
    match self {
      :bad_key(key) =>
        "an option's key has only letters, digits, _, - and ., so it can't be '{key}'"
      :nul_in_value(key) => "the option {key} has a NUL character, which would cut the graph short"
    }
  }
}

pub fn Option.new(key: Str, value: Value) -> Option fails OptionError {
  claim if succeeds { result.key == key and result.value == value.spelling() }
  claim if succeeds and value is :text(text) { result.value == text }
  claim if succeeds and value is :int(number) { result.value == signed_decimal(number) }
  claim if succeeds and value is :flag(is_set) { result.value == signed_decimal(Int(is_set)) }
  claim if value is :text(text) { fails == (not is_key(key) or text.has(0)) }
  claim if value is :int(_) | :flag(_) { succeeds == is_key(key) }

  if not is_key(key) { fail :bad_key(key) }
  spelling = value.spelling()
  if spelling.has(0) { fail :nul_in_value(key) }
  Option { key, value: spelling }
}

// FFmpeg has no way to escape a key. It does allow a slash, but that would make it replace the
// value with the contents of a file.
internal fn is_key(key: Str) -> Bool {
  claim result == (key.size > 0 and every byte in key.bytes { is_key_byte(byte) and byte != '/' })

  not key.is_empty()
    and key.bytes.all(byte => byte is 'a'..='z' | 'A'..='Z' | '0'..='9' | '_' | '-' | '.')
}

// Returns the options as they appear in a graph, after the filter's name and its equals sign.
pub fn write(options: [Option]) -> Text {
  // After both layers, FFmpeg has these keys and values and no others, and carries on from the
  // label, comma or semicolon that follows them.
  claim every rest: List<u8> {
    if ends_token(rest, :graph) {
      read_settings(read_token(result.bytes + rest, :graph).text) == settings_of(options)
        and read_token(result.bytes + rest, :graph).rest == rest
    }
  } by {
    settings_read_back(options, rest)
  }

  claim result == written(options)

  var text = ""
  for at, option in options {
    invariant if at == 0 {
      text.is_empty()
    } else {
      text.bytes + continued(options[at..]) == joined(options)
    }

    if at > 0 { text.push(':') }
    text.add(option.key)
    text.push('=')
    text.add(escape(option.value, :option))
  }

  escape(text, :graph)
}

pub spec fn settings_of(options: [Option]) -> List<Setting> {
  options.map(option => Setting { key: option.key.bytes, value: option.value.bytes })
}

// What `write` writes.
pub spec fn written(options: [Option]) -> [u8] {
  claim not result.has(0)

  escaped_from(joined(options), 0, :graph)
}

// The options with only their own layer of escaping.
spec fn joined(options: [Option]) -> [u8] {
  decreases (options.size, 0)

  claim not result.has(0)

  first = options.first() else return []
  first.key.bytes + ['='] + escaped_from(first.value.bytes, 0, :option) + continued(options[1..])
}

spec fn continued(options: [Option]) -> [u8] {
  decreases (options.size, 1)

  claim not result.has(0)

  if options.size == 0 { [] } else { [':'] + joined(options) }
}

pub proof fn settings_read_back(options: [Option], rest: [u8]) {
  require ends_token(rest, :graph)

  claim read_settings(read_token(written(options) + rest, :graph).text) == settings_of(options)
  claim read_token(written(options) + rest, :graph).rest == rest

  joined_reads_back(options)
  reads_back(joined(options), :graph, rest)
}

proof fn joined_reads_back(options: [Option]) {
  claim read_settings(joined(options)) == settings_of(options)

  if options.first() is some(first) {
    spec rest = continued(options[1..])
    spec value = escaped_from(first.value.bytes, 0, :option) + rest
    key_ends_at_equals(first.key.bytes, value)
    reads_back(first.value.bytes, :option, rest)
    prove rest[min(1, rest.size)..] == joined(options[1..])
    joined_reads_back(options[1..])
  }
}

proof fn key_ends_at_equals(key: [u8], value: [u8]) {
  require every byte in key { is_key_byte(byte) }

  claim key_size(key + ['='] + value) == key.size

  if key.size > 0 { key_ends_at_equals(key[1..], value) }
}
