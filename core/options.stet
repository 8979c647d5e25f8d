// A filter's options: their keys, their typed values, and how they're written.

import ./escaping { escape }

pub type Value = text(Text) | int(Int) | float(F64) | flag(Bool) | duration(Duration)

// Returns the value as its filter should receive it, with no escaping.
pub fn Value.spelling(self) -> Text {
  match self {
    :text(text) => text
    :int(number) => "{number}"
    :float(number) => "{number}"
    :flag(is_set) => if is_set { "1" } else { "0" }
    :duration(duration) => decimal_seconds(duration)
  }
}

// Many times are options of FFmpeg's type double, which can't have a unit such as "ms". Plain
// seconds suit both those and its durations.
fn decimal_seconds(duration: Duration) -> Text {
  sign = if duration < 0s { "-" } else { "" }
  micros = duration.abs().micros()
  var text = "{sign}{micros / 1_000_000}.{(micros % 1_000_000).zero_pad(6)}"
  while text.ends_with("0") { _ = text.pop() }
  text.trim_suffix(".")
}

pub type Option { pub readonly key: Text, pub readonly value: Text }
  claim is_key(@key)

pub type OptionError = bad_key(Text) | nul_in_value(Text)

OptionError is Shown {
  fn text(self) -> Text {
    match self {
      :bad_key(key) =>
        "an option's key has only letters, digits, _, - and ., so it can't be '{key}'"
      :nul_in_value(key) => "the option {key} has a NUL character, which would cut the graph short"
    }
  }
}

pub fn Option.new(key: Str, value: Value) -> Option fails OptionError {
  claim if succeeds { result.key == key }
  claim if succeeds and value is :text(text) { result.value == text }
  claim if value is :text(text) { fails == (not is_key(key) or text.has(0)) }

  if not is_key(key) { fail :bad_key(key) }
  spelling = value.spelling()
  if spelling.has(0) { fail :nul_in_value(key) }
  Option { key, value: spelling }
}

// FFmpeg has no way to escape a key. It does allow a slash, but that would make it replace the
// value with the contents of a file.
fn is_key(key: Str) -> Bool {
  not key.is_empty()
    and key.bytes.all(byte => byte is 'a'..='z' | 'A'..='Z' | '0'..='9' | '_' | '-' | '.')
}

// Returns the options as they appear in a graph, after the filter's name and its equals sign.
pub fn write(options: [Option]) -> Text {
  var text = ""
  for at, option in options {
    if at > 0 { text.push(':') }
    text.add(option.key)
    text.push('=')
    text.add(escape(option.value, :option))
  }

  escape(text, :graph)
}
