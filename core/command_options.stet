// The options of an input, an output file or one of its streams. Unlike a filter's, these are
// arguments of their own, and so they're never escaped.

import ./options { Value, is_key }

// This is `data`, so that a caller can compare and encode a result that holds one. Only code inside
// this package can put either in a string.
pub data CommandOption { key: Text, value: Text? }
  where is_command_key(key) and not is_reserved(key) and not has_nul(value)

pub type CommandOptionError = bad_key(Text) | reserved_key(Text) | nul_in_value(Text)

CommandOptionError is Shown {
  fn text(self) -> Text {
    match self {
      :bad_key(key) =>
        "a key starts with a letter or a digit, and may have _, - and . too, so it can't be '{key}'"
      :reserved_key(key) => "the option {key} would change connections, which the graph makes"
      :nul_in_value(key) => "the option {key} has a NUL character, which no argument can hold"
    }
  }
}

// Returns the option that's written as `-key value`, or with no value as `-key`.
pub fn CommandOption.new(key: Str, value: Value? = none) -> CommandOption fails CommandOptionError {
  claim if succeeds {
    result.key == key and result.value == value.map(given => given.spelling())
  }

  claim if succeeds and value is some(:text(text)) { result.value == text }
  claim if value is some(:text(text)) { succeeds == (is_allowed_key(key) and not text.has(0)) }
  claim if value is none | some(:int(_) | :flag(_)) { succeeds == is_allowed_key(key) }

  if not is_command_key(key) { fail :bad_key(key) }
  if is_reserved(key) { fail :reserved_key(key) }
  spelling = value.map(given => given.spelling())
  if has_nul(spelling) { fail :nul_in_value(key) }
  CommandOption { key, value: spelling }
}

// A key has no colon, so it can't pick a stream by itself.
fn is_command_key(key: Str) -> Bool { is_key(key) and (key[0].is_letter() or key[0].is_digit()) }

table is_reserved(key: Str) -> Bool {
  "i" or "map" or "vn" or "an"                => true
  "vf" or "af" or "filter" or "filter_script" => true
  "lavfi" or "filter_complex" or "filter_complex_script" => true
  else                                        => false
}

fn has_nul(value: Text?) -> Bool { value is some(text) and text.has(0) }

spec fn is_allowed_key(key: [u8]) -> Bool {
  key.size > 0
    and (every at, byte in key {
      byte is 'a'..='z' | 'A'..='Z' | '0'..='9' or (at > 0 and byte is '_' | '-' | '.')
    })
    and key != "i"
    and key != "map"
    and key != "vn"
    and key != "an"
    and key != "vf"
    and key != "af"
    and key != "filter"
    and key != "filter_script"
    and key != "lavfi"
    and key != "filter_complex"
    and key != "filter_complex_script"
}
