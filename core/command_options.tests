fn spelled(value: Value?) -> Text? { CommandOption("key", value).value }

test spelled {
  none                       => none
  :text("")                  => ""
  :text(` It's 5:30, [a]\ `) => ` It's 5:30, [a]\ `
  :text("-i")                => "-i"
  :int(-2)                   => "-2"
  :float(0.25)               => "0.25"
  :flag(true)                => "1"
  :duration(1500ms)          => "1.5"
}

test "a key can't hold notation, pick a stream, or start with punctuation" {
  key = each("", "-", "-y", "_a", ".a", "c:v", "a=b", "a b", "/filter", "a/b", "é", "a\0")
  expect CommandOption(key) fails :bad_key(key)
}

test "a key that changes connections is refused, with a value or without" {
  keys = "i map vn an vf af filter filter_script lavfi filter_complex filter_complex_script"
  for key in keys.words() {
    expect CommandOption(key) fails :reserved_key(key)
    expect CommandOption(key, :text("x")) fails :reserved_key(key)
  }
}

test "a key that's only like one of those is accepted" {
  key = each("I", "id", "map_metadata", "filter_threads", "x264-params", "8x8dct", "a.b")
  expect CommandOption(key).key == key
}

expect CommandOption("metadata", :text("a\0b")) fails :nul_in_value("metadata")

test "a refusal's message says what's wrong" {
  var messages = List<Text>()
  for key in ["c:v", "vf", "b"] {
    _ = CommandOption(key, :text("\0")) catch e { messages.push("{e}") }
  }

  expect messages == [
    "a key starts with a letter or a digit, and may have _, - and . too, so it can't be 'c:v'",
    "the option vf would change connections, which the graph makes",
    "the option b has a NUL character, which no argument can hold",
  ]
}
