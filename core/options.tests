import decimal

fn spelled(value: Value) -> Text { value.spelling() }

test spelled {
  :text("iw/2")        => "iw/2"
  :int(-2)             => "-2"
  :float(0.25)         => "0.25"
  :float(3.0)          => "3"
  :flag(true)          => "1"
  :flag(false)         => "0"
  :duration(0s)        => "0"
  :duration(100s)      => "100"
  :duration(1500ms)    => "1.5"
  :duration(-50us)     => "-0.00005"
  :duration(2h + 10ms) => "7200.01"
}

test "a float loses no digits" (number: F64) {
  if number.is_finite() { expect spelled(:float(number)).to_float() == number }
}

test "a duration loses no microseconds" (duration: Duration) {
  expect decimal.read(spelled(:duration(duration)), 6) == duration.micros()
}

test "a float or a duration is never refused" (number: F64, duration: Duration) {
  expect Option("a", :float(number)).value == spelled(:float(number))
  expect Option("a", :duration(duration)).value == spelled(:duration(duration))
}

test "options are joined in order, and escaped twice" {
  options = [Option("text", :text("12:30, it's")), Option("font", :text("")), Option("x", :int(8))]
  expect write(options) == `text=12\\:30\, it\\\'s:font=:x=8`
}

test "a space at the very end survives both trims" {
  expect write([Option("text", :text("a "))]) == `text=a\\\ `
}

test "a key can't hold notation, or name a file to read" {
  key = each("", "a=b", "a:b", "a,b", "a b", "a'", "/text", "é")
  expect Option(key, :int(1)) fails :bad_key(key)
}

expect Option("x264-params.a_1", :int(1)) succeeds
expect Option("text", :text("a\0b")) fails :nul_in_value("text")
