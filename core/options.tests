import decimal

fn spelled(value: Value) -> Text { value.spelling() }

test spelled {
  :text("iw/2")           => "iw/2"
  :int(-2)                => "-2"
  :float(0.25)            => "0.25"
  :float(3.0)             => "3"
  :float(0.1 + 0.2)       => "0.30000000000000004"
  :float(1e-7)            => "0.0000001"
  :float(-2.5e-7)         => "-0.00000025"
  :float(1.5e22)          => "15000000000000000000000"
  :float(F64.nan())       => "NaN"
  :float(F64.infinity())  => "Infinity"
  :float(-F64.infinity()) => "-Infinity"
  :flag(true)             => "1"
  :flag(false)            => "0"
  :duration(0s)           => "0"
  :duration(100s)         => "100"
  :duration(1500ms)       => "1.5"
  :duration(-50us)        => "-0.00005"
  :duration(2h + 10ms)    => "7200.01"
}

// Takes the way that Stet prints a float, moves the point and fills in zeros.
fn with_point_moved(printed: Str) -> Text {
  (mantissa, exponent) = printed.cut('e')
  shift = (exponent else return printed).to_int() else panic("an exponent is a number")
  sign = if mantissa.starts_with("-") { "-" } else { "" }
  digits = mantissa.trim_prefix("-").replace(".", "")
  if shift < 0 { return "{sign}0.{"0".repeat(-shift - 1)}{digits}" }
  "{sign}{digits}{"0".repeat(shift + 1 - digits.size)}"
}

fn expect_plain(number: F64) {
  text = spelled(:float(number))
  expect text == with_point_moved("{number}")
  if number.is_finite() {
    expect text.trim_prefix("-").bytes.all(byte => byte is '0'..='9' | '.')
    expect text.to_float() == number
  }
}

test "any float is a plain decimal, with its own digits" (number: F64, bits: u64) {
  expect_plain(number)
  expect_plain(F64.from_bits(bits))
}

test "so is a float of every size" {
  for power in -1074..=1023 {
    for number in [1.0, -1.0, 1.0 / 0.7] { expect_plain(number.ldexp(power)) }
  }

  for power in -323..=308 { expect_plain(F64.from_decimal(1, power)) }
  for number in [0.0, -0.0, F64.max_value(), F64.min_value()] { expect_plain(number) }
}

test "a duration loses no microseconds" (duration: Duration) {
  expect decimal.read(spelled(:duration(duration)), 6) == duration.micros()
}

test "a float or a duration is never refused" (number: F64, duration: Duration) {
  expect Option("a", :float(number)).value == spelled(:float(number))
  expect Option("a", :duration(duration)).value == spelled(:duration(duration))
}

test "options are joined in order, and escaped twice" {
  options = [Option("text", :text("12:30, it's")), Option("font", :text("")), Option("x", :int(8))]
  expect write(options) == `text=12\\:30\, it\\\'s:font=:x=8`
}

test "a space at the very end survives both trims" {
  expect write([Option("text", :text("a "))]) == `text=a\\\ `
}

test "a key can't hold notation, or name a file to read" {
  key = each("", "a=b", "a:b", "a,b", "a b", "a'", "/text", "é")
  expect Option(key, :int(1)) fails :bad_key(key)
}

expect Option("x264-params.a_1", :int(1)) succeeds
expect Option("text", :text("a\0b")) fails :nul_in_value("text")
