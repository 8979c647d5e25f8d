expect Filter.video("hflip").notation() == "hflip"

expect Filter.audio("volume@music").option("volume", :float(0.5)).notation()
  == "volume@music=volume=0.5"

test "setting an option again replaces it in place, and leaves the original alone" {
  wide = Filter.video("scale").option("w", :int(1280)).option("h", :int(-2))
  narrow = wide.option("w", :int(320))
  expect narrow.notation() == "scale=w=320:h=-2"
  expect wide.notation() == "scale=w=1280:h=-2"
}

test "setting an option leaves alone one whose key is only like it" {
  (first, second) = each(("text_align", "text"), ("text", "text_align"), ("w", "W"), ("a-b", "a_b"))
  filter = Filter.video("f").option(first, :int(1)).option(second, :int(2))
  expect filter.notation() == "f={first}=1:{second}=2"
  expect filter.option(second, :int(3)).notation() == "f={first}=1:{second}=3"
}

test "a name can't hold notation" {
  name = each("", "a,b", "a;b", "a[x]", "scale=2", " a", "a'", `a\`, "@id", "a@", "a@b@c", "a@b,c")
  expect Filter.video(name) fails BadFilterName { name }
}
