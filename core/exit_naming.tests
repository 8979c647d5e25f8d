// A # stands for a numbered exit.
fn labels(words: [Text]) -> Text {
  names: List<ExitName> = words.map(word => if word == "#" { :numbered } else { :named(word) })
  label_exits(names).map(label => label.text).join(" ")
}

expect labels([]) == ""
expect labels(["picture", "#", "Picture", "720p", "_"]) == "picture out1 Picture 720p _"

test "each code point but a letter or a digit becomes one _" {
  expect labels(["azAZ09", "`\{@[/:"]) == "azAZ09 ______"
  expect labels(["vid\u{e9}o", "vide\u{301}o", "\u{65e5}\u{1f3ac}\0"]) == "vid_o vide_o ___"
  expect labels(["0:v:0", "x];movie=a[y"]) == "0_v_0 x__movie_a_y"
}

test "the first exit to want a label gets it, and the others add their positions" {
  expect labels(["a", "b", "a", "a"]) == "a b a_2 a_3"
  expect labels(["a b", "a-b", "a_b"]) == "a_b a_b_1 a_b_2"
}

test "a numbered exit keeps its label, whether it comes first or last" {
  expect labels(["out1", "#"]) == "out1_0 out1"
  expect labels(["#", "out0"]) == "out0 out0_1"
}

test "a name like a numbered label is kept, if no exit has that label" {
  expect labels(["out1", "out0", "out2", "out03", "#"]) == "out1 out0 out2 out03 out4"
}

test "a suffix never takes another exit's name" {
  expect labels(["a", "a", "a_1", "a_1_"]) == "a a_1__ a_1 a_1_"
  expect labels(["a_2", "a", "a", "a_2"]) == "a_2 a a_2_ a_2_3"
}
