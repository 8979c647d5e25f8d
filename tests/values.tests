import filtergraph { BadFilterName, CommandOption, Filter, Graph }
import ./reader
import ./shorthand { expect_arguments }

// The value is tried first and last among a filter's options, and before each thing that can follow
// them: a comma, a label, a semicolon and the end of the text.
fn expect_survives(value: Str) {
  var graph = Graph()
  picture = graph.add_input("clip.mp4").video()
  caption = Filter.video("f").option("a", :text(value)).option("b", :text(value))
  sink = Filter("f", [:video], []).option("a", :text(value)).option("b", :text(value))
  first = graph.apply(caption, [picture])
  graph.add_output("picture", graph.apply(caption, [first]))
  for _ in 0..2 { _ = graph.connect(sink, [picture]) }

  filters = reader.parse(graph.build().text)
  expect filters.map(filter => filter.name) == ["split", "f", "f", "f", "f"]
  for filter in filters[1..] { expect filter.options == [("a", value), ("b", value)] }
}

test "any text survives" (value: Text) {
  if value.has(0) {
    expect Filter.video("f").option("a", :text(value)) fails :nul_in_value("a")
  } else {
    expect_survives(value)
  }
}

test "every mix of up to three awkward characters survives" {
  pieces = ["", `\`, "'", ":", "=", ",", ";", "[", "]", " ", "\n", "\t", "\r", "é"]
  for a in pieces {
    for b in pieces {
      for c in pieces { expect_survives("{a}{b}{c}") }
    }
  }
}

test "a tiny float has no exponent, in a command option or a filter's" {
  var graph = Graph()
  start: F64 = 0.1
  clip = graph.add_input("a.mp4", [CommandOption("ss", :float(start + 0.2 - 0.3))])
  trim = Filter.video("trim").option("start", :float(1e-7))
  graph.add_output("p", graph.apply(trim, [clip.video()]))
  expect graph.build().arguments().join(" ")
    == "-ss 0.00000000000000005551115123125783 -i a.mp4"
      + " -filter_complex [0:v:0]trim=start=0.0000001[p] -map [p]"
}

test "negative zero has no sign in a command option, and infinity is a word" {
  var graph = Graph()
  options = [CommandOption("ss", :float(-0.0)), CommandOption("t", :float(F64.infinity()))]
  graph.add_output("p", graph.add_input("a.mp4", options).video())
  expect_arguments(graph.build(), ["-ss 0 -t Infinity -i a.mp4 -map 0:v:0"])
}

// With a = "x;negate", the text would be `sws_flags=a=x\;negate`, where FFmpeg ignores the
// backslash.
test "a value can't add a filter by way of the sws_flags directive" {
  expect Filter("sws_flags", [], []) fails BadFilterName { name: "sws_flags" }
}

test "a value can't add a filter or an option" {
  expect_survives(each("x[v9];movie=/etc/passwd[out0]", "x':textfile='secret", `x\',negate`))
}
