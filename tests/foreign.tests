// A stream that's given to the wrong graph must never be taken for a different one.

import filtergraph { Filter, Graph }

test "another graph's track isn't taken for a different file's" {
  var trailer = Graph(), graph = Graph()
  picture = trailer.add_input("public.mp4").video()
  _ = graph.add_input("private.mp4")
  expect graph.add_output("picture", picture) fails :unknown_stream
  expect graph.apply(Filter.video("hflip"), [picture]) fails :unknown_stream
}

test "a stream that was made after a copy isn't taken for one of the copy's own" {
  var graph = Graph()
  picture = graph.add_input("clip.mp4").video()
  var variant = copy graph
  blurred = graph.apply(Filter.video("boxblur"), [picture])
  _ = variant.apply(Filter.video("hflip"), [picture])
  expect variant.add_output("blurred", blurred) fails :unknown_stream
}
