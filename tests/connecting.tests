import filtergraph { Filter, Graph }

test "a filter's outputs have the kinds that it declared" {
  var graph = Graph()
  clip = graph.add_input("clip.mp4")
  outputs = graph.connect(Filter("ebur128", [:audio], [:video, :audio]), [clip.audio()])
  expect outputs.map(stream => stream.kind) == [:video, :audio]
}

test "sound and pictures can't be swapped" {
  var graph = Graph()
  clip = graph.add_input("clip.mp4")
  overlay = Filter("overlay", [:video, :video], [:video])
  expect graph.apply(overlay, [clip.video(), clip.audio()]) fails :wrong_kind("overlay", 1, :video)

  waves = graph.apply(Filter("showwaves", [:audio], [:video]), [clip.audio()])
  expect graph.apply(Filter.audio("volume"), [waves]) fails :wrong_kind("volume", 0, :audio)
  expect graph.apply(overlay, [clip.video(), waves]) succeeds
}

test "each input needs exactly one stream" {
  var graph = Graph()
  video = graph.add_input("clip.mp4").video()
  expect graph.connect(Filter.video("hflip"), []) fails :wrong_input_count("hflip", 1, 0)
  expect graph.connect(Filter.video("hflip"), [video, video]) fails :wrong_input_count(
    "hflip",
    1,
    2,
  )
}

test "apply needs exactly one output" {
  var graph = Graph()
  video = graph.add_input("clip.mp4").video()
  expect graph.apply(Filter("nullsink", [:video], []), [video]) fails :not_one_output("nullsink")
  expect graph.apply(Filter("split", [:video], [:video, :video]), [video]) fails :not_one_output(
    "split"
  )
}

test "a stream that the graph doesn't have is refused" {
  var other = Graph()
  track = other.add_input("clip.mp4").video()
  flipped = other.apply(Filter.video("hflip"), [track])

  var graph = Graph()
  expect graph.add_output("main", track) fails :unknown_stream
  expect graph.add_output("main", flipped) fails :unknown_stream

  // Now there's a filter in the same place, but it writes sound.
  _ = graph.apply(Filter("sine", [], [:audio]), [])
  expect graph.apply(Filter.video("vflip"), [flipped]) fails :unknown_stream
}

test "a refusal's message says what's wrong" {
  var graph = Graph(), messages = List<Text>()
  sound = graph.add_input("clip.mp4").audio()
  _ = graph.apply(Filter.video("hflip"), [sound]) catch e { messages.push("{e}") }
  _ = graph.apply(Filter.video("hflip"), []) catch e { messages.push("{e}") }
  _ = Filter.video("scale=2") catch e { messages.push("{e}") }
  _ = Filter.video("sws_flags") catch e { messages.push("{e}") }
  _ = Filter.video("scale").option("w=", :int(2)) catch e { messages.push("{e}") }
  _ = Filter.video("scale").option("w", :text("\0")) catch e { messages.push("{e}") }
  _ = graph.apply(Filter("anullsink", [:audio], []), [sound]) catch e { messages.push("{e}") }
  var other = Graph()
  other.add_output("sound", sound) catch e { messages.push("{e}") }
  expect messages == [
    "input 0 of hflip only takes video",
    "hflip takes 1 stream, but was given 0",
    "a filter's name has only letters, digits and _, as in 'scale' or 'scale@small', not 'scale=2'",
    "sws_flags is a directive of FFmpeg's, and not a filter",
    "an option's key has only letters, digits, _, - and ., so it can't be 'w='",
    "the option w has a NUL character, which would cut the graph short",
    "anullsink doesn't have exactly one output, so use connect, not apply",
    "the stream belongs to another graph",
  ]
}
