import filtergraph { CommandOption, Filter, Graph, InputMapping, OutputMapping, Track }

test "an empty graph has no arguments" {
  built = Graph().build()
  expect built.text == "" and built.arguments().is_empty()
}

test "a filter's inputs are written in their declared order" {
  var graph = Graph()
  logo = graph.add_input("logo.png")
  clip = graph.add_input("clip.mp4")
  overlay = Filter("overlay", [:video, :video], [:video]).option("x", :text("max(W-w,0)"))
  graph.add_output("picture", graph.apply(overlay, [clip.video(), logo.video()]))
  expect graph.build().arguments() == [
    "-i",
    "logo.png",
    "-i",
    "clip.mp4",
    "-filter_complex",
    `[1:v:0][0:v:0]overlay=x=max(W-w\,0)[picture]`,
    "-map",
    "[picture]",
  ]
}

test "a reused track is split" {
  var graph = Graph()
  voice = graph.add_input("talk.mkv").audio(1)
  graph.add_output("low", graph.apply(Filter.audio("lowpass"), [voice]))
  graph.add_output("high", graph.apply(Filter.audio("highpass"), [voice]))
  expect graph.build().text == "[0:a:1]asplit=outputs=2[a0][a1];[a0]lowpass[low];[a1]highpass[high]"
}

test "an unused output is discarded" {
  var graph = Graph()
  sound = graph.add_input("song.flac").audio()
  outputs = graph.connect(Filter("ebur128", [:audio], [:video, :audio]), [sound])
  graph.add_output("sound", outputs[1])
  expect graph.build().text == "[0:a:0]ebur128[v0][sound];[v0]nullsink"
}

test "a track that goes out unfiltered stays out of the graph" {
  var graph = Graph()
  clip = graph.add_input("clip.mp4")
  graph.add_output("original", clip.video())
  expect graph.build().arguments() == ["-i", "clip.mp4", "-map", "0:v:0"]

  graph.add_output("mirror", graph.apply(Filter.video("hflip"), [clip.video()]))
  graph.add_output("sound", clip.audio())
  built = graph.build()
  expect built.text == "[0:v:0]hflip[mirror]"
  expect built.outputs == [
    OutputMapping { name: "original", kind: :video, selector: "0:v:0" },
    OutputMapping { name: "mirror", kind: :video, selector: "[mirror]" },
    OutputMapping { name: "sound", kind: :audio, selector: "0:a:0" },
  ]
}

test "every input keeps its place, even if it's unused or has another's name" {
  var graph = Graph()
  _ = graph.add_input("clip.mp4")
  again = graph.add_input("clip.mp4")
  for stream in [again.audio(2), again.video(1), again.audio(), again.audio(2)] {
    graph.add_output("", stream)
  }

  tracks: List<Track> = [
    Track { kind: :video, number: 1, specifier: "1:v:1" },
    Track { kind: :audio, number: 0, specifier: "1:a:0" },
    Track { kind: :audio, number: 2, specifier: "1:a:2" },
  ]

  expect graph.build().inputs
    == [InputMapping { name: "clip.mp4", tracks: [] }, InputMapping { name: "clip.mp4", tracks }]
}

test "a file that nothing reads is still passed, so that later files keep their numbers" {
  var graph = Graph()
  _ = graph.add_input("unused.mp4")
  graph.add_output("sound", graph.add_input("song.flac").audio())
  expect graph.build().arguments() == ["-i", "unused.mp4", "-i", "song.flac", "-map", "1:a:0"]
}

test "a file's and a track's numbers are written in full" {
  var graph = Graph()
  for _ in 0..12 { _ = graph.add_input("other.mp4") }
  disc = graph.add_input("disc.mkv")
  graph.add_output("picture", graph.apply(Filter.video("hflip"), [disc.video(10)]))
  graph.add_output("commentary", disc.audio(123))
  graph.add_output("sound", disc.audio(9))

  built = graph.build()
  expect built.text == "[12:v:10]hflip[picture]"
  expect built.outputs.map(output => output.selector) == ["[picture]", "12:a:123", "12:a:9"]
  expect built.inputs[12].tracks.map(track => track.specifier) == ["12:v:10", "12:a:9", "12:a:123"]
}

test "an input's options go just before its -i, in order, even if a key is repeated" {
  var graph = Graph()
  trim = CommandOption("ss", :duration(1.5s))
  headers = CommandOption("headers", :text("A: it's [b], c"))
  _ = graph.add_input("a.mp4", [trim, CommandOption("re"), CommandOption("ss", :int(2))])
  _ = graph.add_input("b.mp4")
  _ = graph.add_input("c.mp4", [headers])

  built = graph.build()
  expect built.arguments().join("|")
    == "-ss|1.5|-re|-ss|2|-i|a.mp4|-i|b.mp4|-headers|A: it's [b], c|-i|c.mp4"
  expect built.input_options.map(options => options.size) == [3, 0, 1]
}
