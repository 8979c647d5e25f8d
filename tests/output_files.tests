import filtergraph { CommandOption, FileMapping, FileOutput, Filter, Graph, Stream }
import ./shorthand { expect_arguments, options, to_file }

test "two renditions share a picture and a sound" {
  var graph = Graph()
  talk = graph.add_input("talk.mp4", [CommandOption("ss", :duration(1.5s))])
  scale = Filter.video("scale").option("w", :int(-2))
  large = graph.apply(scale.option("h", :int(720)), [talk.video()])
  small = graph.apply(scale.option("h", :int(360)), [talk.video()])
  sound = graph.apply(Filter.audio("loudnorm"), [talk.audio()])
  streams = [to_file(large, ["c=libx264", "b=3M"]), to_file(sound, ["c=aac"])]
  graph.add_output_file("720.mp4", streams, options(["movflags=+faststart"]))
  graph.add_output_file("360.mp4", [to_file(small, ["b=800k"]), to_file(sound)])

  expect graph.build().outputs.map(output => output.name)
    == ["720.mp4", "720.mp4", "360.mp4", "360.mp4"]
  expect_arguments(graph.build(), [
    "-ss 1.5 -i talk.mp4 -filter_complex",
    "[0:v:0]split=outputs=2[v0][v1];[v0]scale=w=-2:h=720[out0];[v1]scale=w=-2:h=360[out2];[0:a:0]loudnorm,asplit=outputs=2[out1][out3]",
    "-movflags +faststart -map [out0] -c:v:0 libx264 -b:v:0 3M -map [out1] -c:a:0 aac 720.mp4",
    "-map [out2] -b:v:0 800k -map [out3] 360.mp4",
  ])
}

test "a file can copy its sound, if its filtered picture has a codec of its own" {
  var graph = Graph()
  talk = graph.add_input("talk.mp4")
  logo = graph.add_input("logo.png", [CommandOption("loop", :flag(true))])
  picture = graph.apply(Filter("overlay", [:video, :video], [:video]), [talk.video(), logo.video()])
  sound = to_file(talk.audio())
  copying = options(["shortest", "c=copy"])
  for refused in [to_file(picture), to_file(picture, ["c=libx264", "codec=copy"])] {
    expect graph.add_output_file("out.mp4", [refused, sound], copying) fails :copied_from_filter(0)
  }

  graph.add_output_file("out.mp4", [to_file(picture, ["c=libx264"]), sound], copying)
  expect_arguments(graph.build(), [
    "-i talk.mp4 -loop 1 -i logo.png -filter_complex [0:v:0][1:v:0]overlay[out0]",
    "-shortest -c copy -map [out0] -c:v:0 libx264 -map 0:a:0 out.mp4",
  ])
}

// The track that feeds the filter is in the file too, and can always be copied.
fn is_refused_as_copy(for_file: Str, for_stream: Str) -> Bool {
  var graph = Graph()
  track = graph.add_input("a.wav").audio()
  filtered = to_file(graph.apply(Filter.audio("volume"), [track]), for_stream.words().list())
  streams = [to_file(track, ["c=copy"]), filtered]
  file_options = options(for_file.words().list())
  graph.add_output_file("b.mka", streams, file_options) catch e {
    expect e == :copied_from_filter(1)
    return true
  }

  false
}

test is_refused_as_copy {
  "", ""                       => false
  "", "c=copy"                 => true
  "", "codec=copy b=1"         => true
  "", "codec=copy c=aac"       => false
  "", "c=copy c"               => false
  "", "c=copy2 comment=copy"   => false
  "c=aac", "c=copy"            => true
  "c=copy", "b=1"              => true
  "c=copy", "codec=aac"        => false
  "c=aac codec=copy f=mp4", "" => true
  "codec=copy c=aac", ""       => false
}

test "each kind of stream is numbered by itself, and a value is one argument" {
  var graph = Graph()
  film = graph.add_input("film.mkv")
  french = graph.add_input("fr.wav")
  streams = [
    to_file(french.audio(), ["metadata=language=fra"]),
    to_file(film.video(), ["c=copy"]),
    to_file(film.audio(), ["c=copy", "metadata=language=eng"]),
  ]

  tags = options(["metadata=title=It's 5:30, [live]", "metadata=comment="])
  graph.add_output_file("both.mkv", streams, tags)
  expect graph.build().arguments().join("|")
    == [
      "-i|film.mkv|-i|fr.wav|-metadata|title=It's 5:30, [live]|-metadata|comment=",
      "-map|1:a:0|-metadata:s:a:0|language=fra|-map|0:v:0|-c:v:0|copy",
      "-map|0:a:0|-c:a:1|copy|-metadata:s:a:1|language=eng|both.mkv",
    ].join("|")
}

test "one sound can be in a file twice, with different options" {
  var graph = Graph()
  film = graph.add_input("a.mp4")
  sound = graph.apply(Filter.audio("volume"), [film.audio()])
  streams = [to_file(sound, ["b=64k"]), to_file(film.video()), to_file(sound, ["b=192k"])]
  graph.add_output_file("b.mkv", streams)
  expect_arguments(graph.build(), [
    "-i a.mp4 -filter_complex [0:a:0]volume,asplit=outputs=2[out0][out1]",
    "-map [out0] -b:a:0 64k -map 0:v:0 -map [out1] -b:a:1 192k b.mkv",
  ])
}

test "a stream's number can have two digits" {
  var graph = Graph()
  sound = graph.add_input("a.mp4").audio()
  graph.add_output_file("b.mkv", List.filled(10, to_file(sound)) + [to_file(sound, ["c=copy"])])
  expect_arguments(graph.build(), ["-i a.mp4 {"-map 0:a:0 ".repeat(11)}-c:a:10 copy b.mkv"])
}

test "map_metadata gets an s on a stream, and nothing on a file or an input" {
  var graph = Graph()
  film = graph.add_input("a.mp4")
  sound = graph.apply(Filter.audio("loudnorm"), [film.audio(1)])
  streams = [to_file(film.video()), to_file(sound, ["map_metadata=0:s:a:1"])]
  graph.add_output_file("b.mkv", streams, [CommandOption("map_metadata", :int(-1))])
  expect_arguments(graph.build(), [
    "-i a.mp4 -filter_complex [0:a:1]loudnorm[out0]",
    "-map_metadata -1 -map 0:v:0 -map [out0] -map_metadata:s:a:0 0:s:a:1 b.mkv",
  ])

  var other = Graph()
  _ = other.add_input("a.mp4", options(["map_metadata=0"]))
  expect_arguments(other.build(), ["-map_metadata 0 -i a.mp4"])
}

// The flipped picture goes to an output with no file, and then to b.mp4.
fn add_mirror(edit graph: Graph, output_name: Str = "mine") -> Stream {
  flipped = graph.apply(Filter.video("hflip"), [graph.add_input("a.mp4").video()])
  graph.add_output(output_name, flipped)
  graph.add_output_file("b.mp4", [to_file(flipped)])
  flipped
}

test "an output with no file is mapped last, even if it has a file's name" {
  var graph = Graph()
  (name, label) = each(("mine", "mine"), ("b.mp4", "b_mp4"))
  _ = add_mirror(edit graph, name)
  expect_arguments(graph.build(), [
    "-i a.mp4 -filter_complex [0:v:0]hflip,split=outputs=2[{label}][out1]",
    "-map [out1] b.mp4 -map [{label}]",
  ])

  built = graph.build()
  output = FileOutput { position: 1, mapping: built.outputs[1], options: [] }
  expect built.files == [FileMapping { name: "b.mp4", options: [], outputs: [output] }]
}

test "several files can be called -, as for measuring" {
  var graph = Graph()
  clip = graph.add_input("a.mp4")
  measured = graph.apply(Filter.audio("volumedetect"), [clip.audio()])
  graph.add_output_file("-", [to_file(measured)], options(["f=null"]))
  graph.add_output_file("-", [to_file(clip.video())], options(["f=null"]))
  expect_arguments(graph.build(), [
    "-i a.mp4 -filter_complex [0:a:0]volumedetect[out0]",
    "-f null -map [out0] - -f null -map 0:v:0 -",
  ])
}

test "a file that's refused leaves nothing behind" {
  var graph = Graph(), other = Graph()
  good = to_file(add_mirror(edit graph))
  foreign = to_file(other.add_input("other.mp4").video())
  before = graph.build()

  for name in ["-y", "--", "", "a\0b", "-\0"] {
    expect graph.add_output_file(name, [good]) fails :bad_name(name)
  }

  expect graph.add_output_file("b.mp4", [good]) fails :duplicate_name("b.mp4")
  expect graph.add_output_file("c.mp4", []) fails :no_streams
  expect graph.add_output_file("c.mp4", [good, foreign]) fails :unknown_stream

  // A bad option can't be made, so no input, file or stream can be given one.
  for key in ["vf", "map", "-", "c:v"] { expect CommandOption(key) fails _ }

  expect graph.build() == before and graph.build().arguments() == before.arguments()
  expect graph.add_output_file("c.mp4", [good]) succeeds
}

test "only an earlier file with exactly the same name is in the way" {
  var graph = Graph()
  flipped = add_mirror(edit graph)
  name = each("B.mp4", "./b.mp4", "b.mp4 ", "mine", "a.mp4", "./-y")
  expect graph.add_output_file(name, [to_file(flipped)]) succeeds
}

test "a refusal's message says what's wrong" {
  var graph = Graph(), other = Graph(), messages = List<Text>()
  good = to_file(add_mirror(edit graph))
  graph.add_output_file("-y", [good]) catch e { messages.push("{e}") }
  graph.add_output_file("b.mp4", [good]) catch e { messages.push("{e}") }
  graph.add_output_file("c.mp4", []) catch e { messages.push("{e}") }
  other.add_output_file("c.mp4", [good]) catch e { messages.push("{e}") }
  graph.add_output_file("c.mp4", [good], options(["c=copy"])) catch e { messages.push("{e}") }
  expect messages == [
    "an output file's name can't be empty, have a NUL or start with -, so it can't be '-y'",
    "there's already an output file called 'b.mp4'",
    "an output file needs at least one stream",
    "the stream belongs to another graph",
    "the file's stream 0 comes from a filter, so its codec can't be copy",
  ]
}
