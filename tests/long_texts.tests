// Linux won't start a program with an argument of 131,072 bytes or more.

import filtergraph { BadTextPath, Built, FileStream, Filter, Graph, Stream }

fn cut(edit graph: Graph, stream: Stream, start: Int) -> Stream {
  prefix = if stream.kind == :video { "" } else { "a" }
  trim = Filter("{prefix}trim", [stream.kind], [stream.kind])
    .option("start", :int(start))
    .option("end", :int(start + 3))
  restart =
    Filter("{prefix}setpts", [stream.kind], [stream.kind]).option("expr", :text("PTS-STARTPTS"))

  graph.apply(restart, [graph.apply(trim, [stream])])
}

fn cut_up_talk() -> Built {
  var graph = Graph(), pieces = List<Stream>()
  talk = graph.add_input("talk.mp4")
  for piece in 0..900 {
    pieces.push(cut(edit graph, talk.video(), 4 * piece))
    pieces.push(cut(edit graph, talk.audio(), 4 * piece))
  }

  concat = Filter("concat", pieces.map(piece => piece.kind), [:video, :audio])
    .option("n", :int(900))
    .option("v", :int(1))
    .option("a", :int(1))

  joined = graph.connect(concat, pieces)
  graph.add_output_file("b.mp4", joined.map(stream => FileStream { stream }))
  graph.build()
}

test "a long text has arguments that Linux can start" {
  built = cut_up_talk()
  expect built.text.size == 138_953
  arguments = built.arguments_with_text_file("my cuts.txt")
  expect arguments.all(argument => argument.size < 131_072)
  expect arguments.join("|")
    == "-i|talk.mp4|-/filter_complex|my cuts.txt|-map|[out0]|-map|[out1]|b.mp4"
}

test "without a path, even a long text is an argument" {
  built = cut_up_talk()
  expect built.arguments().join("|")
    == "-i|talk.mp4|-filter_complex|{built.text}|-map|[out0]|-map|[out1]|b.mp4"
}

fn unfiltered() -> Built {
  var graph = Graph()
  graph.add_output_file("b.mp4", [FileStream { stream: graph.add_input("a.mp4").video() }])
  graph.build()
}

expect unfiltered().arguments_with_text_file("g.txt") == ["-i", "a.mp4", "-map", "0:v:0", "b.mp4"]

test "a path is passed as it stands" {
  var graph = Graph()
  film = graph.add_input("a.mp4")
  graph.add_output("p", graph.apply(Filter.video("hflip"), [film.video()]))
  graph.add_output_file("b.mp4", [FileStream { stream: film.audio() }])
  expect graph.build().arguments_with_text_file("-my file:1")
    == ["-i", "a.mp4", "-/filter_complex", "-my file:1", "-map", "0:a:0", "b.mp4", "-map", "[p]"]
}

test "a path that's empty or has a NUL is refused, even if there are no filters" {
  for built in [cut_up_talk(), unfiltered()] {
    for path in ["", "\0", "g\0.txt"] {
      expect built.arguments_with_text_file(path) fails BadTextPath { path }
    }
  }
}

expect "{BadTextPath { path: "" }}"
  == "the path of the graph's text can't be empty or have a NUL, so it can't be ''"
