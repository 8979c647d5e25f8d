// Linux won't start a program with an argument of 131,072 bytes or more.

import filtergraph { Built, FileStream, Filter, Graph, Kind, Stream }

fn cut(edit graph: Graph, stream: Stream, start: Int) -> Stream {
  prefix = if stream.kind == :video { "" } else { "a" }
  trim = Filter("{prefix}trim", [stream.kind], [stream.kind])
    .option("start", :int(start))
    .option("end", :int(start + 3))
  restart =
    Filter("{prefix}setpts", [stream.kind], [stream.kind]).option("expr", :text("PTS-STARTPTS"))

  graph.apply(restart, [graph.apply(trim, [stream])])
}

fn long_edit() -> Built {
  var graph = Graph(), pieces = List<Stream>()
  talk = graph.add_input("talk.mp4")
  for piece in 0..900 {
    pieces.push(cut(edit graph, talk.video(), 4 * piece))
    pieces.push(cut(edit graph, talk.audio(), 4 * piece))
  }

  concat = Filter("concat", pieces.map(piece => piece.kind), [:video, :audio])
    .option("n", :int(900))
    .option("v", :int(1))
    .option("a", :int(1))

  joined = graph.connect(concat, pieces)
  graph.add_output_file("b.mp4", joined.map(stream => FileStream { stream }))
  graph.build()
}

test "a long edit has arguments that Linux can start" {
  built = long_edit()
  expect built.text.size == 138_953
  expect built.arguments().all(argument => argument.size < 131_072)
}
