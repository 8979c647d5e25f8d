// A caller may remove, insert and reorder a result's outputs that belong to no file.

import filtergraph { Built, FileStream, Filter, Graph, OutputMapping }

fn two_languages() -> Built {
  var graph = Graph()
  film = graph.add_input("a.mp4")
  graph.add_output("english", film.audio(0))
  flipped = graph.apply(Filter.video("hflip"), [film.video()])
  graph.add_output_file("b.mp4", [FileStream { stream: flipped }])
  graph.add_output("french", film.audio(1))
  graph.build()
}

const up_to_the_file = "-i a.mp4 -filter_complex [0:v:0]hflip[out0] -map [out0] b.mp4"

expect two_languages().arguments().join(" ") == "{up_to_the_file} -map 0:a:0 -map 0:a:1"

test "removing an output removes just its -map" {
  var built = two_languages()
  _ = built.outputs.remove(0)
  expect built.arguments().join(" ") == "{up_to_the_file} -map 0:a:1"
}

test "inserting an output adds just its -map" {
  var built = two_languages()
  built.outputs.insert(0, OutputMapping { name: "german", kind: :audio, selector: "0:a:2" })
  expect built.arguments().join(" ") == "{up_to_the_file} -map 0:a:2 -map 0:a:0 -map 0:a:1"
}

// The picture is both an output called b.mp4 and the one stream of the file b.mp4.
fn alike(is_file_first: Bool) -> Built {
  var graph = Graph()
  film = graph.add_input("a.mp4")
  for step in if is_file_first { [2, 1, 0] } else { [0, 1, 2] } {
    match step {
      0 => graph.add_output("b.mp4", film.video())
      1 => graph.add_output("x", film.audio())
      else => graph.add_output_file("b.mp4", [FileStream { stream: film.video() }])
    }
  }

  graph.build()
}

test "in an unedited result, an output that's just like a file's stream keeps its place" {
  expect alike(false).arguments().join(" ") == "-i a.mp4 -map 0:v:0 b.mp4 -map 0:v:0 -map 0:a:0"
  expect alike(true).arguments().join(" ") == "-i a.mp4 -map 0:v:0 b.mp4 -map 0:a:0 -map 0:v:0"
}
