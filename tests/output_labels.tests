import filtergraph { FileStream, Filter, Graph, Input, Stream }

// Each case has one input, and most flip its picture.
fn flipped_clip() -> (Graph, Input, Stream) {
  var graph = Graph()
  clip = graph.add_input("a.mp4")
  flipped = graph.apply(Filter.video("hflip"), [clip.video()])
  (graph, clip, flipped)
}

fn side_by_side(name: Str) -> Graph {
  var (graph, clip, flipped) = flipped_clip()
  stack = Filter("hstack", [:video, :video], [:video])
  graph.add_output(name, graph.apply(stack, [clip.video(), flipped]))
  graph.add_output("sound", clip.audio())
  graph
}

fn picture_and_sound(picture_name: Str, sound_name: Str) -> Graph {
  var (graph, clip, flipped) = flipped_clip()
  graph.add_output(picture_name, flipped)
  graph.add_output(sound_name, graph.apply(Filter.audio("loudnorm"), [clip.audio()]))
  graph
}

fn beside_a_file(name: Str) -> Graph {
  var (graph, _, flipped) = flipped_clip()
  graph.add_output(name, flipped)
  graph.add_output_file("b.mp4", [FileStream { stream: flipped }])
  graph
}

fn expect_arguments(graph: Graph, text: Str, rest: Str) {
  expect graph.build().arguments()
    == "-i a.mp4 -filter_complex {text} {rest}".split(' ').map(word => "{word}")
}

test "an output from a filter is labeled by its name, and a track isn't" {
  graph = side_by_side("picture")
  expect graph.build().outputs.map(output => output.selector) == ["[picture]", "0:a:0"]
  expect_arguments(
    graph,
    "[0:v:0]split=outputs=2[v0][v1];[v0]hflip[v2];[v1][v2]hstack[picture]",
    "-map [picture] -map 0:a:0",
  )
}

test "other characters become _ in the label, and stay in the name" {
  graph = picture_and_sound("vid\u{e9}o", "Main mix (fr)")
  expect graph.build().outputs.map(output => output.name) == ["vid\u{e9}o", "Main mix (fr)"]
  expect_arguments(
    graph,
    "[0:v:0]hflip[vid_o];[0:a:0]loudnorm[Main_mix__fr_]",
    "-map [vid_o] -map [Main_mix__fr_]",
  )
}

test "one stream can go out under two names" {
  var (graph, _, flipped) = flipped_clip()
  graph.add_output("master", flipped)
  graph.add_output("preview_2", flipped)
  expect_arguments(
    graph,
    "[0:v:0]hflip,split=outputs=2[master][preview_2]",
    "-map [master] -map [preview_2]",
  )
}

test "a file's stream keeps its number" {
  expect_arguments(
    beside_a_file("mine"),
    "[0:v:0]hflip,split=outputs=2[mine][out1]",
    "-map [out1] b.mp4 -map [mine]",
  )
}

test "so does an output with no name" {
  expect_arguments(
    picture_and_sound("720p", ""),
    "[0:v:0]hflip[720p];[0:a:0]loudnorm[out1]",
    "-map [720p] -map [out1]",
  )
}

test "two outputs never share a label" {
  expect_arguments(
    picture_and_sound("a_b", each("a_b", "a b")),
    "[0:v:0]hflip[a_b];[0:a:0]loudnorm[a_b_1]",
    "-map [a_b] -map [a_b_1]",
  )
}

test "a name gives way to a file's stream" {
  expect_arguments(
    beside_a_file("out1"),
    "[0:v:0]hflip,split=outputs=2[out1_0][out1]",
    "-map [out1] b.mp4 -map [out1_0]",
  )
}

test "a track that goes out unfiltered takes up neither a name nor a number" {
  var (graph, clip, flipped) = flipped_clip()
  graph.add_output("same", clip.audio())
  for name in ["same", "same", ""] { graph.add_output(name, flipped) }
  expect_arguments(
    graph,
    "[0:v:0]hflip,split=outputs=3[same][same_1][out2]",
    "-map 0:a:0 -map [same] -map [same_1] -map [out2]",
  )
}

test "the labels between filters skip an output's" {
  expect_arguments(
    side_by_side("v1"),
    "[0:v:0]split=outputs=2[v0][v2];[v0]hflip[v3];[v2][v3]hstack[v1]",
    "-map [v1] -map 0:a:0",
  )
}

test "they skip nothing for a name that only looks like one of them" {
  name = each("a1", "v3", "v01", "V1")
  expect side_by_side(name).build().text
    == "[0:v:0]split=outputs=2[v0][v1];[v0]hflip[v2];[v1][v2]hstack[{name}]"
}
