import filtergraph { FileStream, Filter, Graph, Input, Stream }
import ./reader
import ./shorthand { expect_arguments }

// Each case has one input, and most flip its picture.
fn flipped_clip() -> (Graph, Input, Stream) {
  var graph = Graph()
  clip = graph.add_input("a.mp4")
  flipped = graph.apply(Filter.video("hflip"), [clip.video()])
  (graph, clip, flipped)
}

fn side_by_side(name: Str) -> Graph {
  var (graph, clip, flipped) = flipped_clip()
  stack = Filter("hstack", [:video, :video], [:video])
  graph.add_output(name, graph.apply(stack, [clip.video(), flipped]))
  graph.add_output("sound", clip.audio())
  graph
}

fn picture_and_sound(picture_name: Str, sound_name: Str) -> Graph {
  var (graph, clip, flipped) = flipped_clip()
  graph.add_output(picture_name, flipped)
  graph.add_output(sound_name, graph.apply(Filter.audio("loudnorm"), [clip.audio()]))
  graph
}

fn beside_a_file(name: Str) -> Graph {
  var (graph, _, flipped) = flipped_clip()
  graph.add_output(name, flipped)
  graph.add_output_file("b.mp4", [FileStream { stream: flipped }])
  graph
}

test "an output from a filter is labeled by its name, and a track isn't" {
  graph = side_by_side("picture")
  expect graph.build().outputs.map(output => output.selector) == ["[picture]", "0:a:0"]
  expect_arguments(graph.build(), [
    "-i a.mp4 -filter_complex [0:v:0]split=outputs=2[v0][v1];[v0]hflip[v2];[v1][v2]hstack[picture]",
    "-map [picture] -map 0:a:0",
  ])
}

test "other characters become _ in the label, and stay in the name" {
  graph = picture_and_sound("vid\u{e9}o", "Main mix (fr)")
  expect graph.build().outputs.map(output => output.name) == ["vid\u{e9}o", "Main mix (fr)"]
  expect_arguments(graph.build(), [
    "-i a.mp4 -filter_complex [0:v:0]hflip[vid_o];[0:a:0]loudnorm[Main_mix__fr_]",
    "-map [vid_o] -map [Main_mix__fr_]",
  ])
}

test "one stream can go out under two names" {
  var (graph, _, flipped) = flipped_clip()
  graph.add_output("master", flipped)
  graph.add_output("preview_2", flipped)
  expect_arguments(graph.build(), [
    "-i a.mp4 -filter_complex [0:v:0]hflip,split=outputs=2[master][preview_2]",
    "-map [master] -map [preview_2]",
  ])
}

test "a file's stream keeps its number" {
  expect_arguments(beside_a_file("mine").build(), [
    "-i a.mp4 -filter_complex [0:v:0]hflip,split=outputs=2[mine][out1]",
    "-map [out1] b.mp4 -map [mine]",
  ])
}

test "so does an output with no name" {
  expect_arguments(picture_and_sound("720p", "").build(), [
    "-i a.mp4 -filter_complex [0:v:0]hflip[720p];[0:a:0]loudnorm[out1]",
    "-map [720p] -map [out1]",
  ])
}

test "two outputs never share a label" {
  expect_arguments(picture_and_sound("a_b", each("a_b", "a b")).build(), [
    "-i a.mp4 -filter_complex [0:v:0]hflip[a_b];[0:a:0]loudnorm[a_b_1]",
    "-map [a_b] -map [a_b_1]",
  ])
}

test "a name gives way to a file's stream" {
  expect_arguments(beside_a_file("out1").build(), [
    "-i a.mp4 -filter_complex [0:v:0]hflip,split=outputs=2[out1_0][out1]",
    "-map [out1] b.mp4 -map [out1_0]",
  ])
}

test "a track that goes out unfiltered takes up neither a name nor a number" {
  var (graph, clip, flipped) = flipped_clip()
  graph.add_output("same", clip.audio())
  for name in ["same", "same", ""] { graph.add_output(name, flipped) }
  expect_arguments(graph.build(), [
    "-i a.mp4 -filter_complex [0:v:0]hflip,split=outputs=3[same][same_1][out2]",
    "-map 0:a:0 -map [same] -map [same_1] -map [out2]",
  ])
}

test "the labels between filters skip an output's" {
  expect_arguments(side_by_side("v1").build(), [
    "-i a.mp4 -filter_complex [0:v:0]split=outputs=2[v0][v2];[v0]hflip[v3];[v2][v3]hstack[v1]",
    "-map [v1] -map 0:a:0",
  ])
}

test "they skip nothing for a name that only looks like one of them" {
  name = each("a1", "v3", "v01", "V1")
  expect side_by_side(name).build().text
    == "[0:v:0]split=outputs=2[v0][v1];[v0]hflip[v2];[v1][v2]hstack[{name}]"
}

// The rule under "Labels" in README.md: ASCII letters, digits and _ are kept, and each other code
// point becomes one _. This goes by bytes, of which those from 0x80 to 0xbf continue a code point.
fn spelled(name: Str) -> Text {
  var label = ""
  for byte in name.bytes {
    if 0x80 <= byte <= 0xbf { continue }
    label.push_char(if byte.is_letter() or byte.is_digit() { Char(byte) } else { '_' })
  }

  label
}

test "any name is accepted, and only changes its own label" (name: Text) {
  built = picture_and_sound(name, "").build()
  label = match spelled(name) {
    "" => "out0"
    "out1" => "out1_0"
    else => spelled(name)
  }

  expect built.text == "[0:v:0]hflip[{label}];[0:a:0]loudnorm[out1]"
  expect built.outputs[0].name == name and built.outputs[0].selector == "[{label}]"
}

// Names that are made of these often clash, with each other and with suffixes.
const pieces: List<Text> = ["out", "v", "0", "1", "2", "_", " "]

type Piece = Int where 0 <= it < pieces.size
type Pieces = List<Piece> where it.size <= 3
type Declared = named(Pieces) | repeated | in_file

test "an output only loses its label to one with a better right to it" (outputs: List<Declared>) {
  var graph = Graph(), name = "v0", wanted = List<Text>(), numbered = List<Text>()
  picture = graph.add_input("a.mp4").video()
  for at, output in outputs {
    stream = graph.apply(Filter.video("f{at}"), [picture])
    if output is :named(chosen) { name = chosen.map(piece => pieces[piece]).join("") }
    if output is :in_file {
      graph.add_output_file("{at}.mp4", [FileStream { stream }])
    } else {
      graph.add_output(name, stream)
    }

    is_numbered = output is :in_file or name.is_empty()
    wanted.push(if is_numbered { "" } else { spelled(name) })
    if is_numbered { numbered.push("out{at}") }
  }

  built = graph.build()
  filters = reader.parse(built.text)
  produced = filters.flat_map(filter => filter.output_labels)
  expect Set.of(produced).size == produced.size
  for at, output in built.outputs {
    filter = filters.first_where(it => it.name == "f{at}") else panic("each filter is written")
    label = filter.output_labels[0]
    expect output.selector == "[{label}]"
      and built.arguments().count(it => it == output.selector) == 1
    if wanted[at].is_empty() {
      expect label == "out{at}"
    } else if numbered.has(wanted[at]) or wanted[..at].has(wanted[at]) {
      expect label.strip_prefix("{wanted[at]}_{at}") is some(rest) and rest == "_".repeat(rest.size)
    } else {
      expect label == wanted[at]
    }
  }
}
