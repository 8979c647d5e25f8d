// A caller may remove, insert and reorder a result's outputs that belong to no file.

import filtergraph { Built, FileStream, Filter, Graph, OutputMapping }
import ./shorthand { expect_arguments, read_saved }

fn two_languages() -> Built {
  var graph = Graph()
  film = graph.add_input("a.mp4")
  graph.add_output("english", film.audio(0))
  flipped = graph.apply(Filter.video("hflip"), [film.video()])
  graph.add_output_file("b.mp4", [FileStream { stream: flipped }])
  graph.add_output("french", film.audio(1))
  graph.build()
}

const up_to_the_file = "-i a.mp4 -filter_complex [0:v:0]hflip[out0] -map [out0] b.mp4"

expect two_languages().arguments().join(" ") == "{up_to_the_file} -map 0:a:0 -map 0:a:1"

test "removing an output removes just its -map" {
  var built = two_languages()
  _ = built.outputs.remove(0)
  expect built.arguments().join(" ") == "{up_to_the_file} -map 0:a:1"
}

test "inserting an output adds just its -map" {
  var built = two_languages()
  built.outputs.insert(0, OutputMapping { name: "german", kind: :audio, selector: "0:a:2" })
  expect built.arguments().join(" ") == "{up_to_the_file} -map 0:a:2 -map 0:a:0 -map 0:a:1"
}

test "moving an output past a file's stream moves just its -map, in both forms" {
  var built = two_languages()
  english = built.outputs.remove(0)
  built.outputs.push(english)
  expect built.arguments().join(" ") == "{up_to_the_file} -map 0:a:1 -map 0:a:0"
  expect built.arguments_with_text_file("g.txt").join(" ")
    == "-i a.mp4 -/filter_complex g.txt -map [out0] b.mp4 -map 0:a:1 -map 0:a:0"
}

test "an edit leaves the text alone" {
  var graph = Graph()
  film = graph.add_input("a.mp4")
  graph.add_output("p", graph.apply(Filter.video("hflip"), [film.video()]))
  graph.add_output_file("b.mp4", [FileStream { stream: film.audio() }])

  var built = graph.build()
  _ = built.outputs.remove(0)
  expect_arguments(built, ["-i a.mp4 -filter_complex [0:v:0]hflip[p] -map 0:a:0 b.mp4"])
}

// The picture is both an output called b.mp4 and the one stream of the file b.mp4, and the sound
// is declared between them.
fn alike(is_file_first: Bool) -> Built {
  var graph = Graph()
  film = graph.add_input("a.mp4")
  if is_file_first {
    graph.add_output_file("b.mp4", [FileStream { stream: film.video() }])
    graph.add_output("x", film.audio())
    graph.add_output("b.mp4", film.video())
  } else {
    graph.add_output("b.mp4", film.video())
    graph.add_output("x", film.audio())
    graph.add_output_file("b.mp4", [FileStream { stream: film.video() }])
  }

  graph.build()
}

test "in an unedited result, an output that's just like a file's stream keeps its place" {
  expect_arguments(alike(is_file_first: false), ["-i a.mp4 -map 0:v:0 b.mp4 -map 0:v:0 -map 0:a:0"])
  expect_arguments(alike(is_file_first: true), ["-i a.mp4 -map 0:v:0 b.mp4 -map 0:a:0 -map 0:v:0"])
}

test "once a file's stream has moved, the first output that's just like it is the file's" {
  var built = alike(is_file_first: each(false, true))
  built.outputs.insert(0, OutputMapping { name: "y", kind: :audio, selector: "0:a:1" })
  expect built.arguments().join(" ") == "-i a.mp4 -map 0:v:0 b.mp4 -map 0:a:1 -map 0:a:0 -map 0:v:0"
}

test "an edit that moves no file's stream leaves such an output in its place" {
  var built = alike(is_file_first: false)
  built.outputs.push(OutputMapping { name: "y", kind: :audio, selector: "0:a:1" })
  expect built.arguments().join(" ") == "-i a.mp4 -map 0:v:0 b.mp4 -map 0:v:0 -map 0:a:0 -map 0:a:1"
}

test "a file's stream that's changed where it stands is still mapped just once" {
  var renamed = two_languages(), redirected = two_languages()
  renamed.outputs[1].name = "picture"
  expect renamed.arguments() == two_languages().arguments()

  redirected.files[0].outputs[0].mapping.selector = "0:v:1"
  expect redirected.arguments().join(" ").ends_with("[out0] -map 0:v:1 b.mp4 -map 0:a:0 -map 0:a:1")
}

// README.md calls this edit unsafe. The French sound moves up to that position, and isn't mapped.
test "if a file's stream is missing, its position decides" {
  var built = two_languages()
  _ = built.outputs.remove(1)
  expect_arguments(built, [up_to_the_file, "-map 0:a:0"])
}

test "a result with a file can be saved, read and then edited" {
  saved = """
    \{"built": \{
      "text": "",
      "inputs": [\{"name": "a.mp4", "tracks": []}],
      "outputs": [
        \{"name": "english", "kind": "audio", "selector": "0:a:0"},
        \{"name": "b.mp4", "kind": "video", "selector": "0:v:0"},
        \{"name": "french", "kind": "audio", "selector": "0:a:1"}
      ],
      "files": [\{"name": "b.mp4", "options": [], "outputs": [\{
        "position": 1,
        "mapping": \{"name": "b.mp4", "kind": "video", "selector": "0:v:0"},
        "options": []
      }]}]
    }}
    """

  var built = read_saved(saved)
  _ = built.outputs.remove(0)
  expect built.arguments().join(" ") == "-i a.mp4 -map 0:v:0 b.mp4 -map 0:a:1"
}

// There are few names and streams, so that an output is often just like a file's stream.
type Name = Int where 0 <= it <= 1
type Pick = Int where 0 <= it <= 2
type Picks = List<Pick> where 1 <= it.size <= 3
type Declaration = output(Name, Pick) | file(Picks)
type Edit = remove(u8) | insert(at: u8, Name, Pick) | move(u8, to: u8)

const names: List<Text> = ["-", "mine"]

// A result, beside a plain record of which outputs belong to a file.
type EditedResult { built: Built, is_in_file: List<Bool> }

fn EditedResult.new(declarations: [Declaration]) -> EditedResult {
  var graph = Graph(), is_in_file = List<Bool>()
  film = graph.add_input("a.mp4")
  streams = [film.audio(0), film.audio(1), graph.apply(Filter.video("hflip"), [film.video()])]
  for declaration in declarations {
    match declaration {
      :output(name, pick) => {
        graph.add_output(names[name], streams[pick])
        is_in_file.push(false)
      }
      :file(picks) => {
        graph.add_output_file("-", picks.map(pick => FileStream { stream: streams[pick] }))
        is_in_file.grow_by(picks.size, true)
      }
    }
  }

  EditedResult { built: graph.build(), is_in_file }
}

fn EditedResult.perform(edit self, change: Edit) {
  match change {
    :remove(pick) => _ = @remove(pick)
    :insert(at, name, pick) =>
      @insert(at, OutputMapping { name: names[name], kind: :audio, selector: "0:a:{pick}" })
    :move(pick, to) => if @remove(pick) is some(output) { @insert(to, output) }
  }
}

fn EditedResult.remove(edit self, pick: u8) -> OutputMapping? {
  positions = @positions(false)
  if positions.is_empty() { return none }
  at = positions[Int(pick) % positions.size]
  _ = @is_in_file.remove(at)
  @built.outputs.remove(at)
}

fn EditedResult.insert(edit self, place: u8, output: OutputMapping) {
  at = Int(place) % (@is_in_file.size + 1)
  @is_in_file.insert(at, false)
  @built.outputs.insert(at, output)
}

fn EditedResult.positions(self, is_in_file: Bool) -> List<Int> {
  List.filled_by(@is_in_file.size, at => at).filter(at => @is_in_file[at] == is_in_file)
}

fn EditedResult.outputs(self, is_in_file: Bool) -> List<OutputMapping> {
  @positions(is_in_file).map(at => @built.outputs[at])
}

fn EditedResult.arguments(self, has_text_file: Bool) -> List<Text> {
  if has_text_file { @built.arguments_with_text_file("g.txt") } else { @built.arguments() }
}

fn maps(outputs: [OutputMapping]) -> List<Text> {
  var arguments = List<Text>()
  for output in outputs { arguments.append(["-map", output.selector]) }
  arguments
}

test "after any edits, the outputs that belong to no file are mapped last, and just those" (
  declarations: List<Declaration>,
  edits: List<Edit>,
  has_text_file: Bool,
) {
  var edited = EditedResult(declarations)
  unedited = edited.arguments(has_text_file)
  size = unedited.size - 2 * edited.outputs(false).size
  expect unedited[size..] == maps(edited.outputs(false))

  for change in edits {
    edited.perform(change)
    arguments = edited.arguments(has_text_file)
    expect arguments[..size] == unedited[..size]

    last = edited.outputs(false)
    if last.any(output => edited.outputs(true).has(output)) {
      expect arguments[size..].sorted() == maps(last).sorted()
    } else {
      expect arguments[size..] == maps(last)
    }
  }
}
