// Builds graphs far larger than FFmpeg would run, in each shape that could make the work quadratic.
import filtergraph { CommandOption, FileStream, Filter, Graph }

const size = 200_000

data WrongText { shape: Text }

fn long_chain() -> Bool {
  var graph = Graph()
  var stream = graph.add_input("clip.mp4").video()
  for _ in 0..size { stream = graph.apply(Filter.video("hflip"), [stream]) }
  graph.add_output("picture", stream)
  graph.build().text == "[0:v:0]{"hflip,".repeat(size - 1)}hflip[picture]"
}

fn wide_splitter() -> Bool {
  var graph = Graph()
  sound = graph.add_input("song.flac").audio()
  for _ in 0..size { _ = graph.apply(Filter.audio("volume"), [sound]) }
  text = graph.build().text
  text.starts_with("[0:a:0]asplit=outputs={size}[a0]") and text.count("volume,anullsink") == size
}

fn many_files() -> Bool {
  var graph = Graph()
  for at in 0..size {
    flipped = graph.apply(Filter.video("hflip"), [graph.add_input("{at}.png").video()])
    graph.add_output("{at}", flipped)
  }

  built = graph.build()
  built.text.ends_with(";[{size - 1}:v:0]hflip[{size - 1}]")
    and built.arguments().size == 4 * size + 2
}

fn long_value() -> Bool {
  var graph = Graph()
  _ = graph.connect(Filter("f", [], []).option("a", :text("'".repeat(50 * size))), [])
  graph.build().text == "f=a={`\\\'`.repeat(50 * size)}"
}

fn many_output_files() -> Bool {
  var graph = Graph()
  flipped = graph.apply(Filter.video("hflip"), [graph.add_input("clip.mp4").video()])
  for at in 0..size {
    graph.add_output("mine", flipped)
    graph.add_output_file("{at}.mp4", [FileStream { stream: flipped }])
  }

  arguments = graph.build().arguments()
  arguments.size == 4 + 5 * size and arguments[3 + 3 * size] == "{size - 1}.mp4"
}

// A stream that has moved may not be searched for from the start, even if all are alike.
fn edited_result() -> Bool {
  var graph = Graph()
  clip = graph.add_input("clip.mp4")
  for at in 0..size {
    graph.add_output("mine", clip.audio(at))
    graph.add_output_file(if at % 2 == 0 { "-" } else { "{at}.mp4" }, [
      FileStream { stream: clip.video() },
    ])
  }

  var built = graph.build()
  _ = built.outputs.remove(0)
  arguments = built.arguments()
  arguments.size == 5 * size
    and arguments[3 + 3 * size] == "0:a:1"
    and arguments.count(argument => argument == "0:v:0") == size
}

// Neither the input's options nor the file's may be gone through again for each stream.
fn wide_output_file() -> Bool {
  var graph = Graph(), streams = List<FileStream>()
  options = List.filled(size, CommandOption("re"))
  sound = graph.add_input("song.flac", options).audio()
  for _ in 0..size {
    stream = graph.apply(Filter.audio("volume"), [sound])
    streams.push(FileStream { stream, options: [CommandOption("b", :text("96k"))] })
  }

  graph.add_output_file("all.mka", streams, options)
  arguments = graph.build().arguments()
  arguments.size == 5 + 6 * size
    and arguments.last_items(3).join(" ") == "-b:a:{size - 1} 96k all.mka"
}

// Neither a suffix nor the next free label between filters may be searched for from the start.
fn clashing_names() -> Bool {
  var graph = Graph()
  picture = graph.add_input("clip.mp4").video()
  for at in 0..size {
    flipped = graph.apply(Filter.video("hflip"), [picture])
    graph.add_output(if at % 2 == 0 { "v{at / 2}" } else { "same" }, flipped)
  }

  text = graph.build().text
  text.starts_with("[0:v:0]split=outputs={size}[v{size / 2}]")
    and text.ends_with("hflip[same_{size - 1}]")
}

fn long_name() -> Bool {
  var graph = Graph()
  graph.add_output("é".repeat(50 * size), graph.apply(Filter("sine", [], [:audio]), []))
  graph.build().text == "sine[{"_".repeat(50 * size)}]"
}

fn main() {
  if not long_chain() { fail WrongText { shape: "a long chain" } }
  if not wide_splitter() { fail WrongText { shape: "a wide splitter" } }
  if not many_files() { fail WrongText { shape: "many files" } }
  if not long_value() { fail WrongText { shape: "a long value" } }
  if not many_output_files() { fail WrongText { shape: "many output files" } }
  if not edited_result() { fail WrongText { shape: "an edited result" } }
  if not wide_output_file() { fail WrongText { shape: "a wide output file" } }
  if not clashing_names() { fail WrongText { shape: "clashing names" } }
  if not long_name() { fail WrongText { shape: "a long name" } }
}
