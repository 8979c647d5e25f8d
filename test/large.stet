// Builds graphs far larger than FFmpeg would run, in each shape that could make the work quadratic.
import filtergraph { Filter, Graph }

const size = 200_000

data WrongText { shape: Text }

fn long_chain() -> Bool {
  var graph = Graph()
  var stream = graph.add_input("clip.mp4").video()
  for _ in 0..size { stream = graph.apply(Filter.video("hflip"), [stream]) }
  graph.add_output("picture", stream)
  graph.build().text == "[0:v:0]{"hflip,".repeat(size - 1)}hflip[out0]"
}

fn wide_splitter() -> Bool {
  var graph = Graph()
  sound = graph.add_input("song.flac").audio()
  for _ in 0..size { _ = graph.apply(Filter.audio("volume"), [sound]) }
  text = graph.build().text
  text.starts_with("[0:a:0]asplit=outputs={size}[a0]") and text.count("volume,anullsink") == size
}

fn many_files() -> Bool {
  var graph = Graph()
  for at in 0..size {
    flipped = graph.apply(Filter.video("hflip"), [graph.add_input("{at}.png").video()])
    graph.add_output("{at}", flipped)
  }

  built = graph.build()
  built.text.ends_with(";[{size - 1}:v:0]hflip[out{size - 1}]")
    and built.arguments().size == 4 * size + 2
}

fn long_value() -> Bool {
  var graph = Graph()
  _ = graph.connect(Filter("f", [], []).option("a", :text("'".repeat(50 * size))), [])
  graph.build().text == "f=a={`\\\'`.repeat(50 * size)}"
}

fn main() {
  if not long_chain() { fail WrongText { shape: "a long chain" } }
  if not wide_splitter() { fail WrongText { shape: "a wide splitter" } }
  if not many_files() { fail WrongText { shape: "many files" } }
  if not long_value() { fail WrongText { shape: "a long value" } }
}
