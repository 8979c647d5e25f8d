// A stream that's given to the wrong graph must never be taken for a different one.

import filtergraph {
  Built, CommandOption, FileStream, Filter, Graph, InputMapping, Kind, Stream, Value,
}
import ./reader
import ./tracer { Tracer }

test "another graph's track isn't taken for a different file's" {
  var trailer = Graph(), graph = Graph()
  picture = trailer.add_input("public.mp4").video()
  _ = graph.add_input("private.mp4")
  expect graph.add_output("picture", picture) fails :unknown_stream
  expect graph.apply(Filter.video("hflip"), [picture]) fails :unknown_stream
}

test "a stream that was made after a copy isn't taken for one of the copy's own" {
  var graph = Graph()
  picture = graph.add_input("clip.mp4").video()
  var variant = copy graph
  blurred = graph.apply(Filter.video("boxblur"), [picture])
  _ = variant.apply(Filter.video("hflip"), [picture])
  expect variant.add_output("blurred", blurred) fails :unknown_stream
}

test "another graph's trim of the same file is refused" {
  var early = Graph(), late = Graph()
  from_early = early.add_input("talk.mp4", [CommandOption("ss", :int(10))]).video()
  from_late = late.add_input("talk.mp4", [CommandOption("ss", :int(20))]).video()
  expect early.add_output("picture", from_late) fails :unknown_stream
  expect late.add_output("picture", from_early) fails :unknown_stream
}

test "two inputs are the same file only if their names and all their options are the same" {
  a = CommandOption("a")
  b = CommandOption("b")
  files: List<(Text, List<CommandOption>)> = [
    ("x", []),
    ("x", [a]),
    ("x", [a, a]),
    ("x", [a, b]),
    ("x", [b, a]),
    ("x", [CommandOption("ab")]),
    ("x", [CommandOption("a", :text(""))]),
    ("x", [CommandOption("a", :text("b"))]),
    ("y", [a]),
    // A name isn't checked, so it can look like options.
    ("ax", []),
    ("a\0x", []),
    ("a\0\0x", []),
    ("x\0a", []),
  ]

  for ours in files {
    for theirs in files {
      var graph = Graph(), other = Graph()
      _ = graph.add_input(ours.0, ours.1)
      picture = other.add_input(theirs.0, theirs.1).video()
      if ours == theirs {
        expect graph.add_output("picture", picture) succeeds
      } else {
        expect graph.add_output("picture", picture) fails :unknown_stream
      }
    }
  }
}

// Whether a graph whose input starts at this time takes the picture of one that starts at 10.
fn takes_picture_from_ten(start: Value) -> Bool {
  var graph = Graph(), other = Graph()
  _ = graph.add_input("a.mp4", [CommandOption("ss", start)])
  picture = other.add_input("a.mp4", [CommandOption("ss", :int(10))]).video()
  graph.add_output("picture", picture) catch :unknown_stream { return false }
  true
}

test "options are compared as they're written" {
  expect takes_picture_from_ten(:text("10")) and takes_picture_from_ten(:duration(10s))
  expect not takes_picture_from_ten(:text("10.0"))
}

fn expect_refused(edit graph: Graph, stream: Stream) {
  before = graph.build()
  expect graph.apply(Filter("f", [stream.kind], [stream.kind]), [stream]) fails :unknown_stream
  expect graph.add_output("theirs", stream) fails :unknown_stream
  expect graph.add_output_file("b.mp4", [FileStream { stream }]) fails :unknown_stream
  expect graph.build() == before
}

// The package once told streams apart by a 64-bit xxHash, and now uses SHA-256. In the next three
// tests, the odd word was made up to give both streams the same xxHash, so that it can't come back.
test "a made-up name doesn't pass for another" {
  var made_up = Graph(), holiday = Graph(), twin = Graph()
  forged = made_up.add_input("RvuRUah3SYlILy3.mp4").video()
  picture = holiday.add_input("holiday-in-rome.mp4").video()
  expect_refused(edit made_up, picture)
  expect_refused(edit holiday, forged)

  _ = twin.add_input("holiday-in-rome.mp4")
  expect twin.add_output("picture", picture) succeeds
}

test "nor does a made-up option of an input" {
  var graph = Graph(), other = Graph()
  _ = graph.add_input("a.mp4", [CommandOption("ss", :text("9e9j4SiMvQWfG"))])
  expect_refused(edit graph, other.add_input("a.mp4", [CommandOption("ss", :int(10))]).video())
}

test "nor does a made-up filter, or a made-up option of one" {
  sine = Filter("sine", [], [:audio])
  pairs = [
    (sine, Filter("eE24i1IkAXOnJ4y8", [], [:audio])),
    (sine.option("freq", :int(440)), sine.option("freq", :text("LZlVdIJLsOej5E"))),
  ]

  (real, made_up) = pairs[each(0, 1)]
  var graph = Graph(), other = Graph()
  _ = graph.apply(made_up, [])
  expect_refused(edit graph, other.apply(real, []))
}

// There are few choices, so that two steps often differ in just one.
type Bit = Int where 0 <= it <= 1
type Pick = Int where 0 <= it <= 3
type Picks = List<Pick> where it.size <= 2
type Kinds = List<Kind> where it.size <= 2
type Step = add_input(name: Bit) | connect(name: Bit, level: Bit, inputs: Picks, outputs: Kinds)
type Steps = List<Step> where it.size <= 4

// The content says how the stream is made, all the way back to the files.
data KnownStream { stream: Stream, content: Text }

type KnownGraph { graph: Graph = Graph(), streams: List<KnownStream> = [] }

fn KnownGraph.perform(edit self, step: Step) {
  match step {
    :add_input(name) => {
      input = @graph.add_input("file{name}")
      @streams.push(KnownStream { stream: input.audio(), content: "file{name}:a:0" })
      @streams.push(KnownStream { stream: input.video(), content: "file{name}:v:0" })
      @streams.push(KnownStream { stream: input.video(1), content: "file{name}:v:1" })
    }
    :connect(name, level, picks, outputs) => {
      chosen = picks.map(pick => @streams[@streams.size - 1 - pick % @streams.size])
      streams = chosen.map(known => known.stream)
      filter = Filter("f{name}", streams.map(stream => stream.kind), outputs)
      for pad, stream in @graph.connect(filter.option("level", :int(level)), streams) {
        content = filtered("f{name}", "{level}", chosen.map(known => known.content), pad)
        @streams.push(KnownStream { stream, content })
      }
    }
  }
}

fn filtered(name: Str, level: Str, inputs: [Text], pad: Int) -> Text {
  "{name}={level}({inputs.join(", ")})#{pad}"
}

// Finds the track among the result's inputs, and says which file's it is.
fn content_of_track(inputs: List<InputMapping>, specifier: Str) -> Text {
  for input in inputs {
    track = input.tracks.first_where(it => it.specifier == specifier) else continue
    return "{input.name}:{track.kind.name[..1]}:{track.number}"
  }

  panic("no input lists {specifier}")
}

// Reads the text back, and says what the first output would hold.
fn content_of_output(built: Built) -> Text {
  var tracer = Tracer<Text>.new(content_of_track(built.inputs, _))
  tracer.follow(reader.parse(built.text), (filter, inputs) => {
    List.filled_by(filter.output_labels.size + Int(filter.is_continued), pad => {
      if filter.name.ends_with("split") { return inputs[0] }
      filtered(filter.name, filter.options[0].1, inputs, pad)
    })
  })

  tracer.map(built.outputs[0].selector)
}

// Offers the stream as an output and to a filter. Both have to refuse it, or else get its content.
fn is_accepted(graph: Graph, known: KnownStream) -> Bool {
  probe = Filter("probe", [known.stream.kind], [:video]).option("level", :int(0))
  var direct = copy graph, probed = copy graph
  direct.add_output("direct", known.stream) catch e {
    expect e == :unknown_stream
    expect probed.apply(probe, [known.stream]) fails :unknown_stream
    return false
  }

  probed.add_output("probed", probed.apply(probe, [known.stream]))
  expect content_of_output(direct.build()) == known.content
  expect content_of_output(probed.build()) == filtered("probe", "0", [known.content], 0)
  true
}

// Two graphs start as copies, each takes a step of its own, and then they take the same ones again.
fn expect_no_mix_up(before: [Step], our_step: Step, their_step: Step, after: [Step]) {
  var ours = KnownGraph {}
  ours.perform(:add_input(0))
  for step in before { ours.perform(step) }
  shared_count = ours.streams.size

  var theirs = copy ours
  ours.perform(our_step)
  theirs.perform(their_step)
  for step in after {
    ours.perform(step)
    theirs.perform(step)
  }

  for known in ours.streams { expect is_accepted(ours.graph, known) }
  for at, known in theirs.streams { expect is_accepted(ours.graph, known) or at >= shared_count }
}

test "a stream keeps its content in any graph that accepts it" (
  before: Steps,
  ours: Step,
  theirs: Step,
  after: Steps,
) {
  expect_no_mix_up(before, ours, theirs, after)
}

test "the smallest difference between two graphs is noticed, even several filters later" {
  steps: List<Step> = [
    :add_input(0),
    :add_input(1),
    :connect(0, 0, [0], [:video]),
    :connect(1, 0, [0], [:video]),
    :connect(0, 1, [0], [:video]),
    :connect(0, 0, [1], [:video]),
    :connect(0, 0, [2], [:video]),
    :connect(0, 0, [3], [:video]),
    :connect(0, 0, [0, 1], [:video]),
    :connect(0, 0, [1, 0], [:video]),
    :connect(0, 0, [0], [:video, :video]),
  ]

  next: Step = :connect(0, 0, [0], [:video])
  for ours in steps {
    for theirs in steps {
      expect_no_mix_up([:add_input(1)], ours, theirs, [next, next])
    }
  }
}
