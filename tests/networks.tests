// Declares generated networks, reads their text back, links it by FFmpeg's rules, and compares what
// each filter and output would receive with what was declared.

import filtergraph { Built, ConnectError, Filter, Graph, Kind, Stream }
import random
import ./reader { ParsedFilter }
import ./tracer { Signal, Tracer, adapter_outputs, track_signal }

// One use of a filter.
data Use { name: Text, options: List<(Text, Text)>, inputs: List<Signal> }

// A filter, beside a plain record of what it was told.
data Declared {
  filter: Filter,
  name: Text,
  inputs: List<Kind>,
  outputs: List<Kind>,
  options: Map<Text, Text> = Map(),
}

data KnownStream { stream: Stream, signal: Signal, is_used: Bool = false }

// A graph, beside a plain record of what it was told. Each filter has a name of its own.
type Network {
  graph: Graph = Graph(),
  input_count: Size = 0,
  streams: List<KnownStream> = [],
  filters: List<Declared> = [],
  uses: List<Use> = [],
  outputs: List<Signal> = [],
  output_names: List<Text> = [],
}

// A pick counts back from the newest stream, so that small ones make straight runs.
type Picks = List<u8> where it.size <= 3
type Kinds = List<Kind> where it.size <= 3
type Settings = List<(OptionKey, Text)> where it.size <= 3

// With so few keys, the same one is often set twice, or beside one that's like it.
table OptionKey | spelling: Str {
  short         | "text"
  long          | "text_align"
  capital       | "TEXT"
  invalid       | "text=x"
}

// Most of these would clash with each other, or with a label that the package makes up.
const output_names: List<Text> = [
  "", "a", "a_1", "a 1", "a0", "a1", "v0", "v1", "v2", "out0", "out1", "0:v:0", "x];[y",
]

type OutputName = Int where 0 <= it < output_names.size

type Action =
  | add_input(second_sound: u16)
  | connect(Picks, Kinds, Settings)
  | reuse(filter: u8, pick: u8, Settings)
  | connect_blindly(filter: u8, Picks)
  | offer_foreign_stream
  | add_output(u8, OutputName)

fn Network.perform(edit self, action: Action) {
  match action {
    :add_input(second_sound) => @add_input(Int(second_sound) + 1)
    :connect(picks, outputs, settings) => {
      name = "f{@filters.size}"
      chosen = picks.map(pick => @picked(pick))
      inputs = chosen.map(at => @streams[at].signal.kind)
      declared = Declared { filter: Filter(name, inputs, outputs), name, inputs, outputs }
      @filters.push(declared.with_settings(settings))
      @connect(@filters[@filters.size - 1], chosen)
    }
    :reuse(filter, pick, settings) => if @picked_filter(filter) is some(declared) {
      @connect(declared.with_settings(settings), declared.inputs.map(kind => @picked(pick, kind)))
    }
    :connect_blindly(filter, picks) => if @picked_filter(filter) is some(declared) {
      @connect(declared, picks.map(pick => @picked(pick)))
    }
    :offer_foreign_stream => @offer_foreign_stream()
    :add_output(pick, name) => {
      edit known = @streams[@picked(pick)]
      @graph.add_output(output_names[name], known.stream)
      @output_names.push(output_names[name])
      @outputs.push(known.signal)
      known.is_used = true
    }
  }
}

// Returns a stream's position. Given a kind, it only counts the streams of that kind.
fn Network.picked(self, pick: u8, kind: Kind? = none) -> Size {
  var positions = List<Size>()
  for at, known in reverse @streams {
    if kind is none or kind == known.signal.kind { positions.push(at) }
  }

  positions[Int(pick) % positions.size]
}

fn Network.picked_filter(self, pick: u8) -> Declared? {
  if @filters.is_empty() { none } else { @filters[@filters.size - 1 - Int(pick) % @filters.size] }
}

fn Declared.with_settings(take self, settings: Settings) -> Declared {
  for (key, value) in settings {
    if key == :invalid {
      expect @filter.option(key.spelling, :text(value)) fails :bad_key(key.spelling)
    } else if value.has(0) {
      expect @filter.option(key.spelling, :text(value)) fails :nul_in_value(key.spelling)
    } else {
      @filter = @filter.option(key.spelling, :text(value))
      @options[key.spelling] = value
    }
  }

  self
}

fn Network.add_input(edit self, second_sound: Size) {
  input = @graph.add_input("input {@input_count}")
  tracks: List<(Stream, Text, Kind)> = [
    (input.video(), "v:0", :video),
    (input.audio(), "a:0", :audio),
    (input.audio(second_sound), "a:{second_sound}", :audio),
  ]

  for (stream, track, kind) in tracks {
    @streams.push(KnownStream { stream, signal: Signal { source: "{@input_count}:{track}", kind } })
  }

  @input_count += 1
}

// A call that's refused isn't recorded, so the final check sees if it left anything behind.
fn Network.connect(edit self, declared: Declared, chosen: [Size]) {
  streams = chosen.map(at => @streams[at].stream)
  signals = chosen.map(at => @streams[at].signal)
  if declared.outputs.size != 1 {
    expect @graph.apply(declared.filter, streams) fails :not_one_output(declared.name)
  }

  refusal = declared.refusal(signals)
  outputs = @apply_or_connect(declared.filter, streams) catch e {
    expect refusal == e
    return
  }

  expect refusal is none and outputs.size == declared.outputs.size
  for at in chosen { @streams[at].is_used = true }
  use = Use {
    name: declared.name,
    options: declared.options.map((k, v) => (k, v)),
    inputs: signals,
  }

  @uses.push(use)
  for pad, signal in @signals_from(use) {
    @streams.push(KnownStream { stream: outputs[pad], signal })
  }
}

fn Network.apply_or_connect(edit self, filter: Filter, streams: [Stream]) -> List<Stream> {
  if filter.outputs.size == 1 {
    [@graph.apply(filter, streams)]
  } else {
    @graph.connect(filter, streams)
  }
}

fn Declared.refusal(self, signals: [Signal]) -> ConnectError? {
  if signals.size != @inputs.size { return :wrong_input_count(@name, @inputs.size, signals.size) }
  for pad, kind in @inputs {
    if signals[pad].kind != kind { return :wrong_kind(@name, pad, kind) }
  }

  none
}

// The streams come from a copy of the graph that has gone one step further.
fn Network.offer_foreign_stream(edit self) {
  var other = copy @graph
  track = other.add_input("foreign").video()
  flipped = other.apply(Filter.video("hflip"), [track])
  stack = Filter("hstack", [:video, :video], [:video])
  for stream in [track, flipped] {
    expect @graph.add_output("foreign", stream) fails :unknown_stream
    expect @graph.connect(stack, [@streams[0].stream, stream]) fails :unknown_stream
  }
}

fn Network.declared(self, name: Str) -> read Declared? {
  @filters.first_where(declared => declared.name == name)
}

// A filter's output goes by its use's position and its pad, as in "3#1". Two uses that are alike in
// every way can't be told apart in the text, so both go by the position of the first.
fn Network.signals_from(self, use: Use) -> List<Signal> {
  at = @uses.find(use) else panic("nobody declared {use}")
  declared = @declared(use.name) else panic("each use is of a declared filter")
  List.filled_by(declared.outputs.size, pad => Signal {
    source: "{at}#{pad}",
    kind: declared.outputs[pad],
  })
}

// Checks what a filter reads, and returns what it writes. If it's one of the caller's, it's added
// to `found`.
fn Network.outputs_of(
  self,
  filter: ParsedFilter,
  inputs: [Signal],
  edit found: List<Use>,
) -> List<Signal> {
  if @declared(filter.name) is none { return adapter_outputs(filter, inputs) }
  use = Use { name: filter.name, options: filter.options, inputs: copy inputs }
  found.push(use)
  @signals_from(use)
}

fn Network.check(self) {
  built = @graph.build()
  parsed = reader.parse(built.text)
  var tracer = Tracer<Signal>.new(track_signal), found = List<Use>()
  tracer.follow(parsed, (filter, inputs) => @outputs_of(filter, inputs, edit found))

  expect built.outputs.size == @outputs.size
  for at, output in built.outputs {
    signal = tracer.map(output.selector)
    expect signal == @outputs[at] and output.kind == @outputs[at].kind
    expect output.name == @output_names[at]
  }

  expect not tracer.has_open_labels()
  @check_nothing_is_wasted(parsed)
  @check_input_mappings(built)
  expect found.size == @uses.size
  for use in @uses {
    expect found.count(it => it == use) == @uses.count(it => it == use)
  }
}

fn Network.check_nothing_is_wasted(self, parsed: [ParsedFilter]) {
  // There's one sink for each unused output, and so none on a splitter's spare branch.
  unused = @streams.count(known => known.signal.is_from_filter() and not known.is_used)
  expect parsed.count(filter => filter.name.ends_with("nullsink")) == unused

  // No label stands where a comma would do.
  sole_outputs = parsed.map(filter => filter.output_labels).filter(labels => labels.size == 1)
  expect not parsed.any(filter => sole_outputs.has(filter.input_labels))
}

fn Network.check_input_mappings(self, built: Built) {
  used = @streams.filter(known => known.is_used).map(known => known.signal.source)
  expect built.inputs.size == @input_count
  for at, input in built.inputs {
    expect input.name == "input {at}"
    expect input.tracks.map(track => track.specifier)
      == used.filter(source => source.starts_with("{at}:"))
    for track in input.tracks {
      expect track.specifier == "{at}:{track.kind.name[..1]}:{track.number}"
    }
  }

  expect built.arguments().count(argument => argument == "-i") == @input_count
}

test "the text describes the network that was declared" (actions: List<Action>) {
  var network = Network {}
  network.add_input(1)
  for action in actions { network.perform(action) }
  network.check()
}

test "so does the text of a large network with long runs" {
  var rng = random.new(each(0..10)), network = Network {}
  network.add_input(1)
  for _ in 0..400 {
    var picks = List<u8>(), kinds = List<Kind>(), settings = List<(OptionKey, Text)>()
    for _ in 0..pad_count(edit rng) {
      picks.push(if rng.below(3) == 0 { u8(rng.below(20)) } else { 0 })
    }

    for _ in 0..pad_count(edit rng) { kinds.push(Kind.all[rng.below(2)]) }
    for _ in 0..rng.below(4) {
      settings.push((OptionKey.all[rng.below(4)], awkward_text(edit rng)))
    }

    network.perform(match rng.below(27) {
      0 => :add_input(u16(rng.below(200)))
      1 | 2 => :add_output(u8(rng.below(5)), rng.below(output_names.size))
      3..=6 => :reuse(u8(rng.below(3)), u8(rng.below(3)), settings)
      7 | 8 => :connect_blindly(u8(rng.below(3)), picks)
      9 => :offer_foreign_stream
      else => :connect(picks, kinds, settings)
    })
  }

  network.check()
}

fn awkward_text(edit rng: random.Rng) -> Text {
  characters = "a\\':=,;[] \n\0"
  var text = ""
  for _ in 0..rng.below(4) { text.push_char(Char(characters[rng.below(characters.size)])) }
  text
}

fn pad_count(edit rng: random.Rng) -> Int {
  if rng.below(3) == 0 { rng.below(4) } else { 1 }
}
