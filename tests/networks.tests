// Declares generated networks, reads their text back, links it by FFmpeg's rules, and compares what
// each filter and output would receive with what was declared.

import filtergraph { Built, Filter, Graph, Kind, Stream }
import random
import ./reader { ParsedFilter }

// A source is a track's specifier, or a filter's name and pad, as in "f3#1".
data Signal { source: Text, kind: Kind }

data DeclaredFilter { inputs: List<Signal>, outputs: List<Kind> }

// A graph, beside a plain record of what it was told. Each filter has a name of its own.
type Network {
  graph: Graph = Graph(),
  streams: List<(Stream, Signal)> = [],
  filters: Map<Text, DeclaredFilter> = Map(),
  outputs: List<Signal> = [],
}

// A pick counts back from the newest stream, so that small ones make straight runs.
type Picks = List<u8> where it.size <= 3
type Kinds = List<Kind> where it.size <= 3
type Action = add_input | connect(Picks, Kinds) | add_output(u8)

fn Network.perform(edit self, action: Action) {
  match action {
    :add_input => {
      index = @graph.build().inputs.size
      input = @graph.add_input("input {index}")
      @streams.push((input.video(), Signal { source: "{index}:v:0", kind: :video }))
      @streams.push((input.audio(), Signal { source: "{index}:a:0", kind: :audio }))
      @streams.push((input.audio(1), Signal { source: "{index}:a:1", kind: :audio }))
    }
    :connect(picks, kinds) => {
      name = "f{@filters.size}"
      inputs = picks.map(pick => @picked(pick))
      filter = Filter(name, inputs.map(input => input.1.kind), kinds)
      for pad, stream in @graph.connect(filter, inputs.map(input => input.0)) {
        @streams.push((stream, Signal { source: "{name}#{pad}", kind: kinds[pad] }))
      }

      @filters[name] = DeclaredFilter { inputs: inputs.map(input => input.1), outputs: kinds }
    }
    :add_output(pick) => {
      (stream, signal) = @picked(pick)
      @graph.add_output("output {@outputs.size}", stream)
      @outputs.push(signal)
    }
  }
}

fn Network.picked(self, pick: u8) -> (Stream, Signal) {
  @streams[@streams.size - 1 - Int(pick) % @streams.size]
}

// Follows signals through a parsed graph. A label is open from when it's written until it's read.
type Tracer { seen: Set<Text> = Set(), open: Map<Text, Signal> = Map() }

fn Tracer.write(edit self, label: Str, signal: Signal) {
  expect not @seen.has(label)
  @seen.add(label)
  @open[label] = signal
}

fn Tracer.read(edit self, label: Str) -> Signal {
  if track_signal(label) is some(signal) { @write(label, signal) }
  @open.swap_remove(label) else panic("{label} is read twice, or before it's written")
}

fn track_signal(specifier: Str) -> Signal? {
  kind = try specifier.split(':').get(1)
  Signal { source: specifier, kind: if kind == "v" { :video } else { :audio } }
}

// Checks what a filter reads, and returns what it writes.
fn Network.outputs_of(self, filter: ParsedFilter, inputs: [Signal]) -> List<Signal> {
  if @filters.get(filter.name) is some(declared) {
    expect inputs == declared.inputs
    return List.filled_by(declared.outputs.size, pad => Signal {
      source: "{filter.name}#{pad}",
      kind: declared.outputs[pad],
    })
  }

  expect inputs.size == 1
  prefix = if inputs[0].kind == :audio { "a" } else { "" }
  if filter.name == "{prefix}nullsink" { return [] }
  expect filter.name == "{prefix}split" and filter.options[0].0 == "outputs"
  count = filter.options[0].1.to_int() else panic("a splitter has a count")
  expect count >= 2
  List.filled(count, inputs[0])
}

fn Network.check(self) {
  built = @graph.build()
  parsed = reader.parse(built.text)
  var tracer = Tracer {}, chained = List<Signal>()
  for filter in parsed {
    // Labeled links take a filter's first pads, and those from the chain take the rest.
    var inputs = List<Signal>()
    for label in filter.input_labels { inputs.push(tracer.read(label)) }
    outputs = @outputs_of(filter, inputs + chained)
    for pad, label in filter.output_labels { tracer.write(label, outputs[pad]) }
    chained = copy outputs[filter.output_labels.size..]
    expect filter.is_continued == not chained.is_empty()
  }

  expect built.outputs.size == @outputs.size
  for at, output in built.outputs {
    signal = if output.selector.strip_prefix("[") is some(label) {
      some(tracer.read(label.trim_suffix("]")))
    } else {
      track_signal(output.selector)
    }

    expect signal == @outputs[at] and output.kind == @outputs[at].kind
    expect output.name == "output {at}"
  }

  expect tracer.open.is_empty()
  @check_nothing_is_wasted(parsed)
  @check_input_mappings(built)
}

fn Network.used_signals(self) -> List<Signal> {
  @filters.values().flat_map(filter => filter.inputs) + @outputs
}

fn Network.check_nothing_is_wasted(self, parsed: [ParsedFilter]) {
  names = parsed.map(filter => filter.name).filter(name => @filters.has(name))
  expect names.sorted() == @filters.keys().sorted()

  // There's one sink for each unused output, and so none on a splitter's spare branch.
  used = Set.of(@used_signals().map(signal => signal.source))
  unused = @streams.count(((_, signal)) => signal.source.has('#') and not used.has(signal.source))
  expect parsed.count(filter => filter.name.ends_with("nullsink")) == unused

  // No label stands where a comma would do.
  sole_outputs = parsed.map(filter => filter.output_labels).filter(labels => labels.size == 1)
  expect not parsed.any(filter => sole_outputs.has(filter.input_labels))
}

fn Network.check_input_mappings(self, built: Built) {
  sources = @used_signals().map(signal => signal.source)
  expect built.inputs.size == @streams.count(((_, signal)) => signal.source.ends_with(":v:0"))
  for at, input in built.inputs {
    expect input.name == "input {at}"
    tracks: List<Text> = ["{at}:v:0", "{at}:a:0", "{at}:a:1"]
    expect input.tracks.map(track => track.specifier) == tracks.filter(track => sources.has(track))
  }
}

test "the text describes the network that was declared" (actions: List<Action>) {
  var network = Network {}
  network.perform(:add_input)
  for action in actions { network.perform(action) }
  network.check()
}

test "so does the text of a large network with long runs" {
  var rng = random.new(each(0..10)), network = Network {}
  network.perform(:add_input)
  for _ in 0..300 {
    var picks = List<u8>(), kinds = List<Kind>()
    for _ in 0..pad_count(edit rng) {
      picks.push(if rng.below(3) == 0 { u8(rng.below(20)) } else { 0 })
    }

    for _ in 0..pad_count(edit rng) { kinds.push(Kind.all[rng.below(2)]) }
    network.perform(match rng.below(20) {
      0 => :add_input
      1 | 2 => :add_output(u8(rng.below(5)))
      else => :connect(picks, kinds)
    })
  }

  network.check()
}

fn pad_count(edit rng: random.Rng) -> Int {
  if rng.below(3) == 0 { rng.below(4) } else { 1 }
}
