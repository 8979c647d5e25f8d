// Builds a declared graph into its text and mappings.

part of graph

// Returns the graph's text and mappings. The graph can be added to afterward, and built again.
pub fn Graph.build(self) -> Built {
  claim @lists_inputs(result)
  claim @lists_outputs(result.outputs)
  claim @lists_files(result)
  claim @is_wired_in(result, label_exits(@exit_names()))
  claim uses_each_label_once(result)
  claim never_copies_from_text(result) by { only_tracks_are_copied(self, result) }
  claim is_fit_for_arguments(result) by { built_is_fit(self, result) }

  exit_labels = label_exits(@exit_names())
  outputs = @output_mappings(exit_labels)
  files = @files.map(file => file.mapping(outputs))
  Built {
    text: notation.write(wiring.wire(@nodes, @exits()), exit_labels),
    inputs: @input_mappings(),
    outputs,
    input_options: @input_options(),
    files,
  }
}

// Returns the streams that leave through the text. A track that goes out unfiltered stays out of
// it, so that FFmpeg can copy the track without encoding it again.
fn Graph.exits(self) -> List<StreamId> {
  claim result == exit_streams(@outputs)

  var exits = List<StreamId>()
  for output in @outputs {
    if output.stream.source is :pad(_, _) { exits.push(output.stream) }
  }

  exits
}

// A file's streams all have its name, so they go by their numbers, like an output with no name.
fn Graph.exit_names(self) -> List<ExitName> {
  claim result == @names_of_exits(@outputs.size)

  in_files = @mark_outputs_in_files()
  var names = List<ExitName>()
  for at, output in @outputs {
    if output.stream.source is :track(_, _) { continue }
    names.push(if in_files[at] or output.name.is_empty() { :numbered } else { :named(output.name) })
  }

  names
}

// Says for each output whether it's one of a file's streams.
fn Graph.mark_outputs_in_files(self) -> List<Bool> {
  claim result.size == @outputs.size
    and every at, is_marked in result { is_marked == is_in_file(@files, at) }

  var marks = List.filled(@outputs.size, false)
  for file in @files {
    for at in 0..file.stream_options.size { marks[file.first_output + at] = true }
  }

  marks
}

fn Graph.output_mappings(self, exit_labels: [ExitLabel]) -> List<OutputMapping> {
  proved require exit_labels.size == exit_streams(@outputs).size
  proved require every at, label in exit_labels {
    suits(label.text, @names_of_exits(@outputs.size), at)
  }

  claim select_their_streams(result, @outputs, exit_labels)
  claim every label: List<u8> { maps_of(result, label) == exits_named(label, exit_labels) }
  claim @lists_outputs(result) by { labels_follow_rule(self, result, exit_labels) }

  var mappings = List<OutputMapping>(), exit_count: Size = 0
  for done, output in @outputs {
    invariant exit_count == exit_streams(@outputs[..done]).size
    invariant every label: List<u8> {
      maps_of(mappings, label) == exits_named(label, exit_labels[..exit_count])
    }

    selector = match output.stream.source {
      :track(input, track) => track_specifier(input, output.stream.kind, track)
      :pad(_, _) => {
        exit_count += 1
        Label.exit(exit_labels[exit_count - 1]).notation()
      }
    }

    mappings.push(OutputMapping { name: output.name, kind: output.stream.kind, selector })
  }

  mappings
}

fn OutputFile.mapping(self, outputs: [OutputMapping]) -> FileMapping {
  proved require @end() <= outputs.size

  claim lists_file(result, self, outputs)

  FileMapping {
    name: @name,
    options: @options,
    outputs: List.filled_by(@stream_options.size, at => FileOutput {
      position: @first_output + at,
      mapping: outputs[@first_output + at],
      options: @stream_options[at],
    }),
  }
}

fn Graph.input_options(self) -> List<List<CommandOption>> {
  if @inputs.all(input => input.options.is_empty()) { return [] }
  @inputs.map(input => input.options)
}

fn Graph.input_mappings(self) -> List<InputMapping> {
  claim result.map(input => input.name) == @input_names() and @lists_tracks(result)

  var used = Set<StreamId>()
  for node in @nodes { used.extend(node.inputs) }
  for output in @outputs { used.add(output.stream) }

  var inputs = @inputs.map(input => InputMapping { name: input.name, tracks: [] })
  prove every stream: StreamId { used.has(stream) == @uses(stream) }
  for stream in used {
    invariant inputs.map(input => input.name) == @input_names() and are_specified(inputs)
    invariant every other: StreamId {
      listings(inputs, other)
        == Int(other.source is :track(_, _) and used.has(other) and not _rest.has(other))
    }

    :track(input, number) = stream.source else continue
    specifier = track_specifier(input, stream.kind, number)
    inputs[input].tracks.push(Track { kind: stream.kind, number, specifier })
  }

  for edit input in inputs {
    input.tracks.sort_by(track => (track.kind == :audio, track.number))
  }

  inputs
}

// What `build` claims of its result.

// The inputs keep their declared order. Each has its own options, and lists just the tracks of its
// own that are used, under their own specifiers.
spec fn Graph.lists_inputs(self, built: Built) -> Bool {
  built.inputs.map(input => input.name) == @input_names()
    and (every at, input in @inputs { options_of(built, at) == input.options })
    and @lists_tracks(built.inputs)
}

// The outputs keep their declared order. One from a filter is labeled as the rule says.
spec fn Graph.lists_outputs(self, mappings: [OutputMapping]) -> Bool {
  mappings.size == @outputs.size and every at, output in @outputs {
    mappings[at].name == output.name
      and mappings[at].kind == output.stream.kind
      and if output.stream.source is :pad(_, _) { @follows_label_rule(mappings[at].selector, at) }
  }
}

// The files keep their declared order. Each has its own options, and its own streams with theirs.
spec fn Graph.lists_files(self, built: Built) -> Bool {
  built.files.size == @files.size
    and every at, file in @files { lists_file(built.files[at], file, built.outputs) }
}

// The text has the graph's filters and connections, and nothing else but splitters and sinks. Each
// output's selector leads to its stream.
spec fn Graph.is_wired_in(self, built: Built, exit_labels: [ExitLabel]) -> Bool {
  select_their_streams(built.outputs, @outputs, exit_labels) and any wired: Wiring {
    wired.is_sound()
      and wired.implements(@nodes, exit_streams(@outputs))
      and spells(built.text, wired, exit_labels)
  }
}

// Each label in the text is produced once, and consumed once by a filter or by an output.
spec fn uses_each_label_once(built: Built) -> Bool {
  every label: List<u8> { uses_once(built.text, label, maps_of(built.outputs, label)) }
}

// Whatever a file takes from the text, it encodes.
spec fn never_copies_from_text(built: Built) -> Bool {
  every file in built.files {
    every stream in file.outputs {
      read_specifier(stream.mapping.selector) is not none
        or not is_copied(file.options, stream.options)
    }
  }
}

// The result meets both conditions in `is_written_as`. So its arguments read back, and in both
// forms have one -map for each output, and no others.
spec fn is_fit_for_arguments(built: Built) -> Bool {
  has_valid_names(built)
    and lists_files_streams(built)
    and every path: List<u8>? { maps_each_output_once(built, path) }
}

// The smaller terms that those claims and the helpers' use.

spec fn Graph.input_names(self) -> List<Text> { @inputs.map(input => input.name) }

spec fn lists_file(mapping: FileMapping, file: OutputFile, outputs: [OutputMapping]) -> Bool {
  mapping.name == file.name
    and mapping.options == file.options
    and mapping.outputs.size == file.stream_options.size
    and every at, stream in mapping.outputs {
      stream.position == file.first_output + at
        and outputs.get(stream.position) == stream.mapping
        and stream.options == file.stream_options[at]
    }
}

spec fn Graph.uses(self, stream: StreamId) -> Bool {
  @nodes.any(node => node.inputs.has(stream)) or @outputs.any(output => output.stream == stream)
}

spec fn Graph.lists_tracks(self, inputs: [InputMapping]) -> Bool {
  are_specified(inputs) and every stream: StreamId {
    listings(inputs, stream) == Int(stream.source is :track(_, _) and @uses(stream))
  }
}

spec fn are_specified(inputs: [InputMapping]) -> Bool {
  every input, mapping in inputs {
    every track in mapping.tracks {
      read_specifier(track.specifier) == Specifier { input, kind: track.kind, track: track.number }
    }
  }
}

spec fn listings(inputs: [InputMapping], stream: StreamId) -> Int {
  :track(input, number) = stream.source else return 0
  mapping = inputs.get(input) else return 0
  mapping.tracks.count(track => track.kind == stream.kind and track.number == number)
}

// The streams of the outputs that come from filters, and so leave through the text.
spec fn exit_streams(outputs: [Output]) -> List<StreamId> {
  outputs.map(output => output.stream).filter(stream => stream.source is :pad(_, _))
}

// What the exits among the first `count` outputs go by.
spec fn Graph.names_of_exits(self, count: Int) -> List<ExitName> {
  claim if 0 <= count <= @outputs.size { result.size == exit_streams(@outputs[..count]).size }

  output = @outputs.get(count - 1) else return []
  earlier = @names_of_exits(count - 1)
  if output.stream.source is :track(_, _) { return earlier }
  if is_in_file(@files, count - 1) or output.name.is_empty() { return earlier + [:numbered] }
  earlier + [:named(output.name)]
}

spec fn is_in_file(files: [OutputFile], at: Int) -> Bool {
  files.any(file => file.first_output <= at < file.end())
}

spec fn select_their_streams(
  mappings: [OutputMapping],
  outputs: [Output],
  exit_labels: [ExitLabel],
) -> Bool {
  mappings.size == outputs.size and every at, output in outputs {
    selects(mappings[at].selector, output.stream, exit_labels.get(exit_streams(outputs[..at]).size))
  }
}

// A track is selected by its specifier, and a filter's stream by its exit's label.
spec fn selects(selector: [u8], stream: StreamId, exit_label: ExitLabel?) -> Bool {
  match stream.source {
    :track(input, track) => read_specifier(selector)
      == Specifier { input, kind: stream.kind, track }
    :pad(_, _) => exit_label is some(label) and selector == "[" + label.text + "]"
  }
}

// A file's stream, or an output with no name, goes by its number. Any other goes by its name, which
// has a suffix just if another output has a better right to that label.
spec fn Graph.follows_label_rule(self, selector: [u8], at: Int) -> Bool {
  output = @outputs.get(at) else return false
  number = exit_streams(@outputs[..at]).size
  if is_in_file(@files, at) or output.name.is_empty() {
    return selector == "[out" + signed_decimal(number) + "]"
  }

  selector.size >= 2
    and selector.starts_with("[" + spelling(output.name))
    and suits(selector[1..selector.size - 1], @names_of_exits(@outputs.size), number)
}

spec fn maps_of(outputs: [OutputMapping], label: [u8]) -> Int {
  outputs.count(output => output.selector == "[" + label + "]")
}
