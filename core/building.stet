// Builds a declared graph into its text and mappings.

part of graph

// Returns the graph's text and mappings. The graph can be added to afterward, and built again.
pub fn Graph.build(self) -> Built {
  // Inputs and outputs keep their declared order.
  claim result.inputs.map(input => input.name) == @input_names()
  claim result.outputs.size == @outputs.size and every at, output in @outputs {
    result.outputs[at].name == output.name and result.outputs[at].kind == output.stream.kind
  }

  // Each input and file has its own options, and each file its own outputs, with theirs.
  claim every at, input in @inputs { options_of(result, at) == input.options }
  claim result.files.size == @files.size
    and every at, file in @files { lists_file(result.files[at], file, result.outputs) }

  claim has_valid_names(result)

  // Both forms of the arguments have one -map for each output, and no others.
  claim every path: List<u8>? {
    every selector: List<u8> {
      count_maps(items_of(result, path), selector)
        == result.outputs.count(output => output.selector == selector)
    }
  } by {
    streams_are_in_place(@files, result.files, result.outputs)
    in_place_are_listed(result)
    outputs_are_mapped_once(result, path, selector)
  }

  // Whatever a file takes from the text, it encodes.
  claim every file in result.files {
    every output in file.outputs {
      read_specifier(output.mapping.selector) is not none
        or not is_copied(file.options, output.options)
    }
  }

  // Each input lists just the tracks of its own that are used, under their own specifiers.
  claim @lists_tracks(result.inputs)

  // Each label in the text is produced once, and consumed once by a filter or by an output.
  claim every label: List<u8> {
    uses_once(result.text, label, maps_of(result.outputs, label))
  }

  // The text has the graph's filters and connections, and nothing else but splitters and sinks.
  spec chosen = @exit_labels()
  claim any wired: Wiring {
    wired.is_sound()
      and wired.implements(@nodes, exit_streams(@outputs))
      and spells(result.text, wired, chosen)
  }

  // Each output's selector leads to its stream.
  claim every at, output in @outputs {
    selects(
      result.outputs[at].selector,
      output.stream,
      chosen.get(exit_streams(@outputs[..at]).size),
    )
  }

  // A filter's output is labeled by its name or its number, as the rule says.
  claim every at, output in @outputs {
    if output.stream.source is :pad(_, _) {
      follows_label_rule(result.outputs[at].selector, @outputs, at)
    }
  } by {
    label_follows_rule(result.outputs[at].selector, @outputs, at, chosen)
  }

  exit_labels = @exit_labels()

  // A track that goes out unfiltered stays out of the graph, so that FFmpeg can copy it without
  // encoding it again.
  var exits = List<StreamId>(), outputs = List<OutputMapping>()
  for done, output in @outputs {
    invariant exits == exit_streams(@outputs[..done])
    invariant every label: List<u8> {
      maps_of(outputs, label) == exits_named(label, exit_labels[..exits.size])
    }

    invariant outputs.size == done and every at, earlier in @outputs[..done] {
      selects(
        outputs[at].selector,
        earlier.stream,
        exit_labels.get(exit_streams(@outputs[..at]).size),
      )
    }

    selector = match output.stream.source {
      :track(input, track) => track_specifier(input, output.stream.kind, track)
      :pad(_, _) => {
        exits.push(output.stream)
        Label.exit(exit_labels[exits.size - 1]).notation()
      }
    }

    outputs.push(OutputMapping { name: output.name, kind: output.stream.kind, selector })
  }

  files = @files.map(file => file.mapping(outputs))
  Built {
    text: notation.write(wiring.wire(@nodes, exits), exit_labels),
    inputs: @input_mappings(),
    outputs,
    input_options: @input_options(),
    files,
  }
}

// A file's streams all have its name, so they go by their numbers, like an output with no name.
fn Graph.exit_labels(self) -> List<ExitLabel> {
  claim result.size == exit_streams(@outputs).size and are_distinct(result)
  claim every at, label in result { suits(label.text, exit_names(@outputs), at) }

  filtered = @outputs.filter(output => output.stream.source is :pad(_, _))
  label_exits(filtered.map(output => if output.is_in_file { "" } else { output.name }))
}

fn OutputFile.mapping(self, outputs: [OutputMapping]) -> FileMapping {
  proved require @end() <= outputs.size

  claim lists_file(result, self, outputs)

  FileMapping {
    name: @name,
    options: @options,
    outputs: List.filled_by(@stream_options.size, at => FileOutput {
      position: @first_output + at,
      mapping: outputs[@first_output + at],
      options: @stream_options[at],
    }),
  }
}

fn Graph.input_options(self) -> List<List<CommandOption>> {
  if @inputs.all(input => input.options.is_empty()) { return [] }
  @inputs.map(input => input.options)
}

fn Graph.input_mappings(self) -> List<InputMapping> {
  claim result.map(input => input.name) == @input_names() and @lists_tracks(result)

  var used = Set<StreamId>()
  for node in @nodes { used.extend(node.inputs) }
  for output in @outputs { used.add(output.stream) }

  var inputs = @inputs.map(input => InputMapping { name: input.name, tracks: [] })
  prove every stream: StreamId { used.has(stream) == @uses(stream) }
  for stream in used {
    invariant inputs.map(input => input.name) == @input_names() and are_specified(inputs)
    invariant every other: StreamId {
      listings(inputs, other)
        == Int(other.source is :track(_, _) and used.has(other) and not _rest.has(other))
    }

    :track(input, number) = stream.source else continue
    specifier = track_specifier(input, stream.kind, number)
    inputs[input].tracks.push(Track { kind: stream.kind, number, specifier })
  }

  for edit input in inputs {
    input.tracks.sort_by(track => (track.kind == :audio, track.number))
  }

  inputs
}

spec fn Graph.input_names(self) -> List<Text> { @inputs.map(input => input.name) }

spec fn lists_file(mapping: FileMapping, file: OutputFile, outputs: [OutputMapping]) -> Bool {
  mapping.name == file.name
    and mapping.options == file.options
    and mapping.outputs.size == file.stream_options.size
    and every at, output in mapping.outputs {
      output.position == file.first_output + at
        and outputs.get(output.position) == output.mapping
        and output.options == file.stream_options[at]
    }
}

spec fn Graph.uses(self, stream: StreamId) -> Bool {
  @nodes.any(node => node.inputs.has(stream)) or @outputs.any(output => output.stream == stream)
}

spec fn Graph.lists_tracks(self, inputs: [InputMapping]) -> Bool {
  are_specified(inputs) and every stream: StreamId {
    listings(inputs, stream) == Int(stream.source is :track(_, _) and @uses(stream))
  }
}

spec fn are_specified(inputs: [InputMapping]) -> Bool {
  every input, mapping in inputs {
    every track in mapping.tracks {
      read_specifier(track.specifier) == Specifier { input, kind: track.kind, track: track.number }
    }
  }
}

spec fn listings(inputs: [InputMapping], stream: StreamId) -> Int {
  :track(input, number) = stream.source else return 0
  mapping = inputs.get(input) else return 0
  mapping.tracks.count(track => track.kind == stream.kind and track.number == number)
}

// The streams of the outputs that come from filters, and so leave through the text.
spec fn exit_streams(outputs: [Output]) -> List<StreamId> {
  outputs.map(output => output.stream).filter(stream => stream.source is :pad(_, _))
}

// The names that those outputs may be labeled by.
spec fn exit_names(outputs: [Output]) -> List<Text> {
  outputs
    .filter(output => output.stream.source is :pad(_, _))
    .map(output => if output.is_in_file { "" } else { output.name })
}

// A track is selected by its specifier, and a filter's stream by its exit's label.
spec fn selects(selector: [u8], stream: StreamId, label: ExitLabel?) -> Bool {
  match stream.source {
    :track(input, track) => read_specifier(selector)
      == Specifier { input, kind: stream.kind, track }
    :pad(_, _) => label is some(chosen) and selector == "[" + chosen.text + "]"
  }
}

// A file's stream, or an output with no name, goes by its number. Any other goes by its name, which
// has a suffix just if another output has a better right to that label.
spec fn follows_label_rule(selector: [u8], outputs: [Output], at: Int) -> Bool {
  output = outputs.get(at) else return false
  number = exit_streams(outputs[..at]).size
  if output.is_in_file or output.name.is_empty() {
    return selector == "[out" + signed_decimal(number) + "]"
  }

  selector.size >= 2
    and selector.starts_with("[" + spelling(output.name))
    and suits(selector[1..selector.size - 1], exit_names(outputs), number)
}

spec fn maps_of(outputs: [OutputMapping], label: [u8]) -> Int {
  outputs.count(output => output.selector == "[" + label + "]")
}
