// Builds a declared graph into its text and mappings.

part of graph

// Returns the graph's text and mappings. The graph can be added to afterward, and built again.
pub fn Graph.build(self) -> Built {
  // Inputs and outputs keep their declared order.
  claim result.inputs.map(input => input.name) == @input_names()
  claim result.outputs.size == @outputs.size and every at, output in @outputs {
    result.outputs[at].name == output.name and result.outputs[at].kind == output.stream.kind
  }

  // Each input and file has its own options, and each file its own outputs, with theirs.
  claim every at, input in @inputs { options_of(result, at) == input.options }
  claim result.files.size == @files.size
    and every at, file in @files { lists_file(result.files[at], file, result.outputs) }

  claim has_valid_names(result)

  // Both forms of the arguments have one -map for each output, and no others.
  claim every path: List<u8>? {
    every selector: List<u8> {
      count_maps(items_of(result, path), selector)
        == result.outputs.count(output => output.selector == selector)
    }
  } by {
    streams_are_in_place(@files, result.files, result.outputs)
    in_place_are_listed(result)
    outputs_are_mapped_once(result, path, selector)
  }

  // Whatever a file takes from the text, it encodes.
  claim every file in result.files {
    every output in file.outputs {
      read_specifier(output.mapping.selector) is not none
        or not is_copied(file.options, output.options)
    }
  }

  // Each input lists just the tracks of its own that are used, under their own specifiers.
  claim @lists_tracks(result.inputs)

  // Each label in the text is produced once, and consumed once by a filter or by an output.
  claim every label: List<u8> {
    uses_once(result.text, label, maps_of(result.outputs, label))
  }

  // The text has the graph's filters and connections, and nothing else but splitters and sinks.
  spec chosen = label_exits(@exit_names())
  claim any wired: Wiring {
    wired.is_sound()
      and wired.implements(@nodes, exit_streams(@outputs))
      and spells(result.text, wired, chosen)
  }

  // Each output's selector leads to its stream.
  claim every at, output in @outputs {
    selects(
      result.outputs[at].selector,
      output.stream,
      chosen.get(exit_streams(@outputs[..at]).size),
    )
  }

  // A filter's output is labeled by its name or its number, as the rule says.
  claim every at, output in @outputs {
    if output.stream.source is :pad(_, _) { @follows_label_rule(result.outputs[at].selector, at) }
  } by {
    label_follows_rule(self, result.outputs[at].selector, at, chosen)
  }

  exit_labels = label_exits(@exit_names())

  // A track that goes out unfiltered stays out of the graph, so that FFmpeg can copy it without
  // encoding it again.
  var exits = List<StreamId>(), outputs = List<OutputMapping>()
  for done, output in @outputs {
    invariant exits == exit_streams(@outputs[..done])
    invariant every label: List<u8> {
      maps_of(outputs, label) == exits_named(label, exit_labels[..exits.size])
    }

    invariant outputs.size == done and every at, earlier in @outputs[..done] {
      selects(
        outputs[at].selector,
        earlier.stream,
        exit_labels.get(exit_streams(@outputs[..at]).size),
      )
    }

    selector = match output.stream.source {
      :track(input, track) => track_specifier(input, output.stream.kind, track)
      :pad(_, _) => {
        exits.push(output.stream)
        Label.exit(exit_labels[exits.size - 1]).notation()
      }
    }

    outputs.push(OutputMapping { name: output.name, kind: output.stream.kind, selector })
  }

  files = @files.map(file => file.mapping(outputs))
  Built {
    text: notation.write(wiring.wire(@nodes, exits), exit_labels),
    inputs: @input_mappings(),
    outputs,
    input_options: @input_options(),
    files,
  }
}

// A file's streams all have its name, so they go by their numbers, like an output with no name.
fn Graph.exit_names(self) -> List<ExitName> {
  claim result == @names_of_exits(@outputs.size)

  in_files = @mark_outputs_in_files()
  var names = List<ExitName>()
  for at, output in @outputs {
    invariant names == @names_of_exits(at)

    if output.stream.source is :track(_, _) { continue }
    names.push(if in_files[at] or output.name.is_empty() { :numbered } else { :named(output.name) })
  }

  names
}

// Says for each output whether it's one of a file's streams.
fn Graph.mark_outputs_in_files(self) -> List<Bool> {
  claim result.size == @outputs.size
    and every at, is_marked in result { is_marked == is_in_file(@files, at) }

  var marks = List.filled(@outputs.size, false)
  for file in @files {
    for at in 0..file.stream_options.size { marks[file.first_output + at] = true }
  }

  marks
}

fn OutputFile.mapping(self, outputs: [OutputMapping]) -> FileMapping {
  proved require @end() <= outputs.size

  claim lists_file(result, self, outputs)

  FileMapping {
    name: @name,
    options: @options,
    outputs: List.filled_by(@stream_options.size, at => FileOutput {
      position: @first_output + at,
      mapping: outputs[@first_output + at],
      options: @stream_options[at],
    }),
  }
}

fn Graph.input_options(self) -> List<List<CommandOption>> {
  if @inputs.all(input => input.options.is_empty()) { return [] }
  @inputs.map(input => input.options)
}

fn Graph.input_mappings(self) -> List<InputMapping> {
  claim result.map(input => input.name) == @input_names() and @lists_tracks(result)

  var used = Set<StreamId>()
  for node in @nodes { used.extend(node.inputs) }
  for output in @outputs { used.add(output.stream) }

  var inputs = @inputs.map(input => InputMapping { name: input.name, tracks: [] })
  prove every stream: StreamId { used.has(stream) == @uses(stream) }
  for stream in used {
    invariant inputs.map(input => input.name) == @input_names() and are_specified(inputs)
    invariant every other: StreamId {
      listings(inputs, other)
        == Int(other.source is :track(_, _) and used.has(other) and not _rest.has(other))
    }

    :track(input, number) = stream.source else continue
    specifier = track_specifier(input, stream.kind, number)
    inputs[input].tracks.push(Track { kind: stream.kind, number, specifier })
  }

  for edit input in inputs {
    input.tracks.sort_by(track => (track.kind == :audio, track.number))
  }

  inputs
}

spec fn Graph.input_names(self) -> List<Text> { @inputs.map(input => input.name) }

spec fn lists_file(mapping: FileMapping, file: OutputFile, outputs: [OutputMapping]) -> Bool {
  mapping.name == file.name
    and mapping.options == file.options
    and mapping.outputs.size == file.stream_options.size
    and every at, output in mapping.outputs {
      output.position == file.first_output + at
        and outputs.get(output.position) == output.mapping
        and output.options == file.stream_options[at]
    }
}

spec fn Graph.uses(self, stream: StreamId) -> Bool {
  @nodes.any(node => node.inputs.has(stream)) or @outputs.any(output => output.stream == stream)
}

spec fn Graph.lists_tracks(self, inputs: [InputMapping]) -> Bool {
  are_specified(inputs) and every stream: StreamId {
    listings(inputs, stream) == Int(stream.source is :track(_, _) and @uses(stream))
  }
}

spec fn are_specified(inputs: [InputMapping]) -> Bool {
  every input, mapping in inputs {
    every track in mapping.tracks {
      read_specifier(track.specifier) == Specifier { input, kind: track.kind, track: track.number }
    }
  }
}

spec fn listings(inputs: [InputMapping], stream: StreamId) -> Int {
  :track(input, number) = stream.source else return 0
  mapping = inputs.get(input) else return 0
  mapping.tracks.count(track => track.kind == stream.kind and track.number == number)
}

// The streams of the outputs that come from filters, and so leave through the text.
spec fn exit_streams(outputs: [Output]) -> List<StreamId> {
  outputs.map(output => output.stream).filter(stream => stream.source is :pad(_, _))
}

// What the exits among the first `count` outputs go by.
spec fn Graph.names_of_exits(self, count: Int) -> List<ExitName> {
  claim if 0 <= count <= @outputs.size { result.size == exit_streams(@outputs[..count]).size }

  output = @outputs.get(count - 1) else return []
  earlier = @names_of_exits(count - 1)
  if output.stream.source is :track(_, _) { return earlier }
  if is_in_file(@files, count - 1) or output.name.is_empty() { return earlier + [:numbered] }
  earlier + [:named(output.name)]
}

spec fn is_in_file(files: [OutputFile], at: Int) -> Bool {
  files.any(file => file.first_output <= at < file.end())
}

// A track is selected by its specifier, and a filter's stream by its exit's label.
spec fn selects(selector: [u8], stream: StreamId, label: ExitLabel?) -> Bool {
  match stream.source {
    :track(input, track) => read_specifier(selector)
      == Specifier { input, kind: stream.kind, track }
    :pad(_, _) => label is some(chosen) and selector == "[" + chosen.text + "]"
  }
}

// A file's stream, or an output with no name, goes by its number. Any other goes by its name, which
// has a suffix just if another output has a better right to that label.
spec fn Graph.follows_label_rule(self, selector: [u8], at: Int) -> Bool {
  output = @outputs.get(at) else return false
  number = exit_streams(@outputs[..at]).size
  if is_in_file(@files, at) or output.name.is_empty() {
    return selector == "[out" + signed_decimal(number) + "]"
  }

  selector.size >= 2
    and selector.starts_with("[" + spelling(output.name))
    and suits(selector[1..selector.size - 1], @names_of_exits(@outputs.size), number)
}

spec fn maps_of(outputs: [OutputMapping], label: [u8]) -> Int {
  outputs.count(output => output.selector == "[" + label + "]")
}
