// A network of filters, as its caller puts it together.

import ./argument_items {
  count_maps, has_valid_names, items_of, options_of, outputs_are_mapped_once,
}
import ./built { Built, FileMapping, FileOutput, InputMapping, OutputMapping, Track }
import ./command_options { CommandOption }
import ./exit_labels { ExitLabel, are_distinct, label_exits, spelling, suits }
import ./filter { Filter }
import ./labels { Label, track_specifier }
import ./network { ConnectError, Fingerprint, Input, Node, Stream, StreamId, file_fingerprint }
import ./notation { exits_named, spells, uses_once }
import ./output_files {
  FileStream, OutputFileError, find_filtered_copy, is_copied, is_file_name, is_filtered_copy,
  is_valid_file_name, standard_output,
}
import ./placement {
  are_in_place, have_own_positions, in_place_are_listed, lists_files_streams, streams_of,
}
import ./reading { Specifier, read_specifier }
import ./wiring { Wiring }

// A filter can only be given streams that exist already, and gets all its inputs at once. So a
// graph never has a cycle or an unconnected input.
pub type Graph {
  inputs: List<InputFile>,
  nodes: List<Node>,
  outputs: List<Output>,
  files: List<OutputFile>,
  file_names: Set<Text>,
}
  // Every stream that's used has a source in this graph, which writes that kind of stream.
  claim every node in @nodes {
    every stream in node.inputs { has_stream(@inputs.size, @nodes, stream) }
  }
  claim every output in @outputs { has_stream(@inputs.size, @nodes, output.stream) }

  // Each output file has a name that can't be taken for an option, and some of the outputs.
  claim every file in @files {
    is_valid_file_name(file.name) and file.first_output < file.end() <= @outputs.size
  }

  // No output is in two files, and no file overwrites another.
  claim every at, file in @files {
    every earlier in 0..at {
      @files[earlier].end() <= file.first_output
        and (@files[earlier].name != file.name or file.name == "-")
    }
  }
  claim every name: Text {
    @file_names.has(name) == @files.any(file => file.name == name)
  }

  // No file copies a stream that comes from a filter.
  claim every file in @files {
    every at, options in file.stream_options {
      @outputs[file.first_output + at].stream.source is :track(_, _)
        or not is_copied(file.options, options)
    }
  }

  // A stream that the graph has can still be used after any call.
  claim every pub method {
    every stream: Stream {
      if (old self).has(stream) { @has(stream) }
    }
  }

data InputFile { name: Text, options: List<CommandOption>, fingerprint: Fingerprint }
data Output { name: Text, stream: StreamId, is_in_file: Bool }

// A file's streams are a run of the graph's outputs, with one list of options for each.
data OutputFile {
  name: Text,
  options: List<CommandOption>,
  first_output: Size,
  stream_options: List<List<CommandOption>>,
}

pub fn Graph.new() -> Graph {
  claim result.inputs.is_empty() and result.nodes.is_empty() and result.outputs.is_empty()
  claim result.files.is_empty()

  Graph { inputs: [], nodes: [], outputs: [], files: [], file_names: Set() }
}

// Declares the next input file. The name is usually its path, and never appears in the graph's
// text.
pub fn Graph.add_input(edit self, name: Str, options: [CommandOption] = []) -> Input {
  claim result.index == old @inputs.size and @inputs.size == result.index + 1
  claim (old @inputs).is_prefix_of(@inputs)
  claim @inputs[result.index].name == name and @inputs[result.index].options == options
  claim @nodes == old @nodes and @outputs == old @outputs and @files == old @files
  claim every track: Size { @has(result.video(track)) and @has(result.audio(track)) }

  fingerprint = file_fingerprint(name, options)
  @inputs.push(InputFile { name, options: copy options, fingerprint })
  Input { index: @inputs.size - 1, fingerprint }
}

// Adds a filter that reads these streams, one for each of its inputs, and returns its outputs.
pub fn Graph.connect(edit self, filter: Filter, inputs: [Stream]) -> List<Stream>
    fails ConnectError {
  // It's refused exactly when the streams don't fit the filter, or aren't in the graph.
  claim succeeds == (old self).can_connect(filter, inputs)
  claim if fails { identical(self, old self) }
  claim if succeeds { adds_node(old self, self, filter, inputs) }
  claim if succeeds {
    result.size == filter.outputs.size and every pad, stream in result {
      stream.kind == filter.outputs[pad] and stream.source == :pad(old @nodes.size, pad)
    }
  }

  claim if succeeds {
    every stream in result { @has(stream) }
  }

  if not inputs.all(stream => @has(stream)) { fail :unknown_stream }
  @nodes.push(Node(filter, inputs))
  @nodes[@nodes.size - 1].streams(@nodes.size - 1)
}

// The same as `connect`, for a filter that has exactly one output.
pub fn Graph.apply(edit self, filter: Filter, inputs: [Stream]) -> Stream fails ConnectError {
  claim succeeds == (filter.outputs.size == 1 and (old self).can_connect(filter, inputs))
  claim if fails { identical(self, old self) }
  claim if succeeds { adds_node(old self, self, filter, inputs) }
  claim if succeeds {
    [result.kind] == filter.outputs and result.source == :pad(old @nodes.size, 0) and @has(result)
  }

  if filter.outputs.size != 1 { fail :not_one_output(filter.name) }
  @connect(filter, inputs)[0]
}

// Declares the next output, which belongs to no file. If its stream comes from a filter, its label
// is made from the name.
pub fn Graph.add_output(edit self, name: Str, stream: Stream) fails ConnectError {
  claim succeeds == (old self).has(stream)
  claim @outputs
    == if succeeds {
      old @outputs + [Output { name, stream: stream.id(), is_in_file: false }]
    } else {
      old @outputs
    }

  claim @inputs == old @inputs and @nodes == old @nodes and @files == old @files

  if not @has(stream) { fail :unknown_stream }
  @outputs.push(Output { name, stream: stream.id(), is_in_file: false })
}

// Declares the next output file. Each of its streams becomes the graph's next output.
pub fn Graph.add_output_file(
  edit self,
  name: Str,
  streams: [FileStream],
  options: [CommandOption] = [],
) fails OutputFileError {
  claim succeeds == (old self).can_add_file(name, streams, options)
  claim if fails { identical(self, old self) }
  claim if succeeds { adds_file(old self, self, name, streams, options) }

  if not is_file_name(name) { fail :bad_name(name) }
  if name != standard_output and @file_names.has(name) { fail :duplicate_name(name) }
  if streams.is_empty() { fail :no_streams }
  if not streams.all(given => @has(given.stream)) { fail :unknown_stream }
  if find_filtered_copy(streams, options) is some(at) { fail :copied_from_filter(at) }

  @file_names.add(name)
  @files.push(OutputFile {
    name,
    options: copy options,
    first_output: @outputs.size,
    stream_options: streams.map(given => given.options),
  })

  @outputs.append(streams.map(given => Output {
    name,
    stream: given.stream.id(),
    is_in_file: true,
  }))
}

// Returns the graph's text and mappings. The graph can be added to afterward, and built again.
pub fn Graph.build(self) -> Built {
  // Inputs and outputs keep their declared order.
  claim result.inputs.map(input => input.name) == @input_names()
  claim result.outputs.size == @outputs.size and every at, output in @outputs {
    result.outputs[at].name == output.name and result.outputs[at].kind == output.stream.kind
  }

  // Each input and file has its own options, and each file its own outputs, with theirs.
  claim every at, input in @inputs { options_of(result, at) == input.options }
  claim result.files.size == @files.size
    and every at, file in @files { lists_file(result.files[at], file, result.outputs) }

  claim has_valid_names(result)

  // Both forms of the arguments have one -map for each output, and no others.
  claim every path: List<u8>? {
    every selector: List<u8> {
      count_maps(items_of(result, path), selector)
        == result.outputs.count(output => output.selector == selector)
    }
  } by {
    streams_are_in_place(@files, result.files, result.outputs)
    in_place_are_listed(result)
    outputs_are_mapped_once(result, path, selector)
  }

  // Whatever a file takes from the text, it encodes.
  claim every file in result.files {
    every output in file.outputs {
      read_specifier(output.mapping.selector) is not none
        or not is_copied(file.options, output.options)
    }
  }

  // Each input lists just the tracks of its own that are used, under their own specifiers.
  claim @lists_tracks(result.inputs)

  // Each label in the text is produced once, and consumed once by a filter or by an output.
  claim every label: List<u8> {
    uses_once(result.text, label, maps_of(result.outputs, label))
  }

  // The text has the graph's filters and connections, and nothing else but splitters and sinks.
  spec chosen = @exit_labels()
  claim any wired: Wiring {
    wired.is_sound()
      and wired.implements(@nodes, exit_streams(@outputs))
      and spells(result.text, wired, chosen)
  }

  // Each output's selector leads to its stream.
  claim every at, output in @outputs {
    selects(
      result.outputs[at].selector,
      output.stream,
      chosen.get(exit_streams(@outputs[..at]).size),
    )
  }

  // A filter's output is labeled by its name or its number, as the rule says.
  claim every at, output in @outputs {
    if output.stream.source is :pad(_, _) {
      follows_label_rule(result.outputs[at].selector, @outputs, at)
    }
  } by {
    label_follows_rule(result.outputs[at].selector, @outputs, at, chosen)
  }

  exit_labels = @exit_labels()

  // A track that goes out unfiltered stays out of the graph, so that FFmpeg can copy it without
  // encoding it again.
  var exits = List<StreamId>(), outputs = List<OutputMapping>()
  for done, output in @outputs {
    invariant exits == exit_streams(@outputs[..done])
    invariant every label: List<u8> {
      maps_of(outputs, label) == exits_named(label, exit_labels[..exits.size])
    }

    invariant outputs.size == done and every at, earlier in @outputs[..done] {
      selects(
        outputs[at].selector,
        earlier.stream,
        exit_labels.get(exit_streams(@outputs[..at]).size),
      )
    }

    selector = match output.stream.source {
      :track(input, track) => track_specifier(input, output.stream.kind, track)
      :pad(_, _) => {
        exits.push(output.stream)
        Label.exit(exit_labels[exits.size - 1]).notation()
      }
    }

    outputs.push(OutputMapping { name: output.name, kind: output.stream.kind, selector })
  }

  files = @files.map(file => file.mapping(outputs))
  Built {
    text: notation.write(wiring.wire(@nodes, exits), exit_labels),
    inputs: @input_mappings(),
    outputs,
    input_options: @input_options(),
    files,
  }
}

// A file's streams all have its name, so they go by their numbers, like an output with no name.
fn Graph.exit_labels(self) -> List<ExitLabel> {
  claim result.size == exit_streams(@outputs).size and are_distinct(result)
  claim every at, label in result { suits(label.text, exit_names(@outputs), at) }

  filtered = @outputs.filter(output => output.stream.source is :pad(_, _))
  label_exits(filtered.map(output => if output.is_in_file { "" } else { output.name }))
}

fn OutputFile.mapping(self, outputs: [OutputMapping]) -> FileMapping {
  proved require @end() <= outputs.size

  claim lists_file(result, self, outputs)

  FileMapping {
    name: @name,
    options: @options,
    outputs: List.filled_by(@stream_options.size, at => FileOutput {
      position: @first_output + at,
      mapping: outputs[@first_output + at],
      options: @stream_options[at],
    }),
  }
}

fn Graph.input_options(self) -> List<List<CommandOption>> {
  if @inputs.all(input => input.options.is_empty()) { return [] }
  @inputs.map(input => input.options)
}

fn Graph.input_mappings(self) -> List<InputMapping> {
  claim result.map(input => input.name) == @input_names() and @lists_tracks(result)

  var used = Set<StreamId>()
  for node in @nodes { used.extend(node.inputs) }
  for output in @outputs { used.add(output.stream) }

  var inputs = @inputs.map(input => InputMapping { name: input.name, tracks: [] })
  prove every stream: StreamId { used.has(stream) == @uses(stream) }
  for stream in used {
    invariant inputs.map(input => input.name) == @input_names() and are_specified(inputs)
    invariant every other: StreamId {
      listings(inputs, other)
        == Int(other.source is :track(_, _) and used.has(other) and not _rest.has(other))
    }

    :track(input, number) = stream.source else continue
    specifier = track_specifier(input, stream.kind, number)
    inputs[input].tracks.push(Track { kind: stream.kind, number, specifier })
  }

  for edit input in inputs {
    input.tracks.sort_by(track => (track.kind == :audio, track.number))
  }

  inputs
}

// Whether the graph has a stream in that place, which is made in the same way.
fn Graph.has(self, stream: Stream) -> Bool {
  if not has_stream(@inputs.size, @nodes, stream.id()) { return false }
  stream.fingerprint == match stream.source {
    :track(input, _) => @inputs[input].fingerprint
    :pad(node, _) => @nodes[node].fingerprint
  }
}

fn has_stream(input_count: Size, nodes: [Node], stream: StreamId) -> Bool {
  match stream.source {
    :track(input, _) => input < input_count
    :pad(node, pad) => node < nodes.size and nodes[node].filter.outputs.get(pad) == stream.kind
  }
}

spec fn Graph.input_names(self) -> List<Text> { @inputs.map(input => input.name) }

spec fn Graph.can_connect(self, filter: Filter, inputs: [Stream]) -> Bool {
  inputs.size == filter.inputs.size
    and every pad, stream in inputs { stream.kind == filter.inputs[pad] and @has(stream) }
}

// The graph has one more node, at its end, and is otherwise as it was.
spec fn adds_node(before: Graph, after: Graph, filter: Filter, inputs: [Stream]) -> Bool {
  after.inputs == before.inputs
    and after.outputs == before.outputs
    and after.files == before.files
    and after.nodes.size == before.nodes.size + 1
    and before.nodes.is_prefix_of(after.nodes)
    and after.nodes[before.nodes.size].filter == filter
    and after.nodes[before.nodes.size].inputs == inputs.map(stream => stream.id())
}

spec fn Graph.can_add_file(
  self,
  name: Str,
  streams: [FileStream],
  options: [CommandOption],
) -> Bool {
  is_valid_file_name(name)
    and (name == "-" or every file in @files { file.name != name })
    and streams.size > 0
    and every given in streams { @has(given.stream) and not is_filtered_copy(given, options) }
}

// The graph has one more file, whose streams are its newest outputs, and is otherwise as it was.
spec fn adds_file(
  before: Graph,
  after: Graph,
  name: Str,
  streams: [FileStream],
  options: [CommandOption],
) -> Bool {
  file = after.files.last() else return false
  after.inputs == before.inputs
    and after.nodes == before.nodes
    and after.files == before.files + [file]
    and after.outputs
      == before.outputs
        + streams.map(given => Output { name, stream: given.stream.id(), is_in_file: true })
    and file.name == name
    and file.options == options
    and file.first_output == before.outputs.size
    and file.stream_options == streams.map(given => given.options)
}

spec fn OutputFile.end(self) -> Int { @first_output + @stream_options.size }

spec fn lists_file(mapping: FileMapping, file: OutputFile, outputs: [OutputMapping]) -> Bool {
  mapping.name == file.name
    and mapping.options == file.options
    and mapping.outputs.size == file.stream_options.size
    and every at, output in mapping.outputs {
      output.position == file.first_output + at
        and outputs.get(output.position) == output.mapping
        and output.options == file.stream_options[at]
    }
}

spec fn Graph.uses(self, stream: StreamId) -> Bool {
  @nodes.any(node => node.inputs.has(stream)) or @outputs.any(output => output.stream == stream)
}

spec fn Graph.lists_tracks(self, inputs: [InputMapping]) -> Bool {
  are_specified(inputs) and every stream: StreamId {
    listings(inputs, stream) == Int(stream.source is :track(_, _) and @uses(stream))
  }
}

spec fn are_specified(inputs: [InputMapping]) -> Bool {
  every input, mapping in inputs {
    every track in mapping.tracks {
      read_specifier(track.specifier) == Specifier { input, kind: track.kind, track: track.number }
    }
  }
}

spec fn listings(inputs: [InputMapping], stream: StreamId) -> Int {
  :track(input, number) = stream.source else return 0
  mapping = inputs.get(input) else return 0
  mapping.tracks.count(track => track.kind == stream.kind and track.number == number)
}

// The streams of the outputs that come from filters, and so leave through the text.
spec fn exit_streams(outputs: [Output]) -> List<StreamId> {
  outputs.map(output => output.stream).filter(stream => stream.source is :pad(_, _))
}

// The names that those outputs may be labeled by.
spec fn exit_names(outputs: [Output]) -> List<Text> {
  outputs
    .filter(output => output.stream.source is :pad(_, _))
    .map(output => if output.is_in_file { "" } else { output.name })
}

// A track is selected by its specifier, and a filter's stream by its exit's label.
spec fn selects(selector: [u8], stream: StreamId, label: ExitLabel?) -> Bool {
  match stream.source {
    :track(input, track) => read_specifier(selector)
      == Specifier { input, kind: stream.kind, track }
    :pad(_, _) => label is some(chosen) and selector == "[" + chosen.text + "]"
  }
}

// A file's stream, or an output with no name, goes by its number. Any other goes by its name, which
// has a suffix just if another output has a better right to that label.
spec fn follows_label_rule(selector: [u8], outputs: [Output], at: Int) -> Bool {
  output = outputs.get(at) else return false
  number = exit_streams(outputs[..at]).size
  if output.is_in_file or output.name.is_empty() {
    return selector == "[out" + signed_decimal(number) + "]"
  }

  selector.size >= 2
    and selector.starts_with("[" + spelling(output.name))
    and suits(selector[1..selector.size - 1], exit_names(outputs), number)
}

spec fn maps_of(outputs: [OutputMapping], label: [u8]) -> Int {
  outputs.count(output => output.selector == "[" + label + "]")
}

// The files' runs of outputs don't overlap, so no output is listed twice.
proof fn streams_are_in_place(
  files: [OutputFile],
  mappings: [FileMapping],
  outputs: [OutputMapping],
) {
  require mappings.size == files.size,
    every at, file in files { lists_file(mappings[at], file, outputs) }
  require every at, file in files {
    every earlier in 0..at { files[earlier].end() <= file.first_output }
  }

  claim are_in_place(streams_of(mappings), outputs) and have_own_positions(streams_of(mappings))

  if files.last() is some(last) {
    spec earlier = mappings[..files.size - 1]
    spec own = mappings[files.size - 1].outputs
    streams_are_in_place(files[..files.size - 1], earlier, outputs)
    prove streams_of(mappings) == streams_of(earlier) + own
    prove every stream in streams_of(earlier) { stream.position < last.first_output }
  }
}

proof fn label_follows_rule(selector: [u8], outputs: [Output], at: Int, chosen: [ExitLabel]) {
  require 0 <= at < outputs.size and outputs[at].stream.source is :pad(_, _)
  require every number, label in chosen { suits(label.text, exit_names(outputs), number) }
  require selects(selector, outputs[at].stream, chosen.get(exit_streams(outputs[..at]).size))

  claim follows_label_rule(selector, outputs, at)

  spec output = outputs[at]
  spec number = exit_streams(outputs[..at]).size
  prove outputs == outputs[..at] + [output] + outputs[at + 1..]
  prove exit_names(outputs[..at]).size == number
}
