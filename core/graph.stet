// A network of filters, as its caller declares it. Building it is in building.stet.

import ./argument_items {
  has_valid_names, maps_each_output_once, options_of, outputs_are_mapped_once,
}
import ./built { Built, FileMapping, FileOutput, InputMapping, OutputMapping, Track }
import ./command_options { CommandOption }
import ./exit_naming { ExitLabel, ExitName, are_distinct, label_exits, spelling, suits }
import ./filter { Filter }
import ./labels { Label, track_specifier }
import ./network { ConnectError, Fingerprint, Input, Node, Stream, StreamId, file_fingerprint }
import ./notation { exits_named, spells, uses_once }
import ./output_files {
  FileStream, OutputFileError, find_filtered_copy, is_copied, is_file_name, is_filtered_copy,
  is_valid_file_name, standard_output,
}
import ./placement {
  are_in_place, have_own_positions, in_place_are_listed, lists_files_streams, streams_of,
}
import ./reading { Specifier, read_specifier }
import ./wiring { Wiring }

part building, proofs/building

// A filter can only be given streams that exist already, and gets all its inputs at once. So a
// graph never has a cycle or an unconnected input.
pub type Graph {
  inputs: List<InputFile>,
  nodes: List<Node>,
  outputs: List<Output>,
  files: List<OutputFile>,
  file_names: Set<Text>,
}
  // Every stream that's used has a source in this graph, which writes that kind of stream.
  claim every node in @nodes {
    every stream in node.inputs { has_stream(@inputs.size, @nodes, stream) }
  }
  claim every output in @outputs { has_stream(@inputs.size, @nodes, output.stream) }

  // Each output file has a name that can't be taken for an option, and some of the outputs.
  claim every file in @files {
    is_valid_file_name(file.name) and file.first_output < file.end() <= @outputs.size
  }

  // No output is in two files, and no file overwrites another.
  claim every at, file in @files {
    every earlier in 0..at {
      @files[earlier].end() <= file.first_output
        and (@files[earlier].name != file.name or file.name == "-")
    }
  }
  claim every name: Text {
    @file_names.has(name) == @files.any(file => file.name == name)
  }

  // No file copies a stream that comes from a filter.
  claim every file in @files {
    every at, options in file.stream_options {
      @outputs[file.first_output + at].stream.source is :track(_, _)
        or not is_copied(file.options, options)
    }
  }

  // A stream that the graph has can still be used after any call.
  claim every pub method {
    every stream: Stream {
      if (old self).has(stream) { @has(stream) }
    }
  }

data InputFile { name: Text, options: List<CommandOption>, fingerprint: Fingerprint }
data Output { name: Text, stream: StreamId }

// A file's streams are a run of the graph's outputs, with one list of options for each.
data OutputFile {
  name: Text,
  options: List<CommandOption>,
  first_output: Size,
  stream_options: List<List<CommandOption>>,
}

pub fn Graph.new() -> Graph {
  claim result.inputs.is_empty() and result.nodes.is_empty() and result.outputs.is_empty()
  claim result.files.is_empty()

  Graph { inputs: [], nodes: [], outputs: [], files: [], file_names: Set() }
}

// Declares the next input file. The name is usually its path, and never appears in the graph's
// text.
pub fn Graph.add_input(edit self, name: Str, options: [CommandOption] = []) -> Input {
  claim result.index == old @inputs.size and @inputs.size == result.index + 1
  claim (old @inputs).is_prefix_of(@inputs)
  claim @inputs[result.index].name == name and @inputs[result.index].options == options
  claim @nodes == old @nodes and @outputs == old @outputs and @files == old @files
  claim every track: Size { @has(result.video(track)) and @has(result.audio(track)) }

  fingerprint = file_fingerprint(name, options)
  @inputs.push(InputFile { name, options: copy options, fingerprint })
  Input { index: @inputs.size - 1, fingerprint }
}

// Adds a filter that reads these streams, one for each of its inputs, and returns its outputs.
pub fn Graph.connect(edit self, filter: Filter, inputs: [Stream]) -> List<Stream>
    fails ConnectError {
  // It's refused exactly when the streams don't fit the filter, or aren't in the graph.
  claim succeeds == (old self).can_connect(filter, inputs)
  claim if fails { identical(self, old self) }
  claim if succeeds { adds_node(old self, self, filter, inputs) }
  claim if succeeds {
    result.size == filter.outputs.size and every pad, stream in result {
      stream.kind == filter.outputs[pad] and stream.source == :pad(old @nodes.size, pad)
    }
  }

  claim if succeeds {
    every stream in result { @has(stream) }
  }

  if not inputs.all(stream => @has(stream)) { fail :unknown_stream }
  @nodes.push(Node(filter, inputs))
  @nodes[@nodes.size - 1].streams(@nodes.size - 1)
}

// The same as `connect`, for a filter that has exactly one output.
pub fn Graph.apply(edit self, filter: Filter, inputs: [Stream]) -> Stream fails ConnectError {
  claim succeeds == (filter.outputs.size == 1 and (old self).can_connect(filter, inputs))
  claim if fails { identical(self, old self) }
  claim if succeeds { adds_node(old self, self, filter, inputs) }
  claim if succeeds {
    [result.kind] == filter.outputs and result.source == :pad(old @nodes.size, 0) and @has(result)
  }

  if filter.outputs.size != 1 { fail :not_one_output(filter.name) }
  @connect(filter, inputs)[0]
}

// Declares the next output, which belongs to no file. If its stream comes from a filter, its label
// is made from the name.
pub fn Graph.add_output(edit self, name: Str, stream: Stream) fails ConnectError {
  claim succeeds == (old self).has(stream)
  claim @outputs
    == if succeeds { old @outputs + [Output { name, stream: stream.id() }] } else { old @outputs }

  claim @inputs == old @inputs and @nodes == old @nodes and @files == old @files

  if not @has(stream) { fail :unknown_stream }
  @outputs.push(Output { name, stream: stream.id() })
}

// Declares the next output file. Each of its streams becomes the graph's next output.
pub fn Graph.add_output_file(
  edit self,
  name: Str,
  streams: [FileStream],
  options: [CommandOption] = [],
) fails OutputFileError {
  claim succeeds == (old self).can_add_file(name, streams, options)
  claim if fails { identical(self, old self) }
  claim if succeeds { adds_file(old self, self, name, streams, options) }

  if not is_file_name(name) { fail :bad_name(name) }
  if name != standard_output and @file_names.has(name) { fail :duplicate_name(name) }
  if streams.is_empty() { fail :no_streams }
  if not streams.all(given => @has(given.stream)) { fail :unknown_stream }
  if find_filtered_copy(streams, options) is some(at) { fail :copied_from_filter(at) }

  @file_names.add(name)
  @files.push(OutputFile {
    name,
    options: copy options,
    first_output: @outputs.size,
    stream_options: streams.map(given => given.options),
  })

  @outputs.append(streams.map(given => Output { name, stream: given.stream.id() }))
}

// Whether the graph has a stream in that place, which is made in the same way.
fn Graph.has(self, stream: Stream) -> Bool {
  if not has_stream(@inputs.size, @nodes, stream.id()) { return false }
  stream.fingerprint == match stream.source {
    :track(input, _) => @inputs[input].fingerprint
    :pad(node, _) => @nodes[node].fingerprint
  }
}

fn has_stream(input_count: Size, nodes: [Node], stream: StreamId) -> Bool {
  match stream.source {
    :track(input, _) => input < input_count
    :pad(node, pad) => node < nodes.size and nodes[node].filter.outputs.get(pad) == stream.kind
  }
}

spec fn Graph.can_connect(self, filter: Filter, inputs: [Stream]) -> Bool {
  inputs.size == filter.inputs.size
    and every pad, stream in inputs { stream.kind == filter.inputs[pad] and @has(stream) }
}

// The graph has one more node, at its end, and is otherwise as it was.
spec fn adds_node(before: Graph, after: Graph, filter: Filter, inputs: [Stream]) -> Bool {
  after.inputs == before.inputs
    and after.outputs == before.outputs
    and after.files == before.files
    and after.nodes.size == before.nodes.size + 1
    and before.nodes.is_prefix_of(after.nodes)
    and after.nodes[before.nodes.size].filter == filter
    and after.nodes[before.nodes.size].inputs == inputs.map(stream => stream.id())
}

spec fn Graph.can_add_file(
  self,
  name: Str,
  streams: [FileStream],
  options: [CommandOption],
) -> Bool {
  is_valid_file_name(name)
    and (name == "-" or every file in @files { file.name != name })
    and streams.size > 0
    and every given in streams { @has(given.stream) and not is_filtered_copy(given, options) }
}

// The graph has one more file, whose streams are its newest outputs, and is otherwise as it was.
spec fn adds_file(
  before: Graph,
  after: Graph,
  name: Str,
  streams: [FileStream],
  options: [CommandOption],
) -> Bool {
  file = after.files.last() else return false
  after.inputs == before.inputs
    and after.nodes == before.nodes
    and after.files == before.files + [file]
    and after.outputs
      == before.outputs + streams.map(given => Output { name, stream: given.stream.id() })
    and file.name == name
    and file.options == options
    and file.first_output == before.outputs.size
    and file.stream_options == streams.map(given => given.options)
}

spec fn OutputFile.end(self) -> Int { @first_output + @stream_options.size }
