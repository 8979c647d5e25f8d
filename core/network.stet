// The parts of a network as its caller sees it, where a stream can be used any number of times.

import sha256
import ./command_options { CommandOption }
import ./filter { Filter, Kind }

// One of a graph's input files.
pub type Input { internal index: Size, internal fingerprint: Fingerprint }

// A stream that can be connected, in the graph that it came from or in a later copy of that.
pub type Stream {
  pub readonly kind: Kind,
  internal source: Source,
  internal fingerprint: Fingerprint,
}

// A stream's place in one graph. Another graph may have a different stream in the same place.
internal data StreamId { kind: Kind, source: Source }

// An input's tracks are numbered separately for each kind, but a filter's pads are numbered
// together.
internal type Source = track(input: Size, track: Size) | pad(node: Size, pad: Size)

// A hash of a file's name and options, or of a filter and all that leads into it. By this a graph
// tells its own streams from another's. An id for the whole graph wouldn't do, since a copy would
// get it too. Names can come from strangers, so the hash is a cryptographic one, and is kept whole.
internal type Fingerprint { digest: [u8; 32] }

internal fn file_fingerprint(name: Str, options: [CommandOption]) -> Fingerprint {
  // An option has no NUL, and its key is never empty. A name can hold anything, so it comes last.
  var description = ""
  for option in options {
    description.add(option.key)
    if option.value is some(value) { description.add("={value}") }
    description.add("\0")
  }

  description.add("\0{name}")
  Fingerprint { digest: sha256.sha256(description) }
}

fn filter_fingerprint(filter: Filter, inputs: [Stream]) -> Fingerprint {
  // A filter's notation has no NUL and a fingerprint has one size, so the parts can't run together.
  var description = filter.notation().into_bytes()
  for stream in inputs {
    description.extend("\0{stream.kind} {stream.source} ")
    description.extend(stream.fingerprint.digest)
  }

  Fingerprint { digest: sha256.sha256(description) }
}

// Returns one of the input's picture streams, counting from 0.
pub fn Input.video(self, track: Size = 0) -> Stream {
  claim result.kind == :video and result.source == :track(@index, track)

  Stream { kind: :video, source: :track(@index, track), fingerprint: @fingerprint }
}

// Returns one of the input's sound streams, counting from 0.
pub fn Input.audio(self, track: Size = 0) -> Stream {
  claim result.kind == :audio and result.source == :track(@index, track)

  Stream { kind: :audio, source: :track(@index, track), fingerprint: @fingerprint }
}

internal fn Stream.id(self) -> StreamId { StreamId { kind: @kind, source: @source } }

// One use of a filter, with the streams that it reads.
internal type Node {
  pub readonly filter: Filter,
  pub readonly inputs: List<StreamId>,
  pub readonly fingerprint: Fingerprint,
}
  // Every input has a stream, and it's of the kind that the filter declared.
  claim @inputs.size == @filter.inputs.size
  claim every pad, stream in @inputs { stream.kind == @filter.inputs[pad] }

pub type ConnectError =
  | wrong_input_count(filter: Text, expected: Size, given: Size)
  | wrong_kind(filter: Text, pad: Size, expected: Kind)
  | not_one_output(filter: Text)
  | unknown_stream

ConnectError is Shown {
  fn text(self) -> Text {
    match self {
      :wrong_input_count(filter, expected, given) =>
        "{filter} takes {expected.with_noun("stream", "streams")}, but was given {given}"
      :wrong_kind(filter, pad, expected) => "input {pad} of {filter} only takes {expected.name}"
      :not_one_output(filter) =>
        "{filter} doesn't have exactly one output, so use connect, not apply"
      :unknown_stream => "the stream belongs to another graph"
    }
  }
}

internal fn Node.new(filter: Filter, inputs: [Stream]) -> Node fails ConnectError {
  if inputs.size != filter.inputs.size {
    fail :wrong_input_count(filter.name, filter.inputs.size, inputs.size)
  }

  for pad, stream in inputs {
    if stream.kind != filter.inputs[pad] { fail :wrong_kind(filter.name, pad, filter.inputs[pad]) }
  }

  fingerprint = filter_fingerprint(filter, inputs)
  Node { filter, inputs: inputs.map(stream => stream.id()), fingerprint }
}

// Returns the node's outputs as its caller gets them, given its position among the graph's nodes.
internal fn Node.streams(self, at: Size) -> List<Stream> {
  outputs_of(@filter, at)
    .map(id => Stream { kind: id.kind, source: id.source, fingerprint: @fingerprint })
}

// Returns the streams that the filter writes, given its position among the graph's nodes.
internal fn outputs_of(filter: Filter, node: Size) -> List<StreamId> {
  claim every stream: StreamId {
    result.count_of(stream) == Int(is_output(stream, filter, node))
  }

  claim result.size == filter.outputs.size and every pad, stream in result {
    stream.kind == filter.outputs[pad] and stream.source == :pad(node, pad)
  }

  List.filled_by(filter.outputs.size, pad => StreamId {
    kind: filter.outputs[pad],
    source: :pad(node, pad),
  })
}

internal spec fn is_output(stream: StreamId, filter: Filter, node: Int) -> Bool {
  stream.source is :pad(writer, pad) and writer == node and filter.outputs.get(pad) == stream.kind
}
