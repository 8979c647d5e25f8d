// The parts of a network as its caller sees it, where a stream can be used any number of times.

import ./filter { Filter, Kind }

// One of a graph's input files. Use it only with the graph that it came from, or a copy of that.
pub type Input { internal index: Size }

// A stream that can be connected. Use it only with the graph that it came from, or a copy of that.
pub type Stream { pub readonly kind: Kind, internal source: Source }

// An input's tracks are numbered separately for each kind, but a filter's pads are numbered
// together.
internal type Source = track(input: Size, track: Size) | pad(node: Size, pad: Size)

// Returns one of the input's picture streams, counting from 0.
pub fn Input.video(self, track: Size = 0) -> Stream {
  claim result.kind == :video and result.source == :track(@index, track)

  Stream { kind: :video, source: :track(@index, track) }
}

// Returns one of the input's sound streams, counting from 0.
pub fn Input.audio(self, track: Size = 0) -> Stream {
  claim result.kind == :audio and result.source == :track(@index, track)

  Stream { kind: :audio, source: :track(@index, track) }
}

internal fn Stream.of_pad(kind: Kind, node: Size, pad: Size) -> Stream {
  Stream { kind, source: :pad(node, pad) }
}

// One use of a filter, with the streams that it reads.
internal type Node { pub readonly filter: Filter, pub readonly inputs: List<Stream> }
  // Every input has a stream, and it's of the kind that the filter declared.
  claim @inputs.size == @filter.inputs.size
  claim every pad, stream in @inputs { stream.kind == @filter.inputs[pad] }

pub type ConnectError =
  | wrong_input_count(filter: Text, expected: Size, given: Size)
  | wrong_kind(filter: Text, pad: Size, expected: Kind)
  | not_one_output(filter: Text)
  | unknown_stream

ConnectError is Shown {
  fn text(self) -> Text {
    match self {
      :wrong_input_count(filter, expected, given) =>
        "{filter} takes {expected.with_noun("stream", "streams")}, but was given {given}"
      :wrong_kind(filter, pad, expected) => "input {pad} of {filter} only takes {expected.name}"
      :not_one_output(filter) =>
        "{filter} doesn't have exactly one output, so use connect, not apply"
      :unknown_stream => "the stream belongs to another graph"
    }
  }
}

internal fn Node.new(filter: Filter, inputs: [Stream]) -> Node fails ConnectError {
  if inputs.size != filter.inputs.size {
    fail :wrong_input_count(filter.name, filter.inputs.size, inputs.size)
  }

  for pad, stream in inputs {
    if stream.kind != filter.inputs[pad] { fail :wrong_kind(filter.name, pad, filter.inputs[pad]) }
  }

  Node { filter, inputs: copy inputs }
}

// Returns the streams that the filter writes, given its position among the graph's nodes.
internal fn outputs_of(filter: Filter, node: Size) -> List<Stream> {
  claim every stream: Stream {
    result.count_of(stream) == Int(is_output(stream, filter, node))
  }

  claim result.size == filter.outputs.size and every pad, stream in result {
    stream.kind == filter.outputs[pad] and stream.source == :pad(node, pad)
  }

  List.filled_by(filter.outputs.size, pad => Stream.of_pad(filter.outputs[pad], node, pad))
}

internal spec fn is_output(stream: Stream, filter: Filter, node: Int) -> Bool {
  stream.source is :pad(writer, pad) and writer == node and filter.outputs.get(pad) == stream.kind
}
