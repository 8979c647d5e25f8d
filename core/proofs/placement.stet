// Shows that the outputs that belong to a file are the files' streams, one for one, whether those
// are in place or have moved.

part of placement

// Those among the first `count` outputs that belong to a file.
internal spec fn outputs_in_files(built: Built, count: Int) -> List<OutputMapping> {
  output = built.outputs.get(count - 1) else return []
  earlier = outputs_in_files(built, count - 1)
  if belongs_to_file(built, count - 1) { earlier + [output] } else { earlier }
}

internal proof fn streams_match_outputs(built: Built) {
  require lists_files_streams(built)

  spec streams = streams_of(built.files)
  spec matched = outputs_in_files(built, built.outputs.size)
  claim is_permutation(matched, streams.map(stream => stream.mapping))

  prove every mapping: OutputMapping {
    matched.count_of(mapping) == streams.map(stream => stream.mapping).count_of(mapping)
  } by {
    if are_in_place(streams, built.outputs) {
      count_in_place(built, built.outputs.size, mapping)
      prove count_alike_below(streams, mapping, built.outputs.size) == count_alike(streams, mapping)
    } else {
      count_moved(built, built.outputs.size, mapping)
    }
  }
}

// Streams that are in place, each at its own position, can't outnumber the outputs that are alike.
internal proof fn in_place_are_listed(built: Built) {
  spec streams = streams_of(built.files)

  require are_in_place(streams, built.outputs), have_own_positions(streams)

  claim lists_files_streams(built)

  prove every mapping: OutputMapping {
    count_alike(streams, mapping) <= built.outputs.count_of(mapping)
  } by {
    count_in_place(built, built.outputs.size, mapping)
  }
}

proof fn count_moved(built: Built, count: Int, mapping: OutputMapping) {
  spec streams = streams_of(built.files)

  require placement_of(streams, built.outputs) is :moved, 0 <= count <= built.outputs.size

  claim outputs_in_files(built, count).count_of(mapping)
    == min(built.outputs[..count].count_of(mapping), count_alike(streams, mapping))

  if count > 0 { count_moved(built, count - 1, mapping) }
}

proof fn count_in_place(built: Built, count: Int, mapping: OutputMapping) {
  spec streams = streams_of(built.files)

  require are_in_place(streams, built.outputs), have_own_positions(streams)
  require 0 <= count <= built.outputs.size

  claim outputs_in_files(built, count).count_of(mapping)
    == count_alike_below(streams, mapping, count)
  claim count_alike_below(streams, mapping, count) <= built.outputs[..count].count_of(mapping)

  if count > 0 {
    count_in_place(built, count - 1, mapping)
    one_more_position(streams, built.outputs, count - 1, mapping)
  }
}

spec fn count_alike_below(streams: [FileOutput], mapping: OutputMapping, end: Int) -> Int {
  streams.count(stream => stream.position < end and stream.mapping == mapping)
}

proof fn one_more_position(
  streams: [FileOutput],
  outputs: [OutputMapping],
  at: Int,
  mapping: OutputMapping,
) {
  require 0 <= at < outputs.size, are_in_place(streams, outputs)

  claim count_alike_below(streams, mapping, at + 1)
    == count_alike_below(streams, mapping, at)
      + if outputs[at] == mapping { count_at(streams, at) } else { 0 }

  if streams.size > 0 {
    one_more_position(streams[..streams.size - 1], outputs, at, mapping)
  }
}
