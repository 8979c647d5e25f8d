// Says which of a result's outputs belong to a file. A file has a copy of each of its streams, with
// the position that it was built at, but the caller may have edited the outputs since.

import ./built { Built, FileMapping, FileOutput, OutputMapping }

part proofs/placement

internal fn positions_in_files(built: Built) -> Set<Size> {
  claim every at in 0..built.outputs.size { result.has(at) == belongs_to_file(built, at) }

  // In place: no edit has moved a stream, so its position tells it from any output that's alike.
  if has_streams_in_place(built) { return built_positions(built.files) }

  // Moved: other outputs were removed, inserted or reordered around the streams.
  if find_streams(built) is some(found) { return found }

  // Missing: a stream was itself removed or changed, and only its position says which it was.
  built_positions(built.files)
}

fn has_streams_in_place(built: Built) -> Bool {
  built.files.all(file => {
    file.outputs.all(stream => built.outputs.get(stream.position) == stream.mapping)
  })
}

fn built_positions(files: [FileMapping]) -> Set<Size> {
  claim every at: Size { result.has(at) == (count_at(streams_of(files), at) > 0) }

  Set.of(files.flat_map(file => file.outputs.map(stream => stream.position)))
}

// Where outputs are alike, the first ones are taken for the streams. It's none if any is missing.
fn find_streams(built: Built) -> Set<Size>? {
  claim (result is not none) == are_among(streams_of(built.files), built.outputs)
  claim if result is some(found) {
    every at in 0..built.outputs.size {
      found.has(at) == is_among_first(streams_of(built.files), built.outputs, at)
    }
  }

  streams = built.files.flat_map(file => file.outputs)
  var unfound = Map<OutputMapping, Int>()
  for done, stream in streams {
    invariant every mapping: OutputMapping {
      (unfound.get(mapping) else 0) == count_alike(streams[..done], mapping)
    }

    unfound.increment(stream.mapping)
  }

  var found = Set<Size>()
  for done, output in built.outputs {
    invariant every mapping: OutputMapping {
      (unfound.get(mapping) else 0)
        == max(0, count_alike(streams, mapping) - built.outputs[..done].count_of(mapping))
    }

    if edit unfound.get(output) is some(count) and count > 0 {
      count -= 1
      found.add(done)
    }
  }

  if unfound.all((_, count) => count == 0) { found } else { none }
}

// The claims are written in these terms, which share nothing with the code above.

// The rule under "Editing a result" in README.md.
internal spec fn belongs_to_file(built: Built, at: Int) -> Bool {
  streams = streams_of(built.files)
  match placement_of(streams, built.outputs) {
    :in_place | :missing => count_at(streams, at) > 0
    :moved => is_among_first(streams, built.outputs, at)
  }
}

spec type Placement = in_place | moved | missing

spec fn placement_of(streams: [FileOutput], outputs: [OutputMapping]) -> Placement {
  if are_in_place(streams, outputs) { return :in_place }
  if are_among(streams, outputs) { :moved } else { :missing }
}

// The files' streams are all among the outputs, wherever they are now, and no two were one output.
// That's true of whatever `build` returns, and stays true after a safe edit.
internal spec fn lists_files_streams(built: Built) -> Bool {
  streams = streams_of(built.files)
  are_among(streams, built.outputs) and have_own_positions(streams)
}

internal spec fn streams_of(files: [FileMapping]) -> List<FileOutput> {
  files.flat_map(file => file.outputs)
}

internal spec fn are_in_place(streams: [FileOutput], outputs: [OutputMapping]) -> Bool {
  every stream in streams { outputs.get(stream.position) == stream.mapping }
}

internal spec fn have_own_positions(streams: [FileOutput]) -> Bool {
  every stream in streams { count_at(streams, stream.position) == 1 }
}

spec fn are_among(streams: [FileOutput], outputs: [OutputMapping]) -> Bool {
  every stream in streams {
    count_alike(streams, stream.mapping) <= outputs.count_of(stream.mapping)
  }
}

// There are more streams like this output than there are outputs like it before it.
spec fn is_among_first(streams: [FileOutput], outputs: [OutputMapping], at: Int) -> Bool {
  output = outputs.get(at) else return false
  outputs[..at].count_of(output) < count_alike(streams, output)
}

spec fn count_alike(streams: [FileOutput], mapping: OutputMapping) -> Int {
  streams.count(stream => stream.mapping == mapping)
}

spec fn count_at(streams: [FileOutput], position: Int) -> Int {
  streams.count(stream => stream.position == position)
}
