// The lemmas behind the claims of `build`: on its files' streams, on copying and on its labels.

part of graph

proof fn built_is_fit(graph: Graph, built: Built) {
  require graph.lists_files(built)

  claim is_fit_for_arguments(built)

  streams_are_in_place(graph.files, built.files, built.outputs)
  in_place_are_listed(built)
  prove every path: List<u8>? { maps_each_output_once(built, path) } by {
    outputs_are_mapped_once(built, path)
  }
}

// The files' runs of outputs don't overlap, so no output is listed twice.
proof fn streams_are_in_place(
  files: [OutputFile],
  mappings: [FileMapping],
  outputs: [OutputMapping],
) {
  require mappings.size == files.size,
    every at, file in files { lists_file(mappings[at], file, outputs) }
  require every at, file in files {
    every earlier in 0..at { files[earlier].end() <= file.first_output }
  }

  claim are_in_place(streams_of(mappings), outputs) and have_own_positions(streams_of(mappings))

  if files.last() is some(last) {
    spec earlier = mappings[..files.size - 1]
    streams_are_in_place(files[..files.size - 1], earlier, outputs)
    prove every stream in streams_of(earlier) { stream.position < last.first_output }
  }
}

proof fn only_tracks_are_copied(graph: Graph, built: Built) {
  require graph.lists_files(built), built.outputs.size == graph.outputs.size
  require every at, output in graph.outputs {
    if output.stream.source is :track(_, _) {
      read_specifier(built.outputs[at].selector) is not none
    }
  }

  claim never_copies_from_text(built)
}

proof fn labels_follow_rule(graph: Graph, mappings: [OutputMapping], exit_labels: [ExitLabel]) {
  require select_their_streams(mappings, graph.outputs, exit_labels)
  require every number, label in exit_labels {
    suits(label.text, graph.names_of_exits(graph.outputs.size), number)
  }

  claim every at, output in graph.outputs {
    if output.stream.source is :pad(_, _) { graph.follows_label_rule(mappings[at].selector, at) }
  } by {
    label_follows_rule(graph, mappings[at].selector, at, exit_labels)
  }
}

proof fn label_follows_rule(graph: Graph, selector: [u8], at: Int, exit_labels: [ExitLabel]) {
  spec outputs = graph.outputs

  require 0 <= at < outputs.size and outputs[at].stream.source is :pad(_, _)
  require every number, label in exit_labels {
    suits(label.text, graph.names_of_exits(outputs.size), number)
  }

  require selects(selector, outputs[at].stream, exit_labels.get(exit_streams(outputs[..at]).size))

  claim graph.follows_label_rule(selector, at)

  names_only_grow(graph, at + 1, outputs.size)
}

proof fn names_only_grow(graph: Graph, count: Int, later: Int) {
  require 0 <= count <= later <= graph.outputs.size

  claim graph.names_of_exits(count).is_prefix_of(graph.names_of_exits(later))

  if count < later { names_only_grow(graph, count, later - 1) }
}
