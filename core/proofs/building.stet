// Shows that the files' streams are where `build` says, and that its labels follow the rule.

part of graph

// The files' runs of outputs don't overlap, so no output is listed twice.
proof fn streams_are_in_place(
  files: [OutputFile],
  mappings: [FileMapping],
  outputs: [OutputMapping],
) {
  require mappings.size == files.size,
    every at, file in files { lists_file(mappings[at], file, outputs) }
  require every at, file in files {
    every earlier in 0..at { files[earlier].end() <= file.first_output }
  }

  claim are_in_place(streams_of(mappings), outputs) and have_own_positions(streams_of(mappings))

  if files.last() is some(last) {
    spec earlier = mappings[..files.size - 1]
    spec own = mappings[files.size - 1].outputs
    streams_are_in_place(files[..files.size - 1], earlier, outputs)
    prove streams_of(mappings) == streams_of(earlier) + own
    prove every stream in streams_of(earlier) { stream.position < last.first_output }
  }
}

proof fn label_follows_rule(graph: Graph, selector: [u8], at: Int, exit_labels: [ExitLabel]) {
  spec outputs = graph.outputs

  require 0 <= at < outputs.size and outputs[at].stream.source is :pad(_, _)
  require every number, label in exit_labels {
    suits(label.text, graph.names_of_exits(outputs.size), number)
  }

  require selects(selector, outputs[at].stream, exit_labels.get(exit_streams(outputs[..at]).size))

  claim graph.follows_label_rule(selector, at)

  names_only_grow(graph, at + 1, outputs.size)
}

proof fn names_only_grow(graph: Graph, count: Int, later: Int) {
  require 0 <= count <= later <= graph.outputs.size

  claim graph.names_of_exits(count).is_prefix_of(graph.names_of_exits(later))

  if count < later { names_only_grow(graph, count, later - 1) }
}
