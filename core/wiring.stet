// In FFmpeg, each link has one writer and one reader. This turns a network's streams into such
// links, by adding a splitter where a stream has several readers, and a sink where it has none.

import ./filter { Filter }
import ./network { Node, Stream, outputs_of }

// A stream's readers get the branches from 1 up. Branch 0 leads to its splitter or sink, if any.
internal data Link { stream: Stream, branch: Size }

// One of the caller's filters, a splitter or a sink, with a link for each of its pads.
internal data Step { filter: Filter, inputs: List<Link>, outputs: List<Link> }

// The entries come from input files, and the exits go to outputs. A step comes after those that it
// reads from.
internal data Wiring { entries: List<Link>, steps: List<Step>, exits: List<Link> }

// How many times each stream is read.
type Readers = Map<Stream, Size>

internal fn wire(nodes: [Node], outputs: [Stream]) -> Wiring {
  var readers = Readers(), inputs = List<List<Link>>()
  for node in nodes { inputs.push(new_branches(edit readers, node.inputs)) }
  exits = new_branches(edit readers, outputs)

  var steps = List<Step>()
  tracks = readers.keys().filter(stream => stream.source is :track(_, _))
  add_adapters(edit steps, tracks, readers)

  for at, node in nodes {
    streams = outputs_of(node.filter, at)
    steps.push(Step {
      filter: node.filter,
      inputs: inputs[at],
      outputs: first_links(streams, readers),
    })

    add_adapters(edit steps, streams, readers)
  }

  Wiring { entries: first_links(tracks, readers), steps, exits }
}

// Counts one more reader for each stream, and returns the links that are theirs.
fn new_branches(edit readers: Readers, streams: [Stream]) -> List<Link> {
  var links = List<Link>()
  for stream in streams {
    branch = reader_count(readers, stream) + 1
    readers[stream] = branch
    links.push(Link { stream, branch })
  }

  links
}

fn reader_count(readers: Readers, stream: Stream) -> Size { readers.get(stream) else 0 }

// Returns the links that these streams' sources write to. A lone reader is fed directly.
fn first_links(streams: [Stream], readers: Readers) -> List<Link> {
  streams.map(stream => Link {
    stream,
    branch: if reader_count(readers, stream) == 1 { 1 } else { 0 },
  })
}

// Adds a splitter or a sink for each of the streams that doesn't have exactly one reader.
fn add_adapters(edit steps: List<Step>, streams: [Stream], readers: Readers) {
  for stream in streams {
    count = reader_count(readers, stream)
    if count != 1 { steps.push(adapter(stream, count)) }
  }
}

fn adapter(stream: Stream, count: Size) -> Step {
  Step {
    filter: if count == 0 { Filter.sink(stream.kind) } else { Filter.splitter(stream.kind, count) },
    inputs: [Link { stream, branch: 0 }],
    outputs: List.filled_by(count, at => Link { stream, branch: at + 1 }),
  }
}
