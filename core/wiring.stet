// In FFmpeg, each link has one writer and one reader. This turns a network's streams into such
// links, by adding a splitter where a stream has several readers, and a sink where it has none.

import ./filter { Filter, Kind }
import ./network { Node, StreamId, is_output, outputs_of }
import ./reading { ParsedFilter, Setting }

// A stream's readers get the branches from 1 up. Branch 0 leads to its splitter or sink, if any.
internal data Link { stream: StreamId, branch: Size }

// One of the caller's filters, a splitter or a sink, with a link for each of its pads.
internal data Step { filter: Filter, inputs: List<Link>, outputs: List<Link> }

// The entries come from input files, and the exits go to outputs. A step comes after those that it
// reads from.
internal data Wiring { entries: List<Link>, steps: List<Step>, exits: List<Link> }

// How many times each stream is read.
type Readers = Map<StreamId, Size>

internal fn wire(nodes: [Node], outputs: [StreamId]) -> Wiring {
  proved require every node in nodes {
    every stream in node.inputs { has_source(nodes, stream) }
  }

  proved require every stream in outputs { has_source(nodes, stream) }

  claim result.is_sound()
  claim result.implements(nodes, outputs)

  var readers = Readers(), inputs = List<List<Link>>()
  for at, node in nodes {
    invariant inputs.size == at
      and every done, links in inputs { carries(links, nodes[done].inputs) }
    invariant every links in inputs {
      every link in links { link.branch > 0 }
    }

    invariant every link: Link {
      inputs.sum(links => links.count_of(link)) == Int(is_branch(readers, link))
    }

    invariant every stream: StreamId {
      if readers.has(stream) { has_source(nodes, stream) and is_read_by(nodes, stream) }
    }

    inputs.push(new_branches(edit readers, node.inputs))
  }

  exits = new_branches(edit readers, outputs)

  var steps = List<Step>()
  tracks = readers.keys().filter(stream => stream.source is :track(_, _))
  entries = first_links(tracks, readers)
  add_adapters(edit steps, tracks, readers)
  prove every stream: StreamId {
    tracks.count_of(stream) == Int(is_placed(nodes, 0, readers, stream))
  }

  for at, node in nodes {
    invariant every link: Link {
      entries.count_of(link) + writes(steps, link) == Int(
        is_placed(nodes, at, readers, link.stream)
          and (is_branch(readers, link) or is_trunk(readers, link))
      )
    }

    invariant every link: Link {
      reads(steps, link)
        == inputs[..at].sum(links => links.count_of(link))
          + Int(is_placed(nodes, at, readers, link.stream) and is_trunk(readers, link))
    }

    invariant every step in steps { fits(step) }
    invariant stand_for(callers_steps(steps), nodes[..at])

    streams = outputs_of(node.filter, at)
    steps.push(Step {
      filter: node.filter,
      inputs: inputs[at],
      outputs: first_links(streams, readers),
    })

    add_adapters(edit steps, streams, readers)
  }

  Wiring { entries, steps, exits }
}

// Counts one more reader for each stream, and returns the links that are theirs.
fn new_branches(edit readers: Readers, streams: [StreamId]) -> List<Link> {
  claim carries(result, streams) and every link in result { link.branch > 0 }
  claim every link: Link {
    Int(is_branch(old readers, link)) + result.count_of(link) == Int(is_branch(readers, link))
  }

  claim every stream: StreamId {
    if readers.has(stream) { (old readers).has(stream) or streams.has(stream) }
  }

  var links = List<Link>()
  for stream in streams {
    branch = Size.of(reader_count(readers, stream) + 1) else panic("each reader takes up memory")
    readers[stream] = branch
    links.push(Link { stream, branch })
  }

  links
}

fn reader_count(readers: Readers, stream: StreamId) -> Size { readers.get(stream) else 0 }

// Returns the links that these streams' sources write to.
fn first_links(streams: [StreamId], readers: Readers) -> List<Link> {
  claim carries(result, streams)
  claim every link: Link {
    result.count_of(link)
      == if link == first_link(link.stream, readers) { streams.count_of(link.stream) } else { 0 }
  }

  streams.map(stream => first_link(stream, readers))
}

// A lone reader is fed directly.
fn first_link(stream: StreamId, readers: Readers) -> Link {
  Link { stream, branch: if reader_count(readers, stream) == 1 { 1 } else { 0 } }
}

// Adds a splitter or a sink for each of the streams that doesn't have exactly one reader.
fn add_adapters(edit steps: List<Step>, streams: [StreamId], readers: Readers) {
  claim adapted(old steps, steps, streams, readers)

  for at, stream in streams {
    invariant adapted(old steps, steps, streams[..at], readers)

    count = reader_count(readers, stream)
    if count != 1 { steps.push(adapter(stream, count)) }
  }
}

fn adapter(stream: StreamId, count: Size) -> Step {
  claim fits(result) and is_adapter(result) and result.inputs == [Link { stream, branch: 0 }]
  claim every link: Link {
    result.outputs.count_of(link) == Int(link.stream == stream and 1 <= link.branch <= count)
  }

  Step {
    filter: if count == 0 { Filter.sink(stream.kind) } else { Filter.splitter(stream.kind, count) },
    inputs: [Link { stream, branch: 0 }],
    outputs: List.filled_by(count, at => Link { stream, branch: at + 1 }),
  }
}

// The claims on `wire` are written in these terms.

spec fn has_source(nodes: [Node], stream: StreamId) -> Bool {
  stream.source is not :pad(node, _)
    or (node < nodes.size and is_output(stream, nodes[node].filter, node))
}

// The rules that any wiring has to keep.
internal spec fn Wiring.is_sound(self) -> Bool {
  // A link is produced once and consumed once, or else doesn't appear at all.
  (every link: Link { @producers(link) == @consumers(link) <= 1 })
    // No pad is left open, and none has a link of the wrong kind, even on a splitter or a sink.
    and (every step in @steps { fits(step) })
    // Only tracks come in, and each at most once.
    and (every link in @entries { link.stream.source is :track(_, _) })
    and every link in @entries {
      every other in @entries { link == other or link.stream != other.stream }
    }
}

// Apart from splitters and sinks, there's exactly one step for each of the caller's filters, which
// reads and writes its streams in their order. The exits carry the outputs' streams, in their
// order. No track comes in that the caller didn't use.
internal spec fn Wiring.implements(self, nodes: [Node], outputs: [StreamId]) -> Bool {
  stand_for(callers_steps(@steps), nodes)
    and carries(@exits, outputs)
    and every link in @entries { is_read_by(nodes, link.stream) or outputs.has(link.stream) }
}

spec fn is_read_by(nodes: [Node], stream: StreamId) -> Bool {
  nodes.any(node => node.inputs.has(stream))
}

spec fn Wiring.producers(self, link: Link) -> Int { @entries.count_of(link) + writes(@steps, link) }
spec fn Wiring.consumers(self, link: Link) -> Int { reads(@steps, link) + @exits.count_of(link) }

internal spec fn writes(steps: [Step], link: Link) -> Int {
  steps.sum(step => step.outputs.count_of(link))
}

internal spec fn reads(steps: [Step], link: Link) -> Int {
  steps.sum(step => step.inputs.count_of(link))
}

spec fn fits(step: Step) -> Bool {
  has_kinds(step.inputs, step.filter.inputs) and has_kinds(step.outputs, step.filter.outputs)
}

spec fn has_kinds(links: [Link], kinds: [Kind]) -> Bool {
  links.size == kinds.size and every pad, link in links { link.stream.kind == kinds[pad] }
}

spec fn stands_for(step: Step, node: Node, at: Int) -> Bool {
  step.filter == node.filter
    and carries(step.inputs, node.inputs)
    and every pad, link in step.outputs {
      link.stream.source is :pad(writer, number) and writer == at and number == pad
    }
}

spec fn stand_for(steps: [Step], nodes: [Node]) -> Bool {
  steps.size == nodes.size and every at, node in nodes { stands_for(steps[at], node, at) }
}

spec fn callers_steps(steps: [Step]) -> List<Step> { steps.filter(step => not is_adapter(step)) }

// A splitter or a sink only passes on the stream that it reads, so no link has another's content.
// It reads branch 0 and writes others, so it can't be fed by itself or by another adapter.
spec fn is_adapter(step: Step) -> Bool {
  step.inputs is [input]
    and input.branch == 0
    and (every link in step.outputs { link.stream == input.stream and link.branch > 0 })
    and step.filter.parsed() == adapter_for(input.stream.kind, step.outputs.size)
}

// FFmpeg's own filter for passing a stream on to this many readers.
spec fn adapter_for(kind: Kind, count: Int) -> ParsedFilter {
  prefix = if kind == :audio { "a" } else { "" }
  if count == 0 {
    return ParsedFilter { name: prefix + "nullsink", settings: [] }
  }

  ParsedFilter {
    name: prefix + "split",
    settings: [Setting { key: "outputs", value: signed_decimal(count) }],
  }
}

spec fn carries(links: [Link], streams: [StreamId]) -> Bool {
  links.size == streams.size and every at, link in links { link.stream == streams[at] }
}

// These are only for the proof.

spec fn is_branch(readers: Readers, link: Link) -> Bool {
  1 <= link.branch <= reader_count(readers, link.stream)
}

spec fn is_trunk(readers: Readers, link: Link) -> Bool {
  link.branch == 0 and reader_count(readers, link.stream) != 1
}

// Whether the stream's source is wired, once the tracks and the first `done` nodes are.
spec fn is_placed(nodes: [Node], done: Int, readers: Readers, stream: StreamId) -> Bool {
  match stream.source {
    :track(_, _) => readers.has(stream)
    :pad(node, _) => node < done and has_source(nodes, stream)
  }
}

spec fn adapted(before: [Step], after: [Step], streams: [StreamId], readers: Readers) -> Bool {
  before.is_prefix_of(after)
    and (every at in before.size..after.size { fits(after[at]) })
    and callers_steps(after) == callers_steps(before)
    and (every link: Link {
      reads(after, link)
        == reads(before, link)
          + if is_trunk(readers, link) { streams.count_of(link.stream) } else { 0 }
    })
    and every link: Link {
      writes(after, link)
        == writes(before, link)
          + if is_branch(readers, link) and reader_count(readers, link.stream) > 1 {
            streams.count_of(link.stream)
          } else {
            0
          }
    }
}
