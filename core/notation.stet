// Writes a wired network as text.

import ./chains
import ./filter { Kind }
import ./reading { Specifier, read_specifier }
import ./wiring { Link, Wiring }

// Returns FFmpeg's name for one of an input file's streams, such as 0:v:1.
internal fn track_specifier(input: Size, kind: Kind, track: Size) -> Text {
  claim read_specifier(result) == Specifier { input, kind, track } by {
    parts_join(signed_decimal(input), ':', letter(kind) + ":" + signed_decimal(track))
    parts_join(letter(kind), ':', signed_decimal(track))
    int_reads_back(input, 0)
    int_reads_back(track, 0)
  }

  "{input}:{letter(kind)}:{track}"
}

// Returns the label of the link that leaves the graph at this position among its exits.
internal fn exit_label(position: Size) -> Text { "[out{position}]" }

internal fn write(take wiring: Wiring) -> Text {
  var labels = Labels.new(wiring), text = ""
  for at, chain in chains.join(take wiring.steps) {
    if at > 0 { text.push(';') }
    for link in chain[0].inputs { text.add(labels.of(link)) }
    text.add(chain.map(step => step.filter.notation()).join(","))
    for link in chain[chain.size - 1].outputs { text.add(labels.of(link)) }
  }

  text
}

// Nothing that a caller wrote goes into a label, so labels need no escaping and can't collide.
type Labels { given: Map<Link, Text>, internal_count: Size }

fn Labels.new(wiring: Wiring) -> Labels {
  var given = Map<Link, Text>()
  for link in wiring.entries {
    :track(input, track) = link.stream.source else panic("an entry comes from an input file")
    given[link] = "[{track_specifier(input, link.stream.kind, track)}]"
  }

  for position, link in wiring.exits { given[link] = exit_label(position) }
  Labels { given, internal_count: 0 }
}

// Internal labels are numbered in the order that they first appear.
fn Labels.of(edit self, link: Link) -> Text {
  if @given.get(link) is some(label) { return label }
  label = "[{letter(link.stream.kind)}{@internal_count}]"
  @given[link] = label
  @internal_count += 1
  label
}

table letter(kind: Kind) -> Str {
  :video => "v"
  :audio => "a"
}
