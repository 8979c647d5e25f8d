// Writes a wired network as text.

import ./chains { hides_both_ends, is_joining, links_in, links_out }
import ./exit_naming { ExitLabel, are_distinct }
import ./filter { filter_reads_back }
import ./labels { Labels, is_labeling, label_links, name_is_readable }
import ./reading {
  ParsedChain, ParsedFilter, ends_token, is_plain, plain_run_ends, read_chains, read_filters,
  read_graph, read_labels, read_specifier,
}
import ./wiring { Link, Step, Wiring }

part proofs/notation

internal fn write(take wiring: Wiring, exit_labels: [ExitLabel]) -> Text {
  proved require wiring.is_sound()
  proved require every link in wiring.exits { link.stream.source is :pad(_, _) }
  proved require exit_labels.size == wiring.exits.size and are_distinct(exit_labels)

  claim spells(result, old wiring, exit_labels)
  claim every label: List<u8> { uses_once(result, label, exits_named(label, exit_labels)) }

  joined = chains.join(take wiring.steps)
  given = label_links(wiring.entries, joined, wiring.exits, exit_labels)
  prove every chain in joined { is_labeled(chain, given) } by {
    chain_is_labeled(chain, old wiring, joined, given)
  }

  var text = ""
  for at, chain in joined {
    invariant text == written_chains(joined[..at], given)

    if at > 0 { text.push(';') }
    add_chain(edit text, chain, given)
  }

  proof graph_reads_back(joined, given)

  // These are the chains and labels that `spells` asks for.
  prove spells_as(text, old wiring, exit_labels, joined, given)
  prove every label: List<u8> { uses_once(text, label, exits_named(label, exit_labels)) } by {
    label_is_used_once(text, old wiring, exit_labels, joined, given, label)
  }

  text
}

fn add_chain(edit text: Text, chain: [Step], given: Labels) {
  proved require is_labeled(chain, given)

  claim text == old text + written_chain(chain, given)

  add_labels(edit text, chain[0].inputs, given)
  for at, step in chain {
    invariant text
      == old text + written_labels(links_in(chain), given) + written_filters(chain[..at])

    if at > 0 { text.push(',') }
    text.add(step.filter.notation())
  }

  add_labels(edit text, chain[chain.size - 1].outputs, given)
}

fn add_labels(edit text: Text, links: [Link], given: Labels) {
  proved require every link in links { given.has(link) }

  claim text == old text + written_labels(links, given)

  for link in links { text.add(given[link].notation()) }
}

// FFmpeg reads the text as exactly the wiring's steps, joined into chains and labeled.
internal spec fn spells(text: [u8], wiring: Wiring, exit_labels: [ExitLabel]) -> Bool {
  any joined: List<List<Step>> {
    any given: Labels { spells_as(text, wiring, exit_labels, joined, given) }
  }
}

// A track is read at most once, and never written. Any other label is produced once and consumed
// once, or else doesn't appear at all. `maps` is how many times -map consumes it.
internal spec fn uses_once(text: [u8], label: [u8], maps: Int) -> Bool {
  parsed = read_graph(text) else return false
  produced = parsed.sum(chain => chain.outputs.count_of(label))
  consumed = parsed.sum(chain => chain.inputs.count_of(label)) + maps
  consumed <= 1 and produced == if read_specifier(label) is none { consumed } else { 0 }
}

// How many of the exits have this label.
internal spec fn exits_named(label: [u8], exit_labels: [ExitLabel]) -> Int {
  exit_labels.count(chosen => chosen.text == label)
}

spec fn spells_as(
  text: [u8],
  wiring: Wiring,
  exit_labels: [ExitLabel],
  joined: [List<Step>],
  given: Labels,
) -> Bool {
  is_joining(joined, wiring.steps)
    and is_labeling(given, wiring.entries, wiring.exits, exit_labels)
    and (every chain in joined { is_labeled(chain, given) })
    and read_graph(text) == parsed_chains(joined, given)
}

spec fn is_labeled(chain: [Step], given: Labels) -> Bool {
  chain.size > 0
    and (every link in links_in(chain) { given.has(link) })
    and every link in links_out(chain) { given.has(link) }
}

spec fn parsed_chains(joined: [List<Step>], given: Labels) -> List<ParsedChain> {
  joined.map(chain => parsed_chain(chain, given))
}

spec fn parsed_chain(chain: [Step], given: Labels) -> ParsedChain {
  ParsedChain {
    inputs: names(links_in(chain), given),
    filters: parsed_filters(chain),
    outputs: names(links_out(chain), given),
  }
}

spec fn parsed_filters(chain: [Step]) -> List<ParsedFilter> {
  chain.map(step => step.filter.parsed())
}

spec fn names(links: [Link], given: Labels) -> List<List<u8>> {
  links.map(link => name_of(link, given))
}

spec fn name_of(link: Link, given: Labels) -> List<u8> {
  if given.get(link) is some(label) { label.name() } else { [] }
}
