// Shows that FFmpeg reads back what `write` writes, from a run of labels up to a whole graph, and
// that each label in it is used once.

part of notation

spec fn written_chains(joined: [List<Step>], given: Labels) -> [u8] {
  claim not result.has(0)

  last = joined.last() else return []
  if joined.size == 1 { return written_chain(last, given) }
  written_chains(joined[..joined.size - 1], given) + ";" + written_chain(last, given)
}

spec fn written_chain(chain: [Step], given: Labels) -> [u8] {
  claim not result.has(0)

  written_labels(links_in(chain), given)
    + written_filters(chain)
    + written_labels(links_out(chain), given)
}

spec fn written_filters(chain: [Step]) -> [u8] {
  claim not result.has(0)

  last = chain.last() else return []
  if chain.size == 1 { return last.filter.written() }
  written_filters(chain[..chain.size - 1]) + "," + last.filter.written()
}

spec fn written_labels(links: [Link], given: Labels) -> [u8] {
  claim not result.has(0)
  claim if links.size == 0 { result.size == 0 } else { result.get(0) == '[' }

  last = links.last() else return []
  written_labels(links[..links.size - 1], given) + "[" + name_of(last, given) + "]"
}

// The text grows at its end, but FFmpeg reads it from the front.

proof fn first_label(links: [Link], given: Labels) {
  require links.size > 0

  claim written_labels(links, given)
    == "[" + name_of(links[0], given) + "]" + written_labels(links[1..], given)

  if links.size > 1 { first_label(links[..links.size - 1], given) }
}

proof fn first_filter(chain: [Step]) {
  require chain.size > 1

  claim written_filters(chain) == chain[0].filter.written() + "," + written_filters(chain[1..])

  if chain.size > 2 { first_filter(chain[..chain.size - 1]) }
}

proof fn first_chain(joined: [List<Step>], given: Labels) {
  require joined.size > 1

  claim written_chains(joined, given)
    == written_chain(joined[0], given) + ";" + written_chains(joined[1..], given)

  if joined.size > 2 { first_chain(joined[..joined.size - 1], given) }
}

proof fn labels_read_back(links: [Link], given: Labels, rest: [u8]) {
  require every link in links { given.has(link) }
  require rest.get(0) != '['

  claim read_labels(written_labels(links, given) + rest) is some(read)
    and read.labels == names(links, given)
    and read.rest == rest

  if links.first() is some(first) {
    spec later = written_labels(links[1..], given) + rest
    first_label(links, given)
    prove written_labels(links, given) + rest == "[" + name_of(first, given) + "]" + later
    name_is_readable(given[first])
    plain_run_ends(name_of(first, given), "]" + later)
    labels_read_back(links[1..], given, rest)
  }
}

proof fn filters_read_back(chain: [Step], rest: [u8]) {
  require chain.size > 0, rest.size == 0 or rest[0] is '[' | ';'

  claim read_filters(written_filters(chain) + rest) is some(read)
    and read.filters == parsed_filters(chain)
    and read.rest == rest

  if chain.size == 1 {
    filter_reads_back(chain[0].filter, rest)
  } else {
    spec later = "," + written_filters(chain[1..]) + rest
    first_filter(chain)
    filter_reads_back(chain[0].filter, later)
    filters_read_back(chain[1..], rest)
  }
}

proof fn chains_read_back(joined: [List<Step>], given: Labels) {
  require joined.size > 0, every chain in joined { is_labeled(chain, given) }

  claim read_chains(written_chains(joined, given)) == parsed_chains(joined, given)

  spec chain = joined[0]
  spec rest: [u8] = if joined.size == 1 { [] } else { ";" + written_chains(joined[1..], given) }
  spec from_outputs = written_labels(links_out(chain), given) + rest
  spec from_filters = written_filters(chain) + from_outputs
  if joined.size > 1 {
    first_chain(joined, given)
    chains_read_back(joined[1..], given)
  }

  prove written_chains(joined, given) == written_labels(links_in(chain), given) + from_filters
  filters_read_back(chain, from_outputs)
  labels_read_back(links_in(chain), given, from_filters)
  labels_read_back(links_out(chain), given, rest)
}

proof fn graph_reads_back(joined: [List<Step>], given: Labels) {
  require every chain in joined { is_labeled(chain, given) }

  claim read_graph(written_chains(joined, given)) == parsed_chains(joined, given)

  if joined.size > 0 {
    spec text = written_chains(joined, given)
    chains_read_back(joined, given)
    if text.starts_with("sws_flags=") {
      prove text == "sws_flags" + text[9..]
      plain_run_ends("sws_flags", text[9..])
      prove parsed_chains(joined, given)[0].filters[0].name == "sws_flags"
      prove joined[0][0].filter.name == "sws_flags"
    }
  }
}

// A label is used as often as the one link that has it, if any does.

spec fn is_owner(owner: Link?, label: [u8], given: Labels) -> Bool {
  every link, _ in given { (name_of(link, given) == label) == (owner == link) }
}

spec fn count_owner(links: [Link], owner: Link?) -> Int {
  if owner is some(link) { links.count_of(link) } else { 0 }
}

proof fn count_names(links: [Link], given: Labels, label: [u8], owner: Link?) {
  require is_owner(owner, label, given), every link in links { given.has(link) }

  claim names(links, given).count_of(label) == count_owner(links, owner)

  if links.size > 0 { count_names(links[..links.size - 1], given, label, owner) }
}

proof fn count_in_chains(joined: [List<Step>], given: Labels, label: [u8], owner: Link?) {
  require is_owner(owner, label, given), every chain in joined { is_labeled(chain, given) }

  claim parsed_chains(joined, given).sum(chain => chain.inputs.count_of(label))
    == if owner is some(link) { joined.sum(chain => links_in(chain).count_of(link)) } else { 0 }
  claim parsed_chains(joined, given).sum(chain => chain.outputs.count_of(label))
    == if owner is some(link) { joined.sum(chain => links_out(chain).count_of(link)) } else { 0 }

  if joined.last() is some(last) {
    count_in_chains(joined[..joined.size - 1], given, label, owner)
    count_names(links_in(last), given, label, owner)
    count_names(links_out(last), given, label, owner)
  }
}

proof fn count_in_exits(
  exits: [Link],
  exit_labels: [ExitLabel],
  given: Labels,
  label: [u8],
  owner: Link?,
) {
  require is_owner(owner, label, given)
  require exit_labels.size == exits.size and every position, link in exits {
    given.get(link) is some(:exit(chosen)) and chosen == exit_labels[position]
  }

  claim exits_named(label, exit_labels) == count_owner(exits, owner)

  if exits.size > 0 {
    count_in_exits(exits[..exits.size - 1], exit_labels[..exits.size - 1], given, label, owner)
  }
}

proof fn label_is_used_once(
  text: [u8],
  wiring: Wiring,
  exit_labels: [ExitLabel],
  joined: [List<Step>],
  given: Labels,
  label: [u8],
) {
  require wiring.is_sound(), spells_as(text, wiring, exit_labels, joined, given)
  require exit_labels.size == wiring.exits.size
  require every link: Link { hides_both_ends(joined, wiring.steps, link) }

  claim uses_once(text, label, exits_named(label, exit_labels))

  spec owner: Link? = given.keys().first_where(link => name_of(link, given) == label)
  if owner is some(link) {
    name_is_readable(given[link])
    prove hides_both_ends(joined, wiring.steps, link)
    prove wiring.entries.has(link) == (read_specifier(label) is not none)
    spec entering = wiring.entries.count_of(link)
    spec produced = joined.sum(chain => links_out(chain).count_of(link))
    spec consumed =
      joined.sum(chain => links_in(chain).count_of(link)) + wiring.exits.count_of(link)
    prove produced >= 0
    prove entering + produced == consumed <= 1
    prove entering == Int(read_specifier(label) is not none)
  }

  count_in_chains(joined, given, label, owner)
  count_in_exits(wiring.exits, exit_labels, given, label, owner)
}

// A link into a chain comes from an input file or out of a chain, and so it has a label.
proof fn chain_is_labeled(chain: [Step], wiring: Wiring, joined: [List<Step>], given: Labels) {
  require joined.has(chain), chain.size > 0, wiring.is_sound()
  require every link: Link { hides_both_ends(joined, wiring.steps, link) }
  require every link in wiring.entries { given.has(link) }
  require every link: Link {
    if joined.sum(other => links_out(other).count_of(link)) > 0 { given.has(link) }
  }

  claim is_labeled(chain, given)
}
