// Gives a label to each link that leads into or out of a chain. An exit's label is chosen before
// any other, in exit_naming.stet. No label needs escaping.

import ./chains { links_out }
import ./exit_naming { ExitLabel, are_distinct }
import ./filter { Kind }
import ./network { StreamId }
import ./reading { Specifier, is_plain, read_specifier }
import ./wiring { Link, Step }

internal type Label =
  | track(input: Size, kind: Kind, track: Size)
  | exit(ExitLabel)
  | inner(kind: Kind, number: Size)

internal type Labels = Map<Link, Label>

internal fn label_links(
  entries: [Link],
  chains: [List<Step>],
  exits: [Link],
  exit_labels: [ExitLabel],
) -> Labels {
  proved require every link in entries {
    every other in entries { link == other or link.stream != other.stream }
  }

  proved require every chain in chains { chain.size > 0 }
  proved require every link in exits { exits.count_of(link) == 1 and not entries.has(link) }
  proved require exit_labels.size == exits.size and are_distinct(exit_labels)

  claim is_labeling(result, entries, exits, exit_labels)
  claim every link: Link {
    if leads_out(chains, link) { result.has(link) }
  }

  var labels = Labels()
  add_entry_labels(edit labels, entries)
  add_exit_labels(edit labels, exits, exit_labels)
  add_inner_labels(edit labels, chains, exit_labels)
  labels
}

// An entry is labeled by its track's specifier.
fn add_entry_labels(edit labels: Labels, entries: [Link]) {
  proved require labels.is_empty() and every link in entries {
    every other in entries { link == other or link.stream != other.stream }
  }

  claim is_labeling(labels, entries, [], []) and has_only(labels, [], 0)

  for done, link in entries {
    invariant is_labeling(labels, entries[..done], [], []) and has_only(labels, [], 0)

    :track(input, track) = link.stream.source else panic("an entry comes from an input file")
    labels[link] = :track(input, link.stream.kind, track)
  }
}

fn add_exit_labels(edit labels: Labels, exits: [Link], exit_labels: [ExitLabel]) {
  proved require are_unique(labels) and has_only(labels, [], 0)
  proved require every link in exits { exits.count_of(link) == 1 and not labels.has(link) }
  proved require exit_labels.size == exits.size and are_distinct(exit_labels)

  claim extends(old labels, labels) and has_only(labels, exit_labels, 0)
  claim every position, link in exits { labels.get(link) == Label.exit(exit_labels[position]) }

  for position, link in exits {
    invariant extends(old labels, labels) and has_only(labels, exit_labels[..position], 0)
    invariant every done in 0..position { labels.get(exits[done]) == Label.exit(exit_labels[done]) }

    labels[link] = :exit(exit_labels[position])
  }
}

// Labels the links out of chains that have no label yet. They're numbered in the order that they
// first appear, skipping any label that an exit has.
fn add_inner_labels(edit labels: Labels, chains: [List<Step>], exit_labels: [ExitLabel]) {
  proved require are_unique(labels) and has_only(labels, exit_labels, 0)
  proved require every chain in chains { chain.size > 0 }

  claim extends(old labels, labels)
  claim every link: Link {
    if leads_out(chains, link) { labels.has(link) }
  }

  // Only a label that starts like an inner one can clash with one.
  taken = Set.of(exit_labels.filter(label => label.text[0] is 'v' | 'a').map(label => label.text))
  var inner_count: Size = 0
  for chain in chains {
    invariant extends(old labels, labels) and has_only(labels, exit_labels, inner_count)

    spec before = labels
    for pad, link in chain[chain.size - 1].outputs {
      invariant extends(old labels, labels) and has_only(labels, exit_labels, inner_count)
      invariant every other: Link {
        if before.has(other) or links_out(chain)[..pad].has(other) { labels.has(other) }
      }

      if labels.has(link) { continue }
      inner_count = first_free_number(link.stream.kind, inner_count, taken)
      proof inner_label_is_new(link.stream.kind, inner_count, labels, exit_labels, taken)
      labels[link] = :inner(link.stream.kind, inner_count)
      inner_count += 1
    }
  }
}

// Returns the first number from `start` on whose inner label isn't taken.
fn first_free_number(kind: Kind, start: Size, taken: Set<Text>) -> Size {
  claim result >= start and every text in taken { text != Label.inner(kind, result).name() }

  var number = start
  while taken.has("{letter(kind)}{number}") {
    decreases count_taken_from(number, taken)

    number += 1
  }

  number
}

// Returns the label as it appears in a graph, or after -map.
internal fn Label.notation(self) -> Text {
  claim result == "[" + @name() + "]"

  match self {
    :track(input, kind, track) => "[{track_specifier(input, kind, track)}]"
    :exit(label) => "[{label.text}]"
    :inner(kind, number) => "[{letter(kind)}{number}]"
  }
}

// Returns FFmpeg's name for one of an input file's streams, such as 0:v:1.
internal fn track_specifier(input: Size, kind: Kind, track: Size) -> Text {
  claim read_specifier(result) == Specifier { input, kind, track } by {
    name_is_readable(:track(input, kind, track))
  }

  claim result == Label.track(input, kind, track).name()

  "{input}:{letter(kind)}:{track}"
}

internal table letter(kind: Kind) -> Str {
  :video => "v"
  :audio => "a"
}

// What stands between the label's brackets.
internal spec fn Label.name(self) -> [u8] {
  match self {
    :track(input, kind, track) =>
      signed_decimal(input) + ":" + letter(kind) + ":" + signed_decimal(track)
    :exit(label) => label.text.bytes
    :inner(kind, number) => letter(kind) + signed_decimal(number)
  }
}

// No two links' labels are spelled alike. Each entry has its own track's, and no other link has a
// track's. Each exit has the one that was chosen for it.
internal spec fn is_labeling(
  labels: Labels,
  entries: [Link],
  exits: [Link],
  exit_labels: [ExitLabel],
) -> Bool {
  are_unique(labels)
    and (every link in entries {
      labels.get(link) is some(label) and is_track(label, link.stream)
    })
    and (every link, label in labels { label is not :track(_, _, _) or entries.has(link) })
    and every position, link in exits {
      labels.get(link) is some(:exit(label)) and exit_labels.get(position) == label
    }
}

spec fn are_unique(labels: Labels) -> Bool {
  every link, label in labels {
    every other, its_label in labels { link == other or label.name() != its_label.name() }
  }
}

spec fn leads_out(chains: [List<Step>], link: Link) -> Bool {
  chains.sum(chain => links_out(chain).count_of(link)) > 0
}

internal spec fn is_track(label: Label, stream: StreamId) -> Bool {
  label is :track(input, kind, track)
    and stream.source == :track(input, track)
    and stream.kind == kind
}

// Each link keeps its label, and a new one is neither a track's nor spelled like another.
spec fn extends(before: Labels, after: Labels) -> Bool {
  are_unique(after)
    and (every link, label in before { after.get(link) == label })
    and every link, label in after { label is not :track(_, _, _) or before.has(link) }
}

// How many of these labels have this number or a higher one after their letter.
spec fn count_taken_from(number: Int, taken: Set<Text>) -> Int {
  taken.keys()
    .count(text => text.size > 0 and parsed_int(text.bytes[1..]) is some(its) and its >= number)
}

spec fn has_only(labels: Labels, exit_labels: [ExitLabel], inner_count: Int) -> Bool {
  every _, label in labels {
    match label {
      :track(_, _, _) => true
      :exit(chosen) => exit_labels.has(chosen)
      :inner(_, number) => number < inner_count
    }
  }
}

// FFmpeg takes a label as it stands. It reads a track's as that track, and no other as any track.
internal proof fn name_is_readable(label: Label) {
  claim is_plain(label.name())
  claim read_specifier(label.name()) == match label {
    :track(input, kind, track) => some(Specifier { input, kind, track })
    :exit(_) | :inner(_, _) => none
  }
}

// An inner label isn't spelled like a track's, an exit's or one with a lower number.
proof fn inner_label_is_new(
  kind: Kind,
  number: Size,
  labels: Labels,
  exit_labels: [ExitLabel],
  taken: Set<Text>,
) {
  require has_only(labels, exit_labels, number)
  require every label in exit_labels {
    if label.text[0] is 'v' | 'a' { taken.has(label.text) }
  }

  require every text in taken { text != Label.inner(kind, number).name() }

  claim every _, label in labels { label.name() != Label.inner(kind, number).name() }
}
