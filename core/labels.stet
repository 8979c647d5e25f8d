// Gives a label to each link that leads into or out of a chain. An exit's label is chosen before
// any other, in exit_labels.stet. No label needs escaping.

import ./chains { links_out }
import ./exit_labels { ExitLabel, are_distinct }
import ./filter { Kind }
import ./network { StreamId }
import ./reading { Specifier, is_plain, read_specifier }
import ./wiring { Link, Step }

internal type Label =
  | track(input: Size, kind: Kind, track: Size)
  | exit(ExitLabel)
  | inner(kind: Kind, number: Size)

internal type Labels = Map<Link, Label>

// Inner labels are numbered in the order that they first appear, skipping any that an exit has.
internal fn label_links(
  entries: [Link],
  chains: [List<Step>],
  exits: [Link],
  exit_labels: [ExitLabel],
) -> Labels {
  proved require every link in entries {
    every other in entries { link == other or link.stream != other.stream }
  }

  proved require every chain in chains { chain.size > 0 }
  proved require every link in exits { exits.count_of(link) == 1 and not entries.has(link) }
  proved require exit_labels.size == exits.size and are_distinct(exit_labels)

  claim is_labeling(result, entries, exits, exit_labels)
  claim every link: Link {
    if chains.sum(chain => links_out(chain).count_of(link)) > 0 { result.has(link) }
  }

  var labels = Labels()
  for done, link in entries {
    invariant is_labeling(labels, entries[..done], [], exit_labels) and has_only(labels, [], 0)

    :track(input, track) = link.stream.source else panic("an entry comes from an input file")
    labels[link] = :track(input, link.stream.kind, track)
  }

  for position, link in exits {
    invariant is_labeling(labels, entries, exits[..position], exit_labels)
      and has_only(labels, exit_labels[..position], 0)

    labels[link] = :exit(exit_labels[position])
  }

  // Only a label that starts like an inner one can clash with one.
  taken = Set.of(exit_labels.filter(label => label.text[0] is 'v' | 'a').map(label => label.text))
  var inner_count: Size = 0
  for done, chain in chains {
    invariant is_labeling(labels, entries, exits, exit_labels)
      and has_only(labels, exit_labels, inner_count)
    invariant every link: Link {
      if chains[..done].sum(earlier => links_out(earlier).count_of(link)) > 0 { labels.has(link) }
    }

    spec before = labels
    for pad, link in chain[chain.size - 1].outputs {
      invariant is_labeling(labels, entries, exits, exit_labels)
        and has_only(labels, exit_labels, inner_count)
      invariant every other: Link {
        if before.has(other) or links_out(chain)[..pad].has(other) { labels.has(other) }
      }

      if labels.has(link) { continue }

      // Each of the exits' labels is skipped at most once, so the loop ends.
      spec first_tried = inner_count
      spec var unskipped = taken.keys()
      while taken.has("{letter(link.stream.kind)}{inner_count}") {
        invariant inner_count >= first_tried and every number: Int {
          if number >= inner_count
              and taken.keys()
                .any(text => text == letter(link.stream.kind) + signed_decimal(number)) {
            unskipped.any(text => text == letter(link.stream.kind) + signed_decimal(number))
          }
        }

        decreases unskipped.size

        spec unskipped =
          unskipped.filter(text => text != letter(link.stream.kind) + signed_decimal(inner_count))
        inner_count += 1
      }

      labels[link] = :inner(link.stream.kind, inner_count)
      inner_count += 1
    }
  }

  labels
}

// Returns the label as it appears in a graph, or after -map.
internal fn Label.notation(self) -> Text {
  claim result == "[" + @name() + "]"

  match self {
    :track(input, kind, track) => "[{track_specifier(input, kind, track)}]"
    :exit(label) => "[{label.text}]"
    :inner(kind, number) => "[{letter(kind)}{number}]"
  }
}

// Returns FFmpeg's name for one of an input file's streams, such as 0:v:1.
internal fn track_specifier(input: Size, kind: Kind, track: Size) -> Text {
  claim read_specifier(result) == Specifier { input, kind, track } by {
    name_is_readable(:track(input, kind, track))
  }

  claim result == Label.track(input, kind, track).name()

  "{input}:{letter(kind)}:{track}"
}

internal table letter(kind: Kind) -> Str {
  :video => "v"
  :audio => "a"
}

// What stands between the label's brackets.
internal spec fn Label.name(self) -> [u8] {
  match self {
    :track(input, kind, track) =>
      signed_decimal(input) + ":" + letter(kind) + ":" + signed_decimal(track)
    :exit(label) => label.text.bytes
    :inner(kind, number) => letter(kind) + signed_decimal(number)
  }
}

// No two links' labels are spelled alike. Each entry has its own track's, and no other link has a
// track's. Each exit has the one that was chosen for it.
internal spec fn is_labeling(
  labels: Labels,
  entries: [Link],
  exits: [Link],
  exit_labels: [ExitLabel],
) -> Bool {
  (every link, label in labels {
    every other, its_label in labels { link == other or label.name() != its_label.name() }
  })
    and (every link in entries {
      labels.get(link) is some(label) and is_track(label, link.stream)
    })
    and (every link, label in labels { label is not :track(_, _, _) or entries.has(link) })
    and every position, link in exits {
      labels.get(link) is some(:exit(label)) and exit_labels.get(position) == label
    }
}

internal spec fn is_track(label: Label, stream: StreamId) -> Bool {
  label is :track(input, kind, track)
    and stream.source == :track(input, track)
    and stream.kind == kind
}

spec fn has_only(labels: Labels, exit_labels: [ExitLabel], inner_count: Int) -> Bool {
  every _, label in labels {
    match label {
      :track(_, _, _) => true
      :exit(chosen) => exit_labels.has(chosen)
      :inner(_, number) => number < inner_count
    }
  }
}

// FFmpeg takes a label as it stands. It reads a track's as that track, and no other as any track.
internal proof fn name_is_readable(label: Label) {
  claim is_plain(label.name())
  claim read_specifier(label.name()) == match label {
    :track(input, kind, track) => some(Specifier { input, kind, track })
    :exit(_) | :inner(_, _) => none
  }
}
